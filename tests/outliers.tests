// What an outlier adds to the size of its block.
import ./series_sizes { size_of }

const top = u64.max_value()

fn replaced<T: Copy + Owned>(values: [T], at: Int, take value: T) -> List<T> {
  var changed = copy values
  changed[at] = value
  changed
}

test "timestamps that come in pairs stay small with an outlier at any position" {
  timestamps = List.filled_by(1024, at => {
    pair = at / 2
    u64(1_700_000_000_000_000_000 + 1_000_000_000 * pair + pair * pair * 7919 % 1_000_003)
  })

  outlier = each(0, 1 << 62, top)
  for at in 0..1024 { expect size_of(replaced(timestamps, at, outlier)) <= 2636 }
}

test "readings that alternate between two levels stay small with a 0 at any position" {
  readings =
    List.filled_by(1024, at => u64(if at % 2 == 0 { 1_000_000 } else { 999_000 - at * at % 9973 }))
  for at in 0..1024 { expect size_of(replaced(readings, at, 0)) <= 1407 }
}
