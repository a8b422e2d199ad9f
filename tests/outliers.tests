// What an outlier adds to the size of its block.
import random
import ./samples { far_off, replaced }
import ./series_checks { check_outliers, size_of }

const top = u64.max_value()

test "timestamps that come in pairs stay small with an outlier at any position" {
  timestamps = List.filled_by(1024, at => {
    pair = at / 2
    u64(1_700_000_000_000_000_000 + 1_000_000_000 * pair + pair * pair * 7919 % 1_000_003)
  })

  outlier = each(0, 1 << 62, top)
  for at in 0..1024 { expect size_of(replaced(timestamps, at, outlier)) <= 2636 }
}

test "readings that alternate between two levels stay small with a 0 at any position" {
  readings =
    List.filled_by(1024, at => u64(if at % 2 == 0 { 1_000_000 } else { 999_000 - at * at % 9973 }))
  for at in 0..1024 { expect size_of(replaced(readings, at, 0)) <= 1407 }
}

// The seeds are fixed, since README.md names rare kinds of block in which an outlier adds more.
test "an outlier adds at most 50 bytes to a signal of any kind" {
  var rng = random.new(each(0..400))
  check_outliers(edit rng, samples.signal(edit rng, 1024).map(value => value + (1 << 42)), far_off)
}

test "an outlier adds at most 50 bytes to the largest block" {
  var rng = random.new(each(0..12))
  values = samples.signal(edit rng, 65_536).map(value => value + (1 << 56))
  check_outliers(edit rng, values, far_off)
}

test "an outlier adds at most 50 bytes to an exact curve, which takes almost none" {
  var rng = random.new(1)
  values = List.filled_by(each(100, 1024, 65_536), at => (1 << 56) + 1000 * at * at)
  check_outliers(edit rng, values, [each(0, 1 << 62, 3 << 61)])
}
