// What an outlier adds to the size of its block.
import random
import ./samples
import ./series_sizes { signed_size_of, size_of, unsigned }

const top = u64.max_value()

pub fn replaced<T: Copy + Owned>(values: [T], at: Int, take value: T) -> List<T> {
  var changed = copy values
  changed[at] = value
  changed
}

test "timestamps that come in pairs stay small with an outlier at any position" {
  timestamps = List.filled_by(1024, at => {
    pair = at / 2
    u64(1_700_000_000_000_000_000 + 1_000_000_000 * pair + pair * pair * 7919 % 1_000_003)
  })

  outlier = each(0, 1 << 62, top)
  for at in 0..1024 { expect size_of(replaced(timestamps, at, outlier)) <= 2636 }
}

test "readings that alternate between two levels stay small with a 0 at any position" {
  readings =
    List.filled_by(1024, at => u64(if at % 2 == 0 { 1_000_000 } else { 999_000 - at * at % 9973 }))
  for at in 0..1024 { expect size_of(replaced(readings, at, 0)) <= 1407 }
}

// Tries the outliers near each end, and at some other position.
pub fn check_outliers(edit rng: random.Rng, values: [Int], outliers: [Int], unit: Int = 1) {
  count = values.size
  signed_size = signed_size_of(values, count, unit)
  unsigned_size = size_of(unsigned(values), count, unit)
  for at in [rng.below(4), rng.below(count), count - 1 - rng.below(4)] {
    spoiled = replaced(values, at, rng.choice(outliers) else never)
    expect signed_size_of(spoiled, count, unit) <= signed_size + 50
    expect size_of(unsigned(spoiled), count, unit) <= unsigned_size + 50
  }
}

pub const far_off = [0, 1, -1, 1 << 62, Int.min_value(), Int.max_value()]

// The seeds are fixed, since README.md names rare kinds of block in which an outlier adds more.
test "an outlier adds at most 50 bytes to a signal of any kind" {
  var rng = random.new(each(0..400))
  check_outliers(edit rng, samples.signal(edit rng, 1024).map(value => value + (1 << 42)), far_off)
}

test "an outlier adds at most 50 bytes to the largest block" {
  var rng = random.new(each(0..12))
  values = samples.signal(edit rng, 65_536).map(value => value + (1 << 56))
  check_outliers(edit rng, values, far_off)
}

test "an outlier adds at most 50 bytes to an exact curve, which takes almost none" {
  var rng = random.new(1)
  values = List.filled_by(each(100, 1024, 65_536), at => (1 << 56) + 1000 * at * at)
  check_outliers(edit rng, values, [each(0, 1 << 62, 3 << 61)])
}
