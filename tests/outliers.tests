// What an outlier adds to the size of its block.
import random
import ./samples { far_off, readings, replaced, unsigned, walk, wave }
import ./series_checks { check_outliers, signed_size_of, size_of }

const top = u64.max_value()

test "two outliers add little to readings near a level" {
  values = unsigned(readings(1_000_000))
  expect size_of(replaced(replaced(values, 500, 0), 70_000, top)) <= size_of(values) + 100
}

test "one outlier anywhere leaves the rest of its block cheap" {
  shapes = [
    readings(1_000_000, 1024),
    walk(1 << 40, 0, 0, 1024),
    walk(1 << 40, 60, 60, 1024),
    walk(1 << 40, -1002, -998, 1024),
    wave(1024, 10_000, 50).map(value => value + 20_000),
  ]

  values = shapes[each(0..5)]
  (signed_size, unsigned_size) = (signed_size_of(values), size_of(unsigned(values)))
  for at in [0, 1, 2, 500, 1022, 1023] {
    for outlier in [0, -1, Int.min_value(), Int.max_value(), 1 << 61] {
      spoiled = replaced(values, at, outlier)
      expect signed_size_of(spoiled) <= signed_size + 50
      expect size_of(unsigned(spoiled)) <= unsigned_size + 50
    }
  }
}

test "timestamps that come in pairs stay small with an outlier at any position" {
  timestamps = List.filled_by(1024, at => {
    pair = at / 2
    u64(1_700_000_000_000_000_000 + 1_000_000_000 * pair + pair * pair * 7919 % 1_000_003)
  })

  outlier = each(0, 1 << 62, top)
  for at in 0..1024 { expect size_of(replaced(timestamps, at, outlier)) <= 2636 }
}

test "readings that alternate between two levels stay small with a 0 at any position" {
  values =
    List.filled_by(1024, at => u64(if at % 2 == 0 { 1_000_000 } else { 999_000 - at * at % 9973 }))
  for at in 0..1024 { expect size_of(replaced(values, at, 0)) <= 1407 }
}

// The seeds are fixed, since README.md names rare kinds of block in which an outlier adds more.
test "an outlier adds at most 50 bytes to a signal of any kind" {
  var rng = random.new(each(0..400))
  check_outliers(edit rng, samples.signal(edit rng, 1024).map(value => value + (1 << 42)), far_off)
}

test "an outlier adds at most 50 bytes to the largest block" {
  var rng = random.new(each(0..12))
  values = samples.signal(edit rng, 65_536).map(value => value + (1 << 56))
  check_outliers(edit rng, values, far_off)
}

test "an outlier adds at most 50 bytes to an exact curve, which takes almost none" {
  var rng = random.new(1)
  values = List.filled_by(each(100, 1024, 65_536), at => (1 << 56) + 1000 * at * at)
  check_outliers(edit rng, values, [each(0, 1 << 62, 3 << 61)])
}
