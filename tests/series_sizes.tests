// How small a series is, with and without a unit. What an outlier, a run of zeros or a value that
// isn't a multiple adds is in outliers.tests, zero_runs.tests and non_multiples.tests.
import golomb { Series, encode_series }
import random
import ./samples { readings, unsigned, walk, wave }
import ./series_checks { check_bound, signed_size_of, size_by_hand, size_of }

test "any series is within 8 bytes a block of coding by hand" (values: List<u64>, size: u8) {
  check_bound(values.first_items(20), 1 + size % 20)
}

test "values that suit each kind of coding are within 8 bytes a block of it" {
  block_size = each(1, 2, 6, 7, 1024)
  count = min(50 * block_size, 3000)
  check_bound(samples.edges(), block_size)
  check_bound(samples.sparse(1, count, 0.02, 1000), block_size)
  for scale in [0.7, 16.0, 1e6, 1e17] {
    check_bound(samples.geometric(1, count, scale), block_size)
  }
}

test "a block that's too short to be fitted is still within its 8 bytes" (
  parts: [u8; 7],
  shift: u8,
) {
  values = parts.map(part => u64(part % 40) << (shift % 59))
  for block_size in 1..=7 { check_bound(values, block_size) }
}

test "100,000 zeros take a few bytes for each block" {
  expect size_of(List.filled(100_000, u64(0))) <= 1000
}

test "timestamps about a second apart are small, whether they rise or fall" {
  timestamps = unsigned(walk(1_700_000_000_000, 998, 1002))
  expect size_of(timestamps) <= 39_000
  expect size_of(timestamps.reversed()) <= 39_000
}

test "timestamps exactly a minute apart take a few bytes for each block" {
  bytes = encode_series(unsigned(walk(1_700_000_000, 60, 60)))
  expect bytes.size <= 2000
  expect Series.open(bytes).get(99_999) == 1_705_999_940
  expect Series.open(bytes).all() == List.filled_by(100_000, at => u64(1_700_000_000 + 60 * at))
}

test "sorted ids are small" { expect size_of(unsigned(walk(0, 1, 100))) <= 92_000 }

test "readings near a level are small" { expect size_of(unsigned(readings(1_000_000))) <= 45_000 }

test "a smooth signal is small" { expect signed_size_of(wave(100_000, 10_000, 50)) <= 55_000 }

// A level of 64 bits takes 10 bytes in the head.
test "a level costs the same wherever it is, even where the top bit changes" {
  allowed = signed_size_of(readings(0, 1024), 1024) + 11
  for level in [3, 1 << 40, Int.max_value(), Int.min_value(), -4] {
    expect size_of(unsigned(readings(level, 1024))) <= allowed
  }

  for level in [1, -1, -(1 << 40), Int.max_value() - 3, Int.min_value() + 3] {
    expect signed_size_of(readings(level, 1024)) <= allowed
  }
}

test "steps cost the same whether they rise, fall or cross zero" {
  allowed = signed_size_of(walk(0, -2, 2, 1024)) + 22
  for (start, step) in [(-500_000, 1000), (500_000, -1000), (Int.min_value(), 1 << 53)] {
    expect signed_size_of(walk(start, step - 2, step + 2, 1024)) <= allowed
    expect size_of(unsigned(walk(start, step - 2, step + 2, 1024))) <= allowed
  }
}

// The 48 bytes are enough for the whole series.
fn check_equal_steps(start: Int, step: Int, count: Size) {
  values = List.filled_by(count, at => start +% at *% step)
  expect signed_size_of(values, count) <= 48
  expect size_of(unsigned(values), count) <= 48
}

test "any block of equal steps takes at most 48 bytes" (start: Int, step: Int, count: u8) {
  check_equal_steps(start, step, 1 + Int(count))
}

test "the largest block of equal values or equal steps takes at most 48 bytes" {
  check_equal_steps(Int.min_value(), each(0, 1, Int.min_value()), 65_536)
}

test "timestamps in nanoseconds are small in a unit of a millisecond" {
  timestamps = unsigned(walk(1_700_000_000_000, 998, 1002).map(ms => ms * 1_000_000))
  expect size_of(timestamps, unit: 1_000_000) <= 38_000
}

test "price changes are small in a unit of their tick" {
  expect signed_size_of(walk(0, -1, 1).map(ticks => ticks * 25), unit: 25) <= 27_000
}

test "any values that are multiplied by their unit take at most 13 bytes more, and 1 a block" (
  drawn: List<Int>,
  size: u8,
  shift: u8,
  factor: u64,
) {
  // The numbers and the unit share 63 bits, so that every product fits.
  (block_size, width) = (1 + Int(size % 20), 1 + shift % 63)
  numbers = drawn.first_items(20).map(number => number >> width)
  unit = max(Int(factor >> (64 - width)), 1)
  allowed = 13 + numbers.size.ceil_div(block_size)
  expect signed_size_of(numbers.map(number => number * unit), block_size, unit)
    <= signed_size_of(numbers, block_size) + allowed

  counts = numbers.map(golomb.zigzag)
  expect size_of(counts.map(count => count * u64(unit)), block_size, unit)
    <= size_of(counts, block_size) + allowed
}

test "any series with a unit is within 8 bytes a block of coding by hand" (
  numbers: List<u64>,
  size: u8,
  drawn: u8,
) {
  unit = 2 + Int(drawn)
  check_bound(numbers.first_items(20).map(number => number *% u64(unit)), 1 + size % 20, unit)
}

// The zeros call for a packet, which has to escape each of these peaks. Once they're tripled, its
// shift is high enough not to.
test "a block whose numbers of units are costlier than its values is still within its 8 bytes" {
  var rng = random.new(1)
  numbers =
    List.filled_by(2000, at => if at % 10 == 0 { (24 << 40) + 1 } else { rng.below(3 << 37) })
  thirds = unsigned(numbers.flat_map(number => [number, 0, 0, 0]))
  values = thirds.map(third => 3 * third)

  // The thirds, with 8 bytes for their unit, would be over the bound.
  expect size_of(thirds, 8000) + 8 > size_by_hand(values) + 8 + 24
  check_bound(values, 8000, 3)
}
