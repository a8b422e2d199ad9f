// What a value that isn't a multiple of the unit adds to the size of its block.
import random
import ./samples { far_off, replaced, unsigned, walk }
import ./series_checks { check_outliers, signed_size_of, size_of }

test "a value that isn't a multiple of the unit adds at most 50 bytes" {
  var values = unsigned(walk(1_700_000_000_000, 998, 1002, 10_240).map(ms => ms * 1_000_000))
  size = size_of(values, unit: 1_000_000)
  values[500] += 1
  expect size_of(values, unit: 1_000_000) <= size + 50
}

// Returns the size of 100,000 timestamps, when the last of every so many is changed.
fn size_with_changes(period: Int, change: fn(u64) -> u64) -> Size {
  timestamps = List.filled_by(100_000, at => {
    timestamp = u64(1_700_000_000_000 + 1000 * at + at % 3) * 1_000_000
    if at % period == period - 1 { change(timestamp) } else { timestamp }
  })

  size_of(timestamps, unit: 1_000_000)
}

test "timestamps keep their unit's saving when a few are missing, or are off by one" {
  expect size_with_changes(1000, _ => u64.max_value()) <= 36_100
  expect size_with_changes(1000, timestamp => timestamp + 1) <= 36_100
  expect size_with_changes(200, _ => u64.max_value()) <= 56_100
}

test "prices keep their unit's saving when one is between two ticks" {
  prices = List.filled_by(1024, at => 25 * (at % 7 - 3))
  expect signed_size_of(replaced(prices, 500, each(-26, Int.max_value())), unit: 25) <= 258
}

// These wrap at 2^64, so their steps are equal, but those of their numbers of units aren't.
test "a block is only tried without its unit if over 1 in 64 of its values aren't multiples" {
  var phases = List.filled_by(1024, at => u64(at) *% (0x9E37_79B9 << 32))
  for count in 0..16 { phases[50 * count + 49] += 1 }
  expect size_of(phases, unit: 1 << 32) == 2308
  phases[50 * 16 + 49] += 1
  expect size_of(phases, unit: 1 << 32) == 82
}

// Returns a unit, and a signal of 1,024 multiples of it.
fn multiples(edit rng: random.Rng) -> (Int, List<Int>) {
  unit = 2 + samples.any_width(edit rng, 19)
  (unit, samples.signal(edit rng, 1024).map(value => (value + (1 << 42)) * unit))
}

test "an outlier adds at most 50 bytes to a signal of any kind, in any unit" {
  var rng = random.new(each(0..300))
  (unit, values) = multiples(edit rng)
  check_outliers(edit rng, values, far_off, unit)
}

test "each of several values that are a little off, or are far off, adds at most 50 bytes" {
  var rng = random.new(each(0..200))
  (unit, values) = multiples(edit rng)
  var (near, far) = (copy values, copy values)
  for count in 1..=5 {
    at = rng.below(1024)
    (near[at], far[at]) = (values[at] + 1 + rng.below(unit - 1), Int.max_value() - rng.below(2))
    allowed = signed_size_of(values, unit: unit) + 50 * count
    expect signed_size_of(near, unit: unit) <= allowed
      and signed_size_of(far, unit: unit) <= allowed
  }
}

test "a unit that few values are multiples of adds only its own 8 bytes" {
  var rng = random.new(each(0..50))
  values = unsigned(samples.signal(edit rng, 1024).map(value => 2 * value + 1))
  expect size_of(replaced(values, 7, 0), unit: each(2, 1000)) <= size_of(replaced(values, 7, 0)) + 8
}
