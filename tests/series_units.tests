// Writing a series with a unit, and reading it back.
import golomb { BadRead, Damaged, Series, TooManyValues, encode_series, encode_signed_series }
import sim
import tasks
import ./series_checks { check_signed, check_unsigned }

const top = u64.max_value()

test "a series with a unit is read, and refused, as any other is" {
  bytes = encode_series([1000, 3000, 2000, 0, 7000], block_size: 2, unit: 1000)
  series = Series.open(bytes)
  expect (series.count, series.block_size, series.unit) == (5, 2, 1000)
  expect series.get(4) == 7000
  expect series.range(1, 4) == [3000, 2000, 0]
  expect series.get(5) fails BadRead.out_of_range
  expect series.get_signed(0) fails BadRead.wrong_signedness
  expect series.all_signed() fails BadRead.wrong_signedness
  expect series.all(4) fails TooManyValues { count: 5, max_values: 4 }
  for size in 0..bytes.size { expect Series.open(bytes[..size]) fails Damaged.truncated }
  expect Series.open(bytes + [0]) fails Damaged.trailing_bits
}

test "negative, extreme and no values come back in their units" {
  check_signed([-50, -25, 0, 25, 100], 1024, 25)
  check_signed([Int.min_value(), 0, 1 << 62], 1024, 1 << 62)
  check_unsigned([0, top - 1, (1 << 63) - 1], 1024, Int.max_value())
  check_unsigned([], 1024, 60)
  check_signed([], 1024, 60)
}

test "a value that isn't a multiple of the unit comes back exactly" {
  block_size = each(1, 2, 1024)
  check_unsigned([1000, 1500, 2000, 999, 1, 0], block_size, 1000)
  check_signed([-50, -26, -25, -1, 24, 25], block_size, 25)
  unit = each(2, 3, 1 << 62, Int.max_value())
  check_unsigned([top, top - 1, 1 << 63, 0], block_size, unit)
  check_signed([Int.min_value(), -Int.max_value(), Int.max_value(), -1], block_size, unit)
}

// A product that wraps is seldom a multiple, so these have blocks of both kinds.
test "any values come back with any unit" (numbers: List<Int>, size: u8, drawn: u64, shift: u8) {
  unit = max(Int(drawn >> (1 + shift % 63)), 1)
  values = numbers.first_items(10).map(number => number *% unit)
  check_signed(values, 1 + size % 11, unit)
  check_unsigned(values.map(value => u64.wrap(value)), 1 + size % 11, unit)
}

test "a unit under 1 is the caller's mistake" {
  unit = each(0, -1, Int.min_value())
  sim.allow_panics(2)
  expect tasks.isolated(() => encode_series([5], unit: unit)) fails tasks.StopReport {
    reason: :panic,
    ..,
  }

  expect tasks.isolated(() => encode_signed_series([5], unit: unit)) fails tasks.StopReport {
    reason: :panic,
    ..,
  }
}
