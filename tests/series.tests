// Writing a series, opening it, and what each read gives or refuses.
import golomb { BadRead, Damaged, Series, TooManyValues, encode_series, encode_signed_series }
import ./samples

const top = u64.max_value()
const tens: List<u64> = [10, 20, 30, 40, 50, 60, 70]

fn check_unsigned(values: [u64], block_size: Int) {
  bytes = encode_series(values, block_size)
  series = Series.open(bytes)
  expect (series.count, series.block_size, series.is_signed) == (values.size, block_size, false)
  expect series.all() == values
}

fn check_signed(values: [Int], block_size: Int) {
  bytes = encode_signed_series(values, block_size)
  series = Series.open(bytes)
  expect (series.count, series.block_size, series.is_signed) == (values.size, block_size, true)
  expect series.all_signed() == values
}

test "empty, single and extreme values come back" {
  block_size = each(1, 3, 1024, 65_536)
  check_unsigned([], block_size)
  check_signed([], block_size)
  check_unsigned([7], block_size)
  check_signed([7], block_size)
  check_unsigned([0, top, 0, top, 1 << 63, 1], block_size)
  check_signed([Int.min_value(), Int.max_value(), -1, 0, Int.min_value()], block_size)
}

test "any values come back" (unsigned: List<u64>, signed: List<Int>, size: u8) {
  check_unsigned(unsigned.first_items(10), 1 + size % 11)
  check_signed(signed.first_items(10), 1 + size % 11)
}

test "blocks hold 1,024 values unless another size is given" {
  expect encode_series(tens) == encode_series(tens, 1024)
  expect encode_signed_series([-1, 5]) == encode_signed_series([-1, 5], 1024)
}

test "the largest blocks come back, and so does one value after them" {
  values = samples.geometric(1, 2 * 65_536 + 1, 100.0)
  bytes = encode_series(values, 65_536)
  expect Series.open(bytes).all() == values
}

test "reading it all keeps to the caller's limit" {
  (unsigned, signed) = (encode_series(tens, 3), encode_signed_series([-1, 0, 1]))
  expect Series.open(unsigned).all(6) fails TooManyValues { count: 7, max_values: 6 }
  expect Series.open(unsigned).all(7) == tens
  expect Series.open(signed).all_signed(2) fails TooManyValues { count: 3, max_values: 2 }
  expect Series.open(signed).all_signed(3) == [-1, 0, 1]
}

test "signed values can't be read as unsigned, or the reverse, even if there are none" {
  count = each(0, 7)
  unsigned_bytes = encode_series(tens[..count], 3)
  signed_bytes = encode_signed_series(List.filled(count, 1), 3)
  (unsigned, signed) = (Series.open(unsigned_bytes), Series.open(signed_bytes))
  expect unsigned.all_signed(each(0, 7)) fails BadRead.wrong_signedness
  expect signed.all(each(0, 7)) fails BadRead.wrong_signedness
}

test "opening refuses bytes that are cut short or have more after them" {
  bytes = encode_series(tens[..each(0, 1, 6, 7)], 3)
  for size in 0..bytes.size { expect Series.open(bytes[..size]) fails Damaged.truncated }
  expect Series.open(bytes + [0]) fails Damaged.trailing_bits
  expect Series.open(bytes + bytes) fails Damaged.trailing_bits
}

test "a refusal says what's wrong" {
  expect BadRead.all.map(refusal => "{refusal}")
    == ["signed values can't be read as unsigned, or unsigned ones as signed"]
}
