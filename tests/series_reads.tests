// Writing a series, opening it, and what each read gives or refuses.
import golomb { BadRead, Damaged, Series, TooManyValues, encode_series, encode_signed_series }
import ./samples { tens }
import ./series_checks { check_signed, check_unsigned }

const top = u64.max_value()

test "empty, single and extreme values come back" {
  block_size = each(1, 3, 1024, 65_536)
  check_unsigned([], block_size)
  check_signed([], block_size)
  check_unsigned([7], block_size)
  check_signed([7], block_size)
  check_unsigned([0, top, 0, top, 1 << 63, 1], block_size)
  check_signed([Int.min_value(), Int.max_value(), -1, 0, Int.min_value()], block_size)
}

test "any values come back" (unsigned: List<u64>, signed: List<Int>, size: u8) {
  check_unsigned(unsigned.first_items(10), 1 + size % 11)
  check_signed(signed.first_items(10), 1 + size % 11)
}

test "blocks hold 1,024 values unless another size is given" {
  expect encode_series(tens) == encode_series(tens, 1024)
  expect encode_signed_series([-1, 5]) == encode_signed_series([-1, 5], 1024)
}

test "the largest blocks come back, and so does one value after them" {
  values = samples.geometric(1, 2 * 65_536 + 1, 100.0)
  bytes = encode_series(values, 65_536)
  series = Series.open(bytes)
  expect series.all() == values
  expect series.get(65_535) == values[65_535] and series.get(131_072) == values[131_072]
  expect series.range(65_535, 131_073) == values[65_535..]
}

test "reads can come in any order, and a refused one changes nothing" {
  bytes = encode_series(tens, 3)
  series = Series.open(bytes)
  expect series.count == 7 and series.block_size == 3
  expect series.get(6) == 70
  expect series.get(0) == 10
  expect series.get(7) fails BadRead.out_of_range
  expect series.range(2, 5) == [30, 40, 50]
  expect series.range(7, 7) == []
}

test "a position or a range that's outside the series is refused" {
  unsigned_bytes = encode_series(tens, 3)
  signed_bytes = encode_signed_series(List.filled(7, -1), 3)
  (unsigned, signed) = (Series.open(unsigned_bytes), Series.open(signed_bytes))
  (lowest, highest) = (Int.min_value(), Int.max_value())
  for position in [7, 8, 9, -1, lowest, highest] {
    expect unsigned.get(position) fails BadRead.out_of_range
    expect signed.get_signed(position) fails BadRead.out_of_range
  }

  for (start, end) in [(5, 8), (5, 4), (8, 8), (-1, 3), (-1, -1), (lowest, highest)] {
    expect unsigned.range(start, end) fails BadRead.out_of_range
    expect signed.range_signed(start, end) fails BadRead.out_of_range
  }
}

test "reading it all keeps to the caller's limit" {
  (unsigned, signed) = (encode_series(tens, 3), encode_signed_series([-1, 0, 1]))
  expect Series.open(unsigned).all(6) fails TooManyValues { count: 7, max_values: 6 }
  expect Series.open(unsigned).all(7) == tens
  expect Series.open(signed).all_signed(2) fails TooManyValues { count: 3, max_values: 2 }
  expect Series.open(signed).all_signed(3) == [-1, 0, 1]
}

// Returns what a read says when it fails.
fn failure_text<T: Owned, E: Shown>(read: fn() -> T fails E) -> Text? {
  _ = read() catch failure { return "{failure}" }
  none
}

test "a series or a packet that's over its limit says how many values there are" {
  (series, packet) = (Series.open(samples.stored_tens), golomb.encode_adaptive(tens))
  expect failure_text(() => series.all(6)) == "there are 7 values, and max_values is 6"
  expect failure_text(() => golomb.decode_adaptive(packet, 6))
    == "there are 7 values, and max_values is 6"
}

test "every read that takes a limit words its refusal alike" (limit: u8, excess: u8) {
  values = List.filled(Int(limit) + 1 + excess, 5)
  mapped = values.map(golomb.zigzag)
  (unsigned, signed) = (encode_series(mapped), encode_signed_series(values))
  expected = "there are {values.size} values, and max_values is {limit}"
  expect failure_text(() => Series.open(unsigned).all(limit)) == expected
  expect failure_text(() => Series.open(signed).all_signed(limit)) == expected
  expect failure_text(() => golomb.decode_adaptive(golomb.encode_adaptive(mapped), limit))
    == expected
}

test "signed values can't be read as unsigned, or the reverse, even if there are none" {
  count = each(0, 7)
  unsigned_bytes = encode_series(tens[..count], 3)
  signed_bytes = encode_signed_series(List.filled(count, 1), 3)
  (unsigned, signed) = (Series.open(unsigned_bytes), Series.open(signed_bytes))
  expect unsigned.get_signed(0) fails BadRead.wrong_signedness
  expect signed.get(0) fails BadRead.wrong_signedness
  expect unsigned.range_signed(0, 0) fails BadRead.wrong_signedness
  expect signed.range(0, 0) fails BadRead.wrong_signedness
  expect unsigned.all_signed(each(0, 7)) fails BadRead.wrong_signedness
  expect signed.all(each(0, 7)) fails BadRead.wrong_signedness
}

test "opening refuses bytes that are cut short or have more after them" {
  bytes = encode_series(tens[..each(0, 1, 6, 7)], 3)
  for size in 0..bytes.size { expect Series.open(bytes[..size]) fails Damaged.truncated }
  expect Series.open(bytes + [0]) fails Damaged.trailing_bits
  expect Series.open(bytes + bytes) fails Damaged.trailing_bits
}

test "a refusal says what's wrong" {
  expect BadRead.all.map(refusal => "{refusal}") == [
    "the position or the range isn't within the series",
    "signed values can't be read as unsigned, or unsigned ones as signed",
  ]
}

// A block of zeros takes one byte, so this damages the end of the block in the middle.
test "a read decodes only the blocks that it touches" {
  var bytes = encode_series([0, 0, 1, 0, 0, 0], 2)
  bytes[bytes.size - 2] = 0
  series = Series.open(bytes)
  expect series.get(each(2, 3)) fails Damaged.truncated
  expect series.range(1, 3) fails Damaged.truncated
  expect series.all() fails Damaged.truncated
  expect series.range(0, 2) == [0, 0] and series.range(4, 6) == [0, 0]
  expect series.range(3, 3) == [] and series.get(1) == 0 and series.get(4) == 0
}

// Walking the index for each would take 10^10 passes, which is more than a test is allowed.
test "opening and reading are quick, however many blocks are left alone" {
  bytes = encode_series(List.filled(200_000, u64(0)), 1)
  for position in 0..200_000 by 2 {
    series = Series.open(bytes)
    expect series.get(position) == 0 and series.range(position, position + 2) == [0, 0]
  }
}
