// Writing a series, opening it, and what each read gives or refuses.
import codec
import golomb { BadRead, Damaged, Series, TooManyValues, encode_series, encode_signed_series }
import random
import sim
import tasks
import ./plain
import ./samples
import ./series_checks { check_signed, check_unsigned }

const top = u64.max_value()
const tens: List<u64> = [10, 20, 30, 40, 50, 60, 70]

// The fields of a series that has one block of up to 1,024 values.
fn around(is_signed: Bool, count: u8, form: u8, head: Str, body: Str) -> List<u8> {
  block = concat([[form], plain.packed(head), plain.packed(body)])
  concat([[u8(is_signed), 3, 0xff], [0; 7], [count], [0; 5], [u8(block.size)], block])
}

test "series, worked by hand" {
  expect encode_series([]) == [0, 3, 0xff, 0, 0, 0, 0, 0, 0, 0, 0]
  expect encode_series([0, 0, 0], 2)
    == concat([[0, 0, 1], [0; 7], [3], [0, 0, 0, 0, 0, 1], [0, 0, 0, 0, 0, 2], [0, 0]])

  // A packet, and a message in gamma.
  expect encode_signed_series([0, -1]) == around(true, 2, 1, "", "0101 1 01")
  expect encode_series([0, 30, 0]) == around(false, 3, 0, "", "10 01100 1 000011111 1")

  // A level of -100, a first value of 10 with steps of 10, and the squares from 9.
  expect encode_signed_series([-100, -100, -100])
    == around(true, 3, 6, "11 0100 0001000 1001000", "")
  expect encode_series(tens) == around(false, 7, 6, "11 0101 00101 0101 00101 0101", "")
  expect encode_series([9, 16, 25, 36, 49, 64])
    == around(false, 6, 8, "11 01100 00101 0011 00100 111 011 01", "")
}

// The first byte and the patches of a block that has them.
fn patched(form: u8, numbers: [u64]) -> List<u8> {
  message = plain.message(numbers, :delta)
  concat([[64 + form], u32(message.size).be_bytes(), message])
}

// A first value of 10, with steps of 10.
const tens_head = "11 0101 00101 0101 00101 0101"

test "a block with an outlier, worked by hand" {
  var values = List.filled_by(100, at => u64(10 + 10 * at))
  values[50] += 1 << 60
  expect encode_series(values)[17..] == patched(6, [1, 0, 50, 1 << 60]) + plain.packed(tens_head)
}

test "a block with runs of zeros, worked by hand" {
  (ramp, zeros) = (List.filled_by(100, at => u64(10 + 10 * at)), List.filled(70, u64(0)))
  expect encode_series(zeros + ramp[..40] + zeros + ramp[40..])[17..]
    == patched(6, [0, 2, 0, 70, 40, 70]) + plain.packed(tens_head)
}

test "empty, single and extreme values come back" {
  block_size = each(1, 3, 1024, 65_536)
  check_unsigned([], block_size)
  check_signed([], block_size)
  check_unsigned([7], block_size)
  check_signed([7], block_size)
  check_unsigned([0, top, 0, top, 1 << 63, 1], block_size)
  check_signed([Int.min_value(), Int.max_value(), -1, 0, Int.min_value()], block_size)
}

test "any values come back" (unsigned: List<u64>, signed: List<Int>, size: u8) {
  check_unsigned(unsigned.first_items(10), 1 + size % 11)
  check_signed(signed.first_items(10), 1 + size % 11)
}

test "blocks hold 1,024 values unless another size is given" {
  expect encode_series(tens) == encode_series(tens, 1024)
  expect encode_signed_series([-1, 5]) == encode_signed_series([-1, 5], 1024)
}

test "the largest blocks come back, and so does one value after them" {
  values = samples.geometric(1, 2 * 65_536 + 1, 100.0)
  bytes = encode_series(values, 65_536)
  series = Series.open(bytes)
  expect series.all() == values
  expect series.get(65_535) == values[65_535] and series.get(131_072) == values[131_072]
  expect series.range(65_535, 131_073) == values[65_535..]
}

test "reads can come in any order, and a refused one changes nothing" {
  bytes = encode_series(tens, 3)
  series = Series.open(bytes)
  expect series.count == 7 and series.block_size == 3
  expect series.get(6) == 70
  expect series.get(0) == 10
  expect series.get(7) fails BadRead.out_of_range
  expect series.range(2, 5) == [30, 40, 50]
  expect series.range(7, 7) == []
}

test "a position or a range that's outside the series is refused" {
  unsigned_bytes = encode_series(tens, 3)
  signed_bytes = encode_signed_series(List.filled(7, -1), 3)
  (unsigned, signed) = (Series.open(unsigned_bytes), Series.open(signed_bytes))
  (lowest, highest) = (Int.min_value(), Int.max_value())
  for position in [7, 8, 9, -1, lowest, highest] {
    expect unsigned.get(position) fails BadRead.out_of_range
    expect signed.get_signed(position) fails BadRead.out_of_range
  }

  for (start, end) in [(5, 8), (5, 4), (8, 8), (-1, 3), (-1, -1), (lowest, highest)] {
    expect unsigned.range(start, end) fails BadRead.out_of_range
    expect signed.range_signed(start, end) fails BadRead.out_of_range
  }
}

test "reading it all keeps to the caller's limit" {
  (unsigned, signed) = (encode_series(tens, 3), encode_signed_series([-1, 0, 1]))
  expect Series.open(unsigned).all(6) fails TooManyValues { count: 7, max_values: 6 }
  expect Series.open(unsigned).all(7) == tens
  expect Series.open(signed).all_signed(2) fails TooManyValues { count: 3, max_values: 2 }
  expect Series.open(signed).all_signed(3) == [-1, 0, 1]
}

// Returns what a read says when it fails.
fn failure_text<T: Owned, E: Shown>(read: fn() -> T fails E) -> Text? {
  _ = read() catch failure { return "{failure}" }
  none
}

test "a series or a packet that's over its limit says how many values there are" {
  stored = codec.from_hex(
    "000002000000000000000700000000000400000000000900000000000d06d4aa5508d4e8954006d040d0"
  ) else never
  (series, packet) = (Series.open(stored), golomb.encode_adaptive(tens))
  expect failure_text(() => series.all(6)) == "there are 7 values, and max_values is 6"
  expect failure_text(() => golomb.decode_adaptive(packet, 6))
    == "there are 7 values, and max_values is 6"
}

test "every read that takes a limit words its refusal alike" (limit: u8, excess: u8) {
  values = List.filled(Int(limit) + 1 + excess, 5)
  mapped = values.map(golomb.zigzag)
  (unsigned, signed) = (encode_series(mapped), encode_signed_series(values))
  expected = "there are {values.size} values, and max_values is {limit}"
  expect failure_text(() => Series.open(unsigned).all(limit)) == expected
  expect failure_text(() => Series.open(signed).all_signed(limit)) == expected
  expect failure_text(() => golomb.decode_adaptive(golomb.encode_adaptive(mapped), limit))
    == expected
}

test "signed values can't be read as unsigned, or the reverse, even if there are none" {
  count = each(0, 7)
  unsigned_bytes = encode_series(tens[..count], 3)
  signed_bytes = encode_signed_series(List.filled(count, 1), 3)
  (unsigned, signed) = (Series.open(unsigned_bytes), Series.open(signed_bytes))
  expect unsigned.get_signed(0) fails BadRead.wrong_signedness
  expect signed.get(0) fails BadRead.wrong_signedness
  expect unsigned.range_signed(0, 0) fails BadRead.wrong_signedness
  expect signed.range(0, 0) fails BadRead.wrong_signedness
  expect unsigned.all_signed(each(0, 7)) fails BadRead.wrong_signedness
  expect signed.all(each(0, 7)) fails BadRead.wrong_signedness
}

test "opening refuses bytes that are cut short or have more after them" {
  bytes = encode_series(tens[..each(0, 1, 6, 7)], 3)
  for size in 0..bytes.size { expect Series.open(bytes[..size]) fails Damaged.truncated }
  expect Series.open(bytes + [0]) fails Damaged.trailing_bits
  expect Series.open(bytes + bytes) fails Damaged.trailing_bits
}

test "a refusal says what's wrong" {
  expect BadRead.all.map(refusal => "{refusal}") == [
    "the position or the range isn't within the series",
    "signed values can't be read as unsigned, or unsigned ones as signed",
  ]
}

// A block of zeros takes one byte, so this damages the end of the block in the middle.
test "a read decodes only the blocks that it touches" {
  var bytes = encode_series([0, 0, 1, 0, 0, 0], 2)
  bytes[bytes.size - 2] = 0
  series = Series.open(bytes)
  expect series.get(each(2, 3)) fails Damaged.truncated
  expect series.range(1, 3) fails Damaged.truncated
  expect series.all() fails Damaged.truncated
  expect series.range(0, 2) == [0, 0] and series.range(4, 6) == [0, 0]
  expect series.range(3, 3) == [] and series.get(1) == 0 and series.get(4) == 0
}

// Walking the index for each would take 10^10 passes, which is more than a test is allowed.
test "opening and reading are quick, however many blocks are left alone" {
  bytes = encode_series(List.filled(200_000, u64(0)), 1)
  for position in 0..200_000 by 2 {
    series = Series.open(bytes)
    expect series.get(position) == 0 and series.range(position, position + 2) == [0, 0]
  }
}

test "a series with a unit is read, and refused, as any other is" {
  bytes = encode_series([1000, 3000, 2000, 0, 7000], block_size: 2, unit: 1000)
  series = Series.open(bytes)
  expect (series.count, series.block_size, series.unit) == (5, 2, 1000)
  expect series.get(4) == 7000
  expect series.range(1, 4) == [3000, 2000, 0]
  expect series.get(5) fails BadRead.out_of_range
  expect series.get_signed(0) fails BadRead.wrong_signedness
  expect series.all_signed() fails BadRead.wrong_signedness
  expect series.all(4) fails TooManyValues { count: 5, max_values: 4 }
  for size in 0..bytes.size { expect Series.open(bytes[..size]) fails Damaged.truncated }
  expect Series.open(bytes + [0]) fails Damaged.trailing_bits
}

test "series with units, worked by hand" {
  expect encode_series([], unit: 60) == concat([[2, 3, 0xff], [0; 8], [0; 7], [60]])

  // The first block is the packet for [0, -1], and the second is that for [1], which is no
  // multiple.
  header = concat([[3, 0, 1], [0; 7], [3], [0; 7], [25]])
  index: List<u8> = [0, 0, 0, 0, 0, 2, 0, 0, 0, 0, 0, 4]
  blocks = concat([[129], plain.packed("0101 1 01"), [1], plain.packed("0100 001")])
  expect encode_signed_series([0, -25, 1], 2, 25) == concat([header, index, blocks])
}

test "a block with remainders, worked by hand" {
  var values = List.filled_by(100, at => u64(10 + 10 * at) * 1_000_000)
  values[3] += 7
  values[99] += 999_999
  expect encode_series(values, unit: 1_000_000)[25..]
    == patched(128 + 6, [0, 0, 3, 7, 99, 999_999]) + plain.packed(tens_head)
}

// Each is a run of zeros, a spike or a remainder, at some position.
type Blemish = zeros(u8, u8) | spike(u8, Int) | remainder(u8, u8)

test "values with any runs of zeros, outliers and remainders come back" (
  blemishes: List<Blemish>,
  seed: u16,
) {
  var rng = random.new(seed)
  unit = 1 + samples.any_width(edit rng, 16)
  var values = samples.signal(edit rng, 256).map(value => (value + 1_000_000) * unit)
  for blemish in blemishes.first_items(6) {
    match blemish {
      :zeros(at, count) => values[at..min(Int(at) + count, 256)].fill(0)
      :spike(at, value) => values[at] = value
      :remainder(at, amount) => values[at] = values[at] +% Int(amount)
    }
  }

  wrapped = values.map(value => u64.wrap(value))
  (signed, unsigned) = (encode_signed_series(values, 200, unit), encode_series(wrapped, 200, unit))
  expect Series.open(signed).all_signed() == values and Series.open(unsigned).all() == wrapped
  expect plain.read_series(signed, 256) == values.map(value => i128(value))
  expect plain.read_series(unsigned, 256) == wrapped.map(value => i128(value))
  for at in [0, rng.below(256), 255] {
    expect Series.open(signed).get_signed(at) == values[at]
    expect Series.open(unsigned).range(at / 2, at) == wrapped[at / 2..at]
  }
}

test "negative, extreme and no values come back in their units" {
  check_signed([-50, -25, 0, 25, 100], 1024, 25)
  check_signed([Int.min_value(), 0, 1 << 62], 1024, 1 << 62)
  check_unsigned([0, top - 1, (1 << 63) - 1], 1024, Int.max_value())
  check_unsigned([], 1024, 60)
  check_signed([], 1024, 60)
}

test "a value that isn't a multiple of the unit comes back exactly" {
  block_size = each(1, 2, 1024)
  check_unsigned([1000, 1500, 2000, 999, 1, 0], block_size, 1000)
  check_signed([-50, -26, -25, -1, 24, 25], block_size, 25)
  unit = each(2, 3, 1 << 62, Int.max_value())
  check_unsigned([top, top - 1, 1 << 63, 0], block_size, unit)
  check_signed([Int.min_value(), -Int.max_value(), Int.max_value(), -1], block_size, unit)
}

// A product that wraps is seldom a multiple, so these have blocks of both kinds.
test "any values come back with any unit" (numbers: List<Int>, size: u8, drawn: u64, shift: u8) {
  unit = max(Int(drawn >> (1 + shift % 63)), 1)
  values = numbers.first_items(10).map(number => number *% unit)
  check_signed(values, 1 + size % 11, unit)
  check_unsigned(values.map(value => u64.wrap(value)), 1 + size % 11, unit)
}

test "a series from before there were units opens with a unit of 1, and none is guessed" {
  stored = codec.from_hex(
    "000002000000000000000700000000000400000000000900000000000d06d4aa5508d4e8954006d040d0"
  ) else never
  expect encode_series(tens, 3) == encode_series(tens, 3, unit: 1)
  expect Series.open(stored).unit == 1 and Series.open(stored).all() == tens
}

test "a series with a unit that an older version stored still opens" {
  stored = codec.from_hex(
    "020001000000000000000500000000000003e800000000000300000000000700000000000a81544000d45fa5814010"
  ) else never
  series = Series.open(stored)
  expect (series.block_size, series.unit) == (2, 1000)
  expect series.all() == [1000, 3000, 2001, 0, 7000]
}

test "a unit under 1 is the caller's mistake" {
  unit = each(0, -1, Int.min_value())
  sim.allow_panics(2)
  expect tasks.isolated(() => encode_series([5], unit: unit)) fails tasks.StopReport {
    reason: :panic,
    ..,
  }

  expect tasks.isolated(() => encode_signed_series([5], unit: unit)) fails tasks.StopReport {
    reason: :panic,
    ..,
  }
}
