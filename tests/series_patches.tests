// A block's patches: how they're stored, and that values come back through them. What they save is
// in outliers.tests, zero_runs.tests and non_multiples.tests.
import golomb { Damaged, Series, encode_series, encode_signed_series }
import random
import ./plain
import ./samples { from_hex, with_zeros }

// The first byte and the patches of a block that has them.
fn patched(form: u8, numbers: [u64]) -> List<u8> {
  message = plain.message(numbers, :delta)
  concat([[64 + form], u32(message.size).be_bytes(), message])
}

// A first value of 10, with steps of 10.
const tens_head = "11 0101 00101 0101 00101 0101"

test "a block with an outlier, worked by hand" {
  var values = List.filled_by(100, at => u64(10 + 10 * at))
  values[50] += 1 << 60
  expect encode_series(values)[17..] == patched(6, [1, 0, 50, 1 << 60]) + plain.packed(tens_head)
}

test "a block with runs of zeros, worked by hand" {
  (ramp, zeros) = (List.filled_by(100, at => u64(10 + 10 * at)), List.filled(70, u64(0)))
  expect encode_series(zeros + ramp[..40] + zeros + ramp[40..])[17..]
    == patched(6, [0, 2, 0, 70, 40, 70]) + plain.packed(tens_head)
}

test "a block with leftovers, worked by hand" {
  var values = List.filled_by(100, at => u64(10 + 10 * at) * 1_000_000)
  values[3] += 7
  values[99] += 999_999
  expect encode_series(values, unit: 1_000_000)[25..]
    == patched(128 + 6, [0, 0, 3, 7, 99, 999_999]) + plain.packed(tens_head)
}

test "a block can have all three kinds of patch" {
  var values = with_zeros(List.filled_by(130, at => -25_000 - 175 * at), 60, 70)
  values[10] = Int.min_value()
  values[150] -= 1
  bytes = encode_signed_series(values, unit: 25)
  expect bytes
    == from_hex("0303ff00000000000000c8000000000000001900000000001c")
      + from_hex("c800000013c8d108c1e23d70a3d70a3515374e3919444175d45fa04c")
  series = Series.open(bytes)
  expect series.all_signed() == values
  expect series.get_signed(150) == -39_001
  expect series.range_signed(129, 131) == [0, -35_500]
}

test "a run of zeros can span two blocks" {
  var values = List.filled_by(2048, at => u64(1000 * at * at))
  values[1000..1100].fill(0)
  bytes = encode_series(values)
  series = Series.open(bytes)
  expect bytes.size == 60 and series.all() == values
  expect series.range(999, 1001) == [998_001_000, 0]
  expect series.range(1099, 1101) == [0, 1_210_000_000]
}

test "runs are read in order, and refused out of order" {
  in_order = from_hex("0003ff000000000000000600000000000c4000000004df5445409a990a")
  expect Series.open(in_order).all() == [1, 0, 2, 0, 3, 4]
  swapped = from_hex("0003ff000000000000000600000000000c4000000004df5544409a990a")
  series = Series.open(swapped)
  expect series.all() fails Damaged.too_large
}

// The body is [5, 6], and the amounts are 10 and 2^64 - 1.
test "two outliers for one position are both added, and the sum wraps" {
  bytes = from_hex("0003ff0000000000000002000000000015400000000edeb423402080000000000000000094c7")
  expect Series.open(bytes).all() == [5, 15]
}

test "a block with patches can be in units, but only if its series has a unit" {
  block = from_hex("c000000003dba30094c7")
  with_unit = from_hex("0203ff0000000000000002000000000000000a00000000000a") + block
  expect Series.open(with_unit).all() == [50, 63]
  without = from_hex("0003ff000000000000000200000000000a") + block
  series = Series.open(without)
  expect series.all() fails Damaged.truncated
}

// Each is a run of zeros, a spike or a leftover, at some position.
type Blemish = zeros(u8, u8) | spike(u8, Int) | leftover(u8, u8)

test "values with any runs of zeros, outliers and leftovers come back" (
  blemishes: List<Blemish>,
  seed: u16,
) {
  var rng = random.new(seed)
  unit = 1 + samples.any_width(edit rng, 16)
  var values = samples.signal(edit rng, 256).map(value => (value + 1_000_000) * unit)
  for blemish in blemishes.first_items(6) {
    match blemish {
      :zeros(at, count) => values[at..min(Int(at) + count, 256)].fill(0)
      :spike(at, value) => values[at] = value
      :leftover(at, amount) => values[at] = values[at] +% Int(amount)
    }
  }

  wrapped = values.map(value => u64.wrap(value))
  (signed, unsigned) = (encode_signed_series(values, 200, unit), encode_series(wrapped, 200, unit))
  expect Series.open(signed).all_signed() == values and Series.open(unsigned).all() == wrapped
  expect plain.read_series(signed, 256) == values.map(value => i128(value))
  expect plain.read_series(unsigned, 256) == wrapped.map(value => i128(value))
  for at in [0, rng.below(256), 255] {
    expect Series.open(signed).get_signed(at) == values[at]
    expect Series.open(unsigned).range(at / 2, at) == wrapped[at / 2..at]
  }
}
