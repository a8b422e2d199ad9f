// Bytes that no encoder writes, which the proofs say little about. Each decoder has to refuse just
// what the plain version does, and otherwise give the same values.
import golomb { Code, Damaged, Decoder, Encoder, Series, TooManyValues }
import cursor/bits
import ./plain
import ./samples

// Checks `read` and `read_all`, which take different paths, on the codewords that the bytes begin
// with.
fn check_codewords(code: Code, bytes: [u8], count: Size) {
  var model = plain.input(bytes), single = bits.reader(bytes), batch = bits.reader(bytes)
  var values = List<u64>()
  for _ in 0..count {
    expected = model.codeword(code) else {
      expect code.read(edit single) fails _
      expect code.read_all(edit batch, count) fails _
      return
    }

    expect code.read(edit single) == expected and single.position == model.at
    values.push(expected)
  }

  expect code.read_all(edit batch, count) == values and batch.position == model.at
}

test "every count of zeros is read as the plain version does, before a low or a high tail" {
  for code in samples.codes + [:rice(60), :golomb(u64.max_value() / 23), :golomb(3 << 60)] {
    for zeros in 0..=66 {
      for digit in ["0", "1"] {
        check_codewords(code, plain.packed("{"0".repeat(zeros)}1{digit.repeat(80)}"), 1)
      }
    }
  }
}

test "any codewords are read as the plain version does" (code: Code, parts: List<(u8, u64)>) {
  digits = parts.first_items(6).map(((zeros, rest)) => "0".repeat(zeros % 32) + rest.to_radix(2, 1))
  for count in 0..6 { check_codewords(code, plain.packed(digits.join("")), count) }
}

// A place is a bit's or a byte's position, which wraps around.
type Harm = flip(u16) | clear(u16) | fill(u16) | remove(u16) | add(u8)

fn damaged(take bytes: List<u8>, harms: [Harm]) -> List<u8> {
  for harm in harms.first_items(3) {
    if bytes.is_empty() { break }
    match harm {
      :flip(place) => bytes[place / 8 % bytes.size] ^= u8(1) << (place % 8)
      :clear(place) => bytes[place % bytes.size] = 0
      :fill(place) => bytes[place % bytes.size] = 0xff
      :remove(place) => _ = bytes.remove(place % bytes.size)
      :add(byte) => bytes.push(byte)
    }
  }

  bytes
}

test "a damaged message is read as the plain version does" (
  values: List<u64>,
  code: Code,
  harms: List<Harm>,
) {
  message = damaged(golomb.encode(values.first_items(8), code), harms)
  if plain.read_message(message) is some(expected) {
    expect golomb.decode(message) == expected
  } else {
    expect golomb.decode(message) fails _
  }
}

const max_values = 500

// Returns none if the packet has too many values.
fn read_packet(packet: [u8], turns: [Int]) -> List<u64>? {
  var decoder = Decoder(3)
  decoder.load(packet)
  if decoder.remaining > max_values { return none }
  List.filled_by(decoder.remaining, at => decoder.next(turns[at % turns.size]))
}

test "a damaged packet is read as the plain version does" (seed: u16, harms: List<Harm>) {
  turns: List<Int> = if seed % 2 == 0 { [0] } else { [1, 0, 2, 1] }
  var encoder = Encoder(3)
  for at, value in samples.geometric(seed, 8, 9.0) + samples.sparse(seed, 120, 0.05, 9) {
    encoder.put(value, turns[at % turns.size])
  }

  packet = damaged(encoder.flush(), harms)
  expected = plain.read_packet(packet, turns, max_values)
  expect (read_packet(packet, turns) catch _ { none }) == expected
  if turns == [0] {
    batch: List<u64>? = golomb.decode_adaptive(packet, max_values) catch _ { none }
    expect batch == expected
  }
}

test "a false count is given no memory, even if there's no limit" {
  packet = plain.packed("{plain.codeword(:delta, 1 << 47)} 111")
  expect golomb.decode_adaptive(packet) fails :truncated
}

// Returns none if the series is damaged, or has too many values.
fn read_series(bytes: [u8]) -> List<i128>? {
  series = Series.open(bytes) catch _ { return none }
  if series.count > max_values { return none }
  values = {
    if series.is_signed {
      series.all_signed().map(value => i128(value))
    } else {
      series.all().map(value => i128(value))
    }
  } catch Damaged(_) {
    return none
  }

  // Even a wrong value is the same however it's read.
  for at in 0..values.size by 7 {
    alone: i128 = if series.is_signed { series.get_signed(at) } else { series.get(at) }
    expect alone == values[at]
  }

  values
}

// Its blocks of 24 have zeros, small values, runs, a level, near steps, a curve, an outlier, gaps
// and equal steps. With a unit, one block has a leftover, and the last isn't made of multiples.
fn varied_series(is_signed: Bool, unit: Int) -> List<u8> {
  noise = samples.geometric(1, 24, 3.0).map(value => Int(value))
  numbers = List.filled(24, 0)
    + noise
    + List.filled(23, 0)
    + [900]
    + noise.map(value => value - 70_000)
    + List.filled_by(24, at => 5000 * at + noise[at])
    + List.filled_by(24, at => at * at * (at + 900))
    + List.filled_by(24, at => if at == 9 { 1 << 32 } else { 900 * at * at })
    + List.filled_by(24, at => if at % 12 < 3 { 0 } else { (1 << 32) + at })
  var values =
    numbers.map(number => number * unit) + [Int.max_value() - 1, Int.max_value(), Int.min_value()]
  values[100] += 1
  if is_signed { return golomb.encode_signed_series(values, 24, unit) }
  golomb.encode_series(values.map(value => u64.wrap(value)), 24, unit)
}

test "a damaged series is read as the plain version does" (is_signed: Bool, harms: List<Harm>) {
  for unit in [1, 1 << 30] {
    bytes = damaged(varied_series(is_signed, unit), harms)
    expect read_series(bytes) == plain.read_series(bytes, max_values)
  }
}

test "a series with any one bit flipped is read as the plain version does" {
  whole = varied_series(each(false, true), each(1, 1 << 30))
  expect read_series(whole) is not none
  for place in 0..8 * whole.size {
    bytes = damaged(whole, [:flip(u16(place))])
    expect read_series(bytes) == plain.read_series(bytes, max_values)
  }
}

// An unsigned series of two values, in this one block.
fn series_around(block: [u8]) -> List<u8> {
  concat([[0, 0, 1], u64(2).be_bytes(), u64(block.size).be_bytes()[2..], block])
}

fn read_around(form: Int, rest: [u8]) -> List<u64> {
  bytes = series_around(concat([[u8(form)], rest]))
  Series.open(bytes).all()
}

test "a block with the wrong number of values is damage, and not a read over its limit" {
  expect read_around(0, golomb.encode([1, 2], :gamma)) == [1, 2]
  expect read_around(0, golomb.encode([1], :gamma)) fails Damaged.truncated
  expect read_around(0, golomb.encode([1, 2, 3], :gamma)) fails Damaged.trailing_bits
  expect read_around(1, golomb.encode_adaptive([1])) fails Damaged.truncated
  expect read_around(1, golomb.encode_adaptive([1, 2, 3])) fails Damaged.trailing_bits
}

test "an impossible head is refused" {
  heads: List<List<u64>> = [[], [1, 2, 3], [1, 2, 3, 4]]
  head = golomb.encode(heads[each(0..3)], :delta)
  expect read_around(2 * head.size, head) fails Damaged.too_large
  expect read_around(2 * head.size + 2, head) fails Damaged.truncated
}

// Reads a block of two values whose body is empty, so that they're 0 but for these patches.
fn read_patched(numbers: [u64]) -> List<u64> {
  message = golomb.encode(numbers, :delta)
  read_around(64, concat([u32(message.size).be_bytes(), message]))
}

test "impossible patches are refused" {
  (top, none_listed) = (u64.max_value(), List<u64>())
  expect read_patched([1, 1, 0, 7, 0, 1, 0, 3]) == [3, 7]

  // An outlier, a run or a leftover is outside the block.
  for position in [2, top] {
    for (outliers, runs) in [(1, 0), (0, 1), (0, 0)] {
      expect read_patched([u64(outliers), u64(runs), position, 1]) fails Damaged.too_large
    }
  }

  // A run is empty, or leaves no values.
  for length in [0, 2, 1 << 40, top] {
    expect read_patched([0, 1, 0, length]) fails Damaged.too_large
  }

  // Numbers or bytes are missing.
  for numbers in [none_listed, [0], [0, 0, 1], [1, 0], [1, 1, 0, 1], [top, top, 0, 1]] {
    expect read_patched(numbers) fails Damaged.truncated
  }

  expect read_around(64, [0, 0, 0]) fails Damaged.truncated
  expect read_around(64, [0xff, 0xff, 0xff, 0xff, 0]) fails Damaged.truncated
}

// If the message were decoded, it would fail as cut short.
test "a block that's too long for its values is refused before it's decoded" {
  message = golomb.encode(List.filled(1000, u64(0)), :gamma)
  expect read_around(0, message[..40]) fails Damaged.trailing_bits
}

test "a series with a false count is given no memory" {
  for count in [u64(1) << 47, 1 << 56] {
    bytes = concat([[0, 0xff, 0xff], count.be_bytes(), [0; 60]])
    expect Series.open(bytes) fails Damaged.truncated
  }

  expect Series.open(concat([[0, 0, 0], [0xff; 8]])) fails Damaged.too_large

  // These 100,000 empty blocks would take 50 GB if they held what the count says.
  empty = concat([[0, 0xff, 0xff], u64(65_536 * 100_000).be_bytes(), List.filled(600_000, u8(0))])
  expect Series.open(empty).all() fails Damaged.truncated
  expect Series.open(empty).all(1000) fails TooManyValues { .. }
}

// Replaces the unit of a series that has one.
fn with_unit(bytes: [u8], unit: u64) -> List<u8> {
  concat([bytes[..11], unit.be_bytes(), bytes[19..]])
}

test "a stored unit that's out of range is refused" {
  bytes = with_unit(golomb.encode_series([10, 20], unit: 10), each(0, 1 << 63, u64.max_value()))
  expect Series.open(bytes) fails Damaged.too_large
}

test "a number of units whose value doesn't fit is damage, and is never wrapped" {
  unsigned = with_unit(golomb.encode_series([30, 40], 1, 10), 1 << 62)
  expect Series.open(unsigned).get(0) == 3 << 62
  expect Series.open(unsigned).get(1) fails Damaged.too_large

  signed = with_unit(golomb.encode_signed_series([-20, 10, -30, 20], 1, 10), 1 << 62)
  expect Series.open(signed).range_signed(0, 2) == [Int.min_value(), 1 << 62]
  expect Series.open(signed).get_signed(each(2, 3)) fails Damaged.too_large
}

test "a block can't be in units if its series has none" {
  expect read_around(128, golomb.encode([1, 2], :gamma)) fails Damaged.truncated
}

// Reads a block of 100 values that has only a head, in a series with no unit.
fn read_head(form: u8, head: [u8]) -> List<u64> {
  bytes =
    concat([[0, 0, 99], u64(100).be_bytes(), u64(1 + head.size).be_bytes()[2..], [form], head])
  Series.open(bytes).all()
}

test "with no unit, a long block that's marked as in units fails as its head would" {
  (form, size) = each((u8(128), 64), (u8(192), 96))
  short = golomb.encode([1], :delta)
  expect read_head(form, short + List.filled(size - 1 - short.size, u8(0))) fails Damaged.truncated
  expect read_head(form, short + List.filled(size - short.size, u8(0))) fails Damaged.trailing_bits
  crowded = golomb.encode(List.filled(8 * size - 20, u64(0)), :gamma)
  expect crowded.size == size
  expect read_head(form, crowded) fails Damaged.too_large
}
