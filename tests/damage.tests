// Bytes that no encoder writes, which the proofs say little about. Each decoder has to refuse just
// what the plain version does, and otherwise give the same values.
import golomb { Code, Decoder, Encoder }
import cursor/bits
import ./plain
import ./samples

// Checks `read` and `read_all`, which take different paths, on the codewords that the bytes begin
// with.
fn check_codewords(code: Code, bytes: [u8], count: Size) {
  var model = plain.input(bytes), single = bits.reader(bytes), batch = bits.reader(bytes)
  var values = List<u64>()
  for _ in 0..count {
    expected = model.codeword(code) else {
      expect code.read(edit single) fails _
      expect code.read_all(edit batch, count) fails _
      return
    }

    expect code.read(edit single) == expected and single.position == model.at
    values.push(expected)
  }

  expect code.read_all(edit batch, count) == values and batch.position == model.at
}

test "every count of zeros is read as the plain version does, before a low or a high tail" {
  for code in samples.codes + [:rice(60), :golomb(u64.max_value() / 23), :golomb(3 << 60)] {
    for zeros in 0..=66 {
      for digit in ["0", "1"] {
        check_codewords(code, plain.packed("{"0".repeat(zeros)}1{digit.repeat(80)}"), 1)
      }
    }
  }
}

test "any codewords are read as the plain version does" (code: Code, parts: List<(u8, u64)>) {
  digits = parts.first_items(6).map(((zeros, rest)) => "0".repeat(zeros % 32) + rest.to_radix(2, 1))
  for count in 0..6 { check_codewords(code, plain.packed(digits.join("")), count) }
}

// A place is a bit's or a byte's position, which wraps around.
type Harm = flip(u16) | clear(u16) | fill(u16) | remove(u16) | add(u8)

fn damaged(take bytes: List<u8>, harms: [Harm]) -> List<u8> {
  for harm in harms.first_items(3) {
    if bytes.is_empty() { break }
    match harm {
      :flip(place) => bytes[place / 8 % bytes.size] ^= u8(1) << (place % 8)
      :clear(place) => bytes[place % bytes.size] = 0
      :fill(place) => bytes[place % bytes.size] = 0xff
      :remove(place) => _ = bytes.remove(place % bytes.size)
      :add(byte) => bytes.push(byte)
    }
  }

  bytes
}

test "a damaged message is read as the plain version does" (
  values: List<u64>,
  code: Code,
  harms: List<Harm>,
) {
  message = damaged(golomb.encode(values.first_items(8), code), harms)
  if plain.read_message(message) is some(expected) {
    expect golomb.decode(message) == expected
  } else {
    expect golomb.decode(message) fails _
  }
}

const max_values = 500

// Returns none if the packet has too many values.
fn read_packet(packet: [u8], turns: [Int]) -> List<u64>? {
  var decoder = Decoder(3)
  decoder.load(packet)
  if decoder.remaining > max_values { return none }
  List.filled_by(decoder.remaining, at => decoder.next(turns[at % turns.size]))
}

test "a damaged packet is read as the plain version does" (seed: u16, harms: List<Harm>) {
  turns: List<Int> = if seed % 2 == 0 { [0] } else { [1, 0, 2, 1] }
  var encoder = Encoder(3)
  for at, value in samples.geometric(seed, 8, 9.0) + samples.sparse(seed, 120, 0.05, 9) {
    encoder.put(value, turns[at % turns.size])
  }

  packet = damaged(encoder.flush(), harms)
  expected = plain.read_packet(packet, turns, max_values)
  expect (read_packet(packet, turns) catch _ { none }) == expected
  if turns == [0] {
    batch: List<u64>? = golomb.decode_adaptive(packet, max_values) catch _ { none }
    expect batch == expected
  }
}

test "a false count is given no memory, even if there's no limit" {
  packet = plain.packed("{plain.codeword(:delta, 1 << 47)} 111")
  expect golomb.decode_adaptive(packet) fails :truncated
}
