// Lemmas for writing and reading a whole message.

part of golomb

proof fn length_of_all(code: Code, values: [u64]) {
  claim code.all_digits(values).size == values.sum(value => code.bit_count(value))
  claim values.size <= code.all_digits(values).size <= 129 * values.size

  if values.size > 0 { length_of_all(code, values[..values.size - 1]) }
}

proof fn message_fields(bytes: [u8], values: [u64], code: Code) {
  require agrees(bytes, 0, message_digits(values, code))

  spec header = code.header_digits()
  spec count = delta_digits(u64(values.size))

  claim agrees(bytes, 0, header) and agrees(bytes, header.size, count)
  claim agrees(bytes, header.size + count.size, code.all_digits(values))
}

proof fn header_fields(bytes: [u8], at: Int, code: Code) {
  require agrees(bytes, at, code.header_digits())

  claim match code {
    :rice(shift) =>
      agrees(bytes, at, binary(0b00, 2)) and agrees(bytes, at + 2, binary(u64(shift), 6))
    :golomb(divisor) =>
      agrees(bytes, at, binary(0b01, 2)) and agrees(bytes, at + 2, delta_digits(divisor - 1))
    else => true
  }
}

// What read_each knows of codewords that begin at `start`: it has read the first of their values
// rightly, up to `position`. Or else it has run off the end of bytes that were cut short.
spec fn is_on_track(
  code: Code,
  bytes: [u8],
  start: Int,
  expected: [u64],
  done: [u64],
  position: Int,
) -> Bool {
  opaque

  if done.size <= expected.size and agrees(bytes, start, code.all_digits(expected)) {
    if position <= 8 * bytes.size {
      done == expected[..done.size]
        and position == start + code.all_digits(expected[..done.size]).size
    } else {
      start + code.all_digits(expected).size > 8 * bytes.size
    }
  }
}

proof fn next_codeword(code: Code, bytes: [u8], start: Int, values: [u64], at: Int) {
  require 0 <= at < values.size, agrees(bytes, start, code.all_digits(values))

  spec before = code.all_digits(values[..at]).size
  spec after = code.all_digits(values[..at + 1]).size

  claim agrees(bytes, start + before, code.digits(values[at]))
  claim after == before + code.bit_count(values[at]) and after <= code.all_digits(values).size
}

proof fn parsing_stays_on_track(
  code: Code,
  bytes: [u8],
  start: Int,
  expected: [u64],
  done: [u64],
  position: Int,
  word: u64,
) {
  spec parsed = code.parse(word)

  require 0 <= position, is_on_track(code, bytes, start, expected, done, position)
  require parsed.length <= peek_limit, bits.word_matches(word, bytes, position, parsed.length)

  claim is_on_track(code, bytes, start, expected, done + [parsed.number], position + parsed.length)

  if done.size < expected.size
      and agrees(bytes, start, code.all_digits(expected))
      and position <= 8 * bytes.size {
    next_codeword(code, bytes, start, expected, done.size)
    if position + min(parsed.length, code.bit_count(expected[done.size])) <= 8 * bytes.size {
      parsed_is_right(code, word, bytes, position, expected[done.size])
    }
  }
}

// `other` is the packed bytes, cut short or with more after them.
proof fn start_agrees(packed: [u8], other: [u8], digits: [Int]) {
  spec shared = min(packed.size, other.size)

  require is_packed(packed, digits), packed[..shared] == other[..shared]

  claim agrees(other, 0, digits)
}

proof fn packing_is_unique(a: [u8], b: [u8], digits: [Int]) {
  require is_packed(a, digits), is_packed(b, digits)

  claim a == b

  prove every i in 0..a.size { a[i] == b[i] } by {
    byte_is_its_bits(a, i)
    byte_is_its_bits(b, i)
  }
}

proof fn byte_is_its_bits(bytes: [u8], i: Int) {
  require 0 <= i < bytes.size

  claim bytes[i]
    == 128 * bits.bit_at(bytes, 8 * i)
      + 64 * bits.bit_at(bytes, 8 * i + 1)
      + 32 * bits.bit_at(bytes, 8 * i + 2)
      + 16 * bits.bit_at(bytes, 8 * i + 3)
      + 8 * bits.bit_at(bytes, 8 * i + 4)
      + 4 * bits.bit_at(bytes, 8 * i + 5)
      + 2 * bits.bit_at(bytes, 8 * i + 6)
      + bits.bit_at(bytes, 8 * i + 7)
}
