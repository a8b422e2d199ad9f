// What a bits.Reader is about to read, and lemmas for the readers of single codewords.

part of golomb

// All of the reader's bytes, which are in a private field.
fn source(reader: bits.Reader) -> [u8] {
  var at_end = reader
  at_end.skip(at_end.remaining()) catch _ { never }
  at_end.bytes_read()
}

// Whether the bytes have these bits at a position, as far as they go. They may end sooner, so that
// one claim can cover data that's whole and data that's cut short.
spec fn agrees(bytes: [u8], at: Int, digits: [Int]) -> Bool {
  opaque

  every i, digit in digits {
    at + i >= 8 * bytes.size or bits.bit_at(bytes, at + i) == digit
  }
}

spec fn is_next(reader: bits.Reader, digits: [Int]) -> Bool {
  agrees(source(reader), reader.position, digits)
}

spec fn has_passed(before: bits.Reader, after: bits.Reader, digits: [Int]) -> Bool {
  after.position == before.position + digits.size
}

spec fn is_cut_short(reader: bits.Reader, digits: [Int]) -> Bool {
  digits.size > reader.remaining()
}

spec fn are_zeros(bytes: [u8], start: Int, end: Int) -> Bool {
  every at in start..end { bits.bit_at(bytes, at) == 0 }
}

proof fn agrees_in_parts(bytes: [u8], at: Int, first: [Int], second: [Int]) {
  require agrees(bytes, at, first + second)

  claim agrees(bytes, at, first) and agrees(bytes, at + first.size, second)
}

proof fn binary_is_number(bytes: [u8], at: Int, number: u64, width: Width) {
  require 0 <= at, at + width <= 8 * bytes.size, agrees(bytes, at, binary(number, width))

  claim bits.number_at(bytes, at, width) == number & low_mask(width)

  if width > 0 {
    binary_splits(number, width, 1)
    binary_is_number(bytes, at, number >> 1, width - 1)

    prove number & low_mask(width)
      == 2 * ((number >> 1) & low_mask(width - 1)) + (number & 1) by bits
  }
}

// read_bits takes a wide field in two halves.
proof fn halves_are_number(bytes: [u8], at: Int, number: u64, width: Width) {
  require 0 <= at, at + width <= 8 * bytes.size, agrees(bytes, at, binary(number, width))

  spec high = max(width - 32, 0)

  claim bits.number_at(bytes, at, high) * (1 << 32) + bits.number_at(bytes, at + high, width - high)
    == number & low_mask(width)

  if width > 32 {
    binary_splits(number, width, 32)
    agrees_in_parts(bytes, at, binary(number >> 32, high), binary(number, 32))
    binary_is_number(bytes, at + high, number, 32)
    prove ((number >> 32) & low_mask(high)) * (1 << 32) + (number & low_mask(32))
      == number & low_mask(width) by bits
  }
}

proof fn leading_zeros_are_next(reader: bits.Reader) {
  spec zeros = min(reader.peek().leading_zeros(), peek_limit)

  claim are_zeros(source(reader), reader.position, reader.position + zeros)
  claim zeros == peek_limit or bits.bit_at(source(reader), reader.position + zeros) == 1

  word_has_zeros(reader.peek(), source(reader), reader.position)
}

proof fn word_has_zeros(word: u64, bytes: [u8], at: Int) {
  require bits.word_matches(word, bytes, at, peek_limit)

  spec zeros = min(word.leading_zeros(), peek_limit)

  claim are_zeros(bytes, at, at + zeros)
  claim zeros == peek_limit or bits.bit_at(bytes, at + zeros) == 1
}

proof fn order_and_tail_give_value(value: u64) {
  claim ((value +% 1) & low_mask(order_of(value))) + low_mask(order_of(value)) == value
}

proof fn gamma_fields(bytes: [u8], at: Int, value: u64) {
  require agrees(bytes, at, gamma_digits(value))

  spec order = order_of(value)

  claim are_zeros(bytes, at, at + order)
  claim at + order >= 8 * bytes.size or bits.bit_at(bytes, at + order) == 1
  claim agrees(bytes, at + order + 1, binary(value +% 1, order))
}

proof fn delta_fields(bytes: [u8], at: Int, value: u64) {
  require agrees(bytes, at, delta_digits(value))

  spec order = gamma_digits(u64(order_of(value)))

  claim agrees(bytes, at, order)
  claim agrees(bytes, at + order.size, binary(value +% 1, order_of(value)))
}

proof fn golomb_fields(bytes: [u8], at: Int, value: u64, divisor: Divisor) {
  require agrees(bytes, at, golomb_digits(value, divisor))

  spec zeros = min(Int(value / divisor), escape_zeros)
  spec remainder = remainder_digits(value % divisor, divisor)

  claim are_zeros(bytes, at, at + zeros)
  claim if zeros == escape_zeros {
    agrees(bytes, at + zeros, delta_digits(value))
      and golomb_digits(value, divisor).size == zeros + delta_digits(value).size
  } else {
    (at + zeros >= 8 * bytes.size or bits.bit_at(bytes, at + zeros) == 1)
      and agrees(bytes, at + zeros + 1, remainder)
      and golomb_digits(value, divisor).size == zeros + 1 + remainder.size
  }

  unfold golomb_digits

  // Escaped or not, the codeword is two fields.
  if zeros == escape_zeros {
    agrees_in_parts(bytes, at, binary(0, zeros), delta_digits(value))
  } else {
    agrees_in_parts(bytes, at, unary(zeros), remainder)
  }
}

proof fn remainder_fields(bytes: [u8], at: Int, remainder: u64, divisor: Divisor) {
  require remainder < divisor, agrees(bytes, at, remainder_digits(remainder, divisor))

  spec width = remainders_of(divisor).width
  spec short_count = remainders_of(divisor).short_count
  spec long = remainder +% short_count

  claim if remainder < short_count {
    width > 0 and remainder & low_mask(width - 1) == remainder
  } else if width > 0 {
    agrees(bytes, at, binary(long >> 1, width - 1))
      and agrees(bytes, at + width - 1, binary(long, 1))
      and (long >> 1) & low_mask(width - 1) == long >> 1
      and long == remainder + short_count
  } else {
    remainder == 0
  }

  if remainder >= short_count and width > 0 {
    binary_splits(long, width, 1)
    agrees_in_parts(bytes, at, binary(long >> 1, width - 1), binary(long, 1))
  }
}
