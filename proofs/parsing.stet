// That the quick parser gives what the general reader would. Whatever it parses is a codeword, and
// the general reader can't take the same bits for two of those.

part of golomb

proof fn parsed_is_right(code: Code, word: u64, bytes: [u8], at: Int, value: u64) {
  spec parsed = code.parse(word)

  require parsed.length <= peek_limit, bits.word_matches(word, bytes, at, parsed.length)
  require 0 <= at, agrees(bytes, at, code.digits(value))
  require at + min(parsed.length, code.bit_count(value)) <= 8 * bytes.size

  claim parsed == Quick { number: value, length: code.bit_count(value) }

  parsed_is_built(code, word)
  built_digits(code, parsed.number)
  top_bits_agree(word, bytes, at, parsed.length)

  // Both codewords agree with the bytes, so the general reader's one answer is the value of each.
  prove read_long_at(code, bytes, at) succeeds
  prove read_long_at(code, bytes, at) == parsed.number
}

fn read_long_at(code: Code, bytes: [u8], at: Int) -> u64 fails Damaged {
  require 0 <= at <= 8 * bytes.size

  claim never panics
  claim terminates
  claim every value: u64 {
    if agrees(bytes, at, code.digits(value)) {
      succeeds == (at + code.bit_count(value) <= 8 * bytes.size) and if succeeds { result == value }
    }
  }

  var reader = bits.reader(bytes)
  reader.skip(at) catch _ { never }
  code.read_long(edit reader)
}

proof fn top_bits_agree(word: u64, bytes: [u8], at: Int, count: Int) {
  require 1 <= count <= 64, bits.word_matches(word, bytes, at, count)

  claim agrees(bytes, at, binary(word >> (64 - count), count))
}

proof fn parsed_is_built(code: Code, word: u64) {
  spec parsed = code.parse(word)

  require parsed.length <= peek_limit

  claim code.build(parsed.number) == top_bits(word, parsed.length)

  match code {
    :rice(shift) => parsed_rice_is_built(word, shift)
    :golomb(divisor) => parsed_golomb_is_built(word, divisor)
    :gamma => parsed_gamma_is_built(word)
    :delta => parsed_delta_is_built(word)
  }
}

spec fn top_bits(word: u64, length: Length) -> Quick {
  Quick { number: word >> max(64 - length, 0), length }
}

// The bits of a word from its leading 1, and `width` more.
proof fn from_leading_one(word: u64, width: Shift) {
  require word.leading_zeros() + width < 64

  spec top = word >> (63 - word.leading_zeros() - width)

  claim top == (u64(1) << width) | (top & low_mask(width)) by bits
  claim top == (u64(1) << width) + (top & low_mask(width)) by bits
}

proof fn parsed_rice_is_built(word: u64, shift: Shift) {
  spec parsed = parse_rice(word, shift)

  require parsed.length <= peek_limit

  claim build_rice(parsed.number, shift) == top_bits(word, parsed.length)

  from_leading_one(word, shift)
  top = word >> (64 - parsed.length)
  quotient_and_tail(top & low_mask(shift), word.leading_zeros(), shift)
}

proof fn quotient_and_tail(tail: u64, zeros: Int, shift: Shift) {
  require 0 <= zeros < escape_zeros, shift < peek_limit, tail <= low_mask(shift)

  spec number = ((u64(1) << shift) | tail) +% (u64.wrap(zeros - 1) <<% shift)

  claim number >> shift == zeros and number & low_mask(shift) == tail by bits
}

proof fn parsed_golomb_is_built(word: u64, divisor: Divisor) {
  spec parsed = parse_golomb(word, divisor)

  require parsed.length <= peek_limit

  claim build_golomb(parsed.number, divisor) == top_bits(word, parsed.length)

  Remainders { width, short_count } = remainders_of(divisor)
  zeros = word.leading_zeros()
  long = (word >> (63 - zeros - width)) & low_mask(width)
  prove zeros < escape_zeros and zeros + width < peek_limit and zeros * divisor < 1 << 62
  if long >> 1 >= short_count {
    from_leading_one(word, width)
    divides_back(zeros, long - short_count, divisor)
    prove parsed.number == zeros * divisor + long - short_count
  } else {
    prove width >= 1 and (u64(1) << width) >> 1 == u64(1) << (width - 1)
    from_leading_one(word, width - 1)
    one_more_bit(word, 63 - zeros - width, width)
    divides_back(zeros, long >> 1, divisor)
  }
}

proof fn divides_back(quotient: Int, remainder: Int, divisor: Int) {
  require quotient >= 0, 0 <= remainder < divisor

  claim (quotient * divisor + remainder) / divisor == quotient
  claim (quotient * divisor + remainder) % divisor == remainder
}

proof fn parsed_gamma_is_built(word: u64) {
  spec parsed = parse_gamma(word)

  require parsed.length <= peek_limit

  claim build_gamma(parsed.number) == top_bits(word, parsed.length)
}

proof fn parsed_delta_is_built(word: u64) {
  spec parsed = parse_delta(word)

  require parsed.length <= peek_limit

  claim build_delta(parsed.number) == top_bits(word, parsed.length)

  order = parse_gamma(word)
  width = Int(order.number)
  top = word >> (64 - parsed.length)
  parsed_gamma_is_built(word)
  shifts_add_up(word, 64 - parsed.length, 64 - order.length)
  prove top >> width == width + 1
  prove order_of(parsed.number) == width
  splits_at(top, width)
}

proof fn splits_at(number: u64, width: Shift) {
  require number >> width >= 1

  claim number
    == (((number >> width) - 1) <<% width)
      + (number & low_mask(width))
      + low_mask(width)
      + 1 by bits
}
