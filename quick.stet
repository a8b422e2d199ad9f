// Nearly every codeword is short enough to be built or taken apart in one register, with no
// branches. The functions here do that, and leave the rest to the general ones in codes.stet.

part of golomb

// A codeword's bits, or the value that they stand for, and its length. Neither means anything if
// the length is more than the caller has room for.
data Quick { number: u64, length: Length }

type Length = Int where 1 <= it <= 255

// The most bits that a Reader shows at once.
const peek_limit = 57

inline fn too_long() -> Quick { Quick { number: 0, length: 255 } }

inline fn build_rice(value: u64, shift: Shift) -> Quick {
  quotient = value >> shift
  if quotient >= escape_zeros { return too_long() }
  marker = u64(1) << shift
  Quick { number: marker | (value & (marker - 1)), length: Int(quotient) + 1 + shift }
}

inline fn build_golomb(value: u64, divisor: Divisor) -> Quick {
  (quotient, remainder) = (value / divisor, value % divisor)
  if quotient >= escape_zeros { return too_long() }
  Remainders { width, short_count } = remainders_of(divisor)
  is_long = remainder >= short_count
  marker = (u64(1) << width) >> Int(not is_long)
  Quick {
    number: marker | (remainder + short_count * u64(is_long)),
    length: Int(quotient) + width + Int(is_long),
  }
}

inline fn build_gamma(value: u64) -> Quick {
  Quick { number: value +% 1, length: gamma_bit_count(value) }
}

inline fn build_delta(value: u64) -> Quick {
  if value >= 1 << 53 { return too_long() }
  order = order_of(value)

  // Adding the order turns the leading 1 of value + 1 into order + 1, which is the order in gamma.
  Quick { number: (u64(order) <<% order) + value + 1, length: delta_bit_count(value) }
}

// Each of these parses the codeword at the top of a word.
inline fn parse_rice(word: u64, shift: Shift) -> Quick {
  zeros = word.leading_zeros()
  length = zeros + 1 + shift
  if zeros >= escape_zeros or length > peek_limit { return too_long() }

  // The codeword's own 1 already adds one divisor.
  Quick { number: (word >> (64 - length)) +% (u64.wrap(zeros - 1) <<% shift), length }
}

inline fn parse_golomb(word: u64, divisor: Divisor) -> Quick {
  zeros = word.leading_zeros()
  Remainders { width, short_count } = remainders_of(divisor)
  if zeros >= escape_zeros or zeros + 1 + width > peek_limit { return too_long() }
  long = (word >> (63 - zeros - width)) & low_mask(width)
  is_long = long >> 1 >= short_count
  remainder = (long >> Int(not is_long)) -% short_count * u64(is_long)
  Quick { number: u64(zeros) *% divisor +% remainder, length: zeros + width + Int(is_long) }
}

inline fn parse_gamma(word: u64) -> Quick {
  length = 2 * word.leading_zeros() + 1
  if length > peek_limit { return too_long() }
  Quick { number: (word >> (64 - length)) -% 1, length }
}

inline fn parse_delta(word: u64) -> Quick {
  order = parse_gamma(word)
  if order.length > peek_limit or order.number > u64(peek_limit - order.length) {
    return too_long()
  }

  width = Int(order.number)
  length = order.length + width
  Quick { number: ((word >> (64 - length)) & low_mask(width)) + low_mask(width), length }
}

inline fn Code.build(self, value: u64) -> Quick {
  match self {
    :rice(shift) => build_rice(value, shift)
    :golomb(divisor) => build_golomb(value, divisor)
    :gamma => build_gamma(value)
    :delta => build_delta(value)
  }
}

inline fn Code.parse(self, word: u64) -> Quick {
  match self {
    :rice(shift) => parse_rice(word, shift)
    :golomb(divisor) => parse_golomb(word, divisor)
    :gamma => parse_gamma(word)
    :delta => parse_delta(word)
  }
}
