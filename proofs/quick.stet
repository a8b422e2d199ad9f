// The round trip of one codeword through a register.

part of golomb

// Whether a word starts with the codeword, whatever follows it. One of 57 bits or more may be left
// to the general reader.
spec fn starts_with(word: u64, codeword: Quick) -> Bool {
  codeword.length < peek_limit and word >> (64 - codeword.length) == codeword.number
}

pub proof fn short_codeword_comes_back(code: Code, value: u64, word: u64) {
  require starts_with(word, code.build(value))

  claim code.parse(word) == Quick { number: value, length: code.bit_count(value) }

  match code {
    :rice(shift) => rice_comes_back(value, shift, word)
    :golomb(divisor) => golomb_comes_back(value, divisor, word)
    :gamma => gamma_comes_back(value, word)
    :delta => delta_comes_back(value, word)
  }
}

proof fn rice_comes_back(value: u64, shift: Shift, word: u64) {
  require starts_with(word, build_rice(value, shift))

  claim parse_rice(word, shift) == Quick { number: value, length: rice_bit_count(value, shift) }

  codeword = build_rice(value, shift)
  marks(value & low_mask(shift), shift)
  zeros_before_marker(word, codeword.length, shift)
  joins_quotient(value, shift)
}

proof fn golomb_comes_back(value: u64, divisor: Divisor, word: u64) {
  require starts_with(word, build_golomb(value, divisor))

  claim parse_golomb(word, divisor)
    == Quick { number: value, length: golomb_bit_count(value, divisor) }

  Remainders { width, short_count } = remainders_of(divisor)
  (quotient, remainder) = (value / divisor, value % divisor)
  length = build_golomb(value, divisor).length
  prove quotient < escape_zeros and quotient * divisor + remainder == value
  if remainder >= short_count {
    marks(remainder + short_count, width)
    zeros_before_marker(word, length, width)
    prove (word >> (63 - Int(quotient) - width)) & low_mask(width) == remainder + short_count
  } else {
    prove width >= 1 and (u64(1) << width) >> 1 == u64(1) << (width - 1)
    marks(remainder, width - 1)
    zeros_before_marker(word, length, width - 1)
    one_more_bit(word, 63 - Int(quotient) - width, width)
  }
}

proof fn gamma_comes_back(value: u64, word: u64) {
  require starts_with(word, build_gamma(value))

  claim parse_gamma(word) == Quick { number: value, length: gamma_bit_count(value) } by {
    cases order_of(value)
  }
}

proof fn delta_comes_back(value: u64, word: u64) {
  require starts_with(word, build_delta(value))

  claim parse_delta(word) == Quick { number: value, length: delta_bit_count(value) }

  order = order_of(value)
  codeword = build_delta(value)
  prove codeword.number >> order == order + 1
  prove (codeword.number & low_mask(order)) + low_mask(order) == value
  shifts_add_up(word, 64 - codeword.length, 64 - codeword.length + order)
  gamma_comes_back(u64(order), word)
}

proof fn marks(tail: u64, width: Shift) {
  require tail < u64(1) << width

  spec marked = (u64(1) << width) | tail

  claim marked >> width == 1 and marked & low_mask(width) == tail by bits
}

proof fn zeros_before_marker(word: u64, length: Int, width: Shift) {
  require width < length <= 64, (word >> (64 - length)) >> width == 1

  claim word.leading_zeros() == length - 1 - width

  shifts_add_up(word, 64 - length, 64 - length + width)
}

proof fn joins_quotient(value: u64, shift: Shift) {
  require value >> shift < escape_zeros

  claim build_rice(value, shift).number +% (u64.wrap(Int(value >> shift) - 1) <<% shift) == value
}

proof fn one_more_bit(word: u64, shift: Shift, width: Shift) {
  require shift < 63, width >= 1

  claim ((word >> shift) & low_mask(width)) >> 1 == (word >> (shift + 1)) & low_mask(width - 1)
}
