// Lemmas about a number's binary digits, and that a codeword built in a register has the format's.

part of golomb

proof fn binary_splits(number: u64, width: Int, low: Shift) {
  require low <= width

  claim binary(number, width) == binary(number >> low, width - low) + binary(number, low)
}

proof fn only_low_bits_count(a: u64, b: u64, width: Width) {
  require a & low_mask(width) == b & low_mask(width)

  claim binary(a, width) == binary(b, width)

  prove every i in 0..width { has_bit(a, i) == has_bit(b, i) }
}

// A number whose leading 1 is followed by `width` bits.
proof fn marked_digits(number: u64, zeros: Int, width: Shift) {
  require zeros >= 0, number >> width == 1

  claim binary(number, zeros + 1 + width) == unary(zeros) + binary(number, width)
  claim binary(number, width) == binary(number & low_mask(width), width)

  binary_splits(number, zeros + 1 + width, width)
  binary_splits(1, zeros + 1, 1)
}

proof fn shift_is_division(value: u64, shift: Shift) {
  spec divisor = u64(1) << shift

  claim value / divisor == value >> shift and value % divisor == value & low_mask(shift)
  claim remainders_of(divisor) == Remainders { width: shift, short_count: 0 }
}

proof fn built_digits(code: Code, value: u64) {
  require code.build(value).length <= 64

  claim binary(code.build(value).number, code.build(value).length) == code.digits(value)

  match code {
    :rice(shift) => built_rice_digits(value, shift)
    :golomb(divisor) => built_golomb_digits(value, divisor)
    :gamma => built_gamma_digits(value)
    :delta => built_delta_digits(value)
  }
}

proof fn built_rice_digits(value: u64, shift: Shift) {
  spec built = build_rice(value, shift)

  require built.length <= 64

  claim binary(built.number, built.length) == golomb_digits(value, u64(1) << shift)

  marks(value & low_mask(shift), shift)
  marked_digits(built.number, value >> shift, shift)
}

proof fn built_golomb_digits(value: u64, divisor: Divisor) {
  spec built = build_golomb(value, divisor)

  require built.length <= 64

  claim binary(built.number, built.length) == golomb_digits(value, divisor)

  Remainders { width, short_count } = remainders_of(divisor)
  remainder = value % divisor
  if remainder >= short_count {
    marks(remainder + short_count, width)
    marked_digits(built.number, value / divisor, width)
  } else {
    marks(remainder, width - 1)
    marked_digits(built.number, value / divisor, width - 1)
  }
}

proof fn built_gamma_digits(value: u64) {
  require order_of(value) < 64

  claim binary(value +% 1, gamma_bit_count(value)) == gamma_digits(value)
}

proof fn built_delta_digits(value: u64) {
  spec built = build_delta(value)

  require built.length <= 64

  claim binary(built.number, built.length) == delta_digits(value)

  order = order_of(value)
  prove built.number >> order == order + 1
  prove built.number & low_mask(order) == (value + 1) & low_mask(order)
  binary_splits(built.number, built.length, order)
  only_low_bits_count(built.number, value + 1, order)
  built_gamma_digits(u64(order))
}
