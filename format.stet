// The format, as lists of 0s and 1s. Each writer claims that it writes what's given here, and each
// reader that it reads that back. None of this is compiled.

part of golomb

// A number's lowest `width` bits, highest first.
spec fn binary(number: u64, width: Int) -> [Int] {
  opaque

  claim result.size == max(width, 0)

  range_list(0, width).map(i => Int(has_bit(number, width - 1 - i)))
}

spec fn unary(zeros: Int) -> [Int] { binary(0, zeros) + binary(1, 1) }

spec fn gamma_digits(value: u64) -> [Int] {
  unary(order_of(value)) + binary(value +% 1, order_of(value))
}

spec fn delta_digits(value: u64) -> [Int] {
  opaque

  claim result.size == delta_bit_count(value)

  gamma_digits(u64(order_of(value))) + binary(value +% 1, order_of(value))
}

spec fn remainder_digits(remainder: u64, divisor: Divisor) -> [Int] {
  Remainders { width, short_count } = remainders_of(divisor)
  if remainder < short_count {
    binary(remainder, width - 1)
  } else {
    binary(remainder +% short_count, width)
  }
}

spec fn golomb_digits(value: u64, divisor: Divisor) -> [Int] {
  opaque

  claim result.size == golomb_bit_count(value, divisor)

  if value / divisor >= escape_zeros { return binary(0, escape_zeros) + delta_digits(value) }
  unary(value / divisor) + remainder_digits(value % divisor, divisor)
}

spec fn Code.digits(self, value: u64) -> [Int] {
  opaque

  claim result.size == @bit_count(value)

  proof if self is :rice(shift) { shift_is_division(value, shift) }

  match self {
    :rice(shift) => golomb_digits(value, u64(1) << shift)
    :golomb(divisor) => golomb_digits(value, divisor)
    :gamma => gamma_digits(value)
    :delta => delta_digits(value)
  }
}
