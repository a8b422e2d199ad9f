// The codes for one value. Bits go highest first, and a count in unary is that many 0s and a 1.
//
//   rice(k)     value >> k in unary, and then the value's low k bits
//   golomb(m)   value / m in unary, and then value % m in truncated binary
//
// In both, a quotient of 24 or more is escaped, as 24 zeros and then the value in delta.
//
// Elias's codes start at 1, so they're applied to value + 1. Its order is how many bits follow its
// leading 1.
//
//   gamma       the order in unary, and then those bits
//   delta       the order in gamma, and then those bits

part of golomb

// How many of a value's bits a Rice code writes in binary.
pub type Shift = Int where 0 <= it <= 63

// No larger divisor would give any u64 a shorter codeword.
pub const max_divisor: u64 = 1 << 63

pub type Divisor = u64 where 1 <= it <= max_divisor

// Rice and Golomb codes suit values that are of about their divisor's size, which for Rice is
// 2^shift. Elias's gamma and delta need no parameter, and suit values of widely different sizes.
pub type Code = rice(Shift) | golomb(Divisor) | gamma | delta

// The first quotient that's escaped, and the number of zeros that marks an escape.
const escape_zeros = 24

// A number of bits in a u64.
type Width = Int where 0 <= it <= 64

// Returns how many bits `write` takes for the value.
pub fn Code.bit_count(self, value: u64) -> Int {
  claim 1 <= result <= @max_bit_count()

  match self {
    :rice(shift) => rice_bit_count(value, shift)
    :golomb(divisor) => golomb_bit_count(value, divisor)
    :gamma => gamma_bit_count(value)
    :delta => delta_bit_count(value)
  }
}

// Returns a length in bits that none of the code's codewords exceeds.
pub fn Code.max_bit_count(self) -> Int {
  match self {
    :rice(_) | :golomb(_) => 101
    :gamma => 129
    :delta => 77
  }
}

// Writes one codeword. It can go between fields of your own, or codewords of another code.
pub inline fn Code.write(self, edit writer: bits.Writer, value: u64) {
  claim never panics
  claim terminates
  claim appended(old writer, writer, @digits(value))

  codeword = @build(value)
  if codeword.length > 64 { return @write_long(edit writer, value) }
  proof built_digits(self, value)
  write_low_bits(edit writer, codeword.number, codeword.length)
}

fn Code.write_long(self, edit writer: bits.Writer, value: u64) {
  claim appended(old writer, writer, @digits(value))

  match self {
    :rice(shift) => write_golomb(edit writer, value, u64(1) << shift)
    :golomb(divisor) => write_golomb(edit writer, value, divisor)
    :gamma => write_gamma(edit writer, value)
    :delta => write_delta(edit writer, value)
  }
}

// Reads one codeword. After a failure, the reader may be partway through it.
pub inline fn Code.read(self, edit reader: bits.Reader) -> u64 fails Damaged {
  claim never panics
  claim terminates
  claim source(reader) == source(old reader)
  claim if succeeds { reader.position > (old reader).position }

  // It reads back what `write` writes, whatever follows that, and fails if it's cut short.
  claim every value: u64 {
    if is_next(old reader, @digits(value)) {
      if succeeds {
        result == value and has_passed(old reader, reader, @digits(value))
      } else {
        fails :truncated and is_cut_short(old reader, @digits(value))
      }
    }
  }

  parsed = @parse(reader.peek())
  if parsed.length > peek_limit { return @read_long(edit reader) }
  prove every value: u64 {
    if is_next(reader, @digits(value))
        and min(parsed.length, @bit_count(value)) <= reader.remaining() {
      parsed == Quick { number: value, length: @bit_count(value) }
    }
  } by {
    parsed_is_right(self, reader.peek(), source(reader), reader.position, value)
  }

  reader.skip(parsed.length) catch _ { fail :truncated }
  parsed.number
}

fn Code.read_long(self, edit reader: bits.Reader) -> u64 fails Damaged {
  claim source(reader) == source(old reader)
  claim if succeeds { reader.position > (old reader).position }
  claim every value: u64 {
    if is_next(old reader, @digits(value)) {
      if succeeds {
        result == value and has_passed(old reader, reader, @digits(value))
      } else {
        fails :truncated and is_cut_short(old reader, @digits(value))
      }
    }
  }

  match self {
    :rice(shift) => read_golomb(edit reader, u64(1) << shift)
    :golomb(divisor) => read_golomb(edit reader, divisor)
    :gamma => read_gamma(edit reader)
    :delta => read_delta(edit reader)
  }
}

fn rice_bit_count(value: u64, shift: Shift) -> Int {
  quotient = value >> shift
  if quotient >= escape_zeros { escape_bit_count(value) } else { Int(quotient) + 1 + shift }
}

// In truncated binary, the first `short_count` remainders take one bit fewer than `width`. The rest
// are moved up by that count, so that no short one is the start of a long one.
data Remainders { width: Shift, short_count: u64 }

fn remainders_of(divisor: Divisor) -> Remainders {
  width = (divisor - 1).bit_width()
  Remainders { width, short_count: (u64(1) << width) - divisor }
}

fn golomb_bit_count(value: u64, divisor: Divisor) -> Int {
  quotient = value / divisor
  if quotient >= escape_zeros { return escape_bit_count(value) }
  Remainders { width, short_count } = remainders_of(divisor)
  Int(quotient) + width + Int(value % divisor >= short_count)
}

fn write_golomb(edit writer: bits.Writer, value: u64, divisor: Divisor) {
  claim appended(old writer, writer, golomb_digits(value, divisor))

  (quotient, remainder) = (value / divisor, value % divisor)
  if quotient >= escape_zeros { return write_escape(edit writer, value) }
  write_unary(edit writer, Int(quotient))
  Remainders { width, short_count } = remainders_of(divisor)
  if remainder < short_count {
    write_low_bits(edit writer, remainder, width - 1)
  } else {
    write_low_bits(edit writer, remainder + short_count, width)
  }
}

fn read_golomb(edit reader: bits.Reader, divisor: Divisor) -> u64 fails Damaged {
  claim source(reader) == source(old reader)
  claim if succeeds { reader.position > (old reader).position }
  claim every value: u64 {
    if is_next(old reader, golomb_digits(value, divisor)) {
      if succeeds {
        result == value and has_passed(old reader, reader, golomb_digits(value, divisor))
      } else {
        fails :truncated and is_cut_short(old reader, golomb_digits(value, divisor))
      }
    }
  } by {
    golomb_fields(source(old reader), (old reader).position, value, divisor)
  }

  proof leading_zeros_are_next(reader)
  quotient = min(reader.peek().leading_zeros(), escape_zeros)
  is_escaped = quotient == escape_zeros
  reader.skip(if is_escaped { escape_zeros } else { quotient + 1 }) catch _ { fail :truncated }
  if is_escaped { return read_delta(edit reader) }
  remainder = read_remainder(edit reader, divisor)
  u64.of(i128(quotient) * divisor + remainder) else fail :too_large
}

fn read_remainder(edit reader: bits.Reader, divisor: Divisor) -> u64 fails Damaged {
  claim source(reader) == source(old reader)
  claim if succeeds { reader.position >= (old reader).position }
  claim every value: u64 {
    if value < divisor and is_next(old reader, remainder_digits(value, divisor)) {
      if succeeds {
        result == value and has_passed(old reader, reader, remainder_digits(value, divisor))
      } else {
        fails :truncated and is_cut_short(old reader, remainder_digits(value, divisor))
      }
    }
  } by {
    remainder_fields(source(old reader), (old reader).position, value, divisor)
  }

  Remainders { width, short_count } = remainders_of(divisor)
  if width == 0 { return 0 }
  start = read_bits(edit reader, width - 1)
  if start < short_count { return start }
  2 * start + read_bits(edit reader, 1) - short_count
}

fn escape_bit_count(value: u64) -> Int { escape_zeros + delta_bit_count(value) }

fn write_escape(edit writer: bits.Writer, value: u64) {
  claim appended(old writer, writer, binary(0, escape_zeros) + delta_digits(value))

  put_bits(edit writer, 0, escape_zeros)
  write_delta(edit writer, value)
}

fn order_of(value: u64) -> Width {
  if value == u64.max_value() { 64 } else { ((value + 1) >> 1).bit_width() }
}

fn gamma_bit_count(value: u64) -> Int { 2 * order_of(value) + 1 }

fn delta_bit_count(value: u64) -> Int {
  order = order_of(value)
  gamma_bit_count(u64(order)) + order
}

fn write_gamma(edit writer: bits.Writer, value: u64) {
  claim appended(old writer, writer, gamma_digits(value))

  order = order_of(value)
  write_unary(edit writer, order)
  write_low_bits(edit writer, value +% 1, order)  // The bit that can wrap away is the leading 1.
}

fn write_delta(edit writer: bits.Writer, value: u64) {
  claim appended(old writer, writer, delta_digits(value))

  order = order_of(value)
  write_gamma(edit writer, u64(order))
  write_low_bits(edit writer, value +% 1, order)
}

fn read_gamma(edit reader: bits.Reader) -> u64 fails Damaged {
  claim source(reader) == source(old reader)
  claim if succeeds { reader.position > (old reader).position }
  claim every value: u64 {
    if is_next(old reader, gamma_digits(value)) {
      if succeeds {
        result == value and has_passed(old reader, reader, gamma_digits(value))
      } else {
        fails :truncated and is_cut_short(old reader, gamma_digits(value))
      }
    }
  } by {
    gamma_fields(source(old reader), (old reader).position, value)
  }

  order = read_unary(edit reader)
  read_of_order(edit reader, Width.of(order) else fail :too_large)
}

fn read_delta(edit reader: bits.Reader) -> u64 fails Damaged {
  claim source(reader) == source(old reader)
  claim if succeeds { reader.position > (old reader).position }
  claim every value: u64 {
    if is_next(old reader, delta_digits(value)) {
      if succeeds {
        result == value and has_passed(old reader, reader, delta_digits(value))
      } else {
        fails :truncated and is_cut_short(old reader, delta_digits(value))
      }
    }
  } by {
    delta_fields(source(old reader), (old reader).position, value)
  }

  order = read_gamma(edit reader)
  read_of_order(edit reader, Width.of(order) else fail :too_large)
}

// Reader.unary does the same, but doesn't claim which bits it has passed.
inline fn read_unary(edit reader: bits.Reader) -> Int fails Damaged {
  spec bytes = source(old reader)
  spec start = (old reader).position

  claim source(reader) == bytes
  claim if succeeds {
    result >= 0
      and reader.position == start + result + 1
      and are_zeros(bytes, start, start + result)
      and bits.bit_at(bytes, start + result) == 1
  } else {
    fails :truncated and are_zeros(bytes, start, 8 * bytes.size)
  }

  first = reader.position
  loop {
    invariant source(reader) == bytes
      and reader.position >= start
      and are_zeros(bytes, start, reader.position)
    decreases reader.remaining()

    proof leading_zeros_are_next(reader)
    zeros = reader.peek().leading_zeros()
    if zeros < peek_limit {
      reader.skip(zeros + 1) catch _ { fail :truncated }
      return reader.position - first - 1
    }

    reader.skip(peek_limit) catch _ { fail :truncated }
  }
}

// Reads the bits that follow the leading 1 of value + 1, and returns the value.
fn read_of_order(edit reader: bits.Reader, order: Width) -> u64 fails Damaged {
  claim source(reader) == source(old reader)
  claim if succeeds { reader.position >= (old reader).position }
  claim every value: u64 {
    if order_of(value) == order and is_next(old reader, binary(value +% 1, order)) {
      if succeeds {
        result == value and has_passed(old reader, reader, binary(value +% 1, order))
      } else {
        fails :truncated and is_cut_short(old reader, binary(value +% 1, order))
      }
    }
  } by {
    order_and_tail_give_value(value)
  }

  read_bits(edit reader, order).checked_add(low_mask(order)) else fail :too_large
}

fn low_mask(width: Width) -> u64 {
  if width == 64 { u64.max_value() } else { (u64(1) << width) - 1 }
}

fn write_unary(edit writer: bits.Writer, zeros: Width) {
  claim appended(old writer, writer, unary(zeros))

  write_low_bits(edit writer, 0, zeros)
  put_bits(edit writer, 1, 1)
}

inline fn write_low_bits(edit writer: bits.Writer, number: u64, width: Width) {
  claim appended(old writer, writer, binary(number, width))

  proof if width > 32 { binary_splits(number, width, 32) }
  proof only_low_bits_count(number, u32.wrap(number), min(width, 32))
  if width > 32 { put_bits(edit writer, Int(number >> 32), width - 32) }
  put_bits(edit writer, u32.wrap(number), min(width, 32))
}

// Every write goes through this, since the Writer's own methods don't claim what they write.
inline fn put_bits(edit writer: bits.Writer, number: Int, width: Int) {
  require 0 <= width <= 32

  claim appended(old writer, writer, binary(u64.wrap(number), width))

  proof put_appends(writer, number, width)
  writer.put(number, width)
}

fn read_bits(edit reader: bits.Reader, width: Width) -> u64 fails Damaged {
  claim source(reader) == source(old reader)
  claim if width > (old reader).remaining() { fails :truncated } else { succeeds }
  claim if succeeds {
    result <= low_mask(width) and reader.position == (old reader).position + width
  }

  claim if succeeds {
    every number: u64 {
      if is_next(old reader, binary(number, width)) { result == number & low_mask(width) }
    }
  }

  high = reader.unsigned(max(width - 32, 0)) catch _ { fail :truncated }
  low = reader.unsigned(min(width, 32)) catch _ { fail :truncated }
  prove every number: u64 {
    if is_next(old reader, binary(number, width)) {
      high * (1 << 32) + low == number & low_mask(width)
    }
  } by {
    halves_are_number(source(old reader), (old reader).position, number, width)
  }

  (u64(high) <<% 32) | u64(low)
}
