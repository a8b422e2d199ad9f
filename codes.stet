// The codes for one value. Bits go highest first, and a count in unary is that many 0s and a 1.
//
// Elias's codes start at 1, so they're applied to value + 1. Its order is how many bits follow its
// leading 1.
//
//   gamma       the order in unary, and then those bits
//   delta       the order in gamma, and then those bits

part of golomb

pub type Code = gamma | delta

// A number of bits in a u64.
type Width = Int where 0 <= it <= 64

// Returns how many bits `write` takes for the value.
pub fn Code.bit_count(self, value: u64) -> Int {
  match self {
    :gamma => gamma_bit_count(value)
    :delta => delta_bit_count(value)
  }
}

// Writes one codeword. It can go between fields of your own, or codewords of another code.
pub fn Code.write(self, edit writer: bits.Writer, value: u64) {
  match self {
    :gamma => write_gamma(edit writer, value)
    :delta => write_delta(edit writer, value)
  }
}

// Reads one codeword. After a failure, the reader may be partway through it.
pub fn Code.read(self, edit reader: bits.Reader) -> u64 fails Damaged {
  match self {
    :gamma => read_gamma(edit reader)
    :delta => read_delta(edit reader)
  }
}

fn order_of(value: u64) -> Width {
  if value == u64.max_value() { 64 } else { ((value + 1) >> 1).bit_width() }
}

fn gamma_bit_count(value: u64) -> Int { 2 * order_of(value) + 1 }

fn delta_bit_count(value: u64) -> Int {
  order = order_of(value)
  gamma_bit_count(u64(order)) + order
}

fn write_gamma(edit writer: bits.Writer, value: u64) {
  order = order_of(value)
  writer.unary(u32(order))
  write_low_bits(edit writer, value +% 1, order)  // The bit that can wrap away is the leading 1.
}

fn write_delta(edit writer: bits.Writer, value: u64) {
  order = order_of(value)
  write_gamma(edit writer, u64(order))
  write_low_bits(edit writer, value +% 1, order)
}

fn read_gamma(edit reader: bits.Reader) -> u64 fails Damaged {
  order = reader.unary() catch _ { fail :truncated }
  read_of_order(edit reader, Width.of(order) else fail :too_large)
}

fn read_delta(edit reader: bits.Reader) -> u64 fails Damaged {
  order = read_gamma(edit reader)
  read_of_order(edit reader, Width.of(order) else fail :too_large)
}

// Reads the bits that follow the leading 1 of value + 1, and returns the value.
fn read_of_order(edit reader: bits.Reader, order: Width) -> u64 fails Damaged {
  read_bits(edit reader, order).checked_add(low_mask(order)) else fail :too_large
}

fn low_mask(width: Width) -> u64 {
  if width == 64 { u64.max_value() } else { (u64(1) << width) - 1 }
}

fn write_low_bits(edit writer: bits.Writer, number: u64, width: Width) {
  if width > 32 { writer.put(Int(number >> 32), width - 32) }
  writer.put(u32.wrap(number), min(width, 32))
}

fn read_bits(edit reader: bits.Reader, width: Width) -> u64 fails Damaged {
  high = reader.unsigned(max(width - 32, 0)) catch _ { fail :truncated }
  low = reader.unsigned(min(width, 32)) catch _ { fail :truncated }
  (u64(high) <<% 32) | u64(low)
}
