// Batches of values in one code. A message has these fields:
//
//   the code     00 and 6 bits of shift for Rice, 01 and divisor - 1 in delta for Golomb, 10 for
//                gamma, or 11 for delta
//   the count    in delta
//   the values   a codeword for each
//   padding      zeros, up to a whole byte

part of golomb

// Returns a message that holds the code and the values.
pub fn encode(values: [u64], code: Code) -> List<u8> {
  var writer = bits.Writer.new()
  write_code(edit writer, code)
  write_delta(edit writer, u64(values.size))
  code.write_all(edit writer, values)
  writer.finish()
}

// Returns the values in a message from `encode`.
pub fn decode(message: [u8]) -> List<u64> fails Damaged {
  claim never panics
  claim terminates

  // A small message can't fill the caller's memory.
  claim if succeeds { result.size <= 8 * message.size }

  var reader = bits.reader(message)
  code = read_code(edit reader)
  count = read_count(edit reader)
  values = code.read_all(edit reader, count)
  check_padding(reader)
  values
}

// Writes a codeword for each value, and no header.
pub simd fn Code.write_all(self, edit writer: bits.Writer, values: [u64]) {
  // Each code gets a loop of its own.
  match self {
    :rice(shift) => write_each(:rice(shift), edit writer, values)
    :golomb(divisor) => write_each(:golomb(divisor), edit writer, values)
    :gamma => write_each(:gamma, edit writer, values)
    :delta => write_each(:delta, edit writer, values)
  }
}

inline fn write_each(code: Code, edit writer: bits.Writer, values: [u64]) {
  for value in values { code.write(edit writer, value) }
}

// Reads `count` codewords.
pub simd fn Code.read_all(self, edit reader: bits.Reader, count: Size) -> List<u64> fails Damaged {
  claim never panics
  claim terminates
  claim if succeeds { result.size == count and count <= (old reader).remaining() }

  // Each takes at least a bit, so a false count is refused before it's given any memory.
  if count > reader.remaining() { fail :truncated }
  var values = List.filled(count, u64(0))
  match self {
    :rice(shift) => read_each(:rice(shift), edit reader, edit values)
    :golomb(divisor) => read_each(:golomb(divisor), edit reader, edit values)
    :gamma => read_each(:gamma, edit reader, edit values)
    :delta => read_each(:delta, edit reader, edit values)
  }

  values
}

// Parses several codewords from each word that it loads, since a load has to wait for the length of
// the codeword before it.
inline fn read_each(code: Code, edit reader: bits.Reader, edit values: [u64]) fails Damaged {
  var at: Size = 0
  while at < values.size {
    var word = reader.peek(), used = 0
    end = min(at + 4, values.size)
    while at < end {
      parsed = code.parse(word)
      if used + parsed.length > peek_limit { break }
      values[at] = parsed.number
      at += 1
      word = word <<% parsed.length
      used += parsed.length
    }

    reader.skip(used) catch _ { fail :truncated }
    if used == 0 {
      values[at] = code.read_long(edit reader)
      at += 1
    }
  }
}

fn write_code(edit writer: bits.Writer, code: Code) {
  match code {
    :rice(shift) => {
      writer.put(0b00, 2)
      writer.put(shift, 6)
    }
    :golomb(divisor) => {
      writer.put(0b01, 2)
      write_delta(edit writer, divisor - 1)
    }
    :gamma => writer.put(0b10, 2)
    :delta => writer.put(0b11, 2)
  }
}

fn read_code(edit reader: bits.Reader) -> Code fails Damaged {
  match read_bits(edit reader, 2) {
    0b00 => :rice(Int(read_bits(edit reader, 6)))
    0b01 => :golomb(Divisor.of(i128(read_delta(edit reader)) + 1) else fail :too_large)
    0b10 => :gamma
    else => :delta
  }
}

fn read_count(edit reader: bits.Reader) -> Size fails Damaged {
  Size.of(read_delta(edit reader)) else fail :too_large
}

// Anything but padding after the last value means that the values were misread.
fn check_padding(reader: bits.Reader) fails Damaged {
  if reader.remaining() >= 8 or reader.peek() != 0 { fail :trailing_bits }
}
