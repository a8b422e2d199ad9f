// Batches of values in one code. A message has these fields:
//
//   the code     00 and 6 bits of shift for Rice, 01 and divisor - 1 in delta for Golomb, 10 for
//                gamma, or 11 for delta
//   the count    in delta
//   the values   a codeword for each
//   padding      zeros, up to a whole byte

part of golomb

// Returns a message that holds the code and the values.
pub fn encode(values: [u64], code: Code) -> List<u8> {
  claim never panics
  claim terminates
  claim if values.size <= max_proved_count { is_packed(result, message_digits(values, code)) } by {
    length_of_all(code, values)
  }

  var writer = new_writer()
  write_code(edit writer, code)
  write_delta(edit writer, u64(values.size))
  code.write_all(edit writer, values)
  finish(writer)
}

// Returns the values in a message from `encode`.
pub fn decode(message: [u8]) -> List<u64> fails Damaged {
  claim never panics
  claim terminates

  // A small message can't fill the caller's memory.
  claim if succeeds { result.size <= 8 * message.size }

  // A message gives back its values. If it's cut short, or anything but padding follows, it fails.
  claim every values: List<u64> {
    every code: Code {
      if agrees(message, 0, message_digits(values, code)) {
        if is_packed(message, message_digits(values, code)) {
          succeeds and result == values
        } else if message_digits(values, code).size > 8 * message.size {
          fails :truncated
        } else {
          fails :trailing_bits
        }
      }
    }
  } by {
    message_fields(message, values, code)
  }

  var reader = bits.reader(message)
  header = read_code(edit reader)
  count = read_count(edit reader)
  decoded = header.read_all(edit reader, count)
  check_padding(reader)
  decoded
}

// Writes a codeword for each value, and no header.
pub simd fn Code.write_all(self, edit writer: bits.Writer, values: [u64]) {
  claim never panics
  claim terminates
  claim appended(old writer, writer, @all_digits(values))

  // Each code gets a loop of its own.
  match self {
    :rice(shift) => write_each(:rice(shift), edit writer, values)
    :golomb(divisor) => write_each(:golomb(divisor), edit writer, values)
    :gamma => write_each(:gamma, edit writer, values)
    :delta => write_each(:delta, edit writer, values)
  }
}

inline fn write_each(code: Code, edit writer: bits.Writer, values: [u64]) {
  claim appended(old writer, writer, code.all_digits(values))

  for at, value in values {
    invariant appended(old writer, writer, code.all_digits(values[..at]))

    code.write(edit writer, value)
  }
}

// Reads `count` codewords.
pub simd fn Code.read_all(self, edit reader: bits.Reader, count: Size) -> List<u64> fails Damaged {
  claim never panics
  claim terminates
  claim if succeeds { result.size == count and count <= (old reader).remaining() }
  claim source(reader) == source(old reader)
  claim every expected: List<u64> {
    if expected.size == count and is_next(old reader, @all_digits(expected)) {
      if succeeds {
        result == expected and has_passed(old reader, reader, @all_digits(expected))
      } else {
        fails :truncated and is_cut_short(old reader, @all_digits(expected))
      }
    }
  } by {
    length_of_all(self, expected)
  }

  // Each takes at least a bit, so a false count is refused before it's given any memory.
  if count > reader.remaining() { fail :truncated }
  var values = List.filled(count, u64(0))
  match self {
    :rice(shift) => read_each(:rice(shift), edit reader, edit values)
    :golomb(divisor) => read_each(:golomb(divisor), edit reader, edit values)
    :gamma => read_each(:gamma, edit reader, edit values)
    :delta => read_each(:delta, edit reader, edit values)
  }

  values
}

// Parses several codewords from each word that it loads, since a load has to wait for the length of
// the codeword before it.
inline fn read_each(code: Code, edit reader: bits.Reader, edit values: [u64]) fails Damaged {
  spec bytes = source(old reader)
  spec start = (old reader).position

  claim source(reader) == bytes
  claim every expected: List<u64> {
    if expected.size == values.size and is_next(old reader, code.all_digits(expected)) {
      if succeeds {
        values == expected and has_passed(old reader, reader, code.all_digits(expected))
      } else {
        fails :truncated and is_cut_short(old reader, code.all_digits(expected))
      }
    }
  }

  var at: Size = 0
  while at < values.size {
    invariant source(reader) == bytes and at <= values.size
    invariant every expected: List<u64> {
      is_on_track(code, bytes, start, expected, values[..at], reader.position)
    }

    var word = reader.peek(), used = 0
    end = min(at + 4, values.size)
    while at < end {
      invariant 0 <= used <= peek_limit and at <= end
      invariant bits.word_matches(word, bytes, reader.position + used, peek_limit - used)
      invariant every expected: List<u64> {
        is_on_track(code, bytes, start, expected, values[..at], reader.position + used)
      }

      parsed = code.parse(word)
      if used + parsed.length > peek_limit { break }
      spec done = values[..at]
      values[at] = parsed.number
      at += 1
      prove values[..at] == done + [parsed.number]
      prove every expected: List<u64> {
        is_on_track(
          code,
          bytes,
          start,
          expected,
          values[..at],
          reader.position + used + parsed.length,
        )
      } by {
        parsing_stays_on_track(code, bytes, start, expected, done, reader.position + used, word)
      }

      proof bits.shift_matches(
        word,
        bytes,
        reader.position + used,
        peek_limit - used,
        parsed.length,
      )
      word = word <<% parsed.length
      used += parsed.length
    }

    reader.skip(used) catch _ { fail :truncated }
    if used == 0 {
      prove every expected: List<u64> {
        if at < expected.size and agrees(bytes, start, code.all_digits(expected)) {
          values[..at] == expected[..at]
            and is_next(reader, code.digits(expected[at]))
            and reader.position + code.bit_count(expected[at])
              == start + code.all_digits(expected[..at + 1]).size
            and code.all_digits(expected[..at + 1]).size <= code.all_digits(expected).size
        }
      } by {
        next_codeword(code, bytes, start, expected, at)
      }

      values[at] = code.read_long(edit reader)
      at += 1
    }
  }
}

fn write_code(edit writer: bits.Writer, code: Code) {
  claim appended(old writer, writer, code.header_digits())

  match code {
    :rice(shift) => {
      put_bits(edit writer, 0b00, 2)
      put_bits(edit writer, shift, 6)
    }
    :golomb(divisor) => {
      put_bits(edit writer, 0b01, 2)
      write_delta(edit writer, divisor - 1)
    }
    :gamma => put_bits(edit writer, 0b10, 2)
    :delta => put_bits(edit writer, 0b11, 2)
  }
}

fn read_code(edit reader: bits.Reader) -> Code fails Damaged {
  claim source(reader) == source(old reader)
  claim every code: Code {
    if is_next(old reader, code.header_digits()) {
      if succeeds {
        result == code and has_passed(old reader, reader, code.header_digits())
      } else {
        fails :truncated and is_cut_short(old reader, code.header_digits())
      }
    }
  } by {
    header_fields(source(old reader), (old reader).position, code)
  }

  match read_bits(edit reader, 2) {
    0b00 => :rice(Int(read_bits(edit reader, 6)))
    0b01 => :golomb(Divisor.of(i128(read_delta(edit reader)) + 1) else fail :too_large)
    0b10 => :gamma
    else => :delta
  }
}

fn read_count(edit reader: bits.Reader) -> Size fails Damaged {
  claim source(reader) == source(old reader)
  claim every count: Size {
    if is_next(old reader, delta_digits(u64(count))) {
      if succeeds {
        result == count and has_passed(old reader, reader, delta_digits(u64(count)))
      } else {
        fails :truncated and is_cut_short(old reader, delta_digits(u64(count)))
      }
    }
  }

  Size.of(read_delta(edit reader)) else fail :too_large
}

// Anything but padding after the last value means that the values were misread.
fn check_padding(reader: bits.Reader) fails Damaged {
  claim if is_padding(source(reader), reader.position) { succeeds } else { fails :trailing_bits }

  proof leading_zeros_are_next(reader)
  if reader.remaining() >= 8 or reader.peek() != 0 { fail :trailing_bits }
}

// These two say what the Writer's own calls don't: that it starts empty, and gives the bits it
// holds.
inline fn new_writer() -> bits.Writer {
  claim has_room(result) and written(result) == []

  bits.Writer.new()
}

inline fn finish(take writer: bits.Writer) -> List<u8> {
  claim if has_room(writer) { is_packed(result, written(writer)) }

  proof if has_room(writer) { finishing_pads(writer) }
  writer.finish()
}
