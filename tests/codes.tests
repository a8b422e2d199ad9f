import golomb { Code }
import cursor/bits
import ./plain
import ./samples

// Checks that a value is written as these bits and read back from them, between other fields.
fn check_codeword(code: Code, value: u64, expected: Str, lead: Int = 0) {
  require 0 <= lead <= 32

  var writer = bits.Writer.new()
  writer.put(-1, lead)
  code.write(edit writer, value)
  writer.put(-1, 9)
  bytes = writer.finish()
  expect bytes == plain.packed("{"1".repeat(lead)} {expected} 111111111")
  expect code.bit_count(value) == expected.replace(" ", "").size

  var reader = bits.reader(bytes)
  reader.skip(lead)
  expect code.read(edit reader) == value
  expect reader.position == lead + code.bit_count(value)
}

fn read_one(code: Code, bytes: [u8]) -> u64 {
  var reader = bits.reader(bytes)
  code.read(edit reader)
}

test "Elias's codewords for 1, 2, 4, 10 and 17" {
  check_codeword(:gamma, 0, "1")
  check_codeword(:gamma, 1, "01 0")
  check_codeword(:gamma, 3, "001 00")
  check_codeword(:gamma, 9, "0001 010")
  check_codeword(:gamma, 16, "00001 0001")
  check_codeword(:delta, 0, "1")
  check_codeword(:delta, 1, "010 0")
  check_codeword(:delta, 3, "011 00")
  check_codeword(:delta, 9, "00100 010")
  check_codeword(:delta, 16, "00101 0001")
}

test "any codeword matches the plain version" (code: Code, value: u64, shift: u8, lead: u8) {
  scaled = value >> (shift % 64)
  check_codeword(code, scaled, plain.codeword(code, scaled), lead % 33)
}

test "codewords match the plain version around each power of two" {
  for code in samples.codes {
    for at, value in samples.edges() {
      check_codeword(code, value, plain.codeword(code, value), at % 8)
    }
  }
}

test "a codeword that's cut short is refused" {
  for code in samples.codes {
    for value in samples.edges() {
      bytes = plain.packed(plain.codeword(code, value))
      for size in 0..bytes.size { expect read_one(code, bytes[..size]) fails :truncated }
    }
  }
}

test "an Elias codeword for more than a u64 is refused" {
  just_over = "{"0".repeat(63)}1"
  expect read_one(:gamma, plain.packed("{"0".repeat(64)}1 {just_over}")) fails :too_large
  expect read_one(:gamma, plain.packed("{"0".repeat(65)}1 {"0".repeat(65)}")) fails :too_large
  expect read_one(:delta, plain.packed("0000001 000001 {just_over}")) fails :too_large
  expect read_one(:delta, plain.packed("0000001 000010 {"0".repeat(65)}")) fails :too_large
}

test "Rice and Golomb codewords, worked by hand" {
  check_codeword(:rice(0), 2, "001")
  check_codeword(:rice(2), 9, "001 01")
  check_codeword(:golomb(1), 2, "001")
  check_codeword(:golomb(10), 5, "1 101")
  check_codeword(:golomb(10), 6, "1 1100")
  check_codeword(:golomb(10), 9, "1 1111")
  check_codeword(:golomb(10), 42, "00001 010")
}

test "the escape starts at a quotient of 24" {
  check_codeword(:rice(1), 47, "{"0".repeat(23)}1 1")
  check_codeword(:rice(1), 48, "{"0".repeat(24)} 00110 10001")
  check_codeword(:golomb(3), 71, "{"0".repeat(23)}1 11")
  check_codeword(:golomb(3), 72, "{"0".repeat(24)} 00111 001001")
}

test "every quotient matches the plain version, at each width of remainder" {
  for shift in 0..59 {
    power = u64(1) << shift
    for quotient in 0..=25 {
      for (code, divisor) in [(Code.rice(shift), power), (Code.golomb(power + 2), power + 2)] {
        for value in [u64(quotient) * divisor, u64(quotient + 1) * divisor - 1] {
          check_codeword(code, value, plain.codeword(code, value), quotient % 8)
        }
      }
    }
  }
}

test "the largest outlier takes the longest codeword" {
  for code in [Code.rice(0), :golomb(10), :gamma, :delta] {
    expect code.bit_count(u64.max_value()) == code.max_bit_count()
  }
}

test "a Rice or Golomb codeword for more than a u64 is refused" {
  expect read_one(:rice(63), plain.packed("001 {"0".repeat(63)}")) fails :too_large

  // Twice this divisor is 2 less than 2^64, and the remainder is 2.
  code = Code.golomb(0x7fff_ffff_ffff_ffff)
  expect read_one(code, plain.packed("001 {"0".repeat(61)}11")) fails :too_large
}

test "an escape around a value that didn't need one is accepted" {
  escaped = plain.packed("{"0".repeat(24)} {plain.codeword(:delta, 5)}")
  expect read_one(each(Code.rice(3), :golomb(10)), escaped) == 5
}

// The reader counts zeros a word at a time.
test "too many zeros for gamma are too large if a 1 ends them, and otherwise cut short" {
  for lead in 0..8 {
    for zeros in 65..200 {
      (ended, endless) = ("{"0".repeat(lead + zeros)}1", "0".repeat(lead + zeros))
      expect read_after(lead, plain.packed(ended)) fails :too_large
      expect read_after(lead, plain.packed(endless)) fails :truncated
    }
  }
}

fn read_after(lead: Int, bytes: [u8]) -> u64 {
  var reader = bits.reader(bytes)
  reader.skip(lead)
  Code.gamma.read(edit reader)
}
