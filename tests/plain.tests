// A slow, obvious version of the format, which writes bits as the characters 0 and 1. It calls none
// of the package's code, so the two can't share a mistake.
import golomb { Code }

pub fn codeword(code: Code, value: u64) -> Text {
  match code {
    :gamma => gamma(i128(value) + 1)
    :delta => delta(i128(value) + 1)
  }
}

// Elias's codes as he gave them, for numbers from 1.
fn gamma(number: i128) -> Text {
  digits = binary(number)
  "0".repeat(digits.size - 1) + digits
}

fn delta(number: i128) -> Text {
  digits = binary(number)
  gamma(digits.size) + digits[1..]
}

// The binary digits of a number, with no leading zeros. So 0 has none.
fn binary(number: i128) -> Text {
  if number == 0 { "" } else { "{binary(number / 2)}{number % 2}" }
}

// Packs bits into bytes, and fills the last one with zeros. Spaces are left out.
pub fn packed(spaced: Str) -> List<u8> {
  digits = spaced.replace(" ", "")
  var bytes = List.filled(digits.size.ceil_div(8), u8(0))
  for at, digit in digits.bytes {
    if digit == '1' { bytes[at / 8] |= u8(0x80) >> (at % 8) }
  }

  bytes
}
