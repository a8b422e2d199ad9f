import golomb { Code, decode, encode }
import ./plain
import ./samples

fn check_message(values: [u64], code: Code) {
  message = encode(values, code)
  expect message == plain.message(values, code)
  expect decode(message) == values
}

test "messages, worked by hand" {
  expect encode([1, 9, 4], :rice(2)) == plain.packed("00 000010  01100  101 00101 0100")
  expect encode([4], :golomb(3)) == plain.packed("01 0101  0100  0110")
  expect encode([0, 2], :gamma) == plain.packed("10  0101  1 011")
  expect encode([], :delta) == plain.packed("11  1")
}

test "any message matches the plain version, and decodes" (values: List<u64>, code: Code) {
  check_message(values, code)
}

test "values of every size come back in every code" {
  for code in samples.codes { check_message(samples.edges(), code) }
}

test "values that suit their code come back" (seed: u16, count: u8, scale: u8) {
  shift = Int(scale % 58)
  values = samples.geometric(seed, count % 64, F64(1 << shift))
  for code in [Code.rice(shift), :golomb((u64(1) << shift) + seed % 9), :gamma, :delta] {
    check_message(values, code)
  }
}

test "a message that's cut short anywhere is refused" {
  values = samples.geometric(1, 20, 3.0) + [u64.max_value(), 0]
  for code in samples.codes {
    message = encode(values, code)
    for size in 0..message.size { expect decode(message[..size]) fails :truncated }
  }
}

test "a message with more than padding after it is refused" {
  expect decode(plain.packed("10 0100 1 0")) == [0]
  expect decode(plain.packed("10 0100 1 1")) fails :trailing_bits
  expect decode(plain.packed("10 0100 1 0 00000000")) fails :trailing_bits
}

test "an impossible header is refused" {
  expect decode(plain.packed("10 {plain.codeword(:delta, 1 << 55)} 111")) fails :truncated
  expect decode(plain.packed("10 {plain.codeword(:delta, 1 << 63)} 111")) fails :too_large
  expect decode(plain.packed("01 {plain.codeword(:delta, 1 << 63)} 1")) fails :too_large
}

// The decoder takes several codewords from each word, so this ends them at every place in one.
test "codewords of every length come back, after short ones of every length" {
  for code in [Code.rice(20), :golomb(5000), :gamma, :delta] {
    var values = List<u64>()
    for lead in 0..24 {
      for width in 0..44 {
        values.extend([u64(lead) << 12, u64(lead), (u64(3) << width) - 1])
      }
    }

    expect decode(encode(values, code)) == values
  }
}

test "a spare byte or a 1 in the padding is refused, wherever the last value ends" {
  expect decode([0x97]) == [0, 0]
  expect decode([0x97, 0x00]) fails :trailing_bits

  // Each of these values takes one bit.
  for count in 15..23 {
    digits = "10 {plain.codeword(:delta, u64(count))} {"1".repeat(count)}"
    expect decode(plain.packed(digits)).size == count
    for zeros in 0..9 {
      expect decode(plain.packed("{digits} {"0".repeat(zeros)}1")) fails :trailing_bits
    }

    expect decode(plain.packed(digits) + [0]) fails :trailing_bits
  }
}
