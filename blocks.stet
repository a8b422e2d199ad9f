// One block of a series, which is decoded without any other. It has these fields:
//
//   a byte       1 if the body is an adaptive packet, and 0 if it's a message
//   the body     the values, or no bytes if they're all 0
//
// Signed values get here already mapped by `zigzag`.

part of golomb

data Body { is_adaptive: Bool, bytes: List<u8> }

fn encode_block(values: [u64]) -> List<u8> {
  body = shortest_body(values)
  var block: List<u8> = [u8(body.is_adaptive)]
  block.extend(body.bytes)
  block
}

fn shortest_body(numbers: [u64]) -> Body {
  if numbers.all(number => number == 0) { return Body { is_adaptive: false, bytes: [] } }
  (message, packet) = (shortest_message(numbers), encode_adaptive(numbers))
  is_adaptive = packet.size < message.size
  Body { is_adaptive, bytes: if is_adaptive { packet } else { message } }
}

// `fit` doesn't count a message's header, so a code with a shorter one can beat it.
fn shortest_message(numbers: [u64]) -> List<u8> {
  codes = [fit_rice(numbers), fit(numbers), :gamma, :delta]
  encode(numbers, codes.min_by(code => header_bits(code) + code.total_bits(numbers)) else never)
}

fn header_bits(code: Code) -> Int {
  match code {
    :rice(_) => 8
    :golomb(divisor) => 2 + delta_bit_count(divisor - 1)
    :gamma | :delta => 2
  }
}

fn decode_block(block: [u8], count: BlockSize) -> List<u64> fails Damaged {
  // A damaged index could pass off the whole series as one block, and a message that long would
  // expand to far more than the caller allowed.
  if block.size > max_block_bytes(count) { fail :trailing_bits }
  form = block.first() else fail :truncated
  if form > 1 { fail :too_large }
  decode_body(block[1..], form == 1, count)
}

// No block is longer than its first byte and a message in delta, at 77 bits for each value.
fn max_block_bytes(count: BlockSize) -> Int { 12 + 10 * count }

fn decode_body(body: [u8], is_adaptive: Bool, count: BlockSize) -> List<u64> fails Damaged {
  if body.is_empty() { return List.filled(count, u64(0)) }
  numbers = if is_adaptive {
    decode_adaptive(body, count) catch TooManyValues(_) { fail Damaged.trailing_bits }
  } else {
    decode(body)
  }

  if numbers.size < count { fail :truncated }
  if numbers.size > count { fail :trailing_bits }
  numbers
}
