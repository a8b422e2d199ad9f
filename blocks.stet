// One block of a series, which is decoded without any other. It has these fields:
//
//   a byte       twice the head's size in bytes, plus 1 if the body is an adaptive packet
//   the head     a message with a prediction's head, or no bytes if nothing is predicted
//   the body     a message or a packet with the prediction's errors, or else with the values. It has
//                no bytes if they're all 0
//
// Signed values get here already mapped by `zigzag`.

part of golomb

data Body { is_adaptive: Bool, bytes: List<u8> }

// The values as they stand are always tried, which keeps a block within a byte of coding by hand.
fn encode_block(values: [u64], is_signed: Bool) -> List<u8> {
  var best = block_of([], shortest_body(values))
  for order in 0..min(max_order + 1, values.size) {
    Prediction { head, errors } = predict(values, is_signed, order)
    block = block_of(encode(head, :delta), shortest_body(errors))
    if block.size < best.size { best = block }
  }

  best
}

fn block_of(head: [u8], body: Body) -> List<u8> {
  var block: List<u8> = [u8(2 * head.size + Int(body.is_adaptive))]
  block.extend(head)
  block.extend(body.bytes)
  block
}

fn shortest_body(numbers: [u64]) -> Body {
  if numbers.all(number => number == 0) { return Body { is_adaptive: false, bytes: [] } }
  (message, packet) = (shortest_message(numbers), encode_adaptive(numbers))
  is_adaptive = packet.size < message.size
  Body { is_adaptive, bytes: if is_adaptive { packet } else { message } }
}

// `fit` doesn't count a message's header, so a code with a shorter one can beat it.
fn shortest_message(numbers: [u64]) -> List<u8> {
  codes = [fit_rice(numbers), fit(numbers), :gamma, :delta]
  encode(numbers, codes.min_by(code => header_bits(code) + code.total_bits(numbers)) else never)
}

fn header_bits(code: Code) -> Int {
  match code {
    :rice(_) => 8
    :golomb(divisor) => 2 + delta_bit_count(divisor - 1)
    :gamma | :delta => 2
  }
}

fn decode_block(block: [u8], is_signed: Bool, count: BlockSize) -> List<u64> fails Damaged {
  // A damaged index could pass off the whole series as one block, and a message that long would
  // expand to far more than the caller allowed.
  if block.size > max_block_bytes(count) { fail :trailing_bits }
  form = block.first() else fail :truncated
  (head_end, is_adaptive) = (1 + Int(form / 2), form % 2 == 1)
  body = block.slice(head_end, block.size) else fail :truncated
  if head_end == 1 { return decode_body(body, is_adaptive, count) }
  head = decode(block[1..head_end])
  order = head.size - 1
  if order < 0 or order > max_order or order >= count { fail :too_large }
  restore(head, decode_body(body, is_adaptive, count - order), is_signed)
}

// No block is longer than its first byte and a message in delta, at 77 bits for each value.
fn max_block_bytes(count: BlockSize) -> Int { 12 + 10 * count }

fn decode_body(body: [u8], is_adaptive: Bool, count: BlockSize) -> List<u64> fails Damaged {
  if body.is_empty() { return List.filled(count, u64(0)) }
  numbers = if is_adaptive {
    decode_adaptive(body, count) catch TooManyValues(_) { fail Damaged.trailing_bits }
  } else {
    decode(body)
  }

  if numbers.size < count { fail :truncated }
  if numbers.size > count { fail :trailing_bits }
  numbers
}
