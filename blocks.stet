// One block of a series, which is decoded without any other. It has these fields:
//
//   a byte       twice the head's size in bytes, plus 1 if the body is an adaptive packet
//   the head     a message with a prediction's head, or no bytes if nothing is predicted
//   the body     a message or a packet with the prediction's errors, or else with the values. It has
//                no bytes if they're all 0
//
// Signed values get here already mapped by `zigzag`.

part of golomb

// Its size has to fit in the block's first byte.
type Head = List<u8> where it.size < 128

data Block { head: Head, is_adaptive: Bool, body: List<u8> }

fn Block.size(self) -> Int { 1 + @head.size + @body.size }

fn Block.bytes(self) -> List<u8> {
  concat([[u8(2 * @head.size + Int(@is_adaptive))], @head, @body])
}

// Fitting a code takes far longer than writing a packet. So packets choose the prediction, and only
// the winner is fitted.
fn encode_block(values: [u64], is_signed: Bool) -> List<u8> {
  require 1 <= values.size <= max_block_size

  var best = adaptive_block([], values), best_errors = List<u64>()
  for order in 0..min(max_order + 1, values.size) {
    Prediction { head, errors } = predict(values, is_signed, order)
    block = adaptive_block(encode_head(head), errors)
    if block.size() < best.size() { (best, best_errors) = (block, errors) }
  }

  if not best.head.is_empty() { best.try_message(best.head, best_errors) }

  // Whichever won, this keeps the block within two bytes of coding by hand.
  best.try_message([], values)
  best.bytes()
}

fn encode_head(head: [u64]) -> Head {
  require head.size <= max_order + 1

  proof length_of_all(:delta, head)
  encode(head, :delta)
}

fn adaptive_block(take head: Head, numbers: [u64]) -> Block {
  if numbers.all(number => number == 0) { return Block { head, is_adaptive: false, body: [] } }
  Block { head, is_adaptive: true, body: encode_adaptive(numbers) }
}

// Becomes the block with this head and a message of the numbers, if that's shorter.
fn Block.try_message(edit self, head: Head, numbers: [u64]) {
  // No code writes a number in fewer bits than it has, which often saves the search.
  if 1 + head.size + numbers.sum(number => max(number.bit_width(), 1)) / 8 >= @size() { return }
  block = Block { head, is_adaptive: false, body: encode(numbers, code_for_message(numbers)) }
  if block.size() < @size() { self = block }
}

// A Golomb code saves at most a bit for each number over a Rice code, and so at most a byte for
// this many, header included. A block has that byte to spare, and the fits are slow on so few.
const max_unfitted_count = 6

const codes_without_divisor = List.filled_by(64, shift => Code.rice(shift)) + [:gamma, :delta]

// `fit` doesn't count a message's header, so a code with a shorter one can beat it.
fn code_for_message(numbers: [u64]) -> Code {
  if numbers.size <= max_unfitted_count { return shortest_of(codes_without_divisor, numbers) }
  shortest_of([fit_rice(numbers), fit(numbers), :gamma, :delta], numbers)
}

fn shortest_of(codes: [Code], numbers: [u64]) -> Code {
  require codes.size > 0

  codes.min_by(code => header_bits(code) + code.total_bits(numbers)) else never
}

fn header_bits(code: Code) -> Int {
  match code {
    :rice(_) => 8
    :golomb(divisor) => 2 + delta_bit_count(divisor - 1)
    :gamma | :delta => 2
  }
}

fn decode_block(block: [u8], is_signed: Bool, count: BlockSize) -> List<u64> fails Damaged {
  claim if succeeds { result.size == count }

  // A damaged index could pass off the whole series as one block, and a message that long would
  // expand to far more than the caller allowed.
  if block.size > max_block_bytes(count) { fail :trailing_bits }
  form = block.first() else fail :truncated
  (head_end, is_adaptive) = (1 + Int(form / 2), form % 2 == 1)
  body = block.slice(head_end, block.size) else fail :truncated
  if head_end == 1 { return decode_body(body, is_adaptive, count) }
  head = decode(block[1..head_end])
  order = head.size - 1
  if order < 0 or order > max_order or order >= count { fail :too_large }
  restore(head, decode_body(body, is_adaptive, count - order), is_signed)
}

// No block is longer than its first byte and a message in delta, at 77 bits for each value.
fn max_block_bytes(count: BlockSize) -> Int { 12 + 10 * count }

fn decode_body(body: [u8], is_adaptive: Bool, count: BlockSize) -> List<u64> fails Damaged {
  claim if succeeds { result.size == count }

  if body.is_empty() { return List.filled(count, u64(0)) }
  numbers = if is_adaptive {
    decode_adaptive(body, count) catch TooManyValues(_) { fail Damaged.trailing_bits }
  } else {
    decode(body)
  }

  if numbers.size < count { fail :truncated }
  if numbers.size > count { fail :trailing_bits }
  numbers
}
