// One block of a series, which is decoded without any other. It has these fields:
//
//   a byte       twice the head's size in bytes, plus 1 if the body is an adaptive packet, plus 64
//                if there are patches. If the unit is over 1, and the block holds numbers of units
//                as its values, it's 128 more
//   the patches  4 bytes with the size of their message, and that message, as in patches.stet
//   the head     a message with a prediction's head, or no bytes if nothing is predicted
//   the body     a message or a packet with the prediction's errors, or else with the values. It
//                has no bytes if they're all 0
//
// Signed values get here already mapped by `zigzag`.

part of golomb

// Its size has to fit in the block's first byte.
type Head = List<u8> where it.size < 32

const patches_flag = 64
const in_units_flag = 128

data Block {
  head: Head,
  is_adaptive: Bool,
  body: List<u8>,
  patches: Patches = Patches {},
  is_in_units: Bool = false,
}

fn Block.size(self) -> Int { 1 + @patches.size() + @head.size + @body.size }

fn Block.bytes(self) -> List<u8> {
  proved require @byte_count() < 1 << 32

  claim result.size == @byte_count() and (result[0] >= 128) == @is_in_units
  claim every numbers: List<u64> {
    every is_signed: Bool {
      if @has_numbers(numbers, is_signed) {
        has_numbers(result[1..], result[0] % 128, @patches, numbers, is_signed)
      }
    }
  }

  flags = in_units_flag * Int(@is_in_units) + patches_flag * Int(not @patches.is_empty())
  (form, patches) = (2 * @head.size + Int(@is_adaptive), @patches.bytes())
  bytes = concat([[u8(flags + form)], patches, @head, @body])
  prove every rest: List<u64> {
    every is_signed: Bool {
      if @holds(rest, is_signed) {
        has_fields(bytes[1..][patches.size..], bytes[0] % 128 % 64, rest, is_signed)
      }
    }
  }

  bytes
}

fn encode_block(values: [u64], is_signed: Bool, unit: SeriesUnit) -> List<u8> {
  require 1 <= values.size <= max_block_size

  claim is_block_of(result, values, is_signed, unit)
  claim rivals_coding_by_hand(result.size, values)
  claim costs_its_quotients(result.size, values, is_signed, unit)

  // It rivals a message in delta, so the reader won't refuse it as too long.
  prove every size: Int {
    if rivals_coding_by_hand(size, values) { size <= max_block_bytes(values.size) }
  } by {
    prove could_be_fitted(:delta, values)
  }

  if unit > 1 { return best_block_in_unit(values, is_signed, unit).bytes() }
  best = best_block(values, is_signed)
  prove is_best_size(best.byte_count(), values, is_signed)
  proof whole_block_stands_for_itself(best, values, is_signed, unit)
  best.bytes()
}

// If more than one value in this many has a remainder, the block is also tried without its unit.
const values_per_remainder = 64

fn best_block_in_unit(values: [u64], is_signed: Bool, unit: SeriesUnit) -> Block {
  require 1 <= values.size <= max_block_size, unit > 1

  claim result.stands_for(values, is_signed, unit)
  claim rivals_coding_by_hand(result.byte_count(), values)
  claim costs_its_quotients(result.byte_count(), values, is_signed, unit)

  Divided { quotients, remainders } = divided(values, is_signed, unit)
  if remainders.size / 2 <= values.size / values_per_remainder {
    // Smaller numbers can make a longer packet, so this too has to rival coding the values by hand.
    var best = block_of_units(quotients, remainders, is_signed)
    best.try_by_hand(values)
    proof if not best.is_in_units {
      prove best.holds(values, is_signed) and best.patches.fills_in(values, values)
      whole_block_stands_for_itself(best, values, is_signed, unit)
    }

    return best
  }

  // Even in gamma, a unit only shortens a codeword by about twice its own bits.
  plain = best_block(values, is_signed)
  most_saved = min(plain.size(), values.size * u64(unit).bit_width() / 4)
  if Patches { remainders }.size() >= most_saved { return plain }
  in_units = block_of_units(quotients, remainders, is_signed)
  if in_units.size() < plain.size() { in_units } else { plain }
}

fn block_of_units(quotients: [u64], take remainders: Pairs, is_signed: Bool) -> Block {
  require 1 <= quotients.size <= max_block_size

  claim result.has_numbers(quotients, is_signed) and result.is_in_units
  claim result.patches.remainders == remainders
  claim if remainders.is_empty() { is_best_size(result.byte_count(), quotients, is_signed) }

  var block = best_block(quotients, is_signed)
  (block.is_in_units, block.patches.remainders) = (true, remainders)
  block
}

fn best_block(values: [u64], is_signed: Bool) -> Block {
  require 1 <= values.size <= max_block_size

  claim never panics except [to_total]
  claim terminates
  claim result.has_numbers(values, is_signed)
  claim result.patches.remainders.is_empty() and not result.is_in_units
  claim rivals_coding_by_hand(result.byte_count(), values)

  Patched { patches, rest, draft } = best_patched(values, is_signed)
  var best = draft.block()

  // The values around the runs get the same chance as they would with no zeros among them.
  if not patches.zero_runs.is_empty() { best.try_by_hand(rest) }
  best.patches = patches
  best.try_by_hand(values)
  best
}

fn encode_head(head: [u64]) -> Head {
  require head.size <= max_order + 1

  claim not result.is_empty() and is_packed(result, message_digits(head, :delta))

  proof length_of_all(:delta, head)
  encode(head, :delta)
}

fn adaptive_block(take head: Head, numbers: [u64]) -> Block {
  require 1 <= numbers.size <= max_block_size

  claim result.head == head and result.has_body(numbers) and result.is_plain()
  claim 8 * result.body.size <= batch_digits(numbers).size + 7

  if numbers.all(number => number == 0) { return Block { head, is_adaptive: false, body: [] } }
  Block { head, is_adaptive: true, body: encode_adaptive(numbers) }
}

// Becomes a packet or a fitted message of the values as they stand, if it needs to in order to be
// within two bytes of them.
fn Block.try_by_hand(edit self, values: [u64]) {
  require 1 <= values.size <= max_block_size

  claim self == old self or (@head.is_empty() and @has_body(values) and @is_plain())
  claim @byte_count() <= (old self).byte_count()
  claim rivals_coding_by_hand(@byte_count(), values)

  if 1 + packet_size(values) < @size() { self = adaptive_block([], values) }

  // Only codewords that take fewer bits than this can make a message that's two bytes shorter.
  bits_to_beat = 8 * (@size() - 2) - delta_bit_count(u64(values.size))
  if significant_bits(values) >= bits_to_beat { return }
  code = code_for_message(values, bits_to_beat)
  proof message_has_its_bits(values, code)
  if 1 + message_size(values, code) < @size() {
    self = Block { head: [], is_adaptive: false, body: encode(values, code) }
  }
}

// No code writes a number in fewer bits than it has.
fn significant_bits(numbers: [u64]) -> Int {
  require numbers.size <= max_block_size

  claim every code: Code { result <= code_bits(numbers, code) } by {
    codewords_are_no_shorter_than_numbers(numbers, code)
  }

  numbers.sum(number => max(number.bit_width(), 1))
}

// A Golomb code saves at most a bit for each number over a Rice code, and so at most a byte for
// this many, header included. A block has that byte to spare, and the fits are slow on so few.
const max_unfitted_count = 6

const codes_without_divisor = List.filled_by(64, shift => Code.rice(shift)) + [:gamma, :delta]

// `fit` doesn't count a message's header, so a code with a shorter one can beat it. Its search is
// spared if no divisor could take fewer than `bits_to_beat`.
fn code_for_message(numbers: [u64], bits_to_beat: Int) -> Code {
  claim every other: Code {
    if could_be_fitted(other, numbers) and code_bits(numbers, other) < bits_to_beat {
      message_bits(numbers, result) <= message_bits(numbers, other) + 8
    }
  } by {
    as_golomb(numbers, other)
    if other is :golomb(divisor) {
      rice_is_near_golomb(numbers, divisor)
      has_each_code_without_divisor(:rice(remainders_of(divisor).width))
    } else {
      has_each_code_without_divisor(other)
    }
  }

  if numbers.size <= max_unfitted_count { return shortest_of(codes_without_divisor, numbers) }
  rice = fit_rice(numbers)
  prove every shift: Shift {
    code_bits(numbers, :rice(shift)) == rice_bits(numbers, shift)
  }

  prove every shift: Shift {
    message_bits(numbers, rice) <= message_bits(numbers, :rice(shift))
  }

  if rice.total_bits(numbers) - numbers.size >= bits_to_beat {
    return shortest_of([rice, :gamma, :delta], numbers)
  }

  shortest_of([rice, fit(numbers), :gamma, :delta], numbers)
}

fn shortest_of(codes: [Code], numbers: [u64]) -> Code {
  require codes.size > 0

  claim every code in codes { message_bits(numbers, result) <= message_bits(numbers, code) }

  codes.min_by(code => header_bits(code) + code.total_bits(numbers)) else never
}

fn decode_block(block: [u8], is_signed: Bool, unit: SeriesUnit, count: BlockSize) -> List<u64>
    fails Damaged {
  claim if succeeds { result.size == count }
  claim every values: List<u64> {
    if values.size == count and is_block_of(block, values, is_signed, unit) {
      succeeds and result == values
    }
  }

  // A damaged index could pass off the whole series as one block, and a message that long would
  // expand to far more than the caller allowed.
  if block.size > max_block_bytes(count) { fail :trailing_bits }
  form = block.first() else fail :truncated
  is_in_units = unit > 1 and form >= in_units_flag
  numbers = decode_numbers(
    block[1..],
    if is_in_units { form - in_units_flag } else { form },
    is_signed,
    count,
  )
  multiplied(numbers, is_signed, if is_in_units { unit } else { 1 })
}

// Decodes all that follows the first byte, which is given as `form`, without its flag for units.
fn decode_numbers(bytes: [u8], form: u8, is_signed: Bool, count: BlockSize) -> Divided
    fails Damaged {
  claim if succeeds { result.quotients.size == count }
  claim every numbers: List<u64> {
    every expected: Patches {
      if numbers.size == count and has_numbers(bytes, form, expected, numbers, is_signed) {
        succeeds and result.quotients == numbers and result.remainders == expected.remainders
      }
    }
  }

  has_patches = patches_flag <= form < in_units_flag
  (patches, end) = if has_patches { read_patches(bytes) } else { (Patches {}, 0) }
  Patches { outliers, zero_runs, remainders } = take patches
  fields_form = if has_patches { form - patches_flag } else { form }
  rest = decode_fields(bytes[end..], fields_form, is_signed, count_outside_runs(count, zero_runs))
  Divided { quotients: with_zero_runs(corrected(rest, outliers), zero_runs), remainders }
}

// Decodes the head and the body. `form` is the block's first byte, without its flags.
fn decode_fields(fields: [u8], form: u8, is_signed: Bool, count: BlockSize) -> List<u64>
    fails Damaged {
  claim if succeeds { result.size == count }
  claim every values: List<u64> {
    if values.size == count and has_fields(fields, form, values, is_signed) {
      succeeds and result == values
    }
  }

  (head_end, is_adaptive) = (Int(form / 2), form % 2 == 1)
  body = fields.slice(head_end, fields.size) else fail :truncated
  if head_end == 0 { return decode_body(body, is_adaptive, count) }
  head = decode(fields[..head_end])
  order = head.size - 1
  if order < 0 or order > max_order or order >= count { fail :too_large }
  restore(head, decode_body(body, is_adaptive, count - order), is_signed)
}

// No block is longer than its first byte and a message in delta, at 77 bits for each value.
fn max_block_bytes(count: BlockSize) -> Int { 12 + 10 * count }

fn decode_body(body: [u8], is_adaptive: Bool, count: BlockSize) -> List<u64> fails Damaged {
  claim if succeeds { result.size == count }
  claim every expected: List<u64> {
    if expected.size == count and is_body_of(body, is_adaptive, expected) {
      succeeds and result == expected
    }
  }

  if body.is_empty() { return List.filled(count, u64(0)) }
  numbers = if is_adaptive {
    decode_adaptive(body, count) catch TooManyValues(_) { fail Damaged.trailing_bits }
  } else {
    decode(body)
  }

  if numbers.size < count { fail :truncated }
  if numbers.size > count { fail :trailing_bits }
  numbers
}
