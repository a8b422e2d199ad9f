// One block of a series, which is decoded without any other. It has these fields:
//
//   a byte       twice the head's size in bytes, plus 1 if the body is an adaptive packet, plus 64
//                if there are patches. If the unit is over 1, and the block holds numbers of units
//                as its values, it's 128 more
//   the patches  4 bytes with the size of their message, and that message, as in patches.stet
//   the head     a message with a prediction's head, or no bytes if nothing is predicted
//   the body     a message or a packet with the prediction's errors, or else with the values. It
//                has no bytes if they're all 0
//
// A reader builds the values in four layers, and the code and the proofs are named for them:
//
//   errors       the numbers in the body
//   rest         what the head restores from the errors, or the errors if there's no head
//   quotients    the rest, with its outliers patched and its runs of zeros put back
//   values       the quotients times the unit, with their leftovers patched in. If the block isn't
//                in units, its unit is 1
//
// Signed values get here already mapped by `zigzag`. This file writes and reads the format, and
// choice.stet decides what goes in it.

part of golomb

// Its size has to fit in the block's first byte.
type Head = List<u8> where it.size < 32

const patches_flag = 64
const in_units_flag = 128

// What a block's first byte says.
data Form { is_in_units: Bool, has_patches: Bool, head_size: u8, is_adaptive: Bool }

fn Form.byte(self) -> u8 {
  require @head_size < 32

  claim stated_form(result) == self

  flags = in_units_flag * u8(@is_in_units) + patches_flag * u8(@has_patches)
  flags + 2 * @head_size + u8(@is_adaptive)
}

// Undoes `byte`.
//
// If a series has no unit, the flag for units is damage. Both flags are then left in, where they
// make the head's size 64 bytes or more. No head of three numbers is that long, so `decode_rest`
// refuses it. Refusing it here would change which failure those bytes give.
fn Form.of_byte(byte: u8, unit: SeriesUnit) -> Form {
  claim if unit > 1 or byte < 128 { result == stated_form(byte) }

  is_in_units = unit > 1 and byte >= in_units_flag
  low_bits = byte - in_units_flag * u8(is_in_units)
  has_patches = patches_flag <= low_bits < in_units_flag
  head_size = (low_bits - patches_flag * u8(has_patches)) / 2
  Form { is_in_units, has_patches, head_size, is_adaptive: byte % 2 == 1 }
}

data Block {
  head: Head,
  is_adaptive: Bool,
  body: List<u8>,
  patches: Patches = Patches {},
  is_in_units: Bool = false,
}

fn Block.size(self) -> Int { 1 + @patches.size() + @head.size + @body.size }

fn Block.bytes(self) -> List<u8> {
  proved require @byte_count() < 1 << 32

  claim result.size == @byte_count() and stated_form(result[0]).is_in_units == @is_in_units
  claim every quotients: List<u64> {
    every is_signed: Bool {
      if @has_quotients(quotients, is_signed) {
        bytes_have_quotients(result[1..], stated_form(result[0]), @patches, quotients, is_signed)
      }
    }
  }

  form = Form {
    is_in_units: @is_in_units,
    has_patches: not @patches.is_empty(),
    head_size: u8(@head.size),
    is_adaptive: @is_adaptive,
  }

  patches = @patches.bytes()
  bytes = concat([[form.byte()], patches, @head, @body])
  prove every rest: List<u64> {
    every is_signed: Bool {
      if @has_rest(rest, is_signed) {
        bytes_have_rest(bytes[1..][patches.size..], form, rest, is_signed)
      }
    }
  }

  bytes
}

fn encode_block(values: [u64], is_signed: Bool, unit: SeriesUnit) -> List<u8> {
  require 1 <= values.size <= max_block_size

  claim bytes_have_values(result, values, is_signed, unit)
  claim rivals_coding_by_hand(result.size, values)
  claim costs_its_quotients(result.size, values, is_signed, unit)

  // It rivals a message in delta, so the reader won't refuse it as too long.
  prove every size: Int {
    if rivals_coding_by_hand(size, values) { size <= max_block_bytes(values.size) }
  } by {
    prove could_be_fitted(:delta, values)
  }

  if unit > 1 { return best_block_in_unit(values, is_signed, unit).bytes() }
  best = best_block(values, is_signed)
  prove is_best_size(best.byte_count(), values, is_signed)
  proof quotients_are_values(best, values, is_signed, unit)
  best.bytes()
}

fn encode_head(head: [u64]) -> Head {
  require head.size <= max_order + 1

  claim not result.is_empty() and is_packed(result, message_digits(head, :delta))

  proof length_of_all(:delta, head)
  encode(head, :delta)
}

fn adaptive_block(take head: Head, errors: [u64]) -> Block {
  require 1 <= errors.size <= max_block_size

  claim result.head == head and result.has_errors(errors) and result.is_plain()
  claim 8 * result.body.size <= batch_digits(errors).size + 7

  if errors.all(error => error == 0) { return Block { head, is_adaptive: false, body: [] } }
  Block { head, is_adaptive: true, body: encode_adaptive(errors) }
}

simd fn decode_block(block: [u8], is_signed: Bool, unit: SeriesUnit, count: BlockSize) -> List<u64>
    fails Damaged {
  claim if succeeds { result.size == count }
  claim every values: List<u64> {
    if values.size == count and bytes_have_values(block, values, is_signed, unit) {
      succeeds and result == values
    }
  }

  // A damaged index could pass off the whole series as one block, and a message that long would
  // expand to far more than the caller allowed.
  if block.size > max_block_bytes(count) { fail :trailing_bits }
  form = Form.of_byte(block.first() else fail :truncated, unit)
  in_units = decode_quotients(block[1..], form, is_signed, count)
  multiplied(in_units, is_signed, if form.is_in_units { unit } else { 1 })
}

// Decodes all that follows the first byte.
fn decode_quotients(bytes: [u8], form: Form, is_signed: Bool, count: BlockSize) -> Divided
    fails Damaged {
  claim if succeeds { result.quotients.size == count }
  claim every quotients: List<u64> {
    every expected: Patches {
      if quotients.size == count
          and bytes_have_quotients(bytes, form, expected, quotients, is_signed) {
        succeeds and result.quotients == quotients and result.leftovers == expected.leftovers
      }
    }
  }

  (patches, end) = if form.has_patches { read_patches(bytes) } else { (Patches {}, 0) }
  Patches { outliers, zero_runs, leftovers } = take patches
  rest = decode_rest(bytes[end..], form, is_signed, count_outside_runs(count, zero_runs))
  Divided { quotients: with_zero_runs(patched(rest, outliers), zero_runs), leftovers }
}

// Decodes the head and the body.
fn decode_rest(fields: [u8], form: Form, is_signed: Bool, count: BlockSize) -> List<u64>
    fails Damaged {
  claim if succeeds { result.size == count }
  claim every rest: List<u64> {
    if rest.size == count and bytes_have_rest(fields, form, rest, is_signed) {
      succeeds and result == rest
    }
  }

  body = fields.slice(form.head_size, fields.size) else fail :truncated
  if form.head_size == 0 { return decode_errors(body, form.is_adaptive, count) }
  head = decode(fields[..form.head_size])
  order = head.size - 1
  if order < 0 or order > max_order or order >= count { fail :too_large }
  restore(head, decode_errors(body, form.is_adaptive, count - order), is_signed)
}

// No block is longer than its first byte and a message in delta, at 77 bits for each value.
fn max_block_bytes(count: BlockSize) -> Int { 12 + 10 * count }

fn decode_errors(body: [u8], is_adaptive: Bool, count: BlockSize) -> List<u64> fails Damaged {
  claim if succeeds { result.size == count }
  claim every expected: List<u64> {
    if expected.size == count and bytes_have_errors(body, is_adaptive, expected) {
      succeeds and result == expected
    }
  }

  if body.is_empty() { return List.filled(count, u64(0)) }
  errors = if is_adaptive {
    decode_adaptive(body, count) catch TooManyValues(_) { fail Damaged.trailing_bits }
  } else {
    decode(body)
  }

  if errors.size < count { fail :truncated }
  if errors.size > count { fail :trailing_bits }
  errors
}
