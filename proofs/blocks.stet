// What a block of a series holds, and lemmas about how long it is. Each of the layers that
// blocks.stet names has one function for a block's bytes, and one for a Block:
//
//   errors       bytes_have_errors      Block.has_errors
//   rest         bytes_have_rest        Block.has_rest
//   quotients    bytes_have_quotients   Block.has_quotients
//   values       bytes_have_values      Block.has_values

part of golomb

spec fn stated_form(byte: u8) -> Form {
  Form {
    is_in_units: byte >= 128,
    has_patches: byte % 128 >= 64,
    head_size: byte % 64 / 2,
    is_adaptive: byte % 2 == 1,
  }
}

spec fn bytes_have_values(bytes: [u8], values: [u64], is_signed: Bool, unit: SeriesUnit) -> Bool {
  opaque

  first = bytes.first() else return false
  form = stated_form(first)
  if bytes.size > 12 + 10 * values.size { return false }
  if form.is_in_units and unit == 1 { return false }
  any quotients: List<u64> {
    any patches: Patches {
      bytes_have_quotients(bytes[1..], form, patches, quotients, is_signed)
        and scales_to(
          quotients,
          patches.leftovers,
          values,
          is_signed,
          if form.is_in_units { unit } else { 1 },
        )
    }
  }
}

// `bytes` is all that follows a block's first byte, and has to have these patches.
spec fn bytes_have_quotients(
  bytes: [u8],
  form: Form,
  patches: Patches,
  quotients: [u64],
  is_signed: Bool,
) -> Bool {
  opaque

  any end: Size {
    any rest: List<u64> {
      (if form.has_patches {
        starts_with_patches(bytes, patches, end)
      } else {
        end == 0 and patches.is_empty()
      })
        and end <= bytes.size
        and bytes_have_rest(bytes[end..], form, rest, is_signed)
        and patches.fills_in(rest, quotients)
    }
  }
}

// `bytes` is the head and the body.
spec fn bytes_have_rest(bytes: [u8], form: Form, rest: [u64], is_signed: Bool) -> Bool {
  opaque

  head_end = Int(form.head_size)
  head_end <= bytes.size and any errors: List<u64> {
    bytes_have_errors(bytes[head_end..], form.is_adaptive, errors)
      and head_restores(bytes[..head_end], errors, rest, is_signed)
  }
}

spec fn bytes_have_errors(body: [u8], is_adaptive: Bool, errors: [u64]) -> Bool {
  opaque

  if errors.size > max_block_size { return false }
  if body.is_empty() {
    return every error in errors { error == 0 }
  }

  if is_adaptive { return is_packed(body, batch_digits(errors)) }
  any code: Code { is_packed(body, message_digits(errors, code)) }
}

// Whether this head turns the errors into the rest.
spec fn head_restores(head: [u8], errors: [u64], rest: [u64], is_signed: Bool) -> Bool {
  opaque

  if head.is_empty() { return errors == rest }
  errors.size > 0 and any fields: List<u64> {
    1 <= fields.size <= max_order + 1
      and is_packed(head, message_digits(fields, :delta))
      and errors.size == rest.size - (fields.size - 1)
      and restored(fields, errors, is_signed) == rest
  }
}

spec fn Block.has_errors(self, errors: [u64]) -> Bool {
  bytes_have_errors(@body, @is_adaptive, errors)
}

spec fn Block.has_rest(self, rest: [u64], is_signed: Bool) -> Bool {
  any errors: List<u64> {
    @has_errors(errors) and head_restores(@head, errors, rest, is_signed)
  }
}

spec fn Block.has_quotients(self, quotients: [u64], is_signed: Bool) -> Bool {
  any rest: List<u64> {
    @has_rest(rest, is_signed) and @patches.fills_in(rest, quotients)
  }
}

spec fn Block.has_values(self, values: [u64], is_signed: Bool, unit: SeriesUnit) -> Bool {
  any quotients: List<u64> {
    @has_quotients(quotients, is_signed)
      and scales_to(
        quotients,
        @patches.leftovers,
        values,
        is_signed,
        if @is_in_units { unit } else { 1 },
      )
  }
}

spec fn Block.byte_count(self) -> Int { 1 + @patches.byte_count() + @head.size + @body.size }

spec fn Block.is_plain(self) -> Bool { @patches.is_empty() and not @is_in_units }

proof fn quotients_are_values(block: Block, values: [u64], is_signed: Bool, unit: SeriesUnit) {
  require values.size <= max_block_size
  require block.has_quotients(values, is_signed),
    block.patches.leftovers.is_empty(),
    not block.is_in_units

  claim block.has_values(values, is_signed, unit)
}

// Whether a prediction stands for the values. One with no head has them as its errors.
spec fn Prediction.predicts(self, values: [u64], is_signed: Bool) -> Bool {
  if @head.is_empty() { return @errors == values }
  @head.size <= max_order + 1
    and 1 <= @errors.size == values.size - (@head.size - 1)
    and restored(@head, @errors, is_signed) == values
}

spec fn PatchedDraft.has_quotients(self, quotients: [u64], is_signed: Bool) -> Bool {
  @draft.prediction.predicts(@rest, is_signed)
    and @patches.fills_in(@rest, quotients)
    and @patches.leftovers.is_empty()
}

proof fn has_each_code_without_divisor(code: Code) {
  require code is not :golomb(_)

  claim codes_without_divisor.has(code)

  at = match code {
    :rice(shift) => shift
    :gamma => 64
    else => 65
  }

  prove codes_without_divisor[at] == code
}

// The bits in a message, apart from its padding.
spec fn message_bits(numbers: [u64], code: Code) -> Int {
  header_bits(code) + delta_bit_count(u64.wrap(numbers.size)) + code_bits(numbers, code)
}

// Every code but the Golomb codes that don't have the best divisor. So it's true of all that a fit
// could return.
spec fn could_be_fitted(code: Code, numbers: [u64]) -> Bool {
  if code is :golomb(divisor) { is_best_divisor(divisor, numbers, 1, max_divisor) }
}

// Whether a body of this size is at most a byte longer than any fitted message.
spec fn rivals_messages(size: Int, numbers: [u64]) -> Bool {
  every code: Code {
    if could_be_fitted(code, numbers) { 8 * size <= message_bits(numbers, code) + 15 }
  }
}

// Whether a block of this size is at most a byte longer than a packet, and two bytes longer than
// any fitted message.
spec fn rivals_coding_by_hand(size: Int, values: [u64]) -> Bool {
  opaque

  8 * (size - 1) <= batch_digits(values).size + 7 and rivals_messages(size - 1, values)
}

proof fn message_has_its_bits(numbers: [u64], code: Code) {
  require numbers.size <= max_block_size

  claim message_digits(numbers, code).size == message_bits(numbers, code)

  length_of_all(code, numbers)
}

proof fn codewords_are_no_shorter_than_numbers(numbers: [u64], code: Code) {
  claim numbers.sum(number => max(number.bit_width(), 1)) <= code_bits(numbers, code)

  prove every number in numbers { number.bit_width() <= code.bit_count(number) } by {
    codeword_is_no_shorter_than_number(number, code)
  }
}

proof fn codeword_is_no_shorter_than_number(number: u64, code: Code) {
  claim number.bit_width() <= code.bit_count(number)
}

proof fn rice_is_near_golomb(numbers: [u64], divisor: Divisor) {
  spec shift = remainders_of(divisor).width

  claim code_bits(numbers, :rice(shift)) <= code_bits(numbers, :golomb(divisor)) + numbers.size
  claim if divisor == 1 {
    code_bits(numbers, :rice(0)) == code_bits(numbers, :golomb(1))
  }

  prove every number in numbers {
    rice_bit_count(number, shift) <= golomb_bit_count(number, divisor) + 1
  }
}
