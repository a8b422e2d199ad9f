// What a block of a series holds, and lemmas about how long it is.

part of golomb

spec fn is_block_of(bytes: [u8], values: [u64], is_signed: Bool, unit: SeriesUnit) -> Bool {
  opaque

  form = bytes.first() else return false
  if bytes.size > 12 + 10 * values.size { return false }
  is_in_units = unit > 1 and form >= 128
  any numbers: List<u64> {
    any patches: Patches {
      has_numbers(bytes[1..], form - 128 * Int(is_in_units), patches, numbers, is_signed)
        and scales_to(
          numbers,
          patches.remainders,
          values,
          is_signed,
          if is_in_units { unit } else { 1 },
        )
    }
  }
}

// Whether what follows a block's first byte has these patches, and stands for the numbers, which
// aren't yet multiplied by a unit.
spec fn has_numbers(
  bytes: [u8],
  form: Int,
  patches: Patches,
  numbers: [u64],
  is_signed: Bool,
) -> Bool {
  opaque

  form < 128 and any end: Size {
    any rest: List<u64> {
      (if form >= 64 {
        starts_with_patches(bytes, patches, end)
      } else {
        end == 0 and patches.is_empty()
      })
        and end <= bytes.size
        and has_fields(bytes[end..], form % 64, rest, is_signed)
        and patches.fills_in(rest, numbers)
    }
  }
}

// Whether the head and the body that `form` describes stand for the values.
spec fn has_fields(bytes: [u8], form: Int, values: [u64], is_signed: Bool) -> Bool {
  opaque

  head_end = form / 2
  0 <= head_end <= bytes.size and any numbers: List<u64> {
    is_body_of(bytes[head_end..], form % 2 == 1, numbers)
      and stands_for(bytes[..head_end], numbers, values, is_signed)
  }
}

spec fn is_body_of(body: [u8], is_adaptive: Bool, numbers: [u64]) -> Bool {
  opaque

  if numbers.size > max_block_size { return false }
  if body.is_empty() {
    return every number in numbers { number == 0 }
  }

  if is_adaptive { return is_packed(body, batch_digits(numbers)) }
  any code: Code { is_packed(body, message_digits(numbers, code)) }
}

// Whether a block that has this head, and these numbers in its body, stands for the values.
spec fn stands_for(head: [u8], numbers: [u64], values: [u64], is_signed: Bool) -> Bool {
  opaque

  if head.is_empty() { return numbers == values }
  numbers.size > 0 and any fields: List<u64> {
    1 <= fields.size <= max_order + 1
      and is_packed(head, message_digits(fields, :delta))
      and numbers.size == values.size - (fields.size - 1)
      and restored(fields, numbers, is_signed) == values
  }
}

spec fn Block.has_body(self, numbers: [u64]) -> Bool { is_body_of(@body, @is_adaptive, numbers) }

spec fn Block.holds(self, values: [u64], is_signed: Bool) -> Bool {
  any numbers: List<u64> {
    @has_body(numbers) and stands_for(@head, numbers, values, is_signed)
  }
}

// Whether the head, the body, the outliers and the runs stand for the numbers.
spec fn Block.has_numbers(self, numbers: [u64], is_signed: Bool) -> Bool {
  any rest: List<u64> { @holds(rest, is_signed) and @patches.fills_in(rest, numbers) }
}

spec fn Block.stands_for(self, values: [u64], is_signed: Bool, unit: SeriesUnit) -> Bool {
  any numbers: List<u64> {
    @has_numbers(numbers, is_signed)
      and scales_to(
        numbers,
        @patches.remainders,
        values,
        is_signed,
        if @is_in_units { unit } else { 1 },
      )
  }
}

spec fn Block.byte_count(self) -> Int { 1 + @patches.byte_count() + @head.size + @body.size }

spec fn Block.is_plain(self) -> Bool { @patches.is_empty() and not @is_in_units }

proof fn whole_block_stands_for_itself(
  block: Block,
  values: [u64],
  is_signed: Bool,
  unit: SeriesUnit,
) {
  require values.size <= max_block_size
  require block.has_numbers(values, is_signed),
    block.patches.remainders.is_empty(),
    not block.is_in_units

  claim block.stands_for(values, is_signed, unit)
}

// Whether a prediction stands for the values. One with no head has them as its errors.
spec fn Prediction.predicts(self, values: [u64], is_signed: Bool) -> Bool {
  if @head.is_empty() { return @errors == values }
  @head.size <= max_order + 1
    and 1 <= @errors.size == values.size - (@head.size - 1)
    and restored(@head, @errors, is_signed) == values
}

spec fn Patched.stands_for(self, values: [u64], is_signed: Bool) -> Bool {
  @draft.prediction.predicts(@rest, is_signed)
    and @patches.fills_in(@rest, values)
    and @patches.remainders.is_empty()
}

proof fn has_each_code_without_divisor(code: Code) {
  require code is not :golomb(_)

  claim codes_without_divisor.has(code)

  at = match code {
    :rice(shift) => shift
    :gamma => 64
    else => 65
  }

  prove codes_without_divisor[at] == code
}

// The bits in a message, apart from its padding.
spec fn message_bits(numbers: [u64], code: Code) -> Int {
  header_bits(code) + delta_bit_count(u64.wrap(numbers.size)) + code_bits(numbers, code)
}

// Every code but the Golomb codes that don't have the best divisor. So it's true of all that a fit
// could return.
spec fn could_be_fitted(code: Code, numbers: [u64]) -> Bool {
  if code is :golomb(divisor) { is_best_divisor(divisor, numbers, 1, max_divisor) }
}

// Whether a body of this size is at most a byte longer than any fitted message.
spec fn rivals_messages(size: Int, numbers: [u64]) -> Bool {
  every code: Code {
    if could_be_fitted(code, numbers) { 8 * size <= message_bits(numbers, code) + 15 }
  }
}

// Whether a block of this size is at most a byte longer than a packet, and two bytes longer than
// any fitted message.
spec fn rivals_coding_by_hand(size: Int, values: [u64]) -> Bool {
  opaque

  8 * (size - 1) <= batch_digits(values).size + 7 and rivals_messages(size - 1, values)
}

proof fn message_has_its_bits(numbers: [u64], code: Code) {
  require numbers.size <= max_block_size

  claim message_digits(numbers, code).size == message_bits(numbers, code)

  length_of_all(code, numbers)
}

proof fn codewords_are_no_shorter_than_numbers(numbers: [u64], code: Code) {
  claim numbers.sum(number => max(number.bit_width(), 1)) <= code_bits(numbers, code)

  prove every number in numbers { number.bit_width() <= code.bit_count(number) } by {
    codeword_is_no_shorter_than_number(number, code)
  }
}

proof fn codeword_is_no_shorter_than_number(number: u64, code: Code) {
  claim number.bit_width() <= code.bit_count(number)
}

proof fn rice_is_near_golomb(numbers: [u64], divisor: Divisor) {
  spec shift = remainders_of(divisor).width

  claim code_bits(numbers, :rice(shift)) <= code_bits(numbers, :golomb(divisor)) + numbers.size
  claim if divisor == 1 {
    code_bits(numbers, :rice(0)) == code_bits(numbers, :golomb(1))
  }

  prove every number in numbers {
    rice_bit_count(number, shift) <= golomb_bit_count(number, divisor) + 1
  }
}
