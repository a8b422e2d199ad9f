// Holds a block to the size that a caller could get by hand, from `encode_adaptive` or from
// `encode` with a fitted code. This is the last step of the choice that choice.stet describes.

part of golomb

// Becomes a packet or a fitted message of the values as they stand, if it needs to in order to be
// within two bytes of them.
fn Block.try_by_hand(edit self, values: [u64]) {
  require 1 <= values.size <= max_block_size

  claim self == old self or (@head.is_empty() and @has_errors(values) and @is_plain())
  claim @byte_count() <= (old self).byte_count()
  claim rivals_coding_by_hand(@byte_count(), values)

  if 1 + packet_size(values) < @size() { self = adaptive_block([], values) }

  // Only codewords that take fewer bits than this can make a message that's two bytes shorter.
  bits_to_beat = 8 * (@size() - 2) - delta_bit_count(u64(values.size))
  if significant_bits(values) >= bits_to_beat { return }
  code = code_for_message(values, bits_to_beat)
  proof message_has_its_bits(values, code)
  if 1 + message_size(values, code) < @size() {
    self = Block { head: [], is_adaptive: false, body: encode(values, code) }
  }
}

// No code writes a number in fewer bits than it has.
fn significant_bits(numbers: [u64]) -> Int {
  require numbers.size <= max_block_size

  claim every code: Code { result <= code_bits(numbers, code) } by {
    codewords_are_no_shorter_than_numbers(numbers, code)
  }

  numbers.sum(number => max(number.bit_width(), 1))
}

// `fit` doesn't count a message's header, so a code with a shorter one can beat it. Its search is
// spared if no divisor could take fewer than `bits_to_beat`.
fn code_for_message(numbers: [u64], bits_to_beat: Int) -> Code {
  claim every other: Code {
    if could_be_fitted(other, numbers) and code_bits(numbers, other) < bits_to_beat {
      message_bits(numbers, result) <= message_bits(numbers, other) + 8
    }
  } by {
    as_golomb(numbers, other)
    if other is :golomb(divisor) {
      rice_is_near_golomb(numbers, divisor)
      has_each_code_without_divisor(:rice(remainders_of(divisor).width))
    } else {
      has_each_code_without_divisor(other)
    }
  }

  if numbers.size <= max_unfitted_count { return shortest_of(codes_without_divisor, numbers) }
  rice = fit_rice(numbers)
  prove every shift: Shift {
    code_bits(numbers, :rice(shift)) == rice_bits(numbers, shift)
  }

  prove every shift: Shift {
    message_bits(numbers, rice) <= message_bits(numbers, :rice(shift))
  }

  if rice.total_bits(numbers) - numbers.size >= bits_to_beat {
    return shortest_of([rice, :gamma, :delta], numbers)
  }

  shortest_of([rice, fit(numbers), :gamma, :delta], numbers)
}
