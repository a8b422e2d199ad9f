// Lemmas for the proof that a fitted parameter takes the fewest bits.

part of golomb

spec fn grouped_bits(groups: [Group], shift: Shift) -> Int {
  groups.sum(group => group_bits(group, shift))
}

proof fn empty_groups_add_nothing(before: [Group], after: [Group], shift: Shift) {
  require before.size <= after.size, identical(after[..before.size], before)
  require every i in before.size..after.size { after[i] == Group {} }

  claim grouped_bits(after, shift) == grouped_bits(before, shift)
}

proof fn same_group_same_quotient(a: u64, b: u64, shift: Shift) {
  claim if group_index(a) == group_index(b) and a >> shift < escape_zeros {
    a >> shift == b >> shift
  }

  if group_index(a) == group_index(b) and a >> shift < escape_zeros {
    dropped = (a >> 5).bit_width()
    five_bits_are_kept(a)
    shifts_add_up(a, dropped, shift)
    shifts_add_up(b, dropped, shift)
  }
}

proof fn five_bits_are_kept(value: u64) {
  spec dropped = (value >> 5).bit_width()

  claim value >> dropped < 32 and (dropped == 0 or value >> dropped >= 16) by bits
}

proof fn shifts_add_up(value: u64, first: Shift, total: Shift) {
  require first <= total

  claim value >> total == (value >> first) >> (total - first) by bits
}

proof fn joining_adds_own_bits(before: Group, after: Group, value: u64, shift: Shift) {
  require before.count == 0 and before.escape_bits == 0
    or group_index(before.sample) == group_index(value)
  require after.sample == value, after.count == before.count + 1
  require after.escape_bits == before.escape_bits + escape_bit_count(value)

  claim group_bits(after, shift) == group_bits(before, shift) + rice_bit_count(value, shift)

  same_group_same_quotient(before.sample, value, shift)
  same_group_same_quotient(value, before.sample, shift)
}

// A Rice code is the Golomb code of a power of two.
proof fn as_golomb(values: [u64], code: Code) {
  claim if code is :rice(shift) {
    code_bits(values, code) == golomb_bits(values, u64(1) << shift)
  }

  claim if code is :golomb(divisor) { code_bits(values, code) == golomb_bits(values, divisor) }

  if code is :rice(shift) {
    prove every value: u64 {
      code.bit_count(value) == golomb_bit_count(value, u64(1) << shift)
    }
  }
}
