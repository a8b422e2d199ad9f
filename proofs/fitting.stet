// Lemmas for the proof that a fitted parameter takes the fewest bits.

part of golomb

spec fn grouped_bits(groups: [Group], shift: Shift) -> Int {
  groups.sum(group => group_bits(group, shift))
}

// The same for a table that has each group's totals at its index.
spec fn table_bits(table: [Totals], shift: Shift) -> Int {
  totals = table.last() else return 0
  index = GroupIndex.of(table.size - 1) else return 0
  table_bits(table[..index], shift)
    + group_bits(Group { lowest: lowest_in_group(index), totals }, shift)
}

proof fn empty_groups_add_nothing(before: [Totals], after: [Totals], shift: Shift) {
  require before.size <= after.size <= group_count, after[..before.size] == before
  require every i in before.size..after.size { after[i] == Totals {} }

  claim table_bits(after, shift) == table_bits(before, shift)

  if before.size < after.size {
    empty_groups_add_nothing(before, after[..after.size - 1], shift)
  }
}

proof fn same_group_same_quotient(a: u64, b: u64, shift: Shift) {
  claim if group_index(a) == group_index(b) and a >> shift < escape_zeros {
    a >> shift == b >> shift
  }

  if group_index(a) == group_index(b) and a >> shift < escape_zeros {
    dropped = (a >> 5).bit_width()
    five_bits_are_kept(a)
    shifts_add_up(a, dropped, shift)
    shifts_add_up(b, dropped, shift)
  }
}

proof fn five_bits_are_kept(value: u64) {
  spec dropped = (value >> 5).bit_width()

  claim value >> dropped < 32 and (dropped == 0 or value >> dropped >= 16) by bits
}

proof fn shifts_add_up(value: u64, first: Shift, total: Shift) {
  require first <= total

  claim value >> total == (value >> first) >> (total - first) by bits
}

proof fn joining_adds_own_bits(before: [Totals], after: [Totals], value: u64, shift: Shift) {
  spec index = group_index(value)

  require index < before.size <= group_count, after.size == before.size
  require every i in 0..before.size { i == index or after[i] == before[i] }
  require after[index].count == before[index].count + 1
  require after[index].escape_bits == before[index].escape_bits + escape_bit_count(value)

  claim table_bits(after, shift) == table_bits(before, shift) + rice_bit_count(value, shift)

  last = before.size - 1
  if index < last {
    joining_adds_own_bits(before[..last], after[..last], value, shift)
  } else {
    same_group_same_quotient(lowest_in_group(index), value, shift)
    same_group_same_quotient(value, lowest_in_group(index), shift)
  }
}

// A Rice code is the Golomb code of a power of two.
proof fn as_golomb(values: [u64], code: Code) {
  claim if code is :rice(shift) {
    code_bits(values, code) == golomb_bits(values, u64(1) << shift)
  }

  claim if code is :golomb(divisor) { code_bits(values, code) == golomb_bits(values, divisor) }

  if code is :rice(shift) {
    prove every value: u64 {
      code.bit_count(value) == golomb_bit_count(value, u64(1) << shift)
    }
  }
}
