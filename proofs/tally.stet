// What it means for a Tally to be right, and the lemmas that show it.

part of golomb

spec fn count_below(values: [u64], limit: Int) -> Int { values.sum(value => Int(value < limit)) }

spec fn escape_bits_below(values: [u64], limit: Int) -> Int {
  values.sum(value => if value < limit { escape_bit_count(value) } else { 0 })
}

spec fn are_totals_below(totals: Totals, values: [u64], limit: Int) -> Bool {
  totals.count == count_below(values, limit)
    and totals.escape_bits == escape_bits_below(values, limit)
}

// Whether the totals will be right for the limit once `rest` has been added.
spec fn lacks_only(totals: Totals, rest: [u64], values: [u64], limit: Int) -> Bool {
  totals.count + count_below(rest, limit) == count_below(values, limit)
    and totals.escape_bits + escape_bits_below(rest, limit) == escape_bits_below(values, limit)
}

spec fn Tally.ends_before(self, limit: Int) -> Bool {
  @distinct.size == 0 or @distinct[@distinct.size - 1] < limit
}

spec fn Tally.is_right_up_to_last(self, values: [u64]) -> Bool {
  every i in 0..@distinct.size {
    every limit in 0..=@distinct[i] {
      if i == 0 or @distinct[i - 1] < limit { are_totals_below(@totals[i], values, limit) }
    }
  }
}

spec fn Tally.describes(self, values: [u64]) -> Bool {
  @is_right_up_to_last(values) and every limit: i128 {
    if limit >= 0 and @ends_before(limit) { are_totals_below(@all(), values, limit) }
  }
}

proof fn below_is_right(tally: Tally, values: [u64], limit: i128) {
  require tally.describes(values), limit >= 0

  claim are_totals_below(tally.below(limit), values, limit)
}

proof fn nothing_is_below(values: [u64], limit: Int) {
  require every value in values { value >= limit }

  claim count_below(values, limit) == 0 and escape_bits_below(values, limit) == 0
}

proof fn one_higher(values: [u64], limit: u64) {
  spec count = values.count(each => each == limit)

  claim count_below(values, limit + 1) == count_below(values, limit) + count
  claim escape_bits_below(values, limit + 1)
    == escape_bits_below(values, limit) + count * escape_bit_count(limit)

  if values.size > 0 { one_higher(values[..values.size - 1], limit) }
}

proof fn large_values_remain(
  values: [u64],
  unsorted: [u64],
  large: [u64],
  table_size: Int,
  limit: Int,
) {
  require unsorted == values.filter(each => each >= table_size), is_permutation(large, unsorted)

  spec small_limit = min(limit, table_size)

  claim count_below(values, limit) == count_below(values, small_limit) + count_below(large, limit)
  claim escape_bits_below(values, limit)
    == escape_bits_below(values, small_limit) + escape_bits_below(large, limit)
}
