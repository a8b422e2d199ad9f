// What it means for a Tally to be right, and the lemmas that show it.

part of golomb

spec fn count_below(values: [u64], limit: Int) -> Int { values.sum(value => Int(value < limit)) }

spec fn escape_bits_below(values: [u64], limit: Int) -> Int {
  values.sum(value => if value < limit { escape_bit_count(value) } else { 0 })
}

spec fn are_totals_below(totals: Totals, values: [u64], limit: Int) -> Bool {
  totals.count == count_below(values, limit)
    and totals.escape_bits == escape_bits_below(values, limit)
}

// Whether the totals will be right for the limit once `rest` has been added.
spec fn lacks_only(totals: Totals, rest: [u64], values: [u64], limit: Int) -> Bool {
  totals.count + count_below(rest, limit) == count_below(values, limit)
    and totals.escape_bits + escape_bits_below(rest, limit) == escape_bits_below(values, limit)
}

spec fn Tally.ends_before(self, limit: Int) -> Bool {
  @distinct.size == 0 or @distinct[@distinct.size - 1] < limit
}

spec fn Tally.is_right_up_to_last(self, values: [u64]) -> Bool {
  every i in 0..@distinct.size {
    every limit in 0..=@distinct[i] {
      if i == 0 or @distinct[i - 1] < limit { are_totals_below(@totals[i], values, limit) }
    }
  }
}

spec fn Tally.is_rising(self) -> Bool {
  every i in 1..@distinct.size { @distinct[i - 1] < @distinct[i] }
}

spec fn Tally.describes(self, values: [u64]) -> Bool {
  @is_rising() and @is_right_up_to_last(values) and every limit: i128 {
    if limit >= 0 and @ends_before(limit) { are_totals_below(@all(), values, limit) }
  }
}

proof fn below_is_right(tally: Tally, values: [u64], limit: i128) {
  require tally.describes(values), limit >= 0

  claim are_totals_below(tally.below(limit), values, limit)
}

proof fn nothing_is_below(values: [u64], limit: Int) {
  require every value in values { value >= limit }

  claim count_below(values, limit) == 0 and escape_bits_below(values, limit) == 0
}

proof fn one_higher(values: [u64], limit: u64) {
  spec count = values.count(each => each == limit)

  claim count_below(values, limit + 1) == count_below(values, limit) + count
  claim escape_bits_below(values, limit + 1)
    == escape_bits_below(values, limit) + count * escape_bit_count(limit)

  if values.size > 0 { one_higher(values[..values.size - 1], limit) }
}

proof fn large_values_remain(
  values: [u64],
  unsorted: [u64],
  large: [u64],
  table_size: Int,
  limit: Int,
) {
  require unsorted == values.filter(each => each >= table_size), is_permutation(large, unsorted)

  spec small_limit = min(limit, table_size)

  claim count_below(values, limit) == count_below(values, small_limit) + count_below(large, limit)
  claim escape_bits_below(values, limit)
    == escape_bits_below(values, small_limit) + escape_bits_below(large, limit)
}

spec fn bits_below(values: [u64], code: Code, limit: Int) -> Int {
  values.sum(value => if value < limit { code.bit_count(value) } else { 0 })
}

// The lowest limit that has this many of the distinct values below it.
spec fn Tally.limit_after(self, count: Int) -> Int {
  if @distinct.get(count - 1) is some(value) { value + 1 } else { 0 }
}

proof fn no_values_no_bits(values: [u64], code: Code, low: Int, high: Int) {
  require low <= high

  claim count_below(values, low) <= count_below(values, high)
  claim if count_below(values, low) == count_below(values, high) {
    bits_below(values, code, low) == bits_below(values, code, high)
  }

  if values.size > 0 {
    no_values_no_bits(values[..values.size - 1], code, low, high)
  }
}

proof fn copies_take_equal_bits(values: [u64], code: Code, value: u64) {
  spec copies = count_below(values, value + 1) - count_below(values, value)

  claim bits_below(values, code, value + 1)
    == bits_below(values, code, value) + copies * code.bit_count(value)

  if values.size > 0 {
    copies_take_equal_bits(values[..values.size - 1], code, value)
  }
}

proof fn one_more_distinct(tally: Tally, code: Code, at: Int) {
  require tally.describes(tally.batch), 0 <= at < tally.distinct.size

  spec copies = tally.totals[at + 1].count - tally.totals[at].count

  claim bits_below(tally.batch, code, tally.limit_after(at + 1))
    == bits_below(tally.batch, code, tally.limit_after(at))
      + copies * code.bit_count(tally.distinct[at])

  value = tally.distinct[at]
  prove are_totals_below(tally.totals[at], tally.batch, tally.limit_after(at))
  prove are_totals_below(tally.totals[at], tally.batch, value)
  prove are_totals_below(tally.totals[at + 1], tally.batch, value + 1)
  no_values_no_bits(tally.batch, code, tally.limit_after(at), value)
  copies_take_equal_bits(tally.batch, code, value)
}

proof fn no_more_distinct(tally: Tally, code: Code) {
  require tally.describes(tally.batch)

  spec limit = tally.limit_after(tally.distinct.size)

  claim bits_below(tally.batch, code, limit) == code_bits(tally.batch, code)

  prove are_totals_below(tally.all(), tally.batch, limit)
  prove are_totals_below(tally.all(), tally.batch, 1 << 64)
}
