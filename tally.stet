// A batch's distinct values in order, with running totals. The search for a divisor asks about it
// many times, and each answer takes one binary search, however long the batch is.

part of golomb

// Values under this limit are counted in a table that fits in the cache, and the rest are sorted.
const max_table_size = 1 << 16

// `totals[i]` covers the values below `distinct[i]`, and the last covers them all.
type Tally { distinct: List<u64>, totals: List<Totals>, batch: ProofOnly<List<u64>> }
  where totals.size == distinct.size + 1
  claim every each in @totals { 0 <= each.escape_bits <= 1 << 56 }

fn Tally.new(values: [u64]) -> Tally {
  claim result.batch == values and result.describes(values)

  var counts = List.filled(min(values.size, max_table_size), 0), large = List<u64>()
  for at, value in values {
    invariant every small, count in counts { count == values[..at].count(each => each == small) }

    if value < u64(counts.size) { counts[Int(value)] += 1 } else { large.push(value) }
  }

  spec unsorted = large
  large.sort()
  var tally = Tally { distinct: [], totals: [Totals {}], batch: proof_only(values) }

  for value, count in counts {
    invariant tally.is_rising()
    invariant tally.is_right_up_to_last(values) and tally.ends_before(value)
    invariant every limit in 0..=value {
      if tally.ends_before(limit) { are_totals_below(tally.all(), values, limit) }
    }

    proof one_higher(values, u64(value))
    if count > 0 { tally.add(u64(value), count) }
  }

  prove every limit: i128 {
    if limit >= 0 and tally.ends_before(limit) { lacks_only(tally.all(), large, values, limit) }
  } by {
    large_values_remain(values, unsorted, large, counts.size, limit)
  }

  for at, value in large {
    invariant at == large.size or tally.ends_before(large[at] + 1)
    invariant every limit: i128 {
      if limit >= 0 and tally.ends_before(limit) {
        lacks_only(tally.all(), large[at..], values, limit)
      }
    }

    prove every limit in 0..=value {
      if tally.ends_before(limit) { are_totals_below(tally.all(), values, limit) }
    } by {
      nothing_is_below(large[at..], limit)
    }

    tally.add(value, 1)
  }

  tally
}

// Adds copies of a value, which mustn't be less than any that's been added.
fn Tally.add(edit self, value: u64, count: Int) {
  claim @distinct.last() == value
  claim @all().count == (old self).all().count + count
  claim @all().escape_bits == (old self).all().escape_bits + count * escape_bit_count(value)
  claim if (old @distinct).last() == value {
    @distinct == old @distinct and @totals[..@distinct.size] == (old @totals)[..@distinct.size]
  } else {
    @distinct == old @distinct + [value] and @totals[..@distinct.size] == old @totals
  }

  before = @all()
  after = Totals {
    count: checked_size(i128(before.count) + count),
    escape_bits: checked_size(i128(count) * escape_bit_count(value) + before.escape_bits),
  }

  if @distinct.last() == value {
    @totals[@distinct.size] = after
  } else {
    @distinct.push(value)
    @totals.push(after)
  }
}

fn Tally.all(self) -> Totals { @totals[@distinct.size] }

// Returns the totals of the values that are less than the limit.
fn Tally.below(self, limit: i128) -> Totals { @totals[@distinct_below(limit)] }

fn Tally.distinct_below(self, limit: i128) -> Size {
  bound = u64.of(limit) else return @distinct.size
  @distinct.partition_point(value => value < bound)
}

// Returns how many bits a code takes for the batch.
fn Tally.total_bits(self, code: Code) -> i128 {
  proved require @describes(@batch)

  claim result == code_bits(@batch, code) by { no_more_distinct(self, code) }

  var total = i128(0)
  for at, value in @distinct {
    // The total covers every copy of the distinct values so far.
    invariant total == bits_below(@batch, code, @limit_after(at))

    proof one_more_distinct(self, code, at)
    total += i128(@totals[at + 1].count - @totals[at].count) * code.bit_count(value)
  }

  total
}
