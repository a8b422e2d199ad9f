// A batch's distinct values in order, with running totals. The search for a divisor asks about it
// many times, and each answer takes one binary search, however long the batch is.

part of golomb

// Values under this limit are counted in a table that fits in the cache, and the rest are sorted.
const max_table_size = 1 << 16

// The number of values in some part of a batch, and the bits they'd take if all were escaped.
data Totals { count: Size, escape_bits: Size }

// `totals[i]` covers the values below `distinct[i]`, and the last covers them all.
type Tally { distinct: List<u64>, totals: List<Totals> } where totals.size == distinct.size + 1

fn Tally.new(values: [u64]) -> Tally {
  var counts = List.filled(min(values.size, max_table_size), 0), large = List<u64>()
  for value in values {
    if value < u64(counts.size) { counts[Int(value)] += 1 } else { large.push(value) }
  }

  large.sort()
  var tally = Tally { distinct: [], totals: [Totals { count: 0, escape_bits: 0 }] }
  for value, count in counts {
    if count > 0 { tally.add(u64(value), count) }
  }

  for value in large { tally.add(value, 1) }
  tally
}

// Adds copies of a value, which mustn't be less than any that's been added.
fn Tally.add(edit self, value: u64, count: Int) {
  before = @all()
  after = Totals {
    count: to_total(i128(before.count) + count),
    escape_bits: to_total(i128(count) * escape_bit_count(value) + before.escape_bits),
  }

  if @distinct.last() == value {
    @totals[@distinct.size] = after
  } else {
    @distinct.push(value)
    @totals.push(after)
  }
}

fn to_total(sum: i128) -> Size { Size.of(sum) else panic("a batch has at most 2^48 values") }

fn Tally.all(self) -> Totals { @totals[@distinct.size] }

// Returns the totals of the values that are less than the limit.
fn Tally.below(self, limit: i128) -> Totals {
  bound = u64.of(limit) else return @all()
  @totals[@distinct.partition_point(value => value < bound)]
}

// Returns how many bits a code takes for the batch.
fn Tally.total_bits(self, code: Code) -> i128 {
  var total = i128(0)
  for at, value in @distinct {
    total += i128(@totals[at + 1].count - @totals[at].count) * code.bit_count(value)
  }

  total
}
