// Finds the parameter that codes a batch in the fewest bits.
//
// The escape can give the total several dips, so neither a formula on the mean nor a walk downhill
// would always find the lowest. These searches only skip what a lower bound rules out.

part of golomb

// Returns how many bits `write_all` takes for the values.
pub fn Code.total_bits(self, values: [u64]) -> Int {
  claim result == code_bits(values, self)
  claim result == @all_digits(values).size

  var total = 0
  for value in values { total += @bit_count(value) }

  total
}

// The bits that the values take in any code.
spec fn code_bits(values: [u64], code: Code) -> Int { values.sum(value => code.bit_count(value)) }

// Returns the Rice code that takes the fewest bits for the values, of those whose shift is from
// `low` to `high`. A tie goes to the smaller shift.
pub fn fit_rice(values: [u64], low: Shift = 0, high: Shift = 63) -> Code {
  require low <= high

  claim never panics
  claim terminates
  claim result is :rice(fitted) and low <= fitted <= high
  claim if result is :rice(fitted) {
    every other in low..=high {
      rice_bits(values, fitted) <= rice_bits(values, other)
        and (other >= fitted or rice_bits(values, fitted) < rice_bits(values, other))
    }
  }

  groups = groups_in_use(values)
  prove every shift in 0..64 { rice_bits(values, shift) >= values.size * (shift + 1) }

  var best = low, fewest = rice_total(groups, low)
  for shift in low + 1..high + 1 {
    invariant low <= best < shift and fewest == rice_bits(values, best)

    // No shift that's been tried beats the best so far.
    invariant every other in low..shift { fewest <= rice_bits(values, other) }

    // From here on, every value takes at least shift + 1 bits.
    if values.size * (shift + 1) >= fewest { break }
    total = rice_total(groups, shift)
    if total < fewest { (best, fewest) = (shift, total) }
  }

  :rice(best)
}

// The bits that the values take in a Rice code.
spec fn rice_bits(values: [u64], shift: Shift) -> Int {
  values.sum(value => rice_bit_count(value, shift))
}

// A group that has some of a batch's values, and the lowest value that it could have.
data Group { lowest: u64, totals: Totals }

// Leaves out the empty groups, since a search goes through the rest for every shift.
fn groups_in_use(values: [u64]) -> List<Group> {
  claim every shift in 0..64 { grouped_bits(result, shift) == rice_bits(values, shift) }

  table = totals_by_group(values)
  var groups = List<Group>()
  for index, totals in table {
    invariant every shift in 0..64 {
      grouped_bits(groups, shift) == table_bits(table[..index], shift)
    }

    if totals.count > 0 {
      groups.push(Group { lowest: lowest_in_group(index), totals })
    }
  }

  groups
}

fn rice_total(groups: [Group], shift: Shift) -> i128 {
  claim result == grouped_bits(groups, shift)

  var total = i128(0)
  for at, group in groups {
    // The total covers the groups so far.
    invariant total == grouped_bits(groups[..at], shift)
    invariant -at * (1 << 71) <= total <= at * (1 << 71)

    total += group_bits(group, shift)
  }

  total
}

fn group_bits(group: Group, shift: Shift) -> i128 {
  quotient = group.lowest >> shift
  if quotient >= escape_zeros {
    group.totals.escape_bits
  } else {
    i128(group.totals.count) * (Int(quotient) + 1 + shift)
  }
}

// Returns the Golomb code that takes the fewest bits for the values, of those whose divisor is from
// `low` to `high`. A tie goes to the smaller divisor. It's practical to search them all.
pub fn fit_golomb(values: [u64], low: Divisor = 1, high: Divisor = max_divisor) -> Code {
  require low <= high

  claim never panics except [checked_size]
  claim terminates
  claim result is :golomb(fitted) and is_best_divisor(fitted, values, low, high)

  :golomb(best_divisor(Tally(values), low, high))
}

// The bits that the values take in a Golomb code.
spec fn golomb_bits(values: [u64], divisor: Divisor) -> Int {
  values.sum(value => golomb_bit_count(value, divisor))
}

spec fn is_best_divisor(fitted: Divisor, values: [u64], low: Divisor, high: Divisor) -> Bool {
  low <= fitted <= high and every other: Divisor {
    if low <= other <= high {
      golomb_bits(values, fitted) <= golomb_bits(values, other)
        and (other >= fitted or golomb_bits(values, fitted) < golomb_bits(values, other))
    }
  }
}

// Returns the code that takes the fewest bits for the values, of all that this package has. If the
// best divisor is a power of two, it's returned as a Rice code, which is quicker.
pub fn fit(values: [u64]) -> Code {
  claim never panics except [checked_size]
  claim terminates
  claim every other: Code { code_bits(values, result) <= code_bits(values, other) } by {
    as_golomb(values, other)
  }

  claim not (result is :golomb(fitted) and fitted.is_power_of_two())
  claim if result is :golomb(fitted) { is_best_divisor(fitted, values, 1, max_divisor) }

  tally = Tally(values)
  divisor = best_divisor(tally, 1, max_divisor)
  rice = Code.rice(remainders_of(divisor).width)
  proof as_golomb(values, rice)
  proof as_golomb(values, :golomb(divisor))
  [rice, :golomb(divisor), :gamma, :delta].min_by(code => tally.total_bits(code)) else never
}

// Some divisors whose remainders have the same width. None of them takes fewer than `bound` bits.
data Span { low: Divisor, high: Divisor, bound: Int } where low <= high

// Branch and bound: splits each span that might hold a better divisor than the best so far.
fn best_divisor(tally: Tally, low: Divisor, high: Divisor) -> Divisor {
  require low <= high

  proved require tally.describes(tally.batch)

  claim terminates
  claim is_best_divisor(result, tally.batch, low, high)

  var best = span_of(tally, low, low), pending = spans_by_width(tally, low, high)

  // The most promising span goes on top, since a good early answer rules out more of the others.
  pending.sort_with((a, b) => b.is_before(a))
  while pending.pop() is some(span) {
    decreases pending.sum(each => 2 * (each.high - each.low) + 1)
    invariant best.low == best.high and best.is_sound(tally.batch, low, high)
    invariant every each in pending { each.is_sound(tally.batch, low, high) }
    invariant every divisor: Divisor {
      if low <= divisor <= high {
        best.beats(divisor, tally.batch) or is_covered(divisor, pending)
      }
    }

    if not span.is_before(best) { continue }
    if span.low == span.high {
      best = span
      continue
    }

    middle = split_point(tally, span)
    (left, right) = (span_of(tally, span.low, middle), span_of(tally, middle + 1, span.high))
    pending.extend(if left.is_before(right) { [right, left] } else { [left, right] })
  }

  best.low
}

// Returns the last divisor of a span's lower part.
//
// A larger divisor only lengthens a codeword where the first of `span_of`'s steps comes down to its
// value. Until a span has no such place, its bound can be too low to rule out a tie. So it's split
// at the middle one of them, which halving could take 60 splits to find.
fn split_point(tally: Tally, span: Span) -> Divisor {
  require span.low < span.high

  claim span.low <= result < span.high

  power = i128(1) << remainders_of(span.high).width
  middle = (tally.distinct_below(power - span.high) + tally.distinct_below(power - span.low)) / 2
  if tally.distinct.get(middle) is some(value) and span.low < power - value <= span.high {
    return u64(power - value - 1)
  }

  span.low + (span.high - span.low) / 2
}

fn Span.is_before(self, other: Span) -> Bool { (@bound, @low) < (other.bound, other.low) }

// Splits a range of divisors after each power of two.
fn spans_by_width(tally: Tally, low: Divisor, high: Divisor) -> List<Span> {
  require low <= high

  proved require tally.describes(tally.batch)

  claim every span in result { span.is_sound(tally.batch, low, high) }
  claim every divisor: Divisor {
    if low <= divisor <= high { is_covered(divisor, result) }
  }

  var spans = List<Span>(), start = low
  loop {
    invariant every divisor: Divisor {
      if low <= divisor < start { is_covered(divisor, spans) }
    }

    decreases high - start

    end = min(u64(1) << remainders_of(start).width, high)
    spans.push(span_of(tally, start, end))
    if end == high { return spans }
    start = end + 1
  }
}

// Works out a span's bound, which is exact if it has just one divisor.
//
// With divisor m, a value that isn't escaped takes `width` bits, and one more for each of the steps
// 2^width - m, 2^width, 2^width + m, 2^width + 2m… that it reaches. The bound puts each step, and
// the start of the escape, as high as any divisor in the span does. That's safe for the escape too,
// since an escaped value takes more bits than it would by reaching all 24 steps.
fn span_of(tally: Tally, low: Divisor, high: Divisor) -> Span {
  require low <= high

  proved require tally.describes(tally.batch), have_same_width(low, high)

  claim result.low == low and result.high == high and result.is_sound(tally.batch, low, high)

  width = remainders_of(high).width
  unescaped = tally.below(i128(high) * escape_zeros)
  var bound = tally.all().escape_bits - unescaped.escape_bits + unescaped.count * width
  proof bound_starts(tally, low, high)
  for index in 0..escape_zeros {
    invariant bound == partial_bound(tally.batch, low, high, index)

    step = (i128(1) << width) + i128(index - 1) * if index == 0 { low } else { high }
    reaching = unescaped.count - tally.below(step).count
    proof below_is_right(tally, tally.batch, step)
    proof below_is_right(tally, tally.batch, i128(high) * escape_zeros)
    proof bound_grows(tally.batch, low, high, index)
    if reaching == 0 { break }
    bound += reaching
  }

  prove bound == partial_bound(tally.batch, low, high, escape_zeros)
  prove every divisor: Divisor {
    if low <= divisor <= high { bound <= golomb_bits(tally.batch, divisor) }
  } by {
    bound_holds(tally.batch, low, high, divisor)
  }

  proof bound_holds(tally.batch, low, high, low)
  Span { low, high, bound }
}
