// The lemmas which show that the search for a divisor never skips a better one.

part of golomb

spec fn have_same_width(low: Divisor, high: Divisor) -> Bool {
  remainders_of(low).width == remainders_of(high).width
}

// Whether the span is within the range, and its bound is true, and exact for a single divisor.
spec fn Span.is_sound(self, values: [u64], low: Divisor, high: Divisor) -> Bool {
  low <= @low
    and @high <= high
    and have_same_width(@low, @high)
    and (@low < @high or @bound == golomb_bits(values, @low))
    and every divisor: Divisor {
      if @low <= divisor <= @high { @bound <= golomb_bits(values, divisor) }
    }
}

spec fn Span.beats(self, divisor: Divisor, values: [u64]) -> Bool {
  @bound < golomb_bits(values, divisor)
    or @bound == golomb_bits(values, divisor) and @low <= divisor
}

spec fn is_covered(divisor: Divisor, spans: [Span]) -> Bool {
  any span in spans { span.low <= divisor <= span.high }
}

spec fn step_at(low: Divisor, high: Divisor, index: Int) -> Int {
  power = 1 << remainders_of(high).width
  if index == 0 { power - Int(low) } else { power + (index - 1) * Int(high) }
}

// How many of a span's steps a value reaches.
spec fn steps_reached(value: u64, low: Divisor, high: Divisor) -> Int {
  claim result >= 0

  power = 1 << remainders_of(high).width
  if value < power - low { 0 } else if value < power { 1 } else { 2 + (value - power) / high }
}

// A value's share of the bound, when only the first few steps have been counted.
spec fn share_of_bound(value: u64, low: Divisor, high: Divisor, steps: Int) -> Int {
  if value >= high * escape_zeros { return escape_bit_count(value) }
  remainders_of(high).width + min(steps, steps_reached(value, low, high))
}

spec fn partial_bound(values: [u64], low: Divisor, high: Divisor, steps: Int) -> Int {
  values.sum(value => share_of_bound(value, low, high, steps))
}

proof fn bound_starts(tally: Tally, low: Divisor, high: Divisor) {
  require tally.describes(tally.batch)

  spec unescaped = tally.below(i128(high) * escape_zeros)

  claim partial_bound(tally.batch, low, high, 0)
    == tally.all().escape_bits - unescaped.escape_bits + unescaped.count * remainders_of(high).width

  below_is_right(tally, tally.batch, i128(high) * escape_zeros)
  bound_of_no_steps(tally.batch, low, high)
}

proof fn bound_of_no_steps(values: [u64], low: Divisor, high: Divisor) {
  spec escape = high * escape_zeros

  claim partial_bound(values, low, high, 0)
    == escape_bits_below(values, 1 << 64)
      - escape_bits_below(values, escape)
      + count_below(values, escape) * remainders_of(high).width

  if values.size > 0 { bound_of_no_steps(values[..values.size - 1], low, high) }
}

proof fn bound_grows(values: [u64], low: Divisor, high: Divisor, index: Int) {
  require low <= high, 0 <= index < escape_zeros

  spec reaching =
    count_below(values, high * escape_zeros) - count_below(values, step_at(low, high, index))
  spec so_far = partial_bound(values, low, high, index)

  claim reaching >= 0 and partial_bound(values, low, high, index + 1) == so_far + reaching
  claim if reaching == 0 { partial_bound(values, low, high, escape_zeros) == so_far }

  if values.last() is some(last) {
    bound_grows(values[..values.size - 1], low, high, index)
    reaches_step(last, low, high, index)
  }
}

proof fn reaches_step(value: u64, low: Divisor, high: Divisor, index: Int) {
  require low <= high, 0 <= index < escape_zeros

  claim 0 <= step_at(low, high, index) < high * escape_zeros
  claim (value >= step_at(low, high, index)) == (steps_reached(value, low, high) > index)
}

proof fn bound_holds(values: [u64], low: Divisor, high: Divisor, divisor: Divisor) {
  require have_same_width(low, high), low <= divisor <= high

  claim partial_bound(values, low, high, escape_zeros) <= golomb_bits(values, divisor)
  claim low < high or partial_bound(values, low, high, escape_zeros) == golomb_bits(values, divisor)

  if values.last() is some(last) {
    bound_holds(values[..values.size - 1], low, high, divisor)
    share_holds(last, low, high, divisor)
  }
}

proof fn share_holds(value: u64, low: Divisor, high: Divisor, divisor: Divisor) {
  require have_same_width(low, high), low <= divisor <= high

  claim share_of_bound(value, low, high, escape_zeros) <= golomb_bit_count(value, divisor)
  claim low < high
    or share_of_bound(value, low, high, escape_zeros) == golomb_bit_count(value, divisor)

  if value < divisor * escape_zeros {
    length_is_steps(value, divisor)
    prove steps_reached(value, low, high) <= steps_reached(value, divisor, divisor)
  }
}

proof fn length_is_steps(value: u64, divisor: Divisor) {
  require value / divisor < escape_zeros

  spec is_long = value % divisor >= remainders_of(divisor).short_count

  claim steps_reached(value, divisor, divisor) == value / divisor + Int(is_long)
}
