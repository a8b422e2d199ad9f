// Finds the parameter that codes a batch in the fewest bits.
//
// The escape can give the total several dips, so neither a formula on the mean nor a walk downhill
// would always find the lowest. These searches only skip what a lower bound rules out.

part of golomb

// Returns how many bits `write_all` takes for the values.
pub fn Code.total_bits(self, values: [u64]) -> Int {
  tested claim result == values.sum(value => @bit_count(value))

  var total = 0
  for value in values { total += @bit_count(value) }
  total
}

// Returns the Rice code that takes the fewest bits for the values, of those whose shift is from
// `low` to `high`. A tie goes to the smaller shift.
pub fn fit_rice(values: [u64], low: Shift = 0, high: Shift = 63) -> Code {
  require low <= high

  var best = low, fewest = Code.rice(low).total_bits(values)
  for shift in low + 1..high + 1 {
    // From here on, every value takes at least shift + 1 bits.
    if values.size * (shift + 1) >= fewest { break }
    total = Code.rice(shift).total_bits(values)
    if total < fewest { (best, fewest) = (shift, total) }
  }

  :rice(best)
}
