// Turns a block's values into their numbers of units, and back. If they're signed, both are mapped
// by `zigzag`.

part of golomb

// Returns none if any value isn't a whole number of units.
fn divided(values: [u64], is_signed: Bool, unit: SeriesUnit) -> List<u64>? {
  claim if result is some(found) { are_multiples(values, found, is_signed, unit) }
  claim every expected: List<u64> {
    if are_multiples(values, expected, is_signed, unit) { result == expected }
  }

  var quotients = List<u64>()
  for at, value in values {
    invariant are_multiples(values[..at], quotients, is_signed, unit)

    quotient = if is_signed { zigzag(unzigzag(value) / unit) } else { value / u64(unit) }
    if product_of(quotient, is_signed, unit) != value { return none }
    quotients.push(quotient)
  }

  quotients
}

// Undoes `divided`. Only damage can give a product that doesn't fit.
fn multiplied(quotients: [u64], is_signed: Bool, unit: SeriesUnit) -> List<u64> fails Damaged {
  claim if succeeds { result.size == quotients.size }
  claim every values: List<u64> {
    if are_multiples(values, quotients, is_signed, unit) { succeeds and result == values }
  }

  quotients.map(quotient => product_of(quotient, is_signed, unit) else fail Damaged.too_large)
}

fn product_of(quotient: u64, is_signed: Bool, unit: SeriesUnit) -> u64? {
  claim every value: u64 {
    (result == value) == is_multiple(value, quotient, is_signed, unit)
  }

  if is_signed { return zigzag(try unzigzag(quotient).checked_mul(unit)) }
  quotient.checked_mul(u64(unit))
}
