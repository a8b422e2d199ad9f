// Turns a block's values into their numbers of units, and back. If they're signed, both are mapped
// by `zigzag`.

part of golomb

// Each value's whole number of units, and the corrections for those that have something left over.
data Divided { quotients: List<u64>, remainders: List<u64> }

fn divided(values: [u64], is_signed: Bool, unit: SeriesUnit) -> Divided {
  quotients =
    values.map(value => if is_signed { zigzag(unzigzag(value) / unit) } else { value / u64(unit) })
  products = quotients.map(quotient => product_of(quotient, is_signed, unit) else never)
  Divided { quotients, remainders: corrections_between(products, values) }
}

// Only damage can give a product that doesn't fit.
fn multiplied(quotients: [u64], is_signed: Bool, unit: SeriesUnit) -> List<u64> fails Damaged {
  claim if succeeds { result.size == quotients.size }
  claim every values: List<u64> {
    if are_multiples(values, quotients, is_signed, unit) { succeeds and result == values }
  }

  quotients.map(quotient => product_of(quotient, is_signed, unit) else fail Damaged.too_large)
}

fn product_of(quotient: u64, is_signed: Bool, unit: SeriesUnit) -> u64? {
  claim every value: u64 {
    (result == value) == is_multiple(value, quotient, is_signed, unit)
  }

  if is_signed { return zigzag(try unzigzag(quotient).checked_mul(unit)) }
  quotient.checked_mul(u64(unit))
}
