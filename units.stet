// Turns a block's values into their numbers of units, and back. If they're signed, both are mapped
// by `zigzag`.

part of golomb

// Each value's whole number of units, and a patch for each value that has something left over.
data Divided { quotients: List<u64>, leftovers: List<ValuePatch> }

fn divided(values: [u64], is_signed: Bool, unit: SeriesUnit) -> Divided {
  claim result.quotients.size == values.size
  claim scales_to(result.quotients, result.leftovers, values, is_signed, unit)
  claim every expected: List<u64> {
    if are_multiples(values, expected, is_signed, unit) {
      result.quotients == expected and result.leftovers.is_empty()
    }
  }

  quotients =
    values.map(value => if is_signed { zigzag(unzigzag(value) / unit) } else { value / u64(unit) })
  products = quotients.map(quotient => product_of(quotient, is_signed, unit) else never)
  prove are_multiples(products, quotients, is_signed, unit)
  Divided { quotients, leftovers: patches_between(products, values) }
}

// Undoes `divided`. Only damage can give a product that doesn't fit.
simd fn multiplied(take numbers: Divided, is_signed: Bool, unit: SeriesUnit) -> List<u64>
    fails Damaged {
  claim if succeeds { result.size == numbers.quotients.size }
  claim every values: List<u64> {
    if scales_to(numbers.quotients, numbers.leftovers, values, is_signed, unit) {
      succeeds and result == values
    }
  }

  Divided { quotients, leftovers } = take numbers
  products = if unit == 1 {
    quotients
  } else {
    quotients.map(quotient => product_of(quotient, is_signed, unit) else fail Damaged.too_large)
  }

  prove every expected: List<u64> {
    if are_multiples(expected, (old numbers).quotients, is_signed, unit) { products == expected }
  }

  patched(products, leftovers)
}

fn product_of(quotient: u64, is_signed: Bool, unit: SeriesUnit) -> u64? {
  claim every value: u64 {
    (result == value) == is_multiple(value, quotient, is_signed, unit)
  }

  if is_signed { return zigzag(try unzigzag(quotient).checked_mul(unit)) }
  quotient.checked_mul(u64(unit))
}
