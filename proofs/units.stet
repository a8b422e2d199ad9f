// What it means for values to be numbers of units.

part of golomb

// Whether each value is exactly its quotient times the unit.
spec fn are_multiples(values: [u64], quotients: [u64], is_signed: Bool, unit: SeriesUnit) -> Bool {
  values.size == quotients.size
    and every at in 0..values.size { is_multiple(values[at], quotients[at], is_signed, unit) }
}

spec fn is_multiple(value: u64, quotient: u64, is_signed: Bool, unit: SeriesUnit) -> Bool {
  if is_signed { unzigzag(value) == unzigzag(quotient) * unit } else { value == quotient * unit }
}
