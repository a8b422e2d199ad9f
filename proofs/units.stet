// What it means for values to be numbers of units.

part of golomb

// Whether each value is exactly its quotient times the unit.
spec fn are_multiples(values: [u64], quotients: [u64], is_signed: Bool, unit: SeriesUnit) -> Bool {
  values.size == quotients.size
    and every at in 0..values.size { is_multiple(values[at], quotients[at], is_signed, unit) }
}

spec fn is_multiple(value: u64, quotient: u64, is_signed: Bool, unit: SeriesUnit) -> Bool {
  if is_signed { unzigzag(value) == unzigzag(quotient) * unit } else { value == quotient * unit }
}

// Whether a block of this size is no larger than the best block of its numbers of units, if it has
// them. With a unit of 1, it's just that size.
spec fn costs_its_quotients(size: Int, values: [u64], is_signed: Bool, unit: SeriesUnit) -> Bool {
  opaque

  if unit == 1 { return is_best_size(size, values, is_signed) }
  every quotients: List<u64> {
    if are_multiples(values, quotients, is_signed, unit) {
      any best: Int { is_best_size(best, quotients, is_signed) and size <= best }
    }
  }
}

// Whether this is the size of the values' block, when there's no unit.
spec fn is_best_size(size: Int, values: [u64], is_signed: Bool) -> Bool {
  opaque

  1 <= values.size <= max_block_size
    and best_block(values, is_signed) returns _
    and size == best_block(values, is_signed).byte_count()
}

proof fn multiples_take_no_more(
  bytes: [u8],
  plain: [u8],
  values: [u64],
  quotients: [u64],
  is_signed: Bool,
  block_size: BlockSize,
  unit: SeriesUnit,
) {
  require is_series_of(bytes, values, is_signed, block_size, unit)
  require is_series_of(plain, quotients, is_signed, block_size, 1)
  require are_multiples(values, quotients, is_signed, unit)

  claim bytes.size <= plain.size + 8

  block_count = values.size.ceil_div(block_size)
  (end, plain_end) = (header_size(unit) + 6 * block_count, 11 + 6 * block_count)
  (index, plain_index) = (bytes[header_size(unit)..end], plain[11..plain_end])
  prove every number in 0..block_count {
    listed_size(index, number) <= listed_size(plain_index, number)
  } by {
    (share, plain_share) =
      (share_of(values, block_size, number), share_of(quotients, block_size, number))
    multiples_cost_no_more(
      listed_size(index, number),
      listed_size(plain_index, number),
      share,
      plain_share,
      is_signed,
      unit,
    )
  }

  smaller_blocks_end_sooner(index, plain_index, block_count)
}

proof fn multiples_cost_no_more(
  size: Int,
  plain_size: Int,
  values: [u64],
  quotients: [u64],
  is_signed: Bool,
  unit: SeriesUnit,
) {
  require costs_its_quotients(size, values, is_signed, unit)
  require costs_its_quotients(plain_size, quotients, is_signed, 1)
  require are_multiples(values, quotients, is_signed, unit)

  claim size <= plain_size

  prove if unit == 1 { values == quotients }
}

spec fn listed_size(index: [u8], number: Int) -> Int {
  listed_start(index, number + 1) - listed_start(index, number)
}

proof fn smaller_blocks_end_sooner(index: [u8], other: [u8], count: Int) {
  require count >= 0,
    every number in 0..count { listed_size(index, number) <= listed_size(other, number) }

  claim listed_start(index, count) <= listed_start(other, count)

  if count > 0 { smaller_blocks_end_sooner(index, other, count - 1) }
}
