// What a block's patches stand for.

part of golomb

// Whether each pair's position is in a list of this size.
spec fn are_within(pairs: [u64], size: Int) -> Bool {
  every pair in 0..pairs.size / 2 { pairs[2 * pair] < size }
}

// The values once each pair's amount has been added.
spec fn with_amounts(values: [u64], pairs: [u64]) -> [u64] {
  decreases pairs.size

  claim result.size == values.size

  if pairs.size < 2 { return values }
  before = with_amounts(values, pairs[..pairs.size - 2])
  at = Int(pairs[pairs.size - 2])
  value = before.get(at) else return before
  before.with_item_at(at, value +% pairs[pairs.size - 1])
}

spec fn patches_give(pairs: [u64], bases: [u64], values: [u64]) -> Bool {
  are_within(pairs, bases.size) and with_amounts(bases, pairs) == values
}

// Whether the runs are in order, aren't empty, and go among this many other values.
spec fn are_runs(pairs: [u64], size: Int) -> Bool {
  every pair in 0..pairs.size / 2 {
    pairs[2 * pair] <= size
      and 1 <= pairs[2 * pair + 1] <= max_block_size
      and (pair == 0 or pairs[2 * pair - 2] <= pairs[2 * pair])
  }
}

spec fn zeros_in(pairs: [u64]) -> Int {
  claim result >= 0

  if pairs.size < 2 { 0 } else { zeros_in(pairs[..pairs.size - 2]) + pairs[pairs.size - 1] }
}

// The values once each run has been put among them.
spec fn with_runs(values: [u64], pairs: [u64]) -> [u64] {
  decreases pairs.size

  claim result.size == values.size + zeros_in(pairs)

  if pairs.size < 2 { return values }
  at = min(Int(pairs[pairs.size - 2]), values.size)
  zeros = range_list(0, pairs[pairs.size - 1]).map(_ => u64(0))
  with_runs(values[..at], pairs[..pairs.size - 2]) + zeros + values[at..]
}

spec fn Thinned.is_thinned_from(self, values: [u64]) -> Bool {
  are_runs(@zero_runs, @rest.size) and with_runs(@rest, @zero_runs) == values
}

// Whether the outliers and the runs turn `rest` into `quotients`.
spec fn Patches.fills_in(self, rest: [u64], quotients: [u64]) -> Bool {
  opaque

  rest.size >= 1
    and are_within(@outliers, rest.size)
    and are_runs(@zero_runs, rest.size)
    and with_runs(with_amounts(rest, @outliers), @zero_runs) == quotients
}

// Whether the unit and the leftovers turn `quotients` into `values`.
spec fn scales_to(
  quotients: [u64],
  leftovers: [u64],
  values: [u64],
  is_signed: Bool,
  unit: SeriesUnit,
) -> Bool {
  opaque

  any products: List<u64> {
    are_multiples(products, quotients, is_signed, unit)
      and patches_give(leftovers, products, values)
  }
}

// Whether the bytes begin with the patches, which end at `end`.
spec fn starts_with_patches(bytes: [u8], patches: Patches, end: Int) -> Bool {
  opaque

  4 <= end <= bytes.size
    and listed_patches(patches).size <= max_proved_count
    and (bytes.be32(0) is some(size) and size == end - 4)
    and is_packed(bytes[4..end], message_digits(listed_patches(patches), :delta))
}

spec fn listed_patches(patches: Patches) -> [u64] {
  [u64(patches.outliers.size / 2), u64(patches.zero_runs.size / 2)]
    + patches.outliers
    + patches.zero_runs
    + patches.leftovers
}

spec fn Patches.byte_count(self) -> Int {
  opaque

  claim result >= 0 and (result == 0) == @is_empty()

  if @is_empty() { 0 } else { 4 + message_bits(listed_patches(self), :delta).ceil_div(8) }
}

proof fn more_runs_have_more_zeros(pairs: [u64], count: Int) {
  require pairs.size % 2 == 0, 0 <= count <= pairs.size / 2

  claim zeros_in(pairs[..2 * count]) <= zeros_in(pairs)

  if 2 * count < pairs.size { more_runs_have_more_zeros(pairs[..pairs.size - 2], count) }
}
