// What a block's patches stand for.

part of golomb

// Whether each patch's position is in a list of this size.
spec fn are_within(patches: [ValuePatch], size: Int) -> Bool {
  every patch in patches { patch.position < size }
}

// The values once each patch's amount has been added.
spec fn with_amounts(values: [u64], patches: [ValuePatch]) -> [u64] {
  decreases patches.size

  claim result.size == values.size

  last = patches.last() else return values
  before = with_amounts(values, patches[..patches.size - 1])
  at = Int(last.position)
  value = before.get(at) else return before
  before.with_item_at(at, value +% last.amount)
}

spec fn patches_give(patches: [ValuePatch], bases: [u64], values: [u64]) -> Bool {
  are_within(patches, bases.size) and with_amounts(bases, patches) == values
}

// Whether the runs are in order, aren't empty, and go among this many other values.
spec fn are_runs(runs: [ZeroRun], size: Int) -> Bool {
  every at, run in runs {
    run.values_before <= size
      and 1 <= run.length <= max_block_size
      and (at == 0 or runs[at - 1].values_before <= run.values_before)
  }
}

spec fn zeros_in(runs: [ZeroRun]) -> Int {
  claim result >= 0

  last = runs.last() else return 0
  zeros_in(runs[..runs.size - 1]) + last.length
}

// The values once each run has been put among them.
spec fn with_runs(values: [u64], runs: [ZeroRun]) -> [u64] {
  decreases runs.size

  claim result.size == values.size + zeros_in(runs)

  last = runs.last() else return values
  at = min(Int(last.values_before), values.size)
  zeros = range_list(0, last.length).map(_ => u64(0))
  with_runs(values[..at], runs[..runs.size - 1]) + zeros + values[at..]
}

spec fn Thinned.is_thinned_from(self, values: [u64]) -> Bool {
  are_runs(@zero_runs, @rest.size) and with_runs(@rest, @zero_runs) == values
}

// Whether the outliers and the runs turn `rest` into `quotients`.
spec fn Patches.fills_in(self, rest: [u64], quotients: [u64]) -> Bool {
  opaque

  rest.size >= 1
    and are_within(@outliers, rest.size)
    and are_runs(@zero_runs, rest.size)
    and with_runs(with_amounts(rest, @outliers), @zero_runs) == quotients
}

// Whether the unit and the leftovers turn `quotients` into `values`.
spec fn scales_to(
  quotients: [u64],
  leftovers: [ValuePatch],
  values: [u64],
  is_signed: Bool,
  unit: SeriesUnit,
) -> Bool {
  opaque

  any products: List<u64> {
    are_multiples(products, quotients, is_signed, unit)
      and patches_give(leftovers, products, values)
  }
}

// Whether the bytes begin with the patches, which end at `end`.
spec fn starts_with_patches(bytes: [u8], patches: Patches, end: Int) -> Bool {
  opaque

  4 <= end <= bytes.size
    and listed_patches(patches).size <= max_proved_count
    and (bytes.be32(0) is some(size) and size == end - 4)
    and is_packed(bytes[4..end], message_digits(listed_patches(patches), :delta))
}

spec fn listed_patches(patches: Patches) -> [u64] {
  [u64(patches.outliers.size), u64(patches.zero_runs.size)]
    + listed_value_patches(patches.outliers)
    + listed_runs(patches.zero_runs)
    + listed_value_patches(patches.leftovers)
}

spec fn listed_value_patches(patches: [ValuePatch]) -> [u64] {
  claim result.size == 2 * patches.size
  claim every at, patch in patches {
    result[2 * at] == patch.position and result[2 * at + 1] == patch.amount
  }

  last = patches.last() else return []
  listed_value_patches(patches[..patches.size - 1]) + [last.position, last.amount]
}

spec fn listed_runs(runs: [ZeroRun]) -> [u64] {
  claim result.size == 2 * runs.size
  claim every at, run in runs {
    result[2 * at] == run.values_before and result[2 * at + 1] == run.length
  }

  last = runs.last() else return []
  listed_runs(runs[..runs.size - 1]) + [last.values_before, last.length]
}

spec fn Patches.byte_count(self) -> Int {
  opaque

  claim result >= 0 and (result == 0) == @is_empty()

  if @is_empty() { 0 } else { 4 + message_bits(listed_patches(self), :delta).ceil_div(8) }
}
