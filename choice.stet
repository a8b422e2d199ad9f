// Chooses how to code a block. A block's layers are described in blocks.stet, and they're chosen
// from the outside in:
//
//   1. The unit. `best_block_in_unit` divides the values by it, if there is one. If many aren't
//      multiples, it tries the steps below without the unit too.
//   2. The patches. `best_patched` takes out runs of zeros and the worst outlier, in a few ways,
//      and keeps the way whose patches and draft are smallest together.
//   3. The prediction and its code. For each of those ways, `best_draft` in drafts.stet sizes up
//      the predictions of what's left.
//   4. The bound. `best_block` writes the winning draft. Then `try_by_hand` in by_hand.stet
//      replaces it if a plain packet or message of the values would be smaller.
//
// Steps 2 and 3 compare many drafts, so they find each one's code by `rough_fit`, which is quick
// but can miss the best divisor. That's not enough for the promise that a block rivals one coded by
// hand. So step 4 uses `code_for_message`, which has the exact `fit` but only runs on a winner.
//
// Whatever is chosen, the values come back. But a change here changes the bytes of new series.

part of golomb

// If more than one value in this many has a leftover, the block is also tried without its unit.
const values_per_leftover = 64

fn best_block_in_unit(values: [u64], is_signed: Bool, unit: SeriesUnit) -> Block {
  require 1 <= values.size <= max_block_size, unit > 1

  claim result.has_values(values, is_signed, unit)
  claim rivals_coding_by_hand(result.byte_count(), values)
  claim costs_its_quotients(result.byte_count(), values, is_signed, unit)

  Divided { quotients, leftovers } = divided(values, is_signed, unit)
  if leftovers.size <= values.size / values_per_leftover {
    // Smaller numbers can make a longer packet, so this too has to rival coding the values by hand.
    var best = block_of_units(quotients, leftovers, is_signed)
    best.try_by_hand(values)
    proof if not best.is_in_units {
      prove best.has_rest(values, is_signed) and best.patches.fills_in(values, values)
      quotients_are_values(best, values, is_signed, unit)
    }

    return best
  }

  // Even in gamma, a unit only shortens a codeword by about twice its own bits.
  plain = best_block(values, is_signed)
  most_saved = min(plain.size(), values.size * u64(unit).bit_width() / 4)
  if Patches { leftovers }.size() >= most_saved { return plain }
  in_units = block_of_units(quotients, leftovers, is_signed)
  if in_units.size() < plain.size() { in_units } else { plain }
}

fn block_of_units(quotients: [u64], take leftovers: List<ValuePatch>, is_signed: Bool) -> Block {
  require 1 <= quotients.size <= max_block_size

  claim result.has_quotients(quotients, is_signed) and result.is_in_units
  claim result.patches.leftovers == leftovers
  claim if leftovers.is_empty() { is_best_size(result.byte_count(), quotients, is_signed) }

  var block = best_block(quotients, is_signed)
  (block.is_in_units, block.patches.leftovers) = (true, leftovers)
  block
}

fn best_block(values: [u64], is_signed: Bool) -> Block {
  require 1 <= values.size <= max_block_size

  claim never panics except [checked_size]
  claim terminates
  claim result.has_quotients(values, is_signed)
  claim result.patches.leftovers.is_empty() and not result.is_in_units
  claim rivals_coding_by_hand(result.byte_count(), values)

  PatchedDraft { patches, rest, draft } = best_patched(values, is_signed)
  var best = draft.block()

  // The values around the runs get the same chance as they would with no zeros among them.
  if not patches.zero_runs.is_empty() { best.try_by_hand(rest) }
  best.patches = patches
  best.try_by_hand(values)
  best
}

// Some patches, the values that they apply to, and a draft of those.
data PatchedDraft { patches: Patches, rest: List<u64>, draft: Draft }

fn PatchedDraft.size(self) -> Int { @patches.size() + @draft.size }

// Runs of at least this many zeros are always taken out. So a block's other values are coded in
// just the way that they would be without one.
const long_run = 64

// A block is also tried without its runs of each of these lengths and up. That matters where an
// outlier has broken up a longer one.
const shorter_runs = [8, 1]

fn best_patched(values: [u64], is_signed: Bool) -> PatchedDraft {
  require 1 <= values.size <= max_block_size

  claim result.has_quotients(values, is_signed)

  longest = longest_zero_run(values)
  without_long = if longest >= long_run { without_zero_runs(values, long_run) } else { none }
  var chosen = without_long else Thinned { rest: values, zero_runs: [] }
  var best = draft_without_outlier(chosen, is_signed)
  for way in take thinner_ways(values, longest, chosen.rest.size) {
    invariant best.has_quotients(values, is_signed) and chosen.is_thinned_from(values)

    // A way isn't worth drafting if its runs alone take as much as the best so far.
    if Patches { zero_runs: way.zero_runs }.size() >= best.size() { continue }
    other = draft_without_outlier(way, is_signed)
    if other.size() < best.size() { (chosen, best) = (way, other) }
  }

  // An outlier may cost a little less where it was.
  if best.patches.outliers.is_empty() { return best }
  plain = draft_with(Patches { zero_runs: chosen.zero_runs }, chosen.rest, is_signed)
  if plain.size() <= best.size() { plain } else { best }
}

// Returns the ways to take out shorter runs too, given the longest run and how many values the long
// ones leave. Each leaves fewer than the one before it, so that none is drafted twice.
inline fn thinner_ways(values: [u64], longest: Int, left_count: Size) -> List<Thinned> {
  require values.size <= max_block_size

  claim every way in result { way.is_thinned_from(values) }

  var ways = List<Thinned>()
  for shortest in shorter_runs {
    // Zeros that all stand alone are no worse than other outliers.
    if longest < max(shortest, 2) { continue }
    way = without_zero_runs(values, shortest) else continue
    count_before = ways.last()?.rest.size else left_count
    if way.rest.size < count_before { ways.push(way) }
  }

  ways
}

fn draft_without_outlier(thinned: Thinned, is_signed: Bool) -> PatchedDraft {
  claim every values: List<u64> {
    if thinned.is_thinned_from(values) { result.has_quotients(values, is_signed) }
  }

  Thinned { rest, zero_runs } = thinned
  smooth =
    without_outlier(rest, is_signed) else return draft_with(Patches { zero_runs }, rest, is_signed)
  draft_with(Patches { outliers: patches_between(smooth, rest), zero_runs }, smooth, is_signed)
}

fn draft_with(take patches: Patches, take rest: List<u64>, is_signed: Bool) -> PatchedDraft {
  require 1 <= rest.size <= max_block_size

  claim result.patches == patches and result.rest == rest
  claim result.draft.prediction.predicts(rest, is_signed)

  draft = best_draft(rest, is_signed)
  PatchedDraft { patches, rest, draft }
}

fn longest_zero_run(values: [u64]) -> Int {
  var run = 0, longest = 0
  for value in values {
    run = (run + 1) * Int(value == 0)
    longest = max(longest, run)
  }

  longest
}
