// Chooses how to code a block. Each way is judged by what it would really take, as a packet and as
// a message. With a cruder guide, one value could tip the choice to a way that's far costlier.

part of golomb

// A way to code some values, and about how many bytes it takes. With no code, the prediction's
// errors go in a packet.
data Draft { prediction: Prediction, code: Code?, size: Int }

// Some patches, the values that they apply to, and a draft of those.
data Patched { patches: Patches, rest: List<u64>, draft: Draft }

fn Patched.size(self) -> Int { @patches.size() + @draft.size }

// A block is tried without its runs of zeros that are at least as long as each of these. The short
// ones matter where an outlier has broken up a longer run.
const shortest_runs = [64, 8, 1]

fn best_patched(values: [u64], is_signed: Bool) -> Patched {
  require 1 <= values.size <= max_block_size

  var best = patch_outlier(values, is_signed), unmended = copy values, last_size = values.size
  longest = longest_zero_run(values)
  for shortest in shortest_runs {
    // Zeros that all stand alone are no worse than other outliers.
    if longest < max(shortest, 2) { continue }
    Thinned { rest, zero_runs } = without_zero_runs(values, shortest)
    is_new = 1 <= rest.size < last_size
    last_size = rest.size
    if not is_new or Patches { zero_runs }.size() >= best.size() { continue }
    var other = patch_outlier(rest, is_signed)
    other.patches.zero_runs = zero_runs
    if other.size() < best.size() { (best, unmended) = (other, rest) }
  }

  // An outlier may cost a little less where it was.
  if best.patches.outliers.is_empty() { return best }
  plain = patched(Patches { zero_runs: best.patches.zero_runs }, unmended, is_signed)
  if plain.size() <= best.size() { plain } else { best }
}

fn patch_outlier(values: [u64], is_signed: Bool) -> Patched {
  require 1 <= values.size <= max_block_size

  rest = mended(values, is_signed) else return patched(Patches {}, values, is_signed)
  patched(Patches { outliers: corrections_between(rest, values) }, rest, is_signed)
}

fn patched(take patches: Patches, take rest: List<u64>, is_signed: Bool) -> Patched {
  require 1 <= rest.size <= max_block_size

  draft = best_draft(rest, is_signed)
  Patched { patches, rest, draft }
}

fn longest_zero_run(values: [u64]) -> Int {
  var run = 0, longest = 0
  for value in values {
    run = (run + 1) * Int(value == 0)
    longest = max(longest, run)
  }

  longest
}

fn best_draft(values: [u64], is_signed: Bool) -> Draft {
  require 1 <= values.size <= max_block_size

  var candidates = [Prediction { head: [], errors: values }].list()
  for order in 0..min(max_order + 1, values.size) {
    candidates.append(predict(values, is_signed, order))
  }

  // The most promising goes first, since it rules out many of the others.
  bounds = candidates.map(least_size)
  first = bounds.find_min_by(bound => bound) else never
  var best = draft_of(candidates[first])
  for at, candidate in take candidates {
    if at == first or bounds[at] >= best.size { continue }
    draft = draft_of(candidate)
    if draft.size < best.size { best = draft }
  }

  best
}

// In a packet or a message, a number other than 0 takes more bits than it has.
simd fn least_size(prediction: Prediction) -> Int {
  1
    + head_size(prediction.head)
    + prediction.errors.sum(error => error.bit_width() + Int(error > 0)) / 8
}

fn head_size(head: [u64]) -> Int {
  if head.is_empty() { 0 } else { message_size(head, :delta) }
}

fn draft_of(take prediction: Prediction) -> Draft {
  start = 1 + head_size(prediction.head)
  if prediction.errors.all(error => error == 0) {
    return Draft { prediction, code: none, size: start }
  }

  (packet, message) = (packet_size(prediction.errors), rough_fit(prediction.errors))
  if packet <= message.size {
    return Draft { prediction, code: none, size: start + packet }
  }

  Draft { prediction, code: message.code, size: start + message.size }
}

fn Draft.block(self) -> Block {
  Prediction { head, errors } = @prediction
  stored: Head = if head.is_empty() { [] } else { encode_head(head) }
  code = @code else return adaptive_block(stored, errors)
  Block { head: stored, is_adaptive: false, body: encode(errors, code) }
}
