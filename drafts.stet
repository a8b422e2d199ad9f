// Chooses how to code a block. Each way is judged by what it would really take, as a packet and as
// a message. With a cruder guide, one value could tip the choice to a way that's far costlier.

part of golomb

// A way to code some values, and about how many bytes it takes. With no code, the prediction's
// errors go in a packet.
data Draft { prediction: Prediction, code: Code?, size: Int }

// Some patches, and a draft of the values that they apply to.
data Patched { patches: Patches, draft: Draft }

fn Patched.size(self) -> Int { @patches.size() + @draft.size }

fn best_patched(values: [u64], is_signed: Bool) -> Patched {
  require 1 <= values.size <= max_block_size

  plain = Patched { patches: Patches {}, draft: best_draft(values, is_signed) }
  smooth = mended(values, is_signed) else return plain
  patches = Patches { outliers: corrections_between(smooth, values) }
  other = Patched { patches, draft: best_draft(smooth, is_signed) }
  if other.size() < plain.size() { other } else { plain }
}

fn best_draft(values: [u64], is_signed: Bool) -> Draft {
  require 1 <= values.size <= max_block_size

  var candidates = [Prediction { head: [], errors: values }].list()
  for order in 0..min(max_order + 1, values.size) {
    candidates.append(predict(values, is_signed, order))
  }

  // The most promising goes first, since it rules out many of the others.
  bounds = candidates.map(least_size)
  first = bounds.find_min_by(bound => bound) else never
  var best = draft_of(candidates[first])
  for at, candidate in take candidates {
    if at == first or bounds[at] >= best.size { continue }
    draft = draft_of(candidate)
    if draft.size < best.size { best = draft }
  }

  best
}

// In a packet or a message, a number other than 0 takes more bits than it has.
simd fn least_size(prediction: Prediction) -> Int {
  1
    + head_size(prediction.head)
    + prediction.errors.sum(error => error.bit_width() + Int(error > 0)) / 8
}

fn head_size(head: [u64]) -> Int {
  if head.is_empty() { 0 } else { message_size(head, :delta) }
}

fn draft_of(take prediction: Prediction) -> Draft {
  start = 1 + head_size(prediction.head)
  if prediction.errors.all(error => error == 0) {
    return Draft { prediction, code: none, size: start }
  }

  (packet, message) = (packet_size(prediction.errors), rough_fit(prediction.errors))
  if packet <= message.size {
    return Draft { prediction, code: none, size: start + packet }
  }

  Draft { prediction, code: message.code, size: start + message.size }
}

fn Draft.block(self) -> Block {
  Prediction { head, errors } = @prediction
  stored: Head = if head.is_empty() { [] } else { encode_head(head) }
  code = @code else return adaptive_block(stored, errors)
  Block { head: stored, is_adaptive: false, body: encode(errors, code) }
}
