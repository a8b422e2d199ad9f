// Chooses a block's prediction and its code, as step 3 in choice.stet. Each is judged by what it
// would really take, as a packet and as a message. With a cruder guide, one value could tip the
// choice to a way that's far costlier.

part of golomb

// A way to code some values, and about how many bytes it takes. With no code, the prediction's
// errors go in a packet.
data Draft { prediction: Prediction, code: Code?, size: Size }

fn best_draft(values: [u64], is_signed: Bool) -> Draft {
  require 1 <= values.size <= max_block_size

  claim never panics except [checked_size]
  claim terminates
  claim result.prediction.predicts(values, is_signed)

  var predictions: List<Prediction> = [Prediction { head: [], errors: values }]
  for order in 0..min(max_order + 1, values.size) {
    invariant every prediction in predictions { prediction.predicts(values, is_signed) }

    predictions.append(predict(values, is_signed, order))
  }

  // Of several that are alike, the earliest is kept, so that one value can't change which it is.
  outlines = predictions.map(outline_of)
  var kept = List.filled_by(outlines.size, at => at)
  kept.retain(at => not outlines[..at].any(earlier => earlier.is_like(outlines[at], values.size)))

  // The most promising goes first, since it rules out many of the others.
  var first = 0
  for at in kept {
    if outlines[at].least_size < outlines[first].least_size { first = at }
  }

  var best = draft_of(predictions[first])
  for at in kept {
    // Whichever is chosen gives the values back.
    invariant best.prediction.predicts(values, is_signed)

    if at == first or outlines[at].least_size >= best.size { continue }
    draft = draft_of(predictions[at])
    if draft.size < best.size { best = draft }
  }

  best
}

// What's quick to tell about a prediction.
data Outline { head_count: Size, level: Int, least_size: Size }

simd fn outline_of(prediction: Prediction) -> Outline {
  Prediction { head, errors } = prediction

  // In a packet or a message, a number other than 0 takes more bits than it has.
  least_bits = errors.sum(error => error.bit_width() + Int(error > 0))
  Outline {
    head_count: head.size,
    level: unzigzag(head.last() else 0),
    least_size: 1 + head_size(head) + least_bits / 8,
  }
}

// A gap between two levels is lost among errors that take this many more bits than it has, since
// they're then about 8 times as large. This limit and the next two trade time against size.
const gap_margin_bits = 4

// A gap counts as at least this wide, so that errors of under 12 bits always get a closer look.
// Among small errors, even a gap of 1 can make or break runs of zeros.
const min_gap_bits = 8

// Two least sizes agree if they're within a byte for this many values, or 1/16 of a bit for each.
// If they don't, one level may lie on a cluster of the values, however small the gap is.
const values_per_byte_apart = 128

// Whether two predictions differ only in their levels, and by too little to be worth drafting both.
// `count` is the number of values.
fn Outline.is_like(self, other: Outline, count: BlockSize) -> Bool {
  gap = zigzag(@level -% other.level)
  @head_count == other.head_count
    and max(gap.bit_width(), min_gap_bits) + gap_margin_bits <= 8 * @least_size / count
    and (@least_size - other.least_size).abs() <= count / values_per_byte_apart
}

fn head_size(head: [u64]) -> Size {
  if head.is_empty() { 0 } else { message_size(head, :delta) }
}

fn draft_of(take prediction: Prediction) -> Draft {
  claim result.prediction == prediction

  start = i128(1) + head_size(prediction.head)
  if prediction.errors.all(error => error == 0) {
    return Draft { prediction, code: none, size: checked_size(start) }
  }

  (packet, message) = (packet_size(prediction.errors), rough_fit(prediction.errors))
  if packet <= message.size {
    return Draft { prediction, code: none, size: checked_size(start + packet) }
  }

  Draft { prediction, code: message.code, size: checked_size(start + message.size) }
}

fn Draft.block(self) -> Block {
  claim result.is_plain()
  claim every values: List<u64> {
    every is_signed: Bool {
      if @prediction.predicts(values, is_signed) { result.has_rest(values, is_signed) }
    }
  }

  Prediction { head, errors } = @prediction
  stored: Head = if head.is_empty() { [] } else { encode_head(head) }
  code = @code else return adaptive_block(stored, errors)
  Block { head: stored, is_adaptive: false, body: encode(errors, code) }
}
