// Bit-level codes for streams of mostly small integers.

pub module

part codes

// No input, however damaged, may crash a decoder.
must not panic

import cursor/bits

// Why some bytes couldn't be decoded. There's no checksum, so a flipped bit may also just give
// wrong values.
pub type Damaged = truncated | too_large

Damaged is Shown {
  fn text(self) -> Text {
    match self {
      :truncated => "the data ends before its last value"
      :too_large => "the data holds a number that's out of range"
    }
  }
}
