// Bit-level codes for streams of mostly small integers.
//
//     message = golomb.encode(gaps, golomb.fit(gaps))
//     decoded = golomb.decode(message)
//
// `fit`, `fit_rice` and `fit_golomb` choose a Code for a batch. `encode_adaptive` follows values
// that drift, and counts runs of zeros. Encoder and Decoder do that for a stream, in several
// contexts. To put codewords in a format of your own, use `Code.write` and `Code.read`.
//
// `encode_series` stores any values in blocks, and a Series reads them from any position.

pub module

part adaptive, adaptive_batch, blocks, by_hand, choice, codes, drafts, estimates, fitting, format
part groups, lengths, messages, outliers, patches, prediction, quick, round_trips, series, tally
part tracking, units
part proofs/blocks, proofs/decoder, proofs/digits, proofs/encoder, proofs/fitting, proofs/messages
part proofs/packets, proofs/parsing, proofs/patches, proofs/prediction, proofs/quick, proofs/reader
part proofs/runs, proofs/series, proofs/spans, proofs/tally, proofs/units, proofs/writer

must only panic explicitly

import sorted
import system
import cursor/bits

// Why some bytes couldn't be decoded. There's no checksum, so a flipped bit may also just give
// wrong values.
pub type Damaged = truncated | too_large | trailing_bits | unread_values

Damaged is Shown {
  fn text(self) -> Text {
    match self {
      :truncated => "the data ends before its last value"
      :too_large => "the data holds a number that's out of range"
      :trailing_bits => "the data goes on after its last value"
      :unread_values => "the previous packet has values that weren't read"
    }
  }
}

// A packet or a series says that it has `count` values, which is more than the caller allowed.
pub data TooManyValues { count: Size, max_values: Size }

TooManyValues is Shown {
  fn text(self) -> Text { "there are {@count} values, and max_values is {@max_values}" }
}

// Maps 0, -1, 1, -2, 2… to 0, 1, 2, 3, 4…, so that a small error of either sign has a short code.
pub fn zigzag(signed: Int) -> u64 {
  claim result == if signed >= 0 { 2 * signed } else { -2 * signed - 1 }
  claim unzigzag(result) == signed

  (u64.wrap(signed) <<% 1) ^ u64.wrap(signed >> 63)
}

// Undoes `zigzag`.
pub fn unzigzag(value: u64) -> Int { Int(value >> 1) ^ -Int(value & 1) }

// Narrows a count of values, of bits or of bytes, or panics if it doesn't fit. Even at 129 bits for
// each value, that would take a larger batch than any memory holds.
fn checked_size(count: i128) -> Size {
  Size.of(count) else panic("a batch has at most 2^48 values")
}
