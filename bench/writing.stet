// Times writing a million values of many kinds as a series, and fails if one takes a second. Each
// time is the best of several, since the machine may be busy.
import golomb { Series }

data TooSlow { what: Text }

TooSlow is Shown {
  fn text(self) -> Text { "too slow: {@what}" }
}

const rounds = 3

// Each round leaves out another value, or the compiler could reuse the first answer.
const count = 1_000_000 + rounds - 1

fn check(name: Str, values: [u64], unit: Int = 1, block_sizes: [Int] = [1024, 65_536]) {
  for block_size in block_sizes {
    var best = 24h
    for round in 0..rounds {
      start = Clock.monotonic()
      bytes = golomb.encode_series(values[round..], block_size, unit)
      best = min(best, Clock.monotonic() - start)
      if Series.open(bytes).all() != values[round..] { panic("the values didn't come back") }
    }

    report = "{name}, with a unit of {unit}, in blocks of {block_size}: {best.ms()} ms"
    Console.print(report)
    if best >= 1s { fail TooSlow { what: report } }
  }
}

fn interleaved_ramps(at: Int) -> u64 {
  step = at / 2 % 1024
  u64(if at % 2 == 0 { step } else { 1024 - step }) << 32
}

fn bit_reversed(at: Int) -> u64 {
  var reversed = u64(0)
  for bit in 0..20 { reversed |= u64((at >> bit) & 1) << (63 - bit) }
  reversed
}

fn main() {
  check("interleaved ramps", List.filled_by(count, interleaved_ramps))
  check("bit-reversed numbers", List.filled_by(count, bit_reversed), 1 << 32)
  check("bit-reversed numbers of 56 bits", List.filled_by(count, at => bit_reversed(at) >> 8), 2)
}
