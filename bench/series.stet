// Checks the two promises about a series' speed: that a million values are written in under a
// second, and that a read takes no longer in a long series. Slow work is tried again, since the
// machine may be busy.
import golomb { Series }
import random

data TooSlow { what: Text }

TooSlow is Shown {
  fn text(self) -> Text { "too slow: {@what}" }
}

const rounds = 3

// Each round leaves out another value, or the compiler could reuse the first answer.
const count = 1_000_000 + rounds - 1

fn check(name: Str, values: [u64], unit: Int = 1, block_sizes: [Int] = [1024, 65_536]) {
  for block_size in block_sizes {
    var best = 24h
    for round in 0..rounds {
      start = Clock.monotonic()
      bytes = golomb.encode_series(values[round..], block_size, unit)
      best = min(best, Clock.monotonic() - start)
      if Series.open(bytes).all() != values[round..] { panic("the values didn't come back") }
      if best < 1s { break }
    }

    report = "{name}, with a unit of {unit}, in blocks of {block_size}: {best.ms()} ms"
    Console.print(report)
    if best >= 1s { fail TooSlow { what: report } }
  }
}

// One rises as the other falls.
fn interleaved_ramps(steps: Int, spacing: u64) -> List<u64> {
  List.filled_by(count, at => {
    step = at / 2 % steps
    u64(if at % 2 == 0 { step } else { steps - step }) * spacing
  })
}

fn bit_reversed(at: Int) -> u64 {
  var reversed = u64(0)
  for bit in 0..20 { reversed |= u64((at >> bit) & 1) << (63 - bit) }
  reversed
}

// Evenly spaced values, shuffled so that their steps are no help. Many divisors tie on them.
fn shuffled_grid(edit rng: random.Rng, points: Size, spacing: u64) -> List<u64> {
  var grid = List.filled_by(points, at => u64(at) * spacing), values = List<u64>()
  while values.size < count {
    rng.shuffle(edit grid)
    values.extend(grid.first_items(count - values.size))
  }

  values
}

fn any_u64(edit rng: random.Rng) -> u64 {
  (u64(rng.below(1 << 32)) << 32) | u64(rng.below(1 << 32))
}

// Gives each 1,024 values runs of zeros of three lengths, an outlier and an odd value, so that a
// block is tried in many ways.
fn blemished(edit rng: random.Rng, take values: List<u64>) -> List<u64> {
  for start in 0..values.size - 1024 by 1024 {
    for zeros in [1, 10, 70] {
      at = start + rng.below(900)
      values[at..at + zeros].fill(0)
    }

    values[start + rng.below(1024)] = u64.max_value()
    values[start + rng.below(1024)] |= 1
  }

  values
}

fn check_wide_values(edit rng: random.Rng, unit: Int) {
  for points in [1 << 7, 1 << 10, 1 << 16] {
    spacing = u64(unit) << (42 + rng.below(4))
    grid = "{points} points that are {spacing} apart"
    check("shuffles of {grid}", shuffled_grid(edit rng, points, spacing), unit)
    check("ramps over {grid}", interleaved_ramps(points, spacing), unit)
  }

  check("random even numbers", List.filled_by(count, _ => any_u64(edit rng) & ~1), unit)
  check("values of any width", List.filled_by(count, _ => any_u64(edit rng) >> rng.below(64)), unit)
  even = List.filled_by(count, _ => u64(rng.below(1 << 48)) << 1)
  check("values with gaps and outliers", blemished(edit rng, even), unit)
  check("masks", List.filled_by(count, _ => u64.max_value() >> rng.below(64)), unit)
  check("floats' bits", List.filled_by(count, _ => F64(rng.below(60) - 30).bits()), unit)
}

// Each step is drawn evenly from `low` to `high`.
fn walk(edit rng: random.Rng, low: Int, high: Int, unit: Int = 1, size: Size = count) -> List<u64> {
  var last = 1_700_000_000_000
  List.filled_by(size, _ => {
    last += low + rng.below(high - low + 1)
    u64(last * unit)
  })
}

fn wave(at: Int) -> u64 {
  u64((1e4 * (F64(at) / 50.0).sin() + 1e4).round().to_int() else never)
}

// These are promised in blocks of 100 too.
fn check_kinds_in_readme(edit rng: random.Rng) {
  sizes = [100, 1024, 65_536]
  check("zeros", List.filled(count, u64(0)), 1, sizes)
  check("timestamps a minute apart", walk(edit rng, 60, 60), 1, sizes)
  check("prices", walk(edit rng, -1, 1, 25), 25, sizes)
  for unit in [1, 1_000_000] {
    check("timestamps", walk(edit rng, 998, 1002, unit), unit, sizes)
  }

  check("readings", List.filled_by(count, _ => u64(999_997 + rng.below(7))), 1, sizes)
  check("a wave", List.filled_by(count, wave), 1, sizes)
  check("sorted ids", walk(edit rng, 1, 100), 1, sizes)
}

fn check_writing() {
  var rng = random.new(1)
  check_kinds_in_readme(edit rng)
  for unit in [1, 2] { check_wide_values(edit rng, unit) }
  check("interleaved ramps", interleaved_ramps(1024, 1 << 32))
  check("bit-reversed numbers", List.filled_by(count, bit_reversed), 1 << 32)
  check("bit-reversed numbers of 56 bits", List.filled_by(count, at => bit_reversed(at) >> 8), 2)

  // These are slow to fit a divisor to, which a series has no need to do.
  check("large, evenly spaced values", walk(edit rng, 1 << 43, 1 << 43))
}

// Returns the time for 1,000 scattered positions.
fn time_reads(series: Series, values: [u64], edit rng: random.Rng) -> Duration {
  start = Clock.monotonic()
  for _ in 0..1000 {
    position = rng.below(values.size)
    if series.get(position) != values[position] { panic("a value didn't come back") }
  }

  Clock.monotonic() - start
}

fn check_reading() {
  var rng = random.new(2), short_time = 24h, long_time = 24h
  many = walk(edit rng, 998, 1002, size: 2_048_000)
  few = many[..10_240]
  (few_bytes, many_bytes) = (golomb.encode_series(few), golomb.encode_series(many))
  (short, long) = (Series.open(few_bytes), Series.open(many_bytes))
  for _ in 0..20 {
    short_time = min(short_time, time_reads(short, few, edit rng))
    long_time = min(long_time, time_reads(long, many, edit rng))
  }

  report = "1,000 reads took {short_time} among 10,240 values, and {long_time} among 2,048,000"
  Console.print(report)
  if long_time > short_time * 2 { fail TooSlow { what: report } }
}

fn main() {
  check_writing()
  check_reading()
}
