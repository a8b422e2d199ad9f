// Times a series at its real size. Each time is the best of several, since the machine may be busy.
import golomb { Series }
import random

data TooSlow { what: Text }

TooSlow is Shown {
  fn text(self) -> Text { "too slow: {@what}" }
}

// Each step is drawn evenly from `low` to `high`.
fn walk(count: Size, low: Int, high: Int) -> List<u64> {
  var rng = random.new(1), values: List<u64> = [1_700_000_000_000]
  for at in 1..count {
    values.push(values[at - 1] + u64(low + rng.below(high - low + 1)))
  }

  values
}

fn check_writing(name: Str, values: [u64], block_size: Int, unit: Int = 1) {
  var best = 24h
  for round in 0..3 {
    // Each round leaves out another value, or the compiler could reuse the first answer.
    start = Clock.monotonic()
    bytes = golomb.encode_series(values[round..], block_size, unit)
    best = min(best, Clock.monotonic() - start)
    if Series.open(bytes).all() != values[round..] { panic("the values didn't come back") }
  }

  report = "writing a million {name} in blocks of {block_size} took {best}"
  Console.print(report)
  if best >= 1s { fail TooSlow { what: report } }
}

// Returns the time for 1,000 scattered positions.
fn time_reads(series: Series, values: [u64], edit rng: random.Rng) -> Duration {
  start = Clock.monotonic()
  for _ in 0..1000 {
    position = rng.below(values.size)
    if series.get(position) != values[position] { panic("a value didn't come back") }
  }

  Clock.monotonic() - start
}

fn check_reading() {
  (few, many) = (walk(10_240, 998, 1002), walk(2_048_000, 998, 1002))
  (few_bytes, many_bytes) = (golomb.encode_series(few), golomb.encode_series(many))
  (short, long) = (Series.open(few_bytes), Series.open(many_bytes))
  var rng = random.new(2), short_time = 24h, long_time = 24h
  for _ in 0..20 {
    short_time = min(short_time, time_reads(short, few, edit rng))
    long_time = min(long_time, time_reads(long, many, edit rng))
  }

  report = "1,000 reads took {short_time} among 10,240 values, and {long_time} among 2,048,000"
  Console.print(report)
  if long_time > short_time * 2 { fail TooSlow { what: report } }
}

fn main() {
  for block_size in [1024, 65_536] {
    check_writing("timestamps", walk(1_000_002, 998, 1002), block_size)
    nanoseconds = walk(1_000_002, 998, 1002).map(ms => ms * 1_000_000)
    check_writing("timestamps with a unit", nanoseconds, block_size, 1_000_000)

    // These are slow to fit a divisor to, which a series has no need to do.
    check_writing("large, evenly spaced values", walk(1_000_002, 1 << 43, 1 << 43), block_size)
  }

  check_reading()
}
