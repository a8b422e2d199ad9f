// Times each part of the package on a few kinds of data, and checks that the values come back.
// Its argument is the number of values, which is a million by default.
import golomb { Code, Decoder, Encoder, Series }
import random

data BadCount {}

BadCount is Shown {
  fn text(self) -> Text { "the argument has to be a number of values, from 1" }
}

// Runs the work three times, prints the best time for each value, and returns the last result.
fn timed<T: Owned, E>(name: Str, values: [u64], work: fn([u64]) -> T fails E) -> T fails E {
  var best = 24h, answers = List<T>()
  for round in reverse 0..3 {
    // The early rounds leave out a value or two, or the compiler could reuse the first answer.
    input = values[min(round, values.size)..]
    answers.clear()
    start = Clock.monotonic()
    answers.push(work(input))
    best = min(best, Clock.monotonic() - start)
  }

  nanoseconds = best.float_seconds() * 1e9 / F64(values.size)
  Console.print("  {name.pad_end(30)}{nanoseconds.to_fixed(2).pad_start(8)} ns a value")
  answers.pop() else panic("the work has run")
}

fn time_code(values: [u64], code: Code) {
  message = timed("encode {code}", values, input => golomb.encode(input, code))
  decoded = timed("decode", values, _ => golomb.decode(message))
  if decoded != values { panic("{code} changed the values") }
}

fn encode_in_contexts(values: [u64]) -> List<u8> {
  var encoder = Encoder(4)
  for at, value in values { encoder.put(value, at % 4) }
  encoder.flush()
}

fn decode_in_contexts(packet: [u8]) -> List<u64> {
  var decoder = Decoder(4)
  decoder.load(packet)
  List.filled_by(decoder.remaining, at => decoder.next(at % 4))
}

fn time_all(title: Str, values: [u64]) {
  Console.print(title)
  time_code(values, timed("fit_rice", values, input => golomb.fit_rice(input)))
  time_code(values, timed("fit_golomb", values, input => golomb.fit_golomb(input)))
  time_code(values, :gamma)
  time_code(values, :delta)
  _ = timed("fit", values, input => golomb.fit(input))

  packet = timed("encode_adaptive", values, input => golomb.encode_adaptive(input))
  decoded = timed("decode_adaptive", values, _ => golomb.decode_adaptive(packet, values.size))
  if decoded != values { panic("the adaptive code changed the values") }

  mixed = timed("Encoder, 4 contexts", values, input => encode_in_contexts(input))
  unmixed = timed("Decoder", values, _ => decode_in_contexts(mixed))
  if unmixed != values { panic("the contexts changed the values") }

  stored = timed("encode_series", values, input => golomb.encode_series(input))
  restored = timed("Series.all", values, _ => Series.open(stored).all(values.size))
  if restored != values { panic("the series changed the values") }
}

fn geometric(edit rng: random.Rng, scale: F64) -> u64 {
  u64((-scale * (1.0 - rng.float()).ln()).floor().to_int() else panic("the scale is too large"))
}

// Pairs of a value and its complement in 59 bits, and one value that's larger.
fn mirrored(edit rng: random.Rng, count: Int) -> List<u64> {
  var values: List<u64> = [12 << 58]
  while values.size < count {
    value = u64(rng.below(1 << 57))
    values.extend([value, value ^ ((1 << 59) - 1)])
  }

  values
}

fn main() {
  count = if Env.args() is [arg] { arg.to_int() else fail BadCount {} } else { 1_000_000 }
  if count < 1 { fail BadCount {} }

  var rng = random.new(1)
  time_all("Small values", List.filled_by(count, _ => geometric(edit rng, 16.0)))
  time_all("Values near a million", List.filled_by(count, _ => geometric(edit rng, 1e6)))
  time_all("99% zeros", List.filled_by(count, _ => u64(rng.chance(0.01))))

  // Half the divisors of one width are then all but tied.
  time_all("Evenly spaced values", List.filled_by(count, at => u64(at) * ((7 << 40) / u64(count))))

  // Each pair's total is the same for all those divisors, which the search takes far longer to see.
  time_all("A twentieth as many mirrored values", mirrored(edit rng, count / 20))
}
