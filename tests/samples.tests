// Inputs that several tests use.
import codec
import golomb { Code }
import random

pub const codes: List<Code> = [
  :rice(0),
  :rice(3),
  :rice(31),
  :rice(33),
  :rice(59),
  :rice(63),
  :golomb(1),
  :golomb(3),
  :golomb(1000),
  :golomb(0x1_0000_0001),
  :golomb(0x7fff_ffff_ffff_ffff),
  :golomb(0x8000_0000_0000_0000),
  :gamma,
  :delta,
]

// Each power of two and its neighbors, which is where a codeword changes its length.
pub fn edges() -> List<u64> {
  var values: List<u64> = [u64.max_value() - 1, u64.max_value()]
  for shift in 0..64 {
    power = u64(1) << shift
    values.extend([power - 1, power, power + 1])
  }

  values
}

// A value from the geometric distribution, for which Golomb codes are the best prefix codes. Its
// mean is about 0.5 below the scale.
pub fn geometric_value(edit rng: random.Rng, scale: F64) -> u64 {
  drawn = -scale * (1.0 - rng.float()).ln()
  u64(drawn.floor().to_int() else panic("the scale is too large"))
}

pub fn geometric(seed: Int, count: Size, scale: F64) -> List<u64> {
  var rng = random.new(seed)
  List.filled_by(count, _ => geometric_value(edit rng, scale))
}

// Values from 1 to `high`, with runs of zeros between them.
pub fn sparse(seed: Int, count: Size, chance: F64, high: Int = 1) -> List<u64> {
  var rng = random.new(seed)
  List.filled_by(count, _ => if rng.chance(chance) { u64(1 + rng.below(high)) } else { 0 })
}

// A number that's as likely to have few bits as many.
pub fn any_width(edit rng: random.Rng, max_width: Int) -> Int {
  rng.below(1 << rng.below(max_width + 1))
}

// Up to 8 levels in turn, of which some are exact and some are noisy.
fn pattern(edit rng: random.Rng, count: Size) -> List<Int> {
  parts = List.filled_by(1 + rng.below(8), _ => {
    level = if rng.chance(0.3) { 0 } else { any_width(edit rng, 20) - any_width(edit rng, 20) }
    (level, if rng.chance(0.5) { 0 } else { any_width(edit rng, 20) })
  })

  List.filled_by(count, at => {
    (level, noise) = parts[at % parts.size]
    level + rng.below(1 + noise)
  })
}

fn running_sums(steps: [Int]) -> List<Int> {
  var sum = 0
  steps.map(step => {
    sum += step
    sum
  })
}

// Each step is drawn evenly from `low` to `high`.
pub fn walk(start: Int, low: Int, high: Int, count: Size = 100_000) -> List<Int> {
  var rng = random.new(1), values: List<Int> = [start]
  for at in 1..count {
    values.push(values[at - 1] +% (low + rng.below(high - low + 1)))
  }

  values
}

pub fn readings(level: Int, count: Size = 100_000) -> List<Int> {
  var rng = random.new(1)
  List.filled_by(count, _ => level +% (rng.below(7) - 3))
}

// Rounds `height` times the sine of each position over `stretch`.
pub fn wave(count: Size, height: Int, stretch: Int) -> List<Int> {
  List.filled_by(count, at => {
    (F64(height) * (F64(at) / F64(stretch)).sin()).round().to_int() else never
  })
}

// Draws a signal of one of the kinds that a series is for. Up to 1,024 values stay within 2^40
// of 0.
pub fn signal(edit rng: random.Rng, count: Size) -> List<Int> {
  (height, period) = (1 + any_width(edit rng, 19), 2 + any_width(edit rng, 8))
  match rng.below(8) {
    0 => pattern(edit rng, count)
    1 => running_sums(pattern(edit rng, count))
    2 => running_sums(running_sums(pattern(edit rng, count)))
    3 => List.filled_by(count, at => height * at * at)
    4 => List.filled_by(count, at => height * (at % period))
    5 => List.filled_by(count, at => height * (at / period))
    6 => List.filled_by(count, at => (height << 20) * Int(at % period == 0))
    else => wave(count, height << 10, period)
  }
}

pub const far_off = [0, 1, -1, 1 << 62, Int.min_value(), Int.max_value()]

pub fn unsigned(values: [Int]) -> List<u64> { values.map(value => u64.wrap(value)) }

pub fn replaced<T: Copy + Owned>(values: [T], at: Int, take value: T) -> List<T> {
  var changed = copy values
  changed[at] = value
  changed
}

pub fn with_zeros(values: [Int], at: Int, count: Size) -> List<Int> {
  values[..at] + List.filled(count, 0) + values[at..]
}

pub const tens: List<u64> = [10, 20, 30, 40, 50, 60, 70]

// `tens` in blocks of 3, as they were stored before there were units.
pub const stored_tens: List<u8> =
  from_hex("000002000000000000000700000000000400000000000900000000000d06d4aa5508d4e8954006d040d0")

pub fn from_hex(digits: Str) -> List<u8> { codec.from_hex(digits) else panic("it isn't hex") }
