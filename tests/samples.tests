// Inputs that several tests use.
import golomb { Code }
import random

pub const codes: List<Code> = [
  :rice(0),
  :rice(3),
  :rice(31),
  :rice(33),
  :rice(59),
  :rice(63),
  :golomb(1),
  :golomb(3),
  :golomb(1000),
  :golomb(0x1_0000_0001),
  :golomb(0x7fff_ffff_ffff_ffff),
  :golomb(0x8000_0000_0000_0000),
  :gamma,
  :delta,
]

// Each power of two and its neighbors, which is where a codeword changes its length.
pub fn edges() -> List<u64> {
  var values: List<u64> = [u64.max_value() - 1, u64.max_value()]
  for shift in 0..64 {
    power = u64(1) << shift
    values.extend([power - 1, power, power + 1])
  }

  values
}

// A value from the geometric distribution, for which Golomb codes are the best prefix codes. Its
// mean is about 0.5 below the scale.
pub fn geometric_value(edit rng: random.Rng, scale: F64) -> u64 {
  drawn = -scale * (1.0 - rng.float()).ln()
  u64(drawn.floor().to_int() else panic("the scale is too large"))
}

pub fn geometric(seed: Int, count: Size, scale: F64) -> List<u64> {
  var rng = random.new(seed)
  List.filled_by(count, _ => geometric_value(edit rng, scale))
}

// Values from 1 to `high`, with runs of zeros between them.
pub fn sparse(seed: Int, count: Size, chance: F64, high: Int = 1) -> List<u64> {
  var rng = random.new(seed)
  List.filled_by(count, _ => if rng.chance(chance) { u64(1 + rng.below(high)) } else { 0 })
}
