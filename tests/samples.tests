// Inputs that several tests use.
import golomb { Code }

pub const codes: List<Code> = [:gamma, :delta]

// Each power of two and its neighbors, which is where a codeword changes its length.
pub fn edges() -> List<u64> {
  var values: List<u64> = [u64.max_value() - 1, u64.max_value()]
  for shift in 0..64 {
    power = u64(1) << shift
    values.extend([power - 1, power, power + 1])
  }

  values
}
