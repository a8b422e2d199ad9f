import golomb { Code, Shift, fit_rice }
import ./plain
import ./samples

fn plain_total(values: [u64], code: Code) -> Int {
  values.sum(value => plain.codeword(code, value).size)
}

// Tries every code, and returns the first of those that take the fewest bits.
fn best_of(values: [u64], codes: [Code]) -> Code {
  codes.min_by(code => values.sum(value => code.bit_count(value))) else panic("no codes")
}

fn rice_codes(low: Shift, high: Shift) -> List<Code> {
  List.filled_by(high - low + 1, i => Code.rice(low + i))
}

// Makes a batch with a few clusters of very different sizes, which gives the total several dips.
fn clusters(parts: [(u8, u8)], max_shift: Int) -> List<u64> {
  parts.first_items(4).flat_map(((size, count)) => {
    samples.geometric(count, 1 + count % 12, F64(1 << (size % max_shift)))
  })
}

test "a total is the length of the plain version's codewords" (values: List<u64>, code: Code) {
  expect code.total_bits(values) == plain_total(values, code)
}

test "Rice fits, worked by hand" {
  expect fit_rice([0, 1, 0, 0]) == :rice(0)
  expect fit_rice([12, 13, 14, 15]) == :rice(3)  // A shift of 4 also takes 5 bits each.
  expect fit_rice([12, 13, 14, 15], low: 5) == :rice(5)
  expect fit_rice([12, 13, 14, 15], high: 1) == :rice(1)
  expect fit_rice([u64.max_value()]) == :rice(63)
  expect fit_rice([], low: 7) == :rice(7)
}

test "an outlier doesn't drag the fit away from the other values" {
  expect fit_rice(List.filled(50, u64(5)) + [1 << 60]) == :rice(1)
}

test "no shift in the range beats the fitted one" (parts: List<(u8, u8)>, a: Shift, b: Shift) {
  values = clusters(parts, 58)
  (low, high) = (min(a, b), max(a, b))
  expect fit_rice(values, low, high) == best_of(values, rice_codes(low, high))
  expect fit_rice(values) == best_of(values, rice_codes(0, 63))
}
