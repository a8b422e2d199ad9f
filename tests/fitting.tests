import golomb { Code, Shift, fit, fit_golomb, fit_rice, max_divisor }
import ./plain
import ./samples

fn plain_total(values: [u64], code: Code) -> Int {
  values.sum(value => plain.codeword(code, value).size)
}

// Tries every code, and returns the first of those that take the fewest bits.
fn best_of(values: [u64], codes: [Code]) -> Code {
  codes.min_by(code => values.sum(value => code.bit_count(value))) else panic("no codes")
}

fn rice_codes(low: Shift, high: Shift) -> List<Code> {
  List.filled_by(high - low + 1, i => Code.rice(low + i))
}

fn golomb_codes(low: u64, high: u64) -> List<Code> {
  List.filled_by(Int(high - low) + 1, i => Code.golomb(low + u64(i)))
}

// Makes a batch with a few clusters of very different sizes, which gives the total several dips.
fn clusters(parts: [(u8, u8)], max_shift: Int) -> List<u64> {
  parts.first_items(4).flat_map(((size, count)) => {
    samples.geometric(count, 1 + count % 12, F64(1 << (size % max_shift)))
  })
}

test "a total is the length of the plain version's codewords" (values: List<u64>, code: Code) {
  expect code.total_bits(values) == plain_total(values, code)
}

test "Rice fits, worked by hand" {
  expect fit_rice([0, 1, 0, 0]) == :rice(0)
  expect fit_rice([12, 13, 14, 15]) == :rice(3)  // A shift of 4 also takes 5 bits each.
  expect fit_rice([12, 13, 14, 15], low: 5) == :rice(5)
  expect fit_rice([12, 13, 14, 15], high: 1) == :rice(1)
  expect fit_rice([u64.max_value()]) == :rice(63)
  expect fit_rice([], low: 7) == :rice(7)
}

test "an outlier doesn't drag the fit away from the other values" {
  expect fit_rice(List.filled(50, u64(5)) + [1 << 60]) == :rice(1)
}

test "no shift in the range beats the fitted one" (parts: List<(u8, u8)>, a: Shift, b: Shift) {
  values = clusters(parts, 58)
  (low, high) = (min(a, b), max(a, b))
  expect fit_rice(values, low, high) == best_of(values, rice_codes(low, high))
  expect fit_rice(values) == best_of(values, rice_codes(0, 63))
}

test "Golomb fits, worked by hand" {
  // Divisors 1 to 4 take 22, 19, 18 and 20 bits.
  expect fit_golomb([0, 0, 2, 3, 5, 6]) == :golomb(3)
  expect fit_golomb([0, 0, 2, 3, 5, 6], low: 4) == :golomb(4)
  expect fit_golomb([1000], high: 50) == :golomb(50)
  expect fit_golomb([]) == :golomb(1)
  expect fit_golomb([], low: max_divisor) == :golomb(max_divisor)
}

// A divisor that's over twice the largest value can't be the best, so the plain search stops there.
test "no divisor at all beats the fitted one" (parts: List<(u8, u8)>) {
  values = clusters(parts, 8)
  expect fit_golomb(values) == best_of(values, golomb_codes(1, 2 * (values.max() else 0) + 2))
}

test "no divisor in the range beats the fitted one" (parts: List<(u8, u8)>, at: u8, reach: u8) {
  values = clusters(parts, 58)

  // The range is put where the total changes: around a power of two, the best divisor of all, or
  // the divisor below which a value is escaped.
  :golomb(best) = fit_golomb(values) else panic("it's not a Golomb code")
  for center in [u64(1) << (at % 64), best, (values.get(at % 8) else 0) / 24 + 1] {
    (low, high) = (max(center.saturating_sub(reach), 1), min(center + reach, max_divisor))
    expect fit_golomb(values, low, high) == best_of(values, golomb_codes(low, high))
  }
}

test "a long batch is fitted, on both sides of the tally's table" {
  // This answer came from trying every divisor up to 60,000. The usual formula gives 27,726.
  expect fit_golomb(samples.geometric(1, 70_000, 40_000.0)) == :golomb(26_831)
}

test "the best code of all is of the kind that suits the values" {
  expect fit([12, 13, 14, 15]) is :rice(_)
  expect fit(samples.geometric(1, 2000, 16.0)) == :golomb(11)
  expect fit([0, 0, 0, 1, 1, 5, 14]) == :gamma
  expect fit([0, 0, 1000, 1 << 30, 1 << 50]) == :delta
}

test "no other code beats the best of all" (values: List<u64>, other: Code) {
  fewest = plain_total(values, fit(values))
  for code in [other, fit_rice(values), fit_golomb(values), :gamma, :delta] {
    expect fewest <= plain_total(values, code)
  }
}

test "a Rice fit is exact where a quotient or an escape changes its length" {
  for shift in 0..59 {
    starts = [u64(16) << shift, u64(23) << shift, u64(24) << shift, u64(32) << shift]
    values = starts.flat_map(start => [start - 2, start - 1, start]) + List.filled(shift, u64(1))
    expect fit_rice(values) == best_of(values, rice_codes(0, 63))
    expect fit_rice(values, high: shift) == best_of(values, rice_codes(0, shift))
  }
}
