// Checks that the tests of a series share. Their inputs are in samples.tests.
import golomb { Series, encode, encode_adaptive, encode_series, encode_signed_series }
import random
import ./plain
import ./samples { replaced, unsigned }

// Checks that the values come back from every read that there is, and from the plain reader.
pub fn check_unsigned(values: [u64], block_size: Int, unit: Int = 1) {
  bytes = encode_series(values, block_size, unit)
  series = Series.open(bytes)
  expect (series.count, series.block_size, series.is_signed) == (values.size, block_size, false)
  expect series.unit == unit
  expect series.all() == values
  expect plain.read_series(bytes, values.size) == values.map(value => i128(value))
  for at, value in values { expect series.get(at) == value }
  for end in 0..=values.size {
    for start in 0..=end { expect series.range(start, end) == values[start..end] }
  }
}

pub fn check_signed(values: [Int], block_size: Int, unit: Int = 1) {
  bytes = encode_signed_series(values, block_size, unit)
  series = Series.open(bytes)
  expect (series.count, series.block_size, series.is_signed) == (values.size, block_size, true)
  expect series.unit == unit
  expect series.all_signed() == values
  expect plain.read_series(bytes, values.size) == values.map(value => i128(value))
  for at, value in values { expect series.get_signed(at) == value }
  for end in 0..=values.size {
    for start in 0..=end { expect series.range_signed(start, end) == values[start..end] }
  }
}

// Returns the size of the series, once its values have come back.
pub fn size_of(values: [u64], block_size: Int = 1024, unit: Int = 1) -> Size {
  bytes = encode_series(values, block_size, unit)
  expect Series.open(bytes).all() == values
  bytes.size
}

pub fn signed_size_of(values: [Int], block_size: Int = 1024, unit: Int = 1) -> Size {
  bytes = encode_signed_series(values, block_size, unit)
  expect Series.open(bytes).all_signed() == values
  bytes.size
}

pub fn size_by_hand(block: [u64]) -> Size {
  codes = [golomb.fit(block), golomb.fit_rice(block), golomb.fit_golomb(block)]
  var shortest = encode_adaptive(block).size
  for code in codes { shortest = min(shortest, encode(block, code).size) }
  shortest
}

// Each block keeps to its own 8 bytes, so no number of them can use up the 24.
pub fn check_bound(values: [u64], block_size: Int, unit: Int = 1) {
  var allowed = size_of([], block_size, unit)
  expect allowed <= 24
  for block in values.chunks(block_size) { allowed += size_by_hand(block) + 8 }
  expect size_of(values, block_size, unit) <= allowed
  expect signed_size_of(values.map(golomb.unzigzag), block_size, unit) <= allowed
}

// Tries the outliers near each end, and at some other position.
pub fn check_outliers(edit rng: random.Rng, values: [Int], outliers: [Int], unit: Int = 1) {
  count = values.size
  signed_size = signed_size_of(values, count, unit)
  unsigned_size = size_of(unsigned(values), count, unit)
  for at in [rng.below(4), rng.below(count), count - 1 - rng.below(4)] {
    spoiled = replaced(values, at, rng.choice(outliers) else never)
    expect signed_size_of(spoiled, count, unit) <= signed_size + 50
    expect size_of(unsigned(spoiled), count, unit) <= unsigned_size + 50
  }
}
