// How small a series is.
import golomb { Series, encode, encode_adaptive, encode_series, encode_signed_series }
import ./samples

// Returns the size of the series, once its values have come back.
fn size_of(values: [u64], block_size: Int = 1024) -> Size {
  bytes = encode_series(values, block_size)
  expect Series.open(bytes).all() == values
  bytes.size
}

fn signed_size_of(values: [Int], block_size: Int = 1024) -> Size {
  bytes = encode_signed_series(values, block_size)
  expect Series.open(bytes).all_signed() == values
  bytes.size
}

fn size_by_hand(block: [u64]) -> Size {
  codes = [golomb.fit(block), golomb.fit_rice(block), golomb.fit_golomb(block)]
  var shortest = encode_adaptive(block).size
  for code in codes { shortest = min(shortest, encode(block, code).size) }
  shortest
}

// Each block keeps to its own 8 bytes, so no number of them can use up the 24.
fn check_bound(values: [u64], block_size: Int) {
  var allowed = size_of([])
  expect allowed <= 24
  for block in values.chunks(block_size) { allowed += size_by_hand(block) + 8 }
  expect size_of(values, block_size) <= allowed
  expect signed_size_of(values.map(golomb.unzigzag), block_size) <= allowed
}

test "any series is within 8 bytes a block of coding by hand" (values: List<u64>, size: u8) {
  check_bound(values.first_items(20), 1 + size % 20)
}

test "values that suit each kind of coding are within 8 bytes a block of it" {
  block_size = each(1, 2, 7, 1024)
  count = min(50 * block_size, 3000)
  check_bound(samples.edges(), block_size)
  check_bound(samples.sparse(1, count, 0.02, 1000), block_size)
  for scale in [0.7, 16.0, 1e6, 1e17] {
    check_bound(samples.geometric(1, count, scale), block_size)
  }
}

test "100,000 zeros take a few bytes for each block" {
  expect size_of(List.filled(100_000, u64(0))) <= 1000
}
