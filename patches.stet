// What a block keeps apart from its head and body, since it would make those costly. A block's
// patches are one message in delta, of pairs of numbers. Each is a position, and an amount to add
// to the value there. The sum wraps at 64 bits.

part of golomb

data Patches { outliers: List<u64> = [] }

fn Patches.is_empty(self) -> Bool { @outliers.is_empty() }

fn Patches.numbers(self) -> List<u64> { @outliers }

// Undoes `numbers`.
fn Patches.of_numbers(numbers: [u64]) -> Patches fails Damaged {
  if numbers.size % 2 == 1 { fail :truncated }
  Patches { outliers: numbers }
}

const patches_size_field = 4

fn Patches.size(self) -> Int {
  if @is_empty() { 0 } else { patches_size_field + message_size(@numbers(), :delta) }
}

fn Patches.bytes(self) -> List<u8> {
  if @is_empty() { return [] }
  message = encode(@numbers(), :delta)
  concat([u32(message.size).be_bytes(), message])
}

// Returns the patches that the bytes begin with, and how many bytes they take.
fn read_patches(bytes: [u8]) -> (Patches, Size) fails Damaged {
  end = patches_size_field + Int(bytes.be32(0) else fail :truncated)
  message = bytes.slice(patches_size_field, end) else fail :truncated
  (Patches.of_numbers(decode(message)), end)
}

// Returns the pairs that turn `bases` into `values`.
fn corrections_between(bases: [u64], values: [u64]) -> List<u64> {
  require bases.size == values.size

  var pairs = List<u64>()
  for at, value in values {
    if value != bases[at] { pairs.extend([u64(at), value -% bases[at]]) }
  }

  pairs
}

fn corrected(take values: List<u64>, pairs: [u64]) -> List<u64> fails Damaged {
  for pair in 0..pairs.size / 2 {
    if pairs[2 * pair] >= u64(values.size) { fail :too_large }
    at = Int(pairs[2 * pair])
    values[at] = values[at] +% pairs[2 * pair + 1]
  }

  values
}
