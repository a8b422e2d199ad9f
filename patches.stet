// What a block keeps apart from its head and body, since it would make those costly. A block's
// patches are one message in delta. It has the counts of outliers and of runs, and then these pairs
// of numbers, which a reader applies in this order:
//
//   outliers        a position, and an amount to add to the value there, which wraps at 64 bits
//   runs of zeros   how many of the values so far come before it, and its length
//   leftovers       as for outliers, but once numbers of units have been multiplied by the unit. A
//                   leftover is what a value that isn't a multiple has beyond its whole units

part of golomb

type Pairs = List<u64> where it.size % 2 == 0

data Patches { outliers: Pairs = [], zero_runs: Pairs = [], leftovers: Pairs = [] }

fn Patches.is_empty(self) -> Bool {
  @outliers.is_empty() and @zero_runs.is_empty() and @leftovers.is_empty()
}

fn Patches.numbers(self) -> List<u64> {
  claim result == listed_patches(self)

  [u64(@outliers.size / 2), u64(@zero_runs.size / 2)] + @outliers + @zero_runs + @leftovers
}

// Undoes `numbers`.
fn Patches.of_numbers(numbers: [u64]) -> Patches fails Damaged {
  claim every patches: Patches {
    if numbers == listed_patches(patches) { succeeds and result == patches }
  }

  [outlier_count, run_count, ..] = numbers else fail :truncated
  pairs = numbers[2..]
  if pairs.size % 2 == 1 or i128(outlier_count) + run_count > pairs.size / 2 { fail :truncated }
  (runs_start, runs_end) = (2 * Int(outlier_count), 2 * Int(outlier_count + run_count))
  Patches {
    outliers: pairs[..runs_start],
    zero_runs: pairs[runs_start..runs_end],
    leftovers: pairs[runs_end..],
  }
}

const patches_size_field = 4

fn Patches.size(self) -> Int {
  claim result == @byte_count()

  if @is_empty() { 0 } else { patches_size_field + message_size(@numbers(), :delta) }
}

fn Patches.bytes(self) -> List<u8> {
  proved require @byte_count() < 1 << 32

  claim result.size == @byte_count()
  claim every more: List<u8> {
    @is_empty() or starts_with_patches(result + more, self, result.size)
  }

  if @is_empty() { return [] }
  proof length_of_all(:delta, listed_patches(self))
  message = encode(@numbers(), :delta)
  concat([u32(message.size).be_bytes(), message])
}

// Returns the patches that the bytes begin with, and how many bytes they take.
fn read_patches(bytes: [u8]) -> (Patches, Size) fails Damaged {
  claim if succeeds { result.1 <= bytes.size }
  claim every patches: Patches {
    every size: Size {
      if starts_with_patches(bytes, patches, size) { succeeds and result == (patches, size) }
    }
  }

  end = patches_size_field + Int(bytes.be32(0) else fail :truncated)
  message = bytes.slice(patches_size_field, end) else fail :truncated
  (Patches.of_numbers(decode(message)), end)
}

// Returns the pairs that turn `bases` into `values`.
fn patches_between(bases: [u64], values: [u64]) -> Pairs {
  require bases.size == values.size

  claim patches_give(result, bases, values)
  claim if bases == values { result.is_empty() }

  var pairs = List<u64>()
  for at, value in values {
    invariant pairs.size % 2 == 0 and patches_give(pairs, bases, values[..at] + bases[at..])

    if value != bases[at] { pairs.extend([u64(at), value -% bases[at]]) }
  }

  pairs
}

fn patched(take values: List<u64>, pairs: Pairs) -> List<u64> fails Damaged {
  claim succeeds == are_within(pairs, (old values).size)
  claim if succeeds { result == with_amounts(old values, pairs) }

  for pair in 0..pairs.size / 2 {
    if pairs[2 * pair] >= u64(values.size) { fail :too_large }
    at = Int(pairs[2 * pair])
    values[at] = values[at] +% pairs[2 * pair + 1]
  }

  values
}

// The values that are left when some runs of zeros are taken out, and the pairs for those runs.
data Thinned { rest: List<u64>, zero_runs: Pairs } where 1 <= rest.size <= max_block_size

// Returns none if no values would be left.
fn without_zero_runs(values: [u64], shortest: Int) -> Thinned? {
  require shortest >= 1, values.size <= max_block_size

  claim if result is some(thinned) { thinned.is_thinned_from(values) }

  var rest = List<u64>(), zero_runs = List<u64>(), at: Size = 0
  while at < values.size {
    invariant at <= values.size and zero_runs.size % 2 == 0 and are_runs(zero_runs, rest.size)
    invariant with_runs(rest, zero_runs) == values[..at]
    decreases values.size - at

    start = at + (values[at..].find(0) else { values.size - at })
    end = start + (values[start..].find_where(value => value != 0) else { values.size - start })
    is_taken = end - start >= shortest
    kept = values[at..if is_taken { start } else { end }]
    rest.extend(kept)
    if is_taken { zero_runs.extend([u64(rest.size), u64(end - start)]) }
    at = end
  }

  if rest.is_empty() { none } else { Thinned { rest, zero_runs } }
}

// Returns how many of a block's values aren't in its runs. At least one has to be left.
fn count_outside_runs(count: BlockSize, zero_runs: Pairs) -> BlockSize fails Damaged {
  claim succeeds == (zeros_in(zero_runs) < count)
  claim if succeeds { result == count - zeros_in(zero_runs) }

  var left = count
  for pair in 0..zero_runs.size / 2 {
    invariant left == count - zeros_in(zero_runs[..2 * pair])

    proof more_runs_have_more_zeros(zero_runs, pair + 1)
    left = BlockSize.of(i128(left) - zero_runs[2 * pair + 1]) else fail :too_large
  }

  left
}

// Undoes `without_zero_runs`.
fn with_zero_runs(take rest: List<u64>, zero_runs: Pairs) -> List<u64> fails Damaged {
  claim if are_runs(zero_runs, rest.size) { succeeds }
  claim if succeeds { result == with_runs(rest, zero_runs) }

  if zero_runs.is_empty() { return rest }
  var values = List<u64>(), at: Size = 0
  for pair in 0..zero_runs.size / 2 {
    // The values so far end with the last run that was put back.
    invariant at <= rest.size and values == with_runs(rest[..at], zero_runs[..2 * pair])

    next = Size.of(zero_runs[2 * pair]) else fail :too_large
    values.extend(rest.slice(at, next) else fail :too_large)
    values.grow_by(BlockSize.of(zero_runs[2 * pair + 1]) else fail :too_large, 0)
    at = next
  }

  values.extend(rest[at..])
  values
}
