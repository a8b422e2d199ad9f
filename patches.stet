// What a block keeps apart from its head and body, since it would make those costly. A block's
// patches are one message in delta. It has the counts of outliers and of runs, and then these pairs
// of numbers, which a reader applies in this order:
//
//   outliers        a position, and an amount to add to the value there, which wraps at 64 bits
//   runs of zeros   how many of the values so far come before it, and its length
//   leftovers       as for outliers, but once numbers of units have been multiplied by the unit. A
//                   leftover is what a value that isn't a multiple has beyond its whole units

part of golomb

// An outlier's or a leftover's patch. Its numbers are as they're stored, so damage may have put
// them out of range, and so may a run's.
data ValuePatch { position: u64, amount: u64 }

// `values_before` doesn't count the zeros of other runs.
data ZeroRun { values_before: u64, length: u64 }

data Patches {
  outliers: List<ValuePatch> = [],
  zero_runs: List<ZeroRun> = [],
  leftovers: List<ValuePatch> = [],
}

fn Patches.is_empty(self) -> Bool {
  @outliers.is_empty() and @zero_runs.is_empty() and @leftovers.is_empty()
}

fn Patches.numbers(self) -> List<u64> {
  claim result == listed_patches(self)

  var numbers = List<u64>()
  numbers.reserve(2 + 2 * (@outliers.size + @zero_runs.size + @leftovers.size))
  numbers.extend([u64(@outliers.size), u64(@zero_runs.size)])
  list_value_patches(edit numbers, @outliers)
  list_runs(edit numbers, @zero_runs)
  list_value_patches(edit numbers, @leftovers)
  numbers
}

fn list_value_patches(edit numbers: List<u64>, patches: [ValuePatch]) {
  claim numbers == old numbers + listed_value_patches(patches)

  for patch in patches { numbers.extend([patch.position, patch.amount]) }
}

fn list_runs(edit numbers: List<u64>, runs: [ZeroRun]) {
  claim numbers == old numbers + listed_runs(runs)

  for run in runs { numbers.extend([run.values_before, run.length]) }
}

// Undoes `numbers`.
fn Patches.of_numbers(numbers: [u64]) -> Patches fails Damaged {
  claim every patches: Patches {
    if numbers == listed_patches(patches) { succeeds and result == patches }
  }

  [outlier_count, run_count, ..] = numbers else fail :truncated
  pairs = numbers[2..]
  if pairs.size % 2 == 1 or i128(outlier_count) + run_count > pairs.size / 2 { fail :truncated }
  (runs_start, runs_end) = (2 * Int(outlier_count), 2 * Int(outlier_count + run_count))
  Patches {
    outliers: map_pairs(pairs[..runs_start], (position, amount) => ValuePatch { position, amount }),
    zero_runs: map_pairs(pairs[runs_start..runs_end], (values_before, length) => ZeroRun {
      values_before,
      length,
    }),
    leftovers: map_pairs(pairs[runs_end..], (position, amount) => ValuePatch { position, amount }),
  }
}

fn map_pairs<T: Owned>(numbers: [u64], make: pure fn(u64, u64) -> T) -> List<T> {
  List.filled_by(numbers.size / 2, at => make(numbers[2 * at], numbers[2 * at + 1]))
}

const patches_size_field = 4

fn Patches.size(self) -> Int {
  claim result == @byte_count()

  if @is_empty() { 0 } else { patches_size_field + message_size(@numbers(), :delta) }
}

fn Patches.bytes(self) -> List<u8> {
  proved require @byte_count() < 1 << 32

  claim result.size == @byte_count()
  claim every more: List<u8> {
    @is_empty() or starts_with_patches(result + more, self, result.size)
  }

  if @is_empty() { return [] }
  proof length_of_all(:delta, listed_patches(self))
  message = encode(@numbers(), :delta)
  concat([u32(message.size).be_bytes(), message])
}

// Returns the patches that the bytes begin with, and how many bytes they take.
fn read_patches(bytes: [u8]) -> (Patches, Size) fails Damaged {
  claim if succeeds { result.1 <= bytes.size }
  claim every patches: Patches {
    every size: Size {
      if starts_with_patches(bytes, patches, size) { succeeds and result == (patches, size) }
    }
  }

  end = patches_size_field + Int(bytes.be32(0) else fail :truncated)
  message = bytes.slice(patches_size_field, end) else fail :truncated
  (Patches.of_numbers(decode(message)), end)
}

// Returns the patches that turn `bases` into `values`.
fn patches_between(bases: [u64], values: [u64]) -> List<ValuePatch> {
  require bases.size == values.size

  claim patches_give(result, bases, values)
  claim if bases == values { result.is_empty() }

  var patches = List<ValuePatch>()
  for at, value in values {
    invariant patches_give(patches, bases, values[..at] + bases[at..])

    if value != bases[at] {
      patches.push(ValuePatch { position: u64(at), amount: value -% bases[at] })
    }
  }

  patches
}

fn patched(take values: List<u64>, patches: [ValuePatch]) -> List<u64> fails Damaged {
  claim succeeds == are_within(patches, (old values).size)
  claim if succeeds { result == with_amounts(old values, patches) }

  for patch in patches {
    if patch.position >= u64(values.size) { fail :too_large }
    at = Int(patch.position)
    values[at] = values[at] +% patch.amount
  }

  values
}

// The values that are left when some runs of zeros are taken out, and those runs.
data Thinned { rest: List<u64>, zero_runs: List<ZeroRun> } where 1 <= rest.size <= max_block_size

// Returns none if no values would be left.
fn without_zero_runs(values: [u64], shortest: Int) -> Thinned? {
  require shortest >= 1, values.size <= max_block_size

  claim if result is some(thinned) { thinned.is_thinned_from(values) }

  var rest = List<u64>(), zero_runs = List<ZeroRun>(), at: Size = 0
  while at < values.size {
    invariant at <= values.size and are_runs(zero_runs, rest.size)
    invariant with_runs(rest, zero_runs) == values[..at]
    decreases values.size - at

    start = at + (values[at..].find(0) else { values.size - at })
    end = start + (values[start..].find_where(value => value != 0) else { values.size - start })
    is_taken = end - start >= shortest
    kept = values[at..if is_taken { start } else { end }]
    rest.extend(kept)
    if is_taken {
      zero_runs.push(ZeroRun { values_before: u64(rest.size), length: u64(end - start) })
    }

    at = end
  }

  if rest.is_empty() { none } else { Thinned { rest, zero_runs } }
}

// Returns how many of a block's values aren't in its runs. At least one has to be left.
fn count_outside_runs(count: BlockSize, zero_runs: [ZeroRun]) -> BlockSize fails Damaged {
  claim succeeds == (zeros_in(zero_runs) < count)
  claim if succeeds { result == count - zeros_in(zero_runs) }

  var left = count
  for done, run in zero_runs {
    invariant left == count - zeros_in(zero_runs[..done])

    left = BlockSize.of(i128(left) - run.length) else fail :too_large
  }

  left
}

// Undoes `without_zero_runs`.
fn with_zero_runs(take rest: List<u64>, zero_runs: [ZeroRun]) -> List<u64> fails Damaged {
  claim if are_runs(zero_runs, rest.size) { succeeds }
  claim if succeeds { result == with_runs(rest, zero_runs) }

  if zero_runs.is_empty() { return rest }
  var values = List<u64>(), at: Size = 0
  for done, run in zero_runs {
    // The values so far end with the last run that was put back.
    invariant at <= rest.size and values == with_runs(rest[..at], zero_runs[..done])

    next = Size.of(run.values_before) else fail :too_large
    values.extend(rest.slice(at, next) else fail :too_large)
    values.grow_by(BlockSize.of(run.length) else fail :too_large, 0)
    at = next
  }

  values.extend(rest[at..])
  values
}
