// Turns a block's values into small numbers. They're replaced by their steps up to twice, and then
// a level is subtracted:
//
//   never   suits values near a level
//   once    suits steps that are small or nearly equal
//   twice   suits steps that change slowly
//
// The arithmetic wraps at 64 bits, so that a step between any two values fits, and can be undone.

part of golomb

const max_order = 2

// `head` has the first number from before each taking of steps, and then the level. `errors` has
// how far each number that's left is from the level. Both are mapped by `zigzag`.
data Prediction { head: List<u64>, errors: List<u64> }
  where head.size <= max_order + 1 and 1 <= errors.size <= max_block_size

// Returns a prediction for each level that's worth trying. `order` is how many times to take steps.
fn predict(values: [u64], is_signed: Bool, order: Size) -> List<Prediction> {
  require order < values.size <= max_block_size, order <= max_order

  claim every prediction in result { prediction.predicts(values, is_signed) }

  var numbers = values.map(value => to_number(value, is_signed)), head = List<u64>()
  spec original = numbers
  for taken in 0..order {
    invariant head.size == taken and numbers.size == values.size - taken
    invariant summed_from_each(head, numbers) == original

    head.push(zigzag(numbers[0]))
    numbers = steps_of(numbers)
  }

  // Steps are often 0 for a while, as when a value repeats, even if most of them aren't.
  var levels: List<Int> = if order > 0 { [0] } else { [] }
  for level in middle_levels(numbers, is_signed or order > 0) { _ = levels.push_unique(level) }
  levels.map(level => subtract_level(head, numbers, level))
}

fn subtract_level(firsts: [u64], numbers: [Int], level: Int) -> Prediction {
  require firsts.size <= max_order, 1 <= numbers.size <= max_block_size

  claim result.head.size == firsts.size + 1 and result.errors.size == numbers.size
  claim every is_signed: Bool {
    restored(result.head, result.errors, is_signed)
      == summed_from_each(firsts, numbers).map(each => from_number(Int.wrap(each), is_signed))
  }

  errors = numbers.map(number => zigzag(number -% level))
  prove errors.map(error => Int.wrap(level + unzigzag(error))) == numbers
  Prediction { head: firsts + [zigzag(level)], errors }
}

// Gives back the values of a prediction.
fn restore(head: [u64], errors: [u64], is_signed: Bool) -> List<u64> {
  require head.size > 0

  claim result.size == errors.size + head.size - 1
  claim result == restored(head, errors, is_signed)

  order = head.size - 1
  level = unzigzag(head[order])
  var numbers = errors.map(error => level +% unzigzag(error))
  spec last = numbers
  for at in reverse 0..order {
    invariant numbers.size == errors.size + order - at
    invariant summed_from_each(head[..at], numbers) == summed_from_each(head[..order], last)

    numbers = running_sums(unzigzag(head[at]), numbers)
  }

  numbers.map(number => from_number(number, is_signed))
}

// A signed value is the number that the caller gave, and an unsigned one keeps its bits.
fn to_number(value: u64, is_signed: Bool) -> Int {
  claim from_number(result, is_signed) == value

  if is_signed { unzigzag(value) } else { Int.wrap(value) }
}

fn from_number(number: Int, is_signed: Bool) -> u64 {
  if is_signed { zigzag(number) } else { u64.wrap(number) }
}

// Returns a key that's in the same order as the value that a number came from, and as far from its
// neighbors. Unsigned values near 2^63 would go to opposite ends if they were compared as Ints, so
// they keep their bits. Signed ones have their top bit flipped, which puts the negative ones first.
inline fn order_key(number: Int, is_signed: Bool) -> u64 {
  u64.wrap(number) ^ (u64(is_signed) << 63)
}

fn steps_of(numbers: [Int]) -> List<Int> {
  require numbers.size > 0

  claim result.size == numbers.size - 1
  claim summed(numbers[0], result) == numbers by { sums_undo_steps(result, numbers) }

  List.filled_by(numbers.size - 1, at => numbers[at + 1] -% numbers[at])
}

fn running_sums(first: Int, steps: [Int]) -> List<Int> {
  claim result == summed(first, steps)

  var sums = List.filled(steps.size + 1, first), sum = first
  for at, step in steps {
    invariant sums[..at + 1] == summed(first, steps[..at]) and sum == sums[at]

    sum = sum +% step
    sums[at + 1] = sum
  }

  sums
}

// Returns the numbers that lie a little below the median and a little above it, or just one if
// they're equal. In a repeating pattern the median is often between two clusters, where an outlier
// would move it from one to the other. These two stay in their clusters.
fn middle_levels(take numbers: List<Int>, is_signed: Bool) -> List<Int> {
  require numbers.size > 0

  // An outlier changes up to three numbers, and a pattern's last round may be cut short.
  reach = min(3 + numbers.size / 128, numbers.size / 8)
  (low, high) = ((numbers.size - 1) / 2 - reach, numbers.size / 2 + reach)

  sorted.select_nth(edit numbers, low, (a, b) => order_key(a, is_signed) < order_key(b, is_signed))
  lower = numbers[low]
  sorted.select_nth(
    edit numbers[low..],
    high - low,
    (a, b) => order_key(a, is_signed) < order_key(b, is_signed),
  )
  if numbers[high] == lower { [lower] } else { [lower, numbers[high]] }
}
