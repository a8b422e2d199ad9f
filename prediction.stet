// Turns a block's values into small numbers. They're replaced by their steps up to twice, and then
// a level is subtracted:
//
//   never   suits values near a level
//   once    suits steps that are small or nearly equal
//   twice   suits steps that change slowly
//
// The arithmetic wraps at 64 bits, so that a step between any two values fits, and can be undone.

part of golomb

const max_order = 2

// `head` has the first number from before each taking of steps, and then the level. `errors` has
// how far each number that's left is from the level. Both are mapped by `zigzag`.
data Prediction { head: List<u64>, errors: List<u64> }

// `order` is how many times to take steps.
fn predict(values: [u64], is_signed: Bool, order: Size) -> Prediction {
  require order < values.size

  claim result.head.size == order + 1 and result.errors.size == values.size - order
  claim restored(result.head, result.errors, is_signed) == values

  var numbers = values.map(value => to_number(value, is_signed)), head = List<u64>()
  spec original = numbers
  for taken in 0..order {
    invariant head.size == taken and numbers.size == values.size - taken
    invariant summed_from_each(head, numbers) == original

    head.push(zigzag(numbers[0]))
    numbers = steps_of(numbers)
  }

  // Unlike a mean or a minimum, a median isn't moved by an outlier.
  level = median(numbers, is_signed or order > 0)
  head.push(zigzag(level))
  errors = numbers.map(number => zigzag(number -% level))
  prove errors.map(error => Int.wrap(level + unzigzag(error))) == numbers
  Prediction { head, errors }
}

// Undoes `predict`.
fn restore(head: [u64], errors: [u64], is_signed: Bool) -> List<u64> {
  require head.size > 0

  claim result.size == errors.size + head.size - 1
  claim result == restored(head, errors, is_signed)

  order = head.size - 1
  level = unzigzag(head[order])
  var numbers = errors.map(error => level +% unzigzag(error))
  spec last = numbers
  for at in reverse 0..order {
    invariant numbers.size == errors.size + order - at
    invariant summed_from_each(head[..at], numbers) == summed_from_each(head[..order], last)

    numbers = running_sums(unzigzag(head[at]), numbers)
  }

  numbers.map(number => from_number(number, is_signed))
}

// A signed value is the number that the caller gave, and an unsigned one keeps its bits.
fn to_number(value: u64, is_signed: Bool) -> Int {
  claim from_number(result, is_signed) == value

  if is_signed { unzigzag(value) } else { Int.wrap(value) }
}

fn from_number(number: Int, is_signed: Bool) -> u64 {
  if is_signed { zigzag(number) } else { u64.wrap(number) }
}

fn steps_of(numbers: [Int]) -> List<Int> {
  require numbers.size > 0

  claim result.size == numbers.size - 1
  claim summed(numbers[0], result) == numbers by { sums_undo_steps(result, numbers) }

  List.filled_by(numbers.size - 1, at => numbers[at + 1] -% numbers[at])
}

fn running_sums(first: Int, steps: [Int]) -> List<Int> {
  claim result == summed(first, steps)

  var sums = List.filled(steps.size + 1, first), sum = first
  for at, step in steps {
    invariant sums[..at + 1] == summed(first, steps[..at]) and sum == sums[at]

    sum = sum +% step
    sums[at + 1] = sum
  }

  sums
}

// Unsigned values are compared as that, or those near 2^63 would go to opposite ends.
fn median(take numbers: List<Int>, is_signed: Bool) -> Int {
  require numbers.size > 0

  middle = numbers.size / 2
  flip = if is_signed { 0 } else { Int.min_value() }
  sorted.select_nth(edit numbers, middle, (a, b) => (a ^ flip) < (b ^ flip))
  numbers[middle]
}
