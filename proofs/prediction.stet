// What a prediction stands for, and that running sums undo steps.

part of golomb

// The values that a head and its errors stand for.
spec fn restored(head: [u64], errors: [u64], is_signed: Bool) -> [u64] {
  opaque

  level = head.last() else return []
  numbers = errors.map(error => Int.wrap(unzigzag(level) + unzigzag(error)))
  summed_from_each(head[..head.size - 1], numbers)
    .map(each => from_number(Int.wrap(each), is_signed))
}

// Sums the numbers once for each of `firsts`, starting with the last of those.
spec fn summed_from_each(firsts: [u64], numbers: [Int]) -> [Int] {
  decreases firsts.size

  first = firsts.last() else return numbers
  summed_from_each(firsts[..firsts.size - 1], summed(unzigzag(first), numbers))
}

spec fn summed(first: Int, steps: [Int]) -> [Int] {
  claim result.size == steps.size + 1

  step = steps.last() else return [first]
  before = summed(first, steps[..steps.size - 1])
  before + [Int.wrap(before[before.size - 1] + step)]
}

spec fn are_steps_of(steps: [Int], numbers: [Int]) -> Bool {
  numbers.size == steps.size + 1
    and every at, step in steps { numbers[at + 1] == Int.wrap(numbers[at] + step) }
}

proof fn sums_undo_steps(steps: [Int], numbers: [Int]) {
  require are_steps_of(steps, numbers)

  claim summed(numbers[0], steps) == numbers

  if steps.size > 0 {
    sums_undo_steps(steps[..steps.size - 1], numbers[..steps.size])
  }
}
