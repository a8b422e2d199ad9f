// Finds a block's worst outlier, and a value to code in its place, which a patch turns back into
// it. Left in, it could spoil three errors, and throw a packet out of run mode or raise its shift
// for long after.
//
// These are only guesses. A bad one costs bytes, and never changes what's read back.

part of golomb

// With fewer values, there's too little to tell an outlier by, or for one to spoil.
const min_count_for_outlier = 8

// How many numbers on each side of an outlier are used to guess it. The two just before it give a
// level and a slope, and one more checks them. Two after it check that the same ones carry on.
const neighbors_before = 3
const neighbors_after = 2

// Returns the values with their worst outlier replaced, or none if no value stands out.
fn without_outlier(values: [u64], is_signed: Bool) -> List<u64>? {
  claim if result is some(other) { other.size == values.size }

  if values.size < min_count_for_outlier { return none }
  numbers = values.map(value => to_number(value, is_signed))
  at = try find_outlier(numbers, is_signed)

  // Near the start there's too little before it to guess from, so the numbers are read backward.
  guess = if at >= neighbors_before {
    likely_number(numbers, at)
  } else {
    likely_number(numbers.reversed(), numbers.size - 1 - at)
  }

  var changed = copy values
  changed[at] = from_number(guess, is_signed)
  changed
}

// An outlier stands out by more bits than a usual step has, and this many more, so it's over about
// 16 steps high. That's near where a code that suits the steps starts to escape. Anything lower
// takes only a few bytes where it is, and a block's first patch takes at least 7.
const outlier_margin_bits = 4

// Returns the position of the number that's furthest above or below both of its neighbors, if
// that's by far more than a usual step.
simd fn find_outlier(numbers: [Int], is_signed: Bool) -> Size? {
  require numbers.size >= min_count_for_outlier

  claim if result is some(found) { found < numbers.size }

  keys = numbers.map(number => order_key(number, is_signed))
  last = keys.size - 1

  // A number at either end is compared with the two beside it.
  var worst: Size = 0, height = protrusion(keys[0], keys[1], keys[2]), step_bits = 0
  for at in 1..=last {
    other = if at < last { at + 1 } else { at - 2 }
    own = protrusion(keys[at], keys[at - 1], keys[other])
    if own > height { (worst, height) = (at, own) }
    step_bits += (max(keys[at], keys[at - 1]) - min(keys[at], keys[at - 1])).bit_width()
  }

  if height.bit_width() > step_bits / last + outlier_margin_bits { worst } else { none }
}

inline fn protrusion(key: u64, a: u64, b: u64) -> u64 {
  max(key.saturating_sub(max(a, b)), min(a, b).saturating_sub(key))
}

// Guesses a number from the other place whose surroundings are most like its own, apart from their
// level and slope. So it's exact in a repeating pattern, a ramp or a parabola.
fn likely_number(numbers: [Int], at: Size) -> Int {
  require neighbors_before <= at < numbers.size

  after = min(neighbors_after, numbers.size - 1 - at)
  var guess = numbers[at - 1], least_miss = u64.max_value()
  for place in neighbors_before..numbers.size - after {
    level = numbers[at - 1] -% numbers[place - 1]
    slope = level -% (numbers[at - 2] -% numbers[place - 2])

    // Offsets -2 and -1 can't miss, since they gave the level and the slope, and 0 is the outlier.
    var miss = u64(0)
    for offset in [-neighbors_before, 1, neighbors_after] {
      if offset > after { break }
      expected = numbers[place + offset] +% level +% slope *% (offset + 1)
      miss = max(miss, zigzag(numbers[at + offset] -% expected))
    }

    if place != at and miss < least_miss {
      (guess, least_miss) = (numbers[place] +% level +% slope, miss)
    }
  }

  guess
}
