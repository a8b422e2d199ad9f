// What a run of zeros adds to the size of its block.
import random
import ./samples { replaced, unsigned, wave, with_zeros }
import ./series_checks { signed_size_of, size_of }

fn squares(count: Size) -> List<Int> { List.filled_by(count, at => 1000 * at * at) }

test "zeros before, among or after a parabola take few bytes" {
  values = with_zeros(squares(600), each(0, 300, 600), 424)
  expect size_of(unsigned(values)) <= 74 and signed_size_of(values) <= 74
}

test "zeros after a parabola take few bytes in the largest block" {
  expect size_of(unsigned(with_zeros(squares(40_000), 40_000, 25_536)), 65_536) <= 74
}

test "zeros after a wave take few bytes" {
  expect signed_size_of(with_zeros(wave(600, 10_000_000, 200), 600, 424)) <= 702
}

test "zeros after each of 100 arcs take few bytes" {
  block = with_zeros(List.filled_by(600, at => 4905 * at * (600 - at)), 600, 424)
  expect signed_size_of(List.filled_by(102_400, at => block[at % 1024])) <= 6600
}

test "short runs are taken out along with a long one" {
  var values = List.filled_by(1024, at => u64(1_000_000_000 + 60 * at))
  for (start, end) in [(100, 103), (400, 410), (700, 770)] { values[start..end].fill(0) }
  expect size_of(values) == 73
}

// Some signals are far from 0, and some cross it.
fn signal(edit rng: random.Rng, count: Size) -> List<Int> {
  level = if rng.chance(0.3) { 0 } else { samples.any_width(edit rng, 50) }
  samples.signal(edit rng, count).map(value => value + level)
}

fn check_run(values: [Int], at: Int, zeros: Size, unit: Int = 1) {
  longer = with_zeros(values, at, zeros)
  expect signed_size_of(longer, 65_536, unit) <= signed_size_of(values, 65_536, unit) + 50
  expect size_of(unsigned(longer), 65_536, unit) <= size_of(unsigned(values), 65_536, unit) + 50
}

test "a run of 64 or more zeros adds at most 50 bytes to a signal of any kind, in any unit" {
  var rng = random.new(each(0..300))
  (zeros, unit) = (64 + samples.any_width(edit rng, 9), 1 + samples.any_width(edit rng, 10))
  values = signal(edit rng, 1 + rng.below(1024 - zeros)).map(value => value * unit)
  for at in [0, rng.below(values.size), values.size] { check_run(values, at, zeros, unit) }
}

test "a run of zeros adds at most 50 bytes among any values" (values: List<Int>, at: u8, more: u8) {
  others = values.first_items(100)
  check_run(others, min(at, others.size), 64 + Int(more))
}

// Two levels all but tie on this wave, and the run takes in its first value.
test "a run adds at most 50 bytes to a wave whose first value is 0" {
  check_run(wave(23_026, 96_990_983_730, 15), 0, 42_510)
}

test "each of several runs adds at most 50 bytes to the largest block" {
  var rng = random.new(each(0..8))
  var values = signal(edit rng, 40_000)
  for zeros in [64, 20_000, 100] {
    at = rng.below(values.size)
    check_run(values, at, zeros)
    values = with_zeros(values, at, zeros)
  }
}

// Left in, the first run would put the median at 50, and the second would move it away again.
test "a run adds at most 50 bytes to a block that has another" {
  var rng = random.new(1)
  values = List.filled_by(600, at => if at * 9 % 20 < 9 { 50 } else { rng.below(1 << 40) })
  check_run(with_zeros(values, 400, 80), 200, 800)
}

test "an outlier in a run of zeros, or at its edge, adds at most 50 bytes" {
  var rng = random.new(each(0..150))
  (start, zeros) = (rng.below(900), each(10, 64, 100))
  values = with_zeros(samples.signal(edit rng, 900).map(value => value + (1 << 42)), start, zeros)
  for offset in [0, 1, rng.below(zeros), zeros - 1] {
    spoiled =
      replaced(values, start + offset, rng.choice([-1, 1 << 62, Int.min_value()]) else never)
    expect size_of(unsigned(spoiled)) <= size_of(unsigned(values)) + 50
  }
}
