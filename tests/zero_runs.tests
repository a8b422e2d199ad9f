// What a run of zeros adds to the size of its block.
import ./series_sizes { signed_size_of, size_of, unsigned }

fn with_zeros(values: [Int], at: Int, count: Size) -> List<Int> {
  values[..at] + List.filled(count, 0) + values[at..]
}

fn squares(count: Size) -> List<Int> { List.filled_by(count, at => 1000 * at * at) }

test "zeros before, among or after a parabola take few bytes" {
  values = with_zeros(squares(600), each(0, 300, 600), 424)
  expect size_of(unsigned(values)) <= 74 and signed_size_of(values) <= 74
}

test "zeros after a parabola take few bytes in the largest block" {
  expect size_of(unsigned(with_zeros(squares(40_000), 40_000, 25_536)), 65_536) <= 74
}

test "zeros after a wave take few bytes" {
  wave = List.filled_by(600, at => (1e7 * (F64(at) / 200.0).sin()).round().to_int() else never)
  expect signed_size_of(with_zeros(wave, 600, 424)) <= 702
}

test "zeros after each of 100 arcs take few bytes" {
  block = with_zeros(List.filled_by(600, at => 4905 * at * (600 - at)), 600, 424)
  expect signed_size_of(List.filled_by(102_400, at => block[at % 1024])) <= 6600
}
