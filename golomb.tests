import ./tests/plain
import ./tests/samples

test zigzag {
  0               => 0
  -1              => 1
  1               => 2
  Int.max_value() => 0xffff_ffff_ffff_fffe
  Int.min_value() => 0xffff_ffff_ffff_ffff
}

test "every u64 stands for one signed number" (value: u64) {
  expect zigzag(unzigzag(value)) == value
}

test "a failure says what's wrong" {
  expect Damaged.all.map(damage => "{damage}") == [
    "the data ends before its last value",
    "the data holds a number that's out of range",
    "the data goes on after its last value",
    "the previous packet has values that weren't read",
  ]

  too_many = TooManyValues { count: 3, max_values: 2 }
  expect "{too_many}" == "there are 3 values, and max_values is 2"
}

fn average_of(number: u64, count: Size) -> Average {
  var average = Average {}
  for _ in 0..count { average = average.after(number) }
  average
}

test "the shift starts at 0, stops at 59, and falls by about 1 for every 11 small values" {
  expect Average {}.shift() == 0
  var average = average_of(u64.max_value(), 1000)
  expect average.shift() == 59
  for _ in 0..110 { average = average.after(0) }
  expect average.shift() == 49
}

// The claims on these are about calls that return, so this shows that they do.
test "the round trips hold when they're run" (values: List<u8>, size: u8, code: Code, large: u64) {
  flags = values.map(value => value % 2 == 1)
  expect codeword_comes_back(code, large, flags, flags)

  items = values.map(value => Item { context: value % 3, value: value / 64 })
  expect stream_comes_back([items, [], items], 3)
  expect batch_is_first_packet(items.map(item => item.value))

  var encoder = Encoder(3)
  _ = send(edit encoder, items)
  longer = send(edit encoder, items) + [0]
  expect damaged_packet_is_refused([items], items, 3, longer.first_items(size))
}

test "the rules for a series hold when they're run" (values: List<u64>, size: u8, start: u8) {
  (block_size, count) = (1 + size % 9, values.size)
  for unit in [1, 2] {
    expect series_comes_back(values, block_size, unit, min(start, count), count, count)
    expect signed_series_comes_back(
      values.map(unzigzag),
      block_size,
      unit,
      min(start, count),
      count,
      count,
    )
    expect series_is_within_bound(values, start % 2 == 1, block_size, unit)
  }
}

test "the rule for a unit's size holds when it's run" {
  expect unit_takes_few_bytes([1000, 0, 7000], [1, 0, 7], 2, 1000)
  expect signed_unit_takes_few_bytes([-50, 0, 25], [-2, 0, 1], 2, 25)
}

test "no estimate of a size is too low" (parts: List<(u64, u8)>) {
  numbers = parts.first_items(40).map(((number, shift)) => number >> (shift % 64))
  Fitted { code, size } = rough_fit(numbers)
  expect size >= encode(numbers, code).size
  expect packet_size(numbers) == encode_adaptive(numbers).size
}

test "a rough fit is within a thousandth of the best, and 2 bytes" {
  numbers = samples.geometric(1, 4000, each(0.3, 3.0, 16.0, 100.0, 3e4, 1e9, 1e17))
  best = encode(numbers, fit(numbers)).size
  expect rough_fit(numbers).size <= best + best / 1000 + 2
}

// No test has time for the runs that would teach a context most of these states.
test "a context that has learned anything follows the plain version" (
  sums: (u64, u64, u64),
  scales: (u8, u8, u8),
  parts: List<(u8, u64)>,
) {
  (value_sum, run_sum) = (sums.0 >> (scales.0 % 64), sums.1 >> (scales.1 % 64))
  check_from(value_sum, run_sum, Int(sums.2 >> (2 + scales.2 % 62)), parts.first_items(6))
}

test "a context follows the plain version at every shift, and after runs of every size" {
  for width in 0..63 {
    sum = u64(3) << width
    check_from(sum, 0, 0, [(0, sum), (9, 1), (0, 0), (2, u64.max_value())])
    for zeros in [0, 1 << width] { check_from(0, sum, zeros, [(3, 1), (0, 2), (11, 1)]) }
  }
}

// Each part is some zeros, and a value after them.
fn check_from(value_sum: u64, run_sum: u64, zeros: Int, parts: [(u8, u64)]) {
  values = parts.flat_map(((run, value)) => List.filled(run % 12, u64(0)) + [value])
  var encoder = Encoder()
  var model: List<plain.Context> = [plain.Context { value_sum, run_sum, zeros }]
  encoder.contexts[0].state = Context {
    values: Average { sum: value_sum },
    runs: Average { sum: run_sum },
    zeros: u64(zeros),
  }

  for value in values { encoder.put(value) }
  expect encoder.flush() == plain.packet(edit model, values.map(value => (0, value)))
  state = encoder.contexts[0].state
  expect model[0] == plain.Context {
    value_sum: state.values.sum,
    run_sum: state.runs.sum,
    zeros: Int(state.zeros),
  }
}

test "a packet can go on past the count of values that the proofs stop at" {
  var encoder = Encoder(), decoder = Decoder()
  for _ in 0..10 { encoder.put(0) }

  // This stands for putting 2^50 more zeros.
  encoder.count += 1 << 50
  encoder.runs[0].length += 1 << 50
  for value in [u64(0), 3] { encoder.put(value) }
  count = plain.codeword(:delta, (1 << 50) + 12)
  packet = encoder.flush()
  expect packet == plain.packed("{count} 11111111 {plain.codeword(:gamma, (1 << 50) + 3)} 001")
  decoder.load(packet)
  expect decoder.remaining == (1 << 50) + 12
}
