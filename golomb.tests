test zigzag {
  0               => 0
  -1              => 1
  1               => 2
  Int.max_value() => 0xffff_ffff_ffff_fffe
  Int.min_value() => 0xffff_ffff_ffff_ffff
}

test "every u64 stands for one signed number" (value: u64) {
  expect zigzag(unzigzag(value)) == value
}

test "a failure says what's wrong" {
  expect Damaged.all.map(damage => "{damage}") == [
    "the data ends before its last value",
    "the data holds a number that's out of range",
    "the data goes on after its last value",
    "the previous packet has values that weren't read",
  ]

  too_many = TooManyValues { count: 3, max_values: 2 }
  expect "{too_many}" == "the packet has 3 values, and max_values is 2"
}

fn average_of(number: u64, count: Size) -> Average {
  var average = Average {}
  for _ in 0..count { average = average.after(number) }
  average
}

test "the shift starts at 0, stops at 59, and falls by about 1 for every 11 small values" {
  expect Average {}.shift() == 0
  var average = average_of(u64.max_value(), 1000)
  expect average.shift() == 59
  for _ in 0..110 { average = average.after(0) }
  expect average.shift() == 49
}

// The claims on these are about calls that return, so this shows that they do.
test "the round trips hold when they're run" (values: List<u8>, size: u8, code: Code, large: u64) {
  flags = values.map(value => value % 2 == 1)
  expect codeword_comes_back(code, large, flags, flags)

  items = values.map(value => Item { context: value % 3, value: value / 64 })
  expect stream_comes_back([items, [], items], 3)
  expect batch_is_first_packet(items.map(item => item.value))

  var encoder = Encoder(3)
  _ = send(edit encoder, items)
  longer = send(edit encoder, items) + [0]
  expect damaged_packet_is_refused([items], items, 3, longer.first_items(size))
}
