test zigzag {
  0               => 0
  -1              => 1
  1               => 2
  Int.max_value() => 0xffff_ffff_ffff_fffe
  Int.min_value() => 0xffff_ffff_ffff_ffff
}

test "every u64 stands for one signed number" (value: u64) {
  expect zigzag(unzigzag(value)) == value
}

test "a failure says what's wrong" {
  expect Damaged.all.map(damage => "{damage}") == [
    "the data ends before its last value",
    "the data holds a number that's out of range",
    "the data goes on after its last value",
    "the previous packet has values that weren't read",
  ]

  too_many = TooManyValues { count: 3, max_values: 2 }
  expect "{too_many}" == "the packet has 3 values, and max_values is 2"
}
