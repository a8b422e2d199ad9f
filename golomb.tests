test zigzag {
  0               => 0
  -1              => 1
  1               => 2
  Int.max_value() => 0xffff_ffff_ffff_fffe
  Int.min_value() => 0xffff_ffff_ffff_ffff
}

test "every u64 stands for one signed number" (value: u64) {
  expect zigzag(unzigzag(value)) == value
}
