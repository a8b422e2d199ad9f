import system { FakeLog, FakeStdout }

test "the demo's values come back, and a fitted code is its smallest" {
  var stdout = FakeStdout.new()
  code = with Console = edit stdout, Log = FakeLog.new() { main() }
  expect code == 0
  expect stdout.out.utf8_lossy().lines() == [
    "14509 document ids, as gaps:",
    "  golomb(47)  13733 bytes",
    "  rice(6)     13871 bytes",
    "  gamma       19416 bytes",
    "  delta       18024 bytes",
    "3600 readings an hour from each of 3 sensors:",
    "  hour 1, motor off  936 bytes",
    "  hour 2, motor on   6120 bytes",
    "  hour 3, motor on   6090 bytes",
    "  hour 4, motor off  927 bytes",
  ]
}
