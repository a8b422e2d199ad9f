// What a value that isn't a multiple of the unit adds to the size of its block.
import ./outliers { replaced }
import ./series_sizes { signed_size_of, size_of }

// Returns the size of 100,000 timestamps, when the last of every so many is changed.
fn size_with_changes(period: Int, change: fn(u64) -> u64) -> Size {
  timestamps = List.filled_by(100_000, at => {
    timestamp = u64(1_700_000_000_000 + 1000 * at + at % 3) * 1_000_000
    if at % period == period - 1 { change(timestamp) } else { timestamp }
  })

  size_of(timestamps, unit: 1_000_000)
}

test "timestamps keep their unit's saving when a few are missing, or are off by one" {
  expect size_with_changes(1000, _ => u64.max_value()) <= 36_100
  expect size_with_changes(1000, timestamp => timestamp + 1) <= 36_100
  expect size_with_changes(200, _ => u64.max_value()) <= 56_100
}

test "prices keep their unit's saving when one is between two ticks" {
  prices = List.filled_by(1024, at => 25 * (at % 7 - 3))
  expect signed_size_of(replaced(prices, 500, each(-26, Int.max_value())), unit: 25) <= 258
}
