// What the encoder and the decoder both know about a context. Each end shows it every value, so it
// changes alike in both, and no parameter has to be sent.
//
// These rules are part of the format: after a change to them, older packets would decode wrongly.

part of golomb

// Each number counts for a sixteenth of the average.
const window_shift = 4

// A moving average. The sum is 16 times the average, or a little more, since it decays in whole
// steps. That excess of about half a unit is what the best Rice shift for a small mean calls for.
type Average { sum: u64 = 0 }

// The Rice shift that suits the average, which is its logarithm, rounded down.
fn Average.shift(self) -> Shift { (@sum >> (window_shift + 1)).bit_width() }

// A number counts for no more than 32 divisors, so one outlier can't spoil the codes that follow
// it. It also counts for less than 2^60, so that the sum fits in a u64.
fn Average.after(self, number: u64) -> Average {
  // However large or small a number is, it moves the shift by only a step or two.
  claim @shift() - 1 <= result.shift() <= @shift() + 2

  limit = (u64(1) << min(@shift() + 5, 64 - window_shift)) - 1
  Average { sum: @sum - (@sum >> window_shift) + min(number, limit) }
}

type Context { values: Average = Average {} }

fn Context.after(self, value: u64) -> Context { Context { values: @values.after(value) } }
