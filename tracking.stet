// What the encoder and the decoder both know about a context. Each end shows it every value, so it
// changes alike in both, and no parameter has to be sent.
//
// These rules are part of the format: after a change to them, older packets would decode wrongly.

part of golomb

// Each number counts for a sixteenth of the average.
const window_shift = 4

// A moving average. The sum is 16 times the average, or a little more, since it decays in whole
// steps. That excess of about half a unit is what the best Rice shift for a small mean calls for.
type Average { sum: u64 = 0 }

// The Rice shift that suits the average, which is its logarithm, rounded down.
fn Average.shift(self) -> Shift { (@sum >> (window_shift + 1)).bit_width() }

// A number counts for no more than 32 divisors, so one outlier can't spoil the codes that follow
// it. It also counts for less than 2^60, so that the sum fits in a u64.
inline fn Average.after(self, number: u64) -> Average {
  // However large or small a number is, it moves the shift by only a step or two.
  claim @shift() - 1 <= result.shift() <= @shift() + 2

  // It follows the numbers: it moves toward each, unless it's at its top, and never past it.
  spec before = @sum >> window_shift

  claim min(before, number) <= result.sum >> window_shift <= max(before, number)
  claim if number < before { result.sum < @sum }
  claim if number > before and @shift() < 59 { result.sum > @sum }

  limit = (u64(1) << min(@shift() + 5, 64 - window_shift)) - 1
  Average { sum: @sum - (@sum >> window_shift) + min(number, limit) }
}

// This many zeros in a row switch a context into run mode.
const zeros_before_run = 8

// `zeros` counts the zeros since the context's last other value, and `runs` averages those counts.
type Context { values: Average = Average {}, runs: Average = Average {}, zeros: u64 = 0 }

// In run mode, zeros are counted and not coded. A context that usually has two or more together
// doesn't wait to see them, and once it's in run mode, only a value other than 0 can end that.
fn Context.is_in_run_mode(self) -> Bool { @zeros >= zeros_before_run or @runs.shift() > 0 }

// The code for the length of a run. If runs have been rare, there's no telling how long this one
// is, which suits gamma.
fn Context.run_code(self) -> Code {
  if @runs.shift() == 0 { :gamma } else { :rice(@runs.shift()) }
}

inline fn Context.after(self, value: u64) -> Context {
  claim if @is_in_run_mode() and value == 0 { result.is_in_run_mode() }

  // `values` follows just the numbers that are coded with its shift.
  values = if not @is_in_run_mode() {
    @values.after(value)
  } else if value > 0 {
    @values.after(value - 1)
  } else {
    @values
  }

  if value > 0 {
    return Context { values, runs: @runs.after(@zeros), zeros: 0 }
  }

  // The average treats all counts from 2^60 up alike, so saturating changes nothing.
  Context { values, runs: @runs, zeros: @zeros.saturating_add(1) }
}

// Does what that many calls of `after(0)` do in run mode.
fn Context.after_run(self, zeros: u64) -> Context {
  claim if @is_in_run_mode() { result == @after_zeros(zeros) }

  Context { ..self, zeros: @zeros.saturating_add(zeros) }
}

spec fn Context.after_zeros(self, count: Int) -> Context {
  if count <= 0 { self } else { @after_zeros(count - 1).after(0) }
}
