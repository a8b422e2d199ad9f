// Lemmas about the format of a packet, and for the calls that take a whole run in one step.

part of golomb

proof fn first_item(tracks: [Track], items: [Item]) {
  require items.size > 0, 0 <= items[0].context < tracks.size

  spec context = items[0].context
  spec value = items[0].value

  claim item_digits(tracks, items)
    == tracks[context].digits(value, zeros_ahead(items, context))
      + item_digits(tracks.with_item_at(context, tracks[context].after(value)), items[1..])
}

proof fn length_of_items(tracks: [Track], items: [Item]) {
  decreases items.size

  claim item_digits(tracks, items).size <= (129 + 101) * items.size

  if items.first() is some(first) and tracks.get(first.context) is some(track) {
    length_of_items(tracks.with_item_at(first.context, track.after(first.value)), items[1..])
  }
}

// Whether `rest` is what the bytes hold from `at` on, as far as they go, and it ends at `end`.
spec fn has_left(bytes: [u8], at: Int, rest: [Int], end: Int) -> Bool {
  agrees(bytes, at, rest) and at + rest.size == end
}

// The bits for the last values of a batch, when no run is open.
spec fn rest_of_batch(state: Context, values: [u64]) -> [Int] {
  opaque

  claim values.size > 0 or result == []

  item_digits([Track { state }], in_one_context(values))
}

proof fn batch_fields(values: [u64]) {
  claim batch_digits(values)
    == delta_digits(u64.wrap(values.size)) + rest_of_batch(Context {}, values)
  claim batch_digits(values).size <= 77 + (129 + 101) * values.size

  length_of_items([Track { state: Context {} }], in_one_context(values))
}

proof fn first_of_batch(track: Track, values: [u64]) {
  require values.size > 0

  claim item_digits([track], in_one_context(values))
    == track.digits(values[0], zeros_ahead(in_one_context(values), 0))
      + item_digits([track.after(values[0])], in_one_context(values[1..]))
}

proof fn plain_step(state: Context, values: [u64], at: Int) {
  require 0 <= at < values.size, not state.is_in_run_mode()

  claim rest_of_batch(state, values[at..])
    == Code.rice(state.values.shift()).digits(values[at])
      + rest_of_batch(state.after(values[at]), values[at + 1..])
}

// How many zeros the values start with.
spec fn run_length(values: [u64]) -> Int {
  claim 0 <= result <= values.size
  claim every i in 0..result { values[i] == 0 }
  claim result == values.size or values[result] != 0

  if values.first() == 0 { 1 + run_length(values[1..]) } else { 0 }
}

// The bits for the value that ends a run, at `at`, and for those after it.
spec fn rest_after_run(state: Context, values: [u64], at: Int) -> [Int] {
  value = values.get(at) else return []
  Code.rice(state.values.shift()).digits(value -% 1)
    + rest_of_batch(state.after(value), values[at + 1..])
}

proof fn run_step(state: Context, values: [u64], at: Int) {
  require 0 <= at < values.size <= 1 << 56, state.is_in_run_mode()

  spec zeros = run_length(values[at..])

  claim rest_of_batch(state, values[at..])
    == state.run_code().digits(u64(zeros))
      + rest_after_run(state.after_run(u64(zeros)), values, at + zeros)

  run_is_zeros_ahead(values[at..])
  if zeros > 0 { rest_of_open_run(state.after(0), values, at + 1) }
  prove state.after_run(0) == state
  prove zeros == 0 or state.after(0).after_run(u64(zeros - 1)) == state.after_run(u64(zeros))
  unfold rest_of_batch
}

proof fn run_is_zeros_ahead(values: [u64]) {
  claim zeros_ahead(in_one_context(values), 0) == run_length(values)

  if values.size > 0 { run_is_zeros_ahead(values[1..]) }
}

proof fn rest_of_open_run(state: Context, values: [u64], at: Int) {
  require 0 <= at <= values.size <= 1 << 56, state.is_in_run_mode()
  decreases values.size - at

  spec zeros = run_length(values[at..])

  claim item_digits([Track { state, is_run_open: true }], in_one_context(values[at..]))
    == rest_after_run(state.after_run(u64(zeros)), values, at + zeros)

  if at < values.size {
    first_of_batch(Track { state, is_run_open: true }, values[at..])
    if zeros > 0 {
      rest_of_open_run(state.after(0), values, at + 1)
      prove state.after(0).after_run(u64(zeros - 1)) == state.after_run(u64(zeros))
    }
  }
}

// Whether decode_adaptive has read the first of the expected values, and the rest are still to
// come.
spec fn follows_batch(
  packet: [u8],
  expected: [u64],
  done: [u64],
  state: Context,
  position: Int,
) -> Bool {
  done.size <= expected.size
    and done == expected[..done.size]
    and has_left(
      packet,
      position,
      rest_of_batch(state, expected[done.size..]),
      batch_digits(expected).size,
    )
}

// The codewords that the reader of a batch meets next, and what's left after them.
spec fn is_next_in_batch(
  packet: [u8],
  expected: [u64],
  at: Int,
  state: Context,
  position: Int,
  end: Int,
) -> Bool {
  require 0 <= at < expected.size <= 1 << 56

  if not state.is_in_run_mode() {
    return is_next_value(packet, expected, at, state, position, end)
  }

  zeros = run_length(expected[at..])
  run = state.run_code().digits(u64(zeros))
  agrees(packet, position, run)
    and if at + zeros == expected.size {
      position + run.size == end
    } else {
      is_next_value(
        packet,
        expected,
        at + zeros,
        state.after_run(u64(zeros)),
        position + run.size,
        end,
      )
    }
}

spec fn is_next_value(
  packet: [u8],
  expected: [u64],
  at: Int,
  state: Context,
  position: Int,
  end: Int,
) -> Bool {
  require 0 <= at < expected.size

  number = if state.is_in_run_mode() { expected[at] -% 1 } else { expected[at] }
  codeword = Code.rice(state.values.shift()).digits(number)
  rest = rest_of_batch(state.after(expected[at]), expected[at + 1..])
  agrees(packet, position, codeword) and has_left(packet, position + codeword.size, rest, end)
}

proof fn batch_goes_on(
  packet: [u8],
  expected: [u64],
  at: Int,
  state: Context,
  position: Int,
  end: Int,
) {
  require 0 <= at < expected.size <= 1 << 56,
    has_left(packet, position, rest_of_batch(state, expected[at..]), end)

  claim is_next_in_batch(packet, expected, at, state, position, end)

  code = Code.rice(state.values.shift())
  zeros = run_length(expected[at..])
  run = state.run_code().digits(u64(zeros))
  if state.is_in_run_mode() {
    run_step(state, expected, at)
    agrees_in_parts(
      packet,
      position,
      run,
      rest_after_run(state.after_run(u64(zeros)), expected, at + zeros),
    )
    if expected.get(at + zeros) is some(value) {
      agrees_in_parts(
        packet,
        position + run.size,
        code.digits(value -% 1),
        rest_of_batch(state.after_run(u64(zeros)).after(value), expected[at + zeros + 1..]),
      )
    }
  } else {
    plain_step(state, expected, at)
  }
}
