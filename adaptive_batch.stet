// The adaptive code for a whole batch in one context. The bytes are those of an Encoder's first
// packet, but with all the values at hand, a run can be counted or filled in one go.

part of golomb

// Returns a packet that follows the values as they drift, and counts their runs of zeros.
pub simd fn encode_adaptive(values: [u64]) -> List<u8> {
  claim never panics
  claim terminates
  claim if values.size <= max_proved_count { is_packed(result, batch_digits(values)) }

  var writer = new_writer(), state = Context {}, at: Size = 0
  proof batch_fields(values)
  write_delta(edit writer, u64(values.size))
  while at < values.size {
    invariant if values.size <= max_proved_count {
      has_room(writer)
        and written(writer) + rest_of_batch(state, values[at..]) == batch_digits(values)
    }

    if state.is_in_run_mode() {
      zeros = values[at..].find_where(value => value != 0) else { values.size - at }
      prove zeros == run_length(values[at..])
      proof run_step(state, values, at)
      state.run_code().write(edit writer, u64(zeros))
      state = state.after_run(u64(zeros))
      at += zeros
      if at == values.size { break }
      Code.rice(state.values.shift()).write(edit writer, values[at] - 1)
    } else {
      proof plain_step(state, values, at)
      Code.rice(state.values.shift()).write(edit writer, values[at])
    }

    state = state.after(values[at])
    at += 1
  }

  finish(writer)
}

// Returns the values in a packet from `encode_adaptive`. A few bytes can stand for a run that would
// fill the memory, so pass `max_values` if they come from outside.
pub simd fn decode_adaptive(
  packet: [u8],
  max_values: Size = system.default_decode_limit,
) -> List<u64> fails Damaged | TooManyValues {
  claim never panics
  claim terminates
  claim if succeeds { result.size <= max_values }

  // A packet gives back its values. If it's cut short, or anything but padding follows, it fails.
  claim every expected: List<u64> {
    if agrees(packet, 0, batch_digits(expected)) {
      if expected.size > max_values {
        fails
      } else if is_packed(packet, batch_digits(expected)) {
        succeeds and result == expected
      } else if batch_digits(expected).size > 8 * packet.size {
        fails Damaged.truncated
      } else {
        fails Damaged.trailing_bits
      }
    }
  }

  prove every expected: List<u64> {
    if agrees(packet, 0, batch_digits(expected)) {
      agrees(packet, 0, delta_digits(u64(expected.size)))
        and follows_batch(packet, expected, [], Context {}, delta_digits(u64(expected.size)).size)
    }
  } by {
    batch_fields(expected)
  }

  var reader = bits.reader(packet)
  count = read_count(edit reader)
  if count > max_values { fail TooManyValues { count, max_values } }

  // The count may be false, so it's only given memory up front as far as the packet's size backs
  // it.
  var values = List<u64>(), state = Context {}
  values.reserve(min(count, reader.remaining()))
  while values.size < count {
    invariant source(reader) == packet
    invariant every expected: List<u64> {
      if agrees(packet, 0, batch_digits(expected)) {
        expected.size == count and follows_batch(packet, expected, values, state, reader.position)
      }
    }

    prove every expected: List<u64> {
      if agrees(packet, 0, batch_digits(expected)) {
        is_next_in_batch(
          packet,
          expected,
          values.size,
          state,
          reader.position,
          batch_digits(expected).size,
        )
      }
    } by {
      batch_goes_on(
        packet,
        expected,
        values.size,
        state,
        reader.position,
        batch_digits(expected).size,
      )
    }

    var value = u64(0)
    if state.is_in_run_mode() {
      zeros = state.run_code().read(edit reader)
      if zeros > u64(count - values.size) { fail Damaged.trailing_bits }
      values.grow_by(Int(zeros), 0)
      state = state.after_run(zeros)
      if values.size == count { break }
      value = read_run_end(edit reader, state.values.shift())
    } else {
      value = Code.rice(state.values.shift()).read(edit reader)
    }

    values.push(value)
    state = state.after(value)
  }

  check_padding(reader)
  values
}
