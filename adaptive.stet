// An encoder and a decoder that follow the values as they drift, separately in each context.
//
// A packet has the count of its values in delta, then each value in the Rice code that its context
// has chosen, and then zeros up to a whole byte.
//
// A context in run mode instead gives the number of its zeros that come next, in the place of the
// first. Those zeros take no other bits, and the value that ends them is coded less 1. A run can be
// empty, can span other contexts' values, and stops at the end of the packet.

part of golomb

// A run's length isn't known until it ends, and by then other contexts may have written more. So
// runs are kept aside, and `flush` inserts each at its position in the body.
data Run { position: Size, code: Code, length: u64 = 0, context: Size }

// `open_run` is the index of the run that this context's zeros are being added to.
data EncoderContext { state: Context = Context {}, open_run: Size? = none }

// Codes a stream of values as packets. Give values of different kinds different contexts, such as
// one for each channel, or one for each size of the value before.
pub type Encoder {
  contexts: List<EncoderContext>,
  runs: List<Run> = [],
  body: bits.Writer,
  body_bits: Size = 0,
  count: Size = 0,
}
  claim every run in @runs { run.context < @contexts.size and run.length <= @count }
  claim every index, context in @contexts {
    if context.open_run is some(at) { at < @runs.size and @runs[at].context == index }
  }

pub fn Encoder.new(context_count: Size = 1) -> Encoder {
  claim result.contexts.size == context_count
  claim every context in result.contexts { context.state == Context {} }
  claim result.is_empty()

  Encoder { contexts: List.filled(context_count, EncoderContext {}), body: new_writer() }
}

pub fn Encoder.context_count(self) -> Size { @contexts.size }

// Adds a value to the packet. The decoder has to ask for it in the same context.
pub fn Encoder.put(edit self, value: u64, context: Int = 0) {
  require 0 <= context < @context_count()

  claim terminates
  claim @contexts.size == old @contexts.size
  claim every index, other in old @contexts {
    @contexts[index].state == if index == context { other.state.after(value) } else { other.state }
  }

  // Whatever is put later, the packet is the one that has this value before it.
  claim if (old self).is_valid() and old @count < max_proved_count {
    @is_valid() and @count == old @count + 1 and every rest: List<Item> {
      @packet_with(rest) == (old self).packet_with([Item { context, value }] + rest)
    }
  }

  EncoderContext { state, open_run } = @contexts[context]
  var still_open: Size? = none
  if not state.is_in_run_mode() {
    @write(value, state.values.shift())
  } else {
    index = open_run else { @start_run(state.run_code(), context) }
    if value > 0 {
      @write(value - 1, state.values.shift())
    } else {
      edit run = @runs.get(index) else never
      run.length += 1
      still_open = index
    }
  }

  @contexts[context] = EncoderContext { state: state.after(value), open_run: still_open }
  @count += 1
  proof if (old self).is_valid() and old @count < max_proved_count {
    prove is_after_put(old self, self, Item { context, value })
    prove written(@body) == written(old @body) + body_digits(state, value)
    prove every rest: List<Item> {
      @packet_with(rest) == (old self).packet_with([Item { context, value }] + rest)
    } by {
      put_keeps_packet(old self, self, Item { context, value }, rest)
    }
  }
}

fn Encoder.start_run(edit self, code: Code, context: Size) -> Size {
  proved require context < @contexts.size

  @runs.push(Run { position: @body_bits, code, context })
  @runs.size - 1
}

inline fn Encoder.write(edit self, number: u64, shift: Shift) {
  Code.rice(shift).write(edit @body, number)
  @body_bits = Size.of(@body_bits + rice_bit_count(number, shift))
    else panic("a packet that fits in memory has under 2^56 bits")
}

// Returns a packet of the values that were put since the last one. The contexts keep what they've
// learned, so the decoder needs every packet, in order.
pub fn Encoder.flush(edit self) -> List<u8> {
  claim never panics
  claim terminates
  claim @contexts.size == old @contexts.size
  claim every index, other in old @contexts { @contexts[index].state == other.state }
  claim @is_empty()
  claim if (old self).is_valid() { is_packed(result, (old self).packet_with([])) }

  var packet = new_writer()
  write_delta(edit packet, u64(replace(edit @count, 0)))
  body = finish(replace(edit @body, new_writer()))
  var copied: Size = 0
  for at, run in @runs {
    invariant copied == (old self).copied(at)
    invariant if (old self).is_valid() {
      has_room(packet)
        and written(packet) == delta_digits(u64(old @count)) + (old self).flushed(at)
        and written(packet).size <= 77 + copied + 129 * at
    }

    proof if (old self).is_valid() { flush_inserts(old self, body, at) }
    copy_bits(edit packet, body, copied, run.position)
    run.code.write(edit packet, run.length)
    copied = run.position
  }

  proof if (old self).is_valid() { flush_ends(old self, body) }
  copy_bits(edit packet, body, copied, replace(edit @body_bits, 0))
  for run in @runs { @contexts[run.context].open_run = none }
  @runs.clear()
  finish(packet)
}

fn copy_bits(edit writer: bits.Writer, bytes: [u8], start: Size, end: Size) {
  claim appended(old writer, writer, bits_between(bytes, start, end))

  var at = start
  while at < end {
    invariant start <= at <= max(start, end)
      and appended(old writer, writer, bits_between(bytes, start, at))

    width = min(end - at, 32)
    proof one_more_word(bytes, start, at, width)
    put_bits(edit writer, Int(bits.peek_at(bytes, at) >> 32) >> (32 - width), width)
    at += width
  }
}

// `zeros_left` is how many zeros are still to come in this context's run, if it has begun one.
data DecoderContext { state: Context = Context {}, zeros_left: u64? = none }

// Reads an Encoder's packets. `remaining` is how many values the loaded packet says it still has. A
// few bytes can claim any number, so check it before you loop or allocate by it.
//
// The decoder can't follow a stream past a packet that's lost or damaged. Both ends then have to
// start again, with a new Encoder and Decoder.
pub type Decoder {
  contexts: List<DecoderContext>,

  // The context of each run that this packet has begun. The others have no run to check or clear.
  run_contexts: List<Size> = [],
  packet: List<u8> = [],
  position: Size = 0,
  pub readonly remaining: Size = 0,
}
  claim @run_contexts.size <= @position <= 8 * @packet.size
  claim every index in @run_contexts { index < @contexts.size }
  claim every index, context in @contexts { context.zeros_left is none or @run_contexts.has(index) }

// It needs the same number of contexts as the encoder has.
pub fn Decoder.new(context_count: Size = 1) -> Decoder {
  claim result.contexts.size == context_count
  claim every context in result.contexts { context.state == Context {} }

  Decoder { contexts: List.filled(context_count, DecoderContext {}) }
}

pub fn Decoder.context_count(self) -> Size { @contexts.size }

// Starts on the next packet. It fails if the last one has values left, since the contexts would
// miss those and decode what follows wrongly.
pub fn Decoder.load(edit self, take packet: List<u8>) fails Damaged {
  claim never panics
  claim terminates
  claim if fails { identical(self, old self) }
  claim @contexts.size == old @contexts.size
  claim every index, other in old @contexts { @contexts[index].state == other.state }

  // No value is skipped.
  claim if old @remaining > 0 { fails :unread_values }

  // It accepts any packet from an encoder that has learned the same, and then expects its items.
  claim every items: List<Item> {
    if old @remaining == 0 and agrees(packet, 0, packet_digits((old self).learned(), items)) {
      if succeeds {
        @expects(items)
          and @is_whole(items) == is_packed(packet, packet_digits((old self).learned(), items))
          and (items.size > 0 or @is_whole(items))
      } else {
        not is_packed(packet, packet_digits((old self).learned(), items))
      }
    }
  } by {
    agrees_in_parts(
      packet,
      0,
      delta_digits(u64(items.size)),
      item_digits((old self).learned(), items),
    )
  }

  if @remaining > 0 { fail :unread_values }
  var reader = bits.reader(packet)
  count = read_count(edit reader)
  if count == 0 { check_padding(reader) }
  (@position, @remaining) = (reader.position, count)
  @packet = packet
  for index in @run_contexts { @contexts[index].zeros_left = none }
  @run_contexts.clear()
  prove @tracks() == (old self).learned()
}

// Returns the next value, and checks the end of the packet if it's the last.
pub fn Decoder.next(edit self, context: Int = 0) -> u64 fails Damaged {
  require 0 <= context < @context_count()

  claim never panics
  claim terminates
  claim if fails { identical(self, old self) }
  claim @contexts.size == old @contexts.size
  claim if succeeds {
    every index, other in old @contexts {
      @contexts[index].state
        == if index == context { other.state.after(result) } else { other.state }
    }
  }

  // Whatever the bytes, it gives no more values than the packet's count, and a run that goes on
  // after the last of them is refused.
  claim if old @remaining == 0 { fails :truncated }
  claim if succeeds { @remaining == old @remaining - 1 }
  claim if succeeds and @remaining == 0 {
    every other in @contexts { not other.has_zeros_left() }
  }

  // It gives the packet's values in order. It fails only if the packet is cut short or runs on, and
  // then by the last value at the latest.
  claim every items: List<Item> {
    if (old self).expects(items) and items.size > 0 and items[0].context == context {
      if succeeds {
        result == items[0].value
          and @expects(items[1..])
          and @is_whole(items[1..]) == (old self).is_whole(items)
          and (items.size > 1 or (old self).is_whole(items))
      } else {
        not (old self).is_whole(items)
      }
    }
  } by {
    decoder_meets_first(old self, items)
  }

  if @remaining == 0 { fail :truncated }
  var reader = bits.reader(@packet)
  reader.skip(@position) catch _ { never }
  var current = @contexts[context]
  value = current.read(edit reader)
  if @remaining == 1 {
    check_padding(reader)
    if current.has_zeros_left() or @has_other_zeros_left(context) { fail :trailing_bits }
  }

  if @contexts[context].zeros_left is none and current.zeros_left is not none {
    @run_contexts.push(context)
  }

  @position = reader.position
  @contexts[context] = current
  @remaining -= 1
  prove @tracks() == (old self).tracks().with_item_at(context, current.track())
  value
}

inline fn DecoderContext.read(edit self, edit reader: bits.Reader) -> u64 fails Damaged {
  spec track = (old self).track()

  claim source(reader) == source(old reader)
  claim if succeeds {
    reader.position >= (old reader).position + Int(old @zeros_left is none)
  }

  claim if succeeds { @state == (old @state).after(result) }
  claim every expected: u64 {
    every ahead: Size {
      if (old self).awaits(ahead)
          and (ahead == 0) == (expected > 0)
          and is_next(old reader, track.digits(expected, ahead)) {
        if succeeds {
          result == expected
            and has_passed(old reader, reader, track.digits(expected, ahead))
            and @track() == track.after(expected)
            and @awaits(ahead - 1)
        } else {
          is_cut_short(old reader, track.digits(expected, ahead))
        }
      }
    }
  } by {
    track_fields(source(old reader), (old reader).position, track, expected, ahead)
  }

  var value = u64(0)
  if not @state.is_in_run_mode() {
    value = Code.rice(@state.values.shift()).read(edit reader)
  } else {
    zeros = @zeros_left else { @state.run_code().read(edit reader) }
    @zeros_left = zeros.checked_sub(1)
    if zeros == 0 { value = read_run_end(edit reader, @state.values.shift()) }
  }

  @state = @state.after(value)
  value
}

fn read_run_end(edit reader: bits.Reader, shift: Shift) -> u64 fails Damaged {
  Code.rice(shift).read(edit reader).checked_add(1) else fail :too_large
}

fn DecoderContext.has_zeros_left(self) -> Bool { @zeros_left is some(zeros) and zeros > 0 }

// Whether any context but this one is partway through a run.
fn Decoder.has_other_zeros_left(self, context: Int) -> Bool {
  claim result == any index, other in @contexts { index != context and other.has_zeros_left() }

  @run_contexts.any(index => index != context and @contexts[index].has_zeros_left())
}
