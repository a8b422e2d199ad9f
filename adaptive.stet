// An encoder and a decoder that follow the values as they drift, separately in each context.
//
// A packet has the count of its values in delta, then each value in the Rice code that its context
// has chosen, and then zeros up to a whole byte.

part of golomb

// Codes a stream of values as packets. Give values of different kinds different contexts, such as
// one for each channel, or one for each size of the value before.
pub type Encoder {
  contexts: List<Context>,
  body: bits.Writer = bits.Writer.new(),
  body_bits: Size = 0,
  count: Size = 0,
}

pub fn Encoder.new(context_count: Size = 1) -> Encoder {
  Encoder { contexts: List.filled(context_count, Context {}) }
}

pub fn Encoder.context_count(self) -> Size { @contexts.size }

// Adds a value to the packet. The decoder has to ask for it in the same context.
pub fn Encoder.put(edit self, value: u64, context: Int = 0) {
  require 0 <= context < @context_count()

  state = @contexts[context]
  shift = state.values.shift()
  write_rice(edit @body, value, shift)
  @body_bits = Size.of(@body_bits + rice_bit_count(value, shift))
    else panic("a packet that fits in memory has under 2^56 bits")

  @contexts[context] = state.after(value)
  @count += 1
}

// Returns a packet of the values that were put since the last one. The contexts keep what they've
// learned, so the decoder needs every packet, in order.
pub fn Encoder.flush(edit self) -> List<u8> {
  var packet = bits.Writer.new()
  write_delta(edit packet, u64(replace(edit @count, 0)))
  body = replace(edit @body, bits.Writer.new()).finish()
  copy_bits(edit packet, body, 0, replace(edit @body_bits, 0))
  packet.finish()
}

fn copy_bits(edit writer: bits.Writer, source: [u8], start: Size, end: Size) {
  for at in start..end by 32 {
    width = min(end - at, 32)
    writer.put(Int(bits.peek_at(source, at) >> 32) >> (32 - width), width)
  }
}

// Reads an Encoder's packets. `remaining` is how many values the loaded packet says it still has.
pub type Decoder {
  contexts: List<Context>,
  packet: List<u8> = [],
  position: Size = 0,
  pub readonly remaining: Size = 0,
}

// It needs the same number of contexts as the encoder has.
pub fn Decoder.new(context_count: Size = 1) -> Decoder {
  Decoder { contexts: List.filled(context_count, Context {}) }
}

pub fn Decoder.context_count(self) -> Size { @contexts.size }

// Starts on the next packet. It fails if the last one has values left, since the contexts would
// miss those and decode what follows wrongly.
pub fn Decoder.load(edit self, take packet: List<u8>) fails Damaged {
  claim never panics
  claim terminates
  claim if fails { identical(self, old self) }

  if @remaining > 0 { fail :unread_values }
  var reader = bits.reader(packet)
  count = read_count(edit reader)
  if count == 0 { check_padding(reader) }
  (@position, @remaining) = (reader.position, count)
  @packet = packet
}

// Returns the next value, and checks the end of the packet if it's the last.
pub fn Decoder.next(edit self, context: Int = 0) -> u64 fails Damaged {
  require 0 <= context < @context_count()

  claim never panics
  claim terminates
  claim if fails { identical(self, old self) }

  if @remaining == 0 { fail :truncated }
  var reader = bits.reader(@packet)
  reader.skip(@position) catch _ { fail :truncated }
  state = @contexts[context]
  value = read_rice(edit reader, state.values.shift())
  if @remaining == 1 { check_padding(reader) }
  @position = reader.position
  @contexts[context] = state.after(value)
  @remaining -= 1
  value
}
