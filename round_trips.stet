// The rules that users rely on, as claims about the public calls from end to end. They follow from
// each call's own claims, and don't mention the format.

part of golomb

pub proof fn message_comes_back(values: [u64], code: Code) {
  require values.size <= max_proved_count

  claim decode(encode(values, code)) == values
}

pub proof fn cut_message_is_refused(values: [u64], code: Code, size: Size) {
  require values.size <= max_proved_count

  spec message = encode(values, code)

  claim if size < message.size { decode(message[..size]) fails :truncated }

  if size < message.size {
    start_agrees(message, message[..size], message_digits(values, code))
  }
}

pub proof fn longer_message_is_refused(values: [u64], code: Code, longer: [u8]) {
  require values.size <= max_proved_count

  spec message = encode(values, code)

  claim if longer.size > message.size and longer[..message.size] == message {
    decode(longer) fails :trailing_bits
  }

  if longer.size > message.size and longer[..message.size] == message {
    start_agrees(message, longer, message_digits(values, code))
  }
}

pub proof fn batch_comes_back(values: [u64], max_values: Size) {
  require values.size <= min(max_values, max_proved_count)

  claim decode_adaptive(encode_adaptive(values), max_values) == values
}

pub proof fn cut_batch_is_refused(values: [u64], max_values: Size, size: Size) {
  require values.size <= min(max_values, max_proved_count)

  spec packet = encode_adaptive(values)

  claim if size < packet.size {
    decode_adaptive(packet[..size], max_values) fails Damaged.truncated
  }

  if size < packet.size { start_agrees(packet, packet[..size], batch_digits(values)) }
}

pub proof fn longer_batch_is_refused(values: [u64], max_values: Size, longer: [u8]) {
  require values.size <= min(max_values, max_proved_count)

  spec packet = encode_adaptive(values)

  claim if longer.size > packet.size and longer[..packet.size] == packet {
    decode_adaptive(longer, max_values) fails Damaged.trailing_bits
  }

  if longer.size > packet.size and longer[..packet.size] == packet {
    start_agrees(packet, longer, batch_digits(values))
  }
}

// Of any bytes that open as a series, no shorter start does, and nor does anything longer.
pub proof fn cut_or_longer_series_is_refused(bytes: [u8], other: [u8]) {
  spec shared = min(bytes.size, other.size)

  require Series.open(bytes) succeeds, bytes[..shared] == other[..shared]

  claim if other.size < bytes.size { Series.open(other) fails :truncated }
  claim if other.size > bytes.size { Series.open(other) fails :trailing_bits }
}

// A claim can't make a call that edits, or suppose that a series fits in memory. So each of the
// other rules is a function that returns whether it held. Only proofs and tests call these.

// A series gives the same values whole, in any range, and at any position. They needn't be
// multiples of its unit.
fn series_comes_back(
  values: [u64],
  block_size: BlockSize,
  unit: SeriesUnit,
  start: Size,
  end: Size,
  max_values: Size,
) -> Bool fails Damaged | BadRead | TooManyValues {
  require start <= end <= values.size <= max_values

  claim succeeds and result

  bytes = encode_series(values, block_size, unit)
  series = Series.open(bytes)
  (series.count, series.block_size, series.is_signed) == (values.size, block_size, false)
    and series.unit == unit
    and series.all(max_values) == values
    and series.range(start, end) == values[start..end]
    and (start == values.size or series.get(start) == values[start])
}

fn signed_series_comes_back(
  values: [Int],
  block_size: BlockSize,
  unit: SeriesUnit,
  start: Size,
  end: Size,
  max_values: Size,
) -> Bool fails Damaged | BadRead | TooManyValues {
  require start <= end <= values.size <= max_values

  claim succeeds and result

  bytes = encode_signed_series(values, block_size, unit)
  series = Series.open(bytes)
  (series.count, series.block_size, series.is_signed) == (values.size, block_size, true)
    and series.unit == unit
    and series.all_signed(max_values) == values
    and series.range_signed(start, end) == values[start..end]
    and (start == values.size or series.get_signed(start) == values[start])
}

// A codeword comes back from among any other bits, and takes just `bit_count` of them.
fn codeword_comes_back(code: Code, value: u64, before: [Bool], after: [Bool]) -> Bool
    fails Damaged {
  require before.size + after.size <= max_proved_count

  claim succeeds and result

  var writer = new_writer()
  write_flags(edit writer, before)
  code.write(edit writer, value)
  write_flags(edit writer, after)
  bytes = finish(writer)
  proof agrees_in_parts(bytes, 0, flag_digits(before), code.digits(value))
  var reader = bits.reader(bytes)
  reader.skip(before.size) catch _ { return false }
  code.read(edit reader) == value and reader.position == before.size + code.bit_count(value)
}

fn write_flags(edit writer: bits.Writer, flags: [Bool]) {
  claim appended(old writer, writer, flag_digits(flags))

  for at, flag in flags {
    invariant appended(old writer, writer, flag_digits(flags[..at]))

    put_bits(edit writer, Int(flag), 1)
  }
}

spec fn flag_digits(flags: [Bool]) -> [Int] { flags.map(flag => Int(flag)) }

// Any packets come back, whatever their values and the order of their contexts.
fn stream_comes_back(packets: [List<Item>], context_count: Size) -> Bool {
  proved require every items in packets { can_send(items, context_count) }

  claim result

  var encoder = Encoder(context_count), decoder = Decoder(context_count)
  exchange(edit encoder, edit decoder, packets)
}

// After any earlier packets, bytes that are only the start of the next, or that go on after it,
// fail.
fn damaged_packet_is_refused(
  earlier: [List<Item>],
  items: [Item],
  context_count: Size,
  bytes: [u8],
) -> Bool {
  proved require can_send(items, context_count),
    every each in earlier { can_send(each, context_count) }

  claim result

  var encoder = Encoder(context_count), decoder = Decoder(context_count)
  _ = exchange(edit encoder, edit decoder, earlier)
  packet = send(edit encoder, items)
  shared = min(packet.size, bytes.size)
  if bytes.size == packet.size or bytes[..shared] != packet[..shared] { return true }
  _ = receives(edit decoder, bytes, items) catch _ { return true }
  false
}

// `encode_adaptive` gives just the bytes that a new Encoder does.
fn batch_is_first_packet(values: [u64]) -> Bool {
  require values.size <= max_proved_count

  claim result

  var encoder = Encoder()
  items = values.map(value => Item { context: 0, value })
  (packet, batch) = (send(edit encoder, items), encode_adaptive(values))
  proof packing_is_unique(packet, batch, batch_digits(values))
  packet == batch
}

spec fn can_send(items: [Item], context_count: Int) -> Bool {
  items.size <= max_proved_count and every item in items { 0 <= item.context < context_count }
}

// Whether both ends are between packets, and have learned the same.
spec fn are_in_step(encoder: Encoder, decoder: Decoder) -> Bool {
  encoder.is_empty() and decoder.remaining == 0 and encoder.learned() == decoder.learned()
}

fn exchange(edit encoder: Encoder, edit decoder: Decoder, packets: [List<Item>]) -> Bool {
  proved require every items in packets { can_send(items, encoder.context_count()) }
  proved require are_in_step(encoder, decoder)

  claim result and are_in_step(encoder, decoder)
  claim encoder.context_count() == (old encoder).context_count()

  for items in packets {
    // Each packet leaves both ends ready for the next.
    invariant are_in_step(encoder, decoder)

    packet = send(edit encoder, items)
    is_same = receives(edit decoder, packet, items) catch _ { return false }
    if not is_same { return false }
  }

  true
}

fn send(edit encoder: Encoder, items: [Item]) -> List<u8> {
  proved require can_send(items, encoder.context_count())
  proved require encoder.is_empty()

  spec start = (old encoder).learned()

  claim never panics
  claim is_packed(result, packet_digits(start, items))
  claim encoder.is_empty() and encoder.learned() == learned_from(start, items)

  for at, item in items {
    invariant encoder.is_valid() and encoder.count == at
    invariant encoder.context_count() == start.size
    invariant encoder.learned() == learned_from(start, items[..at])
    invariant encoder.packet_with(items[at..]) == packet_digits(start, items)

    prove items[at..] == [item] + items[at + 1..]
    encoder.put(item.value, item.context)
  }

  encoder.flush()
}

// Reads a whole packet in the items' contexts, and returns whether it had just their values.
fn receives(edit decoder: Decoder, packet: [u8], items: [Item]) -> Bool fails Damaged {
  proved require can_send(items, decoder.context_count())

  spec start = (old decoder).learned()
  spec digits = packet_digits(start, items)

  proved require decoder.remaining == 0 and agrees(packet, 0, digits)

  claim succeeds == is_packed(packet, digits)
  claim if succeeds { result and decoder.learned() == learned_from(start, items) }
  claim if succeeds { decoder.remaining == 0 }

  decoder.load(packet)
  for at, item in items {
    invariant decoder.context_count() == start.size
    invariant decoder.learned() == learned_from(start, items[..at])
    invariant decoder.expects(items[at..])
    invariant decoder.is_whole(items[at..]) == is_packed(packet, digits)
    invariant at < items.size or is_packed(packet, digits)

    prove items[at..][1..] == items[at + 1..]
    if decoder.next(item.context) != item.value { return false }
  }

  decoder.remaining == 0
}

// The contexts once they've been shown the items.
spec fn learned_from(start: [Track], items: [Item]) -> [Track] {
  claim result.size == start.size

  last = items.last() else return start
  before = learned_from(start, items[..items.size - 1])
  track = before.get(last.context) else return before
  before.with_item_at(last.context, Track { state: track.state.after(last.value) })
}
