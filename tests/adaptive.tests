import golomb { Decoder, Encoder, TooManyValues, decode_adaptive, encode_adaptive }
import ./plain
import ./samples

// Sends each list of (context, value) as a packet, and checks it at both ends.
fn check_packets(packets: [List<(Int, u64)>], context_count: Size) {
  var encoder = Encoder(context_count), decoder = Decoder(context_count)
  var model = List.filled(context_count, plain.Context {})
  for items in packets {
    for (context, value) in items { encoder.put(value, context) }
    packet = encoder.flush()
    expect packet == plain.packet(edit model, items)
    decoder.load(packet)
    expect decoder.remaining == items.size
    for (context, value) in items { expect decoder.next(context) == value }
    expect decoder.remaining == 0
  }
}

fn packet_of(values: [u64]) -> List<u8> {
  var encoder = Encoder()
  for value in values { encoder.put(value) }
  encoder.flush()
}

fn values_of(packet: [u8]) -> List<u64> {
  var decoder = Decoder(), values = List<u64>()
  decoder.load(packet)
  while decoder.remaining > 0 { values.push(decoder.next()) }
  values
}

fn fitted_bits(values: [u64]) -> Int { golomb.fit_rice(values).total_bits(values) }

test "a packet, worked by hand" {
  // The sum goes from 0 to 20 and then 39, which raises the shift to 1.
  expect packet_of([20, 20, 5]) == plain.packed("01100 {"0".repeat(20)}1 {"0".repeat(20)}1 001 1")
  expect packet_of([]) == plain.packed("1")
}

type Step = put(u8, u64) | burst(u8, u8, u8) | silence(u8, u8) | flush

test "any stream matches the plain version, and decodes" (steps: List<Step>) {
  var packets = List<List<(Int, u64)>>(), items = List<(Int, u64)>()
  for step in steps.first_items(24) {
    match step {
      :put(context, value) => items.push((context % 3, value))
      :burst(context, count, size) => {
        values = samples.geometric(count, count % 32, F64(1 << (size % 12)) / 4.0)
        items.extend(values.map(value => (Int(context % 3), value)))
      }
      :silence(context, count) => items.grow_by(count, (context % 3, 0))
      :flush => packets.push(replace(edit items, []))
    }
  }

  check_packets(packets + [items], 3)
}

test "the shift can climb to the largest values and come back down" {
  values = List.filled(700, u64.max_value()) + samples.edges() + List.filled(700, u64(1))
  check_packets([values.map(value => (0, value))], 1)
}

test "steady values of most means take within 2% of their fitted Rice code" {
  values = samples.geometric(1, 5000, each(0.7, 1.5, 3.0, 10.0, 100.0, 1e6))
  expect 8 * packet_of(values).size * 100 <= fitted_bits(values) * 102
}

// The shift wavers between two that are about as good, which costs most at a mean of about 1.3.
test "steady values of any small mean take within 3.5% of their fitted Rice code" {
  for step in 0..24 {
    values = samples.geometric(step, 5000, 2.0.pow(F64(step) / 6.0 - 1.0))
    expect 8 * encode_adaptive(values).size * 1000 <= fitted_bits(values) * 1035
  }
}

test "drifting values take fewer bits than any one code gives them" {
  values = [2.0, 20.0, 2000.0, 50.0, 1.0].flat_map(scale => samples.geometric(1, 1000, scale))
  expect 8 * packet_of(values).size * 10 < golomb.fit(values).total_bits(values) * 9
}

test "contexts keep small and large values from spoiling each other's codes" {
  (small, large) = (samples.geometric(1, 2000, 2.0), samples.geometric(2, 2000, 5000.0))
  var encoder = Encoder(2)
  for i in 0..2000 {
    encoder.put(small[i], 0)
    encoder.put(large[i], 1)
  }

  expect encoder.flush().size <= packet_of(small).size + packet_of(large).size
}

test "an outlier costs little more than its own codeword" {
  values = samples.geometric(1, 1000, 4.0)
  spiked = values[..500] + [u64.max_value()] + values[500..]
  expect packet_of(spiked).size <= packet_of(values).size + 16
}

test "a packet that's cut short or too long is refused" {
  packet =
    packet_of(samples.geometric(1, 40, 9.0) + [u64.max_value()] + samples.sparse(1, 300, 0.03))
  for size in 0..packet.size { expect values_of(packet[..size]) fails :truncated }
  expect values_of(packet + [0]) fails :trailing_bits
  expect values_of(plain.packed("1 1")) fails :trailing_bits
}

test "a decoder refuses to skip values, or to make them up" {
  var decoder = Decoder()
  expect decoder.next() fails :truncated
  decoder.load(packet_of([7, 6, 5]))
  for value in [u64(7), 6, 5] {
    expect decoder.load(packet_of([8])) fails :unread_values
    expect decoder.next() == value
  }

  expect decoder.next() fails :truncated
}

test "a stream can't go on past a packet that's cut short, even with a whole copy of it" {
  packet = packet_of([100, 200, 300])
  expect packet == samples.from_hex("60000001e500000011240000004968")
  var decoder = Decoder()
  decoder.load(packet[..packet.size - 2])
  for value in [u64(100), 200] { expect decoder.next() == value }
  expect decoder.next() fails :truncated
  expect decoder.load(packet) fails :unread_values
  expect values_of(packet) == [100, 200, 300]
}

fn zeros(count: Size) -> List<u64> { List.filled(count, u64(0)) }

test "runs, worked by hand" {
  // There are 8 zeros in Rice, a run of 2 in gamma, and then 3 less 1.
  expect packet_of(zeros(10) + [3]) == plain.packed("00100100  11111111 011 001")

  // After two runs of 20, the next ones start at once, in Rice with a shift of 1. They're of 3
  // and 0.
  expect packet_of(zeros(20) + [1] + zeros(20) + [1] + zeros(3) + [1, 2]) == plain.packed(
    "{plain.codeword(:delta, 47)} 11111111 0001101 1 11111111 0001101 1  011 1  10 01"
  )
}

test "runs in several contexts can overlap each other and the ends of packets" {
  channels = [
    zeros(400),
    samples.sparse(1, 400, 0.05, 900),
    samples.sparse(2, 400, 0.3),
    samples.geometric(3, 400, 30.0),
  ]
  items = List.filled_by(1600, i => (i % 4, channels[i % 4][i / 4]))
  check_packets(items.chunks(each(1, 7, 150, 1600)).map(chunk => copy chunk), 4)
}

test "a run can end with the largest value" {
  check_packets([(zeros(each(7, 8, 9, 500)) + [u64.max_value(), 0]).map(value => (0, value))], 1)
}

test "a silent context costs a few bytes, even beside a noisy one" {
  noise = samples.geometric(1, 20_000, 50.0)
  var encoder = Encoder(2)
  for value in noise {
    encoder.put(0, 0)
    encoder.put(value, 1)
  }

  expect encoder.flush().size <= packet_of(noise).size + 5
  expect packet_of(zeros(100_000)).size == 9
}

// The header, and the escapes while the average of the runs climbs from 0, take up to 200 bits
// more.
test "the places of rare ones take within 3% of their entropy" {
  chance = each(0.1, 0.01, 0.002)
  values = samples.sparse(1, 100_000, chance)
  entropy = -100_000.0 * (chance * chance.log2() + (1.0 - chance) * (1.0 - chance).log2())
  expect F64(8 * packet_of(values).size - values.count(value => value == 1))
    < 1.03 * entropy + 200.0
}

test "a run that's too long for its packet is refused, as is too large a value after one" {
  start = "{plain.codeword(:delta, 10)} 11111111"
  expect values_of(plain.packed("{start} 011")) == zeros(10)
  expect values_of(plain.packed("{start} 00100")) fails :trailing_bits
  largest = plain.codeword(:rice(0), u64.max_value())
  expect values_of(plain.packed("{start} 010 {largest}")) fails :too_large
}

test "a run that's left unfinished in another context is refused" {
  var decoder = Decoder(2)
  silent = each(0, 1)
  decoder.load(plain.packed("{plain.codeword(:delta, 10)} 11111111 011 1"))
  for _ in 0..9 { expect decoder.next(silent) == 0 }
  expect decoder.next(1 - silent) fails :trailing_bits
}

fn check_batch(values: [u64]) {
  packet = encode_adaptive(values)
  expect packet == packet_of(values)
  expect decode_adaptive(packet, max_values: values.size) == values
}

test "a batch is coded as one context's first packet" (parts: List<(u8, u8, u64)>) {
  var values = List<u64>()
  for (count, size, outlier) in parts.first_items(8) {
    values.extend(samples.geometric(count, count % 64, F64(1 << (size % 12)) / 4.0))
    values.extend(zeros(size) + [outlier] + zeros(count % 12))
  }

  check_batch(values)
}

test "batches of extreme values come back" {
  check_batch([])
  check_batch(zeros(each(1, 7, 8, 9, 5000)))
  check_batch(List.filled(700, u64.max_value()) + samples.edges() + samples.sparse(1, 2000, 0.1, 9))
}

test "both decoders make the same of a damaged packet" (seed: u16, flips: List<u16>, cut: u8) {
  var packet = packet_of(samples.geometric(seed, 20, 9.0) + samples.sparse(seed, 200, 0.1, 9))
  for flip in flips.first_items(3) { packet[flip / 8 % packet.size] ^= u8(1) << (flip % 8) }
  packet.truncate(max(packet.size - cut % 3, 0))
  values = decode_adaptive(packet, max_values: 2000) catch e {
    if e is golomb.Damaged(_) { expect values_of(packet) fails _ }
    return
  }

  expect values_of(packet) == values
}

test "a batch that's cut short or too long is refused" {
  packet = packet_of(samples.geometric(1, 40, 9.0) + samples.sparse(1, 300, 0.03))
  for size in 0..packet.size { expect decode_adaptive(packet[..size], 340) fails :truncated }
  expect decode_adaptive(packet + [0], 340) fails :trailing_bits
  long_run = plain.packed("{plain.codeword(:delta, 10)} 11111111 {plain.codeword(:gamma, 1 << 63)}")
  expect decode_adaptive(long_run, 340) fails :trailing_bits
}

test "a few bytes can't make the decoder exceed its caller's limit" {
  count: u64 = 1 << 40
  bomb =
    plain.packed("{plain.codeword(:delta, count)} 11111111 {plain.codeword(:gamma, count - 8)}")
  expect decode_adaptive(bomb, 1000) fails TooManyValues {
    count: 0x100_0000_0000,
    max_values: 1000,
  }

  expect decode_adaptive(encode_adaptive([1, 2, 3]), 2) fails TooManyValues {
    count: 3,
    max_values: 2,
  }
}

// Generated runs are short, so they wouldn't find a count that stops or wraps too soon.
test "a run of over a million zeros is counted in full" {
  values = zeros((1 << 20) + 100) + [5]
  packet = plain.packed(
    "{plain.codeword(:delta, 1_048_677)} 11111111 {plain.codeword(:gamma, 1_048_668)} 00001"
  )

  expect packet_of(values) == packet and encode_adaptive(values) == packet
  expect values_of(packet) == values and decode_adaptive(packet) == values
}

// It takes this many for the average of the runs to get near their length.
test "a batch and a stream learn the same from twenty long runs" {
  check_batch(List.filled(20, zeros(200_000) + [1]).flat_map(run => run))
}

test "a spare byte after a packet is refused, wherever the last value ends" {
  for count in 0..8 {
    packet = packet_of(zeros(count) + [9]) + [0]
    expect values_of(packet) fails :trailing_bits
    expect decode_adaptive(packet) fails :trailing_bits
  }
}

// Visiting every context for each packet would take 10^11 passes, which is more than a test
// is allowed.
test "a small packet is quick, however many contexts it leaves alone" {
  var encoder = Encoder(1_000_000), decoder = Decoder(1_000_000)

  // A packet can be empty, have no run, end in a run, or have one that has ended.
  packets: List<List<u64>> = [[], [5], zeros(10), zeros(10) + [5]]
  values = packets[each(0..4)]
  for context in 0..1_000_000 by 10 {
    for value in values { encoder.put(value, context) }
    decoder.load(encoder.flush())
    for value in values { expect decoder.next(context) == value }
  }
}
