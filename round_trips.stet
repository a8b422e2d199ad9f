// The rules that users rely on, as claims about the public calls from end to end. They follow from
// each call's own claims, and don't mention the format.

part of golomb

pub proof fn message_comes_back(values: [u64], code: Code) {
  require values.size <= max_proved_count

  claim decode(encode(values, code)) == values
}

pub proof fn cut_message_is_refused(values: [u64], code: Code, size: Size) {
  require values.size <= max_proved_count

  spec message = encode(values, code)

  claim if size < message.size { decode(message[..size]) fails :truncated }

  if size < message.size {
    start_agrees(message, message[..size], message_digits(values, code))
  }
}

pub proof fn longer_message_is_refused(values: [u64], code: Code, longer: [u8]) {
  require values.size <= max_proved_count

  spec message = encode(values, code)

  claim if longer.size > message.size and longer[..message.size] == message {
    decode(longer) fails :trailing_bits
  }

  if longer.size > message.size and longer[..message.size] == message {
    start_agrees(message, longer, message_digits(values, code))
  }
}

pub proof fn batch_comes_back(values: [u64], max_values: Size) {
  require values.size <= min(max_values, max_proved_count)

  claim decode_adaptive(encode_adaptive(values), max_values) == values
}

pub proof fn cut_batch_is_refused(values: [u64], max_values: Size, size: Size) {
  require values.size <= min(max_values, max_proved_count)

  spec packet = encode_adaptive(values)

  claim if size < packet.size {
    decode_adaptive(packet[..size], max_values) fails Damaged.truncated
  }

  if size < packet.size { start_agrees(packet, packet[..size], batch_digits(values)) }
}

pub proof fn longer_batch_is_refused(values: [u64], max_values: Size, longer: [u8]) {
  require values.size <= min(max_values, max_proved_count)

  spec packet = encode_adaptive(values)

  claim if longer.size > packet.size and longer[..packet.size] == packet {
    decode_adaptive(longer, max_values) fails Damaged.trailing_bits
  }

  if longer.size > packet.size and longer[..packet.size] == packet {
    start_agrees(packet, longer, batch_digits(values))
  }
}
