// The rules that users rely on, as claims about the public calls from end to end. They follow from
// each call's own claims, and don't mention the format.

part of golomb

pub proof fn message_comes_back(values: [u64], code: Code) {
  require values.size <= max_proved_count

  claim decode(encode(values, code)) == values
}

pub proof fn cut_message_is_refused(values: [u64], code: Code, size: Size) {
  require values.size <= max_proved_count

  spec message = encode(values, code)

  claim if size < message.size { decode(message[..size]) fails :truncated }

  if size < message.size {
    start_agrees(message, message[..size], message_digits(values, code))
  }
}

pub proof fn longer_message_is_refused(values: [u64], code: Code, longer: [u8]) {
  require values.size <= max_proved_count

  spec message = encode(values, code)

  claim if longer.size > message.size and longer[..message.size] == message {
    decode(longer) fails :trailing_bits
  }

  if longer.size > message.size and longer[..message.size] == message {
    start_agrees(message, longer, message_digits(values, code))
  }
}
