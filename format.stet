// The format, as lists of 0s and 1s. Each writer claims that it writes what's given here, and each
// reader that it reads that back. None of this is compiled.

part of golomb

// A number's lowest `width` bits, highest first.
spec fn binary(number: u64, width: Int) -> [Int] {
  opaque

  claim result.size == max(width, 0)

  range_list(0, width).map(i => Int(has_bit(number, width - 1 - i)))
}

spec fn unary(zeros: Int) -> [Int] { binary(0, zeros) + binary(1, 1) }

spec fn gamma_digits(value: u64) -> [Int] {
  unary(order_of(value)) + binary(value +% 1, order_of(value))
}

spec fn delta_digits(value: u64) -> [Int] {
  opaque

  claim result.size == delta_bit_count(value)

  gamma_digits(u64(order_of(value))) + binary(value +% 1, order_of(value))
}

spec fn remainder_digits(remainder: u64, divisor: Divisor) -> [Int] {
  Remainders { width, short_count } = remainders_of(divisor)
  if remainder < short_count {
    binary(remainder, width - 1)
  } else {
    binary(remainder +% short_count, width)
  }
}

spec fn golomb_digits(value: u64, divisor: Divisor) -> [Int] {
  opaque

  claim result.size == golomb_bit_count(value, divisor)

  if value / divisor >= escape_zeros { return binary(0, escape_zeros) + delta_digits(value) }
  unary(value / divisor) + remainder_digits(value % divisor, divisor)
}

spec fn Code.digits(self, value: u64) -> [Int] {
  opaque

  claim result.size == @bit_count(value)

  proof if self is :rice(shift) { shift_is_division(value, shift) }

  match self {
    :rice(shift) => golomb_digits(value, u64(1) << shift)
    :golomb(divisor) => golomb_digits(value, divisor)
    :gamma => gamma_digits(value)
    :delta => delta_digits(value)
  }
}

spec fn Code.all_digits(self, values: [u64]) -> [Int] { values.flat_map(value => @digits(value)) }

spec fn Code.header_digits(self) -> [Int] {
  match self {
    :rice(shift) => binary(0b00, 2) + binary(u64(shift), 6)
    :golomb(divisor) => binary(0b01, 2) + delta_digits(divisor - 1)
    :gamma => binary(0b10, 2)
    :delta => binary(0b11, 2)
  }
}

spec fn message_digits(values: [u64], code: Code) -> [Int] {
  code.header_digits() + delta_digits(u64(values.size)) + code.all_digits(values)
}

// Whether the bytes are these bits, and then zeros up to a whole byte.
spec fn is_packed(bytes: [u8], digits: [Int]) -> Bool {
  agrees(bytes, 0, digits) and is_padding(bytes, digits.size)
}

spec fn is_padding(bytes: [u8], start: Int) -> Bool {
  0 <= 8 * bytes.size - start < 8 and are_zeros(bytes, start, 8 * bytes.size)
}

// The proofs about whole messages and packets go up to this many values, which is about a trillion.
const max_proved_count = 1 << 40

// A value in a stream, and the context that it's put in.
data Item { context: Int, value: u64 }

// A context, and whether the length of the run that it's in has been given.
spec data Track { state: Context, is_run_open: Bool = false }

spec fn Track.after(self, value: u64) -> Track {
  Track { state: @state.after(value), is_run_open: @state.is_in_run_mode() and value == 0 }
}

// How many zeros a context gets before its next other value.
spec fn zeros_ahead(items: [Item], context: Int) -> Int {
  claim 0 <= result <= items.size

  first = items.first() else return 0
  if first.context == context and first.value > 0 { return 0 }
  Int(first.context == context) + zeros_ahead(items[1..], context)
}

// The bits for one value, which starts a run of `zeros` if its context has to start one.
spec fn Track.digits(self, value: u64, zeros: Int) -> [Int] {
  code = Code.rice(@state.values.shift())
  if not @state.is_in_run_mode() { return code.digits(value) }
  run: [Int] = if @is_run_open { [] } else { @state.run_code().digits(u64.wrap(zeros)) }
  if value == 0 { run } else { run + code.digits(value - 1) }
}

spec fn item_digits(tracks: [Track], items: [Item]) -> [Int] {
  opaque

  decreases items.size

  Item { context, value } = items.first() else return []
  track = tracks.get(context) else return []
  track.digits(value, zeros_ahead(items, context))
    + item_digits(tracks.with_item_at(context, track.after(value)), items[1..])
}

spec fn packet_digits(tracks: [Track], items: [Item]) -> [Int] {
  delta_digits(u64.wrap(items.size)) + item_digits(tracks, items)
}

spec fn in_one_context(values: [u64]) -> [Item] { values.map(value => Item { context: 0, value }) }

// A batch is the first packet of a stream that has one context.
spec fn batch_digits(values: [u64]) -> [Int] {
  packet_digits([Track { state: Context {} }], in_one_context(values))
}
