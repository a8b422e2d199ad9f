// Sizes that are worked out without writing anything, so that many ways to code a block can be
// compared.

part of golomb

// Returns the size of the message that `encode` would write.
fn message_size(numbers: [u64], code: Code) -> Size {
  claim result == message_bits(numbers, code).ceil_div(8)

  message_in(code, numbers.size, code.total_bits(numbers)).size
}

fn header_bits(code: Code) -> Int {
  match code {
    :rice(_) => 8
    :golomb(divisor) => 2 + delta_bit_count(divisor - 1)
    :gamma | :delta => 2
  }
}

// Returns the size of the packet that `encode_adaptive` would write.
simd fn packet_size(values: [u64]) -> Size {
  require values.size <= max_block_size

  claim result == batch_digits(values).size.ceil_div(8)

  var total = delta_bit_count(u64(values.size)), state = Context {}, at: Size = 0
  proof batch_fields(values)
  while at < values.size {
    invariant 0 <= total <= 77 + 230 * at
    invariant total + rest_of_batch(state, values[at..]).size == batch_digits(values).size

    if state.is_in_run_mode() {
      zeros = values[at..].find_where(value => value != 0) else { values.size - at }
      prove zeros == run_length(values[at..])
      proof run_step(state, values, at)
      total += state.run_code().bit_count(u64(zeros))
      state = state.after_run(u64(zeros))
      at += zeros
      if at == values.size { break }
      total += rice_bit_count(values[at] - 1, state.values.shift())
    } else {
      proof plain_step(state, values, at)
      total += rice_bit_count(values[at], state.values.shift())
    }

    state = state.after(values[at])
    at += 1
  }

  total.ceil_div(8)
}

// A Golomb code saves at most a bit for each number over a Rice code, and so at most a byte for
// this many, header included. A block has that byte to spare, and the fits are slow on so few.
const max_unfitted_count = 6

const codes_without_divisor = List.filled_by(64, shift => Code.rice(shift)) + [:gamma, :delta]

fn shortest_of(codes: [Code], numbers: [u64]) -> Code {
  require codes.size > 0

  claim every code in codes { message_bits(numbers, result) <= message_bits(numbers, code) }

  codes.min_by(code => header_bits(code) + code.total_bits(numbers)) else never
}

// A code, and the size of a message in it.
data Fitted { code: Code, size: Size }

// Returns the best of Elias's codes, the Rice codes, and the Golomb codes with seven divisors
// between each two powers. That's nearly as good as `fit`, and needs no sort. The size may be a
// little high.
simd fn rough_fit(numbers: [u64]) -> Fitted {
  require numbers.size <= max_block_size

  if numbers.size <= max_unfitted_count {
    code = shortest_of(codes_without_divisor, numbers)
    return Fitted { code, size: message_size(numbers, code) }
  }

  tails = Tails(numbers)
  var best =
    message_in(:delta, numbers.size, tails.from(0).escape_bits - escape_zeros * numbers.size)
  best.keep_shorter(message_in(:gamma, numbers.size, numbers.sum(gamma_bit_count)))

  // Remainders needn't be wider than the numbers.
  totals = List.filled_by(min(tails.widest + 1, 64), shift => tails.golomb_bits(u64(1) << shift))
  for shift, total in totals {
    best.keep_shorter(message_in(:rice(shift), numbers.size, total))
  }

  for shift, total in totals {
    // A divisor saves at most a bit for each number over the power of two above it.
    if total >= 8 * best.size + numbers.size { continue }
    for sixteenths in 9..16 {
      divisor = Divisor.of((i128(sixteenths) << shift) / 16) else continue
      best.keep_shorter(message_in(:golomb(divisor), numbers.size, tails.golomb_bits(divisor)))
    }
  }

  best
}

// `total` is the bits that the codewords take.
inline fn message_in(code: Code, count: Size, total: Int) -> Fitted {
  Fitted {
    code,
    size: checked_size((i128(total) + header_bits(code) + delta_bit_count(u64(count)) + 7) / 8),
  }
}

inline fn Fitted.keep_shorter(edit self, other: Fitted) {
  if other.size < @size { self = other }
}

// For each `group_index`, the totals of the numbers in that group and in all above it. `widest` is
// the most bits that any of them has.
type Tails { groups: List<Totals>, widest: Width }
  claim every totals in @groups { 0 <= totals.escape_bits <= 1 << 56 }

inline fn Tails.new(numbers: [u64]) -> Tails {
  require numbers.size <= max_block_size

  var groups = totals_by_group(numbers)
  for at in reverse 1..groups.size { groups[at - 1] = groups[at - 1].plus(groups[at]) }
  Tails { groups, widest: (numbers.max() else 0).bit_width() }
}

// Covers the numbers from `limit` up, and any others that share its five leading bits.
inline fn Tails.from(self, limit: i128) -> Totals {
  claim 0 <= result.escape_bits <= 1 << 56

  @groups.get(group_index(u64.of(limit) else return Totals {})) else Totals {}
}

// As in `span_of`, a number that isn't escaped takes a remainder's width, and a bit for each step
// that it reaches.
inline fn Tails.golomb_bits(self, divisor: Divisor) -> Int {
  escaped = @from(i128(divisor) * escape_zeros)
  power = i128(1) << remainders_of(divisor).width
  var total = escaped.escape_bits + (@from(0).count - escaped.count) * remainders_of(divisor).width
  for index in 0..escape_zeros {
    invariant total <= (64 + index) * (1 << 56)

    reaching = @from(power + i128(index - 1) * divisor).count - escaped.count
    if reaching <= 0 { break }
    total += reaching
  }

  total
}

inline fn Totals.plus(self, other: Totals) -> Totals {
  Totals {
    count: checked_size(@count + other.count),
    escape_bits: checked_size(i128(@escape_bits) + other.escape_bits),
  }
}
