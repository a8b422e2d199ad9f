// A slow, obvious version of the format, which writes bits as the characters 0 and 1. It calls none
// of the package's code, so the two can't share a mistake.
import golomb { Code, Divisor }

pub fn message(values: [u64], code: Code) -> List<u8> {
  header = match code {
    :rice(shift) => "00" + binary(shift).pad_start(6, '0')
    :golomb(divisor) => "01" + delta(divisor)
    :gamma => "10"
    :delta => "11"
  }

  packed(header + delta(values.size + 1) + values.map(value => codeword(code, value)).join(""))
}

pub data Context { value_sum: i128 = 0, run_sum: i128 = 0, zeros: Int = 0 }

// Codes a list of (context, value). It finds the length of a run by looking ahead.
pub fn packet(edit contexts: List<Context>, items: [(Int, u64)]) -> List<u8> {
  var digits = delta(items.size + 1), in_run = Set<Int>()
  for at, (index, value) in items {
    edit context = contexts[index]
    run_divisor = divisor_for(context.run_sum)
    if context.zeros < 8 and run_divisor == 1 {
      digits += adaptive_codeword(edit context.value_sum, value)
    } else {
      if not in_run.has(index) {
        length = zeros_ahead(items[at..], index)
        digits += if run_divisor == 1 {
          gamma(length + 1)
        } else {
          golomb_codeword(length, run_divisor)
        }

        _ = in_run.add(index)
      }

      if value > 0 {
        digits += adaptive_codeword(edit context.value_sum, value - 1)
      }
    }

    count_zeros(edit context, value)
    if value > 0 { _ = in_run.swap_remove(index) }
  }

  packed(digits)
}

fn count_zeros(edit context: Context, value: u64) {
  if value == 0 {
    context.zeros += 1
  } else {
    learn(edit context.run_sum, context.zeros)
    context.zeros = 0
  }
}

fn zeros_ahead(items: [(Int, u64)], context: Int) -> Int {
  var zeros = 0
  for (index, value) in items {
    if index != context { continue }
    if value > 0 { break }
    zeros += 1
  }

  zeros
}

fn adaptive_codeword(edit sum: i128, number: i128) -> Text {
  digits = golomb_codeword(number, divisor_for(sum))
  learn(edit sum, number)
  digits
}

fn learn(edit sum: i128, number: i128) {
  sum = sum - sum / 16 + min(number, min(32 * divisor_for(sum), 1 << 60) - 1)
}

// The largest power of two that's at most a sixteenth of the sum, or else 1.
fn divisor_for(sum: i128) -> i128 {
  var divisor = i128(1)
  while 2 * divisor <= sum / 16 { divisor *= 2 }
  divisor
}

pub fn codeword(code: Code, value: u64) -> Text {
  match code {
    :rice(shift) => golomb_codeword(value, i128(1) << shift)
    :golomb(divisor) => golomb_codeword(value, divisor)
    :gamma => gamma(i128(value) + 1)
    :delta => delta(i128(value) + 1)
  }
}

fn golomb_codeword(value: i128, divisor: i128) -> Text {
  if value / divisor >= 24 { return "0".repeat(24) + delta(value + 1) }
  "0".repeat(Int(value / divisor)) + "1" + truncated_binary(value % divisor, divisor)
}

fn truncated_binary(number: i128, choices: i128) -> Text {
  width = binary(choices).size - 1
  unused = (i128(2) << width) - choices
  if number < unused {
    binary(number).pad_start(width, '0')
  } else {
    binary(number + unused).pad_start(width + 1, '0')
  }
}

// Elias's codes as he gave them, for numbers from 1.
fn gamma(number: i128) -> Text {
  digits = binary(number)
  "0".repeat(digits.size - 1) + digits
}

fn delta(number: i128) -> Text {
  digits = binary(number)
  gamma(digits.size) + digits[1..]
}

// The binary digits of a number, with no leading zeros. So 0 has none.
fn binary(number: i128) -> Text {
  if number == 0 { "" } else { "{binary(number / 2)}{number % 2}" }
}

// Packs bits into bytes, and fills the last one with zeros. Spaces are left out.
pub fn packed(spaced: Str) -> List<u8> {
  digits = spaced.replace(" ", "")
  var bytes = List.filled(digits.size.ceil_div(8), u8(0))
  for at, digit in digits.bytes {
    if digit == '1' { bytes[at / 8] |= u8(0x80) >> (at % 8) }
  }

  bytes
}

// The rest reads the format, from any bytes. Each reader returns none for what has to be refused.
pub type Input { digits: Text, pub readonly at: Int = 0 }

pub fn input(bytes: [u8]) -> Input {
  Input { digits: bytes.map(byte => byte.to_radix(2, 8)).join("") }
}

pub fn read_message(bytes: [u8]) -> List<u64>? {
  var from = input(bytes), values = List<u64>()
  code: Code = match try from.number(2) {
    0 => :rice(Int(try from.number(6)))
    1 => :golomb(try Divisor.of(try from.delta()))
    2 => :gamma
    else => :delta
  }

  count = try from.codeword(:delta)
  while u64(values.size) < count { values.push(try from.codeword(code)) }
  if from.is_padding() { values } else { none }
}

// Reads a stream's first packet, whose values take these contexts in turn.
pub fn read_packet(bytes: [u8], turns: [Int], max_values: Size) -> List<u64>? {
  var from = input(bytes), values = List<u64>()
  var contexts = Map<Int, Context>(), zeros_left = Map<Int, u64>()
  count = try from.codeword(:delta)
  if count > u64(max_values) { return none }
  for at in 0..Int(count) {
    index = turns[at % turns.size]
    edit context = contexts.get_or_insert(index, Context {})
    run_divisor = u64(divisor_for(context.run_sum))
    var value = u64(0)
    if context.zeros < 8 and run_divisor == 1 {
      value = try from.adaptive_codeword(edit context.value_sum)
    } else {
      run_code: Code = if run_divisor == 1 { :gamma } else { :golomb(run_divisor) }
      zeros = zeros_left.swap_remove(index) else { try from.codeword(run_code) }
      if zeros > 0 {
        zeros_left[index] = zeros - 1
      } else {
        value = try u64.of(i128(try from.adaptive_codeword(edit context.value_sum)) + 1)
      }
    }

    count_zeros(edit context, value)
    values.push(value)
  }

  if from.is_padding() and zeros_left.all((_, zeros) => zeros == 0) { values } else { none }
}

fn Input.adaptive_codeword(edit self, edit sum: i128) -> u64? {
  number = try @codeword(:golomb(u64(divisor_for(sum))))
  learn(edit sum, number)
  number
}

pub fn Input.codeword(edit self, code: Code) -> u64? {
  u64.of(match code {
    :rice(shift) => try @golomb(i128(1) << shift)
    :golomb(divisor) => try @golomb(divisor)
    :gamma => (try @gamma()) - 1
    :delta => (try @delta()) - 1
  })
}

fn Input.golomb(edit self, divisor: i128) -> i128? {
  var quotient = 0
  while (try @number(1)) == 0 {
    quotient += 1
    if quotient == 24 { return (try @delta()) - 1 }
  }

  width = binary(divisor).size - 1
  unused = (i128(2) << width) - divisor
  start = try @number(width)
  remainder = if start < unused { start } else { 2 * start + (try @number(1)) - unused }
  quotient * divisor + remainder
}

fn Input.gamma(edit self) -> i128? {
  var zeros = 0
  while (try @number(1)) == 0 { zeros += 1 }
  @after_leading_one(zeros)
}

fn Input.delta(edit self) -> i128? { @after_leading_one((try @gamma()) - 1) }

// A number of over 100 bits is far more than any field may hold.
fn Input.after_leading_one(edit self, width: i128) -> i128? {
  if width > 100 { return none }
  (i128(1) << Int(width)) + try @number(Int(width))
}

fn Input.number(edit self, width: Int) -> i128? {
  var number = i128(0)
  for digit in try @digits.bytes.slice(@at, @at + width) { number = 2 * number + Int(digit == '1') }
  @at += width
  number
}

fn Input.is_padding(self) -> Bool { @digits.size - @at < 8 and not @digits[@at..].has('1') }

// Reads a series, whose values are returned as the numbers that they stand for.
pub fn read_series(bytes: [u8], max_values: Size) -> List<i128>? {
  var from = input(bytes), values = List<i128>()
  (kind, block_size, count) = (try from.number(8), 1 + try from.number(16), try from.number(64))
  unit = if kind >= 2 { try from.number(64) } else { 1 }
  if kind > 3 or count > max_values or unit < 1 or unit >= 1 << 63 { return none }
  var ends: List<Int> = [0]
  while (ends.size - 1) * block_size < count { ends.push(Int(try from.number(48))) }
  blocks = bytes[from.at / 8..]
  if ends.last() != blocks.size { return none }
  for at in 1..ends.size {
    block = try blocks.slice(ends[at - 1], ends[at])
    values.extend(
      try read_block(block, kind % 2 == 1, unit, Int(min(block_size, count - values.size)))
    )
  }

  values
}

data Patches {
  outliers: List<[u64; 2]> = [],
  runs: List<[u64; 2]> = [],
  leftovers: List<[u64; 2]> = [],
}

fn read_block(block: [u8], is_signed: Bool, unit: i128, count: Size) -> List<i128>? {
  if block.size > 12 + 10 * count { return none }
  var form = try block.first(), scale = i128(1), patches = Patches {}, end = 1
  if unit > 1 and form >= 128 { (form, scale) = (form - 128, unit) }
  if 64 <= form < 128 {
    (form, end) = (form - 64, 5 + Int(try block.be32(1)))
    patches = try read_patches(try block.slice(5, end))
  }

  zeros = patches.runs.sum(run => i128(run[1]))
  if zeros >= count { return none }
  var rest = try read_fields(concat([[form], block[end..]]), is_signed, count - Int(zeros))
  for pair in patches.outliers { try add_at(edit rest, pair[0], pair[1], is_signed) }
  var values = (try with_runs(rest, patches.runs)).map(units => units * scale)
  fits = values.all(value => if is_signed { Int.of(value) is not none } else { value < 1 << 64 })
  for pair in patches.leftovers { try add_at(edit values, pair[0], pair[1], is_signed) }
  if fits { values } else { none }
}

fn read_patches(message: [u8]) -> Patches? {
  numbers = try read_message(message)
  if numbers.size % 2 == 1 { return none }
  pairs = List.filled_by(numbers.size / 2, at => [numbers[2 * at], numbers[2 * at + 1]])
  counts = try pairs.first()
  (first, second) = (try Int.of(1 + i128(counts[0])), try Int.of(1 + i128(counts[0]) + counts[1]))
  Patches {
    outliers: try pairs.slice(1, first),
    runs: try pairs.slice(first, second),
    leftovers: pairs[second..],
  }
}

fn with_runs(rest: [i128], runs: [[u64; 2]]) -> List<i128>? {
  if not runs.map(run => run[0]).is_sorted() { return none }
  var values = copy rest
  for run in reverse runs {
    if run[0] > u64(rest.size) or run[1] == 0 { return none }
    for _ in 0..Int(run[1]) { values.insert(Int(run[0]), 0) }
  }

  values
}

// Reads a block that has no flags.
fn read_fields(block: [u8], is_signed: Bool, count: Size) -> List<i128>? {
  form = Int(block[0])
  body = try block.slice(1 + form / 2, block.size)
  if form < 2 {
    values = try read_body(body, form == 1, count)
    return values.map(value => if is_signed { signed(value) } else { i128(value) })
  }

  head = (try read_message(block[1..1 + form / 2])).map(signed)
  if head.size < 1 or head.size > min(3, count) { return none }
  errors = try read_body(body, form % 2 == 1, count + 1 - head.size)
  lowest = if is_signed { -(i128(1) << 63) } else { 0 }
  predicted(head, errors.map(signed)).map(value => lowest + (value - lowest).floor_mod(1 << 64))
}

// An amount is added to a signed value as that's mapped to an unsigned one.
fn add_at(edit values: List<i128>, position: u64, amount: u64, is_signed: Bool) -> ()? {
  edit value = try values.get(try Int.of(position))
  mapped = if not is_signed { value } else if value >= 0 { 2 * value } else { -2 * value - 1 }
  sum = u64((mapped + amount) % (1 << 64))
  value = if is_signed { signed(sum) } else { sum }
  ()
}

// Works out each value from the one or two before it, with nothing wrapped.
fn predicted(head: [i128], errors: [i128]) -> List<i128> {
  var values = List<i128>()
  if head.size > 1 { values.push(head[0]) }
  if head.size > 2 { values.push(head[0] + head[1]) }
  for error in errors {
    at = values.size
    values.push(
      error + match head {
        [level] => level
        [_, step] => values[at - 1] + step
        else => 2 * values[at - 1] - values[at - 2] + head[2]
      }
    )
  }

  values
}

fn read_body(body: [u8], is_adaptive: Bool, count: Size) -> List<u64>? {
  if body.is_empty() { return List.filled(count, u64(0)) }
  numbers = try if is_adaptive { read_packet(body, [0], count) } else { read_message(body) }
  if numbers.size == count { numbers } else { none }
}

fn signed(value: u64) -> i128 {
  if value % 2 == 0 { value / 2 } else { -i128(value / 2) - 1 }
}
