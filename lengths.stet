// The rules about how many bits are written. `digits` and `all_digits` are what `write` and
// `write_all` claim to add to a writer, and `packet_digits` is what a packet holds.

part of golomb

// The limits are spelled out, so that they can't move with `max_bit_count`.
pub proof fn outlier_stays_short(code: Code, value: u64) {
  claim code.digits(value).size <= match code {
    :rice(_) | :golomb(_) => 101
    :gamma => 129
    :delta => 77
  }
}

pub proof fn fit_rice_writes_fewest(values: [u64], low: Shift, high: Shift, other: Shift) {
  require low <= other <= high

  claim if fit_rice(values, low, high) returns fitted { is_no_longer(fitted, :rice(other), values) }

  prove every shift: Shift {
    Code.rice(shift).all_digits(values).size == rice_bits(values, shift)
  } by {
    length_of_all(:rice(shift), values)
  }
}

pub proof fn fit_golomb_writes_fewest(values: [u64], low: Divisor, high: Divisor, other: Divisor) {
  require low <= other <= high

  claim if fit_golomb(values, low, high) returns fitted {
    is_no_longer(fitted, :golomb(other), values)
  }

  prove every divisor: Divisor {
    Code.golomb(divisor).all_digits(values).size == golomb_bits(values, divisor)
  } by {
    length_of_all(:golomb(divisor), values)
  }
}

pub proof fn fit_writes_fewest(values: [u64], other: Code) {
  claim if fit(values) returns fitted { is_no_longer(fitted, other, values) }

  prove every code: Code { code.all_digits(values).size == code_bits(values, code) } by {
    length_of_all(code, values)
  }
}

spec fn is_no_longer(code: Code, other: Code, values: [u64]) -> Bool {
  code.all_digits(values).size <= other.all_digits(values).size
}

pub proof fn silence_takes_few_bytes(values: [u64]) {
  require values.size <= max_proved_count, every value in values { value == 0 }

  claim encode_adaptive(values).size <= 18

  rest_of_silence(values, 0)
}

// However many zeros a packet has, they take at most 581 bits for each run that it could have.
// There's one of those in each context, and one more after each value that isn't 0.
pub proof fn zeros_are_not_paid_for(tracks: [Track], items: [Item]) {
  require items.size <= max_proved_count

  spec others = items.count(item => item.value != 0)

  claim item_digits(tracks, items).size <= 101 * others + 581 * (tracks.size + others)

  runs_are_paid_once(tracks, items)
}

// A series takes at most 11 bytes, and 8 for each block, more than coding its blocks by hand, or 19
// with a unit. The values are those that would be coded by hand, so signed ones are already mapped
// by `zigzag`, and none is divided by the unit.
fn series_is_within_bound(
  values: [u64],
  is_signed: Bool,
  block_size: BlockSize,
  unit: SeriesUnit,
) -> Bool {
  claim result

  signed = values.map(unzigzag)
  prove signed.map(zigzag) == values
  bytes = if is_signed {
    encode_signed_series(signed, block_size, unit)
  } else {
    encode_series(values, block_size, unit)
  }

  block_count = values.size.ceil_div(block_size)
  fixed = if unit == 1 { 11 } else { 19 }
  spec index = bytes[fixed..fixed + 6 * block_count]
  spec blocks = bytes[fixed + 6 * block_count..]
  prove are_blocks_of(index, blocks, values, is_signed, block_size, unit)
  var allowed = i128(fixed)
  for number in 0..block_count {
    invariant fixed + 6 * number + listed_start(index, number)
      <= allowed
      <= fixed + number * (1 << 57)

    start = number * block_size
    share = values[start..min(start + block_size, values.size)]
    prove is_listed(index, blocks, number, share, is_signed, unit)
    allowed += size_by_hand(share) + 8
  }

  bytes.size <= allowed
}

// Multiplying a series' values by a unit, and writing them with that unit, adds at most 8 bytes.
fn unit_takes_few_bytes(
  values: [u64],
  before: [u64],
  block_size: BlockSize,
  unit: SeriesUnit,
) -> Bool {
  proved require values.size == before.size,
    every at in 0..values.size { values[at] == before[at] * unit }

  claim result

  (bytes, plain) = (encode_series(values, block_size, unit), encode_series(before, block_size))
  proof multiples_take_no_more(bytes, plain, values, before, false, block_size, unit)
  bytes.size <= plain.size + 8
}

fn signed_unit_takes_few_bytes(
  values: [Int],
  before: [Int],
  block_size: BlockSize,
  unit: SeriesUnit,
) -> Bool {
  proved require values.size == before.size,
    every at in 0..values.size { values[at] == before[at] * unit }

  claim result

  bytes = encode_signed_series(values, block_size, unit)
  plain = encode_signed_series(before, block_size)
  spec (mapped, quotients) = (values.map(zigzag), before.map(zigzag))
  proof multiples_take_no_more(bytes, plain, mapped, quotients, true, block_size, unit)
  bytes.size <= plain.size + 8
}

// The size of the shortest of a block's packet and its fitted messages.
fn size_by_hand(values: [u64]) -> Size {
  require values.size <= max_block_size

  claim every size: Int {
    if rivals_coding_by_hand(size, values) { size <= result + 2 }
  }

  (best, rice, golomb) = (fit(values), fit_rice(values), fit_golomb(values))
  proof message_has_its_bits(values, best)
  message =
    min(encode(values, best).size, min(encode(values, rice).size, encode(values, golomb).size))
  min(message, encode_adaptive(values).size)
}
