// A stored list of values, in blocks that are coded separately. It has these fields, whose numbers
// go highest byte first:
//
//   1 byte       1 if the values are signed, plus 2 if the unit isn't 1
//   2 bytes      the block size, less 1
//   8 bytes      the count of values
//   8 bytes      the unit, or no bytes if it's 1
//   the index    6 bytes for each block, which say how far past the index it ends
//   the blocks   as in blocks.stet

part of golomb

pub const default_block_size = 1024
pub const max_block_size = 65_536

type BlockSize = Int where 1 <= it <= max_block_size
type SeriesUnit = Int where it >= 1

const series_header_size = 11
const unit_field_size = 8

// That's enough for any list of bytes, and leaves a block 2 bytes of its allowance of 8.
const index_entry_size = 6

// Returns a series that holds the values. Smaller blocks are quicker to read one value from, and
// take more room. Values that are multiples of `unit` are stored as their numbers of units. Any
// other comes back exactly too, and costs what an outlier does.
pub fn encode_series(
  values: [u64],
  block_size: Int = default_block_size,
  unit: Int = 1,
) -> List<u8> {
  require 1 <= block_size <= max_block_size, unit >= 1

  claim never panics except [checked_size, write_index_entry]
  claim terminates
  claim is_series_of(result, values, false, block_size, unit)

  write_series(values, false, block_size, unit)
}

// Does what `encode_series` does, for signed values.
pub fn encode_signed_series(
  values: [Int],
  block_size: Int = default_block_size,
  unit: Int = 1,
) -> List<u8> {
  require 1 <= block_size <= max_block_size, unit >= 1

  claim never panics except [checked_size, write_index_entry]
  claim terminates
  claim is_series_of(result, values.map(zigzag), true, block_size, unit)

  write_series(values.map(zigzag), true, block_size, unit)
}

fn write_series(
  values: [u64],
  is_signed: Bool,
  block_size: BlockSize,
  unit: SeriesUnit,
) -> List<u8> {
  claim is_series_of(result, values, is_signed, block_size, unit)

  var index = List<u8>(), blocks = List<u8>()
  for number in 0..values.size.ceil_div(block_size) {
    invariant index.size == index_entry_size * number
    invariant are_blocks_of(index, blocks, values, is_signed, block_size, unit)

    spec before = (index, blocks)
    share = values[number * block_size..].first_items(block_size)
    block = encode_block(share, is_signed, unit)
    blocks.extend(block)
    write_index_entry(edit index, blocks.size)
    prove every earlier in 0..number {
      is_listed(index, blocks, earlier, share_of(values, block_size, earlier), is_signed, unit)
    } by {
      block_stays_listed(
        before.0,
        before.1,
        index,
        blocks,
        earlier,
        share_of(values, block_size, earlier),
        is_signed,
        unit,
      )
    }
  }

  var header: List<u8> = [u8(is_signed) + 2 * u8(unit > 1)]
  header.put_be16(u16(block_size - 1))
  header.put_be64(u64(values.size))
  if unit > 1 { header.put_be64(u64(unit)) }
  bytes = concat([header, index, blocks])
  prove bytes[header.size..header.size + index.size] == index
    and bytes[header.size + index.size..] == blocks
  bytes
}

fn write_index_entry(edit index: List<u8>, end: Size) {
  proved require index.size % index_entry_size == 0

  claim index.size == old index.size + index_entry_size and (old index).is_prefix_of(index)
  claim listed_start(index, index.size / index_entry_size) == end

  index.put_be16(u16.of(end >> 32) else panic("a series that fits in memory has under 2^48 bytes"))
  index.put_be32(u32.wrap(end))
}

// The caller asked a series for something that it doesn't have. Its bytes may be perfectly good.
pub type BadRead = out_of_range | wrong_signedness

BadRead is Shown {
  fn text(self) -> Text {
    match self {
      :out_of_range => "the position or the range isn't within the series"
      :wrong_signedness => "signed values can't be read as unsigned, or unsigned ones as signed"
    }
  }
}

// An open series. It borrows its bytes, and no read changes it.
pub type Series {
  pub readonly count: Size,
  pub readonly block_size: BlockSize,
  pub readonly unit: SeriesUnit,
  pub readonly is_signed: Bool,
  index: [u8],
  blocks: [u8],
} where index.size == index_entry_size * count.ceil_div(block_size)

// Checks that the bytes are as long as they say. It decodes no values and copies nothing, so it
// takes the same time for any series.
pub fn Series.open(bytes: [u8]) -> Series fails Damaged {
  claim never panics
  claim terminates
  claim every values: List<u64> {
    every is_signed: Bool {
      every size: BlockSize {
        every unit: SeriesUnit {
          if is_series_of(bytes, values, is_signed, size, unit) {
            succeeds
              and result.has_values(values)
              and result.is_signed == is_signed
              and result.block_size == size
              and result.unit == unit
          }
        }
      }
    }
  }

  if bytes.size < series_header_size { fail :truncated }
  if bytes[0] > 3 { fail :too_large }
  (is_signed, has_unit) = (bytes[0] % 2 == 1, bytes[0] >= 2)
  block_size = Int(bytes.load_be16(1)) + 1
  count = Size.of(bytes.load_be64(3)) else fail :too_large
  block_count = count.ceil_div(block_size)
  index_start = series_header_size + if has_unit { unit_field_size } else { 0 }
  index_end = index_start + index_entry_size * block_count
  if index_end > bytes.size { fail :truncated }
  unit = SeriesUnit.of(if has_unit { bytes.load_be64(series_header_size) } else { 1 })
    else fail :too_large
  (index, blocks) = (bytes[index_start..index_end], bytes[index_end..])
  end = block_start(index, block_count)
  if end > blocks.size { fail :truncated }
  if end < blocks.size { fail :trailing_bits }
  Series { count, block_size, unit, is_signed, index, blocks }
}

// Returns the value at a position, counted from 0. That decodes the value's whole block, so read
// neighbors with `range`.
pub fn Series.get(self, position: Int) -> u64 fails Damaged | BadRead {
  claim never panics
  claim terminates
  claim (fails BadRead.wrong_signedness) == @is_signed
  claim (fails BadRead.out_of_range) == (not @is_signed and not (0 <= position < @count))

  @read_one(false, position)
}

// Does what `get` does, for signed values.
pub fn Series.get_signed(self, position: Int) -> Int fails Damaged | BadRead {
  claim never panics
  claim terminates
  claim (fails BadRead.wrong_signedness) == (not @is_signed)
  claim (fails BadRead.out_of_range) == (@is_signed and not (0 <= position < @count))

  unzigzag(@read_one(true, position))
}

// Returns the values from `start` up to, but not including, `end`.
pub fn Series.range(self, start: Int, end: Int) -> List<u64> fails Damaged | BadRead {
  claim never panics
  claim terminates
  claim (fails BadRead.wrong_signedness) == @is_signed
  claim (fails BadRead.out_of_range) == (not @is_signed and not (0 <= start <= end <= @count))

  @read_range(false, start, end)
}

// Does what `range` does, for signed values.
pub fn Series.range_signed(self, start: Int, end: Int) -> List<Int> fails Damaged | BadRead {
  claim never panics
  claim terminates
  claim (fails BadRead.wrong_signedness) == (not @is_signed)
  claim (fails BadRead.out_of_range) == (@is_signed and not (0 <= start <= end <= @count))

  @read_range(true, start, end).map(unzigzag)
}

// Returns all the values. A few bytes can stand for a whole block, so pass `max_values` if they
// come from outside.
pub fn Series.all(self, max_values: Size = system.default_decode_limit) -> List<u64>
    fails Damaged | BadRead | TooManyValues {
  claim never panics
  claim terminates
  claim if succeeds { result.size <= max_values }
  claim (fails BadRead.wrong_signedness) == @is_signed
  claim (fails TooManyValues { .. }) == (not @is_signed and @count > max_values)
  claim never (fails BadRead.out_of_range)

  @read_all(false, max_values)
}

// Does what `all` does, for signed values.
pub fn Series.all_signed(self, max_values: Size = system.default_decode_limit) -> List<Int>
    fails Damaged | BadRead | TooManyValues {
  claim never panics
  claim terminates
  claim if succeeds { result.size <= max_values }
  claim (fails BadRead.wrong_signedness) == (not @is_signed)
  claim (fails TooManyValues { .. }) == (@is_signed and @count > max_values)
  claim never (fails BadRead.out_of_range)

  @read_all(true, max_values).map(unzigzag)
}

fn Series.read_one(self, as_signed: Bool, position: Int) -> u64 fails Damaged | BadRead {
  claim every values: List<u64> {
    if @has_values(values) and as_signed == @is_signed and 0 <= position < @count {
      succeeds and result == values[position]
    }
  }

  if as_signed != @is_signed { fail BadRead.wrong_signedness }
  if not (0 <= position < @count) { fail BadRead.out_of_range }
  @read_block(position / @block_size)[position % @block_size]
}

fn Series.read_range(self, as_signed: Bool, start: Int, end: Int) -> List<u64>
    fails Damaged | BadRead {
  claim if succeeds { result.size == end - start }
  claim every expected: List<u64> {
    if @has_values(expected) and as_signed == @is_signed and 0 <= start <= end <= @count {
      succeeds and result == expected[start..end]
    }
  }

  if as_signed != @is_signed { fail BadRead.wrong_signedness }
  if not (0 <= start <= end <= @count) { fail BadRead.out_of_range }

  // The count may be false, so the values are only given memory as their blocks are decoded.
  var values = List<u64>(), at = start
  while at < end {
    // What's been read so far is the start of the range.
    invariant every expected: List<u64> {
      if @has_values(expected) { values == expected[start..at] }
    }

    decreases end - at

    block = @read_block(at / @block_size)
    wanted = block[at % @block_size..].first_items(end - at)
    values.extend(wanted)
    at += wanted.size
  }

  values
}

fn Series.read_all(self, as_signed: Bool, max_values: Size) -> List<u64>
    fails Damaged | BadRead | TooManyValues {
  if as_signed != @is_signed { fail BadRead.wrong_signedness }
  if @count > max_values { fail TooManyValues { count: @count, max_values } }
  @read_range(as_signed, 0, @count)
}

fn Series.read_block(self, number: Size) -> List<u64> fails Damaged {
  require number * @block_size < @count

  claim if succeeds {
    result.size == min(@block_size, @count - number * @block_size)
  }

  claim every values: List<u64> {
    if @has_values(values) { succeeds and result == share_of(values, @block_size, number) }
  }

  block =
    @blocks.slice(block_start(@index, number), block_start(@index, number + 1)) else fail :too_large
  decode_block(block, @is_signed, @unit, min(@block_size, @count - number * @block_size))
}

// Each block starts where the one before it ends.
fn block_start(index: [u8], number: Size) -> Int {
  require index_entry_size * number <= index.size

  claim result == listed_start(index, number)

  if number == 0 { return 0 }
  at = index_entry_size * (number - 1)
  Int(index.load_be16(at)) * (1 << 32) + index.load_be32(at + 2)
}
