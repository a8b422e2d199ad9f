// What a series holds, and lemmas about its index.

part of golomb

spec fn is_series_of(
  bytes: [u8],
  values: [u64],
  is_signed: Bool,
  block_size: BlockSize,
  unit: SeriesUnit,
) -> Bool {
  block_count = values.size.ceil_div(block_size)
  index_end = header_size(unit) + 6 * block_count
  index_end <= bytes.size
    and bytes[0] == Int(is_signed) + 2 * Int(unit > 1)
    and bytes.be16(1) == u16(block_size - 1)
    and bytes.be64(3) == u64.wrap(values.size)
    and (unit == 1 or bytes.be64(11) == u64(unit))
    and are_blocks_of(
      bytes[header_size(unit)..index_end],
      bytes[index_end..],
      values,
      is_signed,
      block_size,
      unit,
    )
}

spec fn header_size(unit: SeriesUnit) -> Int {
  if unit == 1 { 11 } else { 19 }
}

spec fn Series.has_values(self, values: [u64]) -> Bool {
  @count == values.size and are_blocks_of(@index, @blocks, values, @is_signed, @block_size, @unit)
}

// Whether the index covers just these bytes, and each block that it lists has its share of the
// values.
spec fn are_blocks_of(
  index: [u8],
  blocks: [u8],
  values: [u64],
  is_signed: Bool,
  block_size: BlockSize,
  unit: SeriesUnit,
) -> Bool {
  listed_start(index, index.size / 6) == blocks.size and every number in 0..index.size / 6 {
    is_listed(index, blocks, number, share_of(values, block_size, number), is_signed, unit)
  }
}

spec fn is_listed(
  index: [u8],
  blocks: [u8],
  number: Int,
  share: [u64],
  is_signed: Bool,
  unit: SeriesUnit,
) -> Bool {
  opaque

  (start, end) = (listed_start(index, number), listed_start(index, number + 1))
  0 <= start <= end <= blocks.size
    and bytes_have_values(blocks[start..end], share, is_signed, unit)
    and rivals_coding_by_hand(end - start, share)
    and costs_its_quotients(end - start, share, is_signed, unit)
}

spec fn listed_start(index: [u8], number: Int) -> Int {
  if number == 0 { return 0 }
  Int(index.be16(6 * number - 6) else 0) * (1 << 32) + (index.be32(6 * number - 4) else 0)
}

// The values that go in one block.
spec fn share_of(values: [u64], block_size: BlockSize, number: Int) -> [u64] {
  start = number * block_size
  if 0 <= start < values.size { values[start..min(start + block_size, values.size)] } else { [] }
}

proof fn block_stays_listed(
  index: [u8],
  blocks: [u8],
  longer_index: [u8],
  longer_blocks: [u8],
  number: Int,
  share: [u64],
  is_signed: Bool,
  unit: SeriesUnit,
) {
  require index.is_prefix_of(longer_index), blocks.is_prefix_of(longer_blocks)
  require 0 <= number < index.size / 6, is_listed(index, blocks, number, share, is_signed, unit)

  claim is_listed(longer_index, longer_blocks, number, share, is_signed, unit)
}
