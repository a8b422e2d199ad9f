// What a bits.Writer holds. Its fields are private and its methods make no claims, so that's
// defined by the bytes that it would give, and proved from its code.

part of golomb

// The proofs stop at 128 TiB, since a writer has to stay clear of the limit on a list's size.
const max_written_bits = 1 << 50

// Whether the writer has gained these bits, and kept the ones that it had.
spec fn appended(before: bits.Writer, after: bits.Writer, digits: [Int]) -> Bool {
  if has_room(before) and written(before).size + digits.size < max_written_bits {
    has_room(after) and written(after) == written(before) + digits
  }
}

spec fn has_room(writer: bits.Writer) -> Bool {
  opaque

  filled(writer) returns _
}

spec fn written(writer: bits.Writer) -> [Int] {
  opaque

  if not has_room(writer) { return [] }
  bytes = filled(writer)
  range_list(0, 8 * (bytes.size - 4) + writer.pending).map(i => bits.bit_at(bytes, i))
}

// The writer's bytes, once zeros have filled the 32-bit word that it's on.
fn filled(writer: bits.Writer) -> List<u8> {
  var full = writer
  full.put(0, 32 - full.pending)
  copy full.bytes()
}

fn after_put(writer: bits.Writer, number: Int, width: Int) -> bits.Writer {
  require 0 <= width <= 32

  var after = writer
  after.put(number, width)
  after
}

// The 32-bit word that starts this many bytes from the end.
spec fn word_from_end(bytes: [u8], distance: Int) -> u32 {
  bytes.be32(bytes.size - distance) else 0
}

proof fn put_appends(writer: bits.Writer, number: Int, width: Int) {
  require 0 <= width <= 32

  claim appended(writer, after_put(writer, number, width), binary(u64.wrap(number), width))

  if has_room(writer) and written(writer).size + width < max_written_bits {
    put_keeps_bytes(writer, number, width)
    after = after_put(writer, number, width)
    written_is_filled(after)
    size = written(writer).size
    prove written(after).size == size + width
    prove every i in 0..size { written(after)[i] == written(writer)[i] } by {
      put_keeps_bit(writer, number, width, i)
    }

    prove every i in 0..width {
      written(after)[size + i] == binary(u64.wrap(number), width)[i]
    } by {
      put_adds_bit(writer, number, width, i)
      unfold binary
    }
  }
}

proof fn written_is_filled(writer: bits.Writer) {
  require has_room(writer)

  claim filled(writer) returns _
  claim filled(writer).size >= 4
  claim written(writer).size == 8 * (filled(writer).size - 4) + writer.pending
  claim every i, digit in written(writer) { digit == bits.bit_at(filled(writer), i) }
}

proof fn put_keeps_bytes(writer: bits.Writer, number: Int, width: Int) {
  require 0 <= width <= 32, filled(writer) returns _, filled(writer).size <= (1 << 47) + 4

  spec before = filled(writer)
  spec after = after_put(writer, number, width)

  claim after_put(writer, number, width) returns _
  claim has_room(after)
  claim after.pending == (writer.pending + width) % 32
  claim filled(after).size == before.size + if writer.pending + width >= 32 { 4 } else { 0 }
  claim before.size >= 4 and filled(after)[..before.size - 4] == before[..before.size - 4]
}

proof fn put_keeps_bit(writer: bits.Writer, number: Int, width: Int, at: Int) {
  require 0 <= width <= 32, filled(writer) returns _, filled(writer).size <= (1 << 47) + 4
  require 0 <= at < 8 * (filled(writer).size - 4) + writer.pending

  spec before = filled(writer)
  spec after = filled(after_put(writer, number, width))

  claim bits.bit_at(after, at) == bits.bit_at(before, at)

  i = at - 8 * (before.size - 4)
  if i >= 0 {
    bit_is_in_word(before, 4, i)
    if writer.pending + width < 32 {
      bit_is_in_word(after, 4, i)
      kept_in_same_word(writer, number, width, i)
    } else {
      bit_is_in_word(after, 8, i)
      kept_in_full_word(writer, number, width, i)
    }
  }
}

proof fn put_adds_bit(writer: bits.Writer, number: Int, width: Int, i: Int) {
  require 0 <= i < width <= 32, filled(writer) returns _, filled(writer).size <= (1 << 47) + 4

  spec after = filled(after_put(writer, number, width))

  claim bits.bit_at(after, 8 * (filled(writer).size - 4) + writer.pending + i)
    == Int(has_bit(u64.wrap(number), width - 1 - i))

  if writer.pending + width < 32 {
    bit_is_in_word(after, 4, writer.pending + i)
    added_to_same_word(writer, number, width, i)
  } else if writer.pending + i < 32 {
    bit_is_in_word(after, 8, writer.pending + i)
    added_to_full_word(writer, number, width, i)
  } else {
    bit_is_in_word(after, 4, writer.pending + i - 32)
    added_to_next_word(writer, number, width, i)
  }
}

proof fn bit_is_in_word(bytes: [u8], distance: Int, i: Int) {
  require 4 <= distance <= bytes.size <= 1 << 48, 0 <= i < 32

  claim bits.bit_at(bytes, 8 * (bytes.size - distance) + i)
    == Int(has_bit(word_from_end(bytes, distance), 31 - i))
}

// A put may or may not fill the writer's word, and the prover needs each case by itself.
proof fn kept_in_same_word(writer: bits.Writer, number: Int, width: Int, i: Int) {
  require 0 <= width <= 32, 0 <= i < writer.pending, writer.pending + width < 32

  claim has_bit(word_from_end(filled(after_put(writer, number, width)), 4), 31 - i)
      == has_bit(word_from_end(filled(writer), 4), 31 - i) by {
    unfold filled
    unfold after_put
  }
}

proof fn kept_in_full_word(writer: bits.Writer, number: Int, width: Int, i: Int) {
  require 0 <= width <= 32, 0 <= i < writer.pending, writer.pending + width >= 32
  require filled(writer) returns _, filled(writer).size <= (1 << 47) + 4

  claim has_bit(word_from_end(filled(after_put(writer, number, width)), 8), 31 - i)
    == has_bit(word_from_end(filled(writer), 4), 31 - i)

  prove word_before_and_after(writer, number, width) returns _

  (before, after) = word_before_and_after(writer, number, width)
  same_top_bits(before, after, writer.pending, i)
}

// The prover only finds this case when the puts are written out as code.
fn word_before_and_after(writer: bits.Writer, number: Int, width: Int) -> (u32, u32) {
  require 0 <= width <= 32, writer.pending + width >= 32

  claim u64(result.0) >> (32 - writer.pending) == u64(result.1) >> (32 - writer.pending)

  var before = writer, after = writer
  before.put(0, 32 - before.pending)
  after.put(number, width)
  after.put(0, 32 - after.pending)
  word_before = before.bytes().be32(before.bytes().size - 4) else never
  word_after = after.bytes().be32(after.bytes().size - 8) else never
  (word_before, word_after)
}

proof fn same_top_bits(a: u32, b: u32, count: Int, i: Int) {
  require 0 <= i < count < 32, u64(a) >> (32 - count) == u64(b) >> (32 - count)

  claim has_bit(a, 31 - i) == has_bit(b, 31 - i)
}

proof fn added_to_same_word(writer: bits.Writer, number: Int, width: Int, i: Int) {
  require 0 <= i < width <= 32, writer.pending + width < 32

  claim has_bit(word_from_end(filled(after_put(writer, number, width)), 4), 31 - writer.pending - i)
      == has_bit(u64.wrap(number), width - 1 - i) by {
    unfold filled
    unfold after_put
  }
}

proof fn added_to_full_word(writer: bits.Writer, number: Int, width: Int, i: Int) {
  require 0 <= i < width <= 32, writer.pending + i < 32 <= writer.pending + width

  claim has_bit(word_from_end(filled(after_put(writer, number, width)), 8), 31 - writer.pending - i)
      == has_bit(u64.wrap(number), width - 1 - i) by {
    unfold filled
    unfold after_put
  }
}

proof fn added_to_next_word(writer: bits.Writer, number: Int, width: Int, i: Int) {
  require 0 <= i < width <= 32, writer.pending + i >= 32

  claim has_bit(word_from_end(filled(after_put(writer, number, width)), 4), 63 - writer.pending - i)
      == has_bit(u64.wrap(number), width - 1 - i) by {
    unfold filled
    unfold after_put
  }
}

proof fn finishing_pads(writer: bits.Writer) {
  require has_room(writer)

  claim is_packed((copy writer).finish(), written(writer))

  written_is_filled(writer)
  finishing_trims(writer)
  bytes = (copy writer).finish()
  size = written(writer).size
  prove every at in 0..8 * bytes.size { bits.bit_at(bytes, at) == bits.bit_at(filled(writer), at) }
  prove every at in size..8 * bytes.size { bits.bit_at(filled(writer), at) == 0 } by {
    bit_is_in_word(filled(writer), 4, at - size + writer.pending)
    filling_is_zeros(writer, at - size + writer.pending)
  }
}

proof fn finishing_trims(writer: bits.Writer) {
  require filled(writer) returns _

  claim (copy writer).finish()
    == filled(writer)[..filled(writer).size - 4 + (writer.pending + 7) / 8]
}

proof fn filling_is_zeros(writer: bits.Writer, i: Int) {
  require writer.pending <= i < 32

  claim not has_bit(word_from_end(filled(writer), 4), 31 - i) by { unfold filled }
}
