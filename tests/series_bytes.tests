// The bytes of a series, as worked by hand and as older versions stored them. Those of patches are
// in series_patches.tests.
import golomb { Series, encode_series, encode_signed_series }
import ./plain
import ./samples { from_hex, stored_tens, tens }

// The fields of a series that has one block of up to 1,024 values.
fn around(is_signed: Bool, count: u8, form: u8, head: Str, body: Str) -> List<u8> {
  block = concat([[form], plain.packed(head), plain.packed(body)])
  concat([[u8(is_signed), 3, 0xff], [0; 7], [count], [0; 5], [u8(block.size)], block])
}

test "series, worked by hand" {
  expect encode_series([]) == [0, 3, 0xff, 0, 0, 0, 0, 0, 0, 0, 0]
  expect encode_series([0, 0, 0], 2)
    == concat([[0, 0, 1], [0; 7], [3], [0, 0, 0, 0, 0, 1], [0, 0, 0, 0, 0, 2], [0, 0]])

  // A packet, and a message in gamma.
  expect encode_signed_series([0, -1]) == around(true, 2, 1, "", "0101 1 01")
  expect encode_series([0, 30, 0]) == around(false, 3, 0, "", "10 01100 1 000011111 1")

  // A level of -100, a first value of 10 with steps of 10, and the squares from 9.
  expect encode_signed_series([-100, -100, -100])
    == around(true, 3, 6, "11 0100 0001000 1001000", "")
  expect encode_series(tens) == around(false, 7, 6, "11 0101 00101 0101 00101 0101", "")
  expect encode_series([9, 16, 25, 36, 49, 64])
    == around(false, 6, 8, "11 01100 00101 0011 00100 111 011 01", "")
}

test "series with units, worked by hand" {
  expect encode_series([], unit: 60) == concat([[2, 3, 0xff], [0; 8], [0; 7], [60]])

  // The first block is the packet for [0, -1], and the second is that for [1], which is no
  // multiple.
  header = concat([[3, 0, 1], [0; 7], [3], [0; 7], [25]])
  index: List<u8> = [0, 0, 0, 0, 0, 2, 0, 0, 0, 0, 0, 4]
  blocks = concat([[129], plain.packed("0101 1 01"), [1], plain.packed("0100 001")])
  expect encode_signed_series([0, -25, 1], 2, 25) == concat([header, index, blocks])
}

test "a series from before there were units opens with a unit of 1, and none is guessed" {
  expect encode_series(tens, 3) == encode_series(tens, 3, unit: 1)
  expect Series.open(stored_tens).unit == 1 and Series.open(stored_tens).all() == tens
}

test "a series with a unit that an older version stored still opens" {
  stored = from_hex(
    "020001000000000000000500000000000003e800000000000300000000000700000000000a81544000d45fa5814010"
  )
  series = Series.open(stored)
  expect (series.block_size, series.unit) == (2, 1000)
  expect series.all() == [1000, 3000, 2001, 0, 7000]
}
