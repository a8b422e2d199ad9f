# golomb
Bit-level Golomb, Rice and Elias codes for streams of mostly small integers, such as gaps, counts and prediction errors. Any u64 can be coded, and no table is stored. You can fit the best code to a batch, or let the encoder and the decoder track it together as the values drift. For timestamps, ids and readings, which aren't small as they stand, store a series.

Add it to a Stet program with `stet add DIR codes/golomb`, where DIR is this folder.

```stet
import codes/golomb
import cursor/bits

fn main() {
  // Fit a code to a batch. The message says which code it's in.
  gaps: List<u64> = [30, 7, 52, 21, 9, 38, 1_000_000, 16, 44]
  code = golomb.fit(gaps)
  message = golomb.encode(gaps, code)
  Console.print("{code}, {message.size} bytes: {golomb.decode(message)}")

  // Or follow the values, with a mode for runs of zeros. Runs expand, so give the decoder a limit.
  counts = List.filled(100_000, u64(0)) + gaps
  packet = golomb.encode_adaptive(counts)
  decoded = golomb.decode_adaptive(packet, max_values: 1_000_000)
  Console.print("{decoded.size} values in {packet.size} bytes")

  // In a stream, each context has its own parameter and runs. Ask for values in the same contexts.
  var encoder = golomb.Encoder(context_count: 2), decoder = golomb.Decoder(context_count: 2)
  encoder.put(golomb.zigzag(-3), context: 0)
  encoder.put(900, context: 1)
  decoder.load(encoder.flush())
  error = golomb.unzigzag(decoder.next(context: 0))
  Console.print("{error} and {decoder.next(context: 1)}")

  // Codewords can also go between the fields of a format of your own.
  var writer = bits.Writer.new()
  golomb.Code.rice(2).write(edit writer, 9)
  bytes = writer.finish()
  var reader = bits.reader(bytes)
  Console.print("{bytes[0].to_radix(2, 8)} is {golomb.Code.rice(2).read(edit reader)}")
}
```
```text
golomb(21), 15 bytes: [30, 7, 52, 21, 9, 38, 1000000, 16, 44]
100009 values in 29 bytes
-3 and 900
00101000 is 9
```
demo/main.stet is a longer example, which `stet run demo/main.stet` runs.

## The codes
| Code | Suits | 9 is written as | No codeword is over |
|-|-|-|-|
| `:rice(shift)` | Values of about 2^shift. It's the quickest | `001 01`, with a shift of 2 | 101 bits |
| `:golomb(divisor)` | Values of about any divisor | `01 101`, with a divisor of 6 | 101 bits |
| `:gamma` | Mostly tiny values, with some of any size | `0001 010` | 129 bits |
| `:delta` | Values of widely different sizes | `00100 010` | 77 bits |

Gamma and delta code value + 1, so that 0 has a codeword. Rice and Golomb escape a quotient of 24 or more, as 24 zeros and the value in delta. The formats are at the tops of codes.stet, messages.stet and adaptive.stet, and the adaptive rules are in tracking.stet.

| Call | What it does |
|-|-|
| `fit_rice(values, low, high)`, `fit_golomb(values, low, high)` | Return the code whose parameter takes the fewest bits, and the smallest if several tie. Leave out the range to search every parameter. |
| `fit(values)` | Returns the best of all four kinds. Fits count the codewords, and not a message's header, where a large Golomb divisor takes up to 9 bytes more than a Rice shift. So `fit_rice` can give the shorter message. |
| `encode(values, code)`, `decode(message)` | Code a batch in one code. |
| `encode_adaptive(values)`, `decode_adaptive(packet, max_values)` | Code a batch adaptively, in one context. There's no limit unless you give one. |
| `Encoder.put`, `flush`; `Decoder.load`, `next`, `remaining` | Code a stream adaptively. The contexts carry over from packet to packet, so the decoder needs every packet, in order. |
| `Code.write`, `read`, `write_all`, `read_all` | Write and read bare codewords. |
| `Code.bit_count`, `total_bits`, `max_bit_count` | Give lengths in bits, without writing anything. |
| `zigzag`, `unzigzag` | Map signed numbers to small unsigned ones, and back. |

Decoders fail with `Damaged` on bytes that are cut short, run on, or hold an impossible number. There's no checksum, so a flipped bit, a lost packet or the wrong context can just give wrong values.

An adaptive packet of 20 bytes can stand for more zeros than the memory holds. If packets come from outside, give `decode_adaptive` a `max_values`, and check a Decoder's `remaining` after each `load`.

## Series
A series stores any 64-bit values, signed or not, and reads them from any position. Each block of 1,024 is coded in the way that suits it: as it stands, as distances from a level, as steps, or as changes in the steps. Runs of zeros and outliers are kept apart, so that they don't make the rest of their block costly.

```stet
import codes/golomb

fn main() {
  timestamps = List.filled_by(100_000, i => u64(1_700_000_000 + 60 * i))
  bytes = golomb.encode_series(timestamps)

  // Opening decodes nothing, and a read decodes just the blocks that it touches.
  series = golomb.Series.open(bytes)
  Console.print("{series.count} values in {bytes.size} bytes")
  Console.print("{series.get(99_999)} and {series.range(2, 4)}")

  // Signed values have calls of their own. This series has blocks of 3.
  stored = golomb.encode_signed_series([-20, -10, 0, 10, 20], block_size: 3)
  levels = golomb.Series.open(stored)
  Console.print("{levels.all_signed(max_values: 1000)}")

  // A read that asks for what isn't there fails as a BadRead, and damage as Damaged.
  _ = levels.get_signed(5) catch golomb.BadRead(refusal) { Console.print("{refusal}") }
}
```
```text
100000 values in 1481 bytes
1705999940 and [1700000120, 1700000180]
[-20, -10, 0, 10, 20]
the position or the range isn't within the series
```

If the values count in a coarser unit than they're held in, such as milliseconds held as nanoseconds or prices in ticks of 25, give the unit when you write them. The series stores their numbers of units, and reads give back the values as you wrote them.

```stet
import codes/golomb

fn main() {
  nanoseconds = List.filled_by(100_000, i => u64(1_700_000_000_000 + 1000 * i + i % 3) * 1_000_000)
  bytes = golomb.encode_series(nanoseconds, unit: 1_000_000)
  Console.print("{bytes.size} bytes, or {golomb.encode_series(nanoseconds).size} with no unit")

  series = golomb.Series.open(bytes)
  Console.print("{series.get(1)} is a multiple of {series.unit}")
}
```
```text
31081 bytes, or 128548 with no unit
1700000001001000000 is a multiple of 1000000
```

A unit never rounds. A value that isn't a multiple of it comes back exactly, and costs what any outlier does. A block with many of them is stored without the unit where that's smaller, so a wrong unit saves nothing, and you aren't told.

| Call | What it does |
|-|-|
| `encode_series(values, block_size, unit)`, `encode_signed_series` | Return a series. A block size is from 1 to 65,536, a unit is from 1 to 2^63 − 1, and any other panics. The unit is 1 unless you give one, and is never guessed. Each block takes 7 bytes besides its values, so very small blocks save no room. |
| `Series.open(bytes)` | Borrows the bytes, and takes the same short time for any series. It fails with `Damaged` if they're cut short or have more after them. |
| `count`, `block_size`, `unit`, `is_signed` | Are fields of an open series. |
| `get(position)`, `get_signed` | Return one value, counted from 0. Each call decodes a whole block, so read neighbors as a range. |
| `range(start, end)`, `range_signed` | Return the values from `start` up to, but not including, `end`. |
| `all(max_values)`, `all_signed` | Return all the values, or fail with `TooManyValues`. There's no limit unless you give one. |

A read fails with `BadRead.out_of_range` or `BadRead.wrong_signedness` if it asks for what the series doesn't have. Damage inside the series fails with `Damaged` when its block is read, or gives wrong values. Seven bytes can stand for 65,536 values, so if a series comes from outside, give `all` a `max_values`, and don't size a range by its `count` unchecked.

| 100,000 values | Bytes, about |
|-|-:|
| Zeros | 700 |
| Timestamps exactly a minute apart | 1,500 |
| Prices that move by at most a tick of 25, with that unit | 26,000 |
| Timestamps 998 to 1,002 apart | 37,000 |
| Those timestamps times a million, with that unit | 37,000 |
| Readings within 3 of a million | 43,000 |
| 10,000 × sin(i / 50) | 48,000 |
| Sorted ids, 1 to 100 apart | 90,000 |

The format is at the tops of series.stet, blocks.stet, patches.stet and prediction.stet.

### Zeros and outliers
With or without a unit, a run of 64 or more zeros adds at most 50 bytes to what its block's other values take, and usually about 10. The exception is a large block with hundreds of such runs among very large values. It's smallest as one adaptive packet, where another run can add about 65.

An outlier adds at most 50 bytes wherever it lies, and usually about 20. These rare kinds of block can go over that:

| Kind of block | What one outlier can add |
|-|-|
| Its values or steps fall in groups that are far apart, and a gap between two groups lies about 1% from their median, or 4% in a block of 100. The outlier can then tip which group the block measures from. | Up to 60% of the block has been seen, or 1,400 bytes for 1,024 values. |
| It has stretches that are exactly predictable between large jumps, as a pulse train does, and the outlier isn't the value that stands out most. It may be no further off than the jumps are, or be the block's second, or lie in a run of zeros. | Mostly under 120 bytes, and up to 300 has been seen. |

In 140,000 blocks that were drawn to be awkward, with six outliers tried in each, 207 had one that added over 50 bytes, and 43 over 100. No outlier takes a block past the bound under "Lengths", below.

## Speed
On one core of a shared Xeon server, with 20 million values of up to about 20 bits, encoding or decoding takes 3 to 7 ns a value in Rice, up to 12 ns in the other codes or an adaptive batch, and up to 20 ns through an Encoder or a Decoder. `fit_rice` takes under 4 ns a value. A search of every divisor takes about 2 ns a value if they're under 65,536, and 50 to 130 ns if they're larger and have to be sorted. Large values that are built to tie many divisors have taken it 3 µs each, so use `fit_rice` if someone hostile could choose them. bench/main.stet measures these.

In blocks of 1,024 or more, a million values are written as a series in under a second, with or without a unit, unless they're built to be hostile. In blocks of 100 to 1,023, that's promised only for the kinds in the table above, and in smaller blocks it isn't promised. These times are from one core of a shared EPYC server. Allow twice as long on a slower one.

| Seconds to write a million | Blocks of 1,024 or more | Of 100 | Of 8 |
|-|-:|-:|-:|
| The kinds in the table above | 0.02 to 0.08 | 0.03 to 0.15 | 0.06 to 0.9 |
| Random values under 4,096 | 0.1 to 0.2 | 0.3 | 1.5 |
| Random 64-bit values | 0.2 | 0.7 | 2.7 |
| Floats' bits | 0.45 | 1.0 | 4.1 |
| Large values with runs of zeros and outliers in every block | 0.45 | 0.8 | 3.5 |

A unit can add 90%. If over 1 value in 64 isn't a multiple of it, a block may be coded both ways, which doubles the time. Hostile values have taken 3 µs each in small blocks, and 0.8 µs in blocks of 1,024. That's the worst that's known, and not a limit. Reading takes up to 20 ns for each value in the blocks that are touched, so one `get` takes up to 20 µs.

## What's proved
round_trips.stet and lengths.stet state the main rules, and format.stet gives the bits that they're about.

**All values come back exactly,** including escaped ones and runs:
- `Code.read` gives back what `Code.write` wrote, whatever bits are around it, and so does `read_all` for `write_all`.
- `decode` undoes `encode` in every code, and `decode_adaptive` undoes `encode_adaptive` if `max_values` allows that many values.
- A Decoder gives back any series of an Encoder's packets, if it has as many contexts, gets every packet in order, and is asked for each value in the context that it was put in.
- A series opens with the count, the block size, the unit and the signedness that it was written with, and gives back its values at every position, in every range and whole, whether or not they're multiples of the unit.
- `unzigzag` undoes `zigzag`.

**Both ends change alike.**
- An Encoder and a Decoder start alike. Putting a value and getting that value change its context in the same way, and nothing else that they do changes what a context has learned.
- `encode_adaptive` gives just the bytes of a new Encoder's first packet. A run changes its context in the same way whether it's taken whole or a zero at a time.
- A context's average moves toward each number that it's given and never past it, though it may stop rising at a shift of 59. That it's given the right numbers, and so picks a shift that suits your values, is only tested.

**Lengths,** counted in the bits that are written:
- `write` and `write_all` write just as many bits as `bit_count` and `total_bits` say.
- No value takes more bits than the table above gives for its code.
- No parameter in the range takes fewer bits than the one from `fit_rice` or `fit_golomb`, and no smaller one ties with it. No code of the four kinds takes fewer than the one from `fit`. A message's header isn't counted.
- A batch of nothing but zeros takes at most 18 bytes. Besides its count and padding, any packet takes at most 581 bits for each context and 682 for each value other than 0, however many zeros it has.
- A series is no larger than its blocks coded by hand, plus 8 bytes a block, plus 11, or 19 with a unit over 1. A block coded by hand is the shortest of its adaptive packet and its messages from `fit`, `fit_rice` and `fit_golomb`, with no steps taken and no unit. So what a series saves by levels and steps, and by keeping zeros and outliers apart, is only tested.
- Multiplying a series' values by a unit, and writing them with that unit, adds at most 8 bytes to the whole series. That doesn't promise that the same values are smaller with a unit than without.

**A series refuses just the reads that it should.** Whatever its bytes, a read fails with `BadRead` or `TooManyValues` exactly when it has the wrong signedness, is out of range or is over its limit.

**Damaged bytes.**
- A message or a packet that's cut short is refused, and so is one with more bytes after it. A Decoder fails by the packet's last value at the latest, and the values that it gave until then are right.
- A series that's cut short, or has more bytes after it, doesn't open.
- A call of `Decoder.load` or `next` that fails changes nothing.
- Whatever the bytes, a Decoder gives no more values than `remaining` says, and refuses the last of them if any run is unfinished. It won't load another packet until it has given them all, even if this one is damaged.
- No bytes can make a decoder or a series' reader panic or loop forever.
- `decode` returns at most 8 values for each byte, and `decode_adaptive` and a series' `all` at most `max_values`. That these limits also bound the memory used along the way is only tested. With no `max_values`, a few bytes can use up the memory, which stops the program.

**The encoders and the fits never loop forever or panic,** apart from the run-time checks below.

**Where the proofs stop.**
- They cover a message or a packet of up to 2^40 values, a series of any length, and bare codewords in a writer that holds under 128 TiB. They assume that memory doesn't run out, and rely on the claims of Stet's own libraries.
- `fit_golomb` and `fit` check at run time that their counts of values and bits don't overflow, and so does `Encoder.put` past 2^40 values. That would take over 2^48 values. Writing a series uses `fit`, makes the same checks on its estimates of sizes, and also checks that its blocks take under 2^48 bytes.
- That a context, a block size or a unit is in range, and that a search's `low` isn't above its `high`, are checked at run time.

## What's only tested
- **That the format is the one described here, and stays so.** format.stet shares the adaptive rules and a few small helpers with the code, so a change to those could keep every proof and still make older packets unreadable. The bytes are compared with a slow, separate version in tests/plain.tests, and with examples worked by hand.
- Which other bytes that no encoder writes are refused, such as an impossible number, and which are accepted, such as a needless escape. tests/damage.tests compares each decoder with a slow, separate one.
- That the time for a packet doesn't depend on the number of contexts.
- That a series' format stays the same, and which damage inside one is refused, such as a number of units whose value doesn't fit. It's compared with a separate reader in tests/plain.tests, with examples worked by hand, and with series that older versions stored, with a unit and without.
- That a read's time doesn't depend on the length of the series, and that a million values are written in under a second. test/series_speed.sh times both, for the kinds of values in bench/series.stet.
- That a series is small, beyond the bound above. tests/series_sizes.tests has the kinds of values in the table, and blocks of equal steps in at most 48 bytes.
- That a run of zeros, an outlier or a value that isn't a multiple adds at most 50 bytes. tests/zero_runs.tests, tests/outliers.tests and tests/non_multiples.tests try them in drawn patterns, ramps, pulses, curves and waves.
- How well it compresses: 100,000 zeros take 9 bytes, and 5,000 steady geometric values take within 3.5% of their fitted Rice code, which is at its worst for a mean of about 1.3. A short batch pays more for the shift's climb from 0, such as 25% for 100 values near a million.
