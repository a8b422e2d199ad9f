# golomb
This package stores lists of integers in few bytes, and gives them back exactly. It's for numbers that are mostly small, such as gaps, counts and prediction errors, and for numbers that change predictably, such as timestamps, ids and readings. It writes them bit by bit in Golomb, Rice and Elias codes, which give small numbers short codewords and need no stored table. Any 64-bit value can be coded.

## Which form to use
The package can write your values in four forms.

| Form | What it is | When to use it |
|-|-|-|
| A **message** | It holds one batch of values in a single code, which you can have fitted to them. | Use it when you have all the values at hand, and they're small and of a steady size. |
| A **packet** | It holds one batch in an adaptive code, which follows the values as they go and counts runs of zeros. | Use it when the values are small but their size drifts, or when many are 0. |
| A **stream** | It's a sequence of packets, each of which builds on what the earlier ones learned. | Use it when values arrive over time, and you can deliver every packet intact and in order. |
| A **series** | It holds a list in blocks, each of which is coded in the way that suits it. | Use it when the values aren't small as they stand, or when you need to read from any position. |

A series takes signed or unsigned values. The other three take unsigned ones, so map a signed value with `zigzag` first, and back with `unzigzag`.

## The main jobs
Add the package to a Stet program with `stet add DIR codes/golomb`, where DIR is this folder. Each example here is a whole program, and is followed by what it prints. There's a longer one in demo/main.stet, which `stet run demo/main.stet` runs.

### Write a batch as a message
`fit` finds the code that takes the fewest bits for your values. The message says which code it's in, so the reader needs nothing else.

```stet
import codes/golomb

fn main() {
  gaps: List<u64> = [30, 7, 52, 21, 9, 38, 1_000_000, 16, 44]
  code = golomb.fit(gaps)
  message = golomb.encode(gaps, code)
  Console.print("{code}, {message.size} bytes: {golomb.decode(message)}")
}
```
```text
golomb(21), 15 bytes: [30, 7, 52, 21, 9, 38, 1000000, 16, 44]
```

### Write a batch as a packet
A packet needs no fitting, and a long run of zeros takes only a few bytes. So a small packet can expand to a great many values, and you should give the decoder a limit.

```stet
import codes/golomb

fn main() {
  counts = List.filled(100_000, u64(0)) + [30, 7, 52, 21, 9, 38, 1_000_000, 16, 44]
  packet = golomb.encode_adaptive(counts)
  decoded = golomb.decode_adaptive(packet, max_values: 1_000_000)
  Console.print("{decoded.size} values in {packet.size} bytes")
}
```
```text
100009 values in 29 bytes
```

### Send a stream
Put values into an Encoder, and flush it whenever you want a packet to send. At the other end, load each packet into a Decoder, and take all of its values before you load the next.

Give each kind of value its own *context*, which is a number from 0. Each context adapts by itself, so large values in one don't spoil the code for small values in another. The Decoder needs as many contexts as the Encoder, and you have to ask for each value in the context that it was put in.

```stet
import codes/golomb

fn main() {
  var encoder = golomb.Encoder(context_count: 2), decoder = golomb.Decoder(context_count: 2)
  for (change, count) in [(-3, u64(900)), (2, u64(870))] {
    encoder.put(golomb.zigzag(change), context: 0)
    encoder.put(count, context: 1)
    packet = encoder.flush()

    decoder.load(packet)
    received = golomb.unzigzag(decoder.next(context: 0))
    Console.print("{received} and {decoder.next(context: 1)}")
  }
}
```
```text
-3 and 900
2 and 870
```

**A stream can't go on past a packet that's lost or damaged.** Both ends then have to start again, with a new Encoder and a new Decoder. Once a read has failed partway through a packet, even a good copy of that packet is refused as `unread_values`. Packets aren't numbered, so it's up to you to notice a lost one.

### Store a series
A series is cut into blocks of 1,024 values, unless you give another size. Each block is coded as it stands, as distances from a level, as steps, or as changes in the steps, whichever suits it. Runs of zeros and outliers, which are values far from their neighbors, are kept apart so that they don't make the rest of their block costly.

```stet
import codes/golomb

fn main() {
  timestamps = List.filled_by(100_000, i => u64(1_700_000_000 + 60 * i))
  bytes = golomb.encode_series(timestamps)

  // Opening decodes nothing, and a read decodes just the blocks that it touches.
  series = golomb.Series.open(bytes)
  Console.print("{series.count} values in {bytes.size} bytes")
  Console.print("{series.get(99_999)} and {series.range(2, 4)}")

  // Signed values have calls of their own. This series has blocks of 3.
  stored = golomb.encode_signed_series([-20, -10, 0, 10, 20], block_size: 3)
  levels = golomb.Series.open(stored)
  Console.print("{levels.all_signed(max_values: 1000)}")

  // A read that asks for what isn't there fails as a BadRead, and damage as Damaged.
  _ = levels.get_signed(5) catch golomb.BadRead(refusal) { Console.print("{refusal}") }
}
```
```text
100000 values in 1481 bytes
1705999940 and [1700000120, 1700000180]
[-20, -10, 0, 10, 20]
the position or the range isn't within the series
```

### Store a series with a unit
Your values may count in a coarser unit than they're held in, such as milliseconds held as nanoseconds, or prices in ticks of 25. If so, give the unit when you write them. The series stores their numbers of units, and reads give back the values as you wrote them.

```stet
import codes/golomb

fn main() {
  nanoseconds = List.filled_by(100_000, i => u64(1_700_000_000_000 + 1000 * i + i % 3) * 1_000_000)
  bytes = golomb.encode_series(nanoseconds, unit: 1_000_000)
  Console.print("{bytes.size} bytes, or {golomb.encode_series(nanoseconds).size} with no unit")

  series = golomb.Series.open(bytes)
  Console.print("{series.get(1)} is a multiple of {series.unit}")
}
```
```text
31081 bytes, or 128548 with no unit
1700000001001000000 is a multiple of 1000000
```

A unit never rounds. A value that isn't a multiple of it comes back exactly, and costs what any outlier does. A block with many of them is stored without the unit where that's smaller, so a wrong unit saves nothing, and you aren't told.

### Put codewords in a format of your own
A code can also write single codewords, which can go between your own fields.

```stet
import codes/golomb
import cursor/bits

fn main() {
  var writer = bits.Writer.new()
  golomb.Code.rice(2).write(edit writer, 9)
  bytes = writer.finish()
  var reader = bits.reader(bytes)
  Console.print("{bytes[0].to_radix(2, 8)} is {golomb.Code.rice(2).read(edit reader)}")
}
```
```text
00101000 is 9
```

## Failures and untrusted bytes
A decoder fails with `Damaged` on bytes that are cut short, run on, or hold an impossible number. A series that's cut short or runs on doesn't open, and damage inside one can only be found when its block is read. There's no checksum, so a flipped bit, a lost packet or the wrong context can just give wrong values.

A few bytes can stand for a great many values. A packet of 20 bytes can hold more zeros than the memory does, and 7 bytes of a series can hold 65,536 values. There's no limit unless you give one, so if the bytes come from outside, do these things:
- Give `decode_adaptive`, and a series' `all` or `all_signed`, a `max_values`. They fail with `TooManyValues` if there are more.
- Check a Decoder's `remaining` after each `load`.
- Check a series' `count` before you size a range by it.

A read of a series fails with `BadRead.out_of_range` or `BadRead.wrong_signedness` if it asks for what the series doesn't have.

Some arguments are the caller's mistake, and panic. They are a context that's out of range, a block size that isn't from 1 to 65,536, a unit that isn't from 1 to 2^63 − 1, and a search whose `low` is above its `high`.

## Reference
### The codes
| Code | Suits | 9 is written as | No codeword is over |
|-|-|-|-|
| `:rice(shift)` | Values of about 2^shift. It's the quickest | `001 01`, with a shift of 2 | 101 bits |
| `:golomb(divisor)` | Values of about any divisor | `01 101`, with a divisor of 6 | 101 bits |
| `:gamma` | Mostly tiny values, with some of any size | `0001 010` | 129 bits |
| `:delta` | Values of widely different sizes | `00100 010` | 77 bits |

Gamma and delta code value + 1, so that 0 has a codeword. Rice and Golomb codes *escape* a value whose quotient is 24 or more, by writing 24 zeros and then the value in delta. That keeps any outlier's codeword short.

### Calls for messages, packets and streams
| Call | What it does |
|-|-|
| `fit_rice(values, low, high)`, `fit_golomb(values, low, high)` | They return the code whose parameter takes the fewest bits, and the smallest if several tie. Leave out the range to search every parameter. |
| `fit(values)` | It returns the best code of all four kinds. A fit counts the codewords, and not a message's header, where a large Golomb divisor takes up to 9 bytes more than a Rice shift. So `fit_rice` can give the shorter message. |
| `encode(values, code)`, `decode(message)` | They write and read a message. |
| `encode_adaptive(values)`, `decode_adaptive(packet, max_values)` | They write and read a packet, in one context. |
| `Encoder.put`, `flush`; `Decoder.load`, `next`, `remaining` | They write and read a stream. |
| `Code.write`, `read`, `write_all`, `read_all` | They write and read bare codewords. |
| `Code.bit_count`, `total_bits`, `max_bit_count` | They give lengths in bits, without writing anything. |
| `zigzag`, `unzigzag` | They map signed numbers to small unsigned ones, and back. |

### Calls for a series
| Call | What it does |
|-|-|
| `encode_series(values, block_size, unit)`, `encode_signed_series` | They return a series. The unit is 1 unless you give one, and is never guessed. Each block takes 7 bytes besides its values, so very small blocks save no room. |
| `Series.open(bytes)` | It borrows the bytes, and takes the same short time for any series. |
| `count`, `block_size`, `unit`, `is_signed` | These are the fields of an open series. |
| `get(position)`, `get_signed` | They return one value, counted from 0. Each call decodes a whole block, so read neighbors as a range. |
| `range(start, end)`, `range_signed` | They return the values from `start` up to, but not including, `end`. |
| `all(max_values)`, `all_signed` | They return all the values. |

### The formats
The formats of codewords, messages and packets are at the tops of codes.stet, messages.stet and adaptive.stet, and the adaptive rules are in tracking.stet. A series' format is at the tops of series.stet, blocks.stet, patches.stet and prediction.stet, and choice.stet says how a block's coding is chosen.

## Typical series
These are the sizes of some series in blocks of 1,024.

| 100,000 values | Bytes, about |
|-|-:|
| Zeros | 700 |
| Timestamps exactly a minute apart | 1,500 |
| Prices that move by at most a tick of 25, with that unit | 26,000 |
| Timestamps 998 to 1,002 apart | 37,000 |
| Those timestamps times a million, with that unit | 37,000 |
| Readings within 3 of a million | 43,000 |
| 10,000 × sin(i / 50) | 48,000 |
| Sorted ids, 1 to 100 apart | 90,000 |

A block of equal values or equal steps takes at most 48 bytes. With or without a unit, a run of 64 or more zeros adds at most 50 bytes to what its block's other values take, and usually about 10. An outlier adds at most 50 bytes wherever it lies, and usually about 20. The exceptions are under "Rare cases".

## Speed
These times for messages, packets and streams are from one core of a shared Xeon server, with 20 million values of up to about 20 bits. Encoding or decoding takes 3 to 7 ns a value in Rice, up to 12 ns in the other codes or a packet, and up to 20 ns through an Encoder or a Decoder. `fit_rice` takes under 4 ns a value. A search of every divisor takes about 2 ns a value if they're under 65,536, and 50 to 130 ns if they're larger and have to be sorted. bench/main.stet measures these.

In blocks of 1,024 or more, a million values are written as a series in under a second, with or without a unit, unless they're built to be hostile. In blocks of 100 to 1,023, that's promised only for the kinds of values under "Typical series", and in smaller blocks it isn't promised. These times are from one core of a shared EPYC server. Allow twice as long on a slower one.

| Seconds to write a million | Blocks of 1,024 or more | Of 100 | Of 8 |
|-|-:|-:|-:|
| The kinds under "Typical series" | 0.02 to 0.08 | 0.03 to 0.15 | 0.06 to 0.9 |
| Random values under 4,096 | 0.1 to 0.2 | 0.3 | 1.5 |
| Random 64-bit values | 0.2 | 0.7 | 2.7 |
| Floats' bits | 0.45 | 1.0 | 4.1 |
| Large values with runs of zeros and outliers in every block | 0.45 | 0.8 | 3.5 |

A unit can add 90% to those times. If over 1 value in 64 isn't a multiple of it, a block may be coded both with and without it, which doubles the time. Reading takes up to 20 ns for each value in the blocks that are touched, so one `get` takes up to 20 µs.

## Rare cases
**A run of zeros can add about 65 bytes** to a large block that has hundreds of such runs among very large values. That block is smallest as one packet, and a run costs more there.

**An outlier can add over 50 bytes** to these two kinds of block:

| Kind of block | What one outlier can add |
|-|-|
| Its values or steps fall in groups that are far apart, and a gap between two groups lies about 1% from their median, or 4% in a block of 100. The outlier can then tip which group the block measures from. | Up to 60% of the block has been seen, or 1,400 bytes for 1,024 values. |
| It has stretches that are exactly predictable between large jumps, as a pulse train does, and the outlier isn't the value that stands out most. It may be no further off than the jumps are, or be the block's second, or lie in a run of zeros. | Mostly under 120 bytes, and up to 300 has been seen. |

In 140,000 blocks that were drawn to be awkward, with six outliers tried in each, 207 had one that added over 50 bytes, and 43 over 100. No outlier takes a block past the proved bound under "Lengths".

**Hostile values can be slow to write.** Large values that are built to tie many divisors have taken the search in `fit` and `fit_golomb` 3 µs each, so use `fit_rice` if someone hostile could choose them. In a series, hostile values have taken 3 µs each in small blocks, and 0.8 µs in blocks of 1,024. That's the worst that's known, and not a limit.

## What's proved
Stet's prover has shown that these rules hold for every input, within the limits at the end of this section. round_trips.stet and lengths.stet state the main ones, and format.stet gives the bits that they're about.

**All values come back exactly,** including escaped ones and runs:
- `Code.read` gives back what `Code.write` wrote, whatever bits are around it, and so does `read_all` for `write_all`.
- `decode` undoes `encode` in every code, and `decode_adaptive` undoes `encode_adaptive` if `max_values` allows that many values.
- A Decoder gives back any stream of an Encoder's packets, if it has as many contexts, gets every packet in order, and is asked for each value in the context that it was put in.
- A series opens with the count, the block size, the unit and the signedness that it was written with, and gives back its values at every position, in every range and whole, whether or not they're multiples of the unit.
- `unzigzag` undoes `zigzag`.

**Both ends change alike.**
- An Encoder and a Decoder start alike. Putting a value and getting that value change its context in the same way, and nothing else that they do changes what a context has learned.
- `encode_adaptive` gives just the bytes of a new Encoder's first packet. A run changes its context in the same way whether it's taken whole or a zero at a time.
- A context picks its Rice shift from a moving average. That average moves toward each number that it's given and never past it, though it may stop rising at a shift of 59. That it's given the right numbers, and so picks a shift that suits your values, is only tested.

**Lengths** are counted in the bits that are written.
- `write` and `write_all` write just as many bits as `bit_count` and `total_bits` say.
- No value takes more bits than the table under "The codes" gives for its code.
- No parameter in the range takes fewer bits than the one from `fit_rice` or `fit_golomb`, and no smaller one ties with it. No code of the four kinds takes fewer than the one from `fit`. A message's header isn't counted.
- A batch of nothing but zeros takes at most 18 bytes. Besides its count and padding, any packet takes at most 581 bits for each context and 682 for each value other than 0, however many zeros it has.
- A series is no larger than its blocks coded by hand, plus 8 bytes a block, plus 11, or 19 with a unit over 1. A block coded by hand is the shortest of its adaptive packet and its messages from `fit`, `fit_rice` and `fit_golomb`, with no steps taken and no unit. So what a series saves by levels and steps, and by keeping zeros and outliers apart, is only tested.
- Multiplying a series' values by a unit, and writing them with that unit, adds at most 8 bytes to the whole series. That doesn't promise that the same values are smaller with a unit than without.

**A series refuses just the reads that it should.** Whatever its bytes, a read fails with `BadRead` or `TooManyValues` exactly when it has the wrong signedness, is out of range or is over its limit.

**Damaged bytes** are held to these rules.
- A message or a packet that's cut short is refused, and so is one with more bytes after it. A Decoder fails by the packet's last value at the latest, and the values that it gave until then are right.
- A series that's cut short, or has more bytes after it, doesn't open.
- A call of `Decoder.load` or `next` that fails changes nothing.
- Whatever the bytes, a Decoder gives no more values than `remaining` says, and refuses the last of them if any run is unfinished. It won't load another packet until it has given them all, even if this one is damaged.
- No bytes can make a decoder or a series' reader panic or loop forever.
- `decode` returns at most 8 values for each byte, and `decode_adaptive` and a series' `all` at most `max_values`. That these limits also bound the memory used along the way is only tested. With no `max_values`, a few bytes can use up the memory, which stops the program.

**The encoders and the fits never loop forever or panic,** apart from the run-time checks below.

**The proofs have these limits.**
- They cover a message or a packet of up to 2^40 values, a series of any length, and bare codewords in a writer that holds under 128 TiB. They assume that memory doesn't run out, and rely on the claims of Stet's own libraries.
- `fit_golomb` and `fit` check at run time that their counts of values and bits don't overflow, and so does `Encoder.put` past 2^40 values. That would take over 2^48 values. Writing a series uses `fit`, makes the same checks on its estimates of sizes, and also checks that its blocks take under 2^48 bytes.
- That a context, a block size or a unit is in range, and that a search's `low` isn't above its `high`, are checked at run time.

## What's only tested
These hold for the inputs that the tests try, and aren't proved.
- **The format is the one described here, and stays so.** format.stet shares the adaptive rules and a few small helpers with the code, so a change to those could keep every proof and still make older packets unreadable. The bytes are compared with a slow, separate version in tests/plain.tests, and with examples worked by hand.
- **A series' format stays the same.** It's compared with a separate reader in tests/plain.tests, with examples worked by hand, and with series that older versions stored, with a unit and without.
- **The right bytes are refused, among the others that no encoder writes.** An impossible number is refused, and so is a number of units whose value doesn't fit. A needless escape is accepted. tests/damage.tests compares each decoder, and a series' reader, with a slow, separate one.
- **The promised speeds are met.** A packet's time doesn't depend on the number of contexts, a read's time doesn't depend on the length of the series, and a million values are written in under a second. test/series_speed.sh times the last two, for the kinds of values in bench/series.stet.
- **A series is smaller than its proved bound.** tests/series_sizes.tests has the kinds of values under "Typical series", and blocks of equal steps in at most 48 bytes.
- **A run of zeros, an outlier or a value that isn't a multiple adds at most 50 bytes.** tests/zero_runs.tests, tests/outliers.tests and tests/non_multiples.tests try them in drawn patterns, ramps, pulses, curves and waves.
- **A packet compresses well.** 100,000 zeros take 9 bytes, and 5,000 steady geometric values take within 3.5% of their fitted Rice code, which is at its worst for a mean of about 1.3. A short batch pays more while the code adapts, such as 25% for 100 values near a million.
