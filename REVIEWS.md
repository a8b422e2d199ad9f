# Reviews

## 2027-01-07, of d5935a7
No value came back wrong, and nothing panicked. The bugs are in size and speed.

### Bugs, worst first
Values are unsigned, and i runs from 0 to 1,023. Times are from `stet build`, on an idle machine.

**1. One outlier can make the rest of its block costly, with no unit.** NOTES.md and the series' ticket (63d5402) both rule that out. It should add about its own codewords, which is at most 50 bytes in the project's tests.

| Value at position i | Outlier | Bytes without it | With it |
|-|-|-:|-:|
| Nanosecond timestamps in pairs: 1,700,000,000,000,000,000 + 1,000,000,000 × k + (k² × 7,919) % 1,000,003, where k = i / 2, rounded down | 0 at position 0, or 2^62 at 1,023 | 2,586 | 4,004 or 4,013 |
| Readings: 1,000,000 if i is even, or else 999,000 − i² % 9,973 | 0 at position 500 | 1,357 | 1,807 |

A 0 at position 1 of the timestamps adds just 13 bytes. In the readings, a 0 adds over 100 at 512 of the 1,024 positions. The cost grows with the block: similar pairs in a block of 16,384 went from 26,112 bytes to 34,573. Among 20,000 random repeating patterns, with four outliers tried in each, 470 grew by over 100 bytes, and the worst doubled.

**2. A million small values take over a second to write in blocks of 7 or 8.** NOTES.md promises under a second, and excepts only large random values. README.md says up to 0.9 s. These are the least and the most of five runs of `encode_series`, with no unit:

| A million values, drawn evenly | Blocks of 6 | Of 7 | Of 8 | Of 16 |
|-|-|-|-|-|
| Under 100 | 0.42 to 0.45 s | 1.23 to 1.30 s | 1.20 to 1.25 s | 0.74 to 0.80 s |
| Under 4,096 | 0.54 to 0.58 s | 1.52 to 1.60 s | 1.62 to 1.68 s | 1.03 to 1.06 s |

**3. Hostile values slow a series by over three times as much as README.md allows.** It says 10 µs each. Make each 16 values of 12 × 2^58, 2^58, and seven pairs of a random v under 2^57 and 2^59 − 1 − v. Writing 65,536 of those in blocks of 16 took 2.4 s in each of three runs, which is 36 µs each. `fit` took up to 30 µs each on bench/main.stet's own mirrored values, in a single run of 65,537. This only matters to someone who sizes a limit on outside input by that figure.

### For the owner to decide
- **One value that isn't a multiple of the unit silently costs its block the whole saving.** This is the open question in NOTES.md. Take the README's 100,000 nanosecond timestamps, and mark every 1,000th as missing with 2^64 − 1. They go from 31,081 bytes to 131,681, which is about what they take with no unit. Is that acceptable, given that one outlier isn't meant to make its block costly?
- **A correct unit can make a series far larger, if the values wrap at 2^64.** The phase (i × 0x9E3779B9 × 2^32) % 2^64 takes 29 bytes with no unit, and 2,265 with a unit of 2^32. Rules 10 and 11 allow that. The 48 bytes for equal steps rule it out only if steps that wrap count as equal, as they do in tests/series_sizes.tests. Should a unit never cost more than a few bytes?
- **A Decoder is stuck after a packet that's cut short.** Once `next` has failed, loading a good copy of that packet fails with "the previous packet has values that weren't read". A comment in adaptive.stet says that both ends have to start again, but README.md doesn't.

### Also tried, with nothing found
- 40,000 random batches of up to 511 values of every width, as signed and unsigned series with random block sizes and units, as messages, as packets and as streams in three contexts. All came back, and the signed series kept to rule 11.
- 800,000 single flipped bits in those series, messages and packets, each given to `decode`, `decode_adaptive` and a series' reads.
- 40,000 blocks of equal steps that don't wrap, with random units. The largest took 26 bytes.
- Outliers in 30 shapes, such as waves, sawtooths, counters and changes of rate. All but three, which are bug 1, grew by at most 49 bytes.
- A million values of 16 kinds, in 13 block sizes from 1 to 65,536. All took under a second in blocks of 100 or more.
- One `get` among 2 million values takes 6 µs, and a packet takes about as long among 5 million contexts as in one.
- The README's three examples print what it shows, in a new project that adds the package.

## 2027-01-07, of 3055600
This looked where the review above didn't. The code is the same, so that review's bugs still stand. Again, every undamaged value came back, and the bugs are in size and speed.

### Bugs, worst first
Blocks are of 1,024 unless it says otherwise. Times are the least and the most of five runs, from `stet build` on an idle machine.

**1. In a series, a long run of zeros beside a smooth signal can cost 13 bits for each zero.** Rule 5 in NOTES.md says "not a bit for each zero", and a few bytes for each block, as does the series' ticket (63d5402). So the zeros below should add some tens of bytes at most. Each row is one signed block, of a signal that stops and then reads 0.

| Value at position i, rounded | Values | Zeros after them | Bytes without the zeros | With them |
|-|-:|-:|-:|-:|
| 1,000 × i² | 600 | 424 | 24 | 760 |
| i² | 600 | 424 | 21 | 198 |
| 10^7 × sin(i / 200) | 600 | 424 | 652 | 1,192 |
| 10^9 × e^(−i / 200) | 600 | 424 | 1,135 | 1,822 |
| 1,000 × i², in a block of 65,536 | 40,000 | 25,536 | 24 | 41,573 |

It's about the same with the zeros first, and the first two rows are just the same unsigned. The first row's zeros add 7 bytes if they have a block to themselves, and 31 to an adaptive packet. The cost can recur in every block: 100 arcs of 4,905 × i × (600 − i), each of 600 values and then 424 zeros, take 91,111 bytes. With the curve carried on in place of the zeros, they take 1,511.

**2. A million values can take over a second to write in blocks of 100 or more, even in the default size.** NOTES.md promises under a second, and excepts only blocks of under 100. README.md says up to 0.4 s. These are from `encode_series`, with no unit, and none was built to be hostile:

| A million values | Blocks of 100 | Of 256 | Of 1,024 |
|-|-|-|-|
| `F64(n).bits()`, with n drawn evenly from −30 to 29 | 2.2 to 2.4 s | 1.1 to 1.3 s | 0.47 to 0.60 s |
| Masks: (2^64 − 1) >> n, with n drawn evenly from 0 to 63 | 2.4 to 3.4 s | 1.1 to 1.6 s | 0.39 to 0.54 s |
| Two opposite ramps in fixed point: k × 2^32 at even i, and (1,024 − k) × 2^32 at odd i, where k = (i / 2, rounded down) % 1,024 | 1.4 to 1.5 s | 0.75 to 1.0 s | 1.5 to 1.6 s |
| For comparison, random 64-bit values | 0.81 to 0.95 s | 0.52 to 0.67 s | 0.34 to 0.35 s |

**3. A unit can add far more to the time of writing than the README's "about a fifth".** A million even numbers drawn evenly from under 2^21 take 0.13 to 0.16 s with no unit, and 0.22 to 0.28 s with a unit of 2. Those under 200 or 2^41 also take about 70% longer. The numbers from 0 to 999,999, each with its 64 bits reversed, go from 0.12 to 0.16 s with no unit to 0.92 to 1.0 s with a unit of 2^32. In blocks of 65,536 that unit takes 1.3 to 1.4 s, which is over the promised second.

### For the owner to decide
README.md names each of these gaps. This is what they do.
- **A lost packet often gives wrong values with no failure.** Flush [100], [100, 100] and [20] as three packets, and lose the second. The Decoder gives 5 for the 20. In 10,000 streams of values under 200, the packet after a lost one was silently wrong 29% of the time with one value in each packet, and 4% with 100. Should packets be numbered?
- **Most flipped bits in a series give wrong values with no failure.** The 1,024 timestamps 1,700,000,000,000 + 1,000 × i + i² % 5 take 440 bytes. Of the 3,520 single flips, 2,300 were read without complaint, and spoiled 524 values on average. A flip can also make values up: in the series of [10, 20, 30], set byte 9 (from 0) to 1, and it opens with a count of 259 and gives 2,590 at position 258. Should a stored form have a checksum?
- **With no `max_values`, 21 bytes stop the program.** `decode_adaptive` of the hex 066000000000000ff8000000000003fffffffffff9 ends it as out of memory, with exit code 102. Should the limit be required?

### Also tried, with nothing found
- Older versions, on 30,000 random batches. Messages in five codes, packets and streams have the same bytes as in 0cd19d4, fc35180 and 5871015. Series with no unit have the same bytes as in 5871015, before there were units, and the benchmark's times are about the same.
- 200,000 formats of a caller's own, with codewords of every code among the Writer's `put`, `unary` and `align`, appended to other bytes and read from a slice. All came back.
- 960 series of bursts, stalls and spikes, forward and reversed. Each took at most a third more than the best way that I found to code it by hand.
- 20,000 blocks of multiples that don't wrap. Their unit never added more than its own 8 bytes.
- A run of 20,000 zeros in one context of a stream, among another's values, after 3,000 random histories. It added at most 64 bytes.
- In a new project that adds the package, a bad unit, block size, context, shift, divisor or search range panics at the caller's line, and `stet release` passes.
