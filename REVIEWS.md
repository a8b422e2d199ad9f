# Reviews

## 2027-01-07, of d5935a7
No value came back wrong, and nothing panicked. The bugs are in size and speed.

### Bugs, worst first
Values are unsigned, and i runs from 0 to 1,023. Times are from `stet build`, on an idle machine.

**1. One outlier can make the rest of its block costly, with no unit.** NOTES.md and the series' ticket (63d5402) both rule that out. It should add about its own codewords, which is at most 50 bytes in the project's tests.

| Value at position i | Outlier | Bytes without it | With it |
|-|-|-:|-:|
| Nanosecond timestamps in pairs: 1,700,000,000,000,000,000 + 1,000,000,000 × k + (k² × 7,919) % 1,000,003, where k = i / 2, rounded down | 0 at position 0, or 2^62 at 1,023 | 2,586 | 4,004 or 4,013 |
| Readings: 1,000,000 if i is even, or else 999,000 − i² % 9,973 | 0 at position 500 | 1,357 | 1,807 |

A 0 at position 1 of the timestamps adds just 13 bytes. In the readings, a 0 adds over 100 at 512 of the 1,024 positions. The cost grows with the block: similar pairs in a block of 16,384 went from 26,112 bytes to 34,573. Among 20,000 random repeating patterns, with four outliers tried in each, 470 grew by over 100 bytes, and the worst doubled.

**2. A million small values take over a second to write in blocks of 7 or 8.** NOTES.md promises under a second, and excepts only large random values. README.md says up to 0.9 s. These are the least and the most of five runs of `encode_series`, with no unit:

| A million values, drawn evenly | Blocks of 6 | Of 7 | Of 8 | Of 16 |
|-|-|-|-|-|
| Under 100 | 0.42 to 0.45 s | 1.23 to 1.30 s | 1.20 to 1.25 s | 0.74 to 0.80 s |
| Under 4,096 | 0.54 to 0.58 s | 1.52 to 1.60 s | 1.62 to 1.68 s | 1.03 to 1.06 s |

**3. Hostile values slow a series by over three times as much as README.md allows.** It says 10 µs each. Make each 16 values of 12 × 2^58, 2^58, and seven pairs of a random v under 2^57 and 2^59 − 1 − v. Writing 65,536 of those in blocks of 16 took 2.4 s in each of three runs, which is 36 µs each. `fit` took up to 30 µs each on bench/main.stet's own mirrored values, in a single run of 65,537. This only matters to someone who sizes a limit on outside input by that figure.

### For the owner to decide
- **One value that isn't a multiple of the unit silently costs its block the whole saving.** This is the open question in NOTES.md. Take the README's 100,000 nanosecond timestamps, and mark every 1,000th as missing with 2^64 − 1. They go from 31,081 bytes to 131,681, which is about what they take with no unit. Is that acceptable, given that one outlier isn't meant to make its block costly?
- **A correct unit can make a series far larger, if the values wrap at 2^64.** The phase (i × 0x9E3779B9 × 2^32) % 2^64 takes 29 bytes with no unit, and 2,265 with a unit of 2^32. Rules 10 and 11 allow that. The 48 bytes for equal steps rule it out only if steps that wrap count as equal, as they do in tests/series_sizes.tests. Should a unit never cost more than a few bytes?
- **A Decoder is stuck after a packet that's cut short.** Once `next` has failed, loading a good copy of that packet fails with "the previous packet has values that weren't read". A comment in adaptive.stet says that both ends have to start again, but README.md doesn't.

### Also tried, with nothing found
- 40,000 random batches of up to 511 values of every width, as signed and unsigned series with random block sizes and units, as messages, as packets and as streams in three contexts. All came back, and the signed series kept to rule 11.
- 800,000 single flipped bits in those series, messages and packets, each given to `decode`, `decode_adaptive` and a series' reads.
- 40,000 blocks of equal steps that don't wrap, with random units. The largest took 26 bytes.
- Outliers in 30 shapes, such as waves, sawtooths, counters and changes of rate. All but three, which are bug 1, grew by at most 49 bytes.
- A million values of 16 kinds, in 13 block sizes from 1 to 65,536. All took under a second in blocks of 100 or more.
- One `get` among 2 million values takes 6 µs, and a packet takes about as long among 5 million contexts as in one.
- The README's three examples print what it shows, in a new project that adds the package.
