# Notes

## Open questions
- Is about 65 bytes acceptable for a run of zeros in a block that already has hundreds of them among very large values? The ticket allows a run 50 bytes, but rule 10 makes such a block one adaptive packet, and there a run costs what it does in any packet. I kept rule 10.

## Rules that must always hold
1. Every value comes back exactly as it went in, whatever the code, the context or the run it's in.
2. The encoder and the decoder make the same parameter change at the same value, and a value changes only its own context.
3. No parameter in the range that I searched takes fewer bits than the fitted one.
4. However large an outlier is, its codeword stays within a fixed length.
5. A long run of zeros costs me a few bytes, and not a bit for each zero. That may be about 65 after very large values. In a series, a run of 64 or more in a block adds at most 50 bytes to what the block's other values take without it, whatever the unit, apart from the case in the open question.
6. Damaged bytes never crash or hang my program, as long as I limit how many values they may expand to, and a message or a series that's cut short is never taken for a whole one.
7. A packet's time depends on what it holds, and not on how many contexts there are.
8. Every value of a series comes back exactly, and is the same whether I read it alone, in a range or with all the rest. That holds whatever the unit, even for a value that isn't a multiple of it.
9. A read's time depends on the blocks that it touches, and not on the length of the series.
10. A series is never larger than the shorter of each block's best fitted message and its adaptive packet, summed, plus 8 bytes a block, plus 24. That's for the values as I gave them, whatever the unit.
11. If I multiply a series' values by a unit, and write them with that unit, they take at most 13 bytes, plus 1 a block, more than they did before I multiplied them.
12. Every series that's already stored still opens, and gives the same values. One from before there were units has a unit of 1.
13. An outlier doesn't make the rest of its block costly, whatever the unit. It adds at most 50 bytes wherever it lies, except in the rare kinds of block that README.md names. A value that isn't a multiple of the unit is an outlier like any other, and is never rounded or refused.

## Other rules
- Every context starts with a shift of 0, so a stream of large values begins with some escapes while its average climbs.
- An outlier raises a context's shift by at most 2, and the shift falls by about 1 for every 11 small values.
- The adaptive shift stops at 59, so values that fill all 64 bits cost more than they would in a fitted code.
- A context goes into run mode after 8 zeros in a row, or at once if its recent runs average about 2 or more.
- Zeros in run mode don't lower the shift, so rare small values after large ones stay costly until enough of them have passed.
- A reader accepts an escape around a value that didn't need one, since it has only one meaning.
- A call of `Decoder.next` or `Decoder.load` that fails leaves the decoder as it was.
- Asking for a value past a packet's last fails as `truncated`, and a run that's longer than its packet as `trailing_bits`.
- A context that's out of range, a block size that isn't from 1 to 65,536, a unit that isn't from 1 to 2^63 − 1, or a search whose `low` is above its `high`, is the caller's mistake, and panics.
- The same values, block size and unit always give the same series.
- In blocks of 1,024 or more, a million values are written as a series in under a second, with or without a unit, unless they're built to be hostile. In blocks of 100 to 1,023, that's only for the kinds in README.md's table, and in smaller blocks it isn't promised.
- A block of equal values or equal steps takes at most 48 bytes.
- A block's "best fitted message" is the shortest of those from `fit`, `fit_rice` and `fit_golomb`.
- A series' `all` that goes over its limit fails with the same `TooManyValues` as a packet, whose text names neither.
- A negative position is refused, as one past the count is.
- An empty series is still signed or unsigned, and a read of the wrong kind is refused as that, whatever else is wrong with it.
- A block that holds more or fewer values than the series says is damage, and never a read that went over its limit.
- A stored unit that's out of range is damage, and so is a number of units whose value doesn't fit in 64 bits. Both fail as `too_large`.
- A block is only tried without its unit if over 1 in 64 of its values aren't multiples.
- A run's length counts every zero in a row, even one that belongs to the signal beside it.
- A patch for a position outside its block is damage, and so is a run of zeros that's empty, out of order or fills its block. They fail as `too_large`.
- A block of multiples is stored without its unit in the rare case that rule 10 needs that.
