# Notes

## Rules that must always hold
1. Every value comes back exactly as it went in, whatever the code, the context, the run or the unit. One that isn't a multiple of its unit is never rounded or refused. A series' value is the same whether I read it alone, in a range or with all the rest.
2. The encoder and the decoder make the same parameter change at the same value, and a value changes only its own context.
3. No parameter in the range that I searched takes fewer bits than the fitted one.
4. However large an outlier is, its codeword stays within a fixed length. In a series it adds at most 50 bytes to its block, wherever it lies and whatever the unit, except in the rare kinds of block that README.md names. A value that isn't a multiple of the unit is an outlier like any other.
5. A long run of zeros costs me a few bytes, and not a bit for each zero. In a packet that may be about 65 after very large values. In a series, a run of 64 or more in a block adds at most 50 bytes to what the block's other values take without it, whatever the unit. A run's length counts every zero in a row, even one that belongs to the signal beside it. Rule 8 comes first: it makes a block that already has hundreds of runs among very large values one adaptive packet, and there about 65 bytes for a run is fine.
6. Damaged bytes never crash or hang my program, as long as I limit how many values they may expand to, and a message or a series that's cut short is never taken for a whole one.
7. A packet's time depends on what it holds, and not on how many contexts there are. A read's time depends on the blocks that it touches, and not on the length of the series.
8. A series is never larger than its blocks coded by hand, plus 8 bytes a block, plus 24. A block coded by hand is the shortest of its adaptive packet and its messages from `fit`, `fit_rice` and `fit_golomb`. That's for the values as I gave them, whatever the unit.
9. If I multiply a series' values by a unit, and write them with that unit, they take at most 13 bytes, plus 1 a block, more than they did before I multiplied them.
10. A series that any version stored still opens, and gives the same values. One that stores no unit has a unit of 1.

## Other rules
- A context's shift starts at 0, so a stream of large values begins with some escapes. It stops at 59, so values that fill all 64 bits cost more than they would in a fitted code.
- An outlier raises a context's shift by at most 2, and the shift falls by about 1 for every 11 small values. Zeros in run mode don't lower it, so rare small values after large ones stay costly until enough of them have passed.
- A context goes into run mode after 8 zeros in a row, or at once if its recent runs average about 2 or more.
- Asking for a value past a packet's last fails as `truncated`, and a run that's longer than its packet as `trailing_bits`.
- The same values, block size and unit always give the same series.
- A block in which at most 1 value in 64 isn't a multiple keeps its unit, except in the rare case that rule 8 needs it stored without.
- A negative position is refused, as one past the count is.
- An empty series is still signed or unsigned, and a read of the wrong kind is refused as that, whatever else is wrong with it.
- A block that holds more or fewer values than the series says is damage, and never a read that went over its limit.
- This damage to a series fails as `too_large`: a stored unit that's out of range, a number of units whose value doesn't fit in 64 bits, a patch for a position outside its block, and a run of zeros that's empty, out of order or fills its block.
