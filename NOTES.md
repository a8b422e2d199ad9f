# Notes

## Open questions
- Is a run of zeros after large values cheap enough for rule 5? The 8 zeros before run mode are coded with the context's shift, so 100,000 zeros cost 15 bytes after values near 1,000, 25 after a million, and about 65 at worst. Entering run mode sooner when the shift is large would save most of that, but older packets would then decode wrongly, and a packet has no version.
- Should `fit` count a message's header? It counts just the codewords, which is right for `write_all`. But `encode(values, fit(values))` is often a few bytes longer than it would be with `fit_rice`, if the batch is short and its values are large.
- SPEC.md says that values "have no upper limit". They're taken to be any u64, or any Int for signed ones. Are larger ones needed?
- SPEC.md names no existing format to match, so the escape, the headers and the adaptive rules are this package's own. Does it have to read another program's streams?
- "Elias codes" is taken to mean gamma and delta. Is omega wanted too?

## Rules that must always hold
1. Every value comes back exactly as it went in, whatever the code, the context or the run it's in.
2. The encoder and the decoder make the same parameter change at the same value, and a value changes only its own context.
3. No parameter in the range that I searched takes fewer bits than the fitted one.
4. However large an outlier is, its codeword stays within a fixed length.
5. A long run of zeros costs me a few bytes, and not a bit for each zero.
6. Damaged bytes never crash or hang my program, as long as I limit how many values they may expand to, and a message that's cut short is never taken for a whole one.
7. A packet's time depends on what it holds, and not on how many contexts there are.

## Other rules
- Every context starts with a shift of 0, so a stream of large values begins with some escapes while its average climbs.
- An outlier raises a context's shift by at most 2, and the shift falls by about 1 for every 11 small values.
- The adaptive shift stops at 59, so values that fill all 64 bits cost more than they would in a fitted code.
- A context goes into run mode after 8 zeros in a row, or at once if its recent runs average about 2 or more.
- Zeros in run mode don't lower the shift, so rare small values after large ones stay costly until enough of them have passed.
- A reader accepts an escape around a value that didn't need one, since it has only one meaning.
- A call of `Decoder.next` or `Decoder.load` that fails leaves the decoder as it was.
- Asking for a value past a packet's last fails as `truncated`, and a run that's longer than its packet as `trailing_bits`.
- A context that's out of range, or a search whose `low` is above its `high`, is the caller's mistake, and panics.
