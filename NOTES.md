# Notes

## Open questions
- SPEC.md says that values "have no upper limit". They're taken to be any u64, or any Int for signed ones. Are larger ones needed?

## Rules that must always hold
1. Every value comes back exactly as it went in, whatever the code, the context or the run it's in.
2. The encoder and the decoder make the same parameter change at the same value, and a value changes only its own context.
3. No parameter in the range that I searched takes fewer bits than the fitted one.
4. However large an outlier is, its codeword stays within a fixed length.
5. A long run of zeros costs me a few bytes, and not a bit for each zero.
6. Damaged bytes never crash or hang my program, and a message that's cut short is never taken for a whole one.
