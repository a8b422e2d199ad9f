# golomb
Bit-level Golomb, Rice and Elias codes for streams of mostly small integers. SPEC.md describes it.
