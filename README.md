# golomb
Bit-level Golomb, Rice and Elias codes for streams of mostly small integers, such as gaps, counts and prediction errors. Any u64 can be coded, and no table is stored. You can fit the best code to a batch, or let the encoder and the decoder track it together as the values drift.

Add it to a Stet program with `stet add DIR codes/golomb`, where DIR is this folder.

```stet
import codes/golomb
import cursor/bits

fn main() {
  // Fit a code to a batch. The message says which code it's in.
  gaps: List<u64> = [30, 7, 52, 21, 9, 38, 1_000_000, 16, 44]
  code = golomb.fit(gaps)
  message = golomb.encode(gaps, code)
  Console.print("{code}, {message.size} bytes: {golomb.decode(message)}")

  // Or follow the values, with a mode for runs of zeros. Runs expand, so give the decoder a limit.
  counts = List.filled(100_000, u64(0)) + gaps
  packet = golomb.encode_adaptive(counts)
  decoded = golomb.decode_adaptive(packet, max_values: 1_000_000)
  Console.print("{decoded.size} values in {packet.size} bytes")

  // In a stream, each context has its own parameter and runs. Ask for values in the same contexts.
  var encoder = golomb.Encoder(context_count: 2), decoder = golomb.Decoder(context_count: 2)
  encoder.put(golomb.zigzag(-3), context: 0)
  encoder.put(900, context: 1)
  decoder.load(encoder.flush())
  error = golomb.unzigzag(decoder.next(context: 0))
  Console.print("{error} and {decoder.next(context: 1)}")

  // Codewords can also go between the fields of a format of your own.
  var writer = bits.Writer.new()
  golomb.Code.rice(2).write(edit writer, 9)
  bytes = writer.finish()
  var reader = bits.reader(bytes)
  Console.print("{bytes[0].to_radix(2, 8)} is {golomb.Code.rice(2).read(edit reader)}")
}
```
```text
golomb(21), 15 bytes: [30, 7, 52, 21, 9, 38, 1000000, 16, 44]
100009 values in 29 bytes
-3 and 900
00101000 is 9
```
demo/main.stet is a longer example, which `stet run demo/main.stet` runs.

## The codes
| Code | Suits | 9 is written as | No codeword is over |
|-|-|-|-|
| `:rice(shift)` | Values of about 2^shift. It's the quickest | `001 01`, with a shift of 2 | 101 bits |
| `:golomb(divisor)` | Values of about any divisor | `01 101`, with a divisor of 6 | 101 bits |
| `:gamma` | Mostly tiny values, with some of any size | `0001 010` | 129 bits |
| `:delta` | Values of widely different sizes | `00100 010` | 77 bits |

Gamma and delta code value + 1, so that 0 has a codeword. Rice and Golomb escape a quotient of 24 or more, as 24 zeros and the value in delta. The formats are at the tops of codes.stet, messages.stet and adaptive.stet, and the adaptive rules are in tracking.stet.

| Call | What it does |
|-|-|
| `fit_rice(values, low, high)`, `fit_golomb(values, low, high)` | Return the code whose parameter takes the fewest bits, and the smallest if several tie. Leave out the range to search every parameter. |
| `fit(values)` | Returns the best of all four kinds. Fits count the codewords, and not a message's header, where a large Golomb divisor takes up to 9 bytes more than a Rice shift. So `fit_rice` can give the shorter message. |
| `encode(values, code)`, `decode(message)` | Code a batch in one code. |
| `encode_adaptive(values)`, `decode_adaptive(packet, max_values)` | Code a batch adaptively, in one context. There's no limit unless you give one. |
| `Encoder.put`, `flush`; `Decoder.load`, `next`, `remaining` | Code a stream adaptively. The contexts carry over from packet to packet, so the decoder needs every packet, in order. |
| `Code.write`, `read`, `write_all`, `read_all` | Write and read bare codewords. |
| `Code.bit_count`, `total_bits`, `max_bit_count` | Give lengths in bits, without writing anything. |
| `zigzag`, `unzigzag` | Map signed numbers to small unsigned ones, and back. |

Decoders fail with `Damaged` on bytes that are cut short, run on, or hold an impossible number. There's no checksum, so a flipped bit, a lost packet or the wrong context can just give wrong values.

An adaptive packet of 20 bytes can stand for more zeros than the memory holds. If packets come from outside, give `decode_adaptive` a `max_values`, and check a Decoder's `remaining` after each `load`.

## Speed
On one core of a shared Xeon server, with 20 million values of up to about 20 bits, encoding or decoding takes 3 to 7 ns a value in Rice, up to 12 ns in the other codes or an adaptive batch, and up to 20 ns through an Encoder or a Decoder. `fit_rice` takes under 4 ns a value. A search of every divisor takes about 2 ns a value if they're under 65,536, and 50 to 130 ns if they're larger and have to be sorted. Large values that tie many divisors exactly can take it up to 10 µs each, so use `fit_rice` if someone hostile could choose them. bench/main.stet measures these.

## What's proved
round_trips.stet and lengths.stet state the main rules, and format.stet gives the bits that they're about.

**All values come back exactly,** including escaped ones and runs:
- `Code.read` gives back what `Code.write` wrote, whatever bits are around it, and so does `read_all` for `write_all`.
- `decode` undoes `encode` in every code, and `decode_adaptive` undoes `encode_adaptive` if `max_values` allows that many values.
- A Decoder gives back any series of an Encoder's packets, if it has as many contexts, gets every packet in order, and is asked for each value in the context that it was put in.
- `unzigzag` undoes `zigzag`.

**Both ends change alike.**
- An Encoder and a Decoder start alike. Putting a value and getting that value change its context in the same way, and nothing else that they do changes what a context has learned.
- `encode_adaptive` gives just the bytes of a new Encoder's first packet. Taking a run in one step, as it and `decode_adaptive` do, changes the context as that many single zeros would.
- The average that sets a context's shift moves toward each number that's coded with it, until the shift reaches 59, and never past that number.

**Lengths,** counted in the bits that are written:
- `write` and `write_all` write just as many bits as `bit_count` and `total_bits` say.
- No value takes more bits than the table above gives for its code.
- No parameter in the range takes fewer bits than the one from `fit_rice` or `fit_golomb`, and no smaller one ties with it. No code of any kind takes fewer than the one from `fit`. A message's header isn't counted.
- A batch of nothing but zeros takes at most 18 bytes. Besides its count and padding, any packet takes at most 581 bits for each context and 682 for each value other than 0, however many zeros it has.

**Damaged bytes.**
- A message or a packet that's cut short is refused, and so is one with more bytes after it. A Decoder fails by the packet's last value at the latest, and the values that it gave until then are right.
- A call of `Decoder.load` or `next` that fails changes nothing.
- Whatever the bytes, a Decoder gives no more values than a packet's count, refuses the last of them if any run is unfinished, and won't load a packet until it has given them all.
- No bytes can make a decoder panic or loop forever. `decode` returns at most 8 values for each byte, and `decode_adaptive` at most `max_values`. With no such limit, it can run out of memory, which stops the program.

**The encoders and the fits never loop forever or panic,** apart from the run-time checks below.

**Where the proofs stop.**
- They cover a message or a packet of up to 2^40 values, and bare codewords in a writer that holds under 128 TiB. They assume that memory doesn't run out, and rely on the claims of Stet's own libraries.
- `fit_golomb` and `fit` check at run time that their counts of values and bits don't overflow, and so does `Encoder.put` past 2^40 values. That would take over 2^48 values.
- That a context is in range, and that a search's `low` isn't above its `high`, are checked at run time.

## What's only tested
- **That the format is the one described here, and stays so.** format.stet shares the adaptive rules and a few small helpers with the code, so a change to those could keep every proof and still make older packets unreadable. The bytes are compared with a slow, separate version in tests/plain.tests, and with examples worked by hand.
- Which other bytes that no encoder writes are refused, such as an impossible number, and which are accepted, such as a needless escape. tests/damage.tests compares each decoder with a slow, separate one.
- That the time for a packet doesn't depend on the number of contexts.
- How well it compresses: 100,000 zeros take 9 bytes, and 5,000 steady geometric values take within 3.5% of their fitted Rice code, which is at its worst for a mean of about 1.3. A short batch pays more for the shift's climb from 0, such as 25% for 100 values near a million.
