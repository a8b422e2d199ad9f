# golomb
Bit-level Golomb, Rice and Elias codes for streams of mostly small integers, such as gaps, counts and prediction errors. Any u64 can be coded, and no table is stored. You can fit the best code to a batch, or let the encoder and the decoder track it together as the values drift.

Add it to a Stet program with `stet add DIR codes/golomb`, where DIR is this folder.

```stet
import codes/golomb
import cursor/bits

fn main() {
  // Fit a code to a batch. The message says which code it's in.
  gaps: List<u64> = [30, 7, 52, 21, 9, 38, 1_000_000, 16, 44]
  code = golomb.fit(gaps)
  message = golomb.encode(gaps, code)
  Console.print("{code}, {message.size} bytes: {golomb.decode(message)}")

  // Or follow the values, with a mode for runs of zeros. Runs expand, so give the decoder a limit.
  counts = List.filled(100_000, u64(0)) + gaps
  packet = golomb.encode_adaptive(counts)
  decoded = golomb.decode_adaptive(packet, max_values: 1_000_000)
  Console.print("{decoded.size} values in {packet.size} bytes")

  // In a stream, each context has its own parameter and runs. Ask for values in the same contexts.
  var encoder = golomb.Encoder(context_count: 2), decoder = golomb.Decoder(context_count: 2)
  encoder.put(golomb.zigzag(-3), context: 0)
  encoder.put(900, context: 1)
  decoder.load(encoder.flush())
  error = golomb.unzigzag(decoder.next(context: 0))
  Console.print("{error} and {decoder.next(context: 1)}")

  // Codewords can also go between the fields of a format of your own.
  var writer = bits.Writer.new()
  golomb.Code.rice(2).write(edit writer, 9)
  bytes = writer.finish()
  var reader = bits.reader(bytes)
  Console.print("{bytes[0].to_radix(2, 8)} is {golomb.Code.rice(2).read(edit reader)}")
}
```
```text
golomb(21), 15 bytes: [30, 7, 52, 21, 9, 38, 1000000, 16, 44]
100009 values in 29 bytes
-3 and 900
00101000 is 9
```
demo/main.stet is a longer example, which `stet run demo/main.stet` runs.

## The codes
| Code | Suits | 9 is written as | No codeword is over |
|-|-|-|-|
| `:rice(shift)` | Values of about 2^shift. It's the quickest | `001 01`, with a shift of 2 | 101 bits |
| `:golomb(divisor)` | Values of about any divisor | `01 101`, with a divisor of 6 | 101 bits |
| `:gamma` | Mostly tiny values, with some of any size | `0001 010` | 129 bits |
| `:delta` | Values of widely different sizes | `00100 010` | 77 bits |

Gamma and delta code value + 1, so that 0 has a codeword. Rice and Golomb escape a quotient of 24 or more, as 24 zeros and the value in delta. The formats are at the tops of codes.stet, messages.stet and adaptive.stet, and the adaptive rules are in tracking.stet.

| Call | What it does |
|-|-|
| `fit_rice(values, low, high)`, `fit_golomb(values, low, high)` | Return the code whose parameter takes the fewest bits, and the smallest if several tie. Leave out the range to search every parameter. |
| `fit(values)` | Returns the best of all four kinds. Fits count the codewords, and not a message's header. |
| `encode(values, code)`, `decode(message)` | Code a batch in one code. |
| `encode_adaptive(values)`, `decode_adaptive(packet, max_values)` | Code a batch adaptively, in one context. There's no limit unless you give one. |
| `Encoder.put`, `flush`; `Decoder.load`, `next`, `remaining` | Code a stream adaptively. The contexts carry over from packet to packet, so the decoder needs every packet, in order. |
| `Code.write`, `read`, `write_all`, `read_all` | Write and read bare codewords. |
| `Code.bit_count`, `total_bits`, `max_bit_count` | Give lengths in bits, without writing anything. |
| `zigzag`, `unzigzag` | Map signed numbers to small unsigned ones, and back. |

Decoders fail with `Damaged` on bytes that are cut short, run on, or hold an impossible number. There's no checksum, so a flipped bit, a lost packet or the wrong context can just give wrong values.

## Speed
On one core of a shared Xeon server, with 20 million values of up to about 20 bits, encoding or decoding takes 3 to 7 ns a value in Rice, up to 12 ns in the other codes or an adaptive batch, and up to 20 ns through an Encoder or a Decoder. `fit_rice` takes under 4 ns a value. A search of every divisor takes about 2 ns a value if they're under 65,536, and 50 to 130 ns if they're larger and have to be sorted. bench/main.stet measures these.

## What's proved
- No parameter in the range takes fewer bits than the one from `fit_rice` or `fit_golomb`, and no smaller one ties with it.
- No value takes more bits than the table above gives for its code.
- Those two rules count bits by `bit_count`. That the writer writes just that many is only tested.
- An Encoder and a Decoder start alike. Putting a value and getting that value change its context in the same way, and nothing else that they do changes what a context has learned.
- No bytes can make a decoder panic or loop forever, short of running out of memory. `decode` returns at most 8 values for each byte, and `decode_adaptive` at most `max_values`.
- A codeword of up to 56 bits, as it's built in a register, parses back to its value and length, whatever bits follow it.
- `unzigzag` undoes `zigzag`.

## What's only tested
- **That all values come back,** through the bytes, longer codewords, escapes, runs and packets. The bytes are compared with a slow, separate version of the format in tests/plain.tests, and with examples worked by hand.
- That `encode_adaptive` and `decode_adaptive` agree with an Encoder and a Decoder.
- That `fit` picks the best kind of code.
- That bytes which are cut short or run on are refused.
- How well it compresses: 100,000 zeros take 9 bytes, and steady geometric values take within 2% of their fitted Rice code.
