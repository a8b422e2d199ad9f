// What a Decoder knows partway through a packet.

part of golomb

spec fn DecoderContext.track(self) -> Track {
  Track { state: @state, is_run_open: @zeros_left is not none }
}

spec fn Decoder.tracks(self) -> [Track] { @contexts.map(context => context.track()) }

// The contexts as they'll start the next packet.
spec fn Decoder.learned(self) -> [Track] {
  @contexts.map(context => Track { state: context.state })
}

// Whether the context's run, if it has begun one, has this many zeros to come.
spec fn DecoderContext.awaits(self, zeros: Int) -> Bool {
  if @zeros_left is some(left) { left == zeros and @state.is_in_run_mode() }
}

// Whether the rest of the loaded packet is these items, as far as its bytes go.
spec fn Decoder.expects(self, items: [Item]) -> Bool {
  @remaining == items.size
    and agrees(@packet, @position, item_digits(@tracks(), items))
    and every index, context in @contexts { context.awaits(zeros_ahead(items, index)) }
}

// Whether the packet ends where it should, if those are the items that it has left.
spec fn Decoder.is_whole(self, items: [Item]) -> Bool {
  is_padding(@packet, @position + item_digits(@tracks(), items).size)
}

proof fn track_fields(bytes: [u8], at: Int, track: Track, value: u64, zeros: Int) {
  require agrees(bytes, at, track.digits(value, zeros))

  spec run = track.state.run_code().digits(u64.wrap(zeros))
  spec run_end = Code.rice(track.state.values.shift()).digits(value -% 1)

  claim if track.state.is_in_run_mode() and value > 0 {
    if track.is_run_open {
      agrees(bytes, at, run_end)
    } else {
      agrees(bytes, at, run) and agrees(bytes, at + run.size, run_end)
    }
  }
}

// The first item's bits are next, and the other items' follow them.
proof fn decoder_meets_first(decoder: Decoder, items: [Item]) {
  require items.size > 0, 0 <= items[0].context < decoder.contexts.size, decoder.expects(items)

  spec context = items[0].context
  spec value = items[0].value
  spec track = decoder.contexts[context].track()
  spec first = track.digits(value, zeros_ahead(items, context))
  spec rest = item_digits(decoder.tracks().with_item_at(context, track.after(value)), items[1..])

  claim item_digits(decoder.tracks(), items).size == first.size + rest.size
  claim items.size > 1 or rest.size == 0
  claim agrees(decoder.packet, decoder.position, first)
  claim agrees(decoder.packet, decoder.position + first.size, rest)
  claim (zeros_ahead(items, context) == 0) == (value > 0)
  claim every index in 0..decoder.contexts.size {
    zeros_ahead(items[1..], index) == zeros_ahead(items, index) - Int(index == context)
      or index == context and value > 0
  }
}
