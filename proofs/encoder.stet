// What an Encoder holds partway through a packet. A run's length depends on values that are still
// to come, so that's described as the packet that it would give after any further items.

part of golomb

spec fn Encoder.tracks(self) -> [Track] {
  @contexts.map(context => Track {
    state: context.state,
    is_run_open: context.open_run is not none,
  })
}

// The contexts as they'll start the next packet.
spec fn Encoder.learned(self) -> [Track] {
  @contexts.map(context => Track { state: context.state })
}

// Whether nothing has been put since the last packet.
spec fn Encoder.is_empty(self) -> Bool {
  @count == 0
    and @body_bits == 0
    and @runs.size == 0
    and has_room(@body)
    and written(@body) == []
    and every context in @contexts { context.open_run is none }
}

spec fn Encoder.is_valid(self) -> Bool {
  @count <= max_proved_count
    and has_room(@body)
    and written(@body).size == @body_bits
    and @body_bits <= 101 * @count
    and @runs.size <= @count
    and are_in_order(@runs, @body_bits)
    and have_own_runs(@contexts, @runs)
}

spec fn are_in_order(runs: [Run], end: Int) -> Bool {
  every i, run in runs {
    run.position <= end and (i == 0 or runs[i - 1].position <= run.position)
  }
}

spec fn have_own_runs(contexts: [EncoderContext], runs: [Run]) -> Bool {
  every index, context in contexts {
    if context.open_run is some(at) {
      at < runs.size and runs[at].context == index and context.state.is_in_run_mode()
    }
  }
}

// The packet that `flush` would give if these items were put first.
spec fn Encoder.packet_with(self, rest: [Item]) -> [Int] {
  opaque

  delta_digits(u64.wrap(@count + rest.size))
    + spliced(written(@body), @inserts(rest))
    + item_digits(@tracks(), rest)
}

// A run's codeword, and its place in the body.
spec data Insert { position: Int, digits: List<Int> }

spec fn Encoder.inserts(self, rest: [Item]) -> [Insert] {
  range_list(0, @runs.size).map(at => insert_for(@runs, at, @contexts, rest))
}

spec fn insert_for(runs: [Run], at: Int, contexts: [EncoderContext], rest: [Item]) -> Insert {
  run = runs.get(at) else return Insert { position: 0, digits: [] }
  is_open = contexts.get(run.context) is some(owner) and owner.open_run == at
  more = if is_open { zeros_ahead(rest, run.context) } else { 0 }
  Insert { position: run.position, digits: run.code.digits(u64.wrap(run.length + more)) }
}

spec fn spliced(body: [Int], inserts: [Insert]) -> [Int] {
  decreases inserts.size

  last = inserts.last() else return body
  at = min(max(last.position, 0), body.size)
  spliced(body[..at], inserts[..inserts.size - 1]) + last.digits + body[at..]
}

proof fn splice_then_append(body: [Int], inserts: [Insert], more: [Int]) {
  require inserts.size == 0 or inserts[inserts.size - 1].position <= body.size

  claim spliced(body + more, inserts) == spliced(body, inserts) + more
}

proof fn splice_at_end(body: [Int], inserts: [Insert], digits: [Int]) {
  claim spliced(body, inserts + [Insert { position: body.size, digits }])
    == spliced(body, inserts) + digits
}

// What `put` does to the runs and the contexts.
spec fn is_after_put(before: Encoder, after: Encoder, item: Item) -> Bool {
  require 0 <= item.context < before.contexts.size

  EncoderContext { state, open_run } = before.contexts[item.context]
  is_counted = state.is_in_run_mode() and item.value == 0
  index = open_run else before.runs.size
  after.count == before.count + 1
    and after.runs.size == before.runs.size + Int(state.is_in_run_mode() and open_run is none)
    and after.contexts.size == before.contexts.size
    and every i, context in after.contexts {
      if i != item.context {
        context == before.contexts[i]
      } else {
        context.state == state.after(item.value)
          and if is_counted { context.open_run == index } else { context.open_run is none }
      }
    }
    and every i, run in after.runs {
      added = Int(is_counted and i == index)
      if i < before.runs.size {
        run.position == before.runs[i].position
          and run.code == before.runs[i].code
          and run.context == before.runs[i].context
          and run.length == before.runs[i].length + added
      } else {
        run.position == before.body_bits
          and run.code == state.run_code()
          and run.context == item.context
          and run.length == added
      }
    }
}

// The bits that `put` adds to the body, which are all of a value's but those for a run.
spec fn body_digits(state: Context, value: u64) -> [Int] {
  Track { state, is_run_open: true }.digits(value, 0)
}

proof fn put_keeps_inserts(before: Encoder, after: Encoder, item: Item, rest: [Item]) {
  require 0 <= item.context < before.contexts.size, is_after_put(before, after, item)
  require have_own_runs(before.contexts, before.runs)

  spec run_code = before.contexts[item.context].state.run_code()
  spec zeros = zeros_ahead([item] + rest, item.context)

  claim after.inserts(rest)
    == if after.runs.size == before.runs.size {
      before.inserts([item] + rest)
    } else {
      before.inserts([item] + rest)
        + [Insert { position: before.body_bits, digits: run_code.digits(u64.wrap(zeros)) }]
    }
}

proof fn put_keeps_packet(before: Encoder, after: Encoder, item: Item, rest: [Item]) {
  require 0 <= item.context < before.contexts.size,
    before.is_valid(),
    is_after_put(before, after, item)

  spec added = body_digits(before.contexts[item.context].state, item.value)

  require written(after.body) == written(before.body) + added

  claim after.packet_with(rest) == before.packet_with([item] + rest)

  items = [item] + rest
  track = before.tracks()[item.context]
  zeros = zeros_ahead(items, item.context)
  prove items[1..] == rest
  prove after.tracks() == before.tracks().with_item_at(item.context, track.after(item.value))
  first_item(before.tracks(), items)
  put_keeps_inserts(before, after, item, rest)
  splice_then_append(written(before.body), after.inserts(rest), added)
  splice_at_end(
    written(before.body),
    before.inserts(items),
    track.state.run_code().digits(u64.wrap(zeros)),
  )
  prove spliced(written(after.body), after.inserts(rest))
    == spliced(written(before.body), before.inserts(items)) + track.digits(item.value, zeros)
}

spec fn bits_between(bytes: [u8], start: Int, end: Int) -> [Int] {
  opaque

  claim result.size == max(end - start, 0)

  range_list(start, end).map(at => bits.bit_at(bytes, at))
}

proof fn one_more_word(bytes: [u8], start: Int, at: Int, width: Int) {
  require 0 <= start <= at <= 1 << 56, 1 <= width <= 32, bytes.size <= 1 << 48

  claim bits_between(bytes, start, at + width)
    == bits_between(bytes, start, at) + binary(bits.peek_at(bytes, at) >> (64 - width), width)

  word = bits.peek_at(bytes, at)
  prove every i in 0..width {
    binary(word >> (64 - width), width)[i] == bits.bit_at(bytes, at + i)
  } by {
    prove has_bit(word >> (64 - width), width - 1 - i) == has_bit(word, 63 - i)
  }
}

// Where in the body `flush` has got to, once it has inserted this many runs.
spec fn Encoder.copied(self, run_count: Int) -> Int {
  if @runs.get(run_count - 1) is some(run) { run.position } else { 0 }
}

// What it has written by then, after the count.
spec fn Encoder.flushed(self, run_count: Int) -> [Int] {
  opaque

  body = written(@body)
  spliced(
    body[..min(@copied(run_count), body.size)],
    @inserts([])[..min(max(run_count, 0), @runs.size)],
  )
}

proof fn flush_copies(encoder: Encoder, body: [u8], at: Int, end: Int) {
  require encoder.is_valid(), is_packed(body, written(encoder.body))
  require 0 <= at <= encoder.runs.size, encoder.copied(at) <= end <= encoder.body_bits

  spec digits = written(encoder.body)

  claim encoder.flushed(at) + bits_between(body, encoder.copied(at), end)
    == spliced(digits[..end], encoder.inserts([])[..at])
}

proof fn flush_inserts(encoder: Encoder, body: [u8], at: Int) {
  require encoder.is_valid(), is_packed(body, written(encoder.body)), 0 <= at < encoder.runs.size

  spec run = encoder.runs[at]

  claim encoder.flushed(at + 1)
    == encoder.flushed(at)
      + bits_between(body, encoder.copied(at), run.position)
      + run.code.digits(run.length)

  inserts = encoder.inserts([])
  flush_copies(encoder, body, at, run.position)
  prove inserts[..at + 1]
    == inserts[..at] + [Insert { position: run.position, digits: run.code.digits(run.length) }]
}

proof fn flush_ends(encoder: Encoder, body: [u8]) {
  require encoder.is_valid(), is_packed(body, written(encoder.body))

  spec rest = bits_between(body, encoder.copied(encoder.runs.size), encoder.body_bits)

  claim encoder.packet_with([])
    == delta_digits(u64(encoder.count)) + encoder.flushed(encoder.runs.size) + rest
}
