// That the length of a run of zeros hardly adds to what it costs.

part of golomb

proof fn rest_of_silence(values: [u64], at: Int) {
  require 0 <= at <= min(values.size, zeros_before_run), values.size <= max_proved_count
  require every value in values { value == 0 }
  decreases zeros_before_run - at

  spec state = Context { zeros: u64(at) }

  claim rest_of_batch(state, values[at..]).size <= zeros_before_run - at + 81

  // Each of the first zeros takes one bit, and the rest are one run.
  if at < values.size {
    if at < zeros_before_run {
      plain_step(state, values, at)
      rest_of_silence(values, at + 1)
    } else {
      run_step(state, values, at)
    }
  }
}

// The most bits that the rest of a context's zeros can take: 60 for each that comes before run
// mode, and 101 for the run's length.
spec fn Track.still_owes(self) -> Int {
  claim 0 <= result <= 581

  if not @state.is_in_run_mode() { return 60 * (zeros_before_run - @state.zeros) + 101 }
  if @is_run_open { 0 } else { 101 }
}

proof fn value_pays_its_share(track: Track, value: u64, zeros: Int) {
  require 0 <= zeros <= max_proved_count

  claim track.digits(value, zeros).size + track.after(value).still_owes()
    <= track.still_owes() + if value == 0 { 0 } else { 101 + 581 }
}

proof fn runs_are_paid_once(tracks: [Track], items: [Item]) {
  require items.size <= max_proved_count
  decreases items.size

  claim item_digits(tracks, items).size
    <= tracks.sum(track => track.still_owes()) + (101 + 581) * items.count(item => item.value != 0)

  if items.first() is some(first) and tracks.get(first.context) is some(track) {
    value_pays_its_share(track, first.value, zeros_ahead(items, first.context))
    runs_are_paid_once(tracks.with_item_at(first.context, track.after(first.value)), items[1..])
  }
}
