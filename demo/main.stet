// Two uses of the package: a search index's list of documents, and a logger with three sensors.
import golomb { Decoder, Encoder }
import random

// The gaps between sorted numbers are small, and they're all at hand, so a code is fitted to them.
fn store_document_ids(edit rng: random.Rng) {
  var ids = List<u64>()
  for id in 0..1_000_000 {
    if rng.below(70) == 0 { ids.push(u64(id)) }
  }

  gaps = List.filled_by(ids.size, i => if i == 0 { ids[0] } else { ids[i] - ids[i - 1] - 1 })
  Console.print("{ids.size} document ids, as gaps:")
  for code in [golomb.fit(gaps), golomb.fit_rice(gaps), :gamma, :delta] {
    message = golomb.encode(gaps, code)
    if golomb.decode(message) != gaps { panic("the gaps didn't come back") }
    Console.print("  {"{code}".pad_end(12)}{message.size} bytes")
  }
}

// Each sensor is a context, since their changes are of very different sizes.
type Sensor = temperature | vibration | door

fn change_in(sensor: Sensor, is_motor_on: Bool, edit rng: random.Rng) -> Int {
  match sensor {
    :temperature => rng.below(3) - 1
    :vibration => if is_motor_on { rng.below(2001) - 1000 } else { 0 }
    :door => Int(rng.below(500) == 0)
  }
}

// A logger can't see ahead, so both ends follow the values, and it sends a packet every hour.
fn send_readings(edit rng: random.Rng) {
  var encoder = Encoder(Sensor.all.size), decoder = Decoder(Sensor.all.size)
  Console.print("3600 readings an hour from each of 3 sensors:")
  for hour, is_motor_on in [false, true, true, false] {
    var sent = List<(Sensor, Int)>()
    for _ in 0..3600 {
      for sensor in Sensor.all {
        sent.push((sensor, change_in(sensor, is_motor_on, edit rng)))
      }
    }

    for (sensor, change) in sent { encoder.put(golomb.zigzag(change), Int(sensor)) }
    packet = encoder.flush()
    motor = if is_motor_on { "on " } else { "off" }
    Console.print("  hour {hour + 1}, motor {motor}  {packet.size} bytes")

    decoder.load(packet)
    for (sensor, change) in sent {
      if golomb.unzigzag(decoder.next(Int(sensor))) != change {
        panic("a reading didn't come back")
      }
    }
  }
}

fn main() {
  var rng = random.new(1)
  store_document_ids(edit rng)
  send_readings(edit rng)
}
