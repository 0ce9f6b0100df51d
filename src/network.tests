import ./made_up { made_up_faults, run_hours }
import ./messages { Request }

fn note(from: GaugeId, to: GaugeId) -> Message {
  Message { from, to, body: :request(Request { stations: [], readings: [] }) }
}

fn Network.receivers(edit self, now: Hour) -> List<GaugeId> {
  var receivers = List<GaugeId>()
  while @deliver(now) is some(message) { receivers.push(message.to) }
  receivers
}

test "every message is delivered within the longest delay, or counted as lost" (
  drop: Percent,
  repeat: Percent,
  seed: u8,
) {
  var network = Network(Faults { drop, repeat, max_delay: 3 }, random.new(seed))
  for to in 1..=50 { network.send(note(0, to), 0) }
  delivered = [0, 1, 2, 3].sum(hour => network.receivers(hour).size)
  expect delivered == 50 - network.traffic.lost + network.traffic.repeated
  expect network.in_flight.is_empty()
}

test "each kind of fault happens" {
  var network = Network(Faults { drop: 20, repeat: 20, max_delay: 1 }, random.new(1))
  for to in 1..=100 { network.send(note(0, to), 0) }
  expect network.traffic.lost > 0 and network.traffic.repeated > 0
  expect not network.receivers(0).is_sorted()
  expect not network.receivers(1).is_empty()
}

test "an outage blocks both directions, for just its hours" {
  hours = Window { first: 1, last: 1 }
  faults = Faults { outages: [(:radio(1), hours), (:link(2, 3), hours)] }
  var network = Network(faults, random.new(1))
  for now in 0..3 {
    for (from, to) in [(0, 1), (1, 0), (2, 3), (3, 2), (2, 4)] { network.send(note(from, to), now) }
    expect network.receivers(now).sorted() == if now == 1 { [4] } else { [0, 1, 2, 3, 4] }
  }
}

test "a delayed message is lost if it arrives in an outage" {
  faults = Faults { max_delay: 1, outages: [(:radio(1), Window { first: 1, last: 1 })] }
  var network = Network(faults, random.new(1))
  for _ in 0..20 { network.send(note(0, 1), 0) }
  on_time = network.receivers(0).size
  expect network.receivers(1).is_empty() and network.traffic.lost == 20 - on_time and on_time < 20
}

test "a message that's sent in an outage is lost, even if it would arrive after it" {
  faults = Faults { max_delay: 1, outages: [(:radio(0), Window { first: 0, last: 0 })] }
  var network = Network(faults, random.new(1))
  for _ in 0..20 { network.send(note(0, 1), 0) }
  expect network.receivers(0).is_empty() and network.receivers(1).is_empty()
}

test "every delay up to the longest happens" {
  var network = Network(Faults { max_delay: 3 }, random.new(1))
  for _ in 0..100 { network.send(note(0, 1), 0) }
  for now in 0..=3 { expect not network.receivers(now).is_empty() }
}

test "0% is never, and 100% is always" {
  (drop, lost) = each((0, 0), (100, 1000))
  var network = Network(Faults { drop }, random.new(1))
  for _ in 0..1000 { network.send(note(0, 1), 0) }
  expect network.traffic == Traffic { sent: 1000, lost }
}

test "a message is blocked by just the outages of its own radios and its own link" (seed: Int) {
  var rng = random.new(seed)
  outages = made_up_faults(3, edit rng).outages + made_up_faults(3, edit rng).outages
  network = Network(Faults { outages }, rng)
  (from, to) = each((0, 1), (2, 1))
  for now in 0..=run_hours {
    is_out = outages.any(
      ((outage, hours)) => hours.has(now) and match outage {
        :radio(gauge) => gauge == from or gauge == to
        :link(one, other) => [one, other].sorted() == [from, to].sorted()
      }
    )

    expect network.is_blocked(note(from, to), now) == is_out
  }
}
