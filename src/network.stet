// The simulated radio network, which loses, delays, repeats and reorders messages.
import random
import ./hour_set { HourSet }
import ./hours { Hour, Window }
import ./messages { Message }
import ./station { GaugeId }

pub type Percent = Int where 0 <= it <= 100

pub type Outage =
  | radio(GaugeId)          // this gauge can neither send nor receive
  | link(GaugeId, GaugeId)  // these two can't reach each other

pub data Faults {
  drop: Percent = 0,
  repeat: Percent = 0,
  max_delay: u32 = 0,  // in hours
  outages: List<(Outage, Window)> = [],
}

pub data Traffic { sent: Int = 0, lost: Int = 0, repeated: Int = 0 }

pub type Network {
  faults: Faults,
  hours_out: Map<Outage, HourSet>,
  rng: random.Rng,
  in_flight: Map<Hour, List<Message>> = Map(),  // by the hour of arrival
  pub readonly traffic: Traffic = Traffic {},
}

pub fn Network.new(take faults: Faults, take rng: random.Rng) -> Network {
  var windows = Map<Outage, List<Window>>(), hours_out = Map<Outage, HourSet>()
  for (outage, hours) in faults.outages { windows.get_or_insert(outage, []).push(hours) }
  for outage, own in windows { hours_out[outage] = HourSet.of(own) }
  Network { faults, hours_out, rng }
}

pub fn Network.send(edit self, message: Message, now: Hour) {
  @traffic.sent += 1
  if @is_blocked(message, now) or @happens(@faults.drop) {
    @traffic.lost += 1
    return
  }

  @launch(message, now)
  if @happens(@faults.repeat) {
    @traffic.repeated += 1
    @launch(message, now)
  }
}

// Takes one of the messages that arrive in this hour, at random. Call it until it returns none.
pub fn Network.deliver(edit self, now: Hour) -> Message? {
  loop {
    edit due = try @in_flight.get(now)
    message = due.swap_remove(@rng.below(due.size))
    if due.is_empty() { @in_flight.swap_remove(now) }
    if not @is_blocked(message, now) { return message }
    @traffic.lost += 1
  }
}

fn Network.launch(edit self, take message: Message, now: Hour) {
  arrival = now + @rng.between(0, @faults.max_delay)
  @in_flight.get_or_insert(arrival, []).push(message)
}

fn Network.happens(edit self, chance: Percent) -> Bool { @rng.below(100) < chance }

fn Network.is_blocked(self, message: Message, now: Hour) -> Bool {
  (from, to) = (message.from, message.to)
  blocking: [Outage; 4] = [:radio(from), :radio(to), :link(from, to), :link(to, from)]
  blocking.any(outage => @hours_out.get(outage) is some(hours) and hours.has(now))
}
