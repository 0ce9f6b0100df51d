// The rules that each gauge follows. It uses no ports, and sees no other gauge but by messages.
import ./balance { Liters, Volume }
import ./logbook { Logbook }
import ./messages { Message, Reply, Request, Want }
import ./station { GaugeId, Hour, Inflow, Station }
import ./upstream { Upstream }

pub type Gauge {
  pub readonly station: Station,
  patience: u32,  // the hours to wait for an overdue reading before bridging over its gauge
  logbook: Logbook = Logbook(),
  upstream: Upstream = Upstream(),
  undescribed: Set<GaugeId> = Set(),  // upstream gauges that are only known by their ids so far
}

pub fn Gauge.new(take station: Station, patience: u32) -> Gauge {
  var gauge = Gauge { station, patience }
  gauge.note_inflows(station.inflows)
  gauge
}

// Logs the next hour's reading, which is none if the meter gave none.
pub fn Gauge.measure(edit self, reading: Liters?) {
  @logbook.record(reading.map(liters => Volume { liters, tolerance: @station.tolerance }))
}

// Returns this hour's requests. The neighbors are asked for all that they've measured so far.
pub fn Gauge.requests(self, now: Hour) -> List<Message> {
  var outbox = List<Message>()
  for inflow in @station.inflows {
    overdue = now - inflow.travel - @patience
    _ = @ask(inflow.from, @logbook.entries.size - 1, overdue, edit outbox)
  }

  outbox
}

// Asks a gauge for its readings up to the hour `needed`. If it has a gap, or hasn't been heard from
// about the hour `overdue`, this asks the gauges above it too, and gives each the same patience.
// Returns all that's wanted from this gauge and those above it.
fn Gauge.ask(
  self,
  gauge: GaugeId,
  needed: Hour,
  overdue: Hour,
  edit outbox: List<Message>,
) -> List<Want> {
  var readings = List<Want>()
  first = @upstream.next_hour(gauge)
  if first <= needed { readings.push(Want { gauge, first }) }

  if @last_silent_hour(gauge, needed, overdue) is some(hour)
      and @upstream.stations.get(gauge) is some(silent) {
    for inflow in silent.inflows {
      overdue_above = overdue - inflow.travel - @patience
      readings.append(@ask(inflow.from, hour - inflow.travel, overdue_above, edit outbox))
    }
  }

  if not readings.is_empty() or not @undescribed.is_empty() {
    request = Request { stations: @undescribed.keys(), readings }
    outbox.push(Message { from: @station.id, to: gauge, body: :request(request) })
  }

  readings
}

// No hour after the result, and up to `needed`, has to be bridged over this gauge yet.
fn Gauge.last_silent_hour(self, gauge: GaugeId, needed: Hour, overdue: Hour) -> Hour? {
  last_due = min(needed, overdue)
  if @upstream.next_hour(gauge) <= last_due { return last_due }

  logbook = try @upstream.logbooks.get(gauge)
  min(try logbook.last_gap, needed)
}

// Returns the reply, if the message calls for one.
pub fn Gauge.receive(edit self, message: Message) -> Message? {
  match message.body {
    :request(request) => {
      reply = @answer(request)
      if reply.stations.is_empty() and reply.readings.is_empty() { return none }
      Message { from: @station.id, to: message.from, body: :reply(reply) }
    }
    :reply(reply) => {
      @learn(reply)
      none
    }
  }
}

fn Gauge.answer(self, request: Request) -> Reply {
  Reply {
    stations: request.stations.filter_map(gauge => copy try @station_of(gauge)),
    readings: request.readings.filter_map(want => {
      logbook = try @logbook_of(want.gauge)
      (want.gauge, try logbook.excerpt(want.first))
    }),
  }
}

fn Gauge.station_of(self, gauge: GaugeId) -> read Station? {
  if gauge == @station.id { @station } else { @upstream.stations.get(gauge) }
}

fn Gauge.logbook_of(self, gauge: GaugeId) -> read Logbook? {
  if gauge == @station.id { @logbook } else { @upstream.logbooks.get(gauge) }
}

fn Gauge.learn(edit self, reply: Reply) {
  for station in reply.stations {
    if not @undescribed.swap_remove(station.id) { continue }
    @upstream.add_station(station)
    @note_inflows(station.inflows)
  }

  for (gauge, excerpt) in reply.readings { @upstream.add_excerpt(gauge, excerpt) }
}

// Every gauge that comes to light is asked about at once, since it can't be bridged over later if
// it falls silent before it's been described.
fn Gauge.note_inflows(edit self, inflows: [Inflow]) {
  for inflow in inflows { @undescribed.add(inflow.from) }
}
