// The rules that each gauge follows. It uses no ports, and sees no other gauge but by messages.
import ./balance { Liters, Volume }
import ./finding { Finding, Posting, find }
import ./leads { Leads }
import ./logbook { Excerpt, Logbook }
import ./messages { Message, Reply, Request, Want }
import ./station { GaugeId, Hour, Station, all_hours }
import ./transcript { Transcript }
import ./upstream { Upstream }

// A gauge has been asked, ever since an hour, for its readings up to the hour `needed`.
type Wait { since: Hour, needed: Hour }

pub type Gauge {
  pub readonly station: Station,
  patience: u32,  // the hours to wait for an overdue reading before bridging over its gauge
  pub readonly logbook: Logbook = Logbook(),
  upstream: Upstream = Upstream(),
  leads: Leads,
  asking: Map<GaugeId, Wait> = Map(),  // for each gauge whose readings are being asked for
  stale: Set<Hour> = Set(),  // hours whose findings have to be worked out again
  pub readonly ledger: Map<Hour, Finding> = Map(),  // the latest finding posted for each hour
}
  // No message can change a posted finding, or the gauge's own readings or description.
  claim every method except [post] { identical(@ledger, old @ledger) }
  claim every method except [measure] { @logbook.entries == old @logbook.entries }
  claim every method { @station == old @station }

pub fn Gauge.new(take station: Station, patience: u32) -> Gauge {
  Gauge { station, patience, leads: Leads(station) }
}

// Logs the next hour's reading, which is none if the meter gave none.
pub fn Gauge.measure(edit self, reading: Liters?) {
  claim @logbook.entries
    == old @logbook.entries
      + [reading.map(liters => Volume { liters, tolerance: @station.tolerance })]

  @stale.add(@logbook.entries.size)
  @logbook.record(reading.map(liters => Volume { liters, tolerance: @station.tolerance }))
}

// One hour's requests, as they're being put together.
type Round {
  now: Hour,
  outbox: List<Message> = [],
  wants: List<Want> = [],
  asking: Map<GaugeId, Wait> = Map(),
}

// How things stand below a gauge that may be asked for readings. The hours are that gauge's.
data Demand {
  needed: Hour,         // the last hour that a balance is waiting for
  overdue: Hour,        // the last hour that should have come by now
  measured: Hour = -1,  // no gauge in between has measured the water of any later hour
  relays: Size = 0,     // the gauges in between that have gaps, but are answering
}

// Beyond a few failed meters, asking every gauge in between would cost the cube of their number.
fn Demand.is_far(self) -> Bool { @relays > 5 }

// A want is put to its own gauge and those below it: to all of them, unless there's a limit.
data Spread { want: Want, gauges_left: Int? }

// Returns this hour's requests. The neighbors are asked for all that they've measured so far, but
// a reading isn't overdue until its water has arrived here and the gauge's patience has run out.
pub fn Gauge.requests(edit self, now: Hour) -> List<Message> {
  var round = Round { now }
  needed = @logbook.entries.size - 1
  for inflow in copy @station.inflows {
    want = Want {
      gauge: inflow.from,
      first: @upstream.next_hour(inflow.from),
      last: all_hours.last,
    }

    overdue = min(needed, now - inflow.travel - @patience)
    _ = @ask(want, Demand { needed, overdue }, edit round)
  }

  // The gauges in between may never get a description, so its own gauge is asked for it too.
  for gauge in @leads.undescribed {
    if round.outbox.any(message => message.to == gauge) { continue }
    request = Request { stations: [gauge], readings: [] }
    round.outbox.push(Message { from: @station.id, to: gauge, body: :request(request) })
  }

  @asking = take round.asking
  take round.outbox
}

// Asks for readings if the first is needed, and asks the gauges above too if theirs is silent.
// Returns the wants that spread to the next gauge down.
fn Gauge.ask(edit self, want: Want, demand: Demand, edit round: Round) -> List<Spread> {
  gauge = want.gauge
  @leads.note_want(want)
  first_want = round.wants.size
  var waited = 0, spreading = List<Spread>()
  if want.first <= demand.needed {
    wait = if @asking.get(gauge) is some(unmet) and want.first <= unmet.needed {
      unmet
    } else {
      Wait { since: round.now, needed: demand.needed }
    }

    round.wants.push(want)
    round.asking[gauge] = wait
    waited = round.now - wait.since

    // A far want spreads to one more gauge for each hour that it has gone unmet.
    gauges_left: Int? = if demand.is_far() { waited } else { none }
    if gauges_left != 0 { spreading.push(Spread { want, gauges_left }) }
  }

  spreading.append(@ask_above(want, demand, waited, edit round))

  // As far as the first gauge that answers, each is asked for everything.
  readings: List<Want> = if demand.relays == 0 {
    round.wants[first_want..]
  } else {
    spreading.map(each => each.want)
  }

  if not readings.is_empty() or @wants_descriptions(demand) {
    request = Request { stations: @leads.undescribed.keys(), readings }
    round.outbox.push(Message { from: @station.id, to: gauge, body: :request(request) })
  }

  if demand.relays == 0 { return [] }
  for edit each in spreading { each.gauges_left = each.gauges_left.map(count => count - 1) }
  spreading.retain(each => each.gauges_left != 0)
  spreading
}

fn Gauge.wants_descriptions(self, demand: Demand) -> Bool {
  not @leads.undescribed.is_empty() and not demand.is_far()
}

// Asks for the readings that bridge over a gauge, in its gaps or because it doesn't answer.
fn Gauge.ask_above(
  edit self,
  want: Want,
  demand: Demand,
  waited: Hour,
  edit round: Round,
) -> List<Spread> {
  gauge = want.gauge
  copied: read Transcript? = @upstream.logbooks.get(gauge)
  last_gap = copied?.gaps.last()
  measured = max(demand.measured, copied?.last_reading else -1)

  // Even with no patience, one lost reply mustn't make every gauge that it spoke for seem dead.
  is_answering = waited <= max(@patience, 3)
  relays = demand.relays + if last_gap is not none and is_answering { 1 } else { 0 }

  // A gauge that has only just been asked isn't silent, however old the hour is. Otherwise one
  // silent neighbor would send requests all the way up the river.
  is_unheard = want.first <= demand.overdue and waited >= @patience
  last_silent = if is_unheard {
    demand.overdue
  } else {
    min(last_gap else return [], demand.needed)
  }

  if last_silent <= @leads.bridged_to(gauge) and not @wants_descriptions(demand) { return [] }

  first_want = round.wants.size
  var spreading = List<Spread>()
  inflows = copy (@upstream.stations.get(gauge) else return []).inflows
  for inflow in inflows {
    needed = last_silent - inflow.travel
    above = Demand { needed, overdue: needed, measured: measured - inflow.travel, relays }

    // Nothing past a gap is wanted, since gaps in that would lead further up the river too.
    last = if is_unheard { want.last - inflow.travel } else { needed }
    bridge = Want {
      gauge: inflow.from,
      first: @leads.first_to_bridge(@upstream, want, demand.measured, inflow),
      last,
    }

    spreading.append(@ask(bridge, above, edit round))
  }

  if round.wants.size == first_want { @leads.note_bridged(gauge, last_silent) }
  spreading
}

// Returns the reply, if the message calls for one.
pub fn Gauge.receive(edit self, message: Message) -> Message? {
  match message.body {
    :request(request) => {
      reply = @answer(request)
      if reply.stations.is_empty() and reply.readings.is_empty() { return none }
      Message { from: @station.id, to: message.from, body: :reply(reply) }
    }
    :reply(reply) => {
      @learn(reply)
      none
    }
  }
}

fn Gauge.answer(self, request: Request) -> Reply {
  var readings = List<(GaugeId, Excerpt)>()
  for want in request.readings {
    for excerpt in @excerpts_for(want) { readings.push((want.gauge, excerpt)) }
  }

  Reply { stations: request.stations.filter_map(gauge => copy try @station_of(gauge)), readings }
}

fn Gauge.station_of(self, gauge: GaugeId) -> read Station? {
  if gauge == @station.id { @station } else { @upstream.stations.get(gauge) }
}

fn Gauge.excerpts_for(self, want: Want) -> List<Excerpt> {
  if want.gauge == @station.id {
    own = @logbook.excerpt(want.first, want.last) else return []
    return [own]
  }

  // Every piece that could bridge this gauge's own gaps goes in one reply. Past the last of them,
  // its own readings serve instead.
  copied = @upstream.logbooks.get(want.gauge) else return []
  last_to_bridge = @logbook.last_gap.map(gap => gap - @leads.travel_from(want.gauge))
  copied.excerpts(want.first, want.last, max(want.first, last_to_bridge else want.first))
}

fn Gauge.learn(edit self, reply: Reply) {
  // A description alone changes no finding, since the readings above it are only asked for later.
  for station in reply.stations {
    if @leads.note_description(station) { @upstream.add_station(station) }
  }

  for (gauge, excerpt) in reply.readings {
    if @leads.would_skip_needed_hour(@upstream, gauge, excerpt) { continue }
    first_new = max(@upstream.next_hour(gauge), excerpt.first)
    @upstream.add_excerpt(gauge, excerpt)
    for hour in first_new..@upstream.next_hour(gauge) {
      @stale.add(hour + @leads.travel_from(gauge))
    }
  }
}

// Returns the findings that are new or have changed. Call it at the end of every hour. One that a
// missing reading could still change is held back until the gauge's patience has run out.
pub fn Gauge.post(edit self, now: Hour) -> List<Posting> {
  // What's posted is what's kept, and it's worked out from all that the gauge knows by now.
  claim every posting in result {
    posting.gauge == @station.id
      and 0 <= posting.hour < @logbook.entries.size
      and posting.finding == find(@upstream, @station, posting.hour, @logbook.entries[posting.hour])
      and @ledger.get(posting.hour) == posting.finding
  }

  // Nothing in the ledger changes unannounced.
  claim every hour: Hour {
    @ledger.get(hour) == (old @ledger).get(hour) or any posting in result { posting.hour == hour }
  }

  // An hour is posted, at the latest, when the gauge's patience with it runs out.
  spec due = now - old @patience
  claim if not @station.inflows.is_empty()
      and (every inflow in @station.inflows { inflow.travel <= due })
      and due < @logbook.entries.size {
    @ledger.get(due) == find(@upstream, @station, due, @logbook.entries[due])
  }

  @stale.add(now - @patience)
  hours = replace(edit @stale, Set()).into_list().sorted()
  if @station.inflows.is_empty() { return [] }  // A headwater has no stretch above it.

  var postings = List<Posting>()
  for done, hour in hours {
    invariant if hours[..done].has(due)
        and (every inflow in @station.inflows { inflow.travel <= due })
        and 0 <= due < @logbook.entries.size {
      @ledger.get(due) == find(@upstream, @station, due, @logbook.entries[due])
    }

    if not @station.first_balanced_hour() <= hour < @logbook.entries.size { continue }
    finding = find(@upstream, @station, hour, @logbook.entries[hour])
    if finding.may_change() and now - hour < @patience { continue }
    if @ledger.get(hour) == finding { continue }

    is_revision = @ledger.put(hour, finding) is not none
    postings.push(Posting { gauge: @station.id, hour, finding, is_revision })
  }

  postings
}
