// The rules that each gauge follows. It uses no ports, and sees no other gauge but by messages.
import ./asking { Asker }
import ./balance { Liters, Volume }
import ./finding { Finding, Posting, find }
import ./hours { Hour }
import ./leads { Leads }
import ./logbook { Excerpt, Logbook }
import ./messages { Message, Reply, Request, Want }
import ./station { GaugeId, Station }
import ./upstream { Upstream }

pub type Gauge {
  pub readonly station: Station,
  patience: u32,  // the hours to wait for an overdue reading before bridging over its gauge
  pub readonly logbook: Logbook = Logbook(),
  upstream: Upstream = Upstream(),
  leads: Leads,
  asker: Asker,
  stale: Set<Hour> = Set(),  // hours whose findings have to be worked out again
  pub readonly ledger: Map<Hour, Finding> = Map(),  // the latest finding posted for each hour
}
  // No message can change a posted finding, or the gauge's own readings or description.
  claim every method except [post] { identical(@ledger, old @ledger) }
  claim every method except [measure] { @logbook.entries == old @logbook.entries }
  claim every method { @station == old @station }

pub fn Gauge.new(take station: Station, patience: u32) -> Gauge {
  Gauge { station, patience, leads: Leads(station), asker: Asker(station, patience) }
}

// Logs the next hour's reading, which is none if the meter gave none.
pub fn Gauge.measure(edit self, reading: Liters?) {
  claim @logbook.entries
    == old @logbook.entries
      + [reading.map(liters => Volume { liters, tolerance: @station.tolerance })]

  @stale.add(@logbook.entries.size)
  @logbook.record(reading.map(liters => Volume { liters, tolerance: @station.tolerance }))
}

// Returns this hour's requests. asking.stet says who is asked for what.
pub fn Gauge.requests(edit self, now: Hour) -> List<Message> {
  @asker.requests(@upstream, edit @leads, @logbook.entries.size - 1, now)
}

// Returns the reply, if the message calls for one.
pub fn Gauge.receive(edit self, message: Message) -> Message? {
  match message.body {
    :request(request) => {
      reply = @answer(request)
      if reply.stations.is_empty() and reply.readings.is_empty() { return none }
      Message { from: @station.id, to: message.from, body: :reply(reply) }
    }
    :reply(reply) => {
      @learn(reply)
      none
    }
  }
}

fn Gauge.answer(self, request: Request) -> Reply {
  var readings = List<(GaugeId, Excerpt)>()
  for want in request.readings {
    for excerpt in @excerpts_for(want) { readings.push((want.gauge, excerpt)) }
  }

  Reply { stations: request.stations.filter_map(gauge => copy try @station_of(gauge)), readings }
}

fn Gauge.station_of(self, gauge: GaugeId) -> read Station? {
  if gauge == @station.id { @station } else { @upstream.stations.get(gauge) }
}

fn Gauge.excerpts_for(self, want: Want) -> List<Excerpt> {
  if want.gauge == @station.id {
    own = @logbook.excerpt(want.first, want.last) else return []
    return [own]
  }

  // Every piece that could bridge this gauge's own gaps goes in one reply. Past the last of them,
  // its own readings serve instead.
  copied = @upstream.logbooks.get(want.gauge) else return []
  last_to_bridge = @logbook.last_gap.map(gap => gap - @leads.travel_from(want.gauge))
  copied.excerpts(want.first, want.last, max(want.first, last_to_bridge else want.first))
}

fn Gauge.learn(edit self, reply: Reply) {
  // A description alone changes no finding, since the readings above it are only asked for later.
  for station in reply.stations {
    if @leads.note_description(station) { @upstream.add_station(station) }
  }

  for (gauge, excerpt) in reply.readings {
    if @leads.would_skip_needed_hour(@upstream, gauge, excerpt) { continue }
    first_new = max(@upstream.next_hour(gauge), excerpt.first)
    @upstream.add_excerpt(gauge, excerpt)
    for hour in first_new..@upstream.next_hour(gauge) {
      @stale.add(hour + @leads.travel_from(gauge))
    }
  }
}

// Returns the findings that are new or have changed. Call it at the end of every hour. One that a
// missing reading could still change is held back until the gauge's patience has run out.
pub fn Gauge.post(edit self, now: Hour) -> List<Posting> {
  // What's posted is what's kept, and it's worked out from all that the gauge knows by now.
  claim every posting in result {
    posting.gauge == @station.id
      and 0 <= posting.hour < @logbook.entries.size
      and posting.finding == find(@upstream, @station, posting.hour, @logbook.entries[posting.hour])
      and @ledger.get(posting.hour) == posting.finding
  }

  // Nothing in the ledger changes unannounced.
  claim every hour: Hour {
    @ledger.get(hour) == (old @ledger).get(hour) or any posting in result { posting.hour == hour }
  }

  // An hour is posted, at the latest, when the gauge's patience with it runs out.
  spec due = now - old @patience
  claim if not @station.inflows.is_empty()
      and (every inflow in @station.inflows { inflow.travel <= due })
      and due < @logbook.entries.size {
    @ledger.get(due) == find(@upstream, @station, due, @logbook.entries[due])
  }

  @stale.add(now - @patience)
  hours = replace(edit @stale, Set()).into_list().sorted()
  if @station.inflows.is_empty() { return [] }  // A headwater has no stretch above it.

  var postings = List<Posting>()
  for done, hour in hours {
    invariant if hours[..done].has(due)
        and (every inflow in @station.inflows { inflow.travel <= due })
        and 0 <= due < @logbook.entries.size {
      @ledger.get(due) == find(@upstream, @station, due, @logbook.entries[due])
    }

    if not @station.first_balanced_hour() <= hour < @logbook.entries.size { continue }
    finding = find(@upstream, @station, hour, @logbook.entries[hour])
    if finding.may_change() and now - hour < @patience { continue }
    if @ledger.get(hour) == finding { continue }

    is_revision = @ledger.put(hour, finding) is not none
    postings.push(Posting { gauge: @station.id, hour, finding, is_revision })
  }

  postings
}
