// Who a gauge asks for what, and when. Nothing is acknowledged, so it works out its requests afresh
// in every hour, by going up the river from each of its neighbors.
//
// What it wants (`Asker.requests` and `Round.demand_to_bridge`):
// - Of a neighbor, every reading that it lacks.
// - Of a gauge further up, the readings that bridge the one below that. They're wanted at once for
//   a gap in that one's logbook, and after `patience` hours of asking for its overdue readings.
//
// Who is asked (`Round.put`). A relay is a gauge in between that has gaps but is answering, so it
// should have bridged them itself. A want is far if it lies beyond `max_near_relays` of those.
// - Every want goes to the gauges on the way up to it, as far as the first relay.
// - A near want also goes to its own gauge, and to all the others in between.
// - A far want reaches one more of those for each hour that it goes unmet, from its own gauge down.
//
// A description is wanted as soon as its gauge comes to light, since a gauge that falls silent
// can't be bridged without one. It's asked of its own gauge, of each near gauge on the way up, and
// of any other that's asked for readings.
import ./hours { Hour, all_hours }
import ./leads { Leads }
import ./messages { Message, Request, Want }
import ./station { GaugeId, Inflow, Station }
import ./transcript { Transcript }
import ./upstream { Upstream }

// Beyond a few failed meters, asking every gauge in between would cost the cube of their number.
const max_near_relays = 5

// Even with no patience, one lost reply mustn't make every gauge that it spoke for seem dead.
const min_hours_to_answer = 3

// A gauge has been asked, ever since an hour, for its readings up to the hour `needed`.
type Wait { since: Hour, needed: Hour }

pub type Asker {
  id: GaugeId,
  neighbors: List<Inflow>,
  patience: u32,
  waits: Map<GaugeId, Wait> = Map(),  // for each gauge whose readings the last round wanted
}

// How things stand below a gauge that may be asked for readings. The hours are that gauge's.
data Demand {
  needed: Hour,                   // the last hour that a balance is waiting for
  overdue: Hour,                  // the last hour that should have come by now
  wanted: Hour = all_hours.last,  // the last hour to ask for
  measured: Hour = -1,            // no gauge in between has measured the water of any later hour
  relays: Size = 0,               // how many of the gauges in between are relays
}

// One hour's requests, as they're being put together.
type Round {
  asker: read Asker,
  known: read Upstream,
  now: Hour,
  drafts: List<Draft> = [],  // for each gauge from a neighbor up to the one that has been reached
  waits: Map<GaugeId, Wait> = Map(),
  outbox: List<Message> = [],
}

// The request to one gauge, which stays open for the wants of those above it.
type Draft { is_beyond_a_relay: Bool, readings: List<Want> = [] }

pub fn Asker.new(station: Station, patience: u32) -> Asker {
  Asker { id: station.id, neighbors: station.inflows, patience }
}

// Returns this hour's requests. `needed` is the last hour that the gauge itself has logged.
pub fn Asker.requests(
  edit self,
  known: Upstream,
  edit leads: Leads,
  needed: Hour,
  now: Hour,
) -> List<Message> {
  var round = Round { asker: self, known, now }
  for inflow in @neighbors {
    // A reading isn't overdue until its water has arrived here and the patience has run out.
    overdue = min(needed, now - inflow.travel - @patience)
    round.ask(inflow.from, known.next_hour(inflow.from), Demand { needed, overdue }, edit leads)
  }

  // The gauges in between may never get a description, so its own gauge is asked for it too.
  for gauge in leads.undescribed {
    if round.outbox.any(message => message.to == gauge) { continue }
    round.send(gauge, Request { stations: [gauge], readings: [] })
  }

  Round { waits, outbox, .. } = take round
  @waits = waits
  outbox
}

// Asks for a gauge's readings from `first` on if that hour is needed, and for any that bridge it.
fn Round.ask(edit self, gauge: GaugeId, first: Size, demand: Demand, edit leads: Leads) {
  @drafts.push(Draft { is_beyond_a_relay: demand.relays > 0 })
  want = Want { gauge, first, last: demand.wanted }
  leads.note_want(want)
  var waited = 0
  if first <= demand.needed {
    waited = @wait_for(want, demand)
    @put(want, demand, waited)
  }

  // A description may have to come through the gauges above, even if their readings needn't.
  seeks_descriptions = not leads.undescribed.is_empty() and not demand.is_far()
  if @demand_to_bridge(want, demand, waited) is some(bridge)
      and (bridge.needed > leads.bridged_to(gauge) or seeks_descriptions)
      and @known.stations.get(gauge) is some(station) {
    waits_before = @waits.size
    for inflow in station.inflows {
      start = leads.first_to_bridge(@known, want, demand.measured, inflow)
      @ask(inflow.from, start, bridge.earlier_by(inflow.travel), edit leads)
    }

    // With no wait above it, nothing more is wanted to bridge these hours.
    if @waits.size == waits_before { leads.note_bridged(gauge, bridge.needed) }
  }

  readings = @close_draft()
  if not readings.is_empty() or seeks_descriptions {
    @send(gauge, Request { stations: leads.undescribed.keys(), readings })
  }
}

// Keeps a want's wait going, or starts one. Returns the hours that it has gone unmet.
fn Round.wait_for(edit self, want: Want, demand: Demand) -> Hour {
  wait = if @asker.waits.get(want.gauge) is some(unmet) and want.first <= unmet.needed {
    unmet
  } else {
    Wait { since: @now, needed: demand.needed }
  }

  @waits[want.gauge] = wait
  @now - wait.since
}

// Adds a want to the drafts of those who are asked for it. Its own gauge's draft is the last.
fn Round.put(edit self, want: Want, demand: Demand, waited: Hour) {
  beyond = @drafts.partition_point(draft => not draft.is_beyond_a_relay)
  @drafts[beyond - 1].readings.push(want)  // `close_draft` passes it on to the nearer ones.

  spread_to = if demand.is_far() { max(beyond, @drafts.size - waited) } else { beyond }
  for edit draft in @drafts[spread_to..] { draft.readings.push(want) }
}

// Returns the last draft's wants. As far as the first relay, the next gauge down is asked for them
// all too. Copying them at once is faster than putting each to a long row of dead radios.
fn Round.close_draft(edit self) -> List<Want> {
  draft = @drafts.pop() else panic("`ask` opened a draft")
  if not draft.is_beyond_a_relay and edit @drafts.last() is some(below) {
    below.readings.extend(draft.readings)
  }

  take draft.readings
}

// What it takes to bridge a gauge, in its own hours, or none if it isn't silent.
fn Round.demand_to_bridge(self, want: Want, demand: Demand, waited: Hour) -> Demand? {
  copied: read Transcript? = @known.logbooks.get(want.gauge)
  last_gap = copied?.gaps.last()

  // A gauge that has only just been asked isn't silent, however old the hour is. Otherwise one
  // silent neighbor would send requests all the way up the river.
  is_unheard = want.first <= demand.overdue and waited >= @asker.patience
  last_silent = if is_unheard { demand.overdue } else { min(try last_gap, demand.needed) }
  is_relay = last_gap is not none and waited <= max(@asker.patience, min_hours_to_answer)

  Demand {
    needed: last_silent,
    overdue: last_silent,
    // Nothing past a gap is wanted, since gaps in that would lead further up the river too.
    wanted: if is_unheard { demand.wanted } else { last_silent },
    measured: max(demand.measured, copied?.last_reading else -1),
    relays: demand.relays + if is_relay { 1 } else { 0 },
  }
}

fn Round.send(edit self, to: GaugeId, take request: Request) {
  @outbox.push(Message { from: @asker.id, to, body: :request(request) })
}

fn Demand.is_far(self) -> Bool { @relays > max_near_relays }

// The same demand, in the hours of a gauge further up.
fn Demand.earlier_by(self, travel: Hour) -> Demand {
  Demand {
    needed: @needed - travel,
    overdue: @overdue - travel,
    wanted: @wanted - travel,
    measured: @measured - travel,
    relays: @relays,
  }
}
