// The gauges that have come to light above one gauge: where each is, and what's still lacking of
// it.
import ./hours { Hour }
import ./logbook { Excerpt }
import ./messages { Want }
import ./station { GaugeId, Inflow, Station }
import ./upstream { Upstream }

type Lead {
  outlet: GaugeId,        // the next gauge down from it
  travel: Hour,           // the whole travel time from it
  wanted_from: Hour = 0,  // no earlier hour of its own is still needed
  bridged_to: Hour = -1,  // its gaps up to this hour need nothing more from above
}

pub type Leads {
  owner: GaugeId,
  by_gauge: Map<GaugeId, Lead> = Map(),
  pub readonly undescribed: Set<GaugeId> = Set(),  // those that are only known by their ids so far
}

pub fn Leads.new(owner: Station) -> Leads {
  var leads = Leads { owner: owner.id }
  leads.note_inflows(owner, 0)
  leads
}

// Returns false if the description wasn't lacking.
pub fn Leads.note_description(edit self, station: Station) -> Bool {
  if not @undescribed.swap_remove(station.id) { return false }
  @note_inflows(station, @travel_from(station.id))
  true
}

fn Leads.note_inflows(edit self, station: Station, onward_travel: Hour) {
  for inflow in station.inflows {
    @undescribed.add(inflow.from)
    @by_gauge[inflow.from] = Lead { outlet: station.id, travel: inflow.travel + onward_travel }
  }
}

pub fn Leads.note_want(edit self, want: Want) { @by_gauge[want.gauge].wanted_from = want.first }

pub fn Leads.note_bridged(edit self, gauge: GaugeId, last: Hour) {
  @by_gauge[gauge].bridged_to = last
}

pub fn Leads.travel_from(self, gauge: GaugeId) -> Hour { @by_gauge[gauge].travel }
pub fn Leads.bridged_to(self, gauge: GaugeId) -> Hour { @by_gauge[gauge].bridged_to }

// The first hour that's still needed of an inflow, to bridge over the gauge below it. That one is
// only silent in its gaps and in the hours that are wanted of it, so the rest can be skipped. No
// nearer gauge has measured the water that passed it after the hour `measured`.
pub fn Leads.first_to_bridge(
  self,
  known: Upstream,
  below: Want,
  measured: Hour,
  inflow: Inflow,
) -> Size {
  next = @first_lacking(known, inflow.from)
  var first = below.first
  if known.logbooks.get(below.gauge) is some(copied) {
    // A gauge that passes readings on may have skipped a gap that needs no bridge.
    unmeasured = copied.gaps.first_where(next + inflow.travel, gap => {
      gap > measured or not @is_measured_below(known, below.gauge, gap)
    })

    if unmeasured is some(gap) { first = gap }
  }

  max(next, first - inflow.travel)
}

// The sender skips an hour if it has a nearer gauge's reading, but that may not have come here yet.
pub fn Leads.would_skip_needed_hour(
  self,
  known: Upstream,
  gauge: GaugeId,
  excerpt: Excerpt,
) -> Bool {
  for hour in @first_lacking(known, gauge)..excerpt.first {
    if not @is_measured_below(known, gauge, hour) { return true }
  }

  false
}

// Each earlier hour of this gauge has been copied, or is known not to be needed.
fn Leads.first_lacking(self, known: Upstream, gauge: GaugeId) -> Hour {
  max(known.next_hour(gauge), @by_gauge[gauge].wanted_from)
}

// Whether a nearer gauge has been heard from for the water that passed this one in an hour.
fn Leads.is_measured_below(self, known: Upstream, gauge: GaugeId, hour: Hour) -> Bool {
  arrival = hour + @travel_from(gauge)
  var nearer = @by_gauge[gauge].outlet
  while nearer != @owner {
    lead = @by_gauge[nearer]
    if known.reading(nearer, arrival - lead.travel) is not none { return true }
    nearer = lead.outlet
  }

  false
}
