// The made-up world: the water that really flows, and what the meters make of it. No gauge sees
// any of this but its own station and its own readings.
import random
import ./balance { Liters }
import ./hour_set { HourSet }
import ./hours { Hour, Window }
import ./schedule { Rate, Schedule }
import ./station { GaugeId, Station }

// A gauge, and what happens in the stretch just above it.
pub data Site {
  name: Text,
  station: Station,
  flows: List<Rate> = [],  // water that enters without passing any gauge first
  releases: List<Rate> = [],
  leaks: List<Rate> = [],
  meter_off: List<Window> = [],
}

// Water that a dam lets out for a buyer. It's already among the dam's flows and the withdrawals of
// the buyer's gauge, so only the statements need this record.
pub data Order {
  buyer: Text,
  liters: Size,  // in each hour
  dam: GaugeId,
  gauge: GaugeId,   // the pump is just above this one
  travel: Hour,     // from the dam to that gauge
  leaving: Window,  // the hours at the dam
}

// A gauge's id is its position in `sites`.
pub data River { hours: u32, sites: List<Site>, orders: List<Order> = [] }

// Each gauge has its position as its id, and flows into at most one gauge, by one `from`.
pub spec fn River.never_forks(self) -> Bool {
  every id, site in @sites {
    site.station.id == id
      and site.station.inflows.all_distinct(inflow => inflow.from)
      and every earlier in @sites[..id] {
        every inflow in site.station.inflows { not earlier.station.is_fed_by(inflow.from) }
      }
  }
}

pub fn River.within_run(self, hours: Window) -> Window? {
  claim every hour: Int {
    (result is some(part) and part.has(hour)) == (hours.has(hour) and 0 <= hour < @hours)
  }

  part = Window { first: max(hours.first, 0), last: min(hours.last, Int(@hours) - 1) }
  if part.first <= part.last { part } else { none }
}

pub data RunsDry { gauge: GaugeId, hour: Hour }

// The liters that really pass one gauge. Before hour 0 the river is steady.
pub type Hydrograph { before: Liters, hourly: List<Liters> }

pub fn Hydrograph.at(self, hour: Hour) -> Liters {
  if hour < 0 { @before } else { @hourly[hour] }
}

// Fails if more water is taken from a stretch than it holds.
pub fn River.true_flows(self) -> List<Hydrograph> {
  var flows = List<Hydrograph>()
  for site in @sites {
    entering = Schedule.of(site.flows + site.releases, @hours)
    leaking = Schedule.of(site.leaks, @hours)
    before = site.outflow(flows, entering, leaking, -1)
    hourly = List.filled_by(@hours, hour => site.outflow(flows, entering, leaking, hour))
    flows.push(Hydrograph { before, hourly })
  }

  flows
}

fn Site.outflow(
  self,
  above: [Hydrograph],
  entering: Schedule,
  leaking: Schedule,
  hour: Hour,
) -> Liters {
  var liters = entering.total_in(hour)
  for inflow in @station.inflows { liters += above[inflow.from].at(hour - inflow.travel) }
  liters -= @station.withdrawals.total_in(hour) + leaking.total_in(hour)
  if liters < 0 { fail RunsDry { gauge: @station.id, hour } }
  liters
}

pub data Meter { tolerance: Size, off: HourSet }

pub fn Site.meter(self) -> Meter {
  claim result.tolerance == @station.tolerance
  claim every hour: Int {
    result.off.covers(hour) == any window in @meter_off { window.first <= hour <= window.last }
  }

  Meter { tolerance: @station.tolerance, off: HourSet.of(@meter_off) }
}

// What the meter shows when `actual` liters pass: anything within its tolerance that isn't
// negative.
pub fn Meter.reading(self, hour: Hour, actual: Liters, edit noise: random.Rng) -> Liters? {
  require actual >= 0
  claim if result is some(shown) { shown >= 0 and (shown - actual).abs() <= @tolerance }
  claim (result is none) == @off.covers(hour)

  // The error is drawn even if the meter is off, so that a fault changes no other reading.
  error = noise.between(-Int(min(actual, i128(@tolerance))), @tolerance)
  if @off.has(hour) { return none }
  actual + error
}
