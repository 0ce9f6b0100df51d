// The made-up world: the water that really flows, and what the meters make of it. No gauge sees
// any of this but its own station and its own readings.
import random
import ./balance { Liters }
import ./hour_set { HourSet }
import ./hours { Hour, Window }
import ./schedule { Rate, Schedule }
import ./station { GaugeId, Inflow, Station }

// A gauge, and what happens in the stretch just above it, as the file's lines give them. The lists
// are only turned into tables of hours when a run starts.
pub data Site {
  name: Text,
  tolerance: Size,
  inflows: List<Inflow>,
  flows: List<Rate> = [],  // the `flow` lines, and the water that a dam lets out for orders
  releases: List<Rate> = [],
  withdrawals: List<Rate> = [],  // the `withdraw` lines, and the orders' pumps
  leaks: List<Rate> = [],
  meter_off: List<Window> = [],
}

pub spec fn Site.is_fed_by(self, gauge: Int) -> Bool {
  any inflow in @inflows { inflow.from == gauge }
}

// Water that a dam lets out for a buyer. It's already among the dam's flows and the withdrawals of
// the buyer's gauge, so only the statements need this record.
pub data Order {
  buyer: Text,
  liters: Size,  // in each hour
  dam: GaugeId,
  gauge: GaugeId,   // the pump is just above this one
  travel: Hour,     // from the dam to that gauge
  leaving: Window,  // the hours at the dam
}

// A gauge's id is its position in `sites`.
pub data River { hours: u32, sites: List<Site>, orders: List<Order> = [] }

// Each gauge comes after its upstream neighbors, and flows into at most one gauge, by one `from`.
pub spec fn River.never_forks(self) -> Bool {
  every id, site in @sites {
    (every inflow in site.inflows { inflow.from < id })
      and site.inflows.all_distinct(inflow => inflow.from)
      and every earlier in @sites[..id] {
        every inflow in site.inflows { not earlier.is_fed_by(inflow.from) }
      }
  }
}

// Whether this is the true description of one of the river's gauges.
pub spec fn River.has_station(self, station: Station) -> Bool {
  @sites.get(station.id) is some(site)
    and station.tolerance == site.tolerance
    and station.inflows == site.inflows
    and station.withdrawals.rates.value == site.withdrawals
}

// What a gauge is told of its site.
pub fn River.station(self, id: GaugeId) -> Station {
  claim result.id == id and @has_station(result)

  site = @sites[id]
  withdrawals = Schedule.of(site.withdrawals, @hours)
  Station { id, tolerance: site.tolerance, inflows: site.inflows, withdrawals }
}

pub fn River.within_run(self, hours: Window) -> Window? {
  claim every hour: Int {
    (result is some(part) and part.has(hour)) == (hours.has(hour) and 0 <= hour < @hours)
  }

  part = Window { first: max(hours.first, 0), last: min(hours.last, Int(@hours) - 1) }
  if part.first <= part.last { part } else { none }
}

pub data RunsDry { gauge: GaugeId, hour: Hour }

// The liters that really pass one gauge. Before hour 0 the river is steady.
pub type Hydrograph { before: Liters, hourly: List<Liters> }

pub fn Hydrograph.at(self, hour: Hour) -> Liters {
  if hour < 0 { @before } else { @hourly[hour] }
}

// Fails if more water is taken from a stretch than it holds.
pub fn River.true_flows(self) -> List<Hydrograph> {
  var flows = List<Hydrograph>()
  for gauge, site in @sites {
    entering = Schedule.of(site.flows + site.releases, @hours)
    taken = Schedule.of(site.withdrawals + site.leaks, @hours)
    before = @outflow(gauge, flows, entering, taken, -1)
    hourly = List.filled_by(@hours, hour => @outflow(gauge, flows, entering, taken, hour))
    flows.push(Hydrograph { before, hourly })
  }

  flows
}

fn River.outflow(
  self,
  gauge: GaugeId,
  above: [Hydrograph],
  entering: Schedule,
  taken: Schedule,
  hour: Hour,
) -> Liters {
  var liters = entering.total_in(hour) - taken.total_in(hour)
  for inflow in @sites[gauge].inflows { liters += above[inflow.from].at(hour - inflow.travel) }
  if liters < 0 { fail RunsDry { gauge, hour } }
  liters
}

pub data Meter { tolerance: Size, off: HourSet }

pub fn Site.meter(self) -> Meter {
  claim result.tolerance == @tolerance
  claim every hour: Int {
    result.off.covers(hour) == any window in @meter_off { window.first <= hour <= window.last }
  }

  Meter { tolerance: @tolerance, off: HourSet.of(@meter_off) }
}

// What the meter shows when `actual` liters pass: anything within its tolerance that isn't
// negative.
pub fn Meter.reading(self, hour: Hour, actual: Liters, edit noise: random.Rng) -> Liters? {
  require actual >= 0
  claim if result is some(shown) { shown >= 0 and (shown - actual).abs() <= @tolerance }
  claim (result is none) == @off.covers(hour)

  // The error is drawn even if the meter is off, so that a fault changes no other reading.
  error = noise.between(-Int(min(actual, i128(@tolerance))), @tolerance)
  if @off.has(hour) { return none }
  actual + error
}
