// A model of the balances that sees everything, and calls none of the gauges' code.
import ./balance { Liters }
import ./finding { Finding }
import ./gauge { Gauge }
import ./hours { Hour }
import ./river { River }
import ./schedule { Rate }
import ./station { GaugeId }

fn liters_in(rates: [Rate], hour: Hour) -> Liters {
  rates.filter(rate => rate.hours.first <= hour <= rate.hours.last).sum(rate => rate.liters)
}

// The sums for one stretch. Its gauges are in the order of their ids.
pub data Tally {
  sources: List<GaugeId> = [],
  bridged: List<GaugeId> = [],
  inflow: Liters = 0,
  tolerance: Liters = 0,
  withdrawn: Liters = 0,
  leaked: Liters = 0,  // what really went missing, less any undeclared gains
}

// A river, and its gauges for the sake of their logbooks.
pub data Model { river: read River, gauges: [Gauge] }

// Visits each gauge above `bottom` once, going upstream. Returns none if there can be no balance.
pub fn Model.tally(
  self,
  bottom: GaugeId,
  hour: Hour,
  is_silent: fn(GaugeId, Hour) -> Bool,
) -> Tally? {
  var tally = Tally {}, passed_at = Map.of_pairs([(bottom, hour)])
  for id in reverse 0..=bottom {
    at = passed_at.get(id) else continue
    site = @river.sites[id]
    if at < 0 { return none }
    if id != bottom and not is_silent(id, at) {
      tally.sources.insert(0, id)
      tally.inflow += (try @gauges[id].logbook.entries[at]).liters
      tally.tolerance += site.tolerance
      continue
    }

    if site.inflows.is_empty() { return none }
    if id != bottom { tally.bridged.insert(0, id) }
    tally.withdrawn += liters_in(site.withdrawals, at)
    tally.leaked += liters_in(site.leaks, at) - liters_in(site.flows, at)
    for inflow in site.inflows { passed_at[inflow.from] = at - inflow.travel }
  }

  tally
}

pub fn Model.is_meter_off(self, gauge: GaugeId, hour: Hour) -> Bool {
  @river.sites[gauge].meter_off.any(window => window.first <= hour <= window.last)
}

// The numbers that are printed of a balance, for one hour or for several.
pub data Figures {
  inflow: Int = 0,
  expected: Int = 0,
  inflow_tolerance: Int = 0,
  missing: Int = 0,
  combined_tolerance: Int = 0,
}

pub fn Figures.add(edit self, other: Figures) {
  @inflow += other.inflow
  @expected += other.expected
  @inflow_tolerance += other.inflow_tolerance
  @missing += other.missing
  @combined_tolerance += other.combined_tolerance
}

pub fn verdict(figures: Figures?) -> Str {
  known = figures else return "unknown"
  if known.missing.abs() <= known.combined_tolerance { return "balanced" }
  if known.missing > 0 { "LOSS" } else { "GAIN" }
}

pub fn figures_of(finding: Finding) -> Figures? {
  :balance(_, balance) = finding else return none
  Figures {
    inflow: Int(balance.inflow.liters),
    expected: Int(balance.inflow.liters - balance.withdrawn),
    inflow_tolerance: Int(balance.inflow.tolerance),
    missing: Int(balance.inflow.liters - balance.withdrawn - balance.measured.liters),
    combined_tolerance: Int(balance.inflow.tolerance + balance.measured.tolerance),
  }
}

// The hours that water takes from a dam to a gauge, or none if it never gets there.
pub fn Model.travel(self, dam: GaugeId, gauge: GaugeId) -> Hour? {
  if gauge == dam { return 0 }
  for inflow in @river.sites[gauge].inflows {
    if @travel(dam, inflow.from) is some(hours) { return hours + inflow.travel }
  }

  none
}

// One hour's sums for the whole way from a dam to a gauge, whether or not its own meter is on.
pub fn Model.tally_from(self, dam: GaugeId, gauge: GaugeId, hour: Hour) -> Tally? {
  @tally(gauge, hour, (id, at) => {
    @is_meter_off(id, at) or (id != dam and @travel(dam, id) is not none)
  })
}

// One hour's figures for the whole way from a dam to a gauge, or none if a reading is lacking.
pub fn Model.delivered(self, dam: GaugeId, gauge: GaugeId, hour: Hour) -> Figures? {
  @figures_with(gauge, hour, try @tally_from(dam, gauge, hour))
}

// A gauge, in one hour.
pub data Place { gauge: GaugeId, hour: Hour }

// The figures of the stretch that ends at a place, going by every logbook.
pub fn Model.figures_at(self, place: Place) -> Figures? {
  tally = try @tally(place.gauge, place.hour, (id, hour) => @is_meter_off(id, hour))
  @figures_with(place.gauge, place.hour, tally)
}

// Where that stretch's water passed a gauge, as far up as the first reading on each branch.
pub fn Model.places_above(self, place: Place) -> List<Place> {
  var places = List<Place>()
  for inflow in @river.sites[place.gauge].inflows {
    above = Place { gauge: inflow.from, hour: place.hour - inflow.travel }
    if @is_meter_off(above.gauge, above.hour) { places += @places_above(above) }
    places.push(above)
  }

  places
}

fn Model.figures_with(self, gauge: GaugeId, hour: Hour, tally: Tally) -> Figures? {
  measured = try @gauges[gauge].logbook.entries[hour]
  figures = Figures {
    inflow: Int(tally.inflow),
    expected: Int(tally.inflow - tally.withdrawn),
    inflow_tolerance: Int(tally.tolerance),
    missing: Int(tally.inflow - tally.withdrawn - measured.liters),
    combined_tolerance: Int(tally.tolerance) + @river.sites[gauge].tolerance,
  }

  // The model itself has to agree with what really leaked on the way.
  expect (figures.missing - tally.leaked).abs() <= figures.combined_tolerance
  figures
}
