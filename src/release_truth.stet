// Proves that a trader can act on a release's figures. As in conservation.stet, `flow(gauge, hour)`
// is the volume that really passed a gauge.
import ./conservation { are_meters_honest, lost_in_stretch, the_expected_range_is_true }
import ./delivery {
  balanced_hours, delivery_at, logged, logged_liters, logged_tolerance, without_readings_on,
}
import ./gauge { Gauge }
import ./river { River }
import ./route { Stop, follows_the_water, reached, route_from }
import ./station { Station, Window }
import ./stretch_rules { Passage, is_traced, passages, passages_at, passages_with, total_above }
import ./upstream { Upstream }

pub proof fn deliveries_tell_the_truth(
  known: Upstream,
  flow: fn(Int, Int) -> Int,
  gauge: Gauge,
  hours: Window,
) {
  require are_meters_honest(known, flow)
  require every hour: Int {
    if logged(gauge, hour) is some(reading) { reading.covers(flow(gauge.station.id, hour)) }
  }

  spec counted = balanced_hours(known, gauge, hours.first, hours.last + 1)
  spec arrived = counted.sum(hour => flow(gauge.station.id, hour))
  spec lost = counted.sum(hour => lost_in_stretch(known, flow, gauge.station, hour))
  claim if delivery_at(known, gauge, hours) returns delivery {
    whole = delivery.whole
    whole.expected().covers(arrived + lost)
      and whole.missing().covers(lost)
      and (if whole.verdict() is :loss { lost > 0 })
      and (if whole.verdict() is :gain { lost < 0 })
      and (if lost > 2 * whole.missing().tolerance { whole.verdict() is :loss })
  }

  sums_are_true(known, flow, gauge, counted)
}

proof fn sums_are_true(known: Upstream, flow: fn(Int, Int) -> Int, gauge: Gauge, hours: [Int]) {
  spec station = gauge.station

  require are_meters_honest(known, flow)
  require every hour in hours {
    is_traced(known, station, hour)
      and logged(gauge, hour) is some(reading)
      and reading.covers(flow(station.id, hour))
  }

  spec arrived = hours.sum(hour => flow(station.id, hour))
  spec lost = hours.sum(hour => lost_in_stretch(known, flow, station, hour))
  spec expected = hours.sum(hour => total_above(known, :inflow, station, hour))
    - hours.sum(hour => total_above(known, :withdrawn, station, hour))
  spec measured = hours.sum(hour => logged_liters(gauge, hour))
  claim (expected - arrived - lost).abs()
    <= hours.sum(hour => total_above(known, :tolerance, station, hour))
  claim (measured - arrived).abs() <= hours.sum(hour => logged_tolerance(gauge, hour))

  if hours.last() is some(last) {
    sums_are_true(known, flow, gauge, hours[..hours.size - 1])
    the_expected_range_is_true(known, flow, station, last)
  }
}

// Each stop's stretch reaches back to the dam, in the very hour that the water left it. So nothing
// that's lost on the way is left out.
pub proof fn deliveries_start_at_the_dam(
  river: River,
  gauges: [Gauge],
  dam: Size,
  at: Size,
  hour: Int,
) {
  require river.never_forks() and gauges.size == river.sites.size
  require every id, gauge in gauges { gauge.station == river.sites[id].station }

  spec route = route_from(river, dam)
  spec known = without_readings_on(route, gauges)
  claim if route.get(at) is some(stop) {
    passages(known, gauges[stop.gauge].station, hour)
      .has(Passage { gauge: dam, hour: hour - stop.travel })
  }

  if at < route.size { the_dam_is_met(river, known, dam, route, at, hour) }
}

// By induction on the stops.
proof fn the_dam_is_met(
  river: River,
  known: Upstream,
  dam: Size,
  route: [Stop],
  at: Size,
  hour: Int,
) {
  require follows_the_water(river, dam, route) and at < route.size
  require every stop in route {
    known.stations.get(stop.gauge) == river.sites[stop.gauge].station
      and not known.logbooks.has(stop.gauge)
  }

  decreases at

  spec stop = route[at]
  spec station = river.sites[stop.gauge].station
  claim passages(known, station, hour).has(Passage { gauge: dam, hour: hour - stop.travel })

  spec above = reached(dam, route, at)
  if at > 0 {
    the_dam_is_met(river, known, dam, route, at - 1, hour - stop.travel + above.travel)
  }

  prove every branch in 0..station.inflows.size {
    every each in passages_at(
      known,
      station.inflows[branch].from,
      hour - station.inflows[branch].travel,
    ) {
      passages(known, station, hour).has(each)
    }
  } by {
    branch_is_met(known, station, hour, station.inflows.size, branch)
  }
}

proof fn branch_is_met(known: Upstream, station: Station, hour: Int, count: Int, branch: Int) {
  require 0 <= branch < count <= station.inflows.size
  decreases count

  spec inflow = station.inflows[branch]
  claim every each in passages_at(known, inflow.from, hour - inflow.travel) {
    passages_with(known, station, hour, count).has(each)
  }

  if branch < count - 1 { branch_is_met(known, station, hour, count - 1, branch) }
}
