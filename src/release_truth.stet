// Proves that a trader can act on a release's figures. As in conservation.stet, `flow(gauge, hour)`
// is the volume that really passed a gauge.
import ./collected { logged, logged_liters, logged_tolerance, without_readings_on }
import ./conservation { are_meters_honest, lost_in_stretch, the_expected_range_is_true }
import ./delivery { balanced_hours, delivery_at, losing_hours, unmeasured_at, unmeasured_hours }
import ./gauge { Gauge }
import ./hours { Window }
import ./releases { on_its_way }
import ./river { River }
import ./route { Stop, follows_the_water, reached, route_from }
import ./station { Station }
import ./stretch_rules { Passage, is_traced, passages, passages_at, passages_with, total_above }
import ./upstream { Upstream }

pub proof fn deliveries_tell_the_truth(
  known: Upstream,
  flow: fn(Int, Int) -> Int,
  gauge: Gauge,
  hours: Window,
) {
  require are_meters_honest(known, flow)
  require every hour: Int {
    if logged(gauge, hour) is some(reading) { reading.covers(flow(gauge.station.id, hour)) }
  }

  spec counted = balanced_hours(known, gauge, hours.first, hours.last + 1)
  spec arrived = counted.sum(hour => flow(gauge.station.id, hour))
  spec lost = counted.sum(hour => lost_in_stretch(known, flow, gauge.station, hour))
  claim if delivery_at(known, gauge, hours) returns delivery {
    whole = delivery.whole
    whole.expected().covers(arrived + lost)
      and whole.missing().covers(lost)
      and (if whole.verdict() is :loss { lost > 0 })
      and (if whole.verdict() is :gain { lost < 0 })
      and (if lost > 2 * whole.missing().tolerance { whole.verdict() is :loss })
  }

  expected_sums_are_true(known, flow, gauge.station, counted)
  measured_sums_are_true(flow, gauge, counted)
}

// No loss is made up hour by hour, and no total covers up an hour's large loss.
pub proof fn hourly_losses_tell_the_truth(
  known: Upstream,
  flow: fn(Int, Int) -> Int,
  gauge: Gauge,
  hours: Window,
  hour: Int,
) {
  spec station = gauge.station

  require are_meters_honest(known, flow)
  require every at: Int {
    if logged(gauge, at) is some(reading) { reading.covers(flow(station.id, at)) }
  }

  spec lost = lost_in_stretch(known, flow, station, hour)
  spec losing = losing_hours(known, gauge, hours.first, hours.last + 1)
  claim if delivery_at(known, gauge, hours) returns delivery
      and delivery.hidden_loss is some(loss) {
    loss.hours.are(losing)
      and loss.sum.missing().covers(losing.sum(at => lost_in_stretch(known, flow, station, at)))
      and (if losing.has(hour) { lost > 0 })
  }

  spec tolerance = total_above(known, :tolerance, station, hour) + logged_tolerance(gauge, hour)
  spec counted = balanced_hours(known, gauge, hours.first, hours.last + 1)
  claim if delivery_at(known, gauge, hours) returns delivery
      and counted.has(hour)
      and lost > 2 * tolerance {
    delivery.whole.verdict() is :loss
      or (delivery.hidden_loss is some(loss) and loss.hours.are(losing) and losing.has(hour))
  }

  expected_sums_are_true(known, flow, station, losing)
  measured_sums_are_true(flow, gauge, losing)
  if counted.has(hour) { the_expected_range_is_true(known, flow, station, hour) }
}

// What a gauge with no reading is told to expect is what came, plus what went missing on the way.
pub proof fn unmeasured_hours_tell_the_truth(
  known: Upstream,
  flow: fn(Int, Int) -> Int,
  gauge: Gauge,
  hours: Window,
) {
  require are_meters_honest(known, flow)

  spec counted = unmeasured_hours(known, gauge, hours.first, hours.last + 1)
  claim if unmeasured_at(known, gauge, hours) is some(part) {
    arrived = counted.sum(hour => flow(gauge.station.id, hour))
    lost = counted.sum(hour => lost_in_stretch(known, flow, gauge.station, hour))
    part.hours.are(counted) and part.expected.covers(arrived + lost)
  }

  expected_sums_are_true(known, flow, gauge.station, counted)
}

// An hour is counted at most once: in the row, as unmeasured or as still on its way.
pub proof fn no_hour_counts_twice(
  river: River,
  known: Upstream,
  gauge: Gauge,
  liters: Size,
  arrival: Window,
  hour: Int,
) {
  claim if river.within_run(arrival) is some(hours) {
    in_row = balanced_hours(known, gauge, hours.first, hours.last + 1).count(at => at == hour)
    unmeasured = unmeasured_hours(known, gauge, hours.first, hours.last + 1).count(at => at == hour)
    is_late = on_its_way(river, liters, arrival) is some(late) and late.hours.has(hour)
    in_row + unmeasured <= if is_late { 0 } else { 1 }
  }
}

proof fn expected_sums_are_true(
  known: Upstream,
  flow: fn(Int, Int) -> Int,
  station: Station,
  hours: [Int],
) {
  require are_meters_honest(known, flow)
  require every hour in hours { is_traced(known, station, hour) }

  spec arrived = hours.sum(hour => flow(station.id, hour))
  spec lost = hours.sum(hour => lost_in_stretch(known, flow, station, hour))
  spec expected = hours.sum(hour => total_above(known, :inflow, station, hour))
    - hours.sum(hour => total_above(known, :withdrawn, station, hour))
  claim (expected - arrived - lost).abs()
    <= hours.sum(hour => total_above(known, :tolerance, station, hour))

  if hours.last() is some(last) {
    expected_sums_are_true(known, flow, station, hours[..hours.size - 1])
    the_expected_range_is_true(known, flow, station, last)
  }
}

proof fn measured_sums_are_true(flow: fn(Int, Int) -> Int, gauge: Gauge, hours: [Int]) {
  require every hour in hours {
    logged(gauge, hour) is some(reading) and reading.covers(flow(gauge.station.id, hour))
  }

  spec arrived = hours.sum(hour => flow(gauge.station.id, hour))
  spec measured = hours.sum(hour => logged_liters(gauge, hour))
  claim (measured - arrived).abs() <= hours.sum(hour => logged_tolerance(gauge, hour))

  if hours.size > 0 { measured_sums_are_true(flow, gauge, hours[..hours.size - 1]) }
}

// Each stop's stretch reaches back to the dam, in the very hour that the water left it. So nothing
// that's lost on the way is left out.
pub proof fn deliveries_start_at_the_dam(
  river: River,
  gauges: [Gauge],
  dam: Size,
  at: Size,
  hour: Int,
) {
  require river.never_forks() and gauges.size == river.sites.size
  require every id, gauge in gauges { gauge.station.id == id and river.has_station(gauge.station) }

  spec route = route_from(river, dam)
  spec known = without_readings_on(route, gauges)
  claim if route.get(at) is some(stop) {
    passages(known, gauges[stop.gauge].station, hour)
      .has(Passage { gauge: dam, hour: hour - stop.travel })
  }

  if at < route.size { the_dam_is_met(river, known, dam, route, at, hour) }
}

// By induction on the stops.
proof fn the_dam_is_met(
  river: River,
  known: Upstream,
  dam: Size,
  route: [Stop],
  at: Size,
  hour: Int,
) {
  require follows_the_water(river, dam, route) and at < route.size
  require every stop in route {
    known.stations.get(stop.gauge) is some(each)
      and river.has_station(each)
      and not known.logbooks.has(stop.gauge)
  }

  decreases at

  spec stop = route[at]
  spec station = known.stations[stop.gauge]
  claim passages(known, station, hour).has(Passage { gauge: dam, hour: hour - stop.travel })

  spec above = reached(dam, route, at)
  if at > 0 {
    the_dam_is_met(river, known, dam, route, at - 1, hour - stop.travel + above.travel)
  }

  prove every branch in 0..station.inflows.size {
    every each in passages_at(
      known,
      station.inflows[branch].from,
      hour - station.inflows[branch].travel,
    ) {
      passages(known, station, hour).has(each)
    }
  } by {
    branch_is_met(known, station, hour, station.inflows.size, branch)
  }
}

proof fn branch_is_met(known: Upstream, station: Station, hour: Int, count: Int, branch: Int) {
  require 0 <= branch < count <= station.inflows.size
  decreases count

  spec inflow = station.inflows[branch]
  claim every each in passages_at(known, inflow.from, hour - inflow.travel) {
    passages_with(known, station, hour, count).has(each)
  }

  if branch < count - 1 { branch_is_met(known, station, hour, count - 1, branch) }
}
