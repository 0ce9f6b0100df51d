// What a balance has to contain, in terms that only the proofs use.
import ./balance { Volume }
import ./station { Station }
import ./upstream { Upstream }

// The reading that has been heard from a gauge for an hour, if any.
pub spec fn heard(known: Upstream, gauge: Size, hour: Int) -> Volume? {
  logbook = known.logbooks.get(gauge) else return none
  logbook.readings.get(hour)
}

// Whether every branch above a station leads, through described stations, to a reading.
pub spec fn is_traced(known: Upstream, station: Station, hour: Int) -> Bool {
  decreases (station.id, 0)
  claim if result { hour >= 0 }

  station.inflows.size > 0
    and every inflow in station.inflows { is_traced_at(known, inflow.from, hour - inflow.travel) }
}

pub spec fn is_traced_at(known: Upstream, gauge: Size, hour: Int) -> Bool {
  decreases (gauge, 1)
  claim if result { hour >= 0 }

  if heard(known, gauge, hour) is not none { return true }
  known.stations.get(gauge) is some(silent) and is_traced(known, silent, hour)
}

pub type Column = inflow | tolerance | withdrawn

// A column's total over the whole stretch above a station.
pub spec fn total_above(known: Upstream, column: Column, station: Station, hour: Int) -> Int {
  total_with(known, column, station, hour, station.inflows.size)
}

// The same, with only the first `count` tributaries. Each withdrawal and each tributary is one
// term, and a tributary's hour is earlier by its travel time.
pub spec fn total_with(
  known: Upstream,
  column: Column,
  station: Station,
  hour: Int,
  count: Int,
) -> Int {
  decreases (station.id, 0, max(count, 0))

  if not 0 < count <= station.inflows.size {
    return if column is :withdrawn { station.withdrawn_in(hour) } else { 0 }
  }

  last = station.inflows[count - 1]
  total_with(known, column, station, hour, count - 1)
    + total_at(known, column, last.from, hour - last.travel)
}

// A gauge with a reading ends the stretch. A silent one stands for the whole stretch above it.
pub spec fn total_at(known: Upstream, column: Column, gauge: Size, hour: Int) -> Int {
  decreases (gauge, 1, 0)

  if heard(known, gauge, hour) is some(reading) {
    return match column {
      :inflow => reading.liters
      :tolerance => reading.tolerance
      :withdrawn => 0
    }
  }

  silent = known.stations.get(gauge) else return 0
  total_with(known, column, silent, hour, silent.inflows.size)
}

// A gauge above the bottom of a stretch, and the hour in which the stretch's water passed it.
pub spec data Passage { gauge: Size, hour: Int }

// Every gauge that's met on the way up from a station, as far as the first reading on each branch.
pub spec fn passages(known: Upstream, station: Station, hour: Int) -> [Passage] {
  passages_with(known, station, hour, station.inflows.size)
}

// The same, with only the first `count` tributaries.
pub spec fn passages_with(known: Upstream, station: Station, hour: Int, count: Int) -> [Passage] {
  decreases (station.id, 0, max(count, 0))

  if not 0 < count <= station.inflows.size { return [] }
  last = station.inflows[count - 1]
  passages_with(known, station, hour, count - 1) + passages_at(known, last.from, hour - last.travel)
}

pub spec fn passages_at(known: Upstream, gauge: Size, hour: Int) -> [Passage] {
  decreases (gauge, 1, 0)

  here = Passage { gauge, hour }
  if heard(known, gauge, hour) is not none { return [here] }
  silent = known.stations.get(gauge) else return [here]
  passages_with(known, silent, hour, silent.inflows.size) + [here]
}

// The gauges that were heard from for the hour in which the water passed them.
pub spec fn sources_among(known: Upstream, met: [Passage]) -> [Size] {
  met.filter(each => heard(known, each.gauge, each.hour) is not none).map(each => each.gauge)
}

pub spec fn silent_among(known: Upstream, met: [Passage]) -> [Size] {
  met.filter(each => heard(known, each.gauge, each.hour) is none).map(each => each.gauge)
}
