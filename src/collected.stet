// The gauges' own logbooks, as they're collected after the run. The radios play no part in them.
import ./balance { Volume }
import ./gauge { Gauge }
import ./route { Stop }
import ./stretch_rules { heard }
import ./upstream { Upstream }

// What a gauge's own meter showed in an hour, if anything.
pub spec fn logged(gauge: Gauge, hour: Int) -> Volume? {
  if 0 <= hour < gauge.logbook.entries.size { gauge.logbook.entries[hour] } else { none }
}

pub spec fn logged_liters(gauge: Gauge, hour: Int) -> Int { logged(gauge, hour)?.liters else 0 }

pub spec fn logged_tolerance(gauge: Gauge, hour: Int) -> Int {
  logged(gauge, hour)?.tolerance else 0
}

// Every gauge's description, and all its readings.
pub fn every_logbook(gauges: [Gauge]) -> Upstream { without_readings_on([], gauges) }

// The same, but for the readings of the gauges on a route, so that a balance bridges them all.
pub fn without_readings_on(route: [Stop], gauges: [Gauge]) -> Upstream {
  claim every stop in route { not result.logbooks.has(stop.gauge) }
  claim every id: Size, hour: Int {
    heard(result, id, hour)
      == if id < gauges.size and not route.any(stop => stop.gauge == id) {
        logged(gauges[id], hour)
      } else {
        none
      }
  }

  claim if every id, gauge in gauges { gauge.station.id == id } {
    every id: Size { result.stations.get(id) == gauges.get(id)?.station }
  }

  on_route = Set.of(route.map(stop => stop.gauge))
  var known = Upstream()
  for id, gauge in gauges {
    invariant every other: Size {
      if known.logbooks.has(other) { other < id and not on_route.has(other) }
    }

    invariant every other: Size, hour: Int {
      heard(known, other, hour)
        == if other < id and not on_route.has(other) { logged(gauges[other], hour) } else { none }
    }

    invariant if every at, each in gauges { each.station.id == at } {
      every other: Size {
        known.stations.get(other) == gauges[..id].get(other)?.station
      }
    }

    known.add_station(gauge.station)
    if on_route.has(id) { continue }
    if gauge.logbook.excerpt(0) is some(readings) { known.add_excerpt(id, readings) }
  }

  known
}
