// The way that a release takes, from its dam to the river's mouth.
import ./hours { Hour }
import ./river { River }
import ./station { GaugeId }

// A gauge below a release, and the whole travel time to it.
pub data Stop { gauge: GaugeId, travel: Hour }

// Where the water is once it has passed the first `count` stops.
pub spec fn reached(dam: GaugeId, route: [Stop], count: Int) -> Stop {
  if 0 < count <= route.size { route[count - 1] } else { Stop { gauge: dam, travel: 0 } }
}

spec fn is_next(river: River, from: Stop, to: Stop) -> Bool {
  to.gauge < river.sites.size and any inflow in river.sites[to.gauge].inflows {
    inflow.from == from.gauge and to.travel == from.travel + inflow.travel
  }
}

// Each stop is the next gauge down, by whichever of its tributaries, and the travel times add up.
pub spec fn follows_the_water(river: River, dam: GaugeId, route: [Stop]) -> Bool {
  every at, stop in route { is_next(river, reached(dam, route, at), stop) }
}

// Ids rise downstream, so one pass meets the stops in order.
pub fn route_from(river: River, dam: GaugeId) -> List<Stop> {
  claim follows_the_water(river, dam, result)

  // It doesn't end while there's a gauge further down.
  claim if river.never_forks() {
    every site in river.sites { not site.is_fed_by(reached(dam, result, result.size).gauge) }
  }

  var route = List<Stop>(), last = Stop { gauge: dam, travel: 0 }
  for gauge, site in river.sites {
    invariant last == reached(dam, route, route.size) and follows_the_water(river, dam, route)

    // None of the gauges that were passed over is below the last stop.
    invariant if river.never_forks() {
      every above in river.sites[..gauge] { not above.is_fed_by(last.gauge) }
    }

    inflow = site.inflows.first_where(each => each.from == last.gauge) else continue
    last = Stop { gauge, travel: last.travel + inflow.travel }
    route.push(last)
  }

  route
}
