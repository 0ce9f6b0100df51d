import ./hours { all_hours }
import ./made_up { made_up_scenario }
import ./station { Inflow }

fn during(first: Hour, last: Hour, liters: Size) -> List<Rate> {
  [Rate { liters, hours: Window { first, last } }]
}

fn headwater(liters: Size) -> Site {
  Site { name: "head", tolerance: 2, inflows: [], flows: [Rate { liters, hours: all_hours }] }
}

fn confluence(leak: Size) -> River {
  dam = Site { ..headwater(100), releases: during(1, 1, 500) }
  mill = Site {
    name: "mill",
    tolerance: 0,
    inflows: [Inflow { from: 0, travel: 2 }, Inflow { from: 1, travel: 0 }],
    withdrawals: during(1, 1, 7),
    leaks: during(4, 9, leak),
  }

  River { hours: 5, sites: [dam, headwater(10), mill] }
}

test "a release arrives after its travel time, and withdrawals and leaks come off" {
  mill = confluence(110).true_flows()[2]
  expect mill == Hydrograph { before: 110, hourly: [110, 103, 110, 610, 0] }
}

expect confluence(111).true_flows() fails RunsDry { gauge: 2, hour: 4 }

test "a meter uses the whole of its tolerance, but never reads below zero" {
  var noise = random.new(1)
  site = Site { ..headwater(0), meter_off: [Window { first: 3, last: 3 }] }
  shown = List.filled_by(100, _ => site.meter().reading(0, 1, edit noise) else panic("it's on"))
  expect Set.of(shown).into_list().sorted() == [0, 1, 2, 3]
  expect site.meter().reading(3, 1, edit noise) is none
}

// Follows every drop back to where it entered the river.
fn passing(river: River, gauge: GaugeId, hour: Hour) -> Int {
  site = river.sites[gauge]
  var liters = 0
  for inflow in site.inflows { liters += passing(river, inflow.from, hour - inflow.travel) }
  for (rates, sign) in [(site.flows + site.releases, 1), (site.withdrawals + site.leaks, -1)] {
    for rate in rates {
      is_on = if hour < 0 {
        rate.hours == all_hours
      } else {
        rate.hours.first <= hour <= rate.hours.last
      }

      if is_on { liters += sign * rate.liters }
    }
  }

  liters
}

test "every flow, release, withdrawal and leak is in the true flows, once" (seed: Int) {
  river = made_up_scenario(seed).river
  for gauge, flow in river.true_flows() {
    for hour in -3..Int(river.hours) { expect flow.at(hour) == passing(river, gauge, hour) }
  }
}
