import ./hours { Window }
import ./schedule { Rate, Schedule }
import ./station { Inflow }

// The dam and the creek join at the mill, which is above the weir.
const dam = 0
const creek = 1
const mill = 2

fn in_hour(hour: Hour, liters: Size) -> Rate {
  Rate { liters, hours: Window { first: hour, last: hour } }
}

fn mill_station() -> Station {
  Station {
    id: mill,
    tolerance: 3,
    inflows: [Inflow { from: dam, travel: 2 }, Inflow { from: creek, travel: 1 }],
    withdrawals: Schedule.of([in_hour(2, 40), in_hour(3, 7)], 5),
  }
}

fn weir_station() -> Station {
  Station {
    id: 3,
    tolerance: 4,
    inflows: [Inflow { from: mill, travel: 1 }],
    withdrawals: Schedule.of([in_hour(2, 9), in_hour(3, 500)], 5),
  }
}

fn Upstream.hear(edit self, gauge: GaugeId, tolerance: Size, readings: List<Size?>) {
  entries = readings.map(reading => reading.map(liters => Volume { liters, tolerance }))
  @add_excerpt(gauge, Excerpt { first: 0, entries })
}

fn with_headwaters() -> Upstream {
  var known = Upstream {}
  known.add_station(mill_station())
  known.add_station(Station {
    id: creek,
    tolerance: 2,
    inflows: [],
    withdrawals: Schedule.of([], 5),
  })

  known.hear(dam, 1, [1000, 2000, 3000])
  known.hear(creek, 2, [100, 200, none])
  known
}

test "each tributary is shifted by its own travel time" {
  expect with_headwaters().arriving(mill_station(), 2) == Account {
    inflow: Volume { liters: 1200, tolerance: 3 },
    withdrawn: 40,
    sources: [dam, creek],
  }
}

test "a silent gauge is bridged with its withdrawals, until its reading comes" {
  var known = with_headwaters()
  expect known.arriving(weir_station(), 3) == Account {
    inflow: Volume { liters: 1200, tolerance: 3 },
    withdrawn: 540,
    sources: [dam, creek],
    bridged: [mill],
  }

  known.hear(mill, 3, [none, none, 1150])
  expect known.arriving(weir_station(), 3)
    == Account { inflow: Volume { liters: 1150, tolerance: 3 }, withdrawn: 500, sources: [mill] }
}

test "a silent headwater isn't taken for a dry one" {
  expect with_headwaters().arriving(mill_station(), 3) is none
  expect with_headwaters().arriving(weir_station(), 4) is none
}

test "there's no account of water that set out before hour 0" {
  expect with_headwaters().arriving(weir_station(), 2) is none
}

test "a gauge that was never described can't be bridged" {
  var known = Upstream {}
  known.hear(dam, 1, [1000])
  known.hear(creek, 2, [100, 200])
  expect known.arriving(weir_station(), 3) is none
}
