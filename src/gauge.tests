import random
import ./balance { Balance }
import ./finding { Stretch }
import ./hours { Window, all_hours }
import ./made_up { finished, made_up_faults, made_up_river, made_up_scenario }
import ./network { Faults }
import ./river_file
import ./schedule { Schedule }
import ./simulation { Scenario, Simulation }
import ./station { Inflow }

// It has two hours' patience, and nothing is withdrawn above it.
fn new_gauge(id: GaugeId, tolerance: Size, inflows: [Inflow]) -> Gauge {
  Gauge(Station { id, tolerance, inflows, withdrawals: Schedule.of([], 0) }, 2)
}

// Three gauges in a line, an hour apart.
const dam = 0
const mill = 1
const weir = 2

type Line { gauges: List<Gauge>, now: Hour = -1, at_weir: List<Posting> = [] }

fn Line.new() -> Line {
  Line {
    gauges: List.filled_by(3, id => {
      inflows: List<Inflow> = if id == dam { [] } else { [Inflow { from: id - 1, travel: 1 }] }
      new_gauge(id, 5, inflows)
    }),
  }
}

// Plays an hour in which messages arrive at once, and twice, unless their link is cut. It
// leaves what the weir posted in that hour in `at_weir`.
fn Line.play(edit self, readings: [Liters?; 3], cut: [(GaugeId, GaugeId)] = []) {
  @now += 1
  for id, reading in readings { @gauges[id].measure(reading) }
  for id in 0..3 {
    for request in @gauges[id].requests(@now) {
      if cut.has((request.to, request.from)) { continue }
      reply = @gauges[request.to].receive(request) else continue
      for _ in 0..2 { expect @gauges[id].receive(reply) is none }
    }
  }

  @at_weir = @gauges[weir].post(@now)
}

fn Line.heard(self, by: GaugeId, from: GaugeId) -> Hour { @gauges[by].upstream.next_hour(from) }

const steady: [Liters?; 3] = [100, 100, 100]

test "a gauge learns the river above it, but only gets its neighbor's readings" {
  var line = Line()
  expect line.gauges[weir].upstream.stations.is_empty()

  for _ in 0..6 { line.play(steady) }
  expect line.gauges[weir].upstream.stations.keys() == [mill, dam]
  expect line.heard(weir, mill) == 6 and line.heard(weir, dam) == 0
  expect line.gauges[weir].requests(20).is_empty()
}

test "a gauge asks past its neighbor only when its patience has run out" {
  var line = Line()
  line.play(steady)

  // The mill's hour 1 is due at the weir in hour 2, and overdue in hour 4.
  for _ in 1..4 { line.play(steady, [(mill, weir)]) }
  expect line.heard(weir, dam) == 0
  line.play(steady, [(mill, weir)])
  expect line.heard(weir, dam) == 5 and line.heard(weir, mill) == 1

  line.play(steady)
  expect line.heard(weir, mill) == 6
}

test "a gauge with a dead meter passes on the ranges from above it" {
  var line = Line()
  for _ in 0..3 { line.play([100, none, 100], [(dam, weir)]) }
  expect line.gauges[weir].upstream.logbooks[dam].readings[0]
    == Volume { liters: 100, tolerance: 5 }
}

// The weir's posting for an hour in which `inflow` liters passed `source`, and it measured 100.
fn posted(hour: Hour, source: GaugeId, inflow: Liters, is_revision: Bool = false) -> Posting {
  stretch = Stretch { sources: [source], bridged: if source == dam { [mill] } else { [] } }
  balance = Balance {
    inflow: Volume { liters: inflow, tolerance: 5 },
    withdrawn: 0,
    measured: Volume { liters: 100, tolerance: 5 },
  }

  Posting { gauge: weir, hour, finding: :balance(stretch, balance), is_revision }
}

test "a loss belongs to the whole stretch until a late reading places it" {
  var line = Line()
  leaking: [Liters?; 3] = [150, 100, 100]  // The water is lost above the mill.
  line.play(leaking)
  expect line.at_weir == []
  line.play(leaking)
  expect line.at_weir == [posted(1, mill, 100)]
  line.play(leaking, [(mill, weir)])
  expect line.at_weir == [posted(2, mill, 100)]

  for _ in 3..5 {
    line.play(leaking, [(mill, weir)])
    expect line.at_weir == []
  }

  line.play(leaking, [(mill, weir)])
  expect line.at_weir == [posted(3, dam, 150)]

  line.play(leaking)
  expect line.at_weir == [
    posted(3, mill, 100, true),
    posted(4, mill, 100),
    posted(5, mill, 100),
    posted(6, mill, 100),
  ]
}

test "an hour with no balance is revised when the silent gauge is at last described" {
  var line = Line()
  for _ in 0..5 { line.play([150, none, 100], [(mill, weir)]) }
  expect line.at_weir
    == [Posting { gauge: weir, hour: 2, finding: :untraced([mill]), is_revision: false }]

  for _ in 0..2 { line.play([150, none, 100]) }
  expect line.at_weir == [posted(2, dam, 150, true), posted(3, dam, 150, true), posted(4, dam, 150)]
}

test "a gauge with no reading says so at once, and balances nothing" {
  var line = Line()
  for _ in 0..2 { line.play([100, 100, none]) }
  expect line.at_weir
    == [Posting { gauge: weir, hour: 1, finding: :no_reading, is_revision: false }]
}

test "each gauge above a silent one gets its own time to answer" {
  var gauge = new_gauge(3, 0, [Inflow { from: weir, travel: 0 }])
  for above in reverse Line().gauges {
    gauge.learn(Reply { stations: [above.station], readings: [] })
  }

  for _ in 0..20 { gauge.measure(100) }
  gauge.upstream.add_excerpt(2, Excerpt { first: 0, entries: List.filled(10, Volume.zero()) })

  // The neighbor's hour 10 is overdue in hour 12. Nobody answers.
  asked = List.filled_by(16, now => gauge.requests(now).map(request => request.to).sorted())
  expect asked[11..] == [[2], [1, 2], [1, 2], [0, 1, 2], [0, 1, 2]]
}

test "a gauge stops asking past a gap once it has the reading that bridges it" {
  var line = Line()
  for hour in 0..8 {
    line.play(if hour == 3 { [100, none, 100] } else { steady })
  }

  // The mill's gap is in hour 3, so the dam's first three hours are enough.
  var gauge = Gauge(line.gauges[weir].station, 2)
  for _ in 0..8 { gauge.measure(100) }
  gauge.learn(Reply { stations: [mill, dam].map(id => line.gauges[id].station), readings: [] })
  gauge.upstream.add_excerpt(
    mill,
    line.gauges[mill].logbook.excerpt(0) else panic("it has readings"),
  )
  expect gauge.requests(7).map(request => request.to).has(dam)
  gauge.upstream.add_excerpt(dam, Excerpt { first: 0, entries: List.filled(3, Volume.zero()) })
  expect gauge.requests(7).is_empty()
}

// A gauge in between wouldn't have such an hour to pass on, and the later ones would never come.
test "a gauge doesn't ask past a gap that a nearer gauge's reading covers" {
  var gauge = new_gauge(3, 0, [Inflow { from: weir, travel: 0 }])
  for _ in 0..8 { gauge.measure(100) }

  // The water of the mill's first gap was measured at the weir, and that of its second wasn't.
  line = Line()
  for (id, gaps) in [(weir, Set.of([6])), (mill, Set.of([2, 5]))] {
    entries: List<Volume?> = List.filled_by(8, hour => {
      if gaps.has(hour) { none } else { some(Volume.zero()) }
    })

    readings: List<(GaugeId, Excerpt)> = [(id, Excerpt { first: 0, entries })]
    gauge.learn(Reply { stations: [line.gauges[id].station], readings })
  }

  for message in gauge.requests(8) {
    expect message.body is :request(request)
      and request.readings == [Want { gauge: dam, first: 4, last: 4 }]
  }

  expect gauge.requests(8).map(message => message.to) == [dam, mill, weir]
}

test "an excerpt is left until a nearer reading covers each hour that it skips" {
  line = Line()
  var gauge = copy line.gauges[weir]
  late = (dam, Excerpt { first: 1, entries: [Volume.zero()] })
  gauge.learn(Reply { stations: [line.gauges[mill].station], readings: [late] })
  expect gauge.upstream.next_hour(dam) == 0

  nearer = (mill, Excerpt { first: 0, entries: [none, Volume.zero(), none] })
  gauge.learn(Reply { stations: [], readings: [nearer, late] })
  expect gauge.upstream.reading(dam, 1) == Volume.zero()
}

// The proofs start from what a gauge holds, so this is what ties them to the river.
test "a gauge only ever holds true copies of the descriptions and logbooks above it" (seed: Int) {
  var run = Simulation(made_up_scenario(seed), seed)
  while run.step() is not none {
    for gauge in run.gauges {
      for id, station in gauge.upstream.stations {
        expect id < gauge.station.id and station == run.gauges[id].station
      }

      for id, copied in gauge.upstream.logbooks {
        expect id < gauge.station.id
        for hour in 0..copied.next_hour {
          if copied.entry(hour) is some(entry) {
            expect entry == run.gauges[id].logbook.entries[hour]
          }
        }
      }
    }
  }
}

// Goes up from a station as a balance does, as far as the first reading on each branch.
fn expect_nothing_skipped(known: Upstream, station: Station, hour: Hour) {
  for inflow in station.inflows {
    passed = hour - inflow.travel
    entry = known.logbooks.get(inflow.from)?.entry(passed)
    if 0 <= passed < known.next_hour(inflow.from) { expect entry is not none }
    if entry is some(some(_)) { continue }
    if known.stations.get(inflow.from) is some(above) {
      expect_nothing_skipped(known, above, passed)
    }
  }
}

test "a copy never skips an hour that a balance could use" (seed: Int) {
  var run = Simulation(made_up_scenario(seed), seed)
  while run.step() is not none {
    for gauge in run.gauges {
      for hour in 0..=run.now { expect_nothing_skipped(gauge.upstream, gauge.station, hour) }
    }
  }
}

test "a late reading revises its balances in the hour that it arrives" (seed: Int) {
  scenario = made_up_scenario(seed)
  var run = Simulation(scenario, seed)
  while run.step() is not none {
    for gauge in run.gauges {
      if gauge.station.inflows.is_empty() { continue }
      for hour in gauge.station.first_balanced_hour()..gauge.logbook.entries.size {
        fresh = find(gauge.upstream, gauge.station, hour, gauge.logbook.entries[hour])
        is_final = fresh is :no_reading or (fresh is :balance(stretch, _) and stretch.bridged == [])
        is_due = is_final or run.now >= hour + scenario.patience
        expect gauge.ledger.get(hour) == if is_due { fresh } else { none }
      }
    }
  }
}

test "a gauge whose radio never works learns nothing, and balances nothing" (seed: Int, pick: u8) {
  var scenario = made_up_scenario(seed)
  id = Int(pick) % scenario.river.sites.size
  scenario.faults.outages.push((:radio(id), all_hours))
  run = finished(scenario, seed)

  deaf = run.gauges[id]
  expect deaf.upstream.stations.is_empty() and deaf.upstream.logbooks.is_empty()
  expect deaf.ledger.all((_, finding) => finding is not :balance(_, _))
  expect run.gauges.all(gauge => {
    not gauge.upstream.stations.has(id) and not gauge.upstream.logbooks.has(id)
  })
}

// Without its description, a gauge can't be bridged once it has fallen silent.
test "a gauge soon has the description of every gauge that it knows of and can reach" (seed: Int) {
  var rng = random.new(seed)
  river = made_up_river(edit rng)
  var cuts = Set<(GaugeId, GaugeId)>()
  for below in 0..river.sites.size {
    for above in 0..below {
      if rng.below(3) == 0 { cuts.add((above, below)) }
    }
  }

  var faults = Faults {}
  for (above, below) in cuts { faults.outages.push((:link(above, below), all_hours)) }

  // A description takes an hour, and no river has more than seven gauges above another.
  var run = Simulation(Scenario { river, faults }, seed)
  for _ in 0..7 { _ = run.step() }
  for id, gauge in run.gauges {
    for station in [gauge.station] + gauge.upstream.stations.values() {
      for inflow in station.inflows {
        expect gauge.upstream.stations.has(inflow.from) or cuts.has((inflow.from, id))
      }
    }
  }
}

test "an hour's outage costs a copy of a few hours, and not of the whole run" {
  scenario = river_file.parse("""
    hours 500
    gauge Dam tolerance 0
    gauge Mill tolerance 0 from Dam 1
    gauge Weir tolerance 0 from Mill 1
    meter-off Mill hours 10
    meter-off Mill hours 490
    """)

  gauge = finished(scenario, 1).gauges[weir]
  expect gauge.ledger.count((_, found) => found is :balance(_, _)) == 499
  expect gauge.upstream.logbooks[dam].readings.size <= 6
}

fn later(hours: Window) -> Window { Window { first: hours.first + 100, last: hours.last + 100 } }

// If it did, memory would grow with the run's length times the square of the river's.
test "a gauge copies nothing from beyond its neighbors for hours when all was well" (seed: Int) {
  var rng = random.new(seed)
  var river = made_up_river(edit rng)
  river.hours += 100
  for edit site in river.sites { site.meter_off = site.meter_off.map(later) }

  // The network fails on the first day, and again from hour 100, when the meters do too.
  var outages = made_up_faults(river.sites.size, edit rng).outages
  for (outage, hours) in made_up_faults(river.sites.size, edit rng).outages {
    outages.push((outage, later(hours)))
  }

  for gauge in finished(Scenario { river, faults: Faults { outages } }, seed).gauges {
    for id, copied in gauge.upstream.logbooks {
      is_neighbor = gauge.station.inflows.any(inflow => inflow.from == id)
      for hour in 30..70 { expect (copied.entry(hour) is not none) == is_neighbor }
    }
  }
}

test "on a good network, a gauge copies from beyond its neighbors only what it bridges with" (
  seed: Int,
) {
  var rng = random.new(seed)
  var river = made_up_river(edit rng)
  river.hours += 100
  for edit site in river.sites { site.meter_off = site.meter_off.map(later) }

  for gauge in finished(Scenario { river }, seed).gauges {
    for below, station in gauge.upstream.stations {
      for inflow in station.inflows {
        copied = gauge.upstream.logbooks.get(inflow.from) else continue
        for hour in 0..copied.next_hour {
          if copied.entry(hour) is none { continue }
          expect gauge.upstream.logbooks[below].gaps.has(hour + inflow.travel)
        }
      }
    }
  }
}

// A line of 25 gauges, whose meters are all off for most of the run but for the first.
fn row_of_failed_meters(seed: Int) -> Scenario {
  var rng = random.new(seed)
  var file = "hours 60\npatience {rng.below(4)}\ndrop {rng.below(15)}%\ndelay {rng.below(2)}\n"
  file += "gauge G0 tolerance 0\n"
  for id in 1..25 {
    file += "gauge G{id} tolerance 0 from G{id - 1} {rng.below(2)}\n"
    file += "meter-off G{id} hours {rng.below(10)}-{rng.between(40, 60)}\n"
  }

  river_file.parse(file)
}

fn expect_few_copies_of_each_want(scenario: Scenario, seed: Int) {
  var run = Simulation(scenario, seed), sent = 0, different = 0
  while run.step() is not none {
    var mouth = copy run.gauges[24], wants = List<Want>()
    for message in mouth.requests(run.now + 1) {
      if message.body is :request(request) { wants.extend(request.readings) }
    }

    sent += wants.size
    different += Set.of(wants).size
  }

  expect 0 < sent <= 5 * different
}

// If it didn't, an hour's work would grow with the cube of the river's length.
test "a gauge puts each want to only a few others, however many meters are off" (seed: Int) {
  expect_few_copies_of_each_want(row_of_failed_meters(seed), seed)
}

// The test above found this seed. It draws no patience, and messages that may take an hour. Without
// `min_hours_to_answer`, a late reply makes every relay seem dead, and each want goes to them all.
test "a gauge with no patience puts each want to only a few others, on a slow network" {
  seed = 255
  scenario = row_of_failed_meters(seed)
  expect scenario.patience == 0 and scenario.faults.max_delay == 1
  expect_few_copies_of_each_want(scenario, seed)
}
