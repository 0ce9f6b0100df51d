// Runs whole rivers, and compares what the gauges find with the model.
import ./finding { Finding }
import ./hours { Window, all_hours }
import ./made_up { finished, made_up_faults, made_up_river, made_up_scenario, run_hours }
import ./model { Model, Tally }
import ./network { Percent }
import ./river_file
import ./station { GaugeId }

fn Simulation.model(self) -> Model { Model { river: @river, gauges: @gauges } }

fn Simulation.expect_match(self, gauge: GaugeId, hour: Hour, finding: Finding, model: Tally?) {
  expect (finding is :no_reading) == @model().is_meter_off(gauge, hour)
  match finding {
    :no_reading => {}
    :untraced(_) => expect model is none
    :balance(stretch, balance) => {
      tally = model else panic("a balance was posted where there can be none")
      expect stretch.sources.sorted() == tally.sources and stretch.bridged.sorted() == tally.bridged
      expect balance.inflow.liters == tally.inflow and balance.withdrawn == tally.withdrawn
      expect balance.measured == @gauges[gauge].logbook.entries[hour]

      // What really leaked from the whole stretch is within the range that was posted.
      missing = balance.missing()
      expect missing.tolerance == tally.tolerance + @river.sites[gauge].tolerance
      expect (missing.liters - tally.leaked).abs() <= missing.tolerance
      if tally.leaked == 0 { expect balance.verdict() == :balanced }
      if tally.leaked > 2 * missing.tolerance { expect balance.verdict() == :loss }
      if -tally.leaked > 2 * missing.tolerance { expect balance.verdict() == :gain }
    }
  }
}

// Expects every hour of the gauge's ledger to be as good as the readings that it could get allow.
fn Simulation.expect_ledger(self, gauge: GaugeId, is_silent: fn(GaugeId, Hour) -> Bool) {
  inflows = @river.sites[gauge].inflows
  for hour in 0..run_hours {
    posted = @gauges[gauge].ledger.get(hour)
    expect (posted is none) == (inflows.is_empty() or inflows.any(each => each.travel > hour))
    finding = posted else continue
    @expect_match(gauge, hour, finding, @model().tally(gauge, hour, is_silent))
  }
}

test "every posting is right for the stretch that it names, whatever the network does" (
  seed: Int,
  drop: Percent,
) {
  var rng = random.new(seed)
  river = made_up_river(edit rng)
  faults = Faults { ..made_up_faults(river.sites.size, edit rng), drop }
  var run = Simulation(Scenario { river, faults, patience: u32(rng.below(4)) }, seed)
  var latest = Map<(GaugeId, Hour), Finding>()
  while run.step() is some(postings) {
    for posting in postings {
      earlier = latest.put((posting.gauge, posting.hour), posting.finding)
      expect posting.is_revision == (earlier is not none) and earlier != posting.finding

      :balance(stretch, _) = posting.finding else continue
      model = run.model().tally(posting.gauge, posting.hour, (id, _) => stretch.bridged.has(id))
      run.expect_match(posting.gauge, posting.hour, posting.finding, model)
    }
  }

  expect latest.size == run.gauges.sum(gauge => gauge.ledger.size)
  expect latest.all(((gauge, hour), finding) => run.gauges[gauge].ledger.get(hour) == finding)
}

test "once the network recovers, the ledgers are those of a perfect network" (seed: Int) {
  var rng = random.new(seed)
  river = made_up_river(edit rng)
  faults = made_up_faults(river.sites.size, edit rng)
  run = finished(Scenario { river, faults, patience: u32(rng.below(4)), linger: 150 }, seed)
  perfect = finished(Scenario { river }, seed)
  for id, gauge in run.gauges {
    expect gauge.ledger == perfect.gauges[id].ledger
    run.expect_ledger(id, (above, hour) => run.model().is_meter_off(above, hour))
  }
}

test "a gauge gets what it needs through its neighbors, whichever other links are cut" (seed: Int) {
  var rng = random.new(seed)
  var river = made_up_river(edit rng)

  // Meters fail so often that many hours have to be bridged a long way.
  for edit site in river.sites {
    if site.inflows.is_empty() { continue }
    for hour in 0..run_hours {
      if rng.below(2) == 0 { site.meter_off.push(Window { first: hour, last: hour }) }
    }
  }

  var faults = made_up_faults(river.sites.size, edit rng)
  for below, site in river.sites {
    for above in 0..below {
      if site.inflows.any(inflow => inflow.from == above) { continue }
      if rng.below(3) > 0 { faults.outages.push((:link(above, below), all_hours)) }
    }
  }

  run = finished(Scenario { river, faults, patience: u32(rng.below(4)), linger: 400 }, seed)
  for id in 0..river.sites.size {
    run.expect_ledger(id, (above, hour) => run.model().is_meter_off(above, hour))
  }
}

// Meters that fail in none, some or all of a fortnight's hours, and links that are cut for good.
fn patchy_scenario(edit rng: random.Rng) -> Scenario {
  var river = made_up_river(edit rng), faults = Faults { max_delay: u32(rng.below(2)) }
  river.hours = 14 * 24
  for below in 0..river.sites.size {
    edit site = river.sites[below]
    failures_in_ten = if site.inflows.is_empty() { 0 } else { [0, 5, 5, 10][rng.below(4)] }
    for hour in 0..14 * 24 {
      if rng.below(10) < failures_in_ten { site.meter_off.push(Window { first: hour, last: hour }) }
    }

    for above in 0..below {
      cuts_in_ten = if site.inflows.any(inflow => inflow.from == above) { 1 } else { 8 }
      if rng.below(10) < cuts_in_ten { faults.outages.push((:link(above, below), all_hours)) }
    }
  }

  Scenario { river, faults, patience: u32(rng.below(4)) }
}

test "a gauge catches up within two days, however long the outage and however many the gaps" (
  seed: Int,
) {
  var rng = random.new(seed)
  scenario = patchy_scenario(edit rng)
  undisturbed = finished(Scenario { ..scenario, linger: 500 }, seed)

  // Each gauge in turn is cut off until the last reading is taken, and now and then a second one.
  count = scenario.river.sites.size
  for cut_off in 0..count {
    var disturbed = Scenario { ..scenario, linger: 48 }
    for id in [cut_off, rng.below(3 * count)].filter(each => each < count) {
      hours = Window { first: rng.below(48), last: Int(scenario.river.hours) - 1 }
      disturbed.faults.outages.push((:radio(id), hours))
    }

    for id, gauge in finished(disturbed, seed).gauges {
      for hour, finding in undisturbed.gauges[id].ledger {
        expect gauge.ledger.get(hour) == finding
      }
    }
  }
}

// The made-up rivers are too short for a gauge to treat many readings as far.
test "a long row of failing meters is bridged soon after an outage" (seed: Int) {
  var rng = random.new(seed)
  var file = "hours 300\nlinger 72\npatience {rng.below(4)}\ndelay {rng.below(2)}\n"
  file += "gauge G0 tolerance 9\nflow G0 1000\n"
  var faults = "radio-off G{rng.between(8, 12)} hours {rng.below(24)}-299\n"
  for id in 1..=12 {
    file += "gauge G{id} tolerance 9 from G{id - 1} {rng.below(3)}\n"
    failures_in_ten = if id < 3 { 5 } else if id < 12 { rng.between(9, 10) } else { 0 }
    for hour in 0..300 {
      if rng.below(10) < failures_in_ten { file += "meter-off G{id} hours {hour}\n" }
    }

    for above in 0..id - 1 {
      if rng.below(4) > 0 { faults += "cut G{above} G{id}\n" }
    }
  }

  run = finished(river_file.parse(file + faults), seed)
  for hour in 2..300 {
    model =
      run.model().tally(12, hour, (above, at) => run.gauges[above].logbook.entries[at] is none)
    run.expect_match(12, hour, run.gauges[12].ledger[hour], model)
  }
}

test "a far reading comes by whichever one gauge can pass it on, or else directly" {
  through = each(0..12)
  var file = "hours 40\nlinger 60\ngauge G0 tolerance 0\n"
  for id in 1..=12 { file += "gauge G{id} tolerance 0 from G{id - 1} 1\n" }
  for id in 1..12 { file += "meter-off G{id}\n" }
  for id in 1..=12 {
    if id != 12 - through { file += "cut G0 G{id}\n" }
  }

  run = finished(river_file.parse(file), 1)
  run.expect_ledger(12, (above, _) => above > 0)
}

test "gauges whose radios die for good are bridged, even several in a row" (seed: Int) {
  var rng = random.new(seed)
  var river = made_up_river(edit rng)
  for edit site in river.sites { site.meter_off.clear() }
  is_dead = river.sites.map(_ => rng.below(2) == 0)

  // By hour 8, every description has had time to come down the longest river.
  var faults = Faults { repeat: 30 }
  for id, dies in is_dead {
    if dies {
      faults.outages.push((:radio(id), Window { first: 8, last: Int.max_value() }))
    }
  }

  run = finished(Scenario { river, faults }, seed)
  for id, dies in is_dead {
    if dies { continue }

    // A dead gauge's earlier readings had only gone as far as the next gauge down.
    neighbors = river.sites[id].inflows.map(inflow => inflow.from)
    run.expect_ledger(id, (above, hour) => {
      is_dead[above] and (hour >= 8 or not neighbors.has(above))
    })
  }
}

test "a run lasts until every hour has a finding, and then lingers" (seed: Int) {
  scenario = made_up_scenario(seed)
  run = finished(scenario, seed)
  expect run.now == run_hours - 1 + scenario.patience + scenario.linger
  for gauge in run.gauges {
    first = gauge.station.inflows.map(inflow => Int(inflow.travel)).max() else run_hours
    expect gauge.ledger.keys().sorted() == List.filled_by(run_hours - first, at => first + at)
  }
}

test "a fault changes no other reading" (seed: Int) {
  scenario = made_up_scenario(seed)
  var river = scenario.river
  for edit site in river.sites { site.meter_off.clear() }

  faultless = finished(Scenario { river }, seed)
  for id, gauge in finished(scenario, seed).gauges {
    for hour, entry in gauge.logbook.entries {
      expect entry is none or entry == faultless.gauges[id].logbook.entries[hour]
    }
  }
}

test "a run without radios takes the same readings, and sends nothing" (seed: Int) {
  scenario = made_up_scenario(seed)
  var quiet = Simulation(scenario, seed)
  quiet.finish_without_radios()
  expect quiet.gauges.map(gauge => gauge.logbook.entries)
    == finished(scenario, seed).gauges.map(gauge => gauge.logbook.entries)
  expect quiet.step() is none and quiet.network.traffic.sent == 0
}

test "the seed chooses both the meters' errors and the network's luck" {
  scenario = Scenario { ..made_up_scenario(1), faults: Faults { drop: 50 } }
  one = finished(scenario, 1)
  other = finished(scenario, 2)
  expect one.gauges.map(gauge => gauge.logbook.entries)
    != other.gauges.map(gauge => gauge.logbook.entries)
  expect one.network.traffic != other.network.traffic
}

test "a gauge is bridged even if it could never reach the next one down" {
  scenario = river_file.parse("""
    hours 16
    gauge Dam tolerance 0
    gauge Mill tolerance 0 from Dam 1
    gauge Weir tolerance 0 from Mill 1
    gauge Ferry tolerance 0 from Weir 1
    flow Dam 1000
    leak Weir 100 hours 12-
    cut Mill Weir
    radio-off Mill hours 10-
    radio-off Weir hours 10-
    """)

  finding = finished(scenario, 1).gauges[3].ledger[15]
  expect finding is :balance(stretch, balance)
    and stretch.bridged == [1, 2]
    and balance.missing().liters == 100
}
