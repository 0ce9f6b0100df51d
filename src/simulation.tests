// Runs whole rivers against a model that sees everything, and calls none of the gauges' code.
import ./balance { Liters }
import ./finding { Finding }
import ./network { Outage, Percent }
import ./river { Site }
import ./station { GaugeId, Inflow, Rate, Station, Window, all_hours }

const run_hours = 24

fn made_up_windows(edit rng: random.Rng) -> List<Window> {
  List.filled_by(rng.below(3), _ => {
    first = rng.below(run_hours)
    Window { first, last: rng.between(first, run_hours - 1) }
  })
}

fn made_up_rates(edit rng: random.Rng) -> List<Rate> {
  made_up_windows(edit rng).map(hours => Rate { liters: rng.below(100), hours })
}

// Up to eight gauges, each of which flows into one of the next three.
fn made_up_river(edit rng: random.Rng) -> River {
  count = rng.between(2, 8)
  var inflows = List.filled(count, List<Inflow>())
  for from in 0..count - 1 {
    below = rng.between(from + 1, min(from + 3, count - 1))
    inflows[below].push(Inflow { from, travel: u32(rng.below(4)) })
  }

  sites = List.filled_by(count, id => {
    station = Station { id, tolerance: rng.below(20), inflows: inflows[id], withdrawals: [] }
    var site = Site { name: "G{id}", station }
    if rng.below(2) == 0 { site.meter_off = made_up_windows(edit rng) }
    if station.inflows.is_empty() {
      site.flows = [Rate { liters: 5000 + rng.below(5000), hours: all_hours }]
      site.releases = made_up_rates(edit rng)
    } else {
      site.station.withdrawals = made_up_rates(edit rng)
      site.leaks = made_up_rates(edit rng)
    }

    site
  })

  River { hours: run_hours, sites }
}

// Every outage is over when the last reading has been taken.
fn made_up_faults(count: Size, edit rng: random.Rng) -> Faults {
  var outages = List<(Outage, Window)>()
  for hours in made_up_windows(edit rng) { outages.push((:radio(rng.below(count)), hours)) }
  for hours in made_up_windows(edit rng) + made_up_windows(edit rng) {
    outages.push((:link(rng.below(count), rng.below(count)), hours))
  }

  Faults { drop: rng.below(40), repeat: rng.below(60), max_delay: u32(rng.below(4)), outages }
}

fn liters_in(rates: [Rate], hour: Hour) -> Liters {
  rates.filter(rate => rate.hours.first <= hour <= rate.hours.last).sum(rate => rate.liters)
}

// The sums for one stretch. Its gauges are in the order of their ids.
data Tally {
  sources: List<GaugeId> = [],
  bridged: List<GaugeId> = [],
  inflow: Liters = 0,
  tolerance: Liters = 0,
  withdrawn: Liters = 0,
  leaked: Liters = 0,
}

// Visits each gauge above `bottom` once, going upstream. Returns none if there can be no balance.
fn Simulation.tally(
  self,
  bottom: GaugeId,
  hour: Hour,
  is_silent: fn(GaugeId, Hour) -> Bool,
) -> Tally? {
  var tally = Tally {}, passed_at = Map.of_pairs([(bottom, hour)])
  for id in reverse 0..=bottom {
    at = passed_at.get(id) else continue
    site = @river.sites[id]
    if at < 0 { return none }
    if id != bottom and not is_silent(id, at) {
      tally.sources.insert(0, id)
      tally.inflow += (try @gauges[id].logbook.entries[at]).liters
      tally.tolerance += site.station.tolerance
      continue
    }

    if site.station.inflows.is_empty() { return none }
    if id != bottom { tally.bridged.insert(0, id) }
    tally.withdrawn += liters_in(site.station.withdrawals, at)
    tally.leaked += liters_in(site.leaks, at)
    for inflow in site.station.inflows { passed_at[inflow.from] = at - inflow.travel }
  }

  tally
}

fn Simulation.is_meter_off(self, gauge: GaugeId, hour: Hour) -> Bool {
  @river.sites[gauge].meter_off.any(window => window.first <= hour <= window.last)
}

fn Simulation.expect_match(self, gauge: GaugeId, hour: Hour, finding: Finding, model: Tally?) {
  expect (finding is :no_reading) == @is_meter_off(gauge, hour)
  match finding {
    :no_reading => {}
    :untraced(_) => expect model is none
    :balance(stretch, balance) => {
      tally = model else panic("a balance was posted where there can be none")
      expect stretch.sources.sorted() == tally.sources and stretch.bridged.sorted() == tally.bridged
      expect balance.inflow.liters == tally.inflow and balance.withdrawn == tally.withdrawn
      expect balance.measured == @gauges[gauge].logbook.entries[hour]

      // What really leaked from the whole stretch is within the range that was posted.
      missing = balance.missing()
      expect missing.tolerance == tally.tolerance + @river.sites[gauge].station.tolerance
      expect (missing.liters - tally.leaked).abs() <= missing.tolerance
      if tally.leaked == 0 { expect balance.verdict() == :balanced }
      if tally.leaked > 2 * missing.tolerance { expect balance.verdict() == :loss }
    }
  }
}

// Expects every hour of the gauge's ledger to be as good as the readings that it could get allow.
fn Simulation.expect_ledger(self, gauge: GaugeId, is_silent: fn(GaugeId, Hour) -> Bool) {
  inflows = @river.sites[gauge].station.inflows
  for hour in 0..run_hours {
    posted = @gauges[gauge].ledger.get(hour)
    expect (posted is none) == (inflows.is_empty() or inflows.any(each => each.travel > hour))
    finding = posted else continue
    @expect_match(gauge, hour, finding, @tally(gauge, hour, is_silent))
  }
}

fn finished(scenario: Scenario, seed: Int) -> Simulation {
  var run = Simulation(scenario, seed)
  while run.step() is not none {}
  run
}

test "every posting is right for the stretch that it names, whatever the network does" (
  seed: Int,
  drop: Percent,
) {
  var rng = random.new(seed)
  river = made_up_river(edit rng)
  faults = Faults { ..made_up_faults(river.sites.size, edit rng), drop }
  var run = Simulation(Scenario { river, faults, patience: u32(rng.below(4)) }, seed)
  var latest = Map<(GaugeId, Hour), Finding>()
  while run.step() is some(postings) {
    for posting in postings {
      earlier = latest.put((posting.gauge, posting.hour), posting.finding)
      expect posting.is_revision == (earlier is not none) and earlier != posting.finding

      :balance(stretch, _) = posting.finding else continue
      model = run.tally(posting.gauge, posting.hour, (id, _) => stretch.bridged.has(id))
      run.expect_match(posting.gauge, posting.hour, posting.finding, model)
    }
  }

  expect latest.size == run.gauges.sum(gauge => gauge.ledger.size)
  expect latest.all(((gauge, hour), finding) => run.gauges[gauge].ledger.get(hour) == finding)
}

test "once the network recovers, the ledgers are those of a perfect network" (seed: Int) {
  var rng = random.new(seed)
  river = made_up_river(edit rng)
  faults = made_up_faults(river.sites.size, edit rng)
  run = finished(Scenario { river, faults, patience: u32(rng.below(4)), linger: 150 }, seed)
  perfect = finished(Scenario { river }, seed)
  for id, gauge in run.gauges {
    expect gauge.ledger == perfect.gauges[id].ledger
    run.expect_ledger(id, (above, hour) => run.is_meter_off(above, hour))
  }
}

test "gauges whose radios die for good are bridged, even several in a row" (seed: Int) {
  var rng = random.new(seed)
  var river = made_up_river(edit rng)
  for edit site in river.sites { site.meter_off.clear() }
  is_dead = river.sites.map(_ => rng.below(2) == 0)

  // By hour 8, every description has had time to come down the longest river.
  var faults = Faults { repeat: 30 }
  for id, dies in is_dead {
    if dies {
      faults.outages.push((:radio(id), Window { first: 8, last: Int.max_value() }))
    }
  }

  run = finished(Scenario { river, faults }, seed)
  for id, dies in is_dead {
    if dies { continue }

    // A dead gauge's earlier readings had only gone as far as the next gauge down.
    neighbors = river.sites[id].station.inflows.map(inflow => inflow.from)
    run.expect_ledger(id, (above, hour) => {
      is_dead[above] and (hour >= 8 or not neighbors.has(above))
    })
  }
}
