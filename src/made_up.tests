// Random rivers and faults, for the tests of several modules.
import random
import ./hours { Hour, Window, all_hours }
import ./model { Model }
import ./network { Faults, Outage }
import ./river { River, Site }
import ./schedule { Rate }
import ./simulation { Scenario, Simulation }
import ./station { GaugeId, Inflow }

pub const run_hours = 24

fn made_up_windows(edit rng: random.Rng) -> List<Window> {
  List.filled_by(rng.below(3), _ => {
    first = rng.below(run_hours)
    Window { first, last: rng.between(first, run_hours - 1) }
  })
}

// Some rates are constant, and some outlast the run or only begin after it.
fn made_up_rates(edit rng: random.Rng) -> List<Rate> {
  made_up_windows(edit rng).map(window => {
    hours = match rng.below(8) {
      0 => all_hours
      1 => Window { ..window, last: all_hours.last }
      2 => Window { first: window.first + run_hours / 2, last: window.last + run_hours / 2 }
      else => window
    }

    Rate { liters: rng.below(100), hours }
  })
}

// Up to eight gauges. Each flows into one of the next three, or now and then into the sea.
pub fn made_up_river(edit rng: random.Rng) -> River {
  count = rng.between(2, 8)
  var inflows = List.filled(count, List<Inflow>())
  for from in 0..count - 1 {
    if from > 0 and rng.below(8) == 0 { continue }
    edit below = inflows[rng.between(from + 1, min(from + 3, count - 1))]
    below.insert(rng.between(0, below.size), Inflow { from, travel: u32(rng.below(4)) })
  }

  sites = List.filled_by(count, id => {
    var site = Site { name: "G{id}", tolerance: rng.below(20), inflows: inflows[id] }
    if rng.below(2) == 0 { site.meter_off = made_up_windows(edit rng) }
    if site.inflows.is_empty() {
      site.flows = [Rate { liters: 5000 + rng.below(5000), hours: all_hours }]
      site.releases = made_up_rates(edit rng)
    } else {
      site.withdrawals = made_up_rates(edit rng)
      site.leaks = made_up_rates(edit rng)
      if rng.below(3) == 0 { site.flows = made_up_rates(edit rng) }
    }

    site
  })

  River { hours: run_hours, sites }
}

// Every outage is over when the last reading has been taken.
pub fn made_up_faults(count: Size, edit rng: random.Rng) -> Faults {
  var outages = List<(Outage, Window)>()
  for hours in made_up_windows(edit rng) { outages.push((:radio(rng.below(count)), hours)) }
  for hours in made_up_windows(edit rng) + made_up_windows(edit rng) {
    one = rng.below(count)
    outages.push((:link(one, (one + rng.between(1, count - 1)) % count), hours))
  }

  Faults { drop: rng.below(40), repeat: rng.below(60), max_delay: u32(rng.below(4)), outages }
}

pub fn finished(scenario: Scenario, seed: Int) -> Simulation {
  var run = Simulation(scenario, seed)
  while run.step() is not none {}
  run
}

// The run may end before the network has recovered, so some hours stay bridged or unknown.
pub fn made_up_scenario(seed: Int) -> Scenario {
  var rng = random.new(seed)
  river = made_up_river(edit rng)
  faults = made_up_faults(river.sites.size, edit rng)
  Scenario { river, faults, patience: u32(rng.below(4)), linger: u32(rng.below(4)) }
}

// An order as its buyer writes it, so the hours are those at the pump.
pub data OrderLine { buyer: Text, dam: GaugeId, gauge: GaugeId, travel: Hour, pumped: Rate }

// Some are larger than the river itself, and some buyers have several.
pub fn made_up_orders(river: River, seed: Int) -> List<OrderLine> {
  var rng = random.stream(seed, 2), orders = List<OrderLine>()
  model = Model { river, gauges: [] }
  for dam, site in river.sites {
    if not site.inflows.is_empty() { continue }
    for gauge in dam + 1..river.sites.size {
      travel = model.travel(dam, gauge) else continue
      for rate in made_up_rates(edit rng) {
        hours = Window { first: max(rate.hours.first, travel), last: max(rate.hours.last, travel) }
        pumped = Rate { liters: rate.liters * [1, 11, 301][rng.below(3)], hours }
        orders.push(OrderLine { buyer: "B{rng.below(4)}", dam, gauge, travel, pumped })
      }
    }
  }

  rng.shuffle(edit orders)
  orders
}

pub fn OrderLine.text(self) -> Text {
  line_of("order {@buyer} {@pumped.liters} from G{@dam} to G{@gauge}", @pumped.hours)
}

// The release and the withdrawal that the order stands for.
pub fn OrderLine.as_two_lines(self) -> Text {
  Window { first, last } = @pumped.hours
  leaving = Window {
    first: first - @travel,
    last: if last == all_hours.last { last } else { last - @travel },
  }

  line_of("release G{@dam} {@pumped.liters}", leaving) + lines_of("withdraw G{@gauge}", [@pumped])
}

// Writes a scenario as a river file.
pub fn file_of(scenario: Scenario) -> Text {
  faults = scenario.faults
  sites = scenario.river.sites
  var text = "hours {scenario.river.hours}\npatience {scenario.patience}\n"
  text += "linger {scenario.linger}\ndelay {faults.max_delay}\n"
  text += "drop {faults.drop}%\nrepeat {faults.repeat}%\n"
  for site in sites {
    text += "gauge {site.name} tolerance {site.tolerance}"
    for inflow in site.inflows { text += " from {sites[inflow.from].name} {inflow.travel}" }
    text += "\n"
    text += lines_of("flow {site.name}", site.flows)
    text += lines_of("release {site.name}", site.releases)
    text += lines_of("withdraw {site.name}", site.withdrawals)
    text += lines_of("leak {site.name}", site.leaks)
    for hours in site.meter_off { text += line_of("meter-off {site.name}", hours) }
  }

  for (outage, hours) in faults.outages {
    text += match outage {
      :radio(gauge) => line_of("radio-off {sites[gauge].name}", hours)
      :link(one, other) => line_of("cut {sites[one].name} {sites[other].name}", hours)
    }
  }

  text
}

fn lines_of(start: Str, rates: [Rate]) -> Text {
  rates.map(rate => line_of("{start} {rate.liters}", rate.hours)).join("")
}

fn line_of(start: Str, hours: Window) -> Text {
  if hours == all_hours { return "{start}\n" }
  if hours.last == all_hours.last { return "{start} hours {hours.first}-\n" }
  "{start} hours {hours.first}-{hours.last}\n"
}
