import random
import ./hours { Window }
import ./made_up { finished, made_up_scenario }
import ./model { Model }
import ./model_losses
import ./river_file
import ./schedule { Rate }
import ./simulation { Scenario }

fn report_on(scenario: Scenario, seed: Int = 1) -> Text {
  report(scenario.river, finished(scenario, seed).gauges)
}

test "lines that tie are in the model's order" (seed: Int) {
  var scenario = made_up_scenario(seed)
  for edit site in scenario.river.sites {
    site.tolerance = 0
    site.leaks = site.leaks.map(leak => {
      Rate { liters: 50, hours: Window { ..leak.hours, last: leak.hours.first } }
    })
  }

  gauges = finished(scenario, seed).gauges
  expect report(scenario.river, gauges)
    == model_losses.losses(Model { river: scenario.river, gauges })
}

test "each hour is either held by a balance or listed as unchecked, however short the run" (
  seed: Int,
  hours: u8,
) {
  var scenario = made_up_scenario(seed), rng = random.new(seed)
  scenario.river.hours = hours % 30
  for edit site in scenario.river.sites {
    for hour in 0..30 {
      if rng.below(3) == 0 { site.meter_off.push(Window { first: hour, last: hour }) }
    }
  }

  gauges = finished(scenario, seed).gauges
  expect report(scenario.river, gauges)
    == model_losses.losses(Model { river: scenario.river, gauges })
}

test "the list doesn't depend on the radios" (seed: Int) {
  scenario = made_up_scenario(seed)
  var other = Scenario { river: scenario.river }
  other.faults.drop = each(0, 100)
  expect report_on(scenario, seed) == report_on(other, seed)
}

// This goes by the leaks in the river, and not by any balance.
test "with exact meters, each line has the leak, and the total is never more than leaked" (
  seed: Int,
  pick: u8,
) {
  var scenario = made_up_scenario(seed)
  ids = List.filled_by(scenario.river.sites.size, id => id)
  below_others = ids.filter(id => not scenario.river.sites[id].inflows.is_empty())
  leaky = below_others[pick % below_others.size]
  for edit site in scenario.river.sites {
    site.tolerance = 0
    site.leaks.clear()
  }

  scenario.river.sites[leaky].leaks = [Rate { liters: 100, hours: Window { first: 5, last: 14 } }]
  ranking = rank(every_logbook(finished(scenario, seed).gauges), scenario.river.hours)
  expect ranking.lines.all(line => line.bottom == leaky or line.stretch.bridged.has(leaky))
  expect ranking.total.liters <= 1000
}

test "one gauge's lines that tie go by their first hours, and may interleave" {
  scenario = river_file.parse("""
    hours 6
    gauge Dam tolerance 0
    gauge Mill tolerance 0 from Dam 0
    gauge Farm tolerance 0 from Mill 0
    flow Dam 1000
    leak Farm 100 hours 1-4
    meter-off Mill hours 1
    meter-off Mill hours 4
    """)

  expect report_on(scenario).lines() == [
    "Losses, worst first",
    "  hours 1-4       LOSS      Dam > Farm, spanning Mill: 200 ± 0 L short (in 2 of these hours)",
    "  hours 2-3       LOSS      Mill > Farm: 200 ± 0 L short",
    "Flagged in all: 400 ± 0 L short",
  ]
}

test "the largest losses are ranked and added exactly" {
  most = 1 << 56
  scenario = river_file.parse("""
    hours 200
    gauge A tolerance 0
    gauge B tolerance 0 from A 0
    gauge C tolerance 0 from B 0
    flow A {most}
    release A {most}
    leak B {most} hours 0-99
    leak C {most}
    """)

  expect report_on(scenario).lines() == [
    "Losses, worst first",
    "  hours 0-199     LOSS      B > C: 14,411,518,807,585,587,200 ± 0 L short",
    "  hours 0-99      LOSS      A > B: 7,205,759,403,792,793,600 ± 0 L short",
    "Flagged in all: 21,617,278,211,378,380,800 ± 0 L short",
  ]
}
