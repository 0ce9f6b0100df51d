import ./made_up { finished, made_up_scenario }
import ./model_text
import ./river_file

test "the final balances are the model's" (seed: Int) {
  scenario = made_up_scenario(seed)
  run = finished(scenario, seed)
  expect final_balances(scenario.river, run.gauges)
    == model_text.final_balances(scenario.river, run.gauges)
}

test "every stretch is in the final balances, however short the run" (seed: Int) {
  var scenario = made_up_scenario(seed)
  scenario.river.hours = u32(each(0..5))
  text = final_balances(scenario.river, finished(scenario, seed).gauges)
  for site in scenario.river.sites {
    is_listed = text.contains("> {site.name}") or text.contains("{site.name} has no reading")
    expect is_listed == not site.inflows.is_empty()
  }
}

test "a loss across a silent gauge isn't added to the shorter stretch beside it" {
  scenario = river_file.parse("""
    hours 4
    gauge Dam tolerance 0
    gauge Mill tolerance 0 from Dam 0
    gauge Weir tolerance 0 from Mill 0
    flow Dam 1000
    leak Mill 100 hours 1-2
    leak Weir 7
    meter-off Mill hours 1-2
    """)

  expect final_balances(scenario.river, finished(scenario, 1).gauges) == """
    Final balances
      hour 0          balanced  Dam > Mill: 0 ± 0 L short
      hours 1-2       unknown   Mill has no reading of its own
      hour 3          balanced  Dam > Mill: 0 ± 0 L short
      hour 0          LOSS      Mill > Weir: 7 ± 0 L short
      hours 1-2       LOSS      Dam > Weir, spanning Mill: 214 ± 0 L short
      hour 3          LOSS      Mill > Weir: 7 ± 0 L short

    """
}

expect traffic(Traffic { sent: 12_345, lost: 2, repeated: 1000 })
  == "Messages: 12,345 sent, 1,000 repeated, 2 lost\n"

test "a stretch that's longer than the run is listed as unknown" {
  scenario = river_file.parse("""
    hours 4
    gauge Dam tolerance 0
    gauge Creek tolerance 0
    gauge Mill tolerance 0 from Dam 4 from Creek 1
    gauge Weir tolerance 0 from Mill 3
    flow Dam 1000
    leak Mill 500
    """)

  expect final_balances(scenario.river, finished(scenario, 1).gauges) == """
    Final balances
      from hour 4     unknown   Dam + Creek > Mill: the run ends before its first balance
      hour 3          balanced  Mill > Weir: 0 ± 0 L short

    """
}
