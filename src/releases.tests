import ./made_up { finished, made_up_scenario }
import ./model_text
import ./river_file

test "the release rows are the model's, whatever the network does" (seed: Int) {
  scenario = made_up_scenario(seed)
  run = finished(scenario, seed)
  expect report(scenario.river, run.gauges) == model_text.releases(scenario.river, run.gauges)
}

// The report on a river whose gauges showed these readings, a list for each gauge.
fn report_on(file: Str, readings: [List<Int?>]) -> Text {
  river = river_file.parse(file).river
  var gauges = List.filled_by(river.sites.size, id => Gauge(river.station(id), 0))
  for id, logbook in readings {
    for liters in logbook { gauges[id].measure(liters.map(shown => i128(shown))) }
  }

  report(river, gauges)
}

test "a release is followed through a confluence from any of its tributaries" {
  file = """
    hours 4
    gauge Creek tolerance 1
    gauge Dam tolerance 20
    gauge Mill tolerance 300 from Creek 0 from Dam 2
    gauge Weir tolerance 400 from Mill 1
    release Dam 5000 hours 0
    withdraw Mill 60
    withdraw Weir 7
    """

  readings: List<List<Int?>> = [[1, 2, 800, 4], [5000, 0, 0, 0], [0, 0, 5000, 0], [0, 0, 0, 5400]]
  expect report_on(file, readings) == """

    Release of 5,000 L an hour from Dam, hour 0
      hour 2          LOSS      Mill should get 5,740 ± 21 L in all, and is 740 ± 321 L short
      hour 3          balanced  Weir should get 5,733 ± 21 L in all, and is 333 ± 421 L short

    """
}

test "a release is judged by its total, and not by any one hour" {
  file = """
    hours 3
    gauge Dam tolerance 4
    gauge Mill tolerance 6 from Dam 0
    release Dam 100
    """

  (at_mill, verdict, outcome): (List<Int?>, Str, Str) = each(
    ([100, 69, 100], "LOSS    ", "31 ± 30 L short"),
    ([100, 70, 100], "balanced", "30 ± 30 L short"),
    ([85, 100, 85], "balanced", "30 ± 30 L short"),
    ([85, 161, 85], "GAIN    ", "31 ± 30 L over"),
  )

  expect report_on(file, [[100, 100, 100], at_mill]).lines()[2]
    == "  hours 0-2       {verdict}  Mill should get 300 ± 12 L in all, and is {outcome}"
}

test "an hour is only a loss beyond its tolerances, and isn't repeated under a LOSS" {
  file = """
    hours 3
    gauge Dam tolerance 4
    gauge Mill tolerance 6 from Dam 0
    release Dam 100
    """

  (at_mill, lines): (List<Int?>, List<Str>) = each(
    ([100, 90, 100], []),
    ([100, 89, 100], ["  hour 1          LOSS      Mill is 11 ± 10 L short, judged hour by hour"]),
    ([89, 88, 200], ["  hours 0-1       LOSS      Mill is 23 ± 20 L short, judged hour by hour"]),
    ([100, 69, 100], []),
    ([100, 111, 100], []),
  )

  expect report_on(file, [[100, 100, 100], at_mill]).lines()[3..] == lines
}

test "nothing is guessed for an hour that the dam didn't measure either" {
  file = """
    hours 4
    gauge Dam tolerance 4
    gauge Mill tolerance 6 from Dam 0
    release Dam 100
    withdraw Mill 10
    """

  expect report_on(file, [[none, 101, 103, none], [none, none, none, 90]]).lines()[2..] == [
    "  hours 0-3       unknown   Mill has no balance",
    "  hours 1-2       unknown   Mill should get 184 ± 8 L in all, and has no reading of its own",
  ]
}
