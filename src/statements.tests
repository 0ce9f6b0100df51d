import ./made_up { finished }
import ./river_file

fn report_on(file: Str, seed: Int = 1) -> Text {
  scenario = river_file.parse(file)
  report(scenario.river, finished(scenario, seed).gauges)
}

// The meters are exact, so every figure can be worked out by hand.
const three_gauges = """
  hours 6
  gauge Dam tolerance 0
  gauge Mill tolerance 0 from Dam 1
  gauge Farm tolerance 0 from Mill 2
  flow Dam 1000

  """

// The lines under the statements' headings, once these lines are added to that river.
fn rows_with(lines: Str) -> List<Text> {
  text = report_on(three_gauges + lines)
  text.lines().filter(row => row.starts_with("  hour")).map(row => "{row.trim()}")
}

test "an order that only leaves after the run isn't listed" {
  expect report_on(three_gauges + "order Ann 500 from Dam to Farm hours 9-") == ""
  expect rows_with("order Ann 500 from Dam to Farm hours 8-")
    == ["hour 8          unknown   500 L is still on its way"]
}

test "an hour that the dam didn't measure is unchecked, unless it's still on its way" {
  expect rows_with("order Ann 500 from Dam to Farm hours 3-6\nmeter-off Dam hours 2-") == [
    "hours 3-4       arrived   1,000 L",
    "hour 5          unknown   500 L is unchecked",
    "hour 6          unknown   500 L is still on its way",
  ]
}

test "a buyer's gauge with no reading is spanned, if a gauge below measures the water in time" {
  expect rows_with("order Ann 500 from Dam to Mill hours 3-4\nmeter-off Mill")
    == ["hour 3          arrived   500 L", "hour 4          unknown   500 L is unchecked"]
  expect rows_with("order Ann 500 from Dam to Farm hours 3\nmeter-off Farm")
    == ["hour 3          unknown   500 L is unchecked"]
}

test "a line appears if it has an hour, even with no liters" {
  expect rows_with("order Ann 0 from Dam to Farm hours 3-5\nmeter-off Farm hours 4") == [
    "hours 3-5       arrived   0 L (in 2 of these hours)",
    "hour 4          unknown   0 L is unchecked",
  ]
}
