import random
import ./made_up { OrderLine, file_of, finished, made_up_orders, made_up_scenario }
import ./model { Model }
import ./model_orders
import ./river_file
import ./simulation { Scenario }

fn report_on(file: Str, seed: Int = 1) -> Text {
  scenario = river_file.parse(file)
  report(scenario.river, finished(scenario, seed).gauges)
}

fn report_with(scenario: Scenario, orders: [OrderLine], seed: Int) -> Text {
  report_on(file_of(scenario) + orders.map(order => order.text()).join(""), seed)
}

test "the statements are the model's" (seed: Int) {
  scenario = made_up_scenario(seed)
  orders = made_up_orders(scenario.river, seed)
  by_hand = river_file.parse(file_of(scenario) + orders.map(order => order.as_two_lines()).join(""))
  run = finished(by_hand, seed)
  expect report_with(scenario, orders, seed)
    == model_orders.statements(Model { river: by_hand.river, gauges: run.gauges }, orders)
}

test "no statement depends on the radios" (seed: Int) {
  scenario = made_up_scenario(seed)
  orders = made_up_orders(scenario.river, seed)
  var other = Scenario { river: scenario.river }
  other.faults.drop = each(0, 100)
  expect report_with(scenario, orders, seed) == report_with(other, orders, seed)
}

test "no figure depends on whose order was written first" (seed: Int) {
  scenario = made_up_scenario(seed)
  var orders = made_up_orders(scenario.river, seed), rng = random.new(seed)
  before = report_with(scenario, orders, seed)
  rng.shuffle(edit orders)
  expect in_any_order(report_with(scenario, orders, seed)) == in_any_order(before)
}

// Each whole statement, and each buyer's line.
fn in_any_order(text: Str) -> List<Str> {
  (statements, buyers) = text.cut_text("\nBuyers\n")
  (statements.split_text("\nOrder").list() + (buyers else "").lines()).sorted()
}

// The meters are exact, so every figure can be worked out by hand.
const three_gauges = """
  hours 6
  gauge Dam tolerance 0
  gauge Mill tolerance 0 from Dam 1
  gauge Farm tolerance 0 from Mill 2
  flow Dam 1000

  """

// The lines under the statements' headings, once these lines are added to that river.
fn rows_with(lines: Str) -> List<Text> {
  text = report_on(three_gauges + lines)
  text.lines().filter(row => row.starts_with("  hour")).map(row => "{row.trim()}")
}

test "an order that only leaves after the run isn't listed" {
  expect report_on(three_gauges + "order Ann 500 from Dam to Farm hours 9-") == ""
  expect rows_with("order Ann 500 from Dam to Farm hours 8-")
    == ["hour 8          unknown   500 L is still on its way"]
}

test "an hour that the dam didn't measure is unchecked, unless it's still on its way" {
  expect rows_with("order Ann 500 from Dam to Farm hours 3-6\nmeter-off Dam hours 2-") == [
    "hours 3-4       arrived   1,000 L",
    "hour 5          unknown   500 L is unchecked",
    "hour 6          unknown   500 L is still on its way",
  ]
}

test "a buyer's gauge with no reading is spanned, if a gauge below measures the water in time" {
  expect rows_with("order Ann 500 from Dam to Mill hours 3-4\nmeter-off Mill")
    == ["hour 3          arrived   500 L", "hour 4          unknown   500 L is unchecked"]
  expect rows_with("order Ann 500 from Dam to Farm hours 3\nmeter-off Farm")
    == ["hour 3          unknown   500 L is unchecked"]
}

test "a line appears if it has an hour, even with no liters" {
  expect rows_with("order Ann 0 from Dam to Farm hours 3-5\nmeter-off Farm hours 4") == [
    "hours 3-5       arrived   0 L (in 2 of these hours)",
    "hour 4          unknown   0 L is unchecked",
  ]
}

test "an order shrinks by each share, and a gain gives nothing back" {
  lines = """
    order Ann 500 from Dam to Farm hours 3-4
    leak Mill 301 hours 1-2
    leak Farm 600 hours 3
    flow Farm 301 hours 4
    """

  expect rows_with(lines) == [
    "hours 1-2       LOSS      Dam > Mill: Ann bears 200 of 602 L",
    "hour 3          LOSS      Mill > Farm: Ann bears 200 of 600 L",
    "hours 3-4       arrived   600 L",
  ]
}

test "a loss below the pump is borne only when the buyer's gauge has no reading" {
  lines = "order Ann 500 from Dam to Mill hours 1-2\nleak Farm 300\nmeter-off Mill hours 2"
  expect rows_with(lines) == [
    "hour 4          LOSS      Dam > Farm, spanning Mill: Ann bears 100 of 300 L",
    "hours 1-2       arrived   900 L",
  ]
}

test "orders that exceed the inflow bear no more than the loss" {
  lines = """
    gauge Ford tolerance 0 from Farm 0
    flow Ford 1200
    order Ann 900 from Dam to Ford hours 3
    order Bo 300 from Dam to Ford hours 3
    withdraw Mill 2000 hours 1
    leak Farm 200 hours 3
    """

  expect rows_with(lines) == [
    "hour 3          LOSS      Mill > Farm: Ann bears 150 of 200 L",
    "hour 3          arrived   750 L",
    "hour 3          LOSS      Mill > Farm: Bo bears 50 of 200 L",
    "hour 3          arrived   250 L",
  ]
}

test "a share is exact, even if its product is beyond 128 bits" {
  most = 1 << 56
  lines = "flow Dam {most}\nleak Mill {most}\n".repeat(40_000)
  expect rows_with(lines + "leak Mill 1000\norder Ann {most} from Dam to Mill hours 1") == [
    "hour 1          LOSS      Dam > Mill: Ann bears 72,055,792,643,111,858 of 2,882,303,761,517,117,441,000 L",
    "hour 1          arrived   1,801,394,816,078 L",
  ]
}
