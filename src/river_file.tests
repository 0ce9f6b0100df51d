import ./made_up { file_of, made_up_scenario }
import ./network { Faults }

const every_kind_of_line = """
  hours 12  # a comment
  patience 1
  linger 5

  gauge Dam tolerance 50
  gauge Creek tolerance 0
  gauge Mill tolerance 80 from Dam 2 from Creek 0
  flow Dam 1000
  release Dam 600 hours 2-4
  withdraw Mill 70 hours 3
  leak Mill 9 hours 5-
  meter-off Creek hours 1-2
  radio-off Dam
  cut Mill Creek hours 0-1
  drop 10%
  repeat 100%
  delay 3
  """

fn window(first: Int, last: Int) -> Window { Window { first, last } }

test "every kind of line is read" {
  dam = Site {
    name: "Dam",
    tolerance: 50,
    inflows: [],
    flows: [Rate { liters: 1000, hours: all_hours }],
    releases: [Rate { liters: 600, hours: window(2, 4) }],
  }

  creek = Site { name: "Creek", tolerance: 0, inflows: [], meter_off: [window(1, 2)] }

  mill = Site {
    name: "Mill",
    tolerance: 80,
    inflows: [Inflow { from: 0, travel: 2 }, Inflow { from: 1, travel: 0 }],
    withdrawals: [Rate { liters: 70, hours: window(3, 3) }],
    leaks: [Rate { liters: 9, hours: window(5, Int.max_value()) }],
  }

  faults = Faults {
    drop: 10,
    repeat: 100,
    max_delay: 3,
    outages: [(:radio(0), all_hours), (:link(2, 1), window(0, 1))],
  }

  expect parse(every_kind_of_line) == Scenario {
    river: River { hours: 12, sites: [dam, creek, mill] },
    faults,
    patience: 1,
    linger: 5,
  }
}

test "any scenario reads back as it was written" (seed: Int) {
  scenario = made_up_scenario(seed)
  expect parse(file_of(scenario)) == scenario
}

const two_gauges = "hours 5\ngauge A tolerance 1\ngauge B tolerance 1 from A 1\n"

test "what a file leaves out is as README.md says" {
  scenario = parse(two_gauges)
  expect scenario.patience == 2 and scenario.linger == 24
  expect scenario.faults == Faults { drop: 0, repeat: 0, max_delay: 0, outages: [] }
}

test "two equal lines count twice" {
  lines = "flow A 7\nrelease A 7\nwithdraw B 7\nleak B 7\n"
  sites = parse(two_gauges + lines + lines).river.sites
  twice = List.filled(2, Rate { liters: 7, hours: all_hours })
  expect sites[0].flows == twice and sites[0].releases == twice
  expect sites[1].withdrawals == twice and sites[1].leaks == twice
}

// Returns the complaint about a fourth line.
fn refusal(line: Str) -> Text {
  _ = parse(two_gauges + line) catch bad {
    expect bad.line == 4
    return bad.message
  }

  "accepted"
}

test "no water can flow two ways, or in a circle" {
  expect refusal("gauge C tolerance 1 from A 1") == "A already flows into a gauge"
  expect refusal("gauge C tolerance 1 from B 1 from B 2") == "B already flows into a gauge"
  expect refusal("gauge C tolerance 1 from C 1") == "no earlier line has a gauge named C"
  expect refusal("gauge A tolerance 1 from B 1") == "there's already a gauge named A"
}

test "numbers are whole, and in range" {
  expect refusal("flow A 1.5") == "expected a whole number of liters, but found `1.5`"
  expect refusal("flow A -1") == "expected a whole number of liters, but found `-1`"
  expect refusal("flow A 72057594037927936") == "accepted"
  expect refusal("flow A 72057594037927937")
    == "72057594037927937 is more than 72057594037927936 liters"
  expect refusal("delay 99999999999999999999")
    == "99999999999999999999 is more than 4294967295 hours"
  expect refusal("drop 101%") == "101 is more than 100 percent"
  expect refusal("drop 10") == "expected a percentage, such as 10%"
  expect refusal("leak B 1 hours 4-3") == "hours 4-3 end before they begin"
  expect refusal("leak B 1 hours -3") == "expected a whole number of hours, but found ``"
}

test "other mistakes are explained" {
  expect refusal("hours 6") == "`hours` is set twice"
  expect refusal("rain A 5") == "no line begins with `rain`"
  expect refusal("leak B") == "expected `leak GAUGE LITERS [hours FIRST-LAST]`"
  expect refusal("leak B 1 3-4") == "expected `hours FIRST-LAST` or nothing more"
  expect refusal("gauge C tolerance 1 from B") == "expected `from GAUGE HOURS`"
  expect refusal("gauge C\u{1b} tolerance 1") == "a name can't contain a control character"
  expect refusal("withdraw A 1") == "A is a headwater, so there's no stretch above it"
  expect refusal("leak A 1") == "A is a headwater, so there's no stretch above it"
  expect refusal("release B 1") == "a release has to be at a headwater, and B has gauges above it"
  expect refusal("cut A A") == "a link needs two different gauges"
  expect parse("") fails BadFile { line: none, message: "there's no `hours` line" }
  expect parse("hours 1\ngauge A tolerance 1") fails BadFile { line: none, .. }
}

test "an order leaves earlier by the whole travel time" {
  lines = "gauge C tolerance 1 from B 2\norder Ann 7 from A to C hours 3-9"
  expect parse(two_gauges + lines).river.orders
    == [Order { buyer: "Ann", liters: 7, dam: 0, gauge: 2, travel: 3, leaving: window(0, 6) }]
}

test "a buyer's name is any word without control characters" {
  buyer = each("A", "from", "hours", "7", "Zoë")
  expect refusal("order {buyer} 1 from A to B hours 1") == "accepted"
  expect refusal("order {buyer}\u{1b} 1 from A to B hours 1")
    == "a name can't contain a control character"
}

test "an order's mistakes are explained" {
  form = "expected `order BUYER LITERS from GAUGE to GAUGE hours FIRST-LAST`"
  expect refusal("order Ann 1 from A to B") == form
  expect refusal("order Ann 1 from A to B hours") == form
  expect refusal("order Ann 1 from A to B hours 1 2") == form
  expect refusal("order Ann 1 from B to A hours 1")
    == "an order has to be from a headwater, and B has gauges above it"
  expect refusal("order Ann 1 from A to A hours 1") == "A isn't below A"
  expect refusal("order Ann 1 from A to C hours 1") == "no earlier line has a gauge named C"
  expect refusal("order Ann 1 from A to B hours 0-")
    == "the water would leave A before hour 0: the earliest hour at B is 1"
}

test "a damaged file is read or refused, without a panic" (position: u16, new_byte: u8?) {
  var bytes = concat([every_kind_of_line, "\norder Ann 5 from Dam to Mill hours 2-4"])
  index = Int(position) % bytes.size
  if new_byte is some(byte) { bytes[index] = byte } else { bytes.truncate(index) }
  _ = parse(bytes.utf8_lossy()) catch _ { return }
}
