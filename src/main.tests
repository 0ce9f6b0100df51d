// These tests run the real main on a simulated machine.
import server/scenarios { CommandResult, run_command }
import ./made_up { file_of, finished, made_up_orders, made_up_scenario }
import ./model { Model }
import ./model_losses
import ./model_text

// Runs a test's commands on a machine whose file `river` holds this text.
fn with_river(text: Str, scene: fn()) {
  scenarios.run(main, autostart: false, files: [("river", text)], scene)
}

// The meters are exact, so every figure can be worked out by hand.
const silent_mill = """
  hours 4
  patience 1
  gauge Dam tolerance 0
  gauge Alder tolerance 0
  gauge Mill tolerance 0 from Dam 1 from Alder 0
  gauge Weir tolerance 0 from Mill 0
  flow Dam 1000
  flow Alder 200
  release Dam 500 hours 1
  withdraw Mill 30
  withdraw Weir 4
  leak Mill 100 hours 2
  flow Weir 7 hours 1
  radio-off Mill hours 2-3
  meter-off Alder hours 3
  """

const silent_mill_journal = """
   now hour    inflow withdrawn  expected  measured   missing tolerance  verdict   stretch
     0    0     1,170         4     1,166     1,166         0         0  balanced  Mill > Weir
     1    1     1,200        30     1,170     1,170         0         0  balanced  Dam + Alder > Mill
     1    1     1,170         4     1,166     1,173        -7         0  GAIN      Mill > Weir
     3    2         -         -         -         -         -         -  unknown   Mill has no reading from Alder
     3    2     1,700        34     1,666     1,566       100         0  LOSS      Dam + Alder > Weir, spanning Mill
     4    2     1,700        30     1,670     1,570       100         0  LOSS      Dam + Alder > Mill (revised)
     4    3         -         -         -         -         -         -  unknown   Mill has no reading from Alder
     4    2     1,570         4     1,566     1,566         0         0  balanced  Mill > Weir (revised)
     4    3     1,170         4     1,166     1,166         0         0  balanced  Mill > Weir

  """

const silent_mill_summary = """
  Final balances
    hour 1          balanced  Dam + Alder > Mill: 0 ± 0 L short
    hour 2          LOSS      Dam + Alder > Mill: 100 ± 0 L short
    hour 3          unknown   Mill has no reading from Alder
    hour 0          balanced  Mill > Weir: 0 ± 0 L short
    hour 1          GAIN      Mill > Weir: 7 ± 0 L over
    hours 2-3       balanced  Mill > Weir: 0 ± 0 L short

  Release of 500 L an hour from Dam, hour 1
    hour 2          LOSS      Mill should get 1,670 ± 0 L in all, and is 100 ± 0 L short
    hour 2          LOSS      Weir should get 1,666 ± 0 L in all, and is 100 ± 0 L short

  """

test "balances are printed as they're posted, and revised" with scenarios {
  with_river(silent_mill, () => {
    ending = run_command("river --summary").stdout
    expect ending.starts_with(silent_mill_summary)
    expect run_command("river") == CommandResult { stdout: "{silent_mill_journal}\n{ending}" }
  })
}

test "all that's printed of a made-up river is what the model says" (seed: u16) with scenarios {
  scenario = made_up_scenario(seed)
  river = scenario.river
  var simulation = Simulation(scenario, seed), rows = List<Text>()
  while simulation.step() is some(postings) {
    for posting in postings {
      rows.push(model_text.journal_row(river, simulation.now, posting))
    }
  }

  ending = model_text.final_balances(river, simulation.gauges)
    + model_text.releases(river, simulation.gauges)
    + "\n{summary.traffic(simulation.network.traffic)}"

  with_river(file_of(scenario), () => {
    expect run_command("river --seed {seed} --summary") == CommandResult { stdout: ending }

    output = run_command("river --seed {seed}").stdout
    (table, rest) = output.cut_text("\n\n")
    expect rest == ending
    expect table.lines()[1..].map(row => row.words().list().join(" ")) == rows
  })
}

test "a theft is flagged days after an outage, below two failing meters" with scenarios {
  var river = """
    hours 720
    gauge Dam tolerance 0
    gauge Mill tolerance 0 from Dam 1
    gauge Farm tolerance 0 from Mill 1
    gauge Sea tolerance 0 from Farm 1
    flow Dam 1000
    cut Dam Sea
    cut Mill Sea
    meter-off Farm
    leak Mill 500 hours 701

    """

  for hour in 1..720 by 2 { river += "meter-off Mill hours {hour}\n" }
  outage = river + "radio-off Sea hours 100-599"
  scenarios.run(main, autostart: false, files: [("calm", river), ("outage", outage)], () => {
    output = run_command("outage --summary").stdout
    theft = "  hour 703        LOSS      Dam > Sea, spanning Mill and Farm: 500 ± 0 L short"
    expect output.lines().filter(row => row.contains("LOSS")) == [theft]

    (balances, _) = output.cut_text("Messages:")
    expect run_command("calm --summary").stdout.starts_with(balances)
  })
}

test "a bridged loss is placed when the radio is back, in the journal's order" with scenarios {
  river = """
    hours 6
    patience 1
    gauge Dam tolerance 0
    gauge Mill tolerance 0 from Dam 1
    gauge Farm tolerance 0 from Mill 1
    flow Dam 1000
    withdraw Mill 100
    withdraw Farm 30
    leak Mill 200 hours 3
    radio-off Mill hours 3-5
    """

  expected = """
     now hour    inflow withdrawn  expected  measured   missing tolerance  verdict   stretch
       1    1     1,000       100       900       900         0         0  balanced  Dam > Mill
       1    1       900        30       870       870         0         0  balanced  Mill > Farm
       2    2     1,000       100       900       900         0         0  balanced  Dam > Mill
       2    2       900        30       870       870         0         0  balanced  Mill > Farm
       3    3     1,000       100       900       700       200         0  LOSS      Dam > Mill
       3    3       900        30       870       870         0         0  balanced  Mill > Farm
       5    4         -         -         -         -         -         -  unknown   Mill has no reading from Dam
       5    4     1,000       130       870       670       200         0  LOSS      Dam > Farm, spanning Mill
       6    4     1,000       100       900       900         0         0  balanced  Dam > Mill (revised)
       6    5     1,000       100       900       900         0         0  balanced  Dam > Mill
       6    4       700        30       670       670         0         0  balanced  Mill > Farm (revised)
       6    5       900        30       870       870         0         0  balanced  Mill > Farm

    Final balances
      hours 1-2       balanced  Dam > Mill: 0 ± 0 L short
      hour 3          LOSS      Dam > Mill: 200 ± 0 L short
      hours 4-5       balanced  Dam > Mill: 0 ± 0 L short
      hours 1-5       balanced  Mill > Farm: 0 ± 0 L short

    Messages: 26 sent, 0 repeated, 6 lost

    """

  with_river(river, () => {
    expect run_command("river") == CommandResult { stdout: expected }
  })
}

test "an hour with no balance names each neighbor that couldn't be bridged" with scenarios {
  river = """
    hours 6
    gauge Dam tolerance 0
    gauge Creek tolerance 0
    gauge Mill tolerance 0 from Dam 1 from Creek 2
    gauge Farm tolerance 0 from Mill 1
    gauge Sea tolerance 0 from Farm 6
    flow Dam 1000
    flow Creek 200
    leak Farm 70 hours 4
    meter-off Dam hours 2-3
    meter-off Creek hours 2
    """

  expected = """
    Final balances
      hour 2          balanced  Dam + Creek > Mill: 0 ± 0 L short
      hour 3          unknown   Mill has no reading from Dam
      hour 4          unknown   Mill has no reading from Dam or Creek
      hour 5          balanced  Dam + Creek > Mill: 0 ± 0 L short
      hours 1-3       balanced  Mill > Farm: 0 ± 0 L short
      hour 4          LOSS      Mill > Farm: 70 ± 0 L short
      hour 5          balanced  Mill > Farm: 0 ± 0 L short
      from hour 6     unknown   Farm > Sea: the run ends before its first balance

    Messages: 58 sent, 0 repeated, 0 lost

    """

  expect_summary(river, expected)
}

// Ten gauges in a line, an hour apart, where only the first and the last take readings.
fn eight_failed_meters() -> Text {
  var river = "hours 20\ngauge G0 tolerance 0\nflow G0 1000\n"
  for id in 1..=9 { river += "gauge G{id} tolerance 0 from G{id - 1} 1\n" }
  for id in 1..=8 { river += "meter-off G{id}\n" }
  river
}

// G9 can't reach G0, and its neighbor G8 can't reach any gauge above it. So G0's readings can only
// come from G1 to G7.
test "a far reading is asked of the gauges in between, so the theft is flagged" with scenarios {
  lines = """
    withdraw G2 100
    leak G4 300 hours 10
    cut G0 G9
    cut G0 G8
    cut G1 G8
    cut G2 G8
    cut G3 G8
    cut G4 G8
    cut G5 G8
    cut G6 G8
    cut G7 G8
    """

  expected = """
    Final balances
      hours 1-19      unknown   G1 has no reading of its own
      hours 1-19      unknown   G2 has no reading of its own
      hours 1-19      unknown   G3 has no reading of its own
      hours 1-19      unknown   G4 has no reading of its own
      hours 1-19      unknown   G5 has no reading of its own
      hours 1-19      unknown   G6 has no reading of its own
      hours 1-19      unknown   G7 has no reading of its own
      hours 1-19      unknown   G8 has no reading of its own
      hours 1-8       unknown   G9 has no reading from G8
      hours 9-14      balanced  G0 > G9, spanning G1 and G2 and G3 and G4 and G5 and G6 and G7 and G8: 0 ± 0 L short
      hour 15         LOSS      G0 > G9, spanning G1 and G2 and G3 and G4 and G5 and G6 and G7 and G8: 300 ± 0 L short
      hours 16-19     balanced  G0 > G9, spanning G1 and G2 and G3 and G4 and G5 and G6 and G7 and G8: 0 ± 0 L short

    Messages: 1,482 sent, 0 repeated, 53 lost

    """

  expect_summary(eight_failed_meters() + lines, expected)
}

test "a long row of failed meters is bridged with no patience, on a bad network" with scenarios {
  lines = """
    leak G4 300 hours 10
    patience 0
    linger 60
    drop 20%
    repeat 20%
    delay 2
    """

  expected = """
    Final balances
      hours 1-19      unknown   G1 has no reading of its own
      hours 1-19      unknown   G2 has no reading of its own
      hours 1-19      unknown   G3 has no reading of its own
      hours 1-19      unknown   G4 has no reading of its own
      hours 1-19      unknown   G5 has no reading of its own
      hours 1-19      unknown   G6 has no reading of its own
      hours 1-19      unknown   G7 has no reading of its own
      hours 1-19      unknown   G8 has no reading of its own
      hours 1-8       unknown   G9 has no reading from G8
      hours 9-14      balanced  G0 > G9, spanning G1 and G2 and G3 and G4 and G5 and G6 and G7 and G8: 0 ± 0 L short
      hour 15         LOSS      G0 > G9, spanning G1 and G2 and G3 and G4 and G5 and G6 and G7 and G8: 300 ± 0 L short
      hours 16-19     balanced  G0 > G9, spanning G1 and G2 and G3 and G4 and G5 and G6 and G7 and G8: 0 ± 0 L short

    Messages: 1,202 sent, 170 repeated, 250 lost

    """

  expect_summary(eight_failed_meters() + lines, expected, seed: 5)
}

test "withdrawals add up, in any order and however they overlap" with scenarios {
  river = """
    hours 8
    gauge Dam tolerance 0
    gauge Mill tolerance 0 from Dam 1
    gauge Farm tolerance 0 from Mill 1
    flow Dam 1000
    withdraw Mill 30 hours 5
    withdraw Mill 10 hours 2
    withdraw Mill 10 hours 2
    withdraw Mill 100 hours 2-5
    withdraw Farm 7
    withdraw Farm 200 hours 5-
    release Dam 500 hours 1-4
    leak Farm 50 hours 4
    """

  expected = """
    Final balances
      hours 1-7       balanced  Dam > Mill: 0 ± 0 L short
      hours 1-3       balanced  Mill > Farm: 0 ± 0 L short
      hour 4          LOSS      Mill > Farm: 50 ± 0 L short
      hours 5-7       balanced  Mill > Farm: 0 ± 0 L short

    Release of 500 L an hour from Dam, hours 1-4
      hours 2-5       balanced  Mill should get 5,550 ± 0 L in all, and is 0 ± 0 L short
      hours 3-6       LOSS      Farm should get 5,122 ± 0 L in all, and is 50 ± 0 L short

    Messages: 34 sent, 0 repeated, 0 lost

    """

  expect_summary(river, expected)
}

test "a radio's outages may be in any order, and may overlap" with scenarios {
  river = """
    hours 8
    gauge Dam tolerance 0
    gauge Mill tolerance 0 from Dam 1
    gauge Farm tolerance 0 from Mill 1
    flow Dam 1000
    radio-off Mill hours 6
    radio-off Mill hours 2-5
    radio-off Mill hours 3
    radio-off Mill hours 3
    radio-off Farm hours 7-10
    leak Mill 500 hours 3-4
    """

  expected = """
    Final balances
      hours 1-2       balanced  Dam > Mill: 0 ± 0 L short
      hours 3-4       LOSS      Dam > Mill: 1,000 ± 0 L short
      hours 5-7       balanced  Dam > Mill: 0 ± 0 L short
      hours 1-7       balanced  Mill > Farm: 0 ± 0 L short

    Messages: 33 sent, 0 repeated, 15 lost

    """

  expect_summary(river, expected)
}

test "the largest volumes add up exactly, and keep the columns straight" with scenarios {
  most = 1 << 56
  river = """
    hours 200
    gauge A tolerance 0
    gauge B tolerance 0 from A 0
    flow A {most}
    release A {most}
    leak B {most}
    """

  expected = """
    Final balances
      hours 0-199     LOSS      A > B: 14,411,518,807,585,587,200 ± 0 L short

    Release of 72,057,594,037,927,936 L an hour from A, hours 0-199
      hours 0-199     LOSS      B should get 28,823,037,615,171,174,400 ± 0 L in all, and is 14,411,518,807,585,587,200 ± 0 L short
    """

  with_river(river, () => {
    output = run_command("river").stdout
    expect output.contains(expected)
    expect output.lines()[1].find_bytes("LOSS") == output.find_bytes("verdict")
  })
}

test "hours in a row add up their losses and their tolerances" with scenarios {
  river = """
    hours 3
    linger 0
    gauge A tolerance 5
    gauge B tolerance 0 from A 0
    flow A 1000
    leak B 100
    """

  with_river(river, () => {
    output = run_command("river").stdout
    missing = output.lines()[1..4].sum(row => row.words().get(6)?.to_int() else panic("a number"))
    expect output.contains("  hours 0-2       LOSS      A > B: {missing} ± 15 L short\n")
    expect output.ends_with("Messages: 6 sent, 0 repeated, 0 lost\n")
  })
}

test "a release is followed for just the hours that were measured" with scenarios {
  river = """
    hours 6
    gauge A tolerance 0
    gauge B tolerance 0 from A 1
    gauge C tolerance 0 from B 1
    gauge D tolerance 0 from C 1
    gauge E tolerance 0 from D 1
    release A 100 hours 2-
    release A 7 hours 9
    meter-off B hours 4
    meter-off D
    """

  expected = """
    Release of 100 L an hour from A, hours 2-5
      hours 3-5       balanced  B should get 200 ± 0 L in all, and is 0 ± 0 L short (in 2 of these hours)
      hour 4          unknown   B should get 100 ± 0 L in all, and has no reading of its own
      hour 6          unknown   100 L of the release is still on its way to B
      hours 4-5       balanced  C should get 200 ± 0 L in all, and is 0 ± 0 L short
      hours 6-7       unknown   200 L of the release is still on its way to C
      hour 5          unknown   D has no balance
      hour 5          unknown   D should get 100 ± 0 L in all, and has no reading of its own
      hours 6-8       unknown   300 L of the release is still on its way to D
      from hour 6     unknown   E gets it after the run
      hours 6-9       unknown   400 L of the release is still on its way to E

    Messages:
    """

  with_river(river, () => { expect run_command("river").stdout.contains(expected) })
}

fn expect_summary(river: Str, stdout: Str, seed: Int = 1) {
  with_river(river, () => {
    expect run_command("river --summary --seed {seed}") == CommandResult { stdout }
  })
}

test "a theft in one hour is shown under a row that balances" with scenarios {
  river = """
    hours 41
    gauge Dam tolerance 100
    gauge Farm tolerance 100 from Dam 1
    flow Dam 100000
    release Dam 20000 hours 0-39
    leak Farm 5000 hours 20
    """

  expected = """
    Final balances
      hours 1-19      balanced  Dam > Farm: 157 ± 3,800 L over
      hour 20         LOSS      Dam > Farm: 5,074 ± 200 L short
      hours 21-40     balanced  Dam > Farm: 611 ± 4,000 L over

    Release of 20,000 L an hour from Dam, hours 0-39
      hours 1-40      balanced  Farm should get 4,800,005 ± 4,000 L in all, and is 4,306 ± 8,000 L short
      hour 20         LOSS      Farm is 5,074 ± 200 L short, judged hour by hour

    Messages: 82 sent, 0 repeated, 0 lost

    """

  expect_summary(river, expected)
}

test "hours of loss are added up under a balance or a gain, and hours of gain aren't"
    with scenarios {
  river = """
    hours 10
    gauge Dam tolerance 0
    gauge Mill tolerance 0 from Dam 1
    gauge Farm tolerance 0 from Mill 2
    flow Dam 1000
    release Dam 500 hours 1-5
    leak Mill 300 hours 2
    leak Mill 100 hours 4
    flow Mill 400 hours 5
    flow Farm 50 hours 8
    """

  expected = """
    Final balances
      hour 1          balanced  Dam > Mill: 0 ± 0 L short
      hour 2          LOSS      Dam > Mill: 300 ± 0 L short
      hour 3          balanced  Dam > Mill: 0 ± 0 L short
      hour 4          LOSS      Dam > Mill: 100 ± 0 L short
      hour 5          GAIN      Dam > Mill: 400 ± 0 L over
      hours 6-9       balanced  Dam > Mill: 0 ± 0 L short
      hours 2-7       balanced  Mill > Farm: 0 ± 0 L short
      hour 8          GAIN      Mill > Farm: 50 ± 0 L over
      hour 9          balanced  Mill > Farm: 0 ± 0 L short

    Release of 500 L an hour from Dam, hours 1-5
      hours 2-6       balanced  Mill should get 7,500 ± 0 L in all, and is 0 ± 0 L short
      hours 2-4       LOSS      Mill is 400 ± 0 L short, judged hour by hour (in 2 of these hours)
      hours 4-8       GAIN      Farm should get 7,500 ± 0 L in all, and is 50 ± 0 L over
      hours 4-6       LOSS      Farm is 400 ± 0 L short, judged hour by hour (in 2 of these hours)

    Messages: 42 sent, 0 repeated, 0 lost

    """

  expect_summary(river, expected)
}

test "a steady leak is shown for just the hours in which it exceeds the tolerances" with scenarios {
  river = """
    hours 8
    gauge Dam tolerance 1
    gauge Farm tolerance 1 from Dam 1
    flow Dam 1000
    release Dam 500 hours 0-6
    leak Farm 2
    """

  expected = """
    Final balances
      hour 1          LOSS      Dam > Farm: 3 ± 2 L short
      hours 2-6       balanced  Dam > Farm: 8 ± 10 L short
      hour 7          LOSS      Dam > Farm: 3 ± 2 L short

    Release of 500 L an hour from Dam, hours 0-6
      hours 1-7       balanced  Farm should get 10,501 ± 7 L in all, and is 14 ± 14 L short
      hours 1-7       LOSS      Farm is 6 ± 4 L short, judged hour by hour (in 2 of these hours)

    Messages: 16 sent, 0 repeated, 0 lost

    """

  expect_summary(river, expected, seed: 3)
}

test "a gauge whose meter is off is told what it should get, where that can be traced"
    with scenarios {
  river = """
    hours 10
    gauge Dam tolerance 0
    gauge Creek tolerance 0
    gauge Mill tolerance 0 from Dam 2 from Creek 1
    gauge Farm tolerance 0 from Mill 1
    flow Dam 1000
    flow Creek 200
    release Dam 500 hours 2-5
    withdraw Mill 100
    withdraw Farm 50 hours 7-
    leak Mill 30 hours 4
    meter-off Farm
    meter-off Creek hours 4
    """

  expected = """
    Final balances
      hours 2-3       balanced  Dam + Creek > Mill: 0 ± 0 L short
      hour 4          LOSS      Dam + Creek > Mill: 30 ± 0 L short
      hour 5          unknown   Mill has no reading from Creek
      hours 6-9       balanced  Dam + Creek > Mill: 0 ± 0 L short
      hours 1-9       unknown   Farm has no reading of its own

    Release of 500 L an hour from Dam, hours 2-5
      hours 4-7       LOSS      Mill should get 4,800 ± 0 L in all, and is 30 ± 0 L short (in 3 of these hours)
      hours 5-8       unknown   Farm has no balance
      hours 5-8       unknown   Farm should get 4,700 ± 0 L in all, and has no reading of its own (in 3 of these hours)

    Messages: 64 sent, 0 repeated, 0 lost

    """

  expect_summary(river, expected)
}

test "water that the end of the run overtakes is still on its way" with scenarios {
  river = """
    hours 6
    gauge Dam tolerance 0
    gauge Mill tolerance 0 from Dam 0
    gauge Weir tolerance 0 from Mill 2
    gauge Farm tolerance 0 from Weir 5
    flow Dam 1000
    release Dam 700 hours 3-9
    """

  expected = """
    Final balances
      hours 0-5       balanced  Dam > Mill: 0 ± 0 L short
      hours 2-5       balanced  Mill > Weir: 0 ± 0 L short
      hour 5          balanced  Weir > Farm: 0 ± 0 L short

    Release of 700 L an hour from Dam, hours 3-5
      hours 3-5       balanced  Mill should get 5,100 ± 0 L in all, and is 0 ± 0 L short
      hour 5          balanced  Weir should get 1,700 ± 0 L in all, and is 0 ± 0 L short
      hours 6-7       unknown   1,400 L of the release is still on its way to Weir
      from hour 10    unknown   Farm gets it after the run
      hours 10-12     unknown   2,100 L of the release is still on its way to Farm

    Messages: 42 sent, 0 repeated, 0 lost

    """

  expect_summary(river, expected)
}

test "each release gets its own lines, in order" with scenarios {
  river = """
    hours 8
    gauge Dam tolerance 0
    gauge Farm tolerance 0 from Dam 2
    flow Dam 1000
    release Dam 500 hours 1-6
    release Dam 200 hours 2-3
    leak Farm 80 hours 4
    flow Farm 80 hours 7
    meter-off Farm hours 5-6
    """

  expected = """
    Final balances
      hours 2-3       balanced  Dam > Farm: 0 ± 0 L short
      hour 4          LOSS      Dam > Farm: 80 ± 0 L short
      hours 5-6       unknown   Farm has no reading of its own
      hour 7          GAIN      Dam > Farm: 80 ± 0 L over

    Release of 500 L an hour from Dam, hours 1-6
      hours 3-7       balanced  Farm should get 4,700 ± 0 L in all, and is 0 ± 0 L short (in 3 of these hours)
      hour 4          LOSS      Farm is 80 ± 0 L short, judged hour by hour
      hours 5-6       unknown   Farm should get 3,200 ± 0 L in all, and has no reading of its own
      hour 8          unknown   500 L of the release is still on its way to Farm

    Release of 200 L an hour from Dam, hours 2-3
      hours 4-5       LOSS      Farm should get 1,700 ± 0 L in all, and is 80 ± 0 L short (in 1 of these hours)
      hour 5          unknown   Farm should get 1,700 ± 0 L in all, and has no reading of its own

    Messages: 16 sent, 0 repeated, 0 lost

    """

  expect_summary(river, expected)
}

test "the most water on the longest way is counted exactly" with scenarios {
  river = """
    hours 200
    gauge A tolerance 0
    gauge B tolerance 0 from A 4294967295
    release A {1 << 56}
    """

  expected = """
      from hour 4294967295 unknown   B gets it after the run
      hours 4294967295-4294967494 unknown   14,411,518,807,585,587,200 L of the release is still on its way to B

    Messages:
    """

  with_river(river, () => {
    expect run_command("river --summary").stdout.contains(expected)
  })
}

test "an order acts as a release and a withdrawal, with no report of a release" (seed: u16)
    with scenarios {
  scenario = made_up_scenario(seed)
  orders = made_up_orders(scenario.river, seed)
  plain = file_of(scenario)
  with_orders = plain + orders.map(order => order.text()).join("")
  with_pairs = plain + orders.map(order => order.as_two_lines()).join("")
  files: List<(Str, [u8])> = [
    ("plain", plain.bytes),
    ("ordered", with_orders.bytes),
    ("by_hand", with_pairs.bytes),
  ]

  scenarios.run(main, autostart: false, files: files, () => {
    ordered = run_command("ordered").stdout
    by_hand = run_command("by_hand").stdout
    for heading in ["now", "Final balances", "Messages"] {
      expect sections(ordered, heading).size == 1
      expect sections(ordered, heading) == sections(by_hand, heading)
    }

    reports = sections(ordered, "Release of")
    expect reports.size == sections(run_command("plain").stdout, "Release of").size
    expect reports.all(report => sections(by_hand, "Release of").has(report))
  })
}

// The parts of the output that have this heading.
fn sections(output: Str, heading: Str) -> List<Str> {
  output.split_text("\n\n").filter(part => part.trim_start().starts_with(heading))
}

test "an order is lost, arrived, unchecked or on its way" with scenarios {
  river = """
    hours 8
    gauge Dam tolerance 0
    gauge Mill tolerance 0 from Dam 1
    gauge Farm tolerance 0 from Mill 2
    flow Dam 1000
    order Ann 500 from Dam to Farm hours 4-8
    leak Mill 300 hours 3-4
    meter-off Farm hours 7
    """

  expected = """
    Final balances
      hours 1-2       balanced  Dam > Mill: 0 ± 0 L short
      hours 3-4       LOSS      Dam > Mill: 600 ± 0 L short
      hours 5-7       balanced  Dam > Mill: 0 ± 0 L short
      hours 2-6       balanced  Mill > Farm: 0 ± 0 L short
      hour 7          unknown   Farm has no reading of its own

    Order of 500 L an hour for Ann, from Dam to Farm, leaving in hours 1-5
      hours 3-4       LOSS      Dam > Mill: Ann bears 200 of 600 L
      hours 4-6       arrived   1,300 L
      hour 7          unknown   500 L is unchecked
      hour 8          unknown   500 L is still on its way

    Buyers
      Ann: 2,500 L ordered, 200 lost, 1,300 arrived, 500 unchecked, 500 on its way

    Messages: 34 sent, 0 repeated, 0 lost

    """

  expect_summary(river, expected)
}

test "statements go as the orders were written, and are summed for each buyer" with scenarios {
  river = """
    hours 9
    gauge Dam tolerance 0
    gauge Mill tolerance 0 from Dam 1
    gauge Farm tolerance 0 from Mill 2
    flow Dam 1000
    order Zed 700 from Dam to Farm hours 3-6
    order Ann 300 from Dam to Mill hours 1-2
    order Zed 100 from Dam to Mill hours 3
    leak Mill 205 hours 1
    leak Mill 10 hours 3
    leak Farm 400 hours 3
    flow Farm 90 hours 6
    """

  expected = """
    Final balances
      hour 1          LOSS      Dam > Mill: 205 ± 0 L short
      hour 2          balanced  Dam > Mill: 0 ± 0 L short
      hour 3          LOSS      Dam > Mill: 10 ± 0 L short
      hours 4-8       balanced  Dam > Mill: 0 ± 0 L short
      hour 2          balanced  Mill > Farm: 0 ± 0 L short
      hour 3          LOSS      Mill > Farm: 400 ± 0 L short
      hours 4-5       balanced  Mill > Farm: 0 ± 0 L short
      hour 6          GAIN      Mill > Farm: 90 ± 0 L over
      hours 7-8       balanced  Mill > Farm: 0 ± 0 L short

    Order of 700 L an hour for Zed, from Dam to Farm, leaving in hours 0-3
      hours 1-3       LOSS      Dam > Mill: Zed bears 74 of 215 L (in 2 of these hours)
      hour 3          LOSS      Mill > Farm: Zed bears 168 of 400 L
      hours 3-6       arrived   2,558 L

    Order of 300 L an hour for Ann, from Dam to Mill, leaving in hours 0-1
      hour 1          LOSS      Dam > Mill: Ann bears 30 of 205 L
      hours 1-2       arrived   570 L

    Order of 100 L an hour for Zed, from Dam to Mill, leaving in hour 2
      hour 3          LOSS      Dam > Mill: Zed bears 0 of 10 L
      hour 3          arrived   100 L

    Buyers
      Zed: 2,900 L ordered, 242 lost, 2,658 arrived, 0 unchecked, 0 on its way
      Ann: 600 L ordered, 30 lost, 570 arrived, 0 unchecked, 0 on its way

    Messages: 38 sent, 0 repeated, 0 lost

    """

  expect_summary(river, expected)
}

test "an order rides the whole stretch that spans a gauge with no reading" with scenarios {
  river = """
    hours 7
    gauge Dam tolerance 0
    gauge Lake tolerance 0
    gauge Mill tolerance 0 from Dam 2 from Lake 1
    gauge Farm tolerance 0 from Mill 1
    flow Dam 800
    flow Lake 200
    order Ann 600 from Dam to Mill hours 2-5
    order Bo 400 from Lake to Farm hours 2-6
    leak Farm 100
    meter-off Mill hours 3
    meter-off Lake hours 3
    """

  expected = """
    Final balances
      hour 2          balanced  Dam + Lake > Mill: 0 ± 0 L short
      hour 3          unknown   Mill has no reading of its own
      hour 4          unknown   Mill has no reading from Lake
      hours 5-6       balanced  Dam + Lake > Mill: 0 ± 0 L short
      hours 1-3       LOSS      Mill > Farm: 300 ± 0 L short
      hour 4          LOSS      Dam + Lake > Farm, spanning Mill: 100 ± 0 L short
      hours 5-6       LOSS      Mill > Farm: 200 ± 0 L short

    Order of 600 L an hour for Ann, from Dam to Mill, leaving in hours 0-3
      hour 4          LOSS      Dam + Lake > Farm, spanning Mill: Ann bears 30 of 100 L
      hours 2-5       arrived   1,770 L (in 3 of these hours)
      hour 4          unknown   600 L is unchecked

    Order of 400 L an hour for Bo, from Lake to Farm, leaving in hours 0-4
      hours 2-6       LOSS      Mill > Farm: Bo bears 112 of 400 L (in 4 of these hours)
      hour 4          LOSS      Dam + Lake > Farm, spanning Mill: Bo bears 20 of 100 L
      hours 3-6       arrived   1,124 L (in 3 of these hours)
      hours 2-5       unknown   744 L is unchecked (in 2 of these hours)

    Buyers
      Ann: 2,400 L ordered, 30 lost, 1,770 arrived, 600 unchecked, 0 on its way
      Bo: 2,000 L ordered, 132 lost, 1,124 arrived, 744 unchecked, 0 on its way

    Messages: 50 sent, 0 repeated, 0 lost

    """

  expect_summary(river, expected)
}

test "statements follow the releases, and stop at the run's last hour" with scenarios {
  river = """
    hours 6
    gauge Dam tolerance 0
    gauge Mill tolerance 0 from Dam 1
    gauge Farm tolerance 0 from Mill 2
    flow Dam 1000
    release Dam 500 hours 2-3
    order Cy 900 from Dam to Mill hours 7-9
    order Ann 500 from Dam to Farm hours 5-
    leak Mill 200 hours 3-4
    """

  expected = """
    Final balances
      hours 1-2       balanced  Dam > Mill: 0 ± 0 L short
      hours 3-4       LOSS      Dam > Mill: 400 ± 0 L short
      hour 5          balanced  Dam > Mill: 0 ± 0 L short
      hours 2-5       balanced  Mill > Farm: 0 ± 0 L short

    Release of 500 L an hour from Dam, hours 2-3
      hours 3-4       LOSS      Mill should get 4,000 ± 0 L in all, and is 400 ± 0 L short
      hour 5          LOSS      Farm should get 1,500 ± 0 L in all, and is 200 ± 0 L short
      hour 6          unknown   500 L of the release is still on its way to Farm

    Order of 500 L an hour for Ann, from Dam to Farm, leaving in hours 2-5
      hours 3-4       LOSS      Dam > Mill: Ann bears 100 of 400 L
      hour 5          arrived   450 L
      hours 6-8       unknown   1,450 L is still on its way

    Buyers
      Ann: 2,000 L ordered, 100 lost, 450 arrived, 0 unchecked, 1,450 on its way

    Messages: 26 sent, 0 repeated, 0 lost

    """

  expect_summary(river, expected)
}

test "a statement places a loss that a cut link shows twice" with scenarios {
  river = """
    hours 6
    gauge Dam tolerance 0
    gauge Mill tolerance 0 from Dam 1
    gauge Farm tolerance 0 from Mill 2
    flow Dam 1500
    order Ann 500 from Dam to Farm hours 3-5
    leak Mill 400 hours 2-3
    cut Mill Farm hours 2-
    """

  expected = """
    Final balances
      hour 1          balanced  Dam > Mill: 0 ± 0 L short
      hours 2-3       LOSS      Dam > Mill: 800 ± 0 L short
      hours 4-5       balanced  Dam > Mill: 0 ± 0 L short
      hours 2-3       balanced  Mill > Farm: 0 ± 0 L short
      hours 4-5       LOSS      Dam > Farm, spanning Mill: 800 ± 0 L short

    Order of 500 L an hour for Ann, from Dam to Farm, leaving in hours 0-2
      hours 2-3       LOSS      Dam > Mill: Ann bears 200 of 800 L
      hours 3-5       arrived   1,300 L

    Buyers
      Ann: 1,500 L ordered, 200 lost, 1,300 arrived, 0 unchecked, 0 on its way

    Messages: 50 sent, 0 repeated, 30 lost

    """

  expect_summary(river, expected)
}

test "orders that exceed the inflow share all of a loss, and none that isn't flagged"
    with scenarios {
  river = """
    hours 5
    gauge Dam tolerance 20
    gauge Creek tolerance 0
    gauge Mill tolerance 20 from Dam 1
    gauge Weir tolerance 20 from Mill 0
    gauge Farm tolerance 20 from Weir 1 from Creek 1
    flow Dam 100
    flow Creek 2000
    order Ann 600 from Dam to Farm hours 2-3
    order Bo 400 from Dam to Farm hours 2-3
    withdraw Mill 600 hours 1
    leak Weir 300 hours 1
    leak Weir 15 hours 2
    """

  expected = """
     now hour    inflow withdrawn  expected  measured   missing tolerance  verdict   stretch
       0    0       103         0       103        96         7        40  balanced  Mill > Weir
       1    1     1,108       600       508       495        13        40  balanced  Dam > Mill
       1    1       495         0       495       215       280        40  LOSS      Mill > Weir
       1    1     2,096         0     2,096     2,102        -6        40  balanced  Weir + Creek > Farm
       2    2     1,085         0     1,085     1,118       -33        40  balanced  Dam > Mill
       2    2     1,118         0     1,118     1,092        26        40  balanced  Mill > Weir
       2    2     2,215     1,000     1,215     1,204        11        40  balanced  Weir + Creek > Farm
       3    3       118         0       118       100        18        40  balanced  Dam > Mill
       3    3       100         0       100        81        19        40  balanced  Mill > Weir
       3    3     3,092     1,000     2,092     2,067        25        40  balanced  Weir + Creek > Farm
       4    4       116         0       116       105        11        40  balanced  Dam > Mill
       4    4       105         0       105        94        11        40  balanced  Mill > Weir
       4    4     2,081         0     2,081     2,096       -15        40  balanced  Weir + Creek > Farm

    Final balances
      hours 1-4       balanced  Dam > Mill: 9 ± 160 L short
      hour 0          balanced  Mill > Weir: 7 ± 40 L short
      hour 1          LOSS      Mill > Weir: 280 ± 40 L short
      hours 2-4       balanced  Mill > Weir: 56 ± 120 L short
      hours 1-4       balanced  Weir + Creek > Farm: 15 ± 160 L short

    Order of 600 L an hour for Ann, from Dam to Farm, leaving in hours 0-1
      hour 1          LOSS      Mill > Weir: Ann bears 168 of 280 L
      hours 2-3       arrived   1,032 L

    Order of 400 L an hour for Bo, from Dam to Farm, leaving in hours 0-1
      hour 1          LOSS      Mill > Weir: Bo bears 112 of 280 L
      hours 2-3       arrived   688 L

    Buyers
      Ann: 1,200 L ordered, 168 lost, 1,032 arrived, 0 unchecked, 0 on its way
      Bo: 800 L ordered, 112 lost, 688 arrived, 0 unchecked, 0 on its way

    Messages: 46 sent, 0 repeated, 0 lost

    """

  with_river(river, () => {
    expect run_command("river") == CommandResult { stdout: expected }
  })
}

fn expect_losses(river: Str, stdout: Str, options: Str = "") {
  with_river(river, () => {
    expect run_command("river --losses {options}") == CommandResult { stdout }
  })
}

test "the losses are listed worst first, and added up" with scenarios {
  river = """
    hours 10
    gauge Dam tolerance 0
    gauge Creek tolerance 0
    gauge Mill tolerance 0 from Dam 2 from Creek 1
    gauge Farm tolerance 0 from Mill 1
    flow Dam 1000
    flow Creek 200
    withdraw Mill 100
    leak Mill 200 hours 2-3
    leak Farm 250 hours 3-4
    leak Farm 400 hours 8
    """

  expected = """
    Losses, worst first
      hours 3-8       LOSS      Mill > Farm: 900 ± 0 L short (in 3 of these hours)
      hours 2-3       LOSS      Dam + Creek > Mill: 400 ± 0 L short
    Flagged in all: 1,300 ± 0 L short

    """

  expect_losses(river, expected)
}

test "a gain takes nothing off a listed loss, and ties go by the order of the gauges"
    with scenarios {
  river = """
    hours 9
    gauge Dam tolerance 0
    gauge Lake tolerance 0
    gauge Weir tolerance 0 from Lake 1
    gauge Mill tolerance 0 from Dam 1
    gauge Farm tolerance 0 from Mill 1 from Weir 2
    flow Dam 5000
    flow Lake 3000
    leak Weir 600 hours 7
    leak Mill 300 hours 1-2
    flow Mill 900 hours 5
    leak Farm 601 hours 4
    """

  expected = """
    Losses, worst first
      hour 4          LOSS      Mill + Weir > Farm: 601 ± 0 L short
      hour 7          LOSS      Lake > Weir: 600 ± 0 L short
      hours 1-2       LOSS      Dam > Mill: 600 ± 0 L short
    Flagged in all: 1,801 ± 0 L short

    """

  expect_losses(river, expected, options: "--summary")
}

test "with no hour of loss, the list says that none was flagged" with scenarios {
  river = """
    hours 6
    gauge Dam tolerance 0
    gauge Mill tolerance 0 from Dam 1
    flow Dam 1000
    withdraw Mill 400
    flow Mill 50 hours 3
    """

  expect_losses(river, "No loss was flagged\n")
}

test "only the hours that exceed their own tolerances are listed" with scenarios {
  river = """
    hours 8
    gauge Dam tolerance 10
    gauge Mill tolerance 10 from Dam 1
    gauge Farm tolerance 30 from Mill 1
    flow Dam 1000
    leak Mill 18
    leak Farm 100 hours 4
    """

  expected = """
    Losses, worst first
      hour 4          LOSS      Mill > Farm: 98 ± 40 L short
      hours 1-7       LOSS      Dam > Mill: 79 ± 60 L short (in 3 of these hours)
    Flagged in all: 177 ± 100 L short

    """

  expect_losses(river, expected, options: "--seed 3")
}

test "a loss that a cut link shows twice is listed once" with scenarios {
  river = """
    hours 6
    gauge Dam tolerance 0
    gauge Mill tolerance 0 from Dam 1
    gauge Farm tolerance 0 from Mill 2
    flow Dam 1500
    leak Mill 400 hours 2-3
    cut Mill Farm hours 2-
    """

  expected = """
    Losses, worst first
      hours 2-3       LOSS      Dam > Mill: 800 ± 0 L short
    Flagged in all: 800 ± 0 L short

    """

  expect_losses(river, expected)
}

test "the list needs no message, and names the hours that have no balance" with scenarios {
  river = """
    hours 8
    gauge Dam tolerance 0
    gauge Mill tolerance 0 from Dam 1
    gauge Farm tolerance 0 from Mill 2
    flow Dam 1000
    release Dam 700 hours 2-3
    order Ann 500 from Dam to Farm hours 4-8
    leak Mill 100
    leak Farm 150 hours 4-
    meter-off Dam hours 2
    meter-off Farm hours 7
    drop 100%
    """

  expected = """
    Losses, worst first
      hours 1-7       LOSS      Dam > Mill: 600 ± 0 L short (in 6 of these hours)
      hours 4-6       LOSS      Mill > Farm: 450 ± 0 L short
    Flagged in all: 1,050 ± 0 L short

    Not checked
      hour 3          unknown   Dam > Mill
      hour 7          unknown   Mill > Farm

    """

  expect_losses(river, expected)
}

test "a river that runs dry gets no list of losses" with scenarios {
  river = """
    hours 6
    gauge Dam tolerance 0
    gauge Mill tolerance 0 from Dam 1
    gauge Farm tolerance 0 from Mill 2
    flow Dam 1000
    leak Mill 600 hours 2
    leak Farm 600 hours 4
    """

  stderr = "water: more is taken above Farm than the river holds in hour 4\n"
  with_river(river, () => {
    expect run_command("river --losses") == CommandResult { exit_code: 1, stderr }
  })
}

test "a loss across a silent gauge is listed for the whole stretch spanning it" with scenarios {
  river = """
    hours 8
    gauge Dam tolerance 0
    gauge Mill tolerance 0 from Dam 1
    gauge Farm tolerance 0 from Mill 2
    flow Dam 1000
    leak Mill 300 hours 2-3
    leak Farm 50 hours 7
    meter-off Mill hours 3
    """

  expected = """
    Losses, worst first
      hour 2          LOSS      Dam > Mill: 300 ± 0 L short
      hour 5          LOSS      Dam > Farm, spanning Mill: 300 ± 0 L short
      hour 7          LOSS      Mill > Farm: 50 ± 0 L short
    Flagged in all: 650 ± 0 L short

    """

  expect_losses(river, expected)
}

test "water that couldn't be checked gets no all-clear" with scenarios {
  river = """
    hours 8
    gauge Dam tolerance 0
    gauge Mill tolerance 0 from Dam 1
    gauge Farm tolerance 0 from Mill 1
    flow Dam 1000
    leak Mill 500
    meter-off Dam
    """

  expected = """
    No loss was flagged

    Not checked
      hours 1-7       unknown   Dam > Mill

    """

  expect_losses(river, expected)
}

test "an hour is checked by a balance further down that spans its gauge" with scenarios {
  river = """
    hours 8
    gauge Dam tolerance 0
    gauge Mill tolerance 0 from Dam 1
    gauge Farm tolerance 0 from Mill 1
    flow Dam 1000
    leak Mill 500
    meter-off Mill hours 3-4
    """

  expected = """
    Losses, worst first
      hours 1-7       LOSS      Dam > Mill: 2,500 ± 0 L short (in 5 of these hours)
      hours 4-5       LOSS      Dam > Farm, spanning Mill: 1,000 ± 0 L short
    Flagged in all: 3,500 ± 0 L short

    """

  expect_losses(river, expected)
}

test "a spanning balance can't check the hours at either end of the run" with scenarios {
  river = """
    hours 8
    gauge Dam tolerance 0
    gauge Mill tolerance 0 from Dam 1
    gauge Farm tolerance 0 from Mill 1
    flow Dam 1000
    leak Mill 500 hours 6-7
    meter-off Mill
    """

  expected = """
    Losses, worst first
      hour 7          LOSS      Dam > Farm, spanning Mill: 500 ± 0 L short
    Flagged in all: 500 ± 0 L short

    Not checked
      hour 7          unknown   Dam > Mill
      hour 1          unknown   Mill > Farm

    """

  expect_losses(river, expected)
}

test "unchecked stretches go by the file's order, and say if they skip hours" with scenarios {
  river = """
    hours 10
    gauge Dam tolerance 0
    gauge Spring tolerance 0
    gauge Creek tolerance 0 from Spring 1
    gauge Mill tolerance 0 from Creek 1 from Dam 2
    gauge Farm tolerance 0 from Mill 1
    flow Dam 1000
    flow Spring 1000
    meter-off Spring hours 2
    meter-off Creek hours 3-5
    meter-off Dam hours 4
    meter-off Farm hours 8-
    leak Farm 300 hours 7-
    drop 100%
    """

  expected = """
    Losses, worst first
      hour 7          LOSS      Mill > Farm: 300 ± 0 L short
    Flagged in all: 300 ± 0 L short

    Not checked
      hours 3-5       unknown   Spring > Creek (in 2 of these hours)
      hours 4-6       unknown   Creek + Dam > Mill (in 2 of these hours)
      hours 8-9       unknown   Mill > Farm

    """

  expect_losses(river, expected)
}

test "a stretch is unchecked if the run ends before its first balance" with scenarios {
  river = """
    hours 8
    gauge Dam tolerance 0
    gauge Mill tolerance 0 from Dam 1
    gauge Farm tolerance 0 from Mill 1
    flow Dam 1000
    gauge Sea tolerance 0 from Farm 8
    leak Sea 400
    meter-off Farm hours 5
    """

  expected = """
    No loss was flagged

    Not checked
      hour 5          unknown   Mill > Farm
      from hour 8     unknown   Farm > Sea: the run ends before its first balance

    """

  expect_losses(river, expected)
}

test "the list of losses is the model's, going by a whole run with its radios" (seed: u16)
    with scenarios {
  scenario = made_up_scenario(seed)
  orders = made_up_orders(scenario.river, seed)
  file = file_of(scenario) + orders.map(order => order.text()).join("")
  ordered = river_file.parse(file)
  run = finished(ordered, seed)
  expected = model_losses.losses(Model { river: ordered.river, gauges: run.gauges })
  expect_losses(file, expected, options: "--seed {seed}")
}

test "with no file it runs the demo, and a seed repeats a run" with scenarios {
  with_river(demo, () => {
    expect run_command("") == run_command("river --seed 1")
    expect run_command("") != run_command("--seed 2")
    expect run_command("").stdout.contains("LOSS      Dam + Alder > Weir, spanning Mill\n")
  })
}

test "a seed gives the demo the same errors and the same luck in every build" with scenarios {
  expected = """
    Final balances
      hours 2-3       balanced  Dam + Alder > Mill: 5 ± 2,600 L short
      hours 4-6       LOSS      Dam + Alder > Mill: 25,854 ± 3,900 L short
      hours 7-11      balanced  Dam + Alder > Mill: 1,429 ± 6,500 L over
      hours 1-8       balanced  Mill > Weir: 1,369 ± 9,600 L short
      hour 9          unknown   Weir has no reading of its own
      hours 10-11     balanced  Mill > Weir: 818 ± 2,400 L over
      hours 2-9       balanced  Weir > Ferry: 554 ± 10,400 L over
      hour 10         LOSS      Weir > Ferry: 3,451 ± 1,300 L short
      hour 11         LOSS      Mill > Ferry, spanning Weir: 3,483 ± 1,300 L short

    Release of 60,000 L an hour from Dam, hours 2-4
      hours 4-6       LOSS      Mill should get 545,552 ± 2,100 L in all, and is 25,854 ± 3,900 L short
      hours 5-7       LOSS      Weir should get 530,552 ± 2,100 L in all, and is 25,855 ± 3,900 L short
      hours 7-9       LOSS      Ferry should get 494,552 ± 2,100 L in all, and is 25,385 ± 4,200 L short

    Messages: 96 sent, 6 repeated, 27 lost

    """

  with_river("", () => {
    expect run_command("--summary --seed 7") == CommandResult { stdout: expected }
  })
}

fn expect_refusal(text: Str, message: Str) {
  with_river(text, () => {
    expect run_command("river") == CommandResult { exit_code: 1, stderr: "water: {message}\n" }
  })
}

test "a mistake in the file is reported with its line" with scenarios {
  expect_refusal("hours 1\nleak Mill 5", "line 2: no earlier line has a gauge named Mill")
}

test "a fork is refused, and a comment counts as a line" with scenarios {
  river = """
    hours 4
    gauge Dam tolerance 0
    gauge Mill tolerance 0 from Dam 1
    # The canal leaves the river here.
    gauge Canal tolerance 0 from Dam 2
    """

  expect_refusal(river, "line 5: Dam already flows into a gauge")
}

test "an order can't leave before hour 0" with scenarios {
  river = """
    hours 8
    gauge Dam tolerance 0
    gauge Mill tolerance 0 from Dam 1
    gauge Farm tolerance 0 from Mill 2
    flow Dam 1000
    order Ann 500 from Dam to Farm hours 2-5
    """

  expect_refusal(
    river,
    "line 6: the water would leave Dam before hour 0: the earliest hour at Farm is 3",
  )
}

test "an order can't go to another branch" with scenarios {
  river = """
    hours 8
    gauge Dam tolerance 0
    gauge Lake tolerance 0
    gauge Mill tolerance 0 from Dam 1
    gauge Farm tolerance 0 from Mill 2 from Lake 1
    flow Dam 1000
    order Ann 500 from Lake to Mill hours 4-5
    """

  expect_refusal(river, "line 7: Mill isn't below Lake")
}

test "what the whole file lacks is reported with no line" with scenarios {
  expect_refusal("", "there's no `hours` line")
}

test "a river that runs dry is refused before anything is printed" with scenarios {
  (window, time) = each((" hours 3", "in hour 3"), ("", "before hour 0"))
  expect_refusal(
    "{silent_mill}\nleak Weir 1200{window}",
    "more is taken above Weir than the river holds {time}",
  )
}

test "a missing file exits with 2" with scenarios {
  command = each("x", "x --losses")
  with_river("", () => {
    expect run_command(command)
      == CommandResult { exit_code: 2, stderr: "water: \"x\": no such file or folder\n" }
  })
}
