// What the command prints when readings come late, or by way of other gauges.
import server/scenarios { CommandResult, run_command }
import ./command { expect_summary, with_files, with_river }

// Ten gauges in a line, an hour apart, where only the first and the last take readings.
fn eight_failed_meters() -> Text {
  var river = "hours 20\ngauge G0 tolerance 0\nflow G0 1000\n"
  for id in 1..=9 { river += "gauge G{id} tolerance 0 from G{id - 1} 1\n" }
  for id in 1..=8 { river += "meter-off G{id}\n" }
  river
}

test "a bridged loss is placed when the radio is back, in the journal's order" with scenarios {
  river = """
    hours 6
    patience 1
    gauge Dam tolerance 0
    gauge Mill tolerance 0 from Dam 1
    gauge Farm tolerance 0 from Mill 1
    flow Dam 1000
    withdraw Mill 100
    withdraw Farm 30
    leak Mill 200 hours 3
    radio-off Mill hours 3-5
    """

  expected = """
     now hour    inflow withdrawn  expected  measured   missing tolerance  verdict   stretch
       1    1     1,000       100       900       900         0         0  balanced  Dam > Mill
       1    1       900        30       870       870         0         0  balanced  Mill > Farm
       2    2     1,000       100       900       900         0         0  balanced  Dam > Mill
       2    2       900        30       870       870         0         0  balanced  Mill > Farm
       3    3     1,000       100       900       700       200         0  LOSS      Dam > Mill
       3    3       900        30       870       870         0         0  balanced  Mill > Farm
       5    4         -         -         -         -         -         -  unknown   Mill has no reading from Dam
       5    4     1,000       130       870       670       200         0  LOSS      Dam > Farm, spanning Mill
       6    4     1,000       100       900       900         0         0  balanced  Dam > Mill (revised)
       6    5     1,000       100       900       900         0         0  balanced  Dam > Mill
       6    4       700        30       670       670         0         0  balanced  Mill > Farm (revised)
       6    5       900        30       870       870         0         0  balanced  Mill > Farm

    Final balances
      hours 1-2       balanced  Dam > Mill: 0 ± 0 L short
      hour 3          LOSS      Dam > Mill: 200 ± 0 L short
      hours 4-5       balanced  Dam > Mill: 0 ± 0 L short
      hours 1-5       balanced  Mill > Farm: 0 ± 0 L short

    Messages: 26 sent, 0 repeated, 6 lost

    """

  with_river(river, () => {
    expect run_command("river") == CommandResult { stdout: expected }
  })
}

test "a radio's outages may be in any order, and may overlap" with scenarios {
  river = """
    hours 8
    gauge Dam tolerance 0
    gauge Mill tolerance 0 from Dam 1
    gauge Farm tolerance 0 from Mill 1
    flow Dam 1000
    radio-off Mill hours 6
    radio-off Mill hours 2-5
    radio-off Mill hours 3
    radio-off Mill hours 3
    radio-off Farm hours 7-10
    leak Mill 500 hours 3-4
    """

  expected = """
    Final balances
      hours 1-2       balanced  Dam > Mill: 0 ± 0 L short
      hours 3-4       LOSS      Dam > Mill: 1,000 ± 0 L short
      hours 5-7       balanced  Dam > Mill: 0 ± 0 L short
      hours 1-7       balanced  Mill > Farm: 0 ± 0 L short

    Messages: 33 sent, 0 repeated, 15 lost

    """

  expect_summary(river, expected)
}

test "a theft is flagged days after an outage, below two failing meters" with scenarios {
  var river = """
    hours 720
    gauge Dam tolerance 0
    gauge Mill tolerance 0 from Dam 1
    gauge Farm tolerance 0 from Mill 1
    gauge Sea tolerance 0 from Farm 1
    flow Dam 1000
    cut Dam Sea
    cut Mill Sea
    meter-off Farm
    leak Mill 500 hours 701

    """

  for hour in 1..720 by 2 { river += "meter-off Mill hours {hour}\n" }
  outage = river + "radio-off Sea hours 100-599"
  with_files([("calm", river), ("outage", outage)], () => {
    output = run_command("outage --summary").stdout
    theft = "  hour 703        LOSS      Dam > Sea, spanning Mill and Farm: 500 ± 0 L short"
    expect output.lines().filter(row => row.contains("LOSS")) == [theft]

    (balances, _) = output.cut_text("Messages:")
    expect run_command("calm --summary").stdout.starts_with(balances)
  })
}

// G9 can't reach G0, and its neighbor G8 can't reach any gauge above it. So G0's readings can only
// come from G1 to G7.
test "a far reading is asked of the gauges in between, so the theft is flagged" with scenarios {
  lines = """
    withdraw G2 100
    leak G4 300 hours 10
    cut G0 G9
    cut G0 G8
    cut G1 G8
    cut G2 G8
    cut G3 G8
    cut G4 G8
    cut G5 G8
    cut G6 G8
    cut G7 G8
    """

  expected = """
    Final balances
      hours 1-19      unknown   G1 has no reading of its own
      hours 1-19      unknown   G2 has no reading of its own
      hours 1-19      unknown   G3 has no reading of its own
      hours 1-19      unknown   G4 has no reading of its own
      hours 1-19      unknown   G5 has no reading of its own
      hours 1-19      unknown   G6 has no reading of its own
      hours 1-19      unknown   G7 has no reading of its own
      hours 1-19      unknown   G8 has no reading of its own
      hours 1-8       unknown   G9 has no reading from G8
      hours 9-14      balanced  G0 > G9, spanning G1 and G2 and G3 and G4 and G5 and G6 and G7 and G8: 0 ± 0 L short
      hour 15         LOSS      G0 > G9, spanning G1 and G2 and G3 and G4 and G5 and G6 and G7 and G8: 300 ± 0 L short
      hours 16-19     balanced  G0 > G9, spanning G1 and G2 and G3 and G4 and G5 and G6 and G7 and G8: 0 ± 0 L short

    Messages: 1,482 sent, 0 repeated, 53 lost

    """

  expect_summary(eight_failed_meters() + lines, expected)
}

test "a long row of failed meters is bridged with no patience, on a bad network" with scenarios {
  lines = """
    leak G4 300 hours 10
    patience 0
    linger 60
    drop 20%
    repeat 20%
    delay 2
    """

  expected = """
    Final balances
      hours 1-19      unknown   G1 has no reading of its own
      hours 1-19      unknown   G2 has no reading of its own
      hours 1-19      unknown   G3 has no reading of its own
      hours 1-19      unknown   G4 has no reading of its own
      hours 1-19      unknown   G5 has no reading of its own
      hours 1-19      unknown   G6 has no reading of its own
      hours 1-19      unknown   G7 has no reading of its own
      hours 1-19      unknown   G8 has no reading of its own
      hours 1-8       unknown   G9 has no reading from G8
      hours 9-14      balanced  G0 > G9, spanning G1 and G2 and G3 and G4 and G5 and G6 and G7 and G8: 0 ± 0 L short
      hour 15         LOSS      G0 > G9, spanning G1 and G2 and G3 and G4 and G5 and G6 and G7 and G8: 300 ± 0 L short
      hours 16-19     balanced  G0 > G9, spanning G1 and G2 and G3 and G4 and G5 and G6 and G7 and G8: 0 ± 0 L short

    Messages: 1,202 sent, 170 repeated, 250 lost

    """

  expect_summary(eight_failed_meters() + lines, expected, seed: 5)
}
