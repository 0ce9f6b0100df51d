// The command as a whole: its output, its options and its refusals. The command_*.tests files run
// it on one subject each.
import server/scenarios { CommandResult, run_command }
import ./command { expect_refusal, with_river }
import ./made_up { file_of, made_up_scenario }
import ./model_text

// The meters are exact, so every figure can be worked out by hand.
const silent_mill = """
  hours 4
  patience 1
  gauge Dam tolerance 0
  gauge Alder tolerance 0
  gauge Mill tolerance 0 from Dam 1 from Alder 0
  gauge Weir tolerance 0 from Mill 0
  flow Dam 1000
  flow Alder 200
  release Dam 500 hours 1
  withdraw Mill 30
  withdraw Weir 4
  leak Mill 100 hours 2
  flow Weir 7 hours 1
  radio-off Mill hours 2-3
  meter-off Alder hours 3
  """

const silent_mill_journal = """
   now hour    inflow withdrawn  expected  measured   missing tolerance  verdict   stretch
     0    0     1,170         4     1,166     1,166         0         0  balanced  Mill > Weir
     1    1     1,200        30     1,170     1,170         0         0  balanced  Dam + Alder > Mill
     1    1     1,170         4     1,166     1,173        -7         0  GAIN      Mill > Weir
     3    2         -         -         -         -         -         -  unknown   Mill has no reading from Alder
     3    2     1,700        34     1,666     1,566       100         0  LOSS      Dam + Alder > Weir, spanning Mill
     4    2     1,700        30     1,670     1,570       100         0  LOSS      Dam + Alder > Mill (revised)
     4    3         -         -         -         -         -         -  unknown   Mill has no reading from Alder
     4    2     1,570         4     1,566     1,566         0         0  balanced  Mill > Weir (revised)
     4    3     1,170         4     1,166     1,166         0         0  balanced  Mill > Weir

  """

const silent_mill_summary = """
  Final balances
    hour 1          balanced  Dam + Alder > Mill: 0 ± 0 L short
    hour 2          LOSS      Dam + Alder > Mill: 100 ± 0 L short
    hour 3          unknown   Mill has no reading from Alder
    hour 0          balanced  Mill > Weir: 0 ± 0 L short
    hour 1          GAIN      Mill > Weir: 7 ± 0 L over
    hours 2-3       balanced  Mill > Weir: 0 ± 0 L short

  Release of 500 L an hour from Dam, hour 1
    hour 2          LOSS      Mill should get 1,670 ± 0 L in all, and is 100 ± 0 L short
    hour 2          LOSS      Weir should get 1,666 ± 0 L in all, and is 100 ± 0 L short

  """

test "balances are printed as they're posted, and revised" with scenarios {
  with_river(silent_mill, () => {
    ending = run_command("river --summary").stdout
    expect ending.starts_with(silent_mill_summary)
    expect run_command("river") == CommandResult { stdout: "{silent_mill_journal}\n{ending}" }
  })
}

test "all that's printed of a made-up river is what the model says" (seed: u16) with scenarios {
  scenario = made_up_scenario(seed)
  river = scenario.river
  var simulation = Simulation(scenario, seed), rows = List<Text>()
  while simulation.step() is some(postings) {
    for posting in postings {
      rows.push(model_text.journal_row(river, simulation.now, posting))
    }
  }

  ending = model_text.final_balances(river, simulation.gauges)
    + model_text.releases(river, simulation.gauges)
    + "\n{summary.traffic(simulation.network.traffic)}"

  with_river(file_of(scenario), () => {
    expect run_command("river --seed {seed} --summary") == CommandResult { stdout: ending }

    output = run_command("river --seed {seed}").stdout
    (table, rest) = output.cut_text("\n\n")
    expect rest == ending
    expect table.lines()[1..].map(row => row.words().list().join(" ")) == rows
  })
}

test "with no file it runs the demo, and a seed repeats a run" with scenarios {
  with_river(demo, () => {
    expect run_command("") == run_command("river --seed 1")
    expect run_command("") != run_command("--seed 2")
    expect run_command("").stdout.contains("LOSS      Dam + Alder > Weir, spanning Mill\n")
  })
}

test "a seed gives the demo the same errors and the same luck in every build" with scenarios {
  expected = """
    Final balances
      hours 2-3       balanced  Dam + Alder > Mill: 5 ± 2,600 L short
      hours 4-6       LOSS      Dam + Alder > Mill: 25,854 ± 3,900 L short
      hours 7-11      balanced  Dam + Alder > Mill: 1,429 ± 6,500 L over
      hours 1-8       balanced  Mill > Weir: 1,369 ± 9,600 L short
      hour 9          unknown   Weir has no reading of its own
      hours 10-11     balanced  Mill > Weir: 818 ± 2,400 L over
      hours 2-9       balanced  Weir > Ferry: 554 ± 10,400 L over
      hour 10         LOSS      Weir > Ferry: 3,451 ± 1,300 L short
      hour 11         LOSS      Mill > Ferry, spanning Weir: 3,483 ± 1,300 L short

    Release of 60,000 L an hour from Dam, hours 2-4
      hours 4-6       LOSS      Mill should get 545,552 ± 2,100 L in all, and is 25,854 ± 3,900 L short
      hours 5-7       LOSS      Weir should get 530,552 ± 2,100 L in all, and is 25,855 ± 3,900 L short
      hours 7-9       LOSS      Ferry should get 494,552 ± 2,100 L in all, and is 25,385 ± 4,200 L short

    Messages: 96 sent, 6 repeated, 27 lost

    """

  with_river("", () => {
    expect run_command("--summary --seed 7") == CommandResult { stdout: expected }
  })
}

test "a mistake in the file is reported with its line" with scenarios {
  expect_refusal("hours 1\nleak Mill 5", "line 2: no earlier line has a gauge named Mill")
}

test "a fork is refused, and a comment counts as a line" with scenarios {
  river = """
    hours 4
    gauge Dam tolerance 0
    gauge Mill tolerance 0 from Dam 1
    # The canal leaves the river here.
    gauge Canal tolerance 0 from Dam 2
    """

  expect_refusal(river, "line 5: Dam already flows into a gauge")
}

test "what the whole file lacks is reported with no line" with scenarios {
  expect_refusal("", "there's no `hours` line")
}

test "a river that runs dry is refused before anything is printed" with scenarios {
  (window, time) = each((" hours 3", "in hour 3"), ("", "before hour 0"))
  expect_refusal(
    "{silent_mill}\nleak Weir 1200{window}",
    "more is taken above Weir than the river holds {time}",
  )
}

test "a missing file exits with 2" with scenarios {
  command = each("x", "x --losses")
  with_river("", () => {
    expect run_command(command)
      == CommandResult { exit_code: 2, stderr: "water: \"x\": no such file or folder\n" }
  })
}
