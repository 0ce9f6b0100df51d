// These tests run the real main on a simulated machine.
import server/scenarios { CommandResult, run_command }

// Runs a test's commands on a machine whose file `river` holds this text.
fn with_river(text: Str, scene: fn()) {
  scenarios.run(main, autostart: false, files: [("river", text)], scene)
}

// The meters are exact, so every figure can be worked out by hand.
const silent_mill = """
  hours 4
  patience 1
  gauge Dam tolerance 0
  gauge Alder tolerance 0
  gauge Mill tolerance 0 from Dam 1 from Alder 0
  gauge Weir tolerance 0 from Mill 0
  flow Dam 1000
  flow Alder 200
  release Dam 500 hours 1
  withdraw Mill 30
  withdraw Weir 4
  leak Mill 100 hours 2
  flow Weir 7 hours 1
  radio-off Mill hours 2-3
  meter-off Alder hours 3
  """

const silent_mill_journal = """
   now hour    inflow withdrawn  expected  measured   missing tolerance  verdict   stretch
     0    0     1,170         4     1,166     1,166         0         0  balanced  Mill > Weir
     1    1     1,200        30     1,170     1,170         0         0  balanced  Dam + Alder > Mill
     1    1     1,170         4     1,166     1,173        -7         0  GAIN      Mill > Weir
     3    2         -         -         -         -         -         -  unknown   Mill has no reading from Alder
     3    2     1,700        34     1,666     1,566       100         0  LOSS      Dam + Alder > Weir, spanning Mill
     4    2     1,700        30     1,670     1,570       100         0  LOSS      Dam + Alder > Mill (revised)
     4    3         -         -         -         -         -         -  unknown   Mill has no reading from Alder
     4    2     1,570         4     1,566     1,566         0         0  balanced  Mill > Weir (revised)
     4    3     1,170         4     1,166     1,166         0         0  balanced  Mill > Weir

  """

test "balances are printed as they're posted, and revised" with scenarios {
  with_river(silent_mill, () => {
    expect run_command("river") == CommandResult { stdout: silent_mill_journal }
  })
}

test "with no file it runs the demo, and a seed repeats a run" with scenarios {
  with_river(demo, () => {
    expect run_command("") == run_command("river --seed 1")
    expect run_command("") != run_command("--seed 2")
    expect run_command("").stdout.contains("LOSS      Dam + Alder > Weir, spanning Mill\n")
  })
}

fn expect_refusal(text: Str, message: Str) {
  with_river(text, () => {
    expect run_command("river") == CommandResult { exit_code: 1, stderr: "water: {message}\n" }
  })
}

test "a mistake in the file is reported with its line" with scenarios {
  expect_refusal("hours 1\nleak Mill 5", "line 2: no earlier line has a gauge named Mill")
}

test "a river that runs dry is refused before anything is printed" with scenarios {
  (window, time) = each((" hours 3", "in hour 3"), ("", "before hour 0"))
  expect_refusal(
    "{silent_mill}\nleak Weir 1200{window}",
    "more is taken above Weir than the river holds {time}",
  )
}

test "a missing file exits with 2" with scenarios {
  with_river("", () => {
    expect run_command("x")
      == CommandResult { exit_code: 2, stderr: "water: \"x\": no such file or folder\n" }
  })
}
