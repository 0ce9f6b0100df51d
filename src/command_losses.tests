// What the command prints with `--losses`.
import server/scenarios { CommandResult, run_command }
import ./command { expect_losses, with_river }
import ./made_up { file_of, finished, made_up_orders, made_up_scenario }
import ./model { Model }
import ./model_losses
import ./river_file

test "the losses are listed worst first, and added up" with scenarios {
  river = """
    hours 10
    gauge Dam tolerance 0
    gauge Creek tolerance 0
    gauge Mill tolerance 0 from Dam 2 from Creek 1
    gauge Farm tolerance 0 from Mill 1
    flow Dam 1000
    flow Creek 200
    withdraw Mill 100
    leak Mill 200 hours 2-3
    leak Farm 250 hours 3-4
    leak Farm 400 hours 8
    """

  expected = """
    Losses, worst first
      hours 3-8       LOSS      Mill > Farm: 900 ± 0 L short (in 3 of these hours)
      hours 2-3       LOSS      Dam + Creek > Mill: 400 ± 0 L short
    Flagged in all: 1,300 ± 0 L short

    """

  expect_losses(river, expected)
}

test "a gain takes nothing off a listed loss, and ties go by the order of the gauges"
    with scenarios {
  river = """
    hours 9
    gauge Dam tolerance 0
    gauge Lake tolerance 0
    gauge Weir tolerance 0 from Lake 1
    gauge Mill tolerance 0 from Dam 1
    gauge Farm tolerance 0 from Mill 1 from Weir 2
    flow Dam 5000
    flow Lake 3000
    leak Weir 600 hours 7
    leak Mill 300 hours 1-2
    flow Mill 900 hours 5
    leak Farm 601 hours 4
    """

  expected = """
    Losses, worst first
      hour 4          LOSS      Mill + Weir > Farm: 601 ± 0 L short
      hour 7          LOSS      Lake > Weir: 600 ± 0 L short
      hours 1-2       LOSS      Dam > Mill: 600 ± 0 L short
    Flagged in all: 1,801 ± 0 L short

    """

  expect_losses(river, expected, options: "--summary")
}

test "with no hour of loss, the list says that none was flagged" with scenarios {
  river = """
    hours 6
    gauge Dam tolerance 0
    gauge Mill tolerance 0 from Dam 1
    flow Dam 1000
    withdraw Mill 400
    flow Mill 50 hours 3
    """

  expect_losses(river, "No loss was flagged\n")
}

test "only the hours that exceed their own tolerances are listed" with scenarios {
  river = """
    hours 8
    gauge Dam tolerance 10
    gauge Mill tolerance 10 from Dam 1
    gauge Farm tolerance 30 from Mill 1
    flow Dam 1000
    leak Mill 18
    leak Farm 100 hours 4
    """

  expected = """
    Losses, worst first
      hour 4          LOSS      Mill > Farm: 98 ± 40 L short
      hours 1-7       LOSS      Dam > Mill: 79 ± 60 L short (in 3 of these hours)
    Flagged in all: 177 ± 100 L short

    """

  expect_losses(river, expected, options: "--seed 3")
}

test "a loss that a cut link shows twice is listed once" with scenarios {
  river = """
    hours 6
    gauge Dam tolerance 0
    gauge Mill tolerance 0 from Dam 1
    gauge Farm tolerance 0 from Mill 2
    flow Dam 1500
    leak Mill 400 hours 2-3
    cut Mill Farm hours 2-
    """

  expected = """
    Losses, worst first
      hours 2-3       LOSS      Dam > Mill: 800 ± 0 L short
    Flagged in all: 800 ± 0 L short

    """

  expect_losses(river, expected)
}

test "the list needs no message, and names the hours that have no balance" with scenarios {
  river = """
    hours 8
    gauge Dam tolerance 0
    gauge Mill tolerance 0 from Dam 1
    gauge Farm tolerance 0 from Mill 2
    flow Dam 1000
    release Dam 700 hours 2-3
    order Ann 500 from Dam to Farm hours 4-8
    leak Mill 100
    leak Farm 150 hours 4-
    meter-off Dam hours 2
    meter-off Farm hours 7
    drop 100%
    """

  expected = """
    Losses, worst first
      hours 1-7       LOSS      Dam > Mill: 600 ± 0 L short (in 6 of these hours)
      hours 4-6       LOSS      Mill > Farm: 450 ± 0 L short
    Flagged in all: 1,050 ± 0 L short

    Not checked
      hour 3          unknown   Dam > Mill
      hour 7          unknown   Mill > Farm

    """

  expect_losses(river, expected)
}

test "a loss across a silent gauge is listed for the whole stretch spanning it" with scenarios {
  river = """
    hours 8
    gauge Dam tolerance 0
    gauge Mill tolerance 0 from Dam 1
    gauge Farm tolerance 0 from Mill 2
    flow Dam 1000
    leak Mill 300 hours 2-3
    leak Farm 50 hours 7
    meter-off Mill hours 3
    """

  expected = """
    Losses, worst first
      hour 2          LOSS      Dam > Mill: 300 ± 0 L short
      hour 5          LOSS      Dam > Farm, spanning Mill: 300 ± 0 L short
      hour 7          LOSS      Mill > Farm: 50 ± 0 L short
    Flagged in all: 650 ± 0 L short

    """

  expect_losses(river, expected)
}

test "water that couldn't be checked gets no all-clear" with scenarios {
  river = """
    hours 8
    gauge Dam tolerance 0
    gauge Mill tolerance 0 from Dam 1
    gauge Farm tolerance 0 from Mill 1
    flow Dam 1000
    leak Mill 500
    meter-off Dam
    """

  expected = """
    No loss was flagged

    Not checked
      hours 1-7       unknown   Dam > Mill

    """

  expect_losses(river, expected)
}

test "an hour is checked by a balance further down that spans its gauge" with scenarios {
  river = """
    hours 8
    gauge Dam tolerance 0
    gauge Mill tolerance 0 from Dam 1
    gauge Farm tolerance 0 from Mill 1
    flow Dam 1000
    leak Mill 500
    meter-off Mill hours 3-4
    """

  expected = """
    Losses, worst first
      hours 1-7       LOSS      Dam > Mill: 2,500 ± 0 L short (in 5 of these hours)
      hours 4-5       LOSS      Dam > Farm, spanning Mill: 1,000 ± 0 L short
    Flagged in all: 3,500 ± 0 L short

    """

  expect_losses(river, expected)
}

test "a spanning balance can't check the hours at either end of the run" with scenarios {
  river = """
    hours 8
    gauge Dam tolerance 0
    gauge Mill tolerance 0 from Dam 1
    gauge Farm tolerance 0 from Mill 1
    flow Dam 1000
    leak Mill 500 hours 6-7
    meter-off Mill
    """

  expected = """
    Losses, worst first
      hour 7          LOSS      Dam > Farm, spanning Mill: 500 ± 0 L short
    Flagged in all: 500 ± 0 L short

    Not checked
      hour 7          unknown   Dam > Mill
      hour 1          unknown   Mill > Farm

    """

  expect_losses(river, expected)
}

test "unchecked stretches go by the file's order, and say if they skip hours" with scenarios {
  river = """
    hours 10
    gauge Dam tolerance 0
    gauge Spring tolerance 0
    gauge Creek tolerance 0 from Spring 1
    gauge Mill tolerance 0 from Creek 1 from Dam 2
    gauge Farm tolerance 0 from Mill 1
    flow Dam 1000
    flow Spring 1000
    meter-off Spring hours 2
    meter-off Creek hours 3-5
    meter-off Dam hours 4
    meter-off Farm hours 8-
    leak Farm 300 hours 7-
    drop 100%
    """

  expected = """
    Losses, worst first
      hour 7          LOSS      Mill > Farm: 300 ± 0 L short
    Flagged in all: 300 ± 0 L short

    Not checked
      hours 3-5       unknown   Spring > Creek (in 2 of these hours)
      hours 4-6       unknown   Creek + Dam > Mill (in 2 of these hours)
      hours 8-9       unknown   Mill > Farm

    """

  expect_losses(river, expected)
}

test "a stretch is unchecked if the run ends before its first balance" with scenarios {
  river = """
    hours 8
    gauge Dam tolerance 0
    gauge Mill tolerance 0 from Dam 1
    gauge Farm tolerance 0 from Mill 1
    flow Dam 1000
    gauge Sea tolerance 0 from Farm 8
    leak Sea 400
    meter-off Farm hours 5
    """

  expected = """
    No loss was flagged

    Not checked
      hour 5          unknown   Mill > Farm
      from hour 8     unknown   Farm > Sea: the run ends before its first balance

    """

  expect_losses(river, expected)
}

test "the list of losses is the model's, going by a whole run with its radios" (seed: u16)
    with scenarios {
  scenario = made_up_scenario(seed)
  orders = made_up_orders(scenario.river, seed)
  file = file_of(scenario) + orders.map(order => order.text()).join("")
  ordered = river_file.parse(file)
  run = finished(ordered, seed)
  expected = model_losses.losses(Model { river: ordered.river, gauges: run.gauges })
  expect_losses(file, expected, options: "--seed {seed}")
}

test "a river that runs dry gets no list of losses" with scenarios {
  river = """
    hours 6
    gauge Dam tolerance 0
    gauge Mill tolerance 0 from Dam 1
    gauge Farm tolerance 0 from Mill 2
    flow Dam 1000
    leak Mill 600 hours 2
    leak Farm 600 hours 4
    """

  stderr = "water: more is taken above Farm than the river holds in hour 4\n"
  with_river(river, () => {
    expect run_command("river --losses") == CommandResult { exit_code: 1, stderr }
  })
}
