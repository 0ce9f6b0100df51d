// What the command makes of an order.
import server/scenarios { CommandResult, run_command }
import ./command { expect_refusal, expect_summary, with_files, with_river }
import ./made_up { file_of, made_up_orders, made_up_scenario }

// The parts of the output that have this heading.
fn sections(output: Str, heading: Str) -> List<Str> {
  output.split_text("\n\n").filter(part => part.trim_start().starts_with(heading))
}

test "an order acts as a release and a withdrawal, with no report of a release" (seed: u16)
    with scenarios {
  scenario = made_up_scenario(seed)
  orders = made_up_orders(scenario.river, seed)
  plain = file_of(scenario)
  with_orders = plain + orders.map(order => order.text()).join("")
  with_pairs = plain + orders.map(order => order.as_two_lines()).join("")
  files: List<(Str, [u8])> = [
    ("plain", plain.bytes),
    ("ordered", with_orders.bytes),
    ("by_hand", with_pairs.bytes),
  ]

  with_files(files, () => {
    ordered = run_command("ordered").stdout
    by_hand = run_command("by_hand").stdout
    for heading in ["now", "Final balances", "Messages"] {
      expect sections(ordered, heading).size == 1
      expect sections(ordered, heading) == sections(by_hand, heading)
    }

    reports = sections(ordered, "Release of")
    expect reports.size == sections(run_command("plain").stdout, "Release of").size
    expect reports.all(report => sections(by_hand, "Release of").has(report))
  })
}

test "an order is lost, arrived, unchecked or on its way" with scenarios {
  river = """
    hours 8
    gauge Dam tolerance 0
    gauge Mill tolerance 0 from Dam 1
    gauge Farm tolerance 0 from Mill 2
    flow Dam 1000
    order Ann 500 from Dam to Farm hours 4-8
    leak Mill 300 hours 3-4
    meter-off Farm hours 7
    """

  expected = """
    Final balances
      hours 1-2       balanced  Dam > Mill: 0 ± 0 L short
      hours 3-4       LOSS      Dam > Mill: 600 ± 0 L short
      hours 5-7       balanced  Dam > Mill: 0 ± 0 L short
      hours 2-6       balanced  Mill > Farm: 0 ± 0 L short
      hour 7          unknown   Farm has no reading of its own

    Order of 500 L an hour for Ann, from Dam to Farm, leaving in hours 1-5
      hours 3-4       LOSS      Dam > Mill: Ann bears 200 of 600 L
      hours 4-6       arrived   1,300 L
      hour 7          unknown   500 L is unchecked
      hour 8          unknown   500 L is still on its way

    Buyers
      Ann: 2,500 L ordered, 200 lost, 1,300 arrived, 500 unchecked, 500 on its way

    Messages: 34 sent, 0 repeated, 0 lost

    """

  expect_summary(river, expected)
}

test "statements go as the orders were written, and are summed for each buyer" with scenarios {
  river = """
    hours 9
    gauge Dam tolerance 0
    gauge Mill tolerance 0 from Dam 1
    gauge Farm tolerance 0 from Mill 2
    flow Dam 1000
    order Zed 700 from Dam to Farm hours 3-6
    order Ann 300 from Dam to Mill hours 1-2
    order Zed 100 from Dam to Mill hours 3
    leak Mill 205 hours 1
    leak Mill 10 hours 3
    leak Farm 400 hours 3
    flow Farm 90 hours 6
    """

  expected = """
    Final balances
      hour 1          LOSS      Dam > Mill: 205 ± 0 L short
      hour 2          balanced  Dam > Mill: 0 ± 0 L short
      hour 3          LOSS      Dam > Mill: 10 ± 0 L short
      hours 4-8       balanced  Dam > Mill: 0 ± 0 L short
      hour 2          balanced  Mill > Farm: 0 ± 0 L short
      hour 3          LOSS      Mill > Farm: 400 ± 0 L short
      hours 4-5       balanced  Mill > Farm: 0 ± 0 L short
      hour 6          GAIN      Mill > Farm: 90 ± 0 L over
      hours 7-8       balanced  Mill > Farm: 0 ± 0 L short

    Order of 700 L an hour for Zed, from Dam to Farm, leaving in hours 0-3
      hours 1-3       LOSS      Dam > Mill: Zed bears 74 of 215 L (in 2 of these hours)
      hour 3          LOSS      Mill > Farm: Zed bears 168 of 400 L
      hours 3-6       arrived   2,558 L

    Order of 300 L an hour for Ann, from Dam to Mill, leaving in hours 0-1
      hour 1          LOSS      Dam > Mill: Ann bears 30 of 205 L
      hours 1-2       arrived   570 L

    Order of 100 L an hour for Zed, from Dam to Mill, leaving in hour 2
      hour 3          LOSS      Dam > Mill: Zed bears 0 of 10 L
      hour 3          arrived   100 L

    Buyers
      Zed: 2,900 L ordered, 242 lost, 2,658 arrived, 0 unchecked, 0 on its way
      Ann: 600 L ordered, 30 lost, 570 arrived, 0 unchecked, 0 on its way

    Messages: 38 sent, 0 repeated, 0 lost

    """

  expect_summary(river, expected)
}

test "an order rides the whole stretch that spans a gauge with no reading" with scenarios {
  river = """
    hours 7
    gauge Dam tolerance 0
    gauge Lake tolerance 0
    gauge Mill tolerance 0 from Dam 2 from Lake 1
    gauge Farm tolerance 0 from Mill 1
    flow Dam 800
    flow Lake 200
    order Ann 600 from Dam to Mill hours 2-5
    order Bo 400 from Lake to Farm hours 2-6
    leak Farm 100
    meter-off Mill hours 3
    meter-off Lake hours 3
    """

  expected = """
    Final balances
      hour 2          balanced  Dam + Lake > Mill: 0 ± 0 L short
      hour 3          unknown   Mill has no reading of its own
      hour 4          unknown   Mill has no reading from Lake
      hours 5-6       balanced  Dam + Lake > Mill: 0 ± 0 L short
      hours 1-3       LOSS      Mill > Farm: 300 ± 0 L short
      hour 4          LOSS      Dam + Lake > Farm, spanning Mill: 100 ± 0 L short
      hours 5-6       LOSS      Mill > Farm: 200 ± 0 L short

    Order of 600 L an hour for Ann, from Dam to Mill, leaving in hours 0-3
      hour 4          LOSS      Dam + Lake > Farm, spanning Mill: Ann bears 30 of 100 L
      hours 2-5       arrived   1,770 L (in 3 of these hours)
      hour 4          unknown   600 L is unchecked

    Order of 400 L an hour for Bo, from Lake to Farm, leaving in hours 0-4
      hours 2-6       LOSS      Mill > Farm: Bo bears 112 of 400 L (in 4 of these hours)
      hour 4          LOSS      Dam + Lake > Farm, spanning Mill: Bo bears 20 of 100 L
      hours 3-6       arrived   1,124 L (in 3 of these hours)
      hours 2-5       unknown   744 L is unchecked (in 2 of these hours)

    Buyers
      Ann: 2,400 L ordered, 30 lost, 1,770 arrived, 600 unchecked, 0 on its way
      Bo: 2,000 L ordered, 132 lost, 1,124 arrived, 744 unchecked, 0 on its way

    Messages: 50 sent, 0 repeated, 0 lost

    """

  expect_summary(river, expected)
}

test "statements follow the releases, and stop at the run's last hour" with scenarios {
  river = """
    hours 6
    gauge Dam tolerance 0
    gauge Mill tolerance 0 from Dam 1
    gauge Farm tolerance 0 from Mill 2
    flow Dam 1000
    release Dam 500 hours 2-3
    order Cy 900 from Dam to Mill hours 7-9
    order Ann 500 from Dam to Farm hours 5-
    leak Mill 200 hours 3-4
    """

  expected = """
    Final balances
      hours 1-2       balanced  Dam > Mill: 0 ± 0 L short
      hours 3-4       LOSS      Dam > Mill: 400 ± 0 L short
      hour 5          balanced  Dam > Mill: 0 ± 0 L short
      hours 2-5       balanced  Mill > Farm: 0 ± 0 L short

    Release of 500 L an hour from Dam, hours 2-3
      hours 3-4       LOSS      Mill should get 4,000 ± 0 L in all, and is 400 ± 0 L short
      hour 5          LOSS      Farm should get 1,500 ± 0 L in all, and is 200 ± 0 L short
      hour 6          unknown   500 L of the release is still on its way to Farm

    Order of 500 L an hour for Ann, from Dam to Farm, leaving in hours 2-5
      hours 3-4       LOSS      Dam > Mill: Ann bears 100 of 400 L
      hour 5          arrived   450 L
      hours 6-8       unknown   1,450 L is still on its way

    Buyers
      Ann: 2,000 L ordered, 100 lost, 450 arrived, 0 unchecked, 1,450 on its way

    Messages: 26 sent, 0 repeated, 0 lost

    """

  expect_summary(river, expected)
}

test "a statement places a loss that a cut link shows twice" with scenarios {
  river = """
    hours 6
    gauge Dam tolerance 0
    gauge Mill tolerance 0 from Dam 1
    gauge Farm tolerance 0 from Mill 2
    flow Dam 1500
    order Ann 500 from Dam to Farm hours 3-5
    leak Mill 400 hours 2-3
    cut Mill Farm hours 2-
    """

  expected = """
    Final balances
      hour 1          balanced  Dam > Mill: 0 ± 0 L short
      hours 2-3       LOSS      Dam > Mill: 800 ± 0 L short
      hours 4-5       balanced  Dam > Mill: 0 ± 0 L short
      hours 2-3       balanced  Mill > Farm: 0 ± 0 L short
      hours 4-5       LOSS      Dam > Farm, spanning Mill: 800 ± 0 L short

    Order of 500 L an hour for Ann, from Dam to Farm, leaving in hours 0-2
      hours 2-3       LOSS      Dam > Mill: Ann bears 200 of 800 L
      hours 3-5       arrived   1,300 L

    Buyers
      Ann: 1,500 L ordered, 200 lost, 1,300 arrived, 0 unchecked, 0 on its way

    Messages: 50 sent, 0 repeated, 30 lost

    """

  expect_summary(river, expected)
}

test "orders that exceed the inflow share all of a loss, and none that isn't flagged"
    with scenarios {
  river = """
    hours 5
    gauge Dam tolerance 20
    gauge Creek tolerance 0
    gauge Mill tolerance 20 from Dam 1
    gauge Weir tolerance 20 from Mill 0
    gauge Farm tolerance 20 from Weir 1 from Creek 1
    flow Dam 100
    flow Creek 2000
    order Ann 600 from Dam to Farm hours 2-3
    order Bo 400 from Dam to Farm hours 2-3
    withdraw Mill 600 hours 1
    leak Weir 300 hours 1
    leak Weir 15 hours 2
    """

  expected = """
     now hour    inflow withdrawn  expected  measured   missing tolerance  verdict   stretch
       0    0       103         0       103        96         7        40  balanced  Mill > Weir
       1    1     1,108       600       508       495        13        40  balanced  Dam > Mill
       1    1       495         0       495       215       280        40  LOSS      Mill > Weir
       1    1     2,096         0     2,096     2,102        -6        40  balanced  Weir + Creek > Farm
       2    2     1,085         0     1,085     1,118       -33        40  balanced  Dam > Mill
       2    2     1,118         0     1,118     1,092        26        40  balanced  Mill > Weir
       2    2     2,215     1,000     1,215     1,204        11        40  balanced  Weir + Creek > Farm
       3    3       118         0       118       100        18        40  balanced  Dam > Mill
       3    3       100         0       100        81        19        40  balanced  Mill > Weir
       3    3     3,092     1,000     2,092     2,067        25        40  balanced  Weir + Creek > Farm
       4    4       116         0       116       105        11        40  balanced  Dam > Mill
       4    4       105         0       105        94        11        40  balanced  Mill > Weir
       4    4     2,081         0     2,081     2,096       -15        40  balanced  Weir + Creek > Farm

    Final balances
      hours 1-4       balanced  Dam > Mill: 9 ± 160 L short
      hour 0          balanced  Mill > Weir: 7 ± 40 L short
      hour 1          LOSS      Mill > Weir: 280 ± 40 L short
      hours 2-4       balanced  Mill > Weir: 56 ± 120 L short
      hours 1-4       balanced  Weir + Creek > Farm: 15 ± 160 L short

    Order of 600 L an hour for Ann, from Dam to Farm, leaving in hours 0-1
      hour 1          LOSS      Mill > Weir: Ann bears 168 of 280 L
      hours 2-3       arrived   1,032 L

    Order of 400 L an hour for Bo, from Dam to Farm, leaving in hours 0-1
      hour 1          LOSS      Mill > Weir: Bo bears 112 of 280 L
      hours 2-3       arrived   688 L

    Buyers
      Ann: 1,200 L ordered, 168 lost, 1,032 arrived, 0 unchecked, 0 on its way
      Bo: 800 L ordered, 112 lost, 688 arrived, 0 unchecked, 0 on its way

    Messages: 46 sent, 0 repeated, 0 lost

    """

  with_river(river, () => {
    expect run_command("river") == CommandResult { stdout: expected }
  })
}

test "an order can't leave before hour 0" with scenarios {
  river = """
    hours 8
    gauge Dam tolerance 0
    gauge Mill tolerance 0 from Dam 1
    gauge Farm tolerance 0 from Mill 2
    flow Dam 1000
    order Ann 500 from Dam to Farm hours 2-5
    """

  expect_refusal(
    river,
    "line 6: the water would leave Dam before hour 0: the earliest hour at Farm is 3",
  )
}

test "an order can't go to another branch" with scenarios {
  river = """
    hours 8
    gauge Dam tolerance 0
    gauge Lake tolerance 0
    gauge Mill tolerance 0 from Dam 1
    gauge Farm tolerance 0 from Mill 2 from Lake 1
    flow Dam 1000
    order Ann 500 from Lake to Mill hours 4-5
    """

  expect_refusal(river, "line 7: Mill isn't below Lake")
}
