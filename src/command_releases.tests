// What the command prints of a release.
import server/scenarios { run_command }
import ./command { expect_summary, with_river }

test "a release is followed for just the hours that were measured" with scenarios {
  river = """
    hours 6
    gauge A tolerance 0
    gauge B tolerance 0 from A 1
    gauge C tolerance 0 from B 1
    gauge D tolerance 0 from C 1
    gauge E tolerance 0 from D 1
    release A 100 hours 2-
    release A 7 hours 9
    meter-off B hours 4
    meter-off D
    """

  expected = """
    Release of 100 L an hour from A, hours 2-5
      hours 3-5       balanced  B should get 200 ± 0 L in all, and is 0 ± 0 L short (in 2 of these hours)
      hour 4          unknown   B should get 100 ± 0 L in all, and has no reading of its own
      hour 6          unknown   100 L of the release is still on its way to B
      hours 4-5       balanced  C should get 200 ± 0 L in all, and is 0 ± 0 L short
      hours 6-7       unknown   200 L of the release is still on its way to C
      hour 5          unknown   D has no balance
      hour 5          unknown   D should get 100 ± 0 L in all, and has no reading of its own
      hours 6-8       unknown   300 L of the release is still on its way to D
      from hour 6     unknown   E gets it after the run
      hours 6-9       unknown   400 L of the release is still on its way to E

    Messages:
    """

  with_river(river, () => { expect run_command("river").stdout.contains(expected) })
}

test "a theft in one hour is shown under a row that balances" with scenarios {
  river = """
    hours 41
    gauge Dam tolerance 100
    gauge Farm tolerance 100 from Dam 1
    flow Dam 100000
    release Dam 20000 hours 0-39
    leak Farm 5000 hours 20
    """

  expected = """
    Final balances
      hours 1-19      balanced  Dam > Farm: 157 ± 3,800 L over
      hour 20         LOSS      Dam > Farm: 5,074 ± 200 L short
      hours 21-40     balanced  Dam > Farm: 611 ± 4,000 L over

    Release of 20,000 L an hour from Dam, hours 0-39
      hours 1-40      balanced  Farm should get 4,800,005 ± 4,000 L in all, and is 4,306 ± 8,000 L short
      hour 20         LOSS      Farm is 5,074 ± 200 L short, judged hour by hour

    Messages: 82 sent, 0 repeated, 0 lost

    """

  expect_summary(river, expected)
}

test "hours of loss are added up under a balance or a gain, and hours of gain aren't"
    with scenarios {
  river = """
    hours 10
    gauge Dam tolerance 0
    gauge Mill tolerance 0 from Dam 1
    gauge Farm tolerance 0 from Mill 2
    flow Dam 1000
    release Dam 500 hours 1-5
    leak Mill 300 hours 2
    leak Mill 100 hours 4
    flow Mill 400 hours 5
    flow Farm 50 hours 8
    """

  expected = """
    Final balances
      hour 1          balanced  Dam > Mill: 0 ± 0 L short
      hour 2          LOSS      Dam > Mill: 300 ± 0 L short
      hour 3          balanced  Dam > Mill: 0 ± 0 L short
      hour 4          LOSS      Dam > Mill: 100 ± 0 L short
      hour 5          GAIN      Dam > Mill: 400 ± 0 L over
      hours 6-9       balanced  Dam > Mill: 0 ± 0 L short
      hours 2-7       balanced  Mill > Farm: 0 ± 0 L short
      hour 8          GAIN      Mill > Farm: 50 ± 0 L over
      hour 9          balanced  Mill > Farm: 0 ± 0 L short

    Release of 500 L an hour from Dam, hours 1-5
      hours 2-6       balanced  Mill should get 7,500 ± 0 L in all, and is 0 ± 0 L short
      hours 2-4       LOSS      Mill is 400 ± 0 L short, judged hour by hour (in 2 of these hours)
      hours 4-8       GAIN      Farm should get 7,500 ± 0 L in all, and is 50 ± 0 L over
      hours 4-6       LOSS      Farm is 400 ± 0 L short, judged hour by hour (in 2 of these hours)

    Messages: 42 sent, 0 repeated, 0 lost

    """

  expect_summary(river, expected)
}

test "a steady leak is shown for just the hours in which it exceeds the tolerances" with scenarios {
  river = """
    hours 8
    gauge Dam tolerance 1
    gauge Farm tolerance 1 from Dam 1
    flow Dam 1000
    release Dam 500 hours 0-6
    leak Farm 2
    """

  expected = """
    Final balances
      hour 1          LOSS      Dam > Farm: 3 ± 2 L short
      hours 2-6       balanced  Dam > Farm: 8 ± 10 L short
      hour 7          LOSS      Dam > Farm: 3 ± 2 L short

    Release of 500 L an hour from Dam, hours 0-6
      hours 1-7       balanced  Farm should get 10,501 ± 7 L in all, and is 14 ± 14 L short
      hours 1-7       LOSS      Farm is 6 ± 4 L short, judged hour by hour (in 2 of these hours)

    Messages: 16 sent, 0 repeated, 0 lost

    """

  expect_summary(river, expected, seed: 3)
}

test "a gauge whose meter is off is told what it should get, where that can be traced"
    with scenarios {
  river = """
    hours 10
    gauge Dam tolerance 0
    gauge Creek tolerance 0
    gauge Mill tolerance 0 from Dam 2 from Creek 1
    gauge Farm tolerance 0 from Mill 1
    flow Dam 1000
    flow Creek 200
    release Dam 500 hours 2-5
    withdraw Mill 100
    withdraw Farm 50 hours 7-
    leak Mill 30 hours 4
    meter-off Farm
    meter-off Creek hours 4
    """

  expected = """
    Final balances
      hours 2-3       balanced  Dam + Creek > Mill: 0 ± 0 L short
      hour 4          LOSS      Dam + Creek > Mill: 30 ± 0 L short
      hour 5          unknown   Mill has no reading from Creek
      hours 6-9       balanced  Dam + Creek > Mill: 0 ± 0 L short
      hours 1-9       unknown   Farm has no reading of its own

    Release of 500 L an hour from Dam, hours 2-5
      hours 4-7       LOSS      Mill should get 4,800 ± 0 L in all, and is 30 ± 0 L short (in 3 of these hours)
      hours 5-8       unknown   Farm has no balance
      hours 5-8       unknown   Farm should get 4,700 ± 0 L in all, and has no reading of its own (in 3 of these hours)

    Messages: 64 sent, 0 repeated, 0 lost

    """

  expect_summary(river, expected)
}

test "water that the end of the run overtakes is still on its way" with scenarios {
  river = """
    hours 6
    gauge Dam tolerance 0
    gauge Mill tolerance 0 from Dam 0
    gauge Weir tolerance 0 from Mill 2
    gauge Farm tolerance 0 from Weir 5
    flow Dam 1000
    release Dam 700 hours 3-9
    """

  expected = """
    Final balances
      hours 0-5       balanced  Dam > Mill: 0 ± 0 L short
      hours 2-5       balanced  Mill > Weir: 0 ± 0 L short
      hour 5          balanced  Weir > Farm: 0 ± 0 L short

    Release of 700 L an hour from Dam, hours 3-5
      hours 3-5       balanced  Mill should get 5,100 ± 0 L in all, and is 0 ± 0 L short
      hour 5          balanced  Weir should get 1,700 ± 0 L in all, and is 0 ± 0 L short
      hours 6-7       unknown   1,400 L of the release is still on its way to Weir
      from hour 10    unknown   Farm gets it after the run
      hours 10-12     unknown   2,100 L of the release is still on its way to Farm

    Messages: 42 sent, 0 repeated, 0 lost

    """

  expect_summary(river, expected)
}

test "each release gets its own lines, in order" with scenarios {
  river = """
    hours 8
    gauge Dam tolerance 0
    gauge Farm tolerance 0 from Dam 2
    flow Dam 1000
    release Dam 500 hours 1-6
    release Dam 200 hours 2-3
    leak Farm 80 hours 4
    flow Farm 80 hours 7
    meter-off Farm hours 5-6
    """

  expected = """
    Final balances
      hours 2-3       balanced  Dam > Farm: 0 ± 0 L short
      hour 4          LOSS      Dam > Farm: 80 ± 0 L short
      hours 5-6       unknown   Farm has no reading of its own
      hour 7          GAIN      Dam > Farm: 80 ± 0 L over

    Release of 500 L an hour from Dam, hours 1-6
      hours 3-7       balanced  Farm should get 4,700 ± 0 L in all, and is 0 ± 0 L short (in 3 of these hours)
      hour 4          LOSS      Farm is 80 ± 0 L short, judged hour by hour
      hours 5-6       unknown   Farm should get 3,200 ± 0 L in all, and has no reading of its own
      hour 8          unknown   500 L of the release is still on its way to Farm

    Release of 200 L an hour from Dam, hours 2-3
      hours 4-5       LOSS      Farm should get 1,700 ± 0 L in all, and is 80 ± 0 L short (in 1 of these hours)
      hour 5          unknown   Farm should get 1,700 ± 0 L in all, and has no reading of its own

    Messages: 16 sent, 0 repeated, 0 lost

    """

  expect_summary(river, expected)
}

test "the most water on the longest way is counted exactly" with scenarios {
  river = """
    hours 200
    gauge A tolerance 0
    gauge B tolerance 0 from A 4294967295
    release A {1 << 56}
    """

  expected = """
      from hour 4294967295 unknown   B gets it after the run
      hours 4294967295-4294967494 unknown   14,411,518,807,585,587,200 L of the release is still on its way to B

    Messages:
    """

  with_river(river, () => {
    expect run_command("river --summary").stdout.contains(expected)
  })
}
