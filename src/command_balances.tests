// What the command prints of the balances.
import server/scenarios { run_command }
import ./command { expect_summary, with_river }

test "an hour with no balance names each neighbor that couldn't be bridged" with scenarios {
  river = """
    hours 6
    gauge Dam tolerance 0
    gauge Creek tolerance 0
    gauge Mill tolerance 0 from Dam 1 from Creek 2
    gauge Farm tolerance 0 from Mill 1
    gauge Sea tolerance 0 from Farm 6
    flow Dam 1000
    flow Creek 200
    leak Farm 70 hours 4
    meter-off Dam hours 2-3
    meter-off Creek hours 2
    """

  expected = """
    Final balances
      hour 2          balanced  Dam + Creek > Mill: 0 ± 0 L short
      hour 3          unknown   Mill has no reading from Dam
      hour 4          unknown   Mill has no reading from Dam or Creek
      hour 5          balanced  Dam + Creek > Mill: 0 ± 0 L short
      hours 1-3       balanced  Mill > Farm: 0 ± 0 L short
      hour 4          LOSS      Mill > Farm: 70 ± 0 L short
      hour 5          balanced  Mill > Farm: 0 ± 0 L short
      from hour 6     unknown   Farm > Sea: the run ends before its first balance

    Messages: 58 sent, 0 repeated, 0 lost

    """

  expect_summary(river, expected)
}

test "withdrawals add up, in any order and however they overlap" with scenarios {
  river = """
    hours 8
    gauge Dam tolerance 0
    gauge Mill tolerance 0 from Dam 1
    gauge Farm tolerance 0 from Mill 1
    flow Dam 1000
    withdraw Mill 30 hours 5
    withdraw Mill 10 hours 2
    withdraw Mill 10 hours 2
    withdraw Mill 100 hours 2-5
    withdraw Farm 7
    withdraw Farm 200 hours 5-
    release Dam 500 hours 1-4
    leak Farm 50 hours 4
    """

  expected = """
    Final balances
      hours 1-7       balanced  Dam > Mill: 0 ± 0 L short
      hours 1-3       balanced  Mill > Farm: 0 ± 0 L short
      hour 4          LOSS      Mill > Farm: 50 ± 0 L short
      hours 5-7       balanced  Mill > Farm: 0 ± 0 L short

    Release of 500 L an hour from Dam, hours 1-4
      hours 2-5       balanced  Mill should get 5,550 ± 0 L in all, and is 0 ± 0 L short
      hours 3-6       LOSS      Farm should get 5,122 ± 0 L in all, and is 50 ± 0 L short

    Messages: 34 sent, 0 repeated, 0 lost

    """

  expect_summary(river, expected)
}

test "the largest volumes add up exactly, and keep the columns straight" with scenarios {
  most = 1 << 56
  river = """
    hours 200
    gauge A tolerance 0
    gauge B tolerance 0 from A 0
    flow A {most}
    release A {most}
    leak B {most}
    """

  expected = """
    Final balances
      hours 0-199     LOSS      A > B: 14,411,518,807,585,587,200 ± 0 L short

    Release of 72,057,594,037,927,936 L an hour from A, hours 0-199
      hours 0-199     LOSS      B should get 28,823,037,615,171,174,400 ± 0 L in all, and is 14,411,518,807,585,587,200 ± 0 L short
    """

  with_river(river, () => {
    output = run_command("river").stdout
    expect output.contains(expected)
    expect output.lines()[1].find_bytes("LOSS") == output.find_bytes("verdict")
  })
}

test "hours in a row add up their losses and their tolerances" with scenarios {
  river = """
    hours 3
    linger 0
    gauge A tolerance 5
    gauge B tolerance 0 from A 0
    flow A 1000
    leak B 100
    """

  with_river(river, () => {
    output = run_command("river").stdout
    missing = output.lines()[1..4].sum(row => row.words().get(6)?.to_int() else panic("a number"))
    expect output.contains("  hours 0-2       LOSS      A > B: {missing} ± 15 L short\n")
    expect output.ends_with("Messages: 6 sent, 0 repeated, 0 lost\n")
  })
}
