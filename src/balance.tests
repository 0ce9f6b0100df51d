// 1,000 ± 30 liters go in and 200 are withdrawn. The gauge below has a tolerance of 20.
fn measuring(liters: Liters) -> Balance {
  Balance {
    inflow: Volume { liters: 1000, tolerance: 30 },
    withdrawn: 200,
    measured: Volume { liters, tolerance: 20 },
  }
}

test "a discrepancy is flagged from one liter past the combined tolerances" {
  expect measuring(749).verdict() == :loss
  expect measuring(750).verdict() == :balanced
  expect measuring(850).verdict() == :balanced
  expect measuring(851).verdict() == :gain
}

test "what's expected and what's missing are ranges" {
  expect measuring(700).expected() == Volume { liters: 800, tolerance: 30 }
  expect measuring(700).missing() == Volume { liters: 100, tolerance: 50 }
}
