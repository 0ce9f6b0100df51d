// The balance of one stretch for one hour, and the rule that judges it.

// A volume in whole liters. It's wide enough that no sum over a river's inputs can overflow.
pub type Liters = i128
pub type Tolerance = i128 where it >= 0

// A range of volumes: the true one is at most `tolerance` away from `liters`.
pub data Volume { liters: Liters, tolerance: Tolerance }

pub spec fn Volume.covers(self, actual: Int) -> Bool {
  @liters - @tolerance <= actual <= @liters + @tolerance
}

pub fn Volume.zero() -> Volume { Volume { liters: 0, tolerance: 0 } }

// Tolerances add in full, since every meter may be at its worst in the same hour.
pub fn Volume.plus(self, other: Volume) -> Volume {
  claim every a: Int, b: Int {
    if @covers(a) and other.covers(b) { result.covers(a + b) }
  }

  Volume { liters: @liters + other.liters, tolerance: @tolerance + other.tolerance }
}

pub type Verdict = balanced | loss | gain

pub data Balance {
  inflow: Volume,     // what the gauges at the top of the stretch measured
  withdrawn: Liters,  // what was declared to be taken on the way
  measured: Volume,   // what the gauge at the bottom measured
}

// One balance for several hours together.
pub fn total(hourly: [Balance]) -> Balance {
  var sum = Balance { inflow: Volume.zero(), withdrawn: 0, measured: Volume.zero() }
  for balance in hourly {
    sum.inflow = sum.inflow.plus(balance.inflow)
    sum.withdrawn += balance.withdrawn
    sum.measured = sum.measured.plus(balance.measured)
  }

  sum
}

// What should have reached the bottom of the stretch.
pub fn Balance.expected(self) -> Volume {
  Volume { liters: @inflow.liters - @withdrawn, tolerance: @inflow.tolerance }
}

// The water that didn't arrive, which is negative if too much did.
pub fn Balance.missing(self) -> Volume {
  claim result.liters == @inflow.liters - @withdrawn - @measured.liters
  claim result.tolerance == @inflow.tolerance + @measured.tolerance

  @expected().plus(Volume { liters: -@measured.liters, tolerance: @measured.tolerance })
}

pub fn Balance.verdict(self) -> Verdict {
  spec shortfall = @inflow.liters - @withdrawn - @measured.liters
  spec combined_tolerance = @inflow.tolerance + @measured.tolerance
  claim (result is :loss) == (shortfall > combined_tolerance)
  claim (result is :gain) == (-shortfall > combined_tolerance)

  // Whatever the true volumes were, a flag is never a false alarm.
  claim every entered: Int, left: Int {
    if @inflow.covers(entered) and @measured.covers(left) {
      match result {
        :loss => left + @withdrawn < entered
        :gain => left + @withdrawn > entered
        :balanced => true
      }
    }
  }

  missing = @missing()
  if missing.liters > missing.tolerance { return :loss }
  if missing.liters < -missing.tolerance { return :gain }
  :balanced
}
