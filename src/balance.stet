// The balance of one stretch for one hour, and the rule that judges it.

// A volume in whole liters. It's wide enough that no sum over a river's inputs can overflow.
pub type Liters = i128
pub type Tolerance = i128 where it >= 0

// A range of volumes: the true one is at most `tolerance` away from `liters`.
pub data Volume { liters: Liters, tolerance: Tolerance }

pub spec fn Volume.covers(self, actual: Int) -> Bool {
  @liters - @tolerance <= actual <= @liters + @tolerance
}

pub fn Volume.zero() -> Volume { Volume { liters: 0, tolerance: 0 } }

// Tolerances add in full, since every meter may be at its worst in the same hour.
pub fn Volume.plus(self, other: Volume) -> Volume {
  claim every a: Int, b: Int {
    if @covers(a) and other.covers(b) { result.covers(a + b) }
  }

  Volume { liters: @liters + other.liters, tolerance: @tolerance + other.tolerance }
}

pub type Verdict = balanced | loss | gain

pub data Balance {
  inflow: Volume,     // what the gauges at the top of the stretch measured
  withdrawn: Liters,  // what was declared to be taken on the way
  measured: Volume,   // what the gauge at the bottom measured
}

// What a balance leaves unaccounted for, and how far off its meters may be in all.
pub spec fn Balance.shortfall(self) -> Int { @inflow.liters - @withdrawn - @measured.liters }
pub spec fn Balance.combined_tolerance(self) -> Int { @inflow.tolerance + @measured.tolerance }

pub spec fn Balance.deserved_verdict(self) -> Verdict {
  if @shortfall() > @combined_tolerance() { return :loss }
  if -@shortfall() > @combined_tolerance() { :gain } else { :balanced }
}

// Each hour counts once in each column, tolerances included.
pub spec fn Balance.is_sum_of(self, hourly: [Balance]) -> Bool {
  @inflow.liters == hourly.sum(each => each.inflow.liters)
    and @inflow.tolerance == hourly.sum(each => each.inflow.tolerance)
    and @withdrawn == hourly.sum(each => each.withdrawn)
    and @measured.liters == hourly.sum(each => each.measured.liters)
    and @measured.tolerance == hourly.sum(each => each.measured.tolerance)
}

// One balance for several hours together.
pub fn total(hourly: [Balance]) -> Balance {
  claim result.is_sum_of(hourly)
  claim result.shortfall() == hourly.sum(each => each.shortfall())
  claim result.combined_tolerance() == hourly.sum(each => each.combined_tolerance())

  // Adding up hours that have one verdict neither raises a flag nor hides one.
  claim if hourly.first() is some(first)
      and every each in hourly { each.deserved_verdict() == first.deserved_verdict() } {
    result.deserved_verdict() == first.deserved_verdict()
  }

  var sum = Balance { inflow: Volume.zero(), withdrawn: 0, measured: Volume.zero() }
  for balance in hourly {
    sum.inflow = sum.inflow.plus(balance.inflow)
    sum.withdrawn += balance.withdrawn
    sum.measured = sum.measured.plus(balance.measured)
  }

  sum
}

// What should have reached the bottom of the stretch.
pub fn Balance.expected(self) -> Volume {
  claim result.liters == @inflow.liters - @withdrawn and result.tolerance == @inflow.tolerance

  Volume { liters: @inflow.liters - @withdrawn, tolerance: @inflow.tolerance }
}

// The water that didn't arrive, which is negative if too much did.
pub fn Balance.missing(self) -> Volume {
  claim result.liters == @inflow.liters - @withdrawn - @measured.liters
  claim result.tolerance == @inflow.tolerance + @measured.tolerance

  @expected().plus(Volume { liters: -@measured.liters, tolerance: @measured.tolerance })
}

pub fn Balance.verdict(self) -> Verdict {
  claim result == @deserved_verdict()

  // Whatever the true volumes were, a flag is never a false alarm.
  claim every entered: Int, left: Int {
    if @inflow.covers(entered) and @measured.covers(left) {
      match result {
        :loss => left + @withdrawn < entered
        :gain => left + @withdrawn > entered
        :balanced => true
      }
    }
  }

  missing = @missing()
  if missing.liters > missing.tolerance { return :loss }
  if missing.liters < -missing.tolerance { return :gain }
  :balanced
}
