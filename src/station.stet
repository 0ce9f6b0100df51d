// All that a gauge knows when it's switched on.
import ./hours { Hour }
import ./schedule { Schedule }

pub type GaugeId = Size

// An upstream neighbor, and the hours that water takes to come from it.
pub data Inflow { from: GaugeId, travel: u32 }

// Ids rise downstream, so no chain of stations can lead back to where it began.
pub data Station {
  id: GaugeId,
  tolerance: Size,  // the most that one reading can be off, in liters
  inflows: List<Inflow>,
  withdrawals: Schedule,  // declared for the stretch just above this gauge
} where every inflow in inflows { inflow.from < id }

pub spec fn Station.is_fed_by(self, gauge: Int) -> Bool {
  any inflow in @inflows { inflow.from == gauge }
}

// Each withdrawal that's declared for an hour counts once.
pub spec fn Station.withdrawn_in(self, hour: Int) -> Int {
  @withdrawals.rates.sum(rate => rate.liters_in(hour))
}

// The first hour whose water all passed the upstream neighbors after they were switched on.
pub fn Station.first_balanced_hour(self) -> Hour {
  claim every inflow in @inflows { inflow.travel <= result }
  claim @inflows.is_empty() or any inflow in @inflows { inflow.travel == result }

  @inflows.map(each => each.travel).max() else 0
}
