// What became of the part of an order that wasn't lost.
import ./sharing { Shipment }
import ./subtotal { Subtotal }

// The hours are those at the buyer's gauge.
pub data Outcome {
  arrived: Subtotal = Subtotal {},
  unchecked: Subtotal = Subtotal {},
  on_its_way: Subtotal = Subtotal {},
}

type Fate = arrived | unchecked | on_its_way

spec fn arrival(shipment: Shipment, at: Int) -> Int {
  shipment.trip.leaving.first + at + shipment.trip.order.travel
}

// A parcel that was never pumped is on a stretch that no reading closes.
spec fn fate_of(shipment: Shipment, run_hours: Int, at: Int) -> Fate {
  if arrival(shipment, at) >= run_hours { return :on_its_way }
  has_gap =
    shipment.parcels.get(at) is some(parcel) and (not parcel.is_checked or not parcel.is_pumped)
  if has_gap { :unchecked } else { :arrived }
}

// Of the first `count` parcels, the line has just those with this fate.
spec fn gathers(
  line: Subtotal,
  fate: Fate,
  shipment: Shipment,
  run_hours: Int,
  count: Int,
) -> Bool {
  own = range_list(0, count).filter(at => fate_of(shipment, run_hours, at) == fate)
  line.hours.are(own.map(at => arrival(shipment, at)))
    and line.liters == own.sum(at => shipment.parcels.get(at)?.left else 0)
}

pub spec fn Outcome.total(self) -> Int { @arrived.liters + @unchecked.liters + @on_its_way.liters }

pub fn outcome_of(shipment: Shipment, run_hours: u32) -> Outcome {
  spec count = shipment.parcels.size
  claim gathers(result.arrived, :arrived, shipment, run_hours, count)
  claim gathers(result.unchecked, :unchecked, shipment, run_hours, count)
  claim gathers(result.on_its_way, :on_its_way, shipment, run_hours, count)

  claim result.total() == shipment.parcels.sum(parcel => parcel.left)
  claim if every parcel in shipment.parcels { parcel.left >= 0 } {
    result.arrived.liters >= 0 and result.unchecked.liters >= 0 and result.on_its_way.liters >= 0
  }

  var outcome = Outcome {}
  first = shipment.trip.leaving.first + shipment.trip.order.travel
  for at, parcel in shipment.parcels {
    invariant gathers(outcome.arrived, :arrived, shipment, run_hours, at)
    invariant gathers(outcome.unchecked, :unchecked, shipment, run_hours, at)
    invariant gathers(outcome.on_its_way, :on_its_way, shipment, run_hours, at)
    invariant outcome.total() == shipment.parcels[..at].sum(each => each.left)

    hour = first + at
    if hour >= run_hours {
      outcome.on_its_way.add(hour, parcel.left)
    } else if parcel.is_checked and parcel.is_pumped {
      outcome.arrived.add(hour, parcel.left)
    } else {
      outcome.unchecked.add(hour, parcel.left)
    }
  }

  outcome
}
