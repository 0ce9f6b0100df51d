// What became of the part of an order that wasn't lost.
import ./sharing { Shipment }
import ./subtotal { Subtotal }

// The hours are those at the buyer's gauge.
pub data Outcome {
  arrived: Subtotal = Subtotal {},
  unchecked: Subtotal = Subtotal {},
  on_its_way: Subtotal = Subtotal {},
}

pub fn outcome_of(shipment: Shipment, run_hours: u32) -> Outcome {
  var outcome = Outcome {}
  first = shipment.trip.leaving.first + shipment.trip.order.travel
  for at, parcel in shipment.parcels {
    hour = first + at
    if hour >= run_hours {
      outcome.on_its_way.add(hour, parcel.left)
    } else if parcel.is_checked and parcel.is_pumped {
      outcome.arrived.add(hour, parcel.left)
    } else {
      outcome.unchecked.add(hour, parcel.left)
    }
  }

  outcome
}
