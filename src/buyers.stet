// Each buyer's statements, summed.
import ./balance { Liters }
import ./outcome { Outcome }
import ./sharing { Shipment }

pub data Totals {
  ordered: Liters = 0,
  lost: Liters = 0,
  arrived: Liters = 0,
  unchecked: Liters = 0,
  on_its_way: Liters = 0,
}

pub fn Totals.add(edit self, shipment: Shipment, outcome: Outcome) {
  @ordered += i128(shipment.trip.order.liters) * shipment.trip.hour_count()
  @lost += shipment.losses.sum(loss => loss.borne.liters)
  @arrived += outcome.arrived.liters
  @unchecked += outcome.unchecked.liters
  @on_its_way += outcome.on_its_way.liters
}
