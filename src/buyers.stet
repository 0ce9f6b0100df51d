// Each buyer's statements, summed.
import ./balance { Liters }
import ./outcome { Outcome }
import ./sharing { Shipment }

pub type Totals {
  pub readonly ordered: Liters = 0,
  pub readonly lost: Liters = 0,
  pub readonly arrived: Liters = 0,
  pub readonly unchecked: Liters = 0,
  pub readonly on_its_way: Liters = 0,
}
  // Every liter that was ordered is counted exactly once.
  claim @ordered == @lost + @arrived + @unchecked + @on_its_way

pub fn Totals.new() -> Totals { Totals {} }

pub fn Totals.add(edit self, shipment: Shipment, outcome: Outcome) {
  proved require shipment.is_whole()
    and outcome.total() == shipment.parcels.sum(parcel => parcel.left)

  @ordered += i128(shipment.trip.order.liters) * shipment.parcels.size
  @lost += shipment.losses.sum(loss => loss.borne.liters)
  @arrived += outcome.arrived.liters
  @unchecked += outcome.unchecked.liters
  @on_its_way += outcome.on_its_way.liters
}
