// Follows each hour of every order down the river, a gauge at a time.
import ./balance { Liters }
import ./finding { Finding, find }
import ./station { GaugeId, Hour, Station }
import ./trip { Trip }
import ./upstream { Upstream }

// One hour of an order.
pub data Parcel {
  left: Liters,
  is_checked: Bool = true,  // every stretch that it has ridden has a balance
  is_pumped: Bool = false,  // it has ridden the stretch that holds its pump
}

// An order's parcels, in the order that they leave.
pub data Shipment { trip: Trip, parcels: List<Parcel> }

// The stations are in the order of their ids, which rise downstream.
pub fn ship(known: Upstream, stations: [Station], trips: [Trip]) -> List<Shipment> {
  var shipments = trips.map(trip => {
    Shipment { trip, parcels: List.filled(trip.hour_count(), Parcel { left: trip.order.liters }) }
  })

  for station in stations {
    var findings = Map<Hour, Finding>()
    for shipment in shipments { shipment.board(known, station, edit findings) }
    for edit shipment in shipments { shipment.ride(station.id, findings) }
  }

  shipments
}

// Adds the station's findings for the hours in which these parcels come to it.
fn Shipment.board(self, known: Upstream, station: Station, edit findings: Map<Hour, Finding>) {
  travel = @trip.travel.get(station.id) else return
  for at, parcel in @parcels {
    if parcel.is_pumped { continue }
    hour = @trip.leaving.first + at + travel
    _ = findings.get_or_insert_by(
      hour,
      () => find(known, station, hour, known.reading(station.id, hour)),
    )
  }
}

// Takes the parcels through the stretches that end at a gauge. In an hour when it has no reading,
// none ends there.
fn Shipment.ride(edit self, gauge: GaugeId, findings: Map<Hour, Finding>) {
  travel = @trip.travel.get(gauge) else return
  for at, edit parcel in @parcels {
    if parcel.is_pumped { continue }
    finding = findings[@trip.leaving.first + at + travel]
    if finding is :no_reading { continue }

    parcel.is_pumped = gauge >= @trip.order.gauge
    if finding is :untraced(_) { parcel.is_checked = false }
  }
}
