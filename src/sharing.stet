// Follows each hour of every order down the river, a gauge at a time, and shares out the losses.
import ./balance { Balance, Liters }
import ./finding { Finding, Stretch, find }
import ./station { GaugeId, Hour, Station }
import ./subtotal { Subtotal }
import ./trip { Trip }
import ./upstream { Upstream }

// One hour of an order.
pub data Parcel {
  left: Liters,
  is_checked: Bool = true,  // every stretch that it has ridden has a balance
  is_pumped: Bool = false,  // it has ridden the stretch that holds its pump
}

// The losses of one stretch that an order rode: its shares of them, and what they miss in all.
pub data Loss {
  bottom: GaugeId,
  stretch: Stretch,
  borne: Subtotal = Subtotal {},
  missing: Liters = 0,
}

pub data Shipment {
  trip: Trip,
  parcels: List<Parcel>,    // in the order that they leave
  losses: List<Loss> = [],  // by bottom gauge, and then by first hour
}

// One hour's finding at a gauge, and what's left of all the orders that come to it then.
data Crossing { finding: Finding, riding: Liters = 0 }

// The stations are in the order of their ids, which rise downstream.
pub fn ship(known: Upstream, stations: [Station], trips: [Trip]) -> List<Shipment> {
  var shipments = trips.map(trip => {
    Shipment { trip, parcels: List.filled(trip.hour_count(), Parcel { left: trip.order.liters }) }
  })

  for station in stations {
    // Every order boards before any bears its share, so it can't matter which was written first.
    var crossings = Map<Hour, Crossing>()
    for shipment in shipments { shipment.board(known, station, edit crossings) }
    for edit shipment in shipments { shipment.ride(station.id, crossings) }
  }

  shipments
}

// Adds the parcels to the station's crossings, in the hours when they come to it.
fn Shipment.board(self, known: Upstream, station: Station, edit crossings: Map<Hour, Crossing>) {
  travel = @trip.travel.get(station.id) else return
  for at, parcel in @parcels {
    if parcel.is_pumped { continue }
    hour = @trip.leaving.first + at + travel
    edit crossing = crossings.get_or_insert_by(hour, () => {
      Crossing { finding: find(known, station, hour, known.reading(station.id, hour)) }
    })

    crossing.riding += parcel.left
  }
}

// Takes the parcels through the stretches that end at a gauge.
fn Shipment.ride(edit self, gauge: GaugeId, crossings: Map<Hour, Crossing>) {
  travel = @trip.travel.get(gauge) else return
  var losses = Map<Stretch, Loss>()
  for at, edit parcel in @parcels {
    if parcel.is_pumped { continue }
    hour = @trip.leaving.first + at + travel
    crossing = crossings[hour]
    match crossing.finding {
      :no_reading => continue  // This stretch goes on to a gauge further down.
      :untraced(_) => parcel.is_checked = false
      :balance(stretch, balance) => if balance.verdict() is :loss {
        share = share_of(balance, parcel.left, crossing.riding)
        parcel.left -= share
        edit loss = losses.get_or_insert_by(stretch, () => Loss { bottom: gauge, stretch })
        loss.borne.add(hour, share)
        loss.missing += balance.missing().liters
      }
    }

    parcel.is_pumped = gauge >= @trip.order.gauge
  }

  @losses.append(losses.values())
}

// What a parcel bears of a loss, when `left` is left of it, and `riding` of all the parcels there.
fn share_of(loss: Balance, left: Liters, riding: Liters) -> Liters {
  loss.missing().liters.mul_div(left, max(loss.inflow.liters, riding), :floor)
    else panic("a loss has an inflow, and no share is more than the loss")
}
