// Follows each hour of every order down the river, a gauge at a time, and shares out the losses.
import ./balance { Balance, Liters }
import ./balance_rules { figure, flagged_loss, has_balance, is_stretch_at }
import ./borne_losses {
  BorneLoss, BorneLosses, a_losing_hour_adds_to_its_line, other_hours_add_nothing, rides_a_loss,
}
import ./finding { Finding, find }
import ./hours { Hour }
import ./sharing_rules {
  aboard, all_aboard, is_checked_above, is_pumped_above, left_above, portion, share_at,
}
import ./station { GaugeId }
import ./stretch_rules { heard }
import ./trip { Trip }
import ./upstream { Upstream }

// One hour of an order.
pub data Parcel {
  left: Liters,
  is_checked: Bool = true,  // every stretch that it has ridden has a balance
  is_pumped: Bool = false,  // it has ridden the stretch that holds its pump
}

pub data Shipment {
  trip: Trip,
  parcels: List<Parcel>,         // in the order that they leave
  losses: List<BorneLoss> = [],  // by bottom gauge, and then by first hour
}

// One hour's finding at a gauge, and what's left of all the orders that come to it then.
data Crossing { finding: Finding, riding: Liters = 0 }

// Every liter that was ordered is either left in a parcel or borne in a loss.
pub spec fn Shipment.is_whole(self) -> Bool {
  @parcels.sum(parcel => parcel.left) + @losses.sum(loss => loss.borne.liters)
    == @trip.order.liters * @parcels.size
}

// The parcel is as the rules say, after the stretches that end above a gauge.
pub spec fn Parcel.has_come_to(
  self,
  known: Upstream,
  trips: [Trip],
  trip: Trip,
  leaves: Int,
  gauge: Size,
) -> Bool {
  @left == left_above(known, trips, trip, leaves, gauge)
    and @is_checked == is_checked_above(known, trip, leaves, gauge)
    and @is_pumped == is_pumped_above(known, trip, leaves, gauge)
}

// Each hour of the order has such a parcel, and each line of its losses sums what the rules say.
pub spec fn Shipment.has_come_to(self, known: Upstream, trips: [Trip], gauge: Size) -> Bool {
  @parcels.size == @trip.leaving.last - @trip.leaving.first + 1
    and every at, parcel in @parcels {
      parcel.has_come_to(known, trips, @trip, @trip.leaving.first + at, gauge)
    }
    and every loss in @losses { loss.is_true_to(known, trips, @trip, @parcels.size) }
}

spec fn is_finding_at(finding: Finding, known: Upstream, gauge: Size, hour: Int) -> Bool {
  (finding is :no_reading) == (heard(known, gauge, hour) is none)
    and (finding is :balance(_, _)) == has_balance(known, gauge, hour)
    and if finding is :balance(stretch, balance) {
      is_stretch_at(stretch, known, gauge, hour)
        and balance.inflow.liters == figure(known, :inflow, gauge, hour)
        and flagged_loss(known, gauge, hour)
          == if balance.deserved_verdict() is :loss { balance.shortfall() } else { 0 }
    }
}

fn Crossing.new(known: Upstream, gauge: GaugeId, hour: Hour) -> Crossing {
  claim is_finding_at(result.finding, known, gauge, hour) and result.riding == 0

  Crossing { finding: find(known, known.stations[gauge], hour, known.reading(gauge, hour)) }
}

spec fn riding_in(crossings: Map<Hour, Crossing>, hour: Hour) -> Int {
  crossings.get(hour)?.riding else 0
}

// `known` has every gauge's station and logbook. Ids rise downstream, so one pass meets each
// order's gauges in turn.
pub fn ship(known: Upstream, trips: [Trip]) -> List<Shipment> {
  claim result.size == trips.size and every at, shipment in result {
    shipment.trip == trips[at]
      and shipment.is_whole()
      and shipment.has_come_to(known, trips, known.stations.size)
  }

  var shipments = trips.map(trip => {
    Shipment { trip, parcels: List.filled(trip.hour_count(), Parcel { left: trip.order.liters }) }
  })

  for gauge in 0..known.stations.size {
    invariant shipments.size == trips.size and every at, shipment in shipments {
      identical(shipment.trip, trips[at])
        and shipment.is_whole()
        and shipment.has_come_to(known, trips, gauge)
    }

    // Every order boards before any bears its share, so it can't matter which was written first.
    var crossings = Map<Hour, Crossing>()
    for done, shipment in shipments {
      invariant every hour, crossing in crossings {
        is_finding_at(crossing.finding, known, gauge, hour)
      }

      invariant every hour: Hour {
        if heard(known, gauge, hour) is not none {
          riding_in(crossings, hour)
            == trips[..done].sum(trip => aboard(known, trips, trip, gauge, hour))
        }
      }

      shipment.board(known, gauge, edit crossings, proof_only(trips))
    }

    for done, edit shipment in shipments {
      invariant shipments.size == trips.size and every at, each in shipments {
        identical(each.trip, trips[at])
          and each.is_whole()
          and each.has_come_to(known, trips, if at < done { gauge + 1 } else { gauge })
      }

      shipment.ride(gauge, crossings, proof_only(known), proof_only(trips))
    }
  }

  shipments
}

// Adds the parcels to a gauge's crossings, in the hours when they come to it.
fn Shipment.board(
  self,
  known: Upstream,
  gauge: GaugeId,
  edit crossings: Map<Hour, Crossing>,
  trips: ProofOnly<List<Trip>>,
) {
  proved require @has_come_to(known, trips, gauge)
  proved require every hour, crossing in crossings {
    is_finding_at(crossing.finding, known, gauge, hour)
  }

  claim every hour, crossing in crossings { is_finding_at(crossing.finding, known, gauge, hour) }
  claim every hour: Hour {
    if heard(known, gauge, hour) is not none {
      riding_in(crossings, hour)
        == riding_in(old crossings, hour) + aboard(known, trips, @trip, gauge, hour)
    }
  }

  travel = @trip.travel.get(gauge) else return
  for at, parcel in @parcels {
    invariant every hour, crossing in crossings {
      is_finding_at(crossing.finding, known, gauge, hour)
    }

    invariant every hour: Hour {
      if heard(known, gauge, hour) is not none {
        riding_in(crossings, hour) - riding_in(old crossings, hour)
          == if hour < @trip.leaving.first + at + travel {
            aboard(known, trips, @trip, gauge, hour)
          } else {
            0
          }
      }
    }

    if parcel.is_pumped { continue }
    hour = @trip.leaving.first + at + travel
    edit crossing = crossings.get_or_insert_by(hour, () => Crossing(known, gauge, hour))
    crossing.riding += parcel.left
  }
}

// Takes the parcels through the stretches that end at a gauge.
fn Shipment.ride(
  edit self,
  gauge: GaugeId,
  crossings: Map<Hour, Crossing>,
  known: ProofOnly<Upstream>,
  trips: ProofOnly<List<Trip>>,
) {
  proved require gauge < known.stations.size and @is_whole() and @has_come_to(known, trips, gauge)
  proved require every hour, crossing in crossings {
    is_finding_at(crossing.finding, known, gauge, hour)
      and if heard(known, gauge, hour) is not none {
        crossing.riding == all_aboard(known, trips, gauge, hour)
      }
  }

  claim identical(@trip, old @trip) and @is_whole() and @has_come_to(known, trips, gauge + 1)

  travel = @trip.travel.get(gauge) else return
  var losses = BorneLosses { bottom: gauge }
  for at, edit parcel in @parcels {
    invariant @parcels.size == (old @parcels).size
    invariant every index, each in @parcels {
      each.has_come_to(
        known,
        trips,
        @trip,
        @trip.leaving.first + index,
        if index < at { gauge + 1 } else { gauge },
      )
    }

    invariant @parcels.sum(each => each.left) + losses.borne()
      == (old @parcels).sum(each => each.left)
    invariant losses.bottom == gauge and losses.are_true_to(known, trips, @trip, at)

    proof other_hours_add_nothing(losses, known, trips, @trip, at)
    if parcel.is_pumped { continue }
    hour = @trip.leaving.first + at + travel
    crossing = crossings[hour]
    match crossing.finding {
      :no_reading => continue  // This stretch goes on to a gauge further down.
      :untraced(_) => parcel.is_checked = false
      :balance(stretch, balance) => if balance.verdict() is :loss {
        share = share_of(balance, parcel.left, crossing.riding)
        parcel.left -= share
        prove share == share_at(known, trips, @trip, gauge, hour)
        prove rides_a_loss(known, @trip, gauge, hour)
        spec before = losses
        losses.add(stretch, hour, share, balance.missing().liters)
        proof a_losing_hour_adds_to_its_line(before, losses, stretch, known, trips, @trip, at)
      }
    }

    parcel.is_pumped = gauge >= @trip.order.gauge
  }

  @losses.append(losses.by_stretch.values())
}

// What a parcel bears of a loss, when `left` is left of it, and `riding` of all the parcels there.
fn share_of(loss: Balance, left: Liters, riding: Liters) -> Liters {
  require loss.inflow.liters > 0
  claim result == portion(loss.shortfall(), left, max(loss.inflow.liters, riding))

  loss.missing().liters.mul_div(left, max(loss.inflow.liters, riding), :floor)
    else panic("no share is more than the loss")
}
