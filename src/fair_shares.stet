// Proves that the rules for sharing losses can't wrong a buyer.
import ./balance_rules { figure, flagged_loss }
import ./outcome { outcome_of }
import ./sharing { Shipment }
import ./sharing_rules { aboard, all_aboard, left_above, portion, rides, share_at, travel_to }
import ./station { Station }
import ./stretch_rules { Column, heard, total_with }
import ./trip { Trip }
import ./upstream { Upstream }

// Meter.reading claims this of each reading.
pub spec fn has_no_negative_reading(known: Upstream) -> Bool {
  every gauge: Size, hour: Int {
    if heard(known, gauge, hour) is some(reading) { reading.liters >= 0 }
  }
}

pub proof fn only_flagged_losses_on_the_ride_are_borne(
  known: Upstream,
  trips: [Trip],
  trip: Trip,
  gauge: Size,
  hour: Int,
) {
  claim if share_at(known, trips, trip, gauge, hour) != 0 {
    flagged_loss(known, gauge, hour) != 0
      and rides(known, trip, hour - travel_to(trip, gauge), gauge)
  }
}

pub proof fn buyers_never_bear_more_than_a_loss(
  known: Upstream,
  trips: [Trip],
  gauge: Size,
  hour: Int,
) {
  require has_no_negative_reading(known)

  spec missing = flagged_loss(known, gauge, hour)
  claim trips.sum(trip => share_at(known, trips, trip, gauge, hour)) <= missing

  a_loss_is_within_its_inflow(known, gauge, hour)

  spec whole = max(figure(known, :inflow, gauge, hour), all_aboard(known, trips, gauge, hour))
  if whole > 0 {
    portions_add_up(trips, trip => aboard(known, trips, trip, gauge, hour), missing, whole)
  }
}

pub proof fn what_is_left_is_within_the_order(
  known: Upstream,
  trips: [Trip],
  trip: Trip,
  leaves: Int,
  gauge: Size,
) {
  require has_no_negative_reading(known)
  decreases gauge

  claim 0 <= left_above(known, trips, trip, leaves, gauge) <= trip.order.liters

  if gauge > 0 {
    spec above = gauge - 1
    spec hour = leaves + travel_to(trip, above)
    what_is_left_is_within_the_order(known, trips, trip, leaves, above)
    a_loss_is_within_its_inflow(known, above, hour)
  }
}

// This holds of each shipment that `ship` returns.
pub proof fn no_figure_is_negative(
  known: Upstream,
  trips: [Trip],
  shipment: Shipment,
  run_hours: u32,
) {
  require has_no_negative_reading(known)
  require shipment.is_whole() and shipment.has_come_to(known, trips, known.stations.size)

  claim shipment.losses.sum(loss => loss.borne.liters) >= 0
  claim if outcome_of(shipment, run_hours) returns outcome {
    outcome.arrived.liters >= 0 and outcome.unchecked.liters >= 0 and outcome.on_its_way.liters >= 0
  }

  spec trip = shipment.trip
  prove every at, parcel in shipment.parcels { 0 <= parcel.left <= trip.order.liters } by {
    what_is_left_is_within_the_order(
      known,
      trips,
      trip,
      trip.leaving.first + at,
      known.stations.size,
    )
  }
}

pub proof fn it_does_not_matter_who_ordered_first(
  known: Upstream,
  trips: [Trip],
  shuffled: [Trip],
  gauge: Size,
) {
  require is_permutation(trips, shuffled)
  decreases gauge

  claim every trip: Trip, leaves: Int {
    left_above(known, trips, trip, leaves, gauge)
      == left_above(known, shuffled, trip, leaves, gauge)
  }

  claim every trip: Trip, hour: Int {
    share_at(known, trips, trip, gauge, hour) == share_at(known, shuffled, trip, gauge, hour)
  }

  if gauge > 0 {
    it_does_not_matter_who_ordered_first(known, trips, shuffled, gauge - 1)
  }

  prove every trip: Trip, leaves: Int {
    left_above(known, trips, trip, leaves, gauge)
      == left_above(known, shuffled, trip, leaves, gauge)
  }

  prove every hour: Int {
    all_aboard(known, trips, gauge, hour) == all_aboard(known, shuffled, gauge, hour)
  }
}

proof fn a_loss_is_within_its_inflow(known: Upstream, gauge: Size, hour: Int) {
  require has_no_negative_reading(known)

  claim 0 <= flagged_loss(known, gauge, hour) <= figure(known, :inflow, gauge, hour)

  if known.stations.get(gauge) is some(station) {
    no_column_is_negative(known, :inflow, station, hour, station.inflows.size)

    // A loss exceeds the tolerances, so it's positive.
    no_column_is_negative(known, :tolerance, station, hour, station.inflows.size)

    // It's what remains of the inflow once the withdrawals and the reading are taken off.
    no_column_is_negative(known, :withdrawn, station, hour, station.inflows.size)
  }
}

proof fn no_column_is_negative(
  known: Upstream,
  column: Column,
  station: Station,
  hour: Int,
  count: Int,
) {
  require has_no_negative_reading(known) and 0 <= count <= station.inflows.size
  decreases (station.id, count)

  claim total_with(known, column, station, hour, count) >= 0

  if count > 0 {
    no_column_is_negative(known, column, station, hour, count - 1)
    last = station.inflows[count - 1]
    if known.stations.get(last.from) is some(silent) {
      no_column_is_negative(known, column, silent, hour - last.travel, silent.inflows.size)
    }
  }
}

proof fn portions_add_up(trips: [Trip], part: fn(Trip) -> Int, missing: Int, whole: Int) {
  require missing >= 0 and whole > 0 and trips.sum(part) <= whole

  claim trips.sum(trip => portion(missing, part(trip), whole)) <= missing

  sum_le(trips, trip => whole * portion(missing, part(trip), whole), trip => missing * part(trip))
}
