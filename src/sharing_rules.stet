// How losses have to be shared, in terms that only the proofs use. Throughout, `known` holds every
// logbook, `trips` is all the orders, and one hour of an order is its trip and the hour it
// `leaves`.
import ./balance_rules { figure, flagged_loss, has_balance }
import ./stretch_rules { heard }
import ./trip { Trip }
import ./upstream { Upstream }

pub spec fn travel_to(trip: Trip, gauge: Size) -> Int { trip.travel.get(gauge) else 0 }

// Whether this water passes a gauge, and that has a reading for it.
pub spec fn is_measured(known: Upstream, trip: Trip, leaves: Int, gauge: Size) -> Bool {
  trip.travel.has(gauge) and heard(known, gauge, leaves + travel_to(trip, gauge)) is not none
}

// Whether the stretch that holds its pump ends above a gauge.
pub spec fn is_pumped_above(known: Upstream, trip: Trip, leaves: Int, gauge: Size) -> Bool {
  any above in trip.order.gauge..gauge { is_measured(known, trip, leaves, above) }
}

// Whether it rides a stretch that ends at a gauge.
pub spec fn rides(known: Upstream, trip: Trip, leaves: Int, gauge: Size) -> Bool {
  trip.leaving.first <= leaves <= trip.leaving.last
    and is_measured(known, trip, leaves, gauge)
    and not is_pumped_above(known, trip, leaves, gauge)
}

pub spec fn is_checked_above(known: Upstream, trip: Trip, leaves: Int, gauge: Size) -> Bool {
  every above in 0..gauge {
    if rides(known, trip, leaves, above) {
      has_balance(known, above, leaves + travel_to(trip, above))
    }
  }
}

// What's left of it after the stretches that end above a gauge.
pub spec fn left_above(
  known: Upstream,
  trips: [Trip],
  trip: Trip,
  leaves: Int,
  gauge: Size,
) -> Int {
  decreases (gauge, 0)

  if gauge == 0 { return trip.order.liters }
  left_above(known, trips, trip, leaves, gauge - 1)
    - share_at(known, trips, trip, gauge - 1, leaves + travel_to(trip, gauge - 1))
}

// How much of an order rides the stretch that ends at a gauge in one hour.
pub spec fn aboard(known: Upstream, trips: [Trip], trip: Trip, gauge: Size, hour: Int) -> Int {
  decreases (gauge, 1)

  leaves = hour - travel_to(trip, gauge)
  if rides(known, trip, leaves, gauge) { left_above(known, trips, trip, leaves, gauge) } else { 0 }
}

pub spec fn all_aboard(known: Upstream, trips: [Trip], gauge: Size, hour: Int) -> Int {
  decreases (gauge, 2)

  trips.sum(trip => aboard(known, trips, trip, gauge, hour))
}

// What an order bears of one hour's balance at a gauge.
pub spec fn share_at(known: Upstream, trips: [Trip], trip: Trip, gauge: Size, hour: Int) -> Int {
  decreases (gauge, 3)

  whole = max(figure(known, :inflow, gauge, hour), all_aboard(known, trips, gauge, hour))
  portion(flagged_loss(known, gauge, hour), aboard(known, trips, trip, gauge, hour), whole)
}

pub spec fn portion(missing: Int, part: Int, whole: Int) -> Int {
  if whole > 0 { (missing * part).floor_div(whole) } else { 0 }
}
