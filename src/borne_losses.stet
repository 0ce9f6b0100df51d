// The losses of one stretch that an order rode, which are one line of its statement.
import ./balance { Liters }
import ./balance_rules { flagged_loss, is_stretch_at }
import ./finding { Stretch }
import ./hours { Hour }
import ./sharing_rules { rides, share_at, travel_to }
import ./station { GaugeId }
import ./subtotal { Subtotal }
import ./trip { Trip }
import ./upstream { Upstream }

pub data BorneLoss {
  bottom: GaugeId,
  stretch: Stretch,
  borne: Subtotal = Subtotal {},  // the order's shares
  missing: Liters = 0,            // what those balances miss in all
}

pub spec fn rides_a_loss(known: Upstream, trip: Trip, bottom: Size, hour: Int) -> Bool {
  rides(known, trip, hour - travel_to(trip, bottom), bottom)
    and flagged_loss(known, bottom, hour) != 0
}

// The hours in which the order's first `count` hours rode a loss of this stretch.
spec fn losing_rides(
  known: Upstream,
  trip: Trip,
  bottom: Size,
  stretch: Stretch,
  count: Int,
) -> [Int] {
  first = trip.leaving.first + travel_to(trip, bottom)
  range_list(first, first + count).filter(hour => {
    rides_a_loss(known, trip, bottom, hour) and is_stretch_at(stretch, known, bottom, hour)
  })
}

// It sums exactly those hours, and there's at least one.
pub spec fn BorneLoss.is_true_to(
  self,
  known: Upstream,
  trips: [Trip],
  trip: Trip,
  count: Int,
) -> Bool {
  opaque

  hours = losing_rides(known, trip, @bottom, @stretch, count)
  hours.size > 0
    and @borne.hours.are(hours)
    and @borne.liters == hours.sum(hour => share_at(known, trips, trip, @bottom, hour))
    and @missing == hours.sum(hour => flagged_loss(known, @bottom, hour))
}

// An order's losses in the stretches that end at one gauge, in the order of their first hours.
pub data BorneLosses { bottom: GaugeId, by_stretch: Map<Stretch, BorneLoss> = Map() }

pub spec fn BorneLosses.are_true_to(
  self,
  known: Upstream,
  trips: [Trip],
  trip: Trip,
  count: Int,
) -> Bool {
  opaque

  every stretch: Stretch {
    if @by_stretch.get(stretch) is some(loss) {
      loss.bottom == @bottom
        and loss.stretch == stretch
        and loss.is_true_to(known, trips, trip, count)
    } else {
      losing_rides(known, trip, @bottom, stretch, count).size == 0
    }
  }
}

pub fn BorneLosses.add(edit self, stretch: Stretch, hour: Hour, share: Liters, missing: Liters) {
  claim @has_one_more(old self, stretch, hour, share, missing)
  claim @borne() == (old self).borne() + share

  bottom = @bottom
  edit loss = @by_stretch.get_or_insert_by(stretch, () => BorneLoss { bottom, stretch })
  loss.borne.add(hour, share)
  loss.missing += missing
}

pub spec fn BorneLosses.borne(self) -> Int { @by_stretch.values().sum(loss => loss.borne.liters) }

// One hour has been added to this stretch's line, and the other lines are as they were.
pub spec fn BorneLosses.has_one_more(
  self,
  before: BorneLosses,
  stretch: Stretch,
  hour: Int,
  share: Int,
  missing: Int,
) -> Bool {
  opaque

  now = @by_stretch.get(stretch) else return false
  was = before.by_stretch.get(stretch) else BorneLoss { bottom: @bottom, stretch }
  span = now.borne.hours.span else return false
  @bottom == before.bottom
    and now.bottom == was.bottom
    and now.stretch == was.stretch
    and now.missing == was.missing + missing
    and now.borne.liters == was.borne.liters + share
    and now.borne.hours.count == was.borne.hours.count + 1
    and span.first == (was.borne.hours.span?.first else hour)
    and span.last == hour
    and every other: Stretch {
      other == stretch or @by_stretch.get(other) == before.by_stretch.get(other)
    }
}

pub proof fn a_losing_hour_adds_to_its_line(
  before: BorneLosses,
  after: BorneLosses,
  stretch: Stretch,
  known: Upstream,
  trips: [Trip],
  trip: Trip,
  count: Size,
) {
  spec bottom = before.bottom
  spec hour = trip.leaving.first + travel_to(trip, bottom) + count

  require before.are_true_to(known, trips, trip, count)
  require rides_a_loss(known, trip, bottom, hour) and is_stretch_at(stretch, known, bottom, hour)
  require after.has_one_more(
    before,
    stretch,
    hour,
    share_at(known, trips, trip, bottom, hour),
    flagged_loss(known, bottom, hour),
  )

  claim after.bottom == bottom and after.are_true_to(known, trips, trip, count + 1)

  prove every other: Stretch {
    is_stretch_at(other, known, bottom, hour) == (other == stretch)
  }

  prove every other: Stretch {
    losing_rides(known, trip, bottom, other, count + 1)
      == losing_rides(known, trip, bottom, other, count)
        + if other == stretch { [hour] } else { [] }
  }

  prove losing_rides(known, trip, bottom, stretch, count + 1)
    == losing_rides(known, trip, bottom, stretch, count) + [hour]
  prove if before.by_stretch.get(stretch) is some(loss) {
    loss.bottom == bottom and loss.stretch == stretch and loss.is_true_to(known, trips, trip, count)
  } else {
    losing_rides(known, trip, bottom, stretch, count).size == 0
  }

  prove after.by_stretch.get(stretch) is some(loss)
    and loss.is_true_to(known, trips, trip, count + 1)
}

pub proof fn other_hours_add_nothing(
  losses: BorneLosses,
  known: Upstream,
  trips: [Trip],
  trip: Trip,
  count: Size,
) {
  require losses.are_true_to(known, trips, trip, count)

  spec hour = trip.leaving.first + travel_to(trip, losses.bottom) + count
  claim rides_a_loss(known, trip, losses.bottom, hour)
    or losses.are_true_to(known, trips, trip, count + 1)
}
