// Adds up the hourly balances that say "LOSS", stretch by stretch, and puts the worst first.
import ./balance { Tolerance, Volume }
import ./balance_rules { flagged_loss, flagged_tolerance, is_stretch_at }
import ./finding { Stretch, find }
import ./hours { Hour }
import ./station { GaugeId }
import ./subtotal { Subtotal }
import ./upstream { Upstream }

// The flagged hours of one stretch.
pub data Line {
  bottom: GaugeId,
  stretch: Stretch,
  missing: Subtotal = Subtotal {},
  tolerance: Tolerance = 0,
}

pub data Ranking { lines: List<Line>, total: Volume }

// The hours before `end` in which the balance at a gauge is of this stretch, and says "LOSS".
pub spec fn flagged_hours(known: Upstream, bottom: Size, stretch: Stretch, end: Int) -> [Int] {
  range_list(0, end).filter(hour => {
    flagged_loss(known, bottom, hour) != 0 and is_stretch_at(stretch, known, bottom, hour)
  })
}

// It sums exactly those hours, and there's at least one.
pub spec fn Line.is_true_to(self, known: Upstream, end: Int) -> Bool {
  hours = flagged_hours(known, @bottom, @stretch, end)
  hours.size > 0
    and @missing.hours.are(hours)
    and @missing.liters == hours.sum(hour => flagged_loss(known, @bottom, hour))
    and @tolerance == hours.sum(hour => flagged_tolerance(known, @bottom, hour))
}

spec fn liters_flagged_at(known: Upstream, gauge: Size, end: Int) -> Int {
  range_list(0, end).sum(hour => flagged_loss(known, gauge, hour))
}

spec fn tolerance_flagged_at(known: Upstream, gauge: Size, end: Int) -> Int {
  range_list(0, end).sum(hour => flagged_tolerance(known, gauge, hour))
}

// `known` has every gauge's station and logbook.
pub fn rank(known: Upstream, run_hours: u32) -> Ranking {
  claim every line in result.lines { line.is_true_to(known, run_hours) }

  // A stretch with a flagged hour has exactly one line, and any other has none.
  claim every bottom: Size, stretch: Stretch {
    result.lines.count(line => line.bottom == bottom and line.stretch == stretch)
      == if bottom < known.stations.size
          and flagged_hours(known, bottom, stretch, run_hours).size > 0 {
            1
          } else {
            0
          }
  }

  claim every at in 1..result.lines.size {
    result.lines[at - 1].missing.liters > result.lines[at].missing.liters
      or (result.lines[at - 1].missing.liters == result.lines[at].missing.liters
        and result.lines[at - 1].bottom <= result.lines[at].bottom)
  }

  // The total is both the sum of the lines and that of every flagged hour of every gauge.
  spec gauges = range_list(0, known.stations.size)
  claim result.total.liters == result.lines.sum(line => line.missing.liters)
  claim result.total.tolerance == result.lines.sum(line => line.tolerance)
  claim result.total.liters == gauges.sum(gauge => liters_flagged_at(known, gauge, run_hours))
  claim result.total.tolerance == gauges.sum(gauge => tolerance_flagged_at(known, gauge, run_hours))

  var lines = List<Line>()
  for gauge in 0..known.stations.size {
    invariant every line in lines { line.is_true_to(known, run_hours) }
    invariant every bottom: Size, stretch: Stretch {
      lines.count(line => line.bottom == bottom and line.stretch == stretch)
        == if bottom < gauge and flagged_hours(known, bottom, stretch, run_hours).size > 0 {
          1
        } else {
          0
        }
    }

    invariant lines.sum(line => line.missing.liters)
      == range_list(0, gauge).sum(each => liters_flagged_at(known, each, run_hours))
    invariant lines.sum(line => line.tolerance)
      == range_list(0, gauge).sum(each => tolerance_flagged_at(known, each, run_hours))

    own = lines_at(known, gauge, run_hours)
    prove every bottom: Size, stretch: Stretch {
      own.count(line => line.bottom == bottom and line.stretch == stretch)
        == if bottom == gauge { own.count(line => line.stretch == stretch) } else { 0 }
    }

    lines.append(own)
  }

  // The sort is stable, so one gauge's ties stay in the order of their first hours.
  lines.sort_by(line => (-line.missing.liters, line.bottom))

  total = Volume {
    liters: lines.sum(line => line.missing.liters),
    tolerance: lines.sum(line => line.tolerance),
  }

  Ranking { lines, total }
}

// A loss across a silent gauge belongs to the whole stretch spanning it, so that has its own line.
fn lines_at(known: Upstream, bottom: GaugeId, run_hours: u32) -> List<Line> {
  claim every line in result { line.bottom == bottom and line.is_true_to(known, run_hours) }
  claim every stretch: Stretch {
    result.count(line => line.stretch == stretch)
      == if flagged_hours(known, bottom, stretch, run_hours).size > 0 { 1 } else { 0 }
  }

  claim result.sum(line => line.missing.liters) == liters_flagged_at(known, bottom, run_hours)
  claim result.sum(line => line.tolerance) == tolerance_flagged_at(known, bottom, run_hours)

  var by_stretch = Map<Stretch, Line>()
  for hour in 0..Int(run_hours) {
    invariant every stretch: Stretch {
      if by_stretch.get(stretch) is some(line) {
        line.bottom == bottom and line.stretch == stretch and line.is_true_to(known, hour)
      } else {
        flagged_hours(known, bottom, stretch, hour).size == 0
      }
    }

    invariant every stretch: Stretch {
      by_stretch.values().count(line => line.stretch == stretch)
        == if by_stretch.has(stretch) { 1 } else { 0 }
    }

    invariant by_stretch.values().sum(line => line.missing.liters)
      == liters_flagged_at(known, bottom, hour)
    invariant by_stretch.values().sum(line => line.tolerance)
      == tolerance_flagged_at(known, bottom, hour)

    (stretch, missing) = loss_at(known, bottom, hour) else continue
    edit line = by_stretch.get_or_insert_by(stretch, () => Line { bottom, stretch })
    line.missing.add(hour, missing.liters)
    line.tolerance += missing.tolerance
  }

  by_stretch.values()
}

// The stretch of an hour's balance and what it misses, if it says "LOSS".
fn loss_at(known: Upstream, gauge: GaugeId, hour: Hour) -> (Stretch, Volume)? {
  claim (result is not none) == (flagged_loss(known, gauge, hour) != 0)
  claim if result is some((stretch, missing)) {
    is_stretch_at(stretch, known, gauge, hour)
      and missing.liters == flagged_loss(known, gauge, hour)
      and missing.tolerance == flagged_tolerance(known, gauge, hour)
  }

  finding = find(known, known.stations[gauge], hour, known.reading(gauge, hour))
  :balance(stretch, balance) = finding else return none
  if balance.verdict() is :loss { (stretch, balance.missing()) } else { none }
}
