// Adds up the hourly balances that say "LOSS", stretch by stretch, and puts the worst first.
import ./balance { Tolerance, Volume }
import ./finding { Stretch, find }
import ./station { GaugeId }
import ./subtotal { Subtotal }
import ./upstream { Upstream }

// The flagged hours of one stretch.
pub data Line {
  bottom: GaugeId,
  stretch: Stretch,
  missing: Subtotal = Subtotal {},
  tolerance: Tolerance = 0,
}

pub data Ranking { lines: List<Line>, total: Volume }

// `known` has every gauge's station and logbook.
pub fn rank(known: Upstream, run_hours: u32) -> Ranking {
  var lines = List<Line>()
  for gauge in 0..known.stations.size { lines.append(lines_at(known, gauge, run_hours)) }

  // The sort is stable, so ties stay in the order of their gauges, and then of their first hours.
  lines.sort_by(line => -line.missing.liters)

  total = Volume {
    liters: lines.sum(line => line.missing.liters),
    tolerance: lines.sum(line => line.tolerance),
  }

  Ranking { lines, total }
}

// A loss across a silent gauge belongs to the whole stretch spanning it, so that has its own line.
fn lines_at(known: Upstream, bottom: GaugeId, run_hours: u32) -> List<Line> {
  station = known.stations[bottom]
  var by_stretch = Map<Stretch, Line>()
  for hour in 0..Int(run_hours) {
    :balance(stretch, balance) =
      find(known, station, hour, known.reading(bottom, hour)) else continue
    if balance.verdict() is not :loss { continue }

    missing = balance.missing()
    edit line = by_stretch.get_or_insert_by(stretch, () => Line { bottom, stretch })
    line.missing.add(hour, missing.liters)
    line.tolerance += missing.tolerance
  }

  by_stretch.values()
}
