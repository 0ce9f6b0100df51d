// Finds the hours of each stretch that no balance holds, in which a loss would go unnoticed.
import ./balance_rules { has_balance }
import ./counted_hours { CountedHours }
import ./hours { Hour }
import ./station { GaugeId, Station }
import ./stretch_rules { Passage, heard, passages, passages_with }
import ./upstream { Upstream }

spec fn is_spanned(known: Upstream, met: [Passage], gauge: Size, hour: Int) -> Bool {
  met.has(Passage { gauge, hour }) and heard(known, gauge, hour) is none
}

// Whether the balance at `bottom` for the hour `at` holds an hour of the stretch above a gauge.
spec fn holds(known: Upstream, bottom: Size, at: Int, gauge: Size, hour: Int) -> Bool {
  station = known.stations.get(bottom) else return false
  has_balance(known, bottom, at)
    and ((gauge == bottom and hour == at)
      or is_spanned(known, passages(known, station, at), gauge, hour))
}

spec fn is_held(known: Upstream, run_hours: Int, gauge: Size, hour: Int) -> Bool {
  any bottom in 0..known.stations.size {
    any at in 0..run_hours { holds(known, bottom, at, gauge, hour) }
  }
}

// The hours in `first..end` of the stretch above a gauge that no balance holds.
spec fn not_held(known: Upstream, run_hours: Int, gauge: Size, first: Int, end: Int) -> [Int] {
  range_list(first, end).filter(hour => not is_held(known, run_hours, gauge, hour))
}

// Returns the hours for each gauge. `known` has every gauge's station and logbook.
pub fn unchecked_hours(known: Upstream, run_hours: u32) -> List<CountedHours> {
  claim result.size == known.stations.size
  claim every gauge, hours in result {
    known.stations.get(gauge) is some(station)
      and hours.are(not_held(known, run_hours, gauge, station.first_balanced_hour(), run_hours))
  }

  held = held_hours(known, run_hours)
  var by_gauge = List<CountedHours>()
  for gauge in 0..known.stations.size {
    first = known.stations[gauge].first_balanced_hour()
    var hours = CountedHours {}
    for hour in first..Int(run_hours) {
      invariant hours.are(not_held(known, run_hours, gauge, first, hour))

      if not held.has((gauge, hour)) { hours.add(hour) }
    }

    by_gauge.push(hours)
  }

  by_gauge
}

fn held_hours(known: Upstream, run_hours: u32) -> Set<(GaugeId, Hour)> {
  claim every gauge: Size, hour: Hour {
    result.has((gauge, hour)) == is_held(known, run_hours, gauge, hour)
  }

  var held = Set<(GaugeId, Hour)>()
  for bottom in 0..known.stations.size {
    invariant every gauge: Size, hour: Hour {
      held.has((gauge, hour)) == any done in 0..bottom {
        any at in 0..Int(run_hours) { holds(known, done, at, gauge, hour) }
      }
    }

    spec before = held
    for at in 0..Int(run_hours) {
      invariant every gauge: Size, hour: Hour {
        held.has((gauge, hour))
          == (before.has((gauge, hour))
            or any done in 0..at { holds(known, bottom, done, gauge, hour) })
      }

      add_held(known, bottom, at, edit held)
    }
  }

  held
}

fn add_held(known: Upstream, bottom: GaugeId, at: Hour, edit held: Set<(GaugeId, Hour)>) {
  claim every gauge: Size, hour: Hour {
    held.has((gauge, hour))
      == ((old held).has((gauge, hour)) or holds(known, bottom, at, gauge, hour))
  }

  station = known.stations[bottom]
  if known.reading(bottom, at) is none or known.arriving(station, at) is none { return }
  held.add((bottom, at))
  add_spanned(known, station, at, edit held)
}

fn add_spanned(known: Upstream, station: Station, at: Hour, edit held: Set<(GaugeId, Hour)>) {
  claim every gauge: Size, hour: Hour {
    held.has((gauge, hour))
      == ((old held).has((gauge, hour))
        or is_spanned(known, passages(known, station, at), gauge, hour))
  }

  for done, inflow in station.inflows {
    invariant every gauge: Size, hour: Hour {
      held.has((gauge, hour))
        == ((old held).has((gauge, hour))
          or is_spanned(known, passages_with(known, station, at, done), gauge, hour))
    }

    passed = at - inflow.travel
    if known.reading(inflow.from, passed) is not none { continue }
    held.add((inflow.from, passed))
    add_spanned(known, known.stations[inflow.from], passed, edit held)
  }
}
