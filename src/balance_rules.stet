// What one hour's balance at a gauge has to say, in terms that only the proofs use. Throughout,
// `known` holds every logbook, including that gauge's own.
import ./finding { Stretch }
import ./stretch_rules {
  Column, heard, is_traced, passages, silent_among, sources_among, total_above,
}
import ./upstream { Upstream }

pub spec fn has_balance(known: Upstream, gauge: Size, hour: Int) -> Bool {
  heard(known, gauge, hour) is not none
    and known.stations.get(gauge) is some(station)
    and is_traced(known, station, hour)
}

pub spec fn is_stretch_at(stretch: Stretch, known: Upstream, gauge: Size, hour: Int) -> Bool {
  station = known.stations.get(gauge) else return false
  met = passages(known, station, hour)
  stretch.sources == sources_among(known, met) and stretch.bridged == silent_among(known, met)
}

pub spec fn figure(known: Upstream, column: Column, gauge: Size, hour: Int) -> Int {
  station = known.stations.get(gauge) else return 0
  total_above(known, column, station, hour)
}

// What an hour's balance misses if it says "LOSS", and otherwise 0.
pub spec fn flagged_loss(known: Upstream, gauge: Size, hour: Int) -> Int {
  reading = heard(known, gauge, hour) else return 0
  due = figure(known, :inflow, gauge, hour) - figure(known, :withdrawn, gauge, hour)
  missing = due - reading.liters
  tolerance = figure(known, :tolerance, gauge, hour) + reading.tolerance
  if has_balance(known, gauge, hour) and missing > tolerance { missing } else { 0 }
}

// The combined tolerances of an hour's balance if it says "LOSS", and otherwise 0.
pub spec fn flagged_tolerance(known: Upstream, gauge: Size, hour: Int) -> Int {
  if flagged_loss(known, gauge, hour) == 0 { return 0 }
  figure(known, :tolerance, gauge, hour) + (heard(known, gauge, hour)?.tolerance else 0)
}
