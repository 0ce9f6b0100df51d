// Proves that balances tell the truth about the real water, on any river whose meters keep within
// their tolerances. Throughout, `flow(gauge, hour)` is the volume that really passed a gauge.
import ./balance { Volume }
import ./finding { find }
import ./station { Station }
import ./stretch_rules { heard, is_traced, is_traced_at, total_above, total_with }
import ./upstream { Upstream }

// What really came from a station's first `count` tributaries.
spec fn entered(flow: fn(Int, Int) -> Int, station: Station, hour: Int, count: Int) -> Int {
  if not 0 < count <= station.inflows.size { return 0 }
  last = station.inflows[count - 1]
  entered(flow, station, hour, count - 1) + flow(last.from, hour - last.travel)
}

// What really went missing between a station and its upstream neighbors.
spec fn lost_in_reach(flow: fn(Int, Int) -> Int, station: Station, hour: Int) -> Int {
  withdrawn = station.withdrawn_in(hour)
  entered(flow, station, hour, station.inflows.size) - withdrawn - flow(station.id, hour)
}

// What really went missing above the silent gauges among a station's first `count` tributaries.
spec fn lost_beyond(
  known: Upstream,
  flow: fn(Int, Int) -> Int,
  station: Station,
  hour: Int,
  count: Int,
) -> Int {
  decreases (station.id, max(count, 0))

  if not 0 < count <= station.inflows.size { return 0 }
  others = lost_beyond(known, flow, station, hour, count - 1)
  last = station.inflows[count - 1]
  passed = hour - last.travel
  if heard(known, last.from, passed) is not none { return others }

  silent = known.stations.get(last.from) else return others
  others
    + lost_in_reach(flow, silent, passed)
    + lost_beyond(known, flow, silent, passed, silent.inflows.size)
}

// What really went missing in the whole stretch, from the nearest readings down to the station.
pub spec fn lost_in_stretch(
  known: Upstream,
  flow: fn(Int, Int) -> Int,
  station: Station,
  hour: Int,
) -> Int {
  lost_in_reach(flow, station, hour) + lost_beyond(known, flow, station, hour, station.inflows.size)
}

pub spec fn are_meters_honest(known: Upstream, flow: fn(Int, Int) -> Int) -> Bool {
  every gauge: Size, hour: Int {
    if heard(known, gauge, hour) is some(reading) { reading.covers(flow(gauge, hour)) }
  }
}

pub proof fn balances_tell_the_truth(
  known: Upstream,
  flow: fn(Int, Int) -> Int,
  station: Station,
  hour: Int,
  reading: Volume,
) {
  require are_meters_honest(known, flow) and reading.covers(flow(station.id, hour))

  claim if find(known, station, hour, reading) is :balance(_, balance) {
    lost = lost_in_stretch(known, flow, station, hour)
    balance.missing().covers(lost)
      and (if balance.verdict() is :loss { lost > 0 })
      and (if balance.verdict() is :gain { lost < 0 })
      and (if lost > 2 * balance.missing().tolerance { balance.verdict() is :loss })
  }

  if is_traced(known, station, hour) {
    totals_cover_the_truth(known, flow, station, hour, station.inflows.size)
  }
}

// What really went missing from the stretch is what should have arrived, less what did.
pub proof fn the_expected_range_is_true(
  known: Upstream,
  flow: fn(Int, Int) -> Int,
  station: Station,
  hour: Int,
) {
  require are_meters_honest(known, flow) and is_traced(known, station, hour)

  spec expected =
    total_above(known, :inflow, station, hour) - total_above(known, :withdrawn, station, hour)
  spec due = flow(station.id, hour) + lost_in_stretch(known, flow, station, hour)
  claim (expected - due).abs() <= total_above(known, :tolerance, station, hour)

  totals_cover_the_truth(known, flow, station, hour, station.inflows.size)
}

// By induction on the tributaries, and on the silent gauges above each.
proof fn totals_cover_the_truth(
  known: Upstream,
  flow: fn(Int, Int) -> Int,
  station: Station,
  hour: Int,
  count: Int,
) {
  require are_meters_honest(known, flow) and is_traced(known, station, hour)
  require 0 <= count <= station.inflows.size
  decreases (station.id, count)

  spec posted = total_with(known, :inflow, station, hour, count)
    - total_with(known, :withdrawn, station, hour, count)
  spec actual = entered(flow, station, hour, count)
    + lost_beyond(known, flow, station, hour, count)
    - station.withdrawn_in(hour)
  spec tolerance = total_with(known, :tolerance, station, hour, count)
  claim posted - tolerance <= actual <= posted + tolerance

  if count > 0 {
    totals_cover_the_truth(known, flow, station, hour, count - 1)
    last = station.inflows[count - 1]
    passed = hour - last.travel
    if heard(known, last.from, passed) is none and known.stations.get(last.from) is some(silent) {
      totals_cover_the_truth(known, flow, silent, passed, silent.inflows.size)
    }
  }
}
