// Proves that a balance meets each gauge at most once, on any river that a file can describe.
import ./river { River }
import ./station { Station }
import ./stretch_rules { passages, passages_with }
import ./upstream { Upstream }

// Whether the descriptions that a gauge holds are those of this river.
pub spec fn describes(known: Upstream, river: River) -> Bool {
  every _, station in known.stations { river.has_station(station) }
}

// So no reading and no withdrawal can enter a balance twice, by two ways down the river.
pub proof fn no_gauge_is_met_twice(
  river: River,
  known: Upstream,
  station: Station,
  hour: Int,
  gauge: Size,
) {
  require river.never_forks() and describes(known, river) and river.has_station(station)

  claim passages(known, station, hour).count(each => each.gauge == gauge) <= 1

  met_only_by_its_branch(river, known, station, hour, station.inflows.size, gauge)
}

// Whether water that passes one gauge passes another, then or later.
spec fn leads_to(river: River, gauge: Size, below: Size) -> Bool {
  decreases below
  claim if result { gauge <= below }

  if gauge == below { return true }
  if below >= river.sites.size { return false }
  any inflow in river.sites[below].inflows {
    inflow.from < below and leads_to(river, gauge, inflow.from)
  }
}

proof fn met_only_by_its_branch(
  river: River,
  known: Upstream,
  station: Station,
  hour: Int,
  count: Int,
  gauge: Size,
) {
  require river.never_forks() and describes(known, river) and river.has_station(station)
  require 0 <= count <= station.inflows.size
  decreases (station.id, count)

  spec times = passages_with(known, station, hour, count).count(each => each.gauge == gauge)
  claim times <= 1
  claim if times > 0 {
    gauge < station.id and any at in 0..count { leads_to(river, gauge, station.inflows[at].from) }
  }

  if count > 0 {
    met_only_by_its_branch(river, known, station, hour, count - 1, gauge)
    last = station.inflows[count - 1]
    if known.stations.get(last.from) is some(silent) {
      met_only_by_its_branch(river, known, silent, hour - last.travel, silent.inflows.size, gauge)
    }

    prove every at in 0..count - 1 {
      not (leads_to(river, gauge, last.from) and leads_to(river, gauge, station.inflows[at].from))
    } by {
      branches_are_apart(river, gauge, station.id, last.from, station.inflows[at].from)
    }
  }
}

proof fn branches_are_apart(river: River, gauge: Size, bottom: Size, one: Size, other: Size) {
  require river.never_forks() and bottom < river.sites.size and one != other
  require river.sites[bottom].is_fed_by(one) and river.sites[bottom].is_fed_by(other)

  claim not (leads_to(river, gauge, one) and leads_to(river, gauge, other))

  if leads_to(river, gauge, one) and leads_to(river, gauge, other) {
    outlet_is_not_skipped(river, gauge, min(one, other), bottom, max(one, other))
  }
}

// Water that passes `above` can't pass a later gauge before it has come to the outlet of `above`.
proof fn outlet_is_not_skipped(river: River, gauge: Size, above: Size, outlet: Size, later: Size) {
  require river.never_forks() and outlet < river.sites.size
  require river.sites[outlet].is_fed_by(above) and above < later
  require leads_to(river, gauge, above) and leads_to(river, gauge, later)
  decreases above + later

  claim outlet <= later

  inflows = river.sites[later].inflows
  if inflows.first_where(each => leads_to(river, gauge, each.from)) is some(inflow) {
    if inflow.from > above {
      outlet_is_not_skipped(river, gauge, above, outlet, inflow.from)
    }

    if inflow.from < above {
      outlet_is_not_skipped(river, gauge, inflow.from, later, above)
    }
  }
}
