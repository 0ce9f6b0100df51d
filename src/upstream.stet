// What a gauge has learned of the river above it, and the accounts that follow from that.
//
// An account is always worked out afresh from what's known. Nothing is added to a running total
// when a message arrives, so a repeated or late message can't count twice.
import ./balance { Liters, Volume }
import ./hours { Hour }
import ./logbook { Excerpt }
import ./station { GaugeId, Station }
import ./stretch_rules {
  heard, is_traced, is_traced_at, passages, passages_at, passages_with, silent_among, sources_among,
  total_above, total_at, total_with,
}
import ./transcript { Transcript }

// The water that should pass a place in one hour, going by the nearest readings above it.
pub data Account {
  inflow: Volume,
  withdrawn: Liters = 0,
  sources: List<GaugeId> = [],  // the gauges whose readings make up the inflow
  bridged: List<GaugeId> = [],  // the silent gauges between the sources and this place
}

fn Account.include(edit self, take branch: Account) {
  @inflow = @inflow.plus(branch.inflow)
  @withdrawn += branch.withdrawn
  @sources.append(take branch.sources)
  @bridged.append(take branch.bridged)
}

pub type Upstream {
  pub readonly stations: Map<GaugeId, Station> = Map(),
  pub readonly logbooks: Map<GaugeId, Transcript> = Map(),
}
  claim every id, station in @stations { station.id == id }

pub fn Upstream.new() -> Upstream { Upstream {} }

pub fn Upstream.add_station(edit self, take station: Station) { @stations[station.id] = station }

pub fn Upstream.add_excerpt(edit self, gauge: GaugeId, excerpt: Excerpt) {
  @logbooks.get_or_insert(gauge, Transcript()).merge(excerpt)
}

// The hour after the latest that has been heard about from this gauge.
pub fn Upstream.next_hour(self, gauge: GaugeId) -> Hour { @logbooks.get(gauge)?.next_hour else 0 }

// Returns none if the gauge had no reading in that hour, or if the reading hasn't arrived.
pub fn Upstream.reading(self, gauge: GaugeId, hour: Hour) -> Volume? {
  claim result == heard(self, gauge, hour)

  logbook = try @logbooks.get(gauge)
  logbook.readings.get(hour)
}

// Accounts for the water that should reach a station in one hour. Returns none if any branch can't
// be traced back to a reading, since a silent headwater may have carried any amount.
pub fn Upstream.arriving(self, station: Station, hour: Hour) -> Account? {
  claim (result is not none) == is_traced(self, station, hour)
  claim if result is some(account) {
    account.inflow.liters == total_above(self, :inflow, station, hour)
      and account.inflow.tolerance == total_above(self, :tolerance, station, hour)
      and account.withdrawn == total_above(self, :withdrawn, station, hour)
      and account.sources == sources_among(self, passages(self, station, hour))
      and account.bridged == silent_among(self, passages(self, station, hour))
  }

  if station.inflows.is_empty() { return none }

  var account = Account { inflow: Volume.zero(), withdrawn: station.withdrawals.total_in(hour) }

  for done, inflow in station.inflows {
    invariant account.inflow.liters == total_with(self, :inflow, station, hour, done)
    invariant account.inflow.tolerance == total_with(self, :tolerance, station, hour, done)
    invariant account.withdrawn == total_with(self, :withdrawn, station, hour, done)
    invariant account.sources == sources_among(self, passages_with(self, station, hour, done))
    invariant account.bridged == silent_among(self, passages_with(self, station, hour, done))

    account.include(try @passing(inflow.from, hour - inflow.travel))
  }

  account
}

// Accounts for the water that passed a gauge: by its reading, or else by bridging over it.
pub fn Upstream.passing(self, gauge: GaugeId, hour: Hour) -> Account? {
  claim (result is not none) == is_traced_at(self, gauge, hour)
  claim if result is some(account) {
    account.inflow.liters == total_at(self, :inflow, gauge, hour)
      and account.inflow.tolerance == total_at(self, :tolerance, gauge, hour)
      and account.withdrawn == total_at(self, :withdrawn, gauge, hour)
      and account.sources == sources_among(self, passages_at(self, gauge, hour))
      and account.bridged == silent_among(self, passages_at(self, gauge, hour))
  }

  if hour < 0 { return none }  // No gauge from here up had been switched on.
  if @reading(gauge, hour) is some(volume) { return Account { inflow: volume, sources: [gauge] } }

  var account = try @arriving(try @stations.get(gauge), hour)
  account.bridged.push(gauge)
  account
}
