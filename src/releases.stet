// The trader's view: how much should reach each gauge below a release, and how much did.
//
// A gauge's own balances start from its neighbors' readings, so they leave out what was lost
// further up. These start from the dam, by bridging over every gauge on the way as if it were
// silent. They're made after the run, from the gauges' logbooks.
import ./balance { Balance, total }
import ./finding { find }
import ./gauge { Gauge }
import ./river { River }
import ./route { Stop, route_from }
import ./station { Window }
import ./upstream { Upstream }
import ./wording {
  discrepancy_text, hours_text, range_text, summary_row, verdict_word, with_commas,
}

pub fn report(river: River, gauges: [Gauge]) -> Text {
  var text = ""
  for dam, site in river.sites {
    if site.releases.is_empty() { continue }
    route = route_from(river, dam)
    known = without_readings_on(route, gauges)
    for release in site.releases {
      hours = within_run(river, release.hours) else continue
      rate = with_commas(release.liters)
      text += "\nRelease of {rate} L an hour from {site.name}, {hours_text(hours)}\n"
      for stop in route {
        arrival = Window { first: hours.first + stop.travel, last: hours.last + stop.travel }
        text += delivery(river, known, gauges[stop.gauge], arrival)
      }
    }
  }

  text
}

fn without_readings_on(route: [Stop], gauges: [Gauge]) -> Upstream {
  on_route = Set.of(route.map(stop => stop.gauge))
  var known = Upstream()
  for id, gauge in gauges {
    known.add_station(gauge.station)
    if on_route.has(id) { continue }
    if gauge.logbook.excerpt(0) is some(readings) { known.add_excerpt(id, readings) }
  }

  known
}

fn within_run(river: River, hours: Window) -> Window? {
  part = Window { first: max(hours.first, 0), last: min(hours.last, Int(river.hours) - 1) }
  if part.first <= part.last { part } else { none }
}

fn delivery(river: River, known: Upstream, gauge: Gauge, arrival: Window) -> Text {
  name = river.sites[gauge.station.id].name
  hours = within_run(river, arrival)
    else return summary_row("from hour {arrival.first}", "unknown", "{name} gets it after the run")

  var hourly = List<Balance>()
  for hour in hours.first..=hours.last {
    finding = find(known, gauge.station, hour, gauge.logbook.entries[hour])
    if finding is :balance(_, balance) { hourly.push(balance) }
  }

  if hourly.is_empty() {
    return summary_row(hours_text(hours), "unknown", "{name} has no balance")
  }

  whole = total(hourly)
  var outcome = "{name} should get {range_text(whole.expected())} in all"
  outcome += ", and is {discrepancy_text(whole.missing())}"
  if hourly.size <= hours.last - hours.first { outcome += " (in {hourly.size} of these hours)" }
  summary_row(hours_text(hours), verdict_word(whole.verdict()), outcome)
}
