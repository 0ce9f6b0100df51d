// The trader's view: how much should reach each gauge below a release, and how much did.
//
// A gauge's own balances start from its neighbors' readings, so they leave out what was lost
// further up. These start from the dam, by bridging over every gauge on the way as if it were
// silent. They're made after the run, from the gauges' logbooks.
import ./balance { Liters }
import ./collected { without_readings_on }
import ./delivery { Delivery, delivery_at, unmeasured_at }
import ./gauge { Gauge }
import ./hours { Window }
import ./river { River }
import ./route { route_from }
import ./upstream { Upstream }
import ./wording {
  counted_line, discrepancy_text, hours_text, partial_row, range_text, summary_row, verdict_word,
  with_commas,
}

pub fn report(river: River, gauges: [Gauge]) -> Text {
  require every gauge in gauges { gauge.logbook.entries.size == river.hours }

  var text = ""
  for dam, site in river.sites {
    if site.releases.is_empty() { continue }
    route = route_from(river, dam)
    known = without_readings_on(route, gauges)
    for release in site.releases {
      hours = river.within_run(release.hours) else continue
      rate = with_commas(release.liters)
      text += "\nRelease of {rate} L an hour from {site.name}, {hours_text(hours)}\n"
      for stop in route {
        arrival = Window { first: hours.first + stop.travel, last: hours.last + stop.travel }
        text += gauge_lines(river, known, gauges[stop.gauge], arrival)
        if on_its_way(river, release.liters, arrival) is some(late) {
          name = river.sites[stop.gauge].name
          details = "{with_commas(late.liters)} L of the release is still on its way to {name}"
          text += summary_row(hours_text(late.hours), "unknown", details)
        }
      }
    }
  }

  text
}

// The part of a release that reaches a gauge after the run, and the hours in which it does.
pub data OnItsWay { hours: Window, liters: Liters }

pub fn on_its_way(river: River, hourly_liters: Size, arrival: Window) -> OnItsWay? {
  claim every hour: Int {
    (result is some(late) and late.hours.has(hour)) == (arrival.has(hour) and hour >= river.hours)
  }

  claim if result is some(late) {
    late.hours.first <= late.hours.last
      and late.liters == hourly_liters * (late.hours.last - late.hours.first + 1)
  }

  hours = Window { first: max(arrival.first, Int(river.hours)), last: arrival.last }
  if hours.first > hours.last { return none }
  OnItsWay { hours, liters: i128(hourly_liters) * (hours.last - hours.first + 1) }
}

// A gauge's row, and the lines that give what it leaves out of its own hours.
fn gauge_lines(river: River, known: Upstream, gauge: Gauge, arrival: Window) -> Text {
  name = river.sites[gauge.station.id].name
  hours = river.within_run(arrival)
    else return summary_row("from hour {arrival.first}", "unknown", "{name} gets it after the run")

  var text = measured_lines(name, hours, delivery_at(known, gauge, hours))
  if unmeasured_at(known, gauge, hours) is some(part) {
    details = "{name} should get {range_text(part.expected)} in all, and has no reading of its own"
    text += counted_line(part.hours, "unknown", details)
  }

  text
}

// The row itself, and any loss that its total hides.
fn measured_lines(name: Str, hours: Window, delivery: Delivery) -> Text {
  Delivery { whole, hour_count, hidden_loss } = delivery
  if hour_count == 0 {
    return summary_row(hours_text(hours), "unknown", "{name} has no balance")
  }

  var outcome = "{name} should get {range_text(whole.expected())} in all"
  outcome += ", and is {discrepancy_text(whole.missing())}"
  var text = partial_row(hours, hour_count, verdict_word(whole.verdict()), outcome)
  if hidden_loss is some(loss) {
    details = "{name} is {discrepancy_text(loss.sum.missing())}, judged hour by hour"
    text += counted_line(loss.hours, verdict_word(:loss), details)
  }

  text
}
