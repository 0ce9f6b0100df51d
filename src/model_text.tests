// A slow model of the journal, the final balances and the releases, written from README.md.
import ./finding { Finding, Posting }
import ./gauge { Gauge }
import ./hours { Hour }
import ./model { Figures, Model, figures_of, verdict }
import ./model_wording { counted_row, names, period, row, shortfall, stretch_name }
import ./river { River }
import ./station { GaugeId }

fn subject(river: River, gauge: GaugeId, finding: Finding) -> Text {
  name = river.sites[gauge].name
  match finding {
    :no_reading => "{name} has no reading of its own"
    :untraced(silent) => "{name} has no reading from " + names(river, silent).join(" or ")
    :balance(stretch, _) => stretch_name(river, stretch.sources, stretch.bridged, gauge)
  }
}

// Goes by the gauges' ledgers, which simulation.tests compares with the river itself.
pub fn final_balances(river: River, gauges: [Gauge]) -> Text {
  var text = "Final balances\n"
  for id, gauge in gauges {
    var hours = List<Hour>(), sum = Figures {}
    for hour in 0..Int(river.hours) {
      finding = gauge.ledger.get(hour) else continue
      hours.push(hour)
      figures = figures_of(finding)
      if figures is some(hourly) { sum.add(hourly) }

      stretch = subject(river, id, finding)
      if gauge.ledger.get(hour + 1) is some(next)
          and subject(river, id, next) == stretch
          and verdict(figures_of(next)) == verdict(figures) {
        continue
      }

      text += if figures is none {
        row(period(hours), "unknown", stretch)
      } else {
        row(period(hours), verdict(sum), "{stretch}: {shortfall(sum)}")
      }

      hours.clear()
      sum = Figures {}
    }
  }

  text
}

pub fn releases(river: River, gauges: [Gauge]) -> Text {
  model = Model { river, gauges }
  var text = ""
  for dam, site in river.sites {
    for release in site.releases {
      hours = List.filled_by(river.hours, hour => hour).filter(hour => release.hours.has(hour))
      if hours.is_empty() { continue }
      text += "\nRelease of {release.liters.with_commas()} L an hour from {site.name}, "
      text += period(hours) + "\n"
      for gauge in dam + 1..river.sites.size {
        travel = model.travel(dam, gauge) else continue
        arrival = hours.map(hour => hour + travel)
        text += delivery(model, dam, gauge, arrival)
        text += hidden_loss(model, dam, gauge, arrival)
        text += unmeasured(model, dam, gauge, arrival)
        text += on_its_way(river, release.liters, gauge, arrival)
      }
    }
  }

  text
}

fn delivery(model: Model, dam: GaugeId, gauge: GaugeId, arrival: [Hour]) -> Text {
  name = model.river.sites[gauge].name
  hours = arrival.filter(hour => hour < model.river.hours)
  if hours.is_empty() {
    return row("from hour {arrival[0]}", "unknown", "{name} gets it after the run")
  }

  hourly = hours.filter_map(hour => model.delivered(dam, gauge, hour))
  if hourly.is_empty() {
    return row(period(hours), "unknown", "{name} has no balance")
  }

  var sum = Figures {}
  for figures in hourly { sum.add(figures) }
  due = "{sum.expected.with_commas()} ± {sum.inflow_tolerance.with_commas()} L"
  note = if hourly.size == hours.size { "" } else { " (in {hourly.size} of these hours)" }
  details = "{name} should get {due} in all, and is {shortfall(sum)}{note}"
  row(period(hours), verdict(sum), details)
}

fn hidden_loss(model: Model, dam: GaugeId, gauge: GaugeId, arrival: [Hour]) -> Text {
  var whole = Figures {}, lost = Figures {}, counted = List<Hour>()
  for hour in arrival.filter(each => each < model.river.hours) {
    figures = model.delivered(dam, gauge, hour) else continue
    whole.add(figures)
    if verdict(figures) != "LOSS" { continue }
    lost.add(figures)
    counted.push(hour)
  }

  if verdict(whole) == "LOSS" { return "" }
  name = model.river.sites[gauge].name
  counted_row(counted, verdict(lost), "{name} is {shortfall(lost)}, judged hour by hour")
}

fn unmeasured(model: Model, dam: GaugeId, gauge: GaugeId, arrival: [Hour]) -> Text {
  var liters = 0, tolerance = 0, counted = List<Hour>()
  for hour in arrival.filter(each => each < model.river.hours and model.is_meter_off(gauge, each)) {
    tally = model.tally_from(dam, gauge, hour) else continue
    liters += Int(tally.inflow - tally.withdrawn)
    tolerance += Int(tally.tolerance)
    counted.push(hour)
  }

  name = model.river.sites[gauge].name
  due = "{liters.with_commas()} ± {tolerance.with_commas()} L"
  counted_row(counted, "unknown", "{name} should get {due} in all, and has no reading of its own")
}

fn on_its_way(river: River, hourly_liters: Int, gauge: GaugeId, arrival: [Hour]) -> Text {
  late = arrival.filter(hour => hour >= river.hours)
  liters = late.sum(_ => hourly_liters).with_commas()
  name = river.sites[gauge].name
  counted_row(late, "unknown", "{liters} L of the release is still on its way to {name}")
}

// A row of the journal, with one space between its columns.
pub fn journal_row(river: River, now: Hour, posting: Posting) -> Text {
  figures = figures_of(posting.finding)
  var volumes = "- - - - - -"
  if posting.finding is :balance(_, balance) and figures is some(known) {
    volumes = [
      Int(balance.inflow.liters),
      Int(balance.withdrawn),
      known.expected,
      Int(balance.measured.liters),
      known.missing,
      known.combined_tolerance,
    ]
      .map(liters => liters.with_commas())
      .join(" ")
  }

  stretch = subject(river, posting.gauge, posting.finding)
  note = if posting.is_revision { " (revised)" } else { "" }
  "{now} {posting.hour} {volumes} {verdict(figures)} {stretch}{note}"
}
