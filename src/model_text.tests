// What the command should print, written from README.md. It shares no wording with the program.
import ./finding { Finding, Posting }
import ./gauge { Gauge }
import ./hours { Hour }
import ./model { Figures, Model, figures_of }
import ./river { River }
import ./station { GaugeId }

fn verdict(figures: Figures?) -> Str {
  known = figures else return "unknown"
  if known.missing.abs() <= known.combined_tolerance { return "balanced" }
  if known.missing > 0 { "LOSS" } else { "GAIN" }
}

fn shortfall(figures: Figures) -> Text {
  side = if figures.missing < 0 { "over" } else { "short" }
  "{figures.missing.abs().with_commas()} ± {figures.combined_tolerance.with_commas()} L {side}"
}

fn period(first: Hour, last: Hour) -> Text {
  if last > first { "hours {first}-{last}" } else { "hour {first}" }
}

fn row(hours: Str, figures: Figures?, details: Str) -> Text {
  "  " + hours.pad_end(15) + " " + verdict(figures).pad_end(10) + details + "\n"
}

fn names(river: River, gauges: [GaugeId]) -> List<Text> { gauges.map(id => river.sites[id].name) }

fn subject(river: River, gauge: GaugeId, finding: Finding) -> Text {
  name = river.sites[gauge].name
  match finding {
    :no_reading => "{name} has no reading of its own"
    :untraced(silent) => "{name} has no reading from " + names(river, silent).join(" or ")
    :balance(stretch, _) => {
      var text = names(river, stretch.sources).join(" + ") + " > {name}"
      for at, bridged in names(river, stretch.bridged) {
        text += if at == 0 { ", spanning {bridged}" } else { " and {bridged}" }
      }

      text
    }
  }
}

// Goes by the gauges' ledgers, which simulation.tests compares with the river itself.
pub fn final_balances(river: River, gauges: [Gauge]) -> Text {
  var text = "Final balances\n"
  for id, gauge in gauges {
    var first: Hour? = none, sum = Figures {}
    for hour in 0..Int(river.hours) {
      finding = gauge.ledger.get(hour) else continue
      first = first else hour
      figures = figures_of(finding)
      if figures is some(hourly) { sum.add(hourly) }

      stretch = subject(river, id, finding)
      if gauge.ledger.get(hour + 1) is some(next)
          and subject(river, id, next) == stretch
          and verdict(figures_of(next)) == verdict(figures) {
        continue
      }

      hours = period(first else hour, hour)
      text += if figures is none {
        row(hours, none, stretch)
      } else {
        row(hours, sum, "{stretch}: {shortfall(sum)}")
      }

      first = none
      sum = Figures {}
    }
  }

  text
}

pub fn releases(river: River, gauges: [Gauge]) -> Text {
  model = Model { river, gauges }
  var text = ""
  for dam, site in river.sites {
    for release in site.releases {
      hours = List.filled_by(river.hours, hour => hour).filter(hour => release.hours.has(hour))
      first = hours.first() else continue
      text += "\nRelease of {release.liters.with_commas()} L an hour from {site.name}, "
      text += period(first, hours[hours.size - 1]) + "\n"
      for gauge in dam + 1..river.sites.size {
        travel = model.travel(dam, gauge) else continue
        arrival = hours.map(hour => hour + travel)
        text += delivery(model, dam, gauge, arrival)
        text += hidden_loss(model, dam, gauge, arrival)
        text += unmeasured(model, dam, gauge, arrival)
        text += on_its_way(river, release.liters, gauge, arrival)
      }
    }
  }

  text
}

fn delivery(model: Model, dam: GaugeId, gauge: GaugeId, arrival: [Hour]) -> Text {
  name = model.river.sites[gauge].name
  hours = arrival.filter(hour => hour < model.river.hours)
  last =
    hours.last() else return row("from hour {arrival[0]}", none, "{name} gets it after the run")

  hourly = hours.filter_map(hour => model.delivered(dam, gauge, hour))
  if hourly.is_empty() {
    return row(period(hours[0], last), none, "{name} has no balance")
  }

  var sum = Figures {}
  for figures in hourly { sum.add(figures) }
  due = "{sum.expected.with_commas()} ± {sum.inflow_tolerance.with_commas()} L"
  note = if hourly.size == hours.size { "" } else { " (in {hourly.size} of these hours)" }
  row(period(hours[0], last), sum, "{name} should get {due} in all, and is {shortfall(sum)}{note}")
}

fn hidden_loss(model: Model, dam: GaugeId, gauge: GaugeId, arrival: [Hour]) -> Text {
  var whole = Figures {}, lost = Figures {}, counted = List<Hour>()
  for hour in arrival.filter(each => each < model.river.hours) {
    figures = model.delivered(dam, gauge, hour) else continue
    whole.add(figures)
    if verdict(figures) != "LOSS" { continue }
    lost.add(figures)
    counted.push(hour)
  }

  if verdict(whole) == "LOSS" { return "" }
  name = model.river.sites[gauge].name
  extra_line(counted, lost, "{name} is {shortfall(lost)}, judged hour by hour")
}

fn unmeasured(model: Model, dam: GaugeId, gauge: GaugeId, arrival: [Hour]) -> Text {
  var liters = 0, tolerance = 0, counted = List<Hour>()
  for hour in arrival.filter(each => each < model.river.hours and model.is_meter_off(gauge, each)) {
    tally = model.tally_from(dam, gauge, hour) else continue
    liters += Int(tally.inflow - tally.withdrawn)
    tolerance += Int(tally.tolerance)
    counted.push(hour)
  }

  name = model.river.sites[gauge].name
  due = "{liters.with_commas()} ± {tolerance.with_commas()} L"
  extra_line(counted, none, "{name} should get {due} in all, and has no reading of its own")
}

fn on_its_way(river: River, hourly_liters: Int, gauge: GaugeId, arrival: [Hour]) -> Text {
  late = arrival.filter(hour => hour >= river.hours)
  liters = late.sum(_ => hourly_liters).with_commas()
  extra_line(
    late,
    none,
    "{liters} L of the release is still on its way to {river.sites[gauge].name}",
  )
}

// A line under a gauge's row, or nothing if it would count no hours.
fn extra_line(counted: [Hour], figures: Figures?, details: Str) -> Text {
  first = counted.min() else return ""
  last = counted.max() else return ""
  has_gap = counted.any(hour => hour < last and not counted.has(hour + 1))
  note = if has_gap { " (in {counted.size} of these hours)" } else { "" }
  row(period(first, last), figures, details + note)
}

// A row of the journal, with one space between its columns.
pub fn journal_row(river: River, now: Hour, posting: Posting) -> Text {
  figures = figures_of(posting.finding)
  var volumes = "- - - - - -"
  if posting.finding is :balance(_, balance) and figures is some(known) {
    volumes = [
      Int(balance.inflow.liters),
      Int(balance.withdrawn),
      known.expected,
      Int(balance.measured.liters),
      known.missing,
      known.combined_tolerance,
    ]
      .map(liters => liters.with_commas())
      .join(" ")
  }

  stretch = subject(river, posting.gauge, posting.finding)
  note = if posting.is_revision { " (revised)" } else { "" }
  "{now} {posting.hour} {volumes} {verdict(figures)} {stretch}{note}"
}
