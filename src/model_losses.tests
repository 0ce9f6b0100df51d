// A slow model of `--losses`, which follows README.md's rules for it. It lists every flagged hour
// first, and then picks out the worst stretch until none is left.
import ./model { Figures, Model, Place, verdict }
import ./model_wording { counted_row, row, shortfall, stretch_name, stretch_name_at }

data FlaggedHour { place: Place, name: Text, figures: Figures }

fn flagged_hours(model: Model) -> List<FlaggedHour> {
  var flagged = List<FlaggedHour>()
  for gauge in 0..model.river.sites.size {
    for hour in 0..Int(model.river.hours) {
      place = Place { gauge, hour }
      figures = model.figures_at(place) else continue
      if verdict(figures) != "LOSS" { continue }
      flagged.push(FlaggedHour { place, name: stretch_name_at(model, place), figures })
    }
  }

  flagged
}

fn total(hours: [FlaggedHour]) -> Figures {
  var sum = Figures {}
  for each in hours { sum.add(each.figures) }
  sum
}

fn worst_first(model: Model) -> Text {
  flagged = flagged_hours(model)
  if flagged.is_empty() { return "No loss was flagged\n" }

  var text = "Losses, worst first\n", left = copy flagged
  while not left.is_empty() {
    var worst = List<FlaggedHour>()
    for candidate in left {
      own = left.filter(each => each.name == candidate.name)
      if total(own).missing > total(worst).missing { worst = own }
    }

    name = worst[0].name
    details = "{name}: {shortfall(total(worst))}"
    text += counted_row(worst.map(each => each.place.hour), "LOSS", details)
    left.retain(each => each.name != name)
  }

  text + "Flagged in all: {shortfall(total(flagged))}\n"
}

// Every gauge and hour whose stretch is part of some balance.
fn checked_places(model: Model) -> List<Place> {
  var checked = List<Place>()
  for gauge in 0..model.river.sites.size {
    for hour in 0..Int(model.river.hours) {
      place = Place { gauge, hour }
      if model.figures_at(place) is none { continue }
      checked.push(place)
      checked += model.places_above(place).filter(each => model.is_meter_off(each.gauge, each.hour))
    }
  }

  checked
}

fn not_checked(model: Model) -> Text {
  checked = checked_places(model)
  var text = ""
  for gauge, site in model.river.sites {
    first = site.inflows.map(inflow => Int(inflow.travel)).max() else continue
    name = stretch_name(model.river, site.inflows.map(inflow => inflow.from), [], gauge)
    hours = List.filled_by(model.river.hours, hour => hour).filter(hour => hour >= first)
    if hours.is_empty() {
      text += row("from hour {first}", "unknown", "{name}: the run ends before its first balance")
    }

    unchecked = hours.filter(hour => not checked.has(Place { gauge, hour }))
    text += counted_row(unchecked, "unknown", name)
  }

  if text.is_empty() { "" } else { "\nNot checked\n" + text }
}

pub fn losses(model: Model) -> Text { worst_first(model) + not_checked(model) }
