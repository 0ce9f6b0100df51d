// A slow model of the list of losses, written from the ticket and rule 4 of NOTES.md. It lists
// every flagged hour first, and then picks out the worst stretch until none is left.
import ./model { Model }
import ./model_orders { Place, Sums, places_above, row, stretch_name, sums_at }

data FlaggedHour { place: Place, name: Text, sums: Sums }

fn flagged_hours(model: Model) -> List<FlaggedHour> {
  var flagged = List<FlaggedHour>()
  for gauge in 0..model.river.sites.size {
    for hour in 0..Int(model.river.hours) {
      place = Place { gauge, hour }
      sums = sums_at(model, place) else continue
      if sums.missing <= sums.tolerance { continue }
      flagged.push(FlaggedHour { place, name: stretch_name(model, place), sums })
    }
  }

  flagged
}

fn missing(hours: [FlaggedHour]) -> Int { hours.sum(each => each.sums.missing) }

fn shortfall(hours: [FlaggedHour]) -> Text {
  tolerance = hours.sum(each => each.sums.tolerance)
  "{missing(hours).with_commas()} ± {tolerance.with_commas()} L short"
}

fn worst_first(model: Model) -> Text {
  flagged = flagged_hours(model)
  if flagged.is_empty() { return "No loss was flagged\n" }

  var text = "Losses, worst first\n", left = copy flagged
  while not left.is_empty() {
    var worst = List<FlaggedHour>()
    for candidate in left {
      own = left.filter(each => each.name == candidate.name)
      if missing(own) > missing(worst) { worst = own }
    }

    name = worst[0].name
    text += row(worst.map(each => each.place.hour), "LOSS", "{name}: {shortfall(worst)}")
    left.retain(each => each.name != name)
  }

  text + "Flagged in all: {shortfall(flagged)}\n"
}

// Every gauge and hour whose stretch is part of some balance.
fn checked_places(model: Model) -> List<Place> {
  var checked = List<Place>()
  for gauge in 0..model.river.sites.size {
    for hour in 0..Int(model.river.hours) {
      place = Place { gauge, hour }
      if sums_at(model, place) is none { continue }
      checked.push(place)
      checked += places_above(model, place)
        .filter(each => model.is_meter_off(each.gauge, each.hour))
    }
  }

  checked
}

fn not_checked(model: Model) -> Text {
  checked = checked_places(model)
  var text = ""
  for gauge, site in model.river.sites {
    first = site.inflows.map(inflow => Int(inflow.travel)).max() else continue
    name = site.inflows.map(inflow => "G{inflow.from}").join(" + ") + " > G{gauge}"
    hours = List.filled_by(model.river.hours, hour => hour).filter(hour => hour >= first)
    if hours.is_empty() {
      text += "  from hour {first}".pad_end(17)
      text += " unknown   {name}: the run ends before its first balance\n"
    }

    unchecked = hours.filter(hour => not checked.has(Place { gauge, hour }))
    if not unchecked.is_empty() { text += row(unchecked, "unknown", name) }
  }

  if text.is_empty() { "" } else { "\nNot checked\n" + text }
}

pub fn losses(model: Model) -> Text { worst_first(model) + not_checked(model) }
