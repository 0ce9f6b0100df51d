// How the models write a line. It's written from README.md, and shares nothing with wording.stet.
import ./hours { Hour }
import ./model { Figures, Model, Place }
import ./river { River }
import ./station { GaugeId }

pub fn shortfall(figures: Figures) -> Text {
  side = if figures.missing < 0 { "over" } else { "short" }
  "{figures.missing.abs().with_commas()} ± {figures.combined_tolerance.with_commas()} L {side}"
}

// From the first of these hours to the last.
pub fn period(hours: [Hour]) -> Text {
  if hours.size == 1 { "hour {hours[0]}" } else { "hours {hours[0]}-{hours[hours.size - 1]}" }
}

pub fn row(hours: Str, verdict: Str, details: Str) -> Text {
  "  " + hours.pad_end(15) + " " + verdict.pad_end(10) + details + "\n"
}

// A row that counts just these hours, or nothing if there are none.
pub fn counted_row(hours: [Hour], verdict: Str, details: Str) -> Text {
  if hours.is_empty() { return "" }
  skips = hours[1..].any(hour => not hours.has(hour - 1))
  note = if skips { " (in {hours.size} of these hours)" } else { "" }
  row(period(hours), verdict, details + note)
}

pub fn names(river: River, gauges: [GaugeId]) -> List<Text> {
  gauges.map(id => river.sites[id].name)
}

pub fn stretch_name(river: River, sources: [GaugeId], bridged: [GaugeId], bottom: GaugeId) -> Text {
  var text = names(river, sources).join(" + ") + " > {river.sites[bottom].name}"
  for at, name in names(river, bridged) {
    text += if at == 0 { ", spanning {name}" } else { " and {name}" }
  }

  text
}

// Names the stretch that ends at a place, going by every logbook.
pub fn stretch_name_at(model: Model, bottom: Place) -> Text {
  var sources = List<GaugeId>(), bridged = List<GaugeId>()
  for place in model.places_above(bottom) {
    edit side = if model.is_meter_off(place.gauge, place.hour) { bridged } else { sources }
    side.push(place.gauge)
  }

  stretch_name(model.river, sources, bridged, bottom.gauge)
}
