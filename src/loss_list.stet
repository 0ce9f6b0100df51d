// The inspector's view: where the most water went missing, and what couldn't be checked.
//
// Like the statements, it's made from the gauges' own logbooks, and mustn't use their ledgers.
import ./balance { Volume }
import ./collected { every_logbook }
import ./gauge { Gauge }
import ./ranking { Line, Ranking, rank }
import ./river { River }
import ./unchecked { unchecked_hours }
import ./upstream { Upstream }
import ./wording {
  counted_line, discrepancy_text, never_balanced_row, own_stretch_text, stretch_text, verdict_word,
}

pub fn report(river: River, gauges: [Gauge]) -> Text {
  known = every_logbook(gauges)
  worst_first(river, known) + not_checked(river, known)
}

fn worst_first(river: River, known: Upstream) -> Text {
  Ranking { lines, total } = rank(known, river.hours)
  if lines.is_empty() { return "No loss was flagged\n" }

  var text = "Losses, worst first\n"
  for line in lines { text += row(river, line) }
  text + "Flagged in all: {discrepancy_text(total)}\n"
}

fn row(river: River, line: Line) -> Text {
  missing = Volume { liters: line.missing.liters, tolerance: line.tolerance }
  details = "{stretch_text(river, line.stretch, line.bottom)}: {discrepancy_text(missing)}"
  counted_line(line.missing.hours, verdict_word(:loss), details)
}

fn not_checked(river: River, known: Upstream) -> Text {
  var rows = ""
  for gauge, hours in unchecked_hours(known, river.hours) {
    station = known.stations[gauge]
    if station.inflows.is_empty() { continue }  // A headwater has no stretch above it.
    if never_balanced_row(river, station) is some(line) { rows += line }
    rows += counted_line(hours, "unknown", own_stretch_text(river, station))
  }

  if rows.is_empty() { "" } else { "\nNot checked\n" + rows }
}
