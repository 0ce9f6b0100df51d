// The inspector's view: where the most water went missing.
//
// Like the statements, it's made from the gauges' own logbooks, and mustn't use their ledgers.
import ./balance { Volume }
import ./delivery { without_readings_on }
import ./gauge { Gauge }
import ./ranking { Line, Ranking, rank }
import ./river { River }
import ./wording { counted_line, discrepancy_text, stretch_text, verdict_word }

pub fn report(river: River, gauges: [Gauge]) -> Text {
  every_logbook = without_readings_on([], gauges)
  Ranking { lines, total } = rank(every_logbook, river.hours)
  if lines.is_empty() { return "No loss was flagged\n" }

  var text = "Losses, worst first\n"
  for line in lines { text += row(river, line) }
  text + "Flagged in all: {discrepancy_text(total)}\n"
}

fn row(river: River, line: Line) -> Text {
  hours = line.missing.hours else panic("every line has an hour")
  missing = Volume { liters: line.missing.liters, tolerance: line.tolerance }
  details = "{stretch_text(river, line.stretch, line.bottom)}: {discrepancy_text(missing)}"
  counted_line(hours, line.missing.hour_count, verdict_word(:loss), details)
}
