// The final balances, after every revision.
import ./gauge { Gauge }
import ./network { Traffic }
import ./periods { periods }
import ./river { River }
import ./wording {
  discrepancy_text, hours_text, never_balanced_row, subject, summary_row, verdict_word,
}

// Lists each gauge's ledger, with hours in a row that have the same stretch and verdict added up.
pub fn final_balances(river: River, gauges: [Gauge]) -> Text {
  var text = "Final balances\n"
  for id, gauge in gauges {
    if never_balanced_row(river, gauge.station) is some(row) { text += row }
    for period in periods(gauge.ledger) {
      hours = hours_text(period.hours)
      stretch = subject(river, id, period.finding)
      text += if period.finding is :balance(_, whole) {
        details = "{stretch}: {discrepancy_text(whole.missing())}"
        summary_row(hours, verdict_word(whole.verdict()), details)
      } else {
        summary_row(hours, "unknown", stretch)
      }
    }
  }

  text
}

pub fn traffic(counts: Traffic) -> Text {
  "Messages: {counts.sent.with_commas()} sent, {counts.repeated.with_commas()} repeated, "
    + "{counts.lost.with_commas()} lost\n"
}
