// The final balances, after every revision.
import ./gauge { Gauge }
import ./network { Traffic }
import ./periods { periods }
import ./river { River }
import ./wording { discrepancy_text, ends_text, hours_text, subject, summary_row, verdict_word }

// Lists each gauge's ledger, with hours in a row that have the same stretch and verdict added up.
pub fn final_balances(river: River, gauges: [Gauge]) -> Text {
  var text = "Final balances\n"
  for id, gauge in gauges {
    first = gauge.station.first_balanced_hour()
    neighbors = gauge.station.inflows.map(inflow => inflow.from)
    if not neighbors.is_empty() and first >= river.hours {
      details = "{ends_text(river, neighbors, id)}: the run ends before its first balance"
      text += summary_row("from hour {first}", "unknown", details)
    }

    for period in periods(gauge.ledger) {
      hours = hours_text(period.hours)
      stretch = subject(river, id, period.finding)
      text += if period.finding is :balance(_, whole) {
        details = "{stretch}: {discrepancy_text(whole.missing())}"
        summary_row(hours, verdict_word(whole.verdict()), details)
      } else {
        summary_row(hours, "unknown", stretch)
      }
    }
  }

  text
}

pub fn traffic(counts: Traffic) -> Text {
  "Messages: {counts.sent.with_commas()} sent, {counts.repeated.with_commas()} repeated, "
    + "{counts.lost.with_commas()} lost\n"
}
