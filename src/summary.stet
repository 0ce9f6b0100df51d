// The final balances, after every revision.
import ./balance { Balance, total }
import ./finding { Finding }
import ./gauge { Gauge }
import ./network { Traffic }
import ./river { River }
import ./station { Hour, Window }
import ./wording { discrepancy_text, hours_text, subject, summary_row, verdict_word }

// Lists each gauge's ledger, with hours in a row that have the same stretch and verdict added up.
pub fn final_balances(river: River, gauges: [Gauge]) -> Text {
  var text = "Final balances\n"
  for id, gauge in gauges {
    hours = gauge.ledger.keys().sorted()
    for run in hours.chunks_by(hour => {
      (subject(river, id, gauge.ledger[hour]), verdict_of(gauge.ledger[hour]))
    }) {
      finding = gauge.ledger[run[0]]
      var details = subject(river, id, finding)
      if finding is :balance(_, _) {
        details += ": {discrepancy_text(total(balances(gauge, run)).missing())}"
      }

      period = Window { first: run[0], last: run[run.size - 1] }
      text += summary_row(hours_text(period), verdict_of(finding), details)
    }
  }

  text
}

pub fn traffic(counts: Traffic) -> Text {
  "Messages: {counts.sent.with_commas()} sent, {counts.repeated.with_commas()} repeated, "
    + "{counts.lost.with_commas()} lost\n"
}

fn verdict_of(finding: Finding) -> Text {
  if finding is :balance(_, balance) { verdict_word(balance.verdict()) } else { "unknown" }
}

// Leaves out the hours that have no balance.
fn balances(gauge: Gauge, hours: [Hour]) -> List<Balance> {
  hours.filter_map(hour => if gauge.ledger.get(hour) is some(:balance(_, found)) {
    found
  } else {
    none
  })
}
