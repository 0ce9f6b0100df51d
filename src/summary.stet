// The final balances, after every revision.
import ./balance { Balance, Volume }
import ./finding { Finding }
import ./gauge { Gauge }
import ./network { Traffic }
import ./river { River }
import ./station { Hour, Window }
import ./wording { subject, verdict_word, with_commas }

// Lists each gauge's ledger, with hours in a row that have the same stretch and verdict added up.
pub fn final_balances(river: River, gauges: [Gauge]) -> Text {
  var text = "Final balances\n"
  for id, gauge in gauges {
    hours = gauge.ledger.keys().sorted()
    for run in hours.chunks_by(hour => {
      (subject(river, id, gauge.ledger[hour]), verdict_of(gauge.ledger[hour]))
    }) {
      finding = gauge.ledger[run[0]]
      period = hours_text(Window { first: run[0], last: run[run.size - 1] })
      text += "  {period.pad_end(15)} {verdict_of(finding).pad_end(8)}  {subject(river, id, finding)}"
      if finding is :balance(_, _) {
        missing = total(balances(gauge, run), balance => balance.missing())
        text += ": {discrepancy_text(missing)}"
      }

      text += "\n"
    }
  }

  text
}

pub fn traffic(counts: Traffic) -> Text {
  "Messages: {counts.sent.with_commas()} sent, {counts.repeated.with_commas()} repeated, "
    + "{counts.lost.with_commas()} lost\n"
}

fn verdict_of(finding: Finding) -> Text {
  if finding is :balance(_, balance) { verdict_word(balance.verdict()) } else { "unknown" }
}

// Leaves out the hours that have no balance.
fn balances(gauge: Gauge, hours: [Hour]) -> List<Balance> {
  hours.filter_map(hour => if gauge.ledger.get(hour) is some(:balance(_, found)) {
    found
  } else {
    none
  })
}

fn total(hourly: [Balance], part: fn(Balance) -> Volume) -> Volume {
  var sum = Volume.zero()
  for balance in hourly { sum = sum.plus(part(balance)) }
  sum
}

fn hours_text(hours: Window) -> Text {
  if hours.first == hours.last { "hour {hours.first}" } else { "hours {hours.first}-{hours.last}" }
}

fn range_text(volume: Volume) -> Text {
  "{with_commas(volume.liters)} ± {with_commas(volume.tolerance)} L"
}

fn discrepancy_text(missing: Volume) -> Text {
  if missing.liters >= 0 { return "{range_text(missing)} short" }
  "{range_text(Volume { ..missing, liters: -missing.liters })} over"
}
