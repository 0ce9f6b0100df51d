// The table of postings, in the order that the gauges make them.
import ./balance { Liters }
import ./finding { Posting }
import ./hours { Hour }
import ./river { River }
import ./wording { subject, verdict_word, with_commas }

const volume_titles: List<Text> = [
  "inflow", "withdrawn", "expected", "measured", "missing", "tolerance",
]

// Rows are printed as they come, so the columns are sized for the most that the river could carry.
pub type Journal { river: read River, volume_width: Size }

pub fn Journal.new(river: River) -> Journal {
  var most: Liters = 0
  for site in river.sites {
    most += site.tolerance
    for rate in site.flows + site.releases { most += rate.liters }
  }

  Journal { river, volume_width: max("withdrawn".size, with_commas(-most).size) }
}

pub fn Journal.heading(self) -> Text { @layout("now", "hour", volume_titles, "verdict", "stretch") }

pub fn Journal.row(self, now: Hour, posting: Posting) -> Text {
  var stretch = subject(@river, posting.gauge, posting.finding)
  if posting.is_revision { stretch += " (revised)" }

  :balance(_, balance) = posting.finding
    else return @layout("{now}", "{posting.hour}", volume_titles.map(_ => "-"), "unknown", stretch)

  volumes = [
    balance.inflow.liters,
    balance.withdrawn,
    balance.expected().liters,
    balance.measured.liters,
    balance.missing().liters,
    balance.missing().tolerance,
  ]

  verdict = verdict_word(balance.verdict())
  @layout("{now}", "{posting.hour}", volumes.map(with_commas), verdict, stretch)
}

fn Journal.layout(self, now: Str, hour: Str, volumes: [Text], verdict: Str, stretch: Str) -> Text {
  figures = volumes.map(volume => volume.pad_start(@volume_width)).join(" ")
  "{now.pad_start(4)} {hour.pad_start(4)} {figures}  {verdict.pad_end(8)}  {stretch}\n"
}
