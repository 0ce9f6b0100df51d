// How volumes, verdicts and stretches are written for the user.
import ./balance { Liters, Verdict }
import ./finding { Finding }
import ./river { River }
import ./station { GaugeId }

pub fn with_commas(liters: Liters) -> Text {
  if liters < 0 { return "-" + with_commas(-liters) }
  if liters < 1000 { return "{liters}" }
  "{with_commas(liters / 1000)},{Int(liters % 1000).zero_pad(3)}"
}

pub table verdict_word(verdict: Verdict) -> Str {
  :balanced => "balanced"
  :loss     => "LOSS"
  :gain     => "GAIN"
}

// Names the whole stretch that a finding is about, or says why there's no balance.
pub fn subject(river: River, gauge: GaugeId, finding: Finding) -> Text {
  name = river.sites[gauge].name
  match finding {
    :balance(stretch, _) => {
      ends = "{names(river, stretch.sources, " + ")} > {name}"
      if stretch.bridged.is_empty() { return ends }
      "{ends}, spanning {names(river, stretch.bridged, " and ")}"
    }
    :no_reading => "{name} has no reading of its own"
    :untraced(neighbors) => "{name} has no reading from {names(river, neighbors, " or ")}"
  }
}

fn names(river: River, gauges: [GaugeId], separator: Str) -> Text {
  gauges.map(gauge => river.sites[gauge].name).join(separator)
}

expect with_commas(0) == "0" and with_commas(-999) == "-999" and with_commas(1000) == "1,000"
expect with_commas(-12_000_000_000_000_000_034) == "-12,000,000,000,000,000,034"
