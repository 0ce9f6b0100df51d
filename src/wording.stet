// How volumes, verdicts and stretches are written for the user.
import ./balance { Liters, Verdict, Volume }
import ./counted_hours { CountedHours }
import ./finding { Finding, Stretch }
import ./hours { Window }
import ./river { River }
import ./station { GaugeId, Station }

pub fn with_commas(liters: Liters) -> Text {
  if liters < 0 { return "-" + with_commas(-liters) }
  if liters < 1000 { return "{liters}" }
  "{with_commas(liters / 1000)},{Int(liters % 1000).zero_pad(3)}"
}

pub fn hours_text(hours: Window) -> Text {
  if hours.first == hours.last { "hour {hours.first}" } else { "hours {hours.first}-{hours.last}" }
}

pub fn range_text(volume: Volume) -> Text {
  "{with_commas(volume.liters)} ± {with_commas(volume.tolerance)} L"
}

pub fn discrepancy_text(missing: Volume) -> Text {
  if missing.liters >= 0 { return "{range_text(missing)} short" }
  "{range_text(Volume { ..missing, liters: -missing.liters })} over"
}

pub fn summary_row(hours: Str, verdict: Str, details: Str) -> Text {
  "  {hours.pad_end(15)} {verdict.pad_end(8)}  {details}\n"
}

// A row whose figures come from `count` of these hours. It says so if that isn't all of them.
pub fn partial_row(hours: Window, count: Size, verdict: Str, details: Str) -> Text {
  note = if count <= hours.last - hours.first { " (in {count} of these hours)" } else { "" }
  summary_row(hours_text(hours), verdict, details + note)
}

// A line only appears if it counts an hour.
pub fn counted_line(hours: CountedHours, verdict: Str, details: Str) -> Text {
  span = hours.span else return ""
  partial_row(span, hours.count, verdict, details)
}

pub table verdict_word(verdict: Verdict) -> Str {
  :balanced => "balanced"
  :loss     => "LOSS"
  :gain     => "GAIN"
}

// Names the whole stretch that a finding is about, or says why there's no balance.
pub fn subject(river: River, gauge: GaugeId, finding: Finding) -> Text {
  name = river.sites[gauge].name
  match finding {
    :balance(stretch, _) => stretch_text(river, stretch, gauge)
    :no_reading => "{name} has no reading of its own"
    :untraced(neighbors) => "{name} has no reading from {names(river, neighbors, " or ")}"
  }
}

pub fn stretch_text(river: River, stretch: Stretch, bottom: GaugeId) -> Text {
  ends = ends_text(river, stretch.sources, bottom)
  if stretch.bridged.is_empty() { return ends }
  "{ends}, spanning {names(river, stretch.bridged, " and ")}"
}

// Names the stretch from a station's upstream neighbors down to it.
pub fn own_stretch_text(river: River, station: Station) -> Text {
  ends_text(river, station.inflows.map(inflow => inflow.from), station.id)
}

// The row for a stretch whose first balance would come after the run, or none for any other.
pub fn never_balanced_row(river: River, station: Station) -> Text? {
  first = station.first_balanced_hour()
  if station.inflows.is_empty() or first < river.hours { return none }
  details = "{own_stretch_text(river, station)}: the run ends before its first balance"
  summary_row("from hour {first}", "unknown", details)
}

// Names a stretch by the gauges at its top and its bottom.
fn ends_text(river: River, sources: [GaugeId], bottom: GaugeId) -> Text {
  "{names(river, sources, " + ")} > {river.sites[bottom].name}"
}

fn names(river: River, gauges: [GaugeId], separator: Str) -> Text {
  gauges.map(gauge => river.sites[gauge].name).join(separator)
}

expect with_commas(0) == "0" and with_commas(-999) == "-999" and with_commas(1000) == "1,000"
expect with_commas(-12_000_000_000_000_000_034) == "-12,000,000,000,000,000,034"
