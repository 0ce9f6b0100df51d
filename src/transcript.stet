// One gauge's copy of another's logbook. It skips the hours that it had no need to ask for.
import ./balance { Volume }
import ./hour_set { HourSet }
import ./hours { Hour }
import ./logbook { Excerpt }

// The gaps are kept as windows, since a gauge copies those of every failed meter that it bridges.
pub type Transcript {
  pub readonly readings: Map<Hour, Volume> = Map(),
  pub readonly gaps: HourSet = HourSet(),  // the hours in which the meter gave none
  pub readonly next_hour: Hour = 0,        // every earlier hour has been copied or skipped
  pub readonly last_reading: Hour? = none,
}
  claim @next_hour >= 0 and every hour, _ in @readings { 0 <= hour < @next_hour }
  claim every hour: Int {
    if @gaps.covers(hour) { 0 <= hour < @next_hour }
  }

  claim every hour, _ in @readings { not @gaps.covers(hour) }

pub fn Transcript.new() -> Transcript { Transcript {} }

// The logbook's entry for an hour, if that has been copied.
pub fn Transcript.entry(self, hour: Hour) -> Volume?? {
  if @gaps.has(hour) { return some(none) }
  some(some(try @readings.get(hour)))
}

// Copies the entries that are new. An excerpt that's repeated or overtaken adds nothing twice.
pub fn Transcript.merge(edit self, excerpt: Excerpt) {
  spec end = excerpt.first + excerpt.entries.size
  claim every hour: Hour {
    @entry(hour)
      == if max(old @next_hour, excerpt.first) <= hour < end {
        some(excerpt.entries[hour - excerpt.first])
      } else {
        (old self).entry(hour)
      }
  }

  for at, entry in excerpt.entries {
    invariant @next_hour
      == if at > 0 { max(old @next_hour, excerpt.first + at) } else { old @next_hour }

    hour = excerpt.first + at
    if hour < @next_hour { continue }
    if entry is some(reading) {
      @readings[hour] = reading
      @last_reading = hour
    } else {
      @gaps.push(hour)
    }

    @next_hour = hour + 1
  }
}

// The entries from the hour `first` to the hour `last`, stopping at any that's lacking.
pub fn Transcript.excerpt(self, first: Size, last: Hour) -> Excerpt? {
  claim (result is none) == (first > last or @entry(first) is none)
  claim if result is some(part) {
    part.first == first and every at, entry in part.entries { @entry(first + at) == some(entry) }
  }

  var entries = List<Volume?>()
  while first + entries.size <= last and @entry(first + entries.size) is some(entry) {
    entries.push(entry)
  }

  if entries.is_empty() { none } else { Excerpt { first, entries } }
}

// The same, but it resumes after the hours that were skipped, as late as the hour `last_start`.
pub fn Transcript.excerpts(self, first: Size, last: Hour, last_start: Hour) -> List<Excerpt> {
  claim every part in result {
    every at, entry in part.entries { @entry(part.first + at) == some(entry) }
  }

  var parts = List<Excerpt>(), hour = first
  while hour <= min(last, last_start) and hour < @next_hour {
    if @excerpt(hour, last) is some(part) {
      hour += part.entries.size
      parts.push(part)
    }

    hour += 1
  }

  parts
}
