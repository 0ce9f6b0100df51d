// One gauge's copy of another's logbook. It skips the hours that it had no need to ask for.
import ./balance { Volume }
import ./logbook { Excerpt }
import ./station { Hour }

pub type Transcript {
  pub readonly entries: Map<Hour, Volume?> = Map(),
  pub readonly next_hour: Hour = 0,  // every earlier hour has been copied or skipped
  pub readonly last_reading: Hour? = none,
  gaps: List<Hour> = [],  // the hours whose entries are none, in order
}
  claim @next_hour >= 0 and every hour, _ in @entries { 0 <= hour < @next_hour }

pub fn Transcript.new() -> Transcript { Transcript {} }

// Copies the entries that are new. An excerpt that's repeated or overtaken adds nothing twice.
pub fn Transcript.merge(edit self, excerpt: Excerpt) {
  spec end = excerpt.first + excerpt.entries.size
  claim every hour: Hour {
    @entries.get(hour)
      == if max(old @next_hour, excerpt.first) <= hour < end {
        some(excerpt.entries[hour - excerpt.first])
      } else {
        (old @entries).get(hour)
      }
  }

  for at, entry in excerpt.entries {
    invariant @next_hour
      == if at > 0 { max(old @next_hour, excerpt.first + at) } else { old @next_hour }

    hour = excerpt.first + at
    if hour < @next_hour { continue }
    if entry is none { @gaps.push(hour) } else { @last_reading = hour }
    @entries[hour] = entry
    @next_hour = hour + 1
  }
}

// The entries from the hour `first` to the hour `last`, stopping at any that's lacking.
pub fn Transcript.excerpt(self, first: Size, last: Hour) -> Excerpt? {
  claim (result is none) == (first > last or not @entries.has(first))
  claim if result is some(part) {
    part.first == first
      and every at, entry in part.entries { @entries.get(first + at) == some(entry) }
  }

  var entries = List<Volume?>()
  while first + entries.size <= last and @entries.get(first + entries.size) is some(entry) {
    entries.push(entry)
  }

  if entries.is_empty() { none } else { Excerpt { first, entries } }
}

// The same, but it resumes after the hours that were skipped, as late as the hour `last_start`.
pub fn Transcript.excerpts(self, first: Size, last: Hour, last_start: Hour) -> List<Excerpt> {
  claim every part in result {
    every at, entry in part.entries { @entries.get(part.first + at) == some(entry) }
  }

  var parts = List<Excerpt>(), hour = first
  while hour <= min(last, last_start) and hour < @next_hour {
    if @excerpt(hour, last) is some(part) {
      hour += part.entries.size
      parts.push(part)
    }

    hour += 1
  }

  parts
}

pub fn Transcript.last_gap(self) -> Hour? { @gaps.last() }

pub fn Transcript.gaps_from(self, hour: Hour) -> [Hour] {
  @gaps[@gaps.partition_point(gap => gap < hour)..]
}
