// A gauge's own readings, hour by hour.
import ./balance { Volume }
import ./hours { Hour, all_hours }

// An entry is none if the meter gave no reading in that hour.
pub type Logbook { pub readonly entries: List<Volume?> = [], pub readonly last_gap: Hour? = none }

// The entries of a logbook from the hour `first` on.
pub data Excerpt { first: Size, entries: List<Volume?> }

pub fn Logbook.new() -> Logbook { Logbook {} }

pub fn Logbook.record(edit self, entry: Volume?) {
  claim @entries == old @entries + [entry]

  if entry is none { @last_gap = @entries.size }
  @entries.push(entry)
}

// The entries from the hour `first` to the hour `last`, or none if there's nothing to send.
pub fn Logbook.excerpt(self, first: Size, last: Hour = all_hours.last) -> Excerpt? {
  claim (result is none) == (first >= @entries.size or first > last)
  claim if result is some(part) {
    part.first == first and part.entries == @entries[first..min(last + 1, @entries.size)]
  }

  end = min(last, @entries.size - 1) + 1
  if first >= end { return none }
  Excerpt { first, entries: @entries[first..end] }
}
