// A gauge's readings, hour by hour, or another gauge's copy of the first part of them.
import ./balance { Volume }
import ./station { Hour }

// An entry is none if the meter gave no reading in that hour.
pub type Logbook { pub readonly entries: List<Volume?> = [], pub readonly last_gap: Hour? = none }

// The entries of a logbook from the hour `first` on.
pub data Excerpt { first: Size, entries: List<Volume?> }

pub fn Logbook.new() -> Logbook { Logbook {} }

pub fn Logbook.record(edit self, entry: Volume?) {
  claim @entries == old @entries + [entry]

  if entry is none { @last_gap = @entries.size }
  @entries.push(entry)
}

// Returns none if there's nothing to send.
pub fn Logbook.excerpt(self, first: Size) -> Excerpt? {
  claim (result is none) == (first >= @entries.size)
  claim if result is some(part) { part.first == first and part.entries == @entries[first..] }

  if first >= @entries.size { return none }
  Excerpt { first, entries: @entries[first..] }
}

// Copies the entries that come next. An excerpt that's repeated or overtaken adds nothing twice.
pub fn Logbook.merge(edit self, excerpt: Excerpt) {
  // Entries are asked for from the end of the copy, which never shrinks.
  require excerpt.first <= @entries.size

  spec had = old @entries
  claim @entries.size == max(had.size, excerpt.first + excerpt.entries.size)
  claim @entries[..had.size] == had
  claim every hour in had.size..@entries.size {
    @entries[hour] == excerpt.entries[hour - excerpt.first]
  }

  while @entries.size - excerpt.first < excerpt.entries.size {
    @record(excerpt.entries[@entries.size - excerpt.first])
  }
}
