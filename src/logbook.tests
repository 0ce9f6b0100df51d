test "a copy is the start of the original, however its excerpts are repeated or reordered" (
  entries: List<Volume?>,
  cuts: List<(u8, u8)>,
) {
  var copied = Logbook {}, furthest = 0
  for (from, to) in cuts {
    first = Int(from) % (copied.entries.size + 1)
    end = first + Int(to) % (entries.size - first + 1)
    copied.merge(Excerpt { first, entries: entries[first..end] })
    furthest = max(furthest, end)

    expect copied.entries == entries[..furthest]
    expect copied.last_gap == entries[..furthest].find_last_where(entry => entry is none)
  }
}

test "an excerpt runs from the hour that's asked for to the end" {
  var logbook = Logbook {}
  logbook.record(Volume.zero())
  logbook.record(none)
  expect logbook.excerpt(1) == Excerpt { first: 1, entries: [none] }
  expect logbook.excerpt(2) is none
}
