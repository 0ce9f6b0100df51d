test "a copy has each excerpt's new entries, however they're repeated or reordered" (
  entries: List<Volume?>,
  cuts: List<(u8, u8)>,
) {
  var copied = Transcript(), held = List<Hour>()
  for (from, to) in cuts {
    first = Int(from) % (entries.size + 1)
    end = first + Int(to) % (entries.size - first + 1)
    copied.merge(Excerpt { first, entries: entries[first..end] })
    for hour in first..end {
      if held.all(earlier => earlier < hour) { held.push(hour) }
    }

    expect copied.next_hour == (held.last() else -1) + 1

    gaps = held.filter(hour => entries[hour] is none)
    expect copied.gaps.last() == gaps.last()
    expect copied.last_reading == held.last_where(hour => entries[hour] is not none)
    for hour in 0..=entries.size {
      expect copied.entry(hour) == if held.has(hour) { some(entries[hour]) } else { none }
      for step in [1, 2] {
        expect copied.gaps.first_where(hour, gap => gap % step == 0)
          == gaps.first_where(gap => gap >= hour and gap % step == 0)
      }
    }
  }
}

test "an excerpt of a copy stops where it's asked to, or at an hour that was skipped" {
  var copied = Transcript()
  copied.merge(Excerpt { first: 1, entries: [Volume.zero(), none] })
  copied.merge(Excerpt { first: 4, entries: [none] })
  expect copied.excerpt(1, 9) == Excerpt { first: 1, entries: [Volume.zero(), none] }
  expect copied.excerpt(1, 1) == Excerpt { first: 1, entries: [Volume.zero()] }
  expect copied.excerpt(4, 4) == Excerpt { first: 4, entries: [none] }
  expect copied.excerpt(each(0, 3, 5), 9) is none
}

test "a copy's excerpts resume after the hours that were skipped, for as long as they're asked to" {
  parts = [1, 4, 8].map(first => Excerpt { first, entries: [Volume.zero(), none] })
  var copied = Transcript()
  for part in parts { copied.merge(part) }
  expect copied.excerpts(0, 99, 99) == parts
  expect copied.excerpts(1, 99, 7) == parts[..2]
  expect copied.excerpts(3, 8, 8) == [parts[1], Excerpt { first: 8, entries: [Volume.zero()] }]
}
