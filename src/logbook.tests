test "an excerpt runs from the hour that's asked for to the last one, or to the end" {
  var logbook = Logbook {}
  logbook.record(Volume.zero())
  logbook.record(none)
  expect logbook.excerpt(1) == Excerpt { first: 1, entries: [none] }
  expect logbook.excerpt(0, 0) == Excerpt { first: 0, entries: [Volume.zero()] }
  expect logbook.excerpt(2) is none
}
