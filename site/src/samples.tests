import ./coaster { coaster_of }
import ./notes { notes_for }

test "each sample shows both a chain and a lowered hill, with a limit of 10 m" {
  fixes = coaster_of(each(Sample.all).drawing(), 10).laid.hills.map(hill => hill.fix(10_000))
  expect fixes.has(:chain) and fixes.has(:lower)
}

test "a doodle has several hills, and some need correcting" (seed: u32) {
  hills = coaster_of(doodle(seed), 10).laid.hills
  expect hills.size >= 3 and hills.any(hill => hill.needed > 0)
}

test "each sample has the chains, brakes, and lowered and raised hills that it always had" {
  (sample, expected) = each(
    (Sample.loops, "chained 21.3, lowered 6.1, lowered 7.4, lowered 5.2"),
    (
      Sample.dinosaur,
      "chained 25.9, lowered 2.6, lowered 6.6, lowered 0.6, raised 1.2, braked 25.9",
    ),
    (Sample.cat, "chained 31.1, lowered 5.8"),
    (Sample.heart, "chained 34.4, lowered 5.2"),
  )
  built = coaster_of(sample.drawing(), 10, has_close_calls: true)
  changes = notes_for(built).filter(note => note.kind != :rounded).map(note => {
    figures =
      "{note.title} {note.detail}".words().list().filter(word => word.to_float() is not none)
    "{note.kind.name} {figures[0]}"
  })

  expect changes.join(", ") == expected
}
