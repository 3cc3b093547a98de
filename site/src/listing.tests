// A bend at each rail, which is small or isn't.
fn bends_of(smalls: [Bool]) -> List<Note> {
  List.filled_by(smalls.size, at => Note {
    kind: :rounded,
    at,
    title: "",
    detail: "",
    from: at,
    to: at + 1,
    is_small: smalls[at],
  })
}

fn rails_of(notes: [Note]) -> List<Int> { notes.map(note => Int(note.at)) }

test "a small bend goes under the last row before it, or at the top if there's none" {
  listing = Listing(bends_of([true, true, false, false, true, true, false, true]))
  expect rails_of(listing.first_bends) == [0, 1]
  expect rails_of(listing.rows.map(row => row.note)) == [2, 3, 6]
  expect listing.rows.map(row => rails_of(row.bends)) == [[], [4, 5], [7]]
}

test "a list of nothing but small bends has no rows" {
  notes = bends_of(List.filled(each(0..3), true))
  expect Listing(notes) == Listing { first_bends: notes, rows: [] }
}
