// Sorts the notes into numbered rows, and tucks the small bends under them.
import ./coaster { Coaster }
import ./notes { Note, notes_for }

// `bends` are the small bends that come after this note, and before the next row.
pub data Row { note: Note, bends: List<Note> }

// `first_bends` come before any row, so they have none to be tucked under.
pub data Listing { first_bends: List<Note>, rows: List<Row> }

pub fn Listing.new(notes: [Note]) -> Listing {
  // With every line open, the list reads as the notes do, with none lost, repeated or out of order.
  claim result.first_bends + result.rows.flat_map(row => [row.note] + row.bends) == notes

  // The small bends are tucked away, and nothing else is.
  claim every bend in result.first_bends { bend.is_small }
  claim every row in result.rows {
    not row.note.is_small and every bend in row.bends { bend.is_small }
  }

  var first_bends = List<Note>(), rows = List<Row>()
  for i, note in notes {
    invariant first_bends + rows.flat_map(row => [row.note] + row.bends) == notes[..i]

    if not note.is_small {
      rows.push(Row { note, bends: [] })
    } else if rows.is_empty() {
      first_bends.push(note)
    } else {
      rows[rows.size - 1].bends.push(note)
    }
  }

  Listing { first_bends, rows }
}

// However slight it is, a change to a hill, a chain, a brake or the joint is never out of sight.
pub proof fn only_bends_are_tucked(built: Coaster) {
  claim if notes_for(built) returns notes {
    every note in notes {
      note.kind == :rounded or any row in Listing(notes).rows { row.note == note }
    }
  }
}
