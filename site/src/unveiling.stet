// Shows a correction happening. A spark follows the drawing from the station, and the track settles
// into place behind it.
import ./meters { place_of }
import ./notes { Note }
import ./vector { Vector }
import ./workshop

const milliseconds = 2400.0

// A rail has settled once the spark is this many rails past it.
const trail = 45

// How much of the show has played, from 0 to 1.
var share = 1.0

pub live is_done = @share >= 1.0

live spark = @share * F64(workshop.built.drawn.size + trail)

pub fn has_reached(note: Note) -> Bool { F64(note.at) <= @spark }

// How many of the numbered notes the spark has come to.
pub live notes_reached = workshop.numbered.count(note => has_reached(note))

// Where each rail is, as far as the spark has gone.
pub live places = places_behind(@spark)

fn places_behind(front: F64) -> List<Vector> {
  (drawn, rails) = (workshop.built.drawn, workshop.built.tuned.rails)
  List.filled_by(front.ceil().to_int_clamped(1, drawn.size), i => {
    age = min((front - F64(i)) / F64(trail), 1.0)
    place_of(drawn[i]).toward(place_of(rails[i].point), age * age * (3.0 - 2.0 * age))
  })
}

pub fn advance(passed: F64) { @share = min(@share + passed / milliseconds, 1.0) }

pub fn start() { @share = 0.0 }

pub fn skip() { @share = 1.0 }
