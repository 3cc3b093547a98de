// The drawing, the limit, and the coaster that follows from them.
import ./coaster { Coaster }
import ./notes { Note, notes_for }
import ./ride
import ./samples { Sample }
import ./sketch { Sketch }

pub const greatest_limit = 20

// The most that a hill may be lowered, in meters.
pub type Limit = Int where 0 <= it <= greatest_limit

pub var drawing = Sample.loops.drawing()
pub var limit: Limit = 10

pub live built = Coaster(@drawing, @limit * 1000)
pub live notes = notes_for(@built)

// The position in the list of the note that the pointer or the focus is on.
var pointed: Int? = none
pub live pointed_note: Note? = @notes.get(@pointed else -1)

pub fn point_at(position: Int?) { @pointed = position }

pub fn build(take chosen: Sketch) {
  @drawing = chosen
  ride.unveil()
}

pub fn set_limit(meters: Limit) {
  @limit = meters
  ride.restart()
}
