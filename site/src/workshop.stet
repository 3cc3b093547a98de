// The drawing, the limit, and the coaster that follows from them.
import ./coaster { Coaster }
import ./samples { Sample }
import ./sketch { Sketch }

pub const greatest_limit = 20

// The most that a hill may be lowered, in meters.
pub type Limit = Int where 0 <= it <= greatest_limit

pub var drawing = Sample.loops.drawing()
pub var limit: Limit = 10

pub live built = Coaster(@drawing, @limit * 1000)

pub fn build(take chosen: Sketch) { @drawing = chosen }

pub fn set_limit(meters: Limit) { @limit = meters }
