// How much work a correction may take, so that no drawing freezes the page.
//
// Work is counted and never timed, so a link gives the same coaster on any device. A unit is one
// look at a bend, which takes about a tenth of a microsecond.

// For rounding the drawing, for mending what lowering pinched, and for blunting what's left.
pub const rounding = 1_200_000
pub const mending = 4_000_000
pub const blunting = 500_000

// A small lap is quick to round and to draw, which leaves more time for its fresh starts.
pub const mending_knot = 6_500_000

// For the tries at raising hills, each of which looks at every bend of its hill.
pub const raising = 100_000

// A cut costs the most, since it looks at a dozen bends first.
pub const per_look = 1
pub const per_nudge = 2
pub const per_cut = 12

// A sweep goes over every point, though few may be due a look.
pub fn per_sweep(points: Size) -> Int { points / 50 }

pub fn per_laying(points: Size) -> Int { points * 30 }
