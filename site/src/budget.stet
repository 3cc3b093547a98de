// How much work a correction may take, so that no drawing freezes the page.
//
// Work is counted and never timed, so a link gives the same coaster on any device. A unit is one
// look at a bend, which takes about a tenth of a microsecond.

// For rounding the drawing, and for blunting the corners that mending leaves.
pub const rounding = 1_200_000
pub const blunting = 500_000

// For mending what lowering pinched, which may take several starts. A small lap is quick to round
// and to draw, and fresh starts help it most. So it has more work, saves more of that for them, and
// is worth another even if it has only sprawled.
pub table Plan | work: Int | saves_one_in: Int | retries_sprawl: Bool {
  small_lap    | 6_500_000 | 2                 | true
  large_lap    | 4_000_000 | 5                 | false
}

pub fn plan_for(points: Size) -> Plan {
  if points <= 100 { :small_lap } else { :large_lap }
}

// How much of the work that's left one start may use. The rest is saved for those after it.
pub fn Plan.share_of(self, left: Int) -> Int { left - left / @saves_one_in }

// For the tries at raising hills, each of which looks at every bend of its hill.
pub const raising = 100_000

// A cut costs the most, since it looks at a dozen bends first.
pub const per_look = 1
pub const per_nudge = 2
pub const per_cut = 12

// A sweep goes over every point, though few may be due a look.
pub fn per_sweep(points: Size) -> Int { points / 50 }

pub fn per_laying(points: Size) -> Int { points * 30 }
