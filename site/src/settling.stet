// Settles on a track for an outline, by mending it from several starts and keeping the best.
import math { tau }
import ./attempt { Attempt }
import ./budget { Plan }
import ./circuit { inside_park }
import ./faults { Faults, is_all_knot }
import ./leeway { leeway }
import ./mending { Start, blunt_corners, mend }
import ./meters { meters }
import ./outline { Outline }
import ./vector { Vector }

const first_start = Start { strict_sweeps: 2000 }

// A knot can jam in a shape that no more passes will undo. Which shape it takes depends on how long
// and how boldly the strict passes work at it, so each fresh start goes about it in another way.
const fresh_starts = [
  Start { strict_sweeps: 300, boldness: 1.8 },
  Start { strict_sweeps: 50 },
  Start { strict_sweeps: 1000, boldness: 1.8 },
  Start { strict_sweeps: 150, boldness: 1.8 },
  Start { strict_sweeps: 600 },
  Start { strict_sweeps: 2000, held: :turning_points },
]

// If no start is free of faults, this gives the best of them, with any corners blunted.
pub fn settled(shape: Outline, limit: Size) -> Attempt {
  claim identical(result.shape, shape) and result.limit == limit

  unmended = Attempt(shape, limit)
  plan = budget.plan_for(shape.line.size)
  var work = plan.work, best = unmended
  work -= mend(edit best, first_start, plan.share_of(work))

  var least = Faults(best)
  for number, start in fresh_starts {
    if is_good_enough(least, plan) { break }
    var other = unmended
    if least.kink > 0.0 and is_all_knot(shape) and start.held == :no_points {
      push_from_sides(edit other, number, edit work)
    }

    work -= mend(edit other, start, plan.share_of(work))
    found = Faults(other)
    if found < least { (best, least) = (other, found) }
  }

  blunt_corners(edit best)
  best
}

fn is_good_enough(found: Faults, plan: Plan) -> Bool {
  not found.has_new_loop and found.kink == 0.0 and (found.sprawl == 0.0 or not plan.retries_sprawl)
}

// A lap that's all knot has only half its room at the side of the park, unless it moves inward
// first. The way up moves further at one start and the way down at the next, to untwist them.
fn push_from_sides(edit attempt: Attempt, number: Int, edit work: Int) {
  ring = attempt.ring()
  lean = if number % 2 == 0 { 0.3 } else { -0.3 }
  pushed = List.filled_by(ring.size, i => {
    inner = Vector { ..ring[i], x: inside_park(ring[i], room: -meters(leeway)).x }
    ring[i].toward(inner, 0.4 + lean * (tau * F64(i) / F64(ring.size)).sin())
  })

  _ = attempt.lay_along(pushed, edit work)
}
