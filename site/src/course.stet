// Where a car sits on the track, and which way up.
import ./meters { distances_along, place_of }
import ./timetable { Motion }
import ./tuning { Tuned }
import ./vector { Vector }

// The car goes upside down through a loop, but rolls upright if it would be for longer than this
// many meters across.
const widest_loop = 24.0

// A roll takes this many rails on each side of its middle.
const half_roll = 3

pub data Course {
  places: List<Vector>,
  distances: List<F64>,
  // It's 1 where the car is on the left of the rail as it goes, and -1 where it's on the right.
  sides: List<F64>,
}

pub data Pose { place: Vector, heading: F64, side: F64 }

pub fn Course.new(tuned: Tuned) -> Course {
  places = tuned.points().map(place_of)
  Course {
    places,
    distances: distances_along(tuned.points()),
    sides: rolled(upright_sides(places)),
  }
}

pub fn Course.length(self) -> F64 { @distances[@distances.size - 1] }

pub fn Course.distance_of(self, motion: Motion) -> F64 {
  here = @distances[motion.rail]
  here + ((@distances.get(motion.rail + 1) else here) - here) * motion.share
}

// The course is a ring, so the distance may be negative or more than a lap.
pub fn Course.pose_at(self, distance: F64) -> Pose {
  (rail, share) = @locate(distance)
  Pose {
    place: @place_at(distance),
    heading: (@place_at(distance + 1.0) - @place_at(distance - 1.0)).angle(),
    side: @sides[rail] + (@sides[rail + 1] - @sides[rail]) * share,
  }
}

fn Course.place_at(self, distance: F64) -> Vector {
  (rail, share) = @locate(distance)
  @places[rail].toward(@places[rail + 1], share)
}

fn Course.locate(self, distance: F64) -> (Int, F64) {
  along = distance.floor_mod(@length())
  rail = min(@distances.partition_point(passed => passed <= along), @distances.size - 1) - 1
  (rail, (along - @distances[rail]) / max(@distances[rail + 1] - @distances[rail], 0.001))
}

// Splits the lap into runs that go left or right, and picks a side for each.
fn upright_sides(places: [Vector]) -> List<F64> {
  last = places.size - 1
  ways = List.filled_by(last, i => if places[i + 1].x >= places[i].x { 1.0 } else { -1.0 })
  var sides: List<F64> = [ways[0]], from = 0
  for to in 1..=last {
    if to < last and ways[to] == ways[from] { continue }
    is_wide = (places[to].x - places[from].x).abs() > widest_loop
    side = if to == last { ways[0] } else if is_wide { ways[from] } else { sides[from] }
    sides.grow_by(to - from, side)
    from = to
  }

  sides
}

fn rolled(sides: [F64]) -> List<F64> {
  span = 2 * half_roll + 1
  List.filled_by(sides.size, i => {
    List.filled_by(span, step => sides[(i + step - half_roll).floor_mod(sides.size)]).sum()
      / F64(span)
  })
}
