// The numbers that tie each place on the track to its line in the list.
import math { tau }
import ./coaster { Coaster }
import ./meters { place_of }
import ./notes { Note }
import ./shapes { on_screen, pair }
import ./tuning { Tuned }
import ./vector { Vector }

const radius = 15.0

// The most that markers.css enlarges a lit marker to.
const lit_radius = 36.0

// An arrow under a raised crest starts at least this far below it.
const least_arrow = 32.0

// Only the first `shown` of them are drawn. Those that are lit go on top, the last one uppermost.
pub view Markers(built: Coaster, notes: List<Note>, shown: Int, lit: List<Int>) {
  live spots = built.tuned.points().map(point => on_screen(place_of(point)))
  live centers = placed(notes, @spots, @spots + arrow_spots(built, notes))
  live order = List.filled_by(shown, i => i).sorted_by(i => lit.find_last(i) else -1)

  for i in @order {
    (note, center) = (notes[i], @centers[i])
    shift = lit_center(center, target_of(note, @spots)) - center
    <g
      class="marker {note.kind.name}"
      class.lit={lit.has(i)}
      style.--shift="{shift.x}px {shift.y}px"
    >
      if arrow_for(built, note) is some((from, to)) { <Arrow from={from} to={to}/> }
      <circle
        cx={center.x}
        cy={center.y}
        r={if note.kind == :rounded { radius - 3.0 } else { radius }}
      />
      <text x={center.x} y={center.y}>"{i + 1}"</text>
    </g>
  }
}

// From where a crest was to where it is.
fn arrow_for(built: Coaster, note: Note) -> (Vector, Vector)? {
  from = on_screen(place_of(built.laid.line[note.at]))
  to = on_screen(place_of(built.tuned.rails[note.at].point))
  match note.kind {
    :lowered => (from, to)
    :raised => (Vector { ..from, y: max(from.y, to.y + least_arrow) }, to)
    else => none
  }
}

// It points up or down, if there's room.
view Arrow(from: Vector, to: Vector) {
  if (to.y - from.y).abs() < 20.0 { return }

  way = (to.y - from.y).sign()

  <path
    class="arrow"
    d="M{pair(from)} V{to.y - 10.0 * way} m-7,{-9.0 * way} l7,{9.0 * way} l7,{-9.0 * way}"
  />
}

// A glow behind the stretch of track that a note is about.
pub view Glow(tuned: Tuned, note: Note) {
  lap = tuned.rails.size - 1
  stretch = List.filled_by(note.to - note.from + 1, i => tuned.rails[(note.from + i) % lap].point)

  <path class="glow {note.kind.name}" d={shapes.path(stretch.map(place_of))}/>
}

// Spots along all the arrows, for the markers to keep clear of.
fn arrow_spots(built: Coaster, notes: [Note]) -> List<Vector> {
  notes
    .filter_map(note => arrow_for(built, note))
    .flat_map(((from, to)) => { List.filled_by(6, step => from.toward(to, F64(step) / 6.0)) })
}

// Puts each marker beside its rail, on the side that's clearest of obstacles and of other markers.
fn placed(notes: [Note], spots: [Vector], obstacles: [Vector]) -> List<Vector> {
  var centers = List<Vector>()
  for note in notes {
    target = target_of(note, spots)
    taken = obstacles.filter(spot => spot.distance(target) < 80.0)
    choices = List.filled_by(24, i => {
      angle = F64(i) * tau / 24.0
      in_frame(target + Vector { x: angle.cos(), y: -angle.sin() } * 36.0, radius)
    })

    clearest = choices.max_by(choice => clearance(choice, taken, centers))
    centers.push(clearest else panic("there are no choices"))
  }

  centers
}

fn target_of(note: Note, spots: [Vector]) -> Vector { spots[note.middle() % (spots.size - 1)] }

// An enlarged marker stands back from its rail, so that the car doesn't hide it.
fn lit_center(center: Vector, target: Vector) -> Vector {
  in_frame(center + (center - target).unit() * lit_radius, lit_radius)
}

fn clearance(center: Vector, taken: [Vector], markers: [Vector]) -> F64 {
  var least = F64.infinity()
  for spot in taken { least = min(least, center.distance(spot)) }
  for marker in markers { least = min(least, center.distance(marker) - radius) }
  least
}

fn in_frame(center: Vector, room: F64) -> Vector {
  Vector {
    x: center.x.clamp(room, shapes.width - room),
    y: center.y.clamp(room, shapes.ground - room),
  }
}
