// Turns a sketch into a closed ring of evenly spaced points.
import ./sketch { Sketch }
import ./vector { Vector }

// The distance between points, in meters.
pub const spacing = 1.0

// A pen that overshoots its start may have this many points trimmed from each end.
const most_trimmed = 20

pub data Circuit {
  // The last point leads back to the first.
  ring: List<Vector>,
  // The points before this one were drawn. The rest were added to close the gap.
  drawn_count: Size,
  // How far apart the pen's two ends were, in meters.
  gap: F64,
  // How much of the pen's line was cut off, in meters.
  trimmed: F64,
}

pub fn Circuit.new(drawing: Sketch) -> Circuit {
  require drawing.is_big_enough()

  stroke = evenly_spaced(drawing.dots.map(dot => dot.in_meters()))
  (drawn, trimmed) = without_overshoot(stroke)
  Circuit {
    ring: steadied(drawn + bridge(drawn)),
    drawn_count: drawn.size,
    gap: stroke[0].distance(stroke[stroke.size - 1]),
    trimmed,
  }
}

// The nearest place that's no more than `room` outside the part that can be drawn on.
pub fn inside_park(place: Vector, room: F64 = 0.0) -> Vector {
  Vector {
    x: place.x.clamp(F64(sketch.left) / 10.0 - room, F64(sketch.right) / 10.0 + room),
    y: place.y.clamp(F64(sketch.bottom) / 10.0 - room, F64(sketch.top) / 10.0 + room),
  }
}

// Points along a path, about `spacing` apart, including both of its ends.
fn evenly_spaced(path: [Vector]) -> List<Vector> {
  lengths = List.filled_by(path.size - 1, i => path[i].distance(path[i + 1]))
  count = (lengths.sum() / spacing).round().to_int_clamped(1)
  step = lengths.sum() / F64(count)

  var points = List<Vector>(), ahead = 0.0
  for i, length in lengths {
    while ahead < length and points.size < count {
      points.push(path[i].toward(path[i + 1], ahead / length))
      ahead += step
    }

    ahead -= length
  }

  points.push(path[path.size - 1])
  points
}

// Cuts the ends back to where they pass closest. Each point that's cut counts against a pair, so
// that ends that are merely far apart are left as they were drawn. It gives the length cut too.
fn without_overshoot(stroke: [Vector]) -> (List<Vector>, F64) {
  last = stroke.size - 1
  reach = if do_touch(stroke[0], stroke[last]) { 0 } else { min(most_trimmed, stroke.size / 5) }
  var best = (0, 0), least_cost = F64.infinity()
  for head in 0..=reach {
    for tail in 0..=reach {
      gap = stroke[head].distance(stroke[last - tail])
      cost = gap + F64(head + tail) * spacing / 4.0
      if gap < 4.0 and cost < least_cost { (best, least_cost) = ((head, tail), cost) }
    }
  }

  (from, to) = (best.0, last - best.1)
  end = if do_touch(stroke[from], stroke[to]) { to } else { to + 1 }
  (stroke[from..end], F64(best.0 + best.1) * spacing)
}

fn do_touch(a: Vector, b: Vector) -> Bool { a.distance(b) < spacing / 2.0 }

// A curve from the end of the stroke to its start, which leaves and arrives as the pen did.
fn bridge(stroke: [Vector]) -> List<Vector> {
  (from, to) = (stroke[stroke.size - 1], stroke[0])
  swing = min(from.distance(to) / 2.5, 25.0)
  leaving = from + (from - stroke[stroke.size - 3]).unit() * swing
  arriving = to + (to - stroke[2]).unit() * swing
  curve = List.filled_by(33, i => inside_park(bezier(from, leaving, arriving, to, F64(i) / 32.0)))
  points = evenly_spaced(curve)
  points[1..points.size - 1]
}

fn bezier(a: Vector, b: Vector, c: Vector, d: Vector, t: F64) -> Vector {
  middle = b.toward(c, t)
  a.toward(b, t).toward(middle, t).toward(middle.toward(c.toward(d, t), t), t)
}

// Takes out the steps that pixels leave in a line, which would otherwise all count as harsh bends.
// No point moves by more than the rail is thick.
fn steadied(ring: [Vector]) -> List<Vector> {
  List.filled_by(ring.size, i => {
    between = (ring[(i + ring.size - 1) % ring.size] + ring[(i + 1) % ring.size]) / 2.0
    ring[i].toward(between, 0.5)
  })
}
