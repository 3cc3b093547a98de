// The claims measure the track against an outline's `drawn`. These tests tie that to the pen.
import ./coaster { coaster_of }
import ./drawings { sketch_of }
import ./meters { place_of, ring_of }
import ./samples { Sample }
import ./sketch { Dot }
import ./vector { Vector }

// How far a place is from the nearest part of a path, in meters.
fn distance_from(path: [Vector], place: Vector) -> F64 {
  var least = F64.infinity()
  for i in 1..path.size {
    (step, offset) = (path[i] - path[i - 1], place - path[i - 1])
    along = (offset.x * step.unit().x + offset.y * step.unit().y).clamp(0.0, step.length())
    least = min(least, offset.distance(step.unit() * along))
  }

  least
}

fn expect_to_follow(drawing: Sketch) {
  shape = Outline(drawing)
  pen = drawing.dots.map(dot => dot.in_meters())
  lap = shape.drawn.map(place_of)

  // There's a joint exactly if the pen stopped half a meter or more from its start.
  gap = pen[0].distance(pen[pen.size - 1])
  match shape.joint {
    some(joint) => expect gap >= 0.5 and joint.gap == gap
    none => expect gap < 0.5
  }

  // Nothing is added but the joint, and the lap has no break in it.
  for i in 0..lap.size - 1 {
    is_added =
      shape.joint is some(joint) and 0 < (i - joint.at).floor_mod(lap.size - 1) < joint.rail_count
    if not is_added { expect distance_from(pen, lap[i]) < 0.6 }
    expect lap[i].distance(lap[i + 1]) < 1.5
  }

  // Nothing is left out, unless it's trimmed from an end to make the joint. The tip of a hairpin
  // can fall half a step past the nearest point, which steadying takes back by half a step more.
  steps = List.filled_by(pen.size - 1, i => pen[i].distance(pen[i + 1]))
  for i, place in pen {
    may_be_trimmed = shape.joint is not none and min(steps[..i].sum(), steps[i..].sum()) < 20.0
    if not may_be_trimmed { expect distance_from(lap, place) < 1.1 }
  }
}

test "an outline follows the pen's line" (dots: [Dot], is_closed: Bool) {
  drawing = Sketch(if is_closed { dots + dots[..min(1, dots.size)] } else { dots })
  if drawing.is_big_enough() { expect_to_follow(drawing) }
}

test "each sample's outline follows its line" { expect_to_follow(each(Sample.all).drawing()) }

test "two tails that cross are cut back to the crossing, and listed as the joint" {
  drawing = sketch_of([(10, 20), (60, 20), (60, 50), (20, 50), (20, 10)])
  expect_to_follow(drawing)
  shape = Outline(drawing)
  joint = shape.joint else panic("there's no joint")
  expect place_of(shape.drawn[joint.at]).distance(Vector { x: 20.0, y: 20.0 }) < 1.5
  expect ring_of(shape.drawn).all(place => place.x >= 20.0 and place.y >= 20.0)
}

test "tails of more than 20 m are kept" {
  drawing = sketch_of([(10, 35), (115, 35), (115, 62), (35, 62), (35, 10)])
  lap = Outline(drawing).drawn.map(place_of)
  for dot in drawing.dots { expect distance_from(lap, dot.in_meters()) < 0.6 }
}

test "the station is at the lowest point, and the car sets off the way that the pen went" {
  corners: List<(F64, F64)> = [(60, 50), (90, 30), (70, 11), (60, 10), (50, 11), (30, 30), (60, 50)]
  clockwise = coaster_of(sketch_of(corners), 0).laid.rails
  backward = coaster_of(sketch_of(corners.reversed()), 0).laid.rails
  expect place_of(clockwise[0].point).distance(Vector { x: 60.0, y: 10.0 }) < 1.0
  expect clockwise[1].point.x < clockwise[0].point.x and backward[1].point.x > backward[0].point.x
}

test "of several points that are as low, the station takes the middle one" {
  box = sketch_of([(20, 36), (10, 36), (10, 10), (110, 10), (110, 36), (20, 36)])
  station = coaster_of(box, each(0, 20)).laid.rails[0].point
  expect station == Point { x: 60_000, height: 10_000 }
}
