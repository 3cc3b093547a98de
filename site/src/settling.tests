// Kinks, corners, sprawling knots and loops, on the finished track.
import ./bends { least_radius, radius_at }
import ./coaster { Coaster, coaster_of }
import ./drawings { drawing_in, mountain_range, plain_l, shaky_loop, sketch_of, spiked_box, stairs }
import ./link { Limit }
import ./measures { crossings, is_harsh, is_shading, sharpest_degrees, turn_of }
import ./meters { place_of, ring_of }
import ./notes { notes_for }
import ./samples { Sample }
import ./sketch { Dot, Sketch }

fn has_harsh_bend(drawing: Sketch, limit: Limit) -> Bool {
  ring = ring_of(coaster_of(drawing, limit).laid.points())

  // Rounding to whole millimeters can take a few centimeters off a radius.
  List.filled_by(ring.size, i => radius_at(ring, i)).any(radius => radius < 2.4)
}

test "lowering leaves no harsh bend in a scribble" (dots: [Dot], limit: Limit) {
  if Sketch(dots).is_big_enough() { expect not has_harsh_bend(Sketch(dots), limit) }
}

test "scribbles that once kept a harsh bend now settle" {
  // This one's hill flipped between a chain and lowering.
  expect not has_harsh_bend(sketch_of([(10.0, 5.9), (99.9, 23.2)]), each(9..=14))

  // This one was torn open between two points.
  expect not has_harsh_bend(sketch_of([(4.2, 25.5), (4.2, 12.8), (4.2, 24.2)]), 0)

  // This one's points bunched up where the pen went back and forth.
  expect not has_harsh_bend(
    sketch_of([(4.0, 5.5), (27.8, 4.0), (29.6, 29.7), (29.4, 25.4), (29.6, 29.4)]),
    0,
  )

  // This one kept a step beside the station.
  expect not has_harsh_bend(sketch_of([(100.0, 9.9), (100.1, 4.0), (100.1, 25.6)]), 12)

  // These jammed, and needed a fresh start.
  expect not has_harsh_bend(sketch_of([(4.0, 50.5), (4.1, 27.9)]), 15)
  expect not has_harsh_bend(sketch_of([(99.9, 30.0), (100.0, 5.0), (100.1, 30.0)]), 18)

  // These rolled about, and kinked at the station.
  expect not has_harsh_bend(sketch_of([(4.0, 20.6), (4.0, 32.9)]), 6)
  expect not has_harsh_bend(sketch_of([(25.7, 26.3), (25.9, 46.4)]), 15)

  // This one swelled until it was pressed against the end of its leeway.
  knot = sketch_of([
    (72.5, 36.0), (75.4, 23.5), (76.8, 19.6), (72.9, 21.1), (70.6, 19.8), (73.2, 20.3),
    (69.2, 20.2), (54.2, 14.7),
  ])
  expect not has_harsh_bend(knot, 16)

  // These had a small loop, which was pressed into the ground.
  expect not has_harsh_bend(sketch_of([(63.9, 31.0), (62.3, 12.0)]), 16)
  expect not has_harsh_bend(
    sketch_of([(4.0, 21.8), (13.5, 30.5), (13.2, 9.6), (6.2, 21.7), (21.0, 14.9)]),
    11,
  )
}

test "a stroke at either side of the park keeps no kink" {
  expect not has_harsh_bend(sketch_of([(4.0, 31.4), (7.2, 48.8)]), 15)
  expect not has_harsh_bend(sketch_of([(116.0, 32.7), (115.0, 11.7)]), 16)
}

// Generated dots seldom give these, which have the least room of any drawing.
test "upright strokes along the sides keep no kink, however far they're lowered" {
  set_time_limit(120s)
  (left, right) = (F64(sketch.left) / 10.0, F64(sketch.right) / 10.0)
  (x, lean) = each((left, 0.0), (left, 2.0), (right, 0.0), (right, -2.0))
  for length in 13..=29 by 2 {
    expect not has_harsh_bend(sketch_of([(x, 20.0), (x + lean, 20.0 + F64(length))]), 20)
  }
}

test "lowering a hill doesn't push the track below the station" {
  // With a limit of 20 m, this once dipped by 4.7 m.
  drawing = sketch_of([(14.0, 17.0), (5.0, 44.0)])
  limit = each(10, 15, 20)
  heights = coaster_of(drawing, limit).laid.points().map(point => point.height)
  expect heights.min() == heights[0] and heights[0] == Outline(drawing).line[0].height
  expect not has_harsh_bend(drawing, limit)
}

test "a hill that's just within the limit is lowered, even if that pinches its bends" {
  drawing = sketch_of([(114.2, 42.2), (98.9, 36.2), (93.4, 12.3)])
  [hill] = coaster_of(drawing, 0).laid.hills else panic("there isn't one hill")
  expect 18_900 < hill.needed <= 19_000
  expect not coaster_of(drawing, 19).laid.rails.any(rail => rail.is_chained)
  expect not has_harsh_bend(drawing, 19)
}

test "a bend is mended beside a hill that's just at the limit, and the hill's top isn't shaved" {
  roof = drawing_in("DwMkAQoC5AGYAcMBvQE1AasARgESAIwAsQGsAL8CJgDCAyQBCg")
  built = coaster_of(roof, 15, has_close_calls: true)
  [hill] = built.laid.hills else panic("there isn't one hill")
  expect 14_900 < hill.needed <= 15_000 and built.laid.line[hill.crest] == built.drawn[hill.crest]
  expect least_radius(ring_of(built.laid.points())) > 2.4
}

test "an L that's lowered a long way curves back up to its level arm" {
  built = coaster_of(drawing_in(plain_l), each(18, 19, 20), has_close_calls: each(false, true))
  expect not built.tuned.rails.any(rail => rail.is_chained)
  expect 17_400 <= built.laid.drop_at(built.laid.hills[0].crest) <= 17_800

  // A corner that's rounded to 3 m turns by this much, so nothing shows as sharper than those.
  expect sharpest_degrees(built) < 20.0
}

test "the L has a chain if the limit is 17 m" {
  expect coaster_of(drawing_in(plain_l), 17, has_close_calls: true).tuned.rails
    .any(rail => rail.is_chained)
}

test "drawings that once had a corner at the usual limit have none" {
  code = each("igOEASwAlgEsAJYAZAEsAGQBLACWAMgAlgDIASwDhAEsA4QBLA", "igHiAnYEiAE9AygB-w")
  expect sharpest_degrees(coaster_of(drawing_in(code), 10, has_close_calls: each(false, true)))
    < 60.0
}

test "shading aside, no track turns by 60° at one point" (dots: [Dot], seed: u32, limit: Limit) {
  set_time_limit(120s)
  drawing = each(Sketch(dots), mountain_range(seed))
  if not drawing.is_big_enough() { return }
  built = coaster_of(drawing, limit, has_close_calls: true)
  expect sharpest_degrees(built) < 60.0 or is_shading(built)
}

test "no level track that's lowered turns by 60° at one point" {
  seed = u32(each(0..150))
  expect sharpest_degrees(
    coaster_of(each(stairs(seed), spiked_box(seed)), 20, has_close_calls: true)
  ) < 60.0
}

test "a corner is blunted even if mending it would tip a hill past the limit" {
  drawing = drawing_in(
    "BwPIAD0DoABgA2kAkAMoAMsC4AEKApYBSQJOAYMCCwGyAdIB0gGgAeMBbwHpAUAB5gEVAd4A7gHRAMwBxACxAbgAnQGwAI8BqgCGAaQAggGeAIQBmACNAZEAnQGKALUBgwDWAXsBBwFyAUoBZQGZAVcB7gFKAkIBPgKOATUCzAEwAvcBMgMMATsDEAFKAwgBXgL5AXQC5QGNAtIBpALEAboCvgHMAr8B3ALAAeoCwgH4AscCBQLOAhEC2QIbAukCJAL_AiwDHwIxA0oCMwN9AjQDswIzA-YCMwQSAjIEMwIzBEMCNQRCAjsEMwJFBBoCUQP6AlwD1AJmA60CbAOIAmwDZgJlA0UCVAMgAjkC-AIZAtEB9QKsAdACigGuAm0BkgJYAX4"
  )
  expect sharpest_degrees(coaster_of(drawing, 7)) < 60.0
}

test "a corner is blunted even if it's as high as the car can climb" {
  set_time_limit(120s)
  teeth = drawing_in(
    "DwA8AQ8AVAFSAGwBDwCEAU4AnAEPALUBTgDNAQ8A5QFgAP0BDwEVAU4BLQEPAUUBVQFdAQ8BdgFtAY4BDwGmAWABvgEPAdYBVgHuAQ8CBgFyAh4BDwI3AVQCTwAyADwAMg"
  )
  expect sharpest_degrees(coaster_of(teeth, 15)) < 60.0
}

// The most that rounding moved any rail, in meters.
fn farthest_rounding(drawing: Sketch, limit: Limit) -> F64 {
  built = coaster_of(drawing, limit)
  var farthest = 0.0
  for i, point in built.drawn {
    farthest = max(farthest, place_of(point).distance(place_of(built.laid.line[i])))
  }

  farthest
}

test "a loop that's lowered just before a chain comes down in one piece" {
  // With a limit of 20 m it was once squashed flat, and rounding then threw it 78.5 m.
  drawing = sketch_of([(32.0, 19.0), (56.0, 60.0), (87.0, 8.0), (23.0, 50.0)])
  expect farthest_rounding(drawing, each(15..=20)) < 3.0
}

test "a hill that's lowered to a third of its height is rounded without sprawling" {
  // Rounding once moved this by 22.2 m.
  drawing = sketch_of([(each(13.7, 14.0, 14.3), 17.0), (5.0, each(43.7, 44.0, 44.3))])
  expect farthest_rounding(drawing, 20) < 5.5
}

// The proved bound has to allow for knots. An ordinary drawing should stay well inside it.
test "rounding moves no sample by as much as 4 m, whatever the limit" {
  expect farthest_rounding(each(Sample.all).drawing(), each(0..=20)) < 4.0
}

test "a spike on a box as wide as the park leaves the far side where it was drawn" {
  box = drawing_in(
    "igJYADIAeAAyAFkAOAA_AEkALgBjACgAggAoAPAALgEPAD8BKQBZAToAeAFAAcwBQAHMAXwB4AFABDgBQARXAToEcQEpBIIBDwSIAPAEiACCBIIAYwRxAEkEVwA4BDgAMgJYADI"
  )
  built = coaster_of(box, 10, has_close_calls: true)
  for i, point in built.drawn {
    if point.x > 100_000 { expect built.laid.line[i] == point }
  }

  expect built.tuned.points().any(point => point.x > 115_900)
  bends = notes_for(built).filter(note => note.kind == :rounded)
  expect bends.map(note => built.drawn[note.at].x / 10_000) == [4]
}

test "the level top of a low box climbs back to its line without a loop" {
  box = drawing_in(
    "igJYADIAeAAyAFkAOAA_AEkALgBjACgAggAoAJYALgC1AD8AzwBZAOAAeADmAhwA5gH-AV4COgDmBDgA5gRXAOAEcQDPBIIAtQSIAJYEiACCBIIAYwRxAEkEVwA4BDgAMgJYADI"
  )
  built = coaster_of(box, each(10..=20), has_close_calls: true)
  ring = ring_of(built.tuned.points())
  expect crossings(ring, ring.size).all(((from, _)) => ring[from].x < 70.0)
  expect sharpest_degrees(built) < 60.0
}

// A loop is new if the track turns much further in it than the line did.
fn expect_no_loop_in_smooth_track(built: Coaster) {
  (ring, drawn) = (ring_of(built.tuned.points()), ring_of(built.drawn))
  for (from, to) in crossings(ring, 40) {
    rails = List.filled_by(to - from, step => from + 1 + step)
    gained = rails.sum(at => turn_of(ring, at) - turn_of(drawn, at))
    expect gained.abs() < 2.0 or rails.any(at => is_harsh(drawn, at))
  }
}

test "a smooth stretch of a scribble gains no loop" (dots: [Dot], seed: u32, limit: Limit) {
  set_time_limit(120s)
  drawing = each(Sketch(dots), shaky_loop(seed))
  if drawing.is_big_enough() {
    expect_no_loop_in_smooth_track(coaster_of(drawing, limit, has_close_calls: true))
  }
}

test "a smooth stretch gains no loop, however far it's squashed or stretched" {
  seed = u32(each(0..150))
  expect_no_loop_in_smooth_track(
    coaster_of(each(stairs(seed), spiked_box(seed)), 20, has_close_calls: true)
  )
}
