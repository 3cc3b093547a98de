import math { pi, tau }
import ./coaster { Coaster, coaster_of, expect_newton_to_finish }
import ./drawings { drawing_in, mountain_range, plain_l, shaky_loop, sketch_of, spiked_box, stairs }
import ./link { Limit }
import ./notes { notes_for }
import ./sketch { Dot, Sketch }

test "a spike on a box as wide as the park leaves the far side where it was drawn" {
  box = drawing_in(
    "igJYADIAeAAyAFkAOAA_AEkALgBjACgAggAoAPAALgEPAD8BKQBZAToAeAFAAcwBQAHMAXwB4AFABDgBQARXAToEcQEpBIIBDwSIAPAEiACCBIIAYwRxAEkEVwA4BDgAMgJYADI"
  )
  built = coaster_of(box, 10, has_close_calls: true)
  for i, point in built.drawn {
    if point.x > 100_000 { expect built.track.line[i] == point }
  }

  expect built.tuned.points().any(point => point.x > 115_900)
  bends = notes_for(built).filter(note => note.kind == :rounded)
  expect bends.map(note => built.drawn[note.at].x / 10_000) == [4]
}

// How far a ring turns left at a point, in radians. The tests work this out for themselves.
fn turn_of(ring: [Vector], at: Int) -> F64 {
  [a, b, c] = [at - 1, at, at + 1].map(i => ring[i.floor_mod(ring.size)]) else panic("not three")
  turn = (c - b).angle() - (b - a).angle()
  turn - tau * (turn / tau).round()
}

// This is the README's rule, with a little to spare for whole millimeters.
fn is_harsh(ring: [Vector], at: Int) -> Bool {
  [a, b, c] = [at - 1, at, at + 1].map(i => ring[i.floor_mod(ring.size)]) else panic("not three")
  turn = turn_of(ring, at).abs()
  turn > 0.91
    or turn * 2.55 > (a.distance(b) + b.distance(c)) / 2.0
    or min(a.distance(b), b.distance(c)) < 0.13
}

// The claim takes the marks on trust.
test "rounding only moves track within 15 rails of a harsh bend" (
  dots: [Dot],
  seed: u32,
  limit: Limit,
) {
  set_time_limit(120s)
  drawing = each(Sketch(dots), spiked_box(seed), shaky_loop(seed))
  if not drawing.is_big_enough() { return }
  shape = Outline(drawing)
  (drawn, lowered) = (ring_of(shape.drawn), ring_of(Track(shape.line, limit * 1000).points()))
  is_loose = loose_rails(shape, limit * 1000)
  for i in 0..drawn.size {
    nearby = List.filled_by(31, step => i - 15 + step)
    if is_loose[i] {
      expect nearby.any(at => is_harsh(drawn, at) or is_harsh(lowered, at))
    }
  }
}

test "a bend is mended beside a hill that's just at the limit, and the hill's top isn't shaved" {
  roof = drawing_in("DwMkAQoC5AGYAcMBvQE1AasARgESAIwAsQGsAL8CJgDCAyQBCg")
  built = coaster_of(roof, 15, has_close_calls: true)
  [hill] = built.track.hills else panic("there isn't one hill")
  expect 14_900 < hill.needed <= 15_000 and built.track.line[hill.crest] == built.drawn[hill.crest]
  expect least_radius(ring_of(built.track.points())) > 2.4
}

fn sharpest_degrees(built: Coaster) -> F64 {
  ring = ring_of(built.tuned.points())
  List.filled_by(ring.size, i => turn_of(ring, i).abs() * 180.0 / pi).max() else panic("no rails")
}

test "an L that's lowered a long way curves back up to its level arm" {
  built = coaster_of(drawing_in(plain_l), each(18, 19, 20), has_close_calls: each(false, true))
  expect not built.tuned.rails.any(rail => rail.is_chained)
  expect 17_400 <= built.track.drop_at(built.track.hills[0].crest) <= 17_800

  // A corner that's rounded to 3 m turns by this much, so nothing shows as sharper than those.
  expect sharpest_degrees(built) < 20.0
}

test "the L has a chain if the limit is 17 m" {
  expect coaster_of(drawing_in(plain_l), 17, has_close_calls: true).tuned.rails
    .any(rail => rail.is_chained)
}

test "drawings that once had a corner at the usual limit have none" {
  code = each("igOEASwAlgEsAJYAZAEsAGQBLACWAMgAlgDIASwDhAEsA4QBLA", "igHiAnYEiAE9AygB-w")
  expect sharpest_degrees(coaster_of(drawing_in(code), 10, has_close_calls: each(false, true)))
    < 60.0
}

// This is the README's rule: the line turns back on itself 10 times in one square of 12 m.
fn is_shading(built: Coaster) -> Bool {
  drawn = ring_of(built.drawn)
  turns = List.filled_by(drawn.size, i => (drawn[i], turn_of(drawn, i).abs()))
  drawn.any(middle => {
    near = turns.filter(
      ((place, _)) => max((place.x - middle.x).abs(), (place.y - middle.y).abs()) <= 6.0
    )
    near.sum(((_, turn)) => turn) >= 10.0 * pi
  })
}

test "shading aside, no track turns by 60° at one point" (dots: [Dot], seed: u32, limit: Limit) {
  set_time_limit(120s)
  drawing = each(Sketch(dots), mountain_range(seed))
  if not drawing.is_big_enough() { return }
  built = coaster_of(drawing, limit, has_close_calls: true)
  expect sharpest_degrees(built) < 60.0 or is_shading(built)
}

test "no level track that's lowered turns by 60° at one point" {
  seed = u32(each(0..150))
  expect sharpest_degrees(
    coaster_of(each(stairs(seed), spiked_box(seed)), 20, has_close_calls: true)
  ) < 60.0
}

test "a corner is blunted even if mending it would tip a hill past the limit" {
  drawing = drawing_in(
    "BwPIAD0DoABgA2kAkAMoAMsC4AEKApYBSQJOAYMCCwGyAdIB0gGgAeMBbwHpAUAB5gEVAd4A7gHRAMwBxACxAbgAnQGwAI8BqgCGAaQAggGeAIQBmACNAZEAnQGKALUBgwDWAXsBBwFyAUoBZQGZAVcB7gFKAkIBPgKOATUCzAEwAvcBMgMMATsDEAFKAwgBXgL5AXQC5QGNAtIBpALEAboCvgHMAr8B3ALAAeoCwgH4AscCBQLOAhEC2QIbAukCJAL_AiwDHwIxA0oCMwN9AjQDswIzA-YCMwQSAjIEMwIzBEMCNQRCAjsEMwJFBBoCUQP6AlwD1AJmA60CbAOIAmwDZgJlA0UCVAMgAjkC-AIZAtEB9QKsAdACigGuAm0BkgJYAX4"
  )
  expect sharpest_degrees(coaster_of(drawing, 7)) < 60.0
}

test "a corner is blunted even if it's as high as the car can climb" {
  set_time_limit(120s)
  teeth = drawing_in(
    "DwA8AQ8AVAFSAGwBDwCEAU4AnAEPALUBTgDNAQ8A5QFgAP0BDwEVAU4BLQEPAUUBVQFdAQ8BdgFtAY4BDwGmAWABvgEPAdYBVgHuAQ8CBgFyAh4BDwI3AVQCTwAyADwAMg"
  )
  expect sharpest_degrees(coaster_of(teeth, 15)) < 60.0
}

// Each pair of rails whose steps cross, of those that are at most this many rails apart.
fn crossings(ring: [Vector], within: Int) -> List<(Int, Int)> {
  var found = List<(Int, Int)>()
  for from in 0..ring.size {
    (a, b) = (ring[from], ring[(from + 1) % ring.size])
    for to in from + 2..=from + min(within, ring.size / 2) {
      (c, d) = (ring[to % ring.size], ring[(to + 1) % ring.size])
      if is_left(a, b, c) != is_left(a, b, d) and is_left(c, d, a) != is_left(c, d, b) {
        found.push((from, to))
      }
    }
  }

  found
}

fn is_left(from: Vector, to: Vector, place: Vector) -> Bool {
  (to.x - from.x) * (place.y - from.y) > (to.y - from.y) * (place.x - from.x)
}

test "the level top of a low box climbs back to its line without a loop" {
  box = drawing_in(
    "igJYADIAeAAyAFkAOAA_AEkALgBjACgAggAoAJYALgC1AD8AzwBZAOAAeADmAhwA5gH-AV4COgDmBDgA5gRXAOAEcQDPBIIAtQSIAJYEiACCBIIAYwRxAEkEVwA4BDgAMgJYADI"
  )
  built = coaster_of(box, each(10..=20), has_close_calls: true)
  ring = ring_of(built.tuned.points())
  expect crossings(ring, ring.size).all(((from, _)) => ring[from].x < 70.0)
  expect sharpest_degrees(built) < 60.0
}

// A loop is new if the track turns much further in it than the line did.
fn expect_no_loop_in_smooth_track(built: Coaster) {
  (ring, drawn) = (ring_of(built.tuned.points()), ring_of(built.drawn))
  for (from, to) in crossings(ring, 40) {
    rails = List.filled_by(to - from, step => from + 1 + step)
    gained = rails.sum(at => turn_of(ring, at) - turn_of(drawn, at))
    expect gained.abs() < 2.0 or rails.any(at => is_harsh(drawn, at))
  }
}

test "a smooth stretch of a scribble gains no loop" (dots: [Dot], seed: u32, limit: Limit) {
  set_time_limit(120s)
  drawing = each(Sketch(dots), shaky_loop(seed))
  if drawing.is_big_enough() {
    expect_no_loop_in_smooth_track(coaster_of(drawing, limit, has_close_calls: true))
  }
}

test "a smooth stretch gains no loop, however far it's squashed or stretched" {
  seed = u32(each(0..150))
  expect_no_loop_in_smooth_track(
    coaster_of(each(stairs(seed), spiked_box(seed)), 20, has_close_calls: true)
  )
}

// Rounding would open such a fold into a loop.
test "lowering never folds an upright step over" {
  shape = Outline(stairs(u32(each(0..150))))
  (line, lowered) = (shape.line, Track(shape.line, 20_000).points())
  for i in 1..line.size {
    if line[i].x != line[i - 1].x { continue }
    expect (line[i].height - line[i - 1].height) * (lowered[i].height - lowered[i - 1].height) >= 0
  }
}

// test/quick.mjs times these on the built page.
test "the car gets round shading" {
  set_time_limit(120s)
  (count, width, rise) = each((100, 6.0, 0.4), (250, 5.0, 0.2), (30, 6.0, 0.5))
  zigzag = sketch_of(List.filled_by(count, i => (60.0 + F64(i % 2) * width, 8.0 + F64(i) * rise)))
  built = coaster_of(zigzag, 10, has_close_calls: true)
  expect is_shading(built)
  expect_newton_to_finish(built.tuned)
}
