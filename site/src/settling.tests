import math { pi, tau }
import random
import ./coaster { Coaster }
import ./link { Limit }
import ./notes { notes_for }
import ./sketch { Dot, Sketch, mountain_range, shaky_loop, sketch_of }

fn drawing_in(code: Str) -> Sketch { link.decode(code)?.drawing else panic("the link is refused") }

fn coaster_of(drawing: Sketch, limit: Limit, is_on: Bool = true) -> Coaster {
  Coaster(Outline(drawing), limit * 1000, has_close_calls: is_on)
}

test "a spike on a box as wide as the park leaves the far side where it was drawn" {
  box = drawing_in(
    "igJYADIAeAAyAFkAOAA_AEkALgBjACgAggAoAPAALgEPAD8BKQBZAToAeAFAAcwBQAHMAXwB4AFABDgBQARXAToEcQEpBIIBDwSIAPAEiACCBIIAYwRxAEkEVwA4BDgAMgJYADI"
  )
  built = coaster_of(box, 10)
  for i, point in built.drawn {
    if point.x > 100_000 { expect built.track.line[i] == point }
  }

  expect built.tuned.points().any(point => point.x > 115_900)
  bends = notes_for(built).filter(note => note.kind == :rounded)
  expect bends.map(note => built.drawn[note.at].x / 10_000) == [4]
}
