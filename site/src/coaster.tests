// The helpers with which tests make a coaster. They're here because only this module can put one
// together from its parts.
import ./link { Limit }
import ./meters { lap_of }
import ./sketch { Sketch }

// The limit is in meters, as it is on the page.
pub fn coaster_of(drawing: Sketch, limit: Limit, has_close_calls: Bool = false) -> Coaster {
  Coaster(Outline(drawing), limit * 1000, has_close_calls: has_close_calls)
}

// A level lap whose points were moved by these many millimeters, starting at the station.
pub fn moved_by(moves: [Int]) -> Coaster {
  line = List.filled_by(moves.size, i => Point { x: i * 1000, height: 0 })
  drawn = List.filled_by(moves.size, i => Point { x: i * 1000, height: moves[i] })
  laid = Track(lap_of(line), 0)
  Coaster { drawn: lap_of(drawn), laid, tuned: Tuned(laid), joint: none }
}
