// Where each point may go while its bend is rounded.
import ./leeway { leeway }
import ./meters { meters }
import ./vector { Vector }

// The box that a point has to stay in, in meters.
pub data Room { left: F64, right: F64, floor: F64, roof: F64 }

pub fn room_around(drawn: Vector) -> Room {
  reach = meters(leeway)
  Room {
    left: drawn.x - reach,
    right: drawn.x + reach,
    floor: drawn.y - reach,
    roof: drawn.y + reach,
  }
}

pub fn no_room(place: Vector) -> Room {
  Room { left: place.x, right: place.x, floor: place.y, roof: place.y }
}
