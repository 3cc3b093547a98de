// A finished coaster, with what's needed to compare it with its drawing.
import ./energy { Point }
import ./outline { Joint, Outline }
import ./settling { settled }
import ./track { Track }

pub data Coaster {
  // Where each rail was drawn, before anything was rounded or lowered.
  drawn: List<Point>,
  track: Track,
  joint: Joint?,
} where drawn.size == track.rails.size

// The limit is the most that a hill may be lowered, in millimeters.
pub fn Coaster.new(shape: Outline, limit: Size) -> Coaster {
  claim result.track.limit == limit

  Coaster { drawn: shape.drawn, track: settled(Track(shape.line, limit)), joint: shape.joint }
}
