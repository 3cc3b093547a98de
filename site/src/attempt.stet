// A track whose bends are being mended. It can only be changed by laying it again, which keeps the
// rules whatever shape is asked for.
import ./budget
import ./energy { Point, efforts }
import ./hills { Hill }
import ./leeway { is_near, kept_near, leeway }
import ./meters { lap_of, point_of, ring_of }
import ./outline { Outline }
import ./reach { moves_only, near_harsh_bends }
import ./track { Track, is_lap }
import ./vector { Vector }

pub type Attempt {
  pub readonly shape: Outline,
  pub readonly limit: Size,
  pub readonly is_loose: List<Bool>,
  pub readonly laid: Track,
}
  claim @laid.limit == @limit and @is_loose == loose_rails(@shape, @limit)
  claim is_near(@laid.line, @shape.drawn) and moves_only(@is_loose, @laid.line, @shape.drawn)

  // Mending never moves the station up or down, and never causes a chain.
  claim @laid.line[0].height == @shape.line[0].height
  claim @laid.has_only_chains_for(@shape.line)

// It begins as the outline with its high hills corrected.
pub fn Attempt.new(shape: Outline, limit: Size) -> Attempt {
  Attempt { shape, limit, is_loose: loose_rails(shape, limit), laid: Track(shape.line, limit) }
}

// Marks the rails that rounding may move, which are those near a bend that was drawn harsh, or
// that's harsh once the outline's hills are lowered.
pub fn loose_rails(shape: Outline, limit: Size) -> List<Bool> {
  claim moves_only(result, shape.line, shape.drawn)

  is_near_pinch = lap_of(near_harsh_bends(ring_of(Track(shape.line, limit).points())))
  List.filled_by(shape.line.size, i => shape.is_near_harsh[i] or is_near_pinch[i])
}

pub fn Attempt.ring(self) -> List<Vector> { ring_of(@laid.points()) }

// Lays the track again, as near to the eased ring as the rules allow. It returns whether any rail
// moved.
pub fn Attempt.lay_along(edit self, eased: [Vector], edit work: Int) -> Bool {
  proved require eased.size == @laid.line.size - 1

  lap = lap_of(eased.map(point_of))
  station = @laid.line[0].height
  var line = List.filled_by(lap.size, i => {
    // A lowered point that goes back up is just lowered less. Any other move counts as rounding.
    unlowered = @laid.line[i].height.clamp(lap[i].height, lap[i].height + @laid.drop_at(i))
    height = if i == 0 or i == lap.size - 1 { station } else { max(unlowered, station) }
    kept_near(Point { ..lap[i], height }, @shape.drawn[i])
  })

  // Rounding changes the friction, which can tip a hill past the limit. The drawing didn't need
  // that chain, so rounding has to make up the difference. If it can't reach the hill's top, the
  // track stays as it was.
  for _ in 0..=@laid.hills.size {
    invariant is_lap(line) and is_near(line, @shape.drawn) and line[0].height == station

    for i, point in line {
      if not @is_loose[i] and point != @shape.drawn[i] { return false }
    }

    work -= budget.per_laying(line.size)
    draft = List.filled_by(lap.size, i => line[i].height - lap[i].height)
    next = Track(line, @limit, draft: draft)
    tipped = next.needless_chain_for(@shape.line) else {
      has_moved = next.points() != @laid.points()
      @laid = next
      return has_moved
    }

    if work <= 0 { break }
    line = shaved(next, tipped, @shape.drawn)
  }

  false
}

// The track's line, with enough taken off the top of this hill to bring it within the limit.
fn shaved(laid: Track, hill: Hill, drawn: [Point]) -> List<Point> {
  proved require is_near(laid.line, drawn)
  claim is_lap(result) and is_near(result, drawn) and result[0] == laid.line[0]

  effort = efforts(laid.line)
  ceiling = effort[hill.crest] - (hill.needed - laid.limit)
  List.filled_by(laid.line.size, i => {
    point = laid.line[i]
    if not (hill.from < i <= hill.to) or effort[i] <= ceiling { return point }
    floor = max(laid.line[0].height, drawn[i].height - leeway)
    Point { ..point, height: max(point.height - (effort[i] - ceiling), floor) }
  })
}
