// A finished coaster, with what's needed to compare it with its drawing.
import ./attempt { loose_rails }
import ./energy { Point }
import ./leeway { is_near }
import ./outline { Joint, Outline }
import ./settling { settled }
import ./track { Track }
import ./tuning { Tuned }

pub type Coaster {
  // Where each rail was drawn, before anything was rounded or lowered.
  pub readonly drawn: List<Point>,
  // The track once its bends and high hills are corrected, with its low hills still as they were.
  pub readonly laid: Track,
  // The track that's drawn and ridden.
  pub readonly tuned: Tuned,
  pub readonly joint: Joint?,
} where drawn.size == laid.rails.size
  claim is_near(@laid.line, @drawn) and @drawn[0] == @drawn[@drawn.size - 1]
  claim @tuned.is_made_from(@laid)

  // Whatever a move counts as, neither track can stray from the drawing.
  claim every i, rail in @laid.rails {
    (rail.point.x - @drawn[i].x).abs() <= 7000
      and -7000 <= @drawn[i].height - rail.point.height <= 7000 + @laid.limit
  }

  claim every i, rail in @tuned.rails {
    (rail.point.x - @drawn[i].x).abs() <= 7000
      and (@drawn[i].height - rail.point.height).abs() <= 7000 + @laid.limit
  }

// The limit is the most that a hill may be lowered or raised, in millimeters.
pub fn Coaster.new(shape: Outline, limit: Size, has_close_calls: Bool = false) -> Coaster {
  claim result.laid.limit == limit and result.tuned.has_close_calls == has_close_calls
  claim result.drawn == shape.drawn and identical(result.joint, shape.joint)
  claim result.laid.rails[0].point.height == shape.line[0].height
  claim terminates

  // The switch has no say in the rounding, the chains or the lowering.
  claim identical(result.laid, settled(shape, limit).laid)

  // A chain is judged by the outline, so nothing that's done to the track later can cause one.
  claim result.laid.has_only_chains_for(shape.line)

  // Rounding only moves track that's near a bend that was drawn harsh, or that lowering pinched.
  claim every i, point in result.laid.line {
    point == shape.drawn[i] or loose_rails(shape, limit)[i]
  }

  laid = settled(shape, limit).laid
  Coaster {
    drawn: shape.drawn,
    laid,
    tuned: Tuned(laid, has_close_calls: has_close_calls),
    joint: shape.joint,
  }
}

// How far the rail at this position was raised.
pub fn Coaster.lift_at(self, i: Int) -> Int {
  @tuned.rails[i].point.height - @laid.rails[i].point.height
}
