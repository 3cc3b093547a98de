// Suggests how far to lower each point, so that a lowered hill keeps its shape.
//
// This is only about looks. The track takes a suggestion as far as the rules allow, and no further.
import ./bends
import ./energy { Point, efforts }
import ./hills { Hill, is_beside_lowered_crest }
import ./meters { ring_of }

// A bend of this radius or less, in meters, moves down in one piece.
const rigid_radius = 3.5

// A slope may use this share of its give before the valley at its foot has to move too.
const easy_share = 0.5

// A slope is squashed by at most this share of its give. More would fold a steep step over, and
// rounding would open the fold into a loop.
const most_squash = 0.85

// It's stretched by at most this many times its give. More would make a cliff of a level run.
const most_stretch = 3.0

// Beyond those, straight and level track would far rather tilt than have a bend change its height.
const tilting = 100.0

// A slope keeps at least this share of the energy that it gave the car, counting from its crest.
const kept_share = 0.3

// Starts from the drops in `draft`, and spreads out whatever more or less each crest needs.
pub fn suggested_drops(line: [Point], hills: [Hill], limit: Size, draft: [Int]) -> List<Int> {
  claim result.size == line.size
  claim every i, drop in result { drop == 0 or is_beside_lowered_crest(i, hills, limit) }

  drafted = List.filled_by(line.size, i => Point { ..line[i], height: line[i].height - draft[i] })
  (give, ease) = (gives(drafted), eases(drafted))
  least = lively_drops(drafted, hills, limit, draft)
  var drops = List.filled(line.size, 0.0)
  for hill in hills {
    drop = if hill.fix(limit) == :lower { hill.needed } else { 0 }
    drops[hill.crest] = F64(drop - draft[hill.crest])
  }

  for k in 1..hills.size {
    valley = hills[k].from

    // A hill may end at its crest, whose drop is settled.
    if valley == hills[k - 1].crest { continue }
    room = F64(max(0, drafted[valley].height - line[0].height))
    wanted = valley_drop(drops, give, hills[k - 1].crest, valley, hills[k].crest)
    drops[valley] = min(max(wanted, least[valley]), room)
  }

  for hill in hills {
    blend(edit drops, drafted, give, ease, hill.from, hill.crest)
    blend(edit drops, drafted, give, ease, hill.crest, hill.to)
  }

  may_drop = beside_lowered_crests(line.size, hills, limit)
  List.filled_by(line.size, i => if may_drop[i] {
    draft[i] + max(drops[i], least[i]).round().to_int_clamped()
  } else {
    0
  })
}

// Marks the points from each lowered crest to the crests on either side. The draft may have lowered
// others, for a hill that no longer needs it, and the list would have nothing to say about those.
fn beside_lowered_crests(count: Size, hills: [Hill], limit: Size) -> List<Bool> {
  claim result.size == count
  claim every i in 0..count {
    if result[i] { is_beside_lowered_crest(i, hills, limit) }
  }

  var is_beside = List.filled(count, false)
  for k, hill in hills {
    if hill.fix(limit) != :lower { continue }
    from = hills.get(k - 1)?.crest else hill.from
    to = hills.get(k + 1)?.crest else hill.to
    is_beside[from..to].fill(true)
  }

  is_beside
}

// The least further drops that let the car gather speed away from a lowered crest. A gentle slope
// that's squashed only just pays for its friction, and the car would crawl the whole length of it.
fn lively_drops(drafted: [Point], hills: [Hill], limit: Size, draft: [Int]) -> List<F64> {
  effort = efforts(drafted)
  var least = List.filled(drafted.size, -F64.infinity())
  for hill in hills {
    if hill.fix(limit) != :lower or draft[hill.crest] != 0 { continue }
    for i in hill.from..=hill.to {
      gain = F64(max(0, effort[hill.crest] - effort[i]))
      least[i] = max(least[i], F64(hill.needed) - gain * (1.0 - kept_share))
    }
  }

  least
}

// How much height each step of the line could lose or gain. Steep, straight track has the most to
// give. A tight bend has next to none, since squashing would make it harsh.
pub fn gives(line: [Point]) -> List<F64> {
  ease = eases(line)
  List.filled_by(ease.size, i => F64((line[i + 1].height - line[i].height).abs()) * ease[i])
}

// How straight the line is around each step, from next to 0 in a tight bend up to 1.
fn eases(line: [Point]) -> List<F64> {
  ring = ring_of(line)
  ease = List.filled_by(ring.size, i => max(0.05, 1.0 - rigid_radius / bends.radius_at(ring, i)))
  List.filled_by(ring.size, i => {
    List.filled_by(6, step => ease[(i + step - 2).floor_mod(ring.size)]).sum() / 6.0
  })
}

// A valley goes down with the crests beside it, rather than let either slope be squashed flat.
// That may stretch the other slope, which does far less harm.
fn valley_drop(drops: [F64], give: [F64], before: Size, valley: Size, after: Size) -> F64 {
  down = give[before..valley].sum() * easy_share
  up = give[valley..after].sum() * easy_share
  max(0.0, max(drops[before] - down, drops[after] - up))
}

// Fills in the drops along a slope, sharing out the change by how much each step can give, and
// whatever is too much for that by its reserve.
fn blend(edit drops: [F64], line: [Point], give: [F64], ease: [F64], from: Size, to: Size) {
  reserve = reserves(line[from..=to], give[from..to], ease[from..to])
  (all_give, all_reserve) = (give[from..to].sum(), reserve.sum())
  change = drops[to] - drops[from]
  is_squashed = (change > 0.0) == (line[to].height > line[from].height)
  most = all_give * (if is_squashed { most_squash } else { most_stretch })
  given = change.clamp(-most, most)
  for i in from + 1..to {
    drops[i] = drops[i - 1]
    if all_give > 0.0 { drops[i] += given * give[i - 1] / all_give }
    if all_reserve > 0.0 {
      drops[i] += (change - given) * reserve[i - 1 - from] / all_reserve
    }
  }
}

// What each step can still lose or gain once its give is used up. That's the rest of its height,
// and a tilt if it's straight and goes across. The tilt eases in and out, so it leaves no corner.
fn reserves(slope: [Point], give: [F64], ease: [F64]) -> List<F64> {
  List.filled_by(give.size, i => {
    rise = F64((slope[i + 1].height - slope[i].height).abs())
    run = F64((slope[i + 1].x - slope[i].x).abs())
    along = (F64(i) + 0.5) / F64(give.size)
    level = run / max(1.0, run.hypot(rise))
    tilt = tilting * run * level * ease[i] * ease[i] * along * (1.0 - along)
    rise - most_squash * give[i] + tilt
  })
}
