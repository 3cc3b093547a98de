// Lays a track along a line, lowering its hills or chaining them so that the car gets to the end.
import ./energy { Point, are_efforts, chain_pull, crawl, efforts, heights, toll }
import ./hills {
  Hill, are_chains_needed, has_no_dip, is_beside_lowered_crest, is_survey, needless_chain, survey,
}
import ./lowering

// The station's push pays for a lap's friction, and would then lift the car this much more.
const spare_push = 9000

pub data Rail {
  point: Point,
  // The energy that the car has to spare as it passes.
  spare: Int,
  // Whether a chain pulls the car here from the rail before.
  is_chained: Bool = false,
}

pub type Track {
  // The line before any hill was lowered. It has a point for each rail.
  pub readonly line: List<Point>,
  pub readonly limit: Size,
  pub readonly hills: List<Hill>,
  pub readonly rails: List<Rail>,
}
  claim @rails.size == @line.size and @rails.size >= 2
  claim is_rideable(@rails)
  claim is_faithful(@rails, @line, @limit)
  claim every hill in @hills { is_corrected(hill, @rails, @line, @limit) }

  // The track ends where it began, at the station.
  claim @rails[0].point == @line[0] and @rails[@rails.size - 1].point == @line[0]

  // The station is at the lowest point, both before the hills are lowered and after.
  claim is_lap(@line)
  claim every rail in @rails { rail.point.height >= @rails[0].point.height }

  // The hills cover the whole lap, and what each needs follows from the station's push.
  claim @line[0].height + @rails[0].spare == efforts(@line)[@line.size - 1] + spare_push
  claim is_survey(@hills, efforts(@line), @line[0].height + @rails[0].spare, @limit)

  // Two hills never count as one, which would let the smaller share the other's chain.
  claim every hill in @hills { has_no_dip(heights(@line), hill.from, hill.to) }

  // Wherever there's a chain, it climbs a hill that needs more than the limit.
  claim every i, rail in @rails {
    if rail.is_chained {
      any hill in @hills { hill.from < i <= hill.crest and hill.needed > @limit }
    }
  }

  // Nothing sags by itself. A rail only comes down with a crest that had to.
  claim every i, rail in @rails {
    rail.point.height == @line[i].height or is_beside_lowered_crest(i, @hills, @limit)
  }

// A lap starts and ends at the station, and never goes below it.
pub spec fn is_lap(line: [Point]) -> Bool {
  line.size >= 2
    and line[0] == line[line.size - 1]
    and every point in line { point.height >= line[0].height }
}

// Whether a car on this other line would need every one of the track's chains too.
pub spec fn Track.has_only_chains_for(self, other: [Point]) -> Bool {
  other.size == @line.size
    and are_chains_needed(
      @hills,
      efforts(other),
      efforts(other)[other.size - 1] + spare_push,
      @limit,
    )
}

// The car never stalls, and only a chain ever gives it energy.
spec fn is_rideable(rails: [Rail]) -> Bool {
  every rail in rails { rail.spare >= crawl }
    and every i in 1..rails.size { follows(rails[i - 1], rails[i]) }
}

spec fn follows(before: Rail, rail: Rail) -> Bool {
  coasting = before.spare - toll(before.point, rail.point)
  if rail.is_chained { coasting < rail.spare <= chain_pull } else { rail.spare == coasting }
}

// However far the car coasts, it never gets as high as the energy that it set out with.
pub proof fn never_coasts_too_high(laid: Track, from: Size, to: Size) {
  require from <= to < laid.rails.size
  require every i in from + 1..=to { not laid.rails[i].is_chained }
  claim laid.rails[to].point.height < laid.rails[from].point.height + laid.rails[from].spare

  if from < to { never_coasts_too_high(laid, from + 1, to) }
}

// On a hill that isn't too high, the car is slowest at the crest, and doesn't climb above it
// afterward.
pub proof fn is_slowest_at_crest(laid: Track, hill: Hill, at: Size) {
  require laid.hills.has(hill) and hill.needed <= 0 and hill.from < at <= hill.to
  claim laid.rails[at].spare >= laid.rails[hill.crest].spare
  claim at <= hill.crest or laid.rails[at].point.height <= laid.rails[hill.crest].point.height

  is_given_nothing(laid, min(at, hill.crest), max(at, hill.crest))
}

proof fn is_given_nothing(laid: Track, from: Size, to: Size) {
  require from <= to < laid.rails.size
  require every i in from + 1..=to { not laid.rails[i].is_chained }

  spec (first, last) = (laid.rails[from], laid.rails[to])
  claim last.point.height + last.spare <= first.point.height + first.spare
  claim given(laid.rails[..=to], laid.line, efforts(laid.line))
    == given(laid.rails[..=from], laid.line, efforts(laid.line))

  if from < to { is_given_nothing(laid, from + 1, to) }
}

// No point is raised, moved sideways, lowered by more than the limit or sunk below the station.
spec fn is_faithful(rails: [Rail], line: [Point], limit: Size) -> Bool {
  rails.size <= line.size and every i, rail in rails {
    rail.point.x == line[i].x
      and 0 <= line[i].height - rail.point.height <= limit
      and rail.point.height >= line[0].height
  }
}

spec fn is_corrected(hill: Hill, rails: [Rail], line: [Point], limit: Size) -> Bool {
  hill.from < hill.crest <= hill.to < rails.size <= line.size
    // A hill has a chain, on its way up, exactly if it would have to be lowered past the limit.
    and every i in hill.from + 1..=hill.to {
      if rails[i].is_chained { hill.needed > limit and i <= hill.crest }
    }
    and (if hill.needed > limit {
      any i in hill.from + 1..=hill.crest { rails[i].is_chained }
    })
    // Any other crest comes down by exactly what it needs.
    and line[hill.crest].height - rails[hill.crest].point.height
      == (if 0 < hill.needed <= limit { hill.needed } else { 0 })
    // Either way, the car only just gets over it.
    and rails[hill.crest].spare == crawl + max(0, -hill.needed)
}

// `draft` is a first guess at how far to lower each point.
pub fn Track.new(take line: List<Point>, limit: Size, draft: List<Int>? = none) -> Track {
  proved require is_lap(line)
  claim result.line == line and result.limit == limit
  claim result.has_only_chains_for(line)

  effort = efforts(line)
  launch = effort[line.size - 1] + spare_push
  found = survey(heights(line), effort, launch, limit)
  drops = lowering.suggested_drops(line, found, limit, draft else List.filled(line.size, 0))

  var rails: List<Rail> = [Rail { point: line[0], spare: launch - effort[0] }]
  spec station = rails[0]
  for k, hill in found {
    invariant rails.size == 1 + (if k == 0 { 0 } else { found[k - 1].to }) and rails[0] == station
    invariant every j in 0..k { is_corrected(found[j], rails, line, limit) }

    // The car comes to each hill with exactly the energy that the survey counted on.
    invariant given(rails, line, effort)
      == (if k == 0 { launch } else { found[k - 1].given_after(effort, limit) })

    lay_hill(edit rails, hill, line, effort, drops, limit)
  }

  Track { line, limit, hills: found, rails }
}

pub fn Track.points(self) -> List<Point> { @rails.map(rail => rail.point) }

// How far the rail at this position was lowered.
pub fn Track.drop_at(self, i: Int) -> Int { @line[i].height - @rails[i].point.height }

pub fn Track.needless_chain_for(self, other: [Point]) -> Hill? {
  proved require other.size == @line.size
  claim if result is none { @has_only_chains_for(other) }

  effort = efforts(other)
  needless_chain(@hills, effort, effort[other.size - 1] + spare_push, @limit)
}

// All the energy that the station and the chains have given the car, by the last of these rails.
spec fn given(rails: [Rail], line: [Point], effort: [Int]) -> Int {
  last = rails.size - 1
  rails[last].spare + rails[last].point.height + effort[last] - line[last].height
}

fn lay_hill(
  edit rails: List<Rail>,
  hill: Hill,
  line: [Point],
  effort: [Int],
  drops: [Int],
  limit: Size,
) {
  proved require is_lap(line) and are_efforts(effort, line) and hill.has_true_crest(effort)
  proved require rails.size == hill.from + 1 and drops.size == line.size
  proved require is_rideable(rails) and is_faithful(rails, line, limit)
  proved require given(rails, line, effort) == hill.given_before(effort)
  proved require every i in 0..line.size {
    effort[i] - line[i].height + line[0].height + crawl <= hill.given_before(effort)
  }

  claim rails.size == hill.to + 1 and every i in 0..=hill.from { rails[i] == old rails[i] }
  claim is_rideable(rails) and is_faithful(rails, line, limit)
  claim is_corrected(hill, rails, line, limit)
  claim given(rails, line, effort) == hill.given_after(effort, limit)
  claim every i in hill.from + 1..=hill.to {
    rails[i].point.height == line[i].height or drops[i] > 0 or 0 < hill.needed <= limit
  }

  has_chain = hill.fix(limit) == :chain

  // This is the greatest effort that the car can crawl over on this hill.
  ceiling = effort[hill.crest] - (if has_chain { 0 } else { hill.needed })
  for i in hill.from + 1..=hill.to {
    invariant rails.size == i and is_faithful(rails, line, limit)
    invariant given(rails, line, effort) <= ceiling + crawl
    invariant (has_chain and i <= hill.crest) or given(rails, line, effort) == ceiling + crawl
    invariant has_chain or every j in hill.from + 1..i { not rails[j].is_chained }
    invariant given(rails, line, effort) == hill.given_before(effort)
      or any j in hill.from + 1..i { rails[j].is_chained }
    invariant if i > hill.crest { is_corrected(Hill { ..hill, to: i - 1 }, rails, line, limit) }

    least = max(0, effort[i] - ceiling)
    most = if i == hill.crest { 0 } else { min(limit, line[i].height - line[0].height) }
    drop = max(least, min(drops[i], most))
    point = Point { ..line[i], height: line[i].height - drop }

    // The chain eases off near the top, so that it gives no more than the crest takes.
    pull = min(chain_pull, ceiling + crawl - (effort[i] - drop))
    coasting = rails[i - 1].spare - toll(rails[i - 1].point, point)
    rails.push(Rail { point, spare: max(coasting, pull), is_chained: pull > coasting })
  }
}
