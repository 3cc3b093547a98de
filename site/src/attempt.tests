import ./drawings { shaky_loop, spiked_box }
import ./link { Limit }
import ./measures { is_harsh }
import ./sketch { Dot, Sketch }

// The claim takes the marks on trust.
test "rounding only moves track within 15 rails of a harsh bend" (
  dots: [Dot],
  seed: u32,
  limit: Limit,
) {
  set_time_limit(120s)
  drawing = each(Sketch(dots), spiked_box(seed), shaky_loop(seed))
  if not drawing.is_big_enough() { return }
  shape = Outline(drawing)
  (drawn, lowered) = (ring_of(shape.drawn), ring_of(Track(shape.line, limit * 1000).points()))
  is_loose = loose_rails(shape, limit * 1000)
  for i in 0..drawn.size {
    nearby = List.filled_by(31, step => i - 15 + step)
    if is_loose[i] {
      expect nearby.any(at => is_harsh(drawn, at) or is_harsh(lowered, at))
    }
  }
}
