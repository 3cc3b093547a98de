// The lap laid out flat, with how high the car could climb at each point. Dragging on it moves the
// car.
import ./meters { meters }
import ./ride
import ./shapes { polyline }
import ./vector { Vector }
import ./workshop

// The chart's unit is a meter, and this is the height of its top edge.
const ceiling = 70.0

pub view Chart() {
  <figure>
    <figcaption class="muted">
      <span class="key reach-key">"How high the car could climb"</span>
      <span class="key track-key">"Track"</span>
      <span class="key drawn-key">"Your line"</span>
    </figcaption>
    <div class="plot">
      <Profiles/>
      <Cursor/>
    </div>
  </figure>
}

view Profiles() {
  tuned = workshop.built.tuned
  rails = profile(tuned.rails.map(rail => rail.point.height))
  reach = profile(tuned.rails.map(rail => rail.point.height + rail.spare))
  drawn = profile(workshop.built.drawn.map(point => point.height))

  // A very long track gets a push that would take the car above the park.
  top = min(0.0, reach[0].y - 2.0)

  <svg
    viewBox="0 {top} {ride.route.length()} {ceiling - top}"
    preserveAspectRatio="none"
    aria-hidden="true"
  >
    <path class="spare" d={polyline(reach + rails.reversed())}/>
    <path class="drawn-profile" d={polyline(drawn)}/>
    <path class="track-profile" d={polyline(rails)}/>
    <path class="reach-profile" d={polyline(reach)}/>
  </svg>
}

// This is a view of its own, so that the profiles aren't drawn again on every frame.
view Cursor() {
  <div class="cursor" style.left="{100.0 * ride.distance / ride.route.length()}%"></div>
  <input
    type="range"
    aria-label="Meters along the track"
    min="0"
    max={ride.route.length().ceil().to_int_clamped()}
    value={ride.distance.round().to_int_clamped()}
    on.input={ride.stop_at(F64(value))}
  />
}

fn profile(heights: [Int]) -> List<Vector> {
  List.filled_by(heights.size, i => Vector {
    x: ride.route.distances[i],
    y: ceiling - meters(heights[i]),
  })
}
