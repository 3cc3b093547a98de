// The lap laid out flat, with how high the car could climb at each point. Dragging on it moves the
// car.
import ./meters { meters }
import ./ride
import ./shapes { polyline }
import ./vector { Vector }
import ./workshop

// The chart's unit is a meter, and this is the height of its top edge.
const ceiling = 70.0

pub view Chart() {
  live laid = workshop.built.track
  live rails = profile(@laid.rails.map(rail => rail.point.height))
  live reach = profile(@laid.rails.map(rail => rail.point.height + rail.spare))
  live drawn = profile(workshop.built.drawn.map(point => point.height))
  live length = ride.route.length()

  // A very long track gets a push that would take the car above the park.
  live top = min(0.0, @reach[0].y - 2.0)

  <figure>
    <figcaption class="muted">
      <span class="key reach-key">"How high the car could climb"</span>
      <span class="key track-key">"Track"</span>
      <span class="key drawn-key">"Your line"</span>
    </figcaption>
    <div class="plot">
      <svg
        viewBox="0 {@top} {@length} {ceiling - @top}"
        preserveAspectRatio="none"
        aria-hidden="true"
      >
        <path class="spare" d={polyline(@reach + @rails.reversed())}/>
        <path class="drawn-profile" d={polyline(@drawn)}/>
        <path class="track-profile" d={polyline(@rails)}/>
        <path class="reach-profile" d={polyline(@reach)}/>
        <line class="cursor" x1={ride.distance} x2={ride.distance} y1={@top} y2={ceiling}/>
      </svg>
      <input
        type="range"
        aria-label="Meters along the track"
        min="0"
        max={@length.ceil().to_int_clamped()}
        value={ride.distance.round().to_int_clamped()}
        on.input={ride.stop_at(F64(value))}
      />
    </div>
  </figure>
}

fn profile(heights: [Int]) -> List<Vector> {
  List.filled_by(heights.size, i => Vector {
    x: ride.route.distances[i],
    y: ceiling - meters(heights[i]),
  })
}
