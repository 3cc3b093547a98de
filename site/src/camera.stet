// A close view of the park, which follows the car.
import ./ride
import ./shapes { on_screen }
import ./vector { Vector }

const width = 240.0
const height = 130.0

pub view Camera() {
  // It aims at the passengers, who are a couple of meters off the rail.
  pose = ride.route.pose_at(ride.distance)
  up = Vector { x: pose.heading.cos(), y: pose.heading.sin() }.turned_left() * pose.side
  aim = on_screen(pose.place + up * 2.0)
  left = (aim.x - width / 2.0).clamp(0.0, shapes.width - width)
  top = (aim.y - height / 2.0).clamp(0.0, shapes.height - height)

  <figure>
    <svg viewBox="{left} {top} {width} {height}" role="img" aria-label="The passengers, close up">
      <use href="#world"/>
    </svg>
    <figcaption>"Ride camera"</figcaption>
  </figure>
}
