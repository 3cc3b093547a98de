// The controls and the instruments under the park.
import icons { Icon }
import ./chart { Chart }
import ./ride

pub view Dashboard() {
  live speed = if ride.time == 0 { 0.0 } else { ride.motion.meters_a_second * 3.6 }

  <div class="dashboard">
    <div class="controls">
      <button class="primary" on.click={ride.play_or_pause()}>
        if ride.is_moving {
          <Icon name={icons.pause}/>"Pause"
        } else if ride.has_arrived {
          <Icon name={icons.rotate_ccw}/>"Ride again"
        } else {
          <Icon name={icons.play}/>"Ride"
        }
      </button>
      <p class="speed"><strong>{@speed.to_fixed(0)}</strong>" km/h"</p>
      <p class="traveled muted">
        "{ride.distance.to_fixed(0)} of {ride.route.length().to_fixed(0)} m"
      </p>
    </div>
    <Chart/>
  </div>
}
