// The coaster itself: its trestle, rails, chains, brakes and station.
import ./meters { place_of }
import ./shapes { ground, on_screen }
import ./tuning { Tuned }
import ./vector { Vector }

pub view Trestle(tuned: Tuned) {
  <path class="trestle" d={shapes.trestle_path(tuned)}/>
}

// Draws the track with its rails at these places.
pub view Rails(tuned: Tuned, places: List<Vector>) {
  live spots = places.map(on_screen)
  live course = shapes.polyline(@spots)
  live chain = shapes.chain_path(tuned, @spots)
  live brake = shapes.brake_path(tuned, @spots)

  <path class="ties" d={@course}/>
  <path class="brake-bed" d={@brake}/>
  <path class="brake" d={@brake}/>
  <path class="rail" d={@course}/>
  <path class="shine" d={@course}/>
  <path class="chain-bed" d={@chain}/>
  <path class="chain" d={@chain}/>
}

pub view Station(tuned: Tuned) {
  live spot = on_screen(place_of(tuned.rails[0].point))

  <g class="station" transform="translate({shapes.pair(@spot)})">
    <path class="posts" d="M-52,-50 V{ground - @spot.y} M52,-50 V{ground - @spot.y} M0,-70 v-20"/>
    <path class="flag" d="M1,-91 l18,6 l-18,6Z"/>
    <rect class="platform" x="-66" y="6" width="132" height="10" rx="3"/>
    for stripe in 0..7 {
      left = stripe * 20 - 70
      <path
        class="awning"
        class.pale={stripe % 2 == 1}
        d="M{left / 2},-72 L{left},-52 a10,7 0 0 0 20,0 L{left / 2 + 10},-72Z"
      />
    }
  </g>
}
