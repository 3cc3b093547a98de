// The car and its passengers. It's jointed between its seats, so that it can follow a tight bend.
import ./course { Pose }
import ./mood { Mood }
import ./ride
import ./shapes { on_screen, pair }
import ./vector { Vector }

// `ahead` is how many meters in front of the car's middle the seat is.
table Passenger | ahead: F64 | skin: Literal | hair: Literal | shirt: Literal {
  back          | -3.75      | "#f6c9a0"     | "#c8501e"     | "#7b4bc4"
  third         | -1.25      | "#8a5636"     | "#221a1a"     | "#ffc22e"
  second        | 1.25       | "#fbd9bd"     | "#e0b030"     | "#e8558f"
  front         | 3.75       | "#c98d5e"     | "#3a2418"     | "#ff8a2a"
}

pub view Car() {
  for passenger in Passenger.all {
    pose = ride.route.pose_at(ride.distance + passenger.ahead)
    <Seat passenger={passenger} pose={pose} feeling={ride.feeling}/>
  }
}

view Seat(passenger: Passenger, pose: Pose, feeling: Mood) {
  degrees = -pose.heading.to_degrees()

  <g
    class="seat {passenger.name}"
    transform="translate({pair(on_screen(pose.place))}) rotate({degrees.to_fixed(1)}) scale(1 {pose.side.to_fixed(2)})"
  >
    <rect x="-6" y="-27" width="11" height="12" rx="4" fill={passenger.shirt}/>
    <path
      class="arms"
      stroke={passenger.skin}
      d={
        if feeling.has_arms_up {
          "M-5,-24 l-5,-8 l-1,-12 M4,-24 l6,-8 l1,-12"
        } else {
          "M1,-23 l8,3"
        }
      }
    />
    <Head passenger={passenger} feeling={feeling}/>
    <path class="tub" d="M-12,-23 h4 l2,5 h18 v7 q0,5 -5,5 h-14 q-5,0 -5,-5Z"/>
    <path class="stripe" d="M-8,-12.5 h16"/>
    for x in [-6, 6] { <circle class="wheel" cx={x} cy="-5.5" r="3"/> }
  </g>
}

view Head(passenger: Passenger, feeling: Mood) {
  <g transform="translate(0 -33)">
    <circle r="7.5" fill={passenger.skin}/>
    <path d="M-7.5,3 A8.2,8.2 0 0 1 7,-4.5 Q0,-3 -3,-4 Q-3.5,1 -7.5,3Z" fill={passenger.hair}/>
    for x in [0, 4] { <circle class="dot" cx={x} cy="-0.8" r="1"/> }
    match feeling {
      :worried => <path class="mouth" d="M0,4.5 q2,-2.2 4,0"/>
      :calm | :relieved => <path class="mouth" d="M-0.5,2.8 q2.5,2.8 5,0"/>
      :thrilled | :home => <ellipse class="dot" cx="2.2" cy="3.6" rx="2" ry="2.3"/>
    }
  </g>
}

// What the passengers are shouting. It goes above the car, or below if the sky runs out.
pub view Bubble() {
  words = ride.feeling.shout

  if words.is_empty() { return }

  spot = on_screen(ride.route.pose_at(ride.distance).place)
  way = if spot.y < 92.0 { -1.0 } else { 1.0 }
  center = Vector { x: spot.x.clamp(64.0, shapes.width - 64.0), y: spot.y - 72.0 * way }

  <g class="bubble" transform="translate({pair(center)})">
    <path
      transform="scale(1 {way})"
      d="M-44,-16 h88 a16,16 0 0 1 0,32 h-37 l-7,9 l-7,-9 h-37 a16,16 0 0 1 0,-32Z"
    />
    <text>{words}</text>
  </g>
}
