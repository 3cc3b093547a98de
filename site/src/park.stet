// The picture of the park, which is also the paper to draw on.
import icons { Icon }
import ./car { Bubble, Car }
import ./list_state
import ./markers { Glow, Markers }
import ./notes { Note }
import ./pen
import ./ride
import ./scenery { Scenery }
import ./shapes { on_screen }
import ./sketch { Sketch }
import ./structure { Rails, Station, Trestle }
import ./unveiling
import ./workshop

pub view Park() {
  <div class="park" class.drawing={pen.is_down}>
    <svg
      viewBox="0 0 {shapes.width} {shapes.height}"
      role="img"
      aria-label="The park"
      on.pointerdown={pen.press(event)}
      on.pointermove={pen.move(event)}
      on.pointerup={pen.lift(event)}
      on.pointercancel={pen.lose(event)}
    >
      <g id="world">
        <Scenery/>
        <Attraction/>
      </g>
      if not pen.is_down { <Bubble/> }
      if pen.stroke is some(stroke) { <Ink drawing={stroke.drawing}/> }
    </svg>
    if ride.is_hurried {
      <p class="hurry"><Icon name={icons.fast_forward}/>"Fast-forward"</p>
    }
    <p class="hint">
      <Icon name={icons.pencil}/>
      if pen.is_down {
        "Come back to the ring, or just let go"
      } else {
        "Draw anywhere to make your own"
      }
    </p>
  </div>
}

view Attraction() {
  live lit = if list_state.pointed is some(:row(i)) { ride.passing + [i] } else { ride.passing }
  live glowing: Note? = match list_state.pointed {
    some(:row(position)) => workshop.numbered.get(position)
    some(:small_bend(note)) => note
    none => none
  }

  <g class="attraction">
    <g class="supports" class.unbuilt={not unveiling.is_done}>
      <Trestle tuned={workshop.built.tuned}/>
    </g>
    <Station tuned={workshop.built.tuned}/>
    <path class="original" d={shapes.sketch_path(workshop.drawing)}/>
    if @glowing is some(note) { <Glow tuned={workshop.built.tuned} note={note}/> }
    <GrowingTrack/>
    <Markers
      built={workshop.built}
      notes={workshop.numbered}
      shown={unveiling.notes_reached}
      lit={@lit}
    />
    <Car/>
  </g>
}

view GrowingTrack() {
  <Rails tuned={workshop.built.tuned} places={unveiling.places}/>
  if not unveiling.is_done and unveiling.places.last() is some(tip) {
    <circle class="spark" cx={on_screen(tip).x} cy={on_screen(tip).y} r="10"/>
  }
}

view Ink(drawing: Sketch) {
  first = drawing.dots.first() else return
  start = on_screen(first.in_meters())

  <circle class="start" cx={start.x} cy={start.y} r="18"/>
  <path class="ink" d={shapes.sketch_path(drawing)}/>
}
