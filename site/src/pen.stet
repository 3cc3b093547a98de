// The line that's being drawn. The coaster that's there stays until the new line is finished.
import widgets/toasts
import ./shapes
import ./sketch { Dot, Sketch }
import ./workshop

pub data Stroke { pointer: Int, drawing: Sketch }

pub var stroke: Stroke? = none

pub live is_down = @stroke is not none

// A second finger, such as the side of a child's hand, doesn't disturb the first.
pub fn press(event: PointerEvent) {
  if event.button != 0 or (@is_down and @stroke?.pointer != event.id) { return }
  @stroke = Stroke { pointer: event.id, drawing: Sketch([dot_under(event)]) }
}

pub fn move(event: PointerEvent) {
  if edit @stroke is some(stroke) and stroke.pointer == event.id {
    stroke.drawing.add(dot_under(event))
  }

  if @stroke is some(stroke) and stroke.drawing.is_full() {
    toasts.show("That's all the track we have: two whole kilometers!")
    finish()
  }
}

pub fn lift(event: PointerEvent) {
  if @stroke?.pointer == event.id { finish() }
}

pub fn lose(event: PointerEvent) {
  if @stroke?.pointer == event.id { cancel() }
}

pub fn cancel() { @stroke = none }

fn finish() {
  finished = @stroke.take() else return
  if finished.drawing.is_big_enough() {
    workshop.build(finished.drawing)
  } else {
    toasts.show("That's too small to ride. Press and drag to draw a big loop.")
  }
}

// The event is in the screen's pixels, and the picture may be shown at any size.
fn dot_under(event: PointerEvent) -> Dot {
  scale = shapes.width / event.width
  Dot.nearest(event.x * scale, shapes.ground - event.y * scale)
}
