// The line that someone draws, in decimeters.
import ./vector { Vector }

// The edges of the part of the park that can be built on.
pub const left = 40
pub const right = 1160
pub const bottom = 40
pub const top = 630

// There's 2 km of track in the store. That keeps a correction quick, and a link short enough.
pub const longest = 20_000.0

// The pen has to move this far to leave another dot.
const least_step = 8.0

// A drawing that would fit in a square of this size is a tap or a slip.
const least_size = 120

pub data Dot { x: Int, height: Int } where left <= x <= right and bottom <= height <= top

// A pen that strays outside the park follows its edge.
pub fn Dot.nearest(x: F64, height: F64) -> Dot {
  Dot {
    x: x.round().to_int_clamped(left, right),
    height: height.round().to_int_clamped(bottom, top),
  }
}

pub fn Dot.in_meters(self) -> Vector { Vector { x: F64(@x), y: F64(@height) } / 10.0 }

pub type Sketch { pub readonly dots: List<Dot> = [], length: F64 = 0.0 }

pub fn Sketch.new(dots: [Dot] = []) -> Sketch {
  var sketch = Sketch {}
  for dot in dots { sketch.add(dot) }
  sketch
}

pub fn Sketch.add(edit self, dot: Dot) {
  if @dots.last() is some(last) {
    step = F64(dot.x - last.x).hypot(F64(dot.height - last.height))
    if step < least_step or @is_full() { return }
    @length += step
  }

  @dots.push(dot)
}

pub fn Sketch.is_full(self) -> Bool { @length >= longest }

pub fn Sketch.is_big_enough(self) -> Bool {
  max(spread(@dots.map(dot => dot.x)), spread(@dots.map(dot => dot.height))) >= least_size
}

fn spread(numbers: [Int]) -> Int { (numbers.max() else 0) - (numbers.min() else 0) }
