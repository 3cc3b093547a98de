import ./drawings { sketch_of }
import ./sketch

fn steps(ring: [Vector]) -> List<F64> {
  List.filled_by(ring.size, i => ring[i].distance(ring[(i + 1) % ring.size]))
}

test "a closed line keeps its shape, with a point for each meter" {
  circuit = Circuit(sketch_of([(20, 10), (40, 10), (40, 30), (10, 30), (10, 10), (20, 10)]))
  expect circuit.ring.size == 100 and circuit.drawn_count == 100 and circuit.gap == 0.0
  expect circuit.ring[30].distance(Vector { x: 40.0, y: 20.0 }) < 0.001
}

test "a gap is bridged" {
  circuit = Circuit(sketch_of([(30, 10), (40, 10), (40, 30), (10, 30), (10, 10), (20, 10)]))
  expect circuit.ring.size == 100 and circuit.drawn_count == 91 and circuit.gap == 10.0
  expect circuit.ring[95].distance(Vector { x: 25.0, y: 10.0 }) < 0.001
}

test "a pen that runs past its start doesn't leave a kink" {
  circuit = Circuit(sketch_of([(20, 10), (40, 10), (40, 30), (10, 30), (10, 10), (28, 10)]))
  expect circuit.ring.size == 100
  expect steps(circuit.ring).all(step => 0.7 < step < 1.1)
}

test "a bridge stays in the park" {
  circuit = Circuit(sketch_of([(5, 5), (60, 60), (115, 5)]))
  expect circuit.ring.all(point => point == inside_park(point))
}

test "steadying moves no point of a scribble by more than half a step" (dots: [sketch.Dot]) {
  if not Sketch(dots).is_big_enough() { return }
  stroke = evenly_spaced(Sketch(dots).dots.map(dot => dot.in_meters()))
  steady = steadied(stroke)
  for i in 1..stroke.size - 1 { expect steady[i].distance(stroke[i]) < 0.53 }
}
