import ./drawings { sketch_of }

test "a pen outside the park follows its edge" {
  expect Dot.nearest(-50.0, 9000.0) == Dot { x: left, height: top }
  expect Dot.nearest(100.4, 99.6) == Dot { x: 100, height: 100 }
}

test "a trembling pen leaves one dot" {
  dots = [Dot { x: 100, height: 100 }, Dot { x: 103, height: 98 }, Dot { x: 100, height: 100 }]
  expect Sketch(dots).dots == [dots[0]]
}

test "a tap or a slip is too small, and a line of 12 m isn't" {
  expect not Sketch().is_big_enough()
  expect not sketch_of([(10, 10), (21, 21)]).is_big_enough()
  expect sketch_of([(10, 10), (22, 10)]).is_big_enough()
  expect sketch_of([(10, 22), (10, 10)]).is_big_enough()
}

test "the pen runs out after 2 km" {
  zigzag = sketch_of(List.filled_by(30, i => (F64(10 + i % 2 * 100), 10.0)))
  expect zigzag.is_full() and zigzag.dots.size == 21
}
