// A line that goes out through these heights, in meters, and comes back level. Its points are 16 m
// apart, so each step out loses 1 m to friction. A long one starts over at the park's edge.
fn line_over(heights: [u8]) -> List<Point> {
  station = Point { x: 0, height: 0 }
  var line: List<Point> = [station]
  for i, height in heights {
    line.push(Point { x: (i + 1) % 60 * 16_000, height: Int(height) * 1000 })
  }

  line.push(station)
  line
}

// A lap of [h, 0] loses 4 m, so the push is 13 m, and 12 m are left at the crest.
test "a hill that the car can get over is left alone" {
  laid = Track(line_over([11, 0]), 5000)
  expect laid.rails.map(rail => rail.point) == laid.line
  expect laid.rails.map(rail => rail.spare) == [13_000, 1000, 11_000, 9000]
}

test "a hill that's a little too high is lowered until the car crawls over it" {
  laid = Track(line_over([15, 0]), 3060)
  expect laid.rails[1] == Rail { point: Point { x: 16_000, height: 11_940 }, spare: 60 }
}

test "a hill that's a millimeter past the limit keeps its height, and gets a chain" {
  laid = Track(line_over([15, 0]), 3059)
  expect laid.rails.map(rail => rail.point) == laid.line
  expect laid.rails.map(rail => rail.is_chained) == [false, true, false, false]
  expect laid.rails[1].spare == 60
}

test "a chain starts where the car slows down, and lets go before the crest" {
  laid = Track(line_over([5, 10, 20, 30, 39, 40, 0]), 0)
  chained = laid.rails.filter(rail => rail.is_chained)
  expect chained.map(rail => rail.point.height) == [20_000, 30_000, 39_000]
}

test "a shallow valley goes down with the hills beside it" {
  laid = Track(line_over([24, 20, 22, 0]), 20_000)
  [_, first, valley, second, ..] = laid.rails.map(rail => rail.point.height) else panic("too short")
  expect first == 15_940 and second == 13_940
  expect valley < second
}

test "every line gets a track, which never dips below its station" (heights: [u8], limit: u16) {
  laid = Track(line_over(heights).map(point => Point { ..point, height: point.height + 7 }), limit)
  expect laid.rails.all(rail => rail.spare >= crawl and rail.point.height >= 7)
}
