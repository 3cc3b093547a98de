// The physics of the ride.
//
// Lengths are whole millimeters, so that the rules are exact. Energy is a length too: a car with
// 1,000 mm of it to spare could coast one meter higher before it stopped.

// What the car has left at the top of a corrected hill. That's about 4 km/h.
pub const crawl = 60

// What a chain gives the car at full pull. That's about 29 km/h.
pub const chain_pull = 3300

// The car loses a millimeter of energy for this many that it rolls sideways.
const glide = 16

const gravity = 9810

// Nothing is below the ground, and the park is well under a kilometer across.
pub type Coordinate = Int where 0 <= it <= 1_000_000

pub data Point { x: Coordinate, height: Coordinate }

pub fn heights(line: [Point]) -> List<Int> { line.map(point => Int(point.height)) }

// Friction goes by the weight on the rails. A slope is longer than the ground below it, and bears
// less weight by the same factor, so only the distance across counts. That's why a hill can be
// lowered without changing what's left for the hills after it.
pub fn friction(from: Point, to: Point) -> Int {
  claim result >= 0

  // Dividing first keeps the rounding from adding up over a long run.
  (to.x / glide - from.x / glide).abs()
}

// The energy that it takes to roll from one point to the next. It's negative down a slope.
pub fn toll(from: Point, to: Point) -> Int {
  // The car pays for the whole climb, and loses a meter for every 16 across, to the millimeter.
  spec lost = result - (to.height - from.height)
  claim (16 * lost - (to.x - from.x).abs()).abs() < 16

  to.height - from.height + friction(from, to)
}

// The effort of a point is its height plus all the friction on the way there. A car gets as far as
// the first point whose effort is more than the energy that it has been given.
pub fn efforts(line: [Point]) -> List<Int> {
  claim are_efforts(result, line)
  claim if line.size > 0 { result[0] == line[0].height }

  // No part of the way loses more to friction than the whole of it.
  spec last = line.size - 1
  claim every i in 0..line.size {
    result[i] - line[i].height <= result[last] - line[last].height
  }

  var found = List<Int>(), lost = 0
  for i, point in line {
    if i > 0 { lost += friction(line[i - 1], point) }
    found.push(point.height + lost)
  }

  found
}

pub spec fn are_efforts(effort: [Int], line: [Point]) -> Bool {
  effort.size == line.size
    and every i in 1..line.size { effort[i] == effort[i - 1] + toll(line[i - 1], line[i]) }
}

// The speed, in millimeters a second, of a car that has this much energy to spare.
pub fn speed(spare: Int) -> Int {
  require spare >= 0
  claim if spare >= crawl { result >= 1000 }

  (2 * gravity * spare).isqrt()
}
