// How far rounding may take the track from where it was drawn.
import ./energy { Point }

// In millimeters. A rounded loop is 6 m across, so this lets a sharp point open out into one.
pub const leeway = 7000

// No point has moved more than 7 m sideways, or more than 7 m up or down.
pub spec fn is_near(line: [Point], drawn: [Point]) -> Bool {
  line.size == drawn.size and every i, point in line {
    (point.x - drawn[i].x).abs() <= 7000 and (point.height - drawn[i].height).abs() <= 7000
  }
}

pub fn kept_near(point: Point, drawn: Point) -> Point {
  Point {
    x: point.x.clamp(drawn.x - leeway, drawn.x + leeway),
    height: point.height.clamp(drawn.height - leeway, drawn.height + leeway),
  }
}
