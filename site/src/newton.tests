// Checks the physics against a car that knows only Newton's laws.
import ./coaster { coaster_of }
import ./drawings { mountain_range, sketch_of }
import ./link { Limit }
import ./measures { is_shading }
import ./meters { place_of }
import ./sketch { Dot, Sketch }
import ./tuning { Tuned }

// Rolls a car along the track by Newton's laws, in floats, without any of the rules' own code.
// Returns its speed at each rail in meters a second, or none if it stalls.
fn rolled_speeds(tuned: Tuned) -> List<F64>? {
  var squared = 2.0 * 9.81 * F64(tuned.rails[0].spare) / 1000.0
  var speeds: List<F64> = [squared.sqrt()]
  for i in 1..tuned.rails.size {
    step = place_of(tuned.rails[i].point) - place_of(tuned.rails[i - 1].point)
    acceleration = -9.81 * (step.angle().sin() + step.angle().cos().abs() / 16.0)
    squared += 2.0 * acceleration * step.length()
    if tuned.rails[i].is_chained { squared = 2.0 * 9.81 * F64(tuned.rails[i].spare) / 1000.0 }
    for crest in tuned.crests {
      if crest.verdict is :braked(brake) and brake.to == i {
        squared -= 2.0 * 9.81 * F64(brake.excess) / 1000.0
      }
    }

    if squared <= 0.0 { return none }
    speeds.push(squared.sqrt())
  }

  speeds
}

fn expect_newton_to_finish(tuned: Tuned) {
  speeds = rolled_speeds(tuned) else panic("the car stalled")

  // The rules round friction to whole millimeters, and so can be out by one at each turn back.
  xs = tuned.rails.map(rail => rail.point.x)
  turns = List.filled_by(xs.size - 2, i => (xs[i] < xs[i + 1]) != (xs[i + 1] < xs[i + 2]))
  rounding = F64(2 + turns.count(is_turn => is_turn)) / 1000.0
  for crest in tuned.crests {
    spare = speeds[crest.at].powi(2) / (2.0 * 9.81)
    if crest.is_corrected() { expect spare.is_near(0.06, rounding) }
  }
}

test "a car that obeys Newton finishes any scribble" (dots: [Dot], limit: Limit) {
  if not Sketch(dots).is_big_enough() { return }
  built = coaster_of(Sketch(dots), limit, has_close_calls: true)
  expect_newton_to_finish(Tuned(built.laid))
  expect_newton_to_finish(built.tuned)
}

test "a car that obeys Newton crawls over raised and braked hills" (seed: u32, limit: Limit) {
  expect_newton_to_finish(coaster_of(mountain_range(seed), limit, has_close_calls: true).tuned)
}

// test/quick.mjs times these on the built page.
test "the car gets round shading" {
  set_time_limit(120s)
  (count, width, rise) = each((100, 6.0, 0.4), (250, 5.0, 0.2), (30, 6.0, 0.5))
  zigzag = sketch_of(List.filled_by(count, i => (60.0 + F64(i % 2) * width, 8.0 + F64(i) * rise)))
  built = coaster_of(zigzag, 10, has_close_calls: true)
  expect is_shading(built)
  expect_newton_to_finish(built.tuned)
}
