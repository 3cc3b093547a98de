import ./track { Track }

// Straight up to 8 m and down again, a meter at a time. The station's push would reach 9 m.
fn tower() -> Timetable {
  line = List.filled_by(17, i => Point { x: 0, height: min(i, 16 - i) * 1000 })
  Timetable(Tuned(Track(line, 0)))
}

test "clear of the station, a car that's thrown straight up moves as a ball would" {
  // It slows from 9.905 m/s at 4 m to 4.429 m/s at 8 m, which takes 0.558 s.
  times = tower().times
  expect (times[8] - times[4]) / 1000 == 558

  // A quarter of a second after 4 m, it's at 4 + 9.905 / 4 - 9.81 / 32 = 6.17 m.
  motion = tower().motion_at(times[4] + 250_000)
  expect motion.rail == 6 and motion.share.is_near(0.17, 0.005)
  expect motion.meters_a_second.is_near(9.905 - 9.81 / 4.0, 0.005)
}

test "the car leaves and arrives at a crawl, and then stands still" {
  end = tower().duration()
  expect tower().motion_at(each(0, end - 1)).meters_a_second.is_near(1.084, 0.001)
  expect tower().motion_at(each(end, end * 9)) == Motion { rail: 16 }
}
