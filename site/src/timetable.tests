test "a car that's thrown straight up takes as long as a ball would" {
  // It leaves at 13.29 m/s, and has slowed to 8.86 m/s at 5 m, which takes 0.4515 s.
  foot = Point { x: 0, height: 0 }
  table = Timetable(Track([foot, Point { x: 0, height: 5000 }, foot], 0))
  expect table.times.map(time => time / 100) == [0, 4515, 9030]
  expect table.progress_at(0) == 0.0
  expect table.progress_at(677_000).is_near(1.5, 0.01)
  expect table.progress_at(table.duration() - 1) < 2.0
  expect table.progress_at(each(table.duration(), 99_000_000)) == 2.0
}
