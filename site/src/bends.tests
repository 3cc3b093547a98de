import ./drawings { circle }

test "a circle's radius is measured truly, whichever way it goes" {
  radius = each(1.0, 2.5, 20.0)
  ring = each(circle(radius), circle(radius).reversed())
  for i in 0..ring.size { expect radius_at(ring, i).is_near(radius, radius / 100.0) }
}

// Three points, with arms of this many meters, that turn by this many degrees at the middle one.
fn bend(arm: F64, degrees: F64) -> List<Vector> {
  way = Vector { x: degrees.to_radians().cos(), y: degrees.to_radians().sin() }
  [Vector { x: -arm }, Vector {}, way * arm]
}

test "a turn of 53° is harsh however long its arms are, and one of 52° needn't be" {
  arm = each(2.3, 10.0)
  expect harsh_bends(bend(arm, 53.0))[1] and not harsh_bends(bend(arm, 52.0))[1]
}

test "raising may not stretch a gentle bend into a turn that long arms would excuse" {
  (gentle, stretched) = (bend(1.0, 10.0), bend(3.0, 40.0))
  expect is_pinched(gentle, stretched) and not harsh_bends(stretched)[1]
  expect not is_pinched(gentle, bend(3.0, 27.0))
}
