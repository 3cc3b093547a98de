import ./coaster { coaster_of }
import ./samples { Sample }

fn is_upright(pose: Pose) -> Bool { pose.heading.cos() * pose.side > 0.9 }

test "the car is upright in the station and over hills, and upside down in loops" {
  tuned = coaster_of(Sample.loops.drawing(), 10).tuned
  route = Course(tuned)
  expect is_upright(route.pose_at(each(-3.0, 0.0, route.length(), route.length() + 3.0)))
  tops = tuned.crests[..4].map(crest => route.pose_at(route.distances[crest.at]))
  expect tops.map(is_upright) == [true, false, false, true]
}
