// A point is on the floor if a line to its right crosses an odd number of walls.
fn is_on_floor(point: Point) -> Bool {
  corners = outline()
  var crossings = 0
  for i, from in corners {
    to = corners[(i + 1) % corners.size]
    if from.x > point.x and (from.y > point.y) != (to.y > point.y) { crossings += 1 }
  }

  crossings % 2 == 1
}

expect not is_on_floor(Point(513, 150))

// The chart's tests ask `token` where to look, so they wouldn't notice if the row moved.
expect token(:plant, 0) == Point(154, 147) and token(:plant, 3) == Point(82, 147)

test "no course goes through a wall" {
  for from in Place.all {
    for to in Place.all {
      points = course(from, to)
      expect pose_along(points, 0).at == berth(from)
      expect pose_along(points, 1).at.distance_to(berth(to)) < 0.01
      for step in 0..=60 { expect is_on_floor(pose_along(points, F64(step) / 60.0).at) }
    }
  }
}
