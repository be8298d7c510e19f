import ./geometry { max_coordinate, volume }

test "a depth is 0 on the sphere, and the square of the radius at its center" {
  at = each(0, 999_999_990)
  ball = Ball([Point(at, 0, 0), Point(at + 6, 0, 0), Point(at, 6, 0), Point(at, 0, 6)])
  expect ball.depth(Point(at + 6, 6, 6)) == 0.0
  expect ball.depth(Point(at + 3, 3, 3)) == 27.0
  expect ball.depth(Point(at + 3, 3, 9)) == -9.0
  expect ball.greatest_depth(Point(at, 4, -9), Point(at + 9, 9, 1)) == 22.0
}

test "any four corners of the whole range have its sphere" {
  ends = [-max_coordinate, max_coordinate]
  cube = List.filled_by(8, i => Point(ends[i / 4], ends[i / 2 % 2], ends[i % 2]))
  for i in 0..8 * 8 * 8 * 8 {
    (a, b, c, d) = (cube[i / 512], cube[i / 64 % 8], cube[i / 8 % 8], cube[i % 8])
    if volume(a, b, c, d) > 0 {
      expect Ball([a, b, c, d]).depth(Point(0, 0, 0)).is_near(3e18, 1e4)
    }
  }
}
