expect Point(0, 1_000_000_001, 0) fails OutOfRange { coordinate: 1_000_000_001 }
expect Point(0, 0, Int.min_value()) fails OutOfRange { .. }
expect "{Point(-1_000_000_000, 0, 1_000_000_000)}" == "(-1000000000, 0, 1000000000)"

test "a volume's sign says which side the fourth point is on" {
  (a, b, c) = (Point(0, 0, 0), Point(1, 0, 0), Point(0, 1, 0))
  expect volume(a, b, c, Point(0, 0, 1)) == 1
  expect volume(a, b, c, Point(7, 9, 0)) == 0
  expect volume(a, b, c, Point(7, 9, -2)) == -2
}

test "the largest tetrahedron is a third of the whole range" {
  m = max_coordinate
  sixths = volume(Point(m, m, m), Point(-m, m, -m), Point(m, -m, -m), Point(-m, -m, m))
  expect sixths == 16_000_000_000_000_000_000_000_000_000
}

test "the thinnest tetrahedron across the range isn't taken for a flat one" {
  m = max_coordinate
  expect volume(Point(0, 0, 0), Point(m - 1, m - 2, 0), Point(m, m - 1, 0), Point(m, -m, 1)) == 1
}

test "each of the six edges can be the one that's too long, by less than a float could tell" {
  m = max_coordinate
  var corners: List<Point> = [Point(0, 1, 0), Point(0, 0, 1)]
  corners.insert(each(0..3), Point(-m, 0, 0))
  corners.insert(each(0..4), Point(m, 1, 0))
  [a, b, c, d] = corners else panic("there are four corners")
  expect has_edge_over([a, b, c, d], 2 * m)
  expect not has_edge_over([a, b, c, d], 2 * m + 1)
}
