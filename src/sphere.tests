import ./geometry { max_coordinate }

// Four corners of the cube that reaches `m` either way.
fn cube_corners(m: Int) -> [Point; 4] {
  [Point(m, m, m), Point(-m, m, -m), Point(m, -m, -m), Point(-m, -m, m)]
}

test "one step decides a point's side, however large the sphere is" {
  m = each(2, 1 << 24, max_coordinate - 1)
  expect side_of(cube_corners(m), Point(0, 0, 0)) == :inside
  expect side_of(cube_corners(m), Point(-m, -m, -m + 1)) == :inside
  expect side_of(cube_corners(m), Point(-m, -m, -m)) == :on
  expect side_of(cube_corners(m), Point(-m, -m - 1, -m + 1)) == :outside
}
