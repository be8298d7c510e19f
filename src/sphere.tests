import ./geometry { max_coordinate, volume }

// Four corners of the cube that reaches `m` either way.
fn cube_corners(m: Int) -> [Point; 4] {
  [Point(m, m, m), Point(-m, m, -m), Point(m, -m, -m), Point(-m, -m, m)]
}

test "one step decides a point's side, however large the sphere is" {
  m = each(2, 1 << 24, max_coordinate - 1)
  expect encloses(cube_corners(m), Point(0, 0, 0))
  expect encloses(cube_corners(m), Point(-m, -m, -m + 1))
  expect encloses(cube_corners(m), Point(m, m, -m + 1))
  expect not encloses(cube_corners(m), Point(-m, -m - 1, -m + 1))
}

test "of all the tetrahedra in a cube, only the six around its rising diagonal enclose no corner" {
  cube = List.filled_by(8, i => Point(i / 4, i / 2 % 2, i % 2))
  var empty = List<List<Int>>()
  for subset in 0..256 {
    picks = List.filled_by(8, i => i).filter(i => ((subset >> i) & 1) == 1)
    [a, b, c, d] = picks.map(i => cube[i]) else continue
    if volume(a, b, c, d) == 0 { continue }
    corners = if volume(a, b, c, d) > 0 { [a, b, c, d] } else { [b, a, c, d] }
    if cube.all(point => corners.has(point) or not encloses(corners, point)) { empty.push(picks) }
  }

  expect empty
    == [[0, 1, 3, 7], [0, 2, 3, 7], [0, 1, 5, 7], [0, 4, 5, 7], [0, 2, 6, 7], [0, 4, 6, 7]]
}
