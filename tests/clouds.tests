// Sets of points for tests, most of them full of ties.

import tetrahedra { Mesh, Point, max_coordinate }

pub type Digit = Int where 0 <= it <= 3
pub data Spot { i: Digit, j: Digit, k: Digit }
pub type Cloud = grid | huge_grid | nearly_grid | sheared | two_lines | plane_and_apex

pub fn Cloud.place(self, spot: Spot) -> Point {
  Spot { i, j, k } = spot
  (low, wide) = (-max_coordinate, 666_666_666)
  match self {
    :grid => Point { x: i - 1, y: j - 1, z: k - 1 }
    :huge_grid => Point { x: low + i * wide, y: low + j * wide, z: low + k * wide }
    :nearly_grid => Point {
      x: low + i * wide + j * k % 2,
      y: low + j * wide,
      z: low + k * wide + i * j % 3,
    }
    :sheared => Point { x: (i + j) * 100_000_000 - i, y: (i + j) * 99_999_999 - i, z: k + i }
    :two_lines => if k < 2 {
      Point { x: 4 * i + j, y: 0, z: 0 }
    } else {
      Point { x: 7, y: 4 * i + j - 7, z: 1 }
    }
    :plane_and_apex => Point { x: i, y: j, z: i + j + Int(k == 3 and i == j) }
  }
}

// Returns each point once, in the order of its first spot.
pub fn Cloud.points(self, spots: [Spot]) -> List<Point> {
  Set.of(spots.map(spot => @place(spot))).keys()
}

pub fn grid(side: Int) -> List<Point> {
  List.filled_by(side * side * side, i => Point {
    x: i / side / side,
    y: i / side % side,
    z: i % side,
  })
}

// Every whole point at one distance from the origin.
pub fn shell(radius: Int) -> List<Point> {
  grid(2 * radius + 1)
    .map(p => Point { x: p.x - radius, y: p.y - radius, z: p.z - radius })
    .filter(p => p.x * p.x + p.y * p.y + p.z * p.z == radius * radius)
}

// Inserts the points one at a time, each with its index as its value.
pub fn mesh_of(points: [Point]) -> Mesh<Int> {
  var mesh = Mesh<Int>.new()
  for index, point in points { expect mesh.insert(point, index) == index }
  mesh
}

// The cells, in a form that doesn't depend on the order of the points.
pub fn shapes(mesh: Mesh<Int>) -> List<List<Point>> {
  mesh.cells().map(cell => cell.corners.map(index => mesh.points[index]).sorted()).sorted()
}
