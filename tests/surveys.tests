// Meshes of floats, for the tests of regions.

import tetrahedra { Mesh, Point }
import ./clouds { Cloud, Spot, grid }
import ./edges { longest_edge_of }

pub const endless = F64.infinity()

pub fn survey(points: [Point], number_at: fn(Point) -> F64) -> Mesh<F64> {
  var mesh = Mesh<F64>.new()
  mesh.insert_all(points.map(point => (point, number_at(point))))
  mesh
}

pub fn wedge_points() -> List<Point> {
  [Point(0, 0, 0), Point(6, 0, 0), Point(0, 6, 0), Point(0, 0, 6)]
}

// One cell, with one number on its floor and another at its tip.
pub fn wedge(floor: F64 = 0.0, tip: F64 = 12.0) -> Mesh<F64> {
  survey(wedge_points(), p => if p.z == 0 { floor } else { tip })
}

// The wedge, of volume 36, and a cell of volume 108 on its sloping face. The numbers are those of
// the origin, the three corners of that face, and the far point (8, 8, 8). A longest edge of 9 to
// 11 keeps only the wedge.
pub fn two_cells(near: F64, face: [F64; 3], far: F64) -> Mesh<F64> {
  var mesh = Mesh<F64>.new()
  numbers = [near, face[0], face[1], face[2]]
  mesh.insert_all(List.filled_by(4, at => (wedge_points()[at], numbers[at])))
  _ = mesh.insert(Point(8, 8, 8), far)
  mesh
}

// Three unit cubes, of which the middle one is 5 throughout.
pub fn tower() -> Mesh<F64> {
  survey(grid(4).filter(p => p.x < 2 and p.y < 2), p => [0.0, 5.0, 5.0, 9.0][p.z])
}

// One cell, whose longest edges are exactly 5.
pub fn three_four_five() -> Mesh<F64> {
  survey([Point(0, 0, 0), Point(3, 0, 0), Point(0, 4, 0), Point(0, 0, 3)], _ => 2.0)
}

// A unit cube, and then a box that's 9 long.
pub fn cube_and_gap(near: F64 = 4.0, between: F64 = 0.0, far: F64 = 4.0) -> Mesh<F64> {
  points = grid(3).filter(p => p.y < 2 and p.z < 2).map(p => Point([0, 1, 10][p.x], p.y, p.z))
  survey(points, p => [near, between, far][min(p.x, 2)])
}

pub fn peak() -> Mesh<F64> {
  survey(grid(3), p => if p == Point(1, 1, 1) { 8.0 } else { 0.0 })
}

pub fn valley() -> Mesh<F64> {
  survey(grid(3), p => if p.z == 1 { 0.0 } else { 1.0 })
}

pub fn widest_cube(number_at: fn(Point) -> F64) -> Mesh<F64> {
  ends = [-1_000_000_000, 1_000_000_000]
  survey(grid(2).map(p => Point(ends[p.x], ends[p.y], ends[p.z])), number_at)
}

// With so few numbers, measurements often equal a limit or each other.
pub type Grade = Int where 0 <= it <= 7
pub type Cutoff = Int where 0 <= it <= 6

const grades = [0.0, 1.0, 2.0, 2.0, 3.0, 4.0, 7.0, F64.nan()]
const cutoffs = [-endless, 1.0, 2.0, 2.0, 3.0, 5.0, endless]

pub fn graded(cloud: Cloud, readings: [(Spot, Grade)]) -> Mesh<F64> {
  numbers = Map.of(readings, reading => (cloud.place(reading.0), grades[reading.1]))
  survey(numbers.keys(), point => numbers[point])
}

pub fn limits(pair: [Cutoff; 2]) -> (F64, F64) {
  (cutoffs[min(pair[0], pair[1])], cutoffs[max(pair[0], pair[1])])
}

// A low limit, a high limit and a longest edge that have to be refused.
pub const bad_requests: List<(F64, F64, Int?)> = [
  (2.0, 1.0, none),
  (F64.nan(), 1.0, none),
  (0.0, F64.nan(), none),
  (endless, -endless, none),
  (0.0, 1.0, -1),
  (0.0, 1.0, Int.min_value()),
]

// The diagonal of the whole range, rounded up.
pub const past_any_edge = 3_464_101_616

// A longest edge that one of a mesh's cells only just meets, or only just doesn't.
pub data Reach { cell: u8, is_rounded_up: Bool }

pub fn Reach.in_mesh(self, mesh: Mesh<F64>) -> Int {
  cells = mesh.cells()
  longest_edge_of(mesh, cells[Int(@cell) % cells.size]) + Int(@is_rounded_up)
}

// Numbers that overflow, underflow or round away in the plain formulas.
pub type Extreme = Int where 0 <= it < 12

pub const extremes = [
  -F64.max_value(),
  -1e308,
  -1.0,
  -5e-324,
  0.0,
  5e-324,
  2e-323,
  1e-300,
  1.0,
  1.0 + F64.epsilon(),
  1e300,
  F64.max_value(),
]

// One cell, which is the smallest or about the largest that can be.
pub fn lone_cell(is_huge: Bool, numbers: [F64]) -> Mesh<F64> {
  (near, far) = if is_huge { (-1_000_000_000, 999_999_999) } else { (0, 1) }
  var mesh = Mesh<F64>.new()
  for at, number in numbers {
    ends = [1, 2, 3].map(axis => if axis == at { far } else { near })
    _ = mesh.insert(Point(ends[0], ends[1], ends[2]), number)
  }

  mesh
}
