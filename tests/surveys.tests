// Meshes of floats, for the tests of regions.

import tetrahedra { Mesh, Point }
import ./clouds { grid }

pub const endless = F64.infinity()

pub fn survey(points: [Point], number_at: fn(Point) -> F64) -> Mesh<F64> {
  var mesh = Mesh<F64>.new()
  mesh.insert_all(points.map(point => (point, number_at(point))))
  mesh
}

pub fn wedge_points() -> List<Point> {
  [Point(0, 0, 0), Point(6, 0, 0), Point(0, 6, 0), Point(0, 0, 6)]
}

// One cell, with one number on its floor and another at its tip.
pub fn wedge(floor: F64 = 0.0, tip: F64 = 12.0) -> Mesh<F64> {
  survey(wedge_points(), p => if p.z == 0 { floor } else { tip })
}

// The wedge, and a second cell on its sloping face.
pub fn wedge_and_far_point(number: F64) -> Mesh<F64> {
  var mesh = wedge()
  _ = mesh.insert(Point(8, 8, 8), number)
  mesh
}

// Three unit cubes, of which the middle one is 5 throughout.
pub fn tower() -> Mesh<F64> {
  survey(grid(4).filter(p => p.x < 2 and p.y < 2), p => [0.0, 5.0, 5.0, 9.0][p.z])
}

pub fn peak() -> Mesh<F64> {
  survey(grid(3), p => if p == Point(1, 1, 1) { 8.0 } else { 0.0 })
}

pub fn valley() -> Mesh<F64> {
  survey(grid(3), p => if p.z == 1 { 0.0 } else { 1.0 })
}

pub fn widest_cube(number_at: fn(Point) -> F64) -> Mesh<F64> {
  ends = [-1_000_000_000, 1_000_000_000]
  survey(grid(2).map(p => Point(ends[p.x], ends[p.y], ends[p.z])), number_at)
}
