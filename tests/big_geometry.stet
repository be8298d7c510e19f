// The geometry by which tests judge a mesh. This shares no arithmetic with the package: it uses big
// integers, and finds each sphere's actual center.

import big { Integer }
import tetrahedra { Location, Point, Query }

type Vector = [Integer; 3]

fn vector(x: Int, y: Int, z: Int) -> Vector {
  [Integer.from_int(x), Integer.from_int(y), Integer.from_int(z)]
}

fn step(from: Point, to: Point) -> Vector { vector(to.x - from.x, to.y - from.y, to.z - from.z) }

// The step from a point to a query, times the query's denominator.
fn scaled_step(from: Point, query: Query) -> Vector {
  [
    Integer.from_int(query.x).sub_int(from.x * query.denominator),
    Integer.from_int(query.y).sub_int(from.y * query.denominator),
    Integer.from_int(query.z).sub_int(from.z * query.denominator),
  ]
}

fn dot(a: Vector, b: Vector) -> Integer { a[0].mul(b[0]).add(a[1].mul(b[1])).add(a[2].mul(b[2])) }

// Points to the side from which a, b and c run counterclockwise.
fn normal(a: Point, b: Point, c: Point) -> Vector {
  (u, v) = (step(a, b), step(a, c))
  [
    u[1].mul(v[2]).sub(u[2].mul(v[1])),
    u[2].mul(v[0]).sub(u[0].mul(v[2])),
    u[0].mul(v[1]).sub(u[1].mul(v[0])),
  ]
}

// Returns six times a tetrahedron's volume.
pub fn sixths(corners: [Point]) -> i128 {
  [a, b, c, d] = corners else panic("a cell has four corners")
  dot(normal(a, b, c), step(a, d)).to_i128() else panic("a volume takes under 100 bits")
}

// Whether any two of a cell's corners are further apart than a longest edge.
pub fn is_too_wide(corners: [Point], longest_edge: Int?) -> Bool {
  longest = longest_edge else return false
  length = Integer.from_int(longest)
  corners.any(a => corners.any(b => dot(step(a, b), step(a, b)).compare(length.mul(length)) > 0))
}

pub type Plane { origin: Point, pub readonly normal: Vector }

// The plane through the first three points.
pub fn Plane.new(points: [Point]) -> Plane {
  Plane { origin: points[0], normal: normal(points[0], points[1], points[2]) }
}

// Returns 1 on the side from which the three run counterclockwise, -1 on the other, or else 0.
pub fn Plane.side(self, point: Point) -> Int { dot(@normal, step(@origin, point)).sign() }

pub fn Plane.side_of_query(self, query: Query) -> Int {
  dot(@normal, scaled_step(@origin, query)).sign()
}

// The center is at origin + center / scale.
pub type Sphere { origin: Point, center: Vector, scale: Integer, square_radius: Integer }

pub fn Sphere.new(corners: [Point]) -> Sphere {
  [a, b, c, d] = corners else panic("a cell has four corners")
  var center = vector(0, 0, 0)
  for (corner, across) in [(b, normal(a, c, d)), (c, normal(a, d, b)), (d, normal(a, b, c))] {
    square = dot(step(a, corner), step(a, corner))
    for axis in 0..3 { center[axis] = center[axis].add(across[axis].mul(square)) }
  }

  scale = dot(normal(a, b, c), step(a, d)).mul_int(2)
  Sphere { origin: a, center, scale, square_radius: dot(center, center) }
}

// Returns 1 outside the sphere, -1 inside it, or else 0.
pub fn Sphere.side(self, point: Point) -> Int {
  var reach = step(@origin, point)
  for axis in 0..3 { reach[axis] = reach[axis].mul(@scale).sub(@center[axis]) }
  dot(reach, reach).compare(@square_radius)
}

// Whether a location's weights are shares of its total, by which its corners balance at the query.
pub fn balances(location: Location, points: [Point], query: Query) -> Bool {
  var moment = vector(0, 0, 0)
  for at, index in location.cell.corners {
    (arm, weight) = (scaled_step(points[index], query), Integer.from_i128(location.weights[at]))
    for axis in 0..3 { moment[axis] = moment[axis].add(arm[axis].mul(weight)) }
  }

  moment.all(part => part.is_zero())
    and location.weights.all(weight => weight >= 0)
    and location.total > 0
    and location.weights.sum() == location.total
}
