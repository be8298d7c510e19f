// The spec's rules in slow, plain form. This shares no arithmetic with the package: it uses big
// integers, and finds each sphere's actual center.

import big { Integer }
import tetrahedra { Cell, Mesh, Point, Query }

type Vector = [Integer; 3]

fn vector(x: Int, y: Int, z: Int) -> Vector {
  [Integer.from_int(x), Integer.from_int(y), Integer.from_int(z)]
}

fn step(from: Point, to: Point) -> Vector { vector(to.x - from.x, to.y - from.y, to.z - from.z) }

fn dot(a: Vector, b: Vector) -> Integer { a[0].mul(b[0]).add(a[1].mul(b[1])).add(a[2].mul(b[2])) }

// Points to the side from which a, b and c run counterclockwise.
fn normal(a: Point, b: Point, c: Point) -> Vector {
  (u, v) = (step(a, b), step(a, c))
  [
    u[1].mul(v[2]).sub(u[2].mul(v[1])),
    u[2].mul(v[0]).sub(u[0].mul(v[2])),
    u[0].mul(v[1]).sub(u[1].mul(v[0])),
  ]
}

fn side(face: [Point], point: Point) -> Int {
  dot(normal(face[0], face[1], face[2]), step(face[0], point)).sign()
}

fn are_coplanar(points: [Point]) -> Bool {
  points.all(b => points.all(c => points.all(d => side([points[0], b, c], d) == 0)))
}

fn expect_empty_sphere(corners: [Point], points: [Point]) {
  [a, b, c, d] = corners else panic("a cell has four corners")

  // The center is at a + center / scale.
  scale = dot(normal(a, b, c), step(a, d)).mul_int(2)
  var center = vector(0, 0, 0)
  for (corner, across) in [(b, normal(a, c, d)), (c, normal(a, d, b)), (d, normal(a, b, c))] {
    square = dot(step(a, corner), step(a, corner))
    for axis in 0..3 { center[axis] = center[axis].add(across[axis].mul(square)) }
  }

  radius = dot(center, center)
  for point in points {
    var reach = step(a, point)
    for axis in 0..3 { reach[axis] = reach[axis].mul(scale).sub(center[axis]) }
    order = dot(reach, reach).compare(radius)
    expect if corners.has(point) { order == 0 } else { order >= 0 }
  }
}

fn face_of(cell: Cell, opposite: Int) -> List<Int> {
  cell.corners.filter(index => index != opposite).sorted()
}

// Checks every rule about cells, by brute force.
pub fn expect_delaunay<Value: Owned>(mesh: Mesh<Value>) {
  (points, cells) = (mesh.points, mesh.cells())
  expect mesh.is_coplanar() == are_coplanar(points)
  expect cells.is_empty() == mesh.is_coplanar()

  var sharers = Map<List<Int>, List<Cell>>()
  for cell in cells {
    corners = cell.corners.map(index => points[index])
    expect side(corners, corners[3]) > 0
    expect_empty_sphere(corners, points)
    for corner in cell.corners { sharers.get_or_insert(face_of(cell, corner), []).push(cell) }
  }

  for cell in cells {
    for at, neighbor in mesh.neighbors(cell) {
      indexes = face_of(cell, cell.corners[at])
      face = indexes.map(index => points[index])
      outward = -side(face, points[cell.corners[at]])
      if neighbor is some(other) {
        expect sharers[indexes] == [cell, other] or sharers[indexes] == [other, cell]
        expect other.corners.any(index => side(face, points[index]) == outward)
      } else {
        expect sharers[indexes] == [cell]
        expect points.all(point => side(face, point) != outward)
      }
    }
  }

  if cells.first() is some(first) { expect_one_layer(mesh, first) }
}

// Cells that meet properly cover the hull a whole number of times, in layers that don't connect.
fn expect_one_layer<Value: Owned>(mesh: Mesh<Value>, first: Cell) {
  var reached = Set<Cell>(), used = Set<Int>(), waiting: List<Cell> = [first]
  while waiting.pop() is some(cell) {
    if reached.has(cell) { continue }
    reached.add(cell)
    used.extend(cell.corners)
    waiting.append(mesh.neighbors(cell).filter_map(neighbor => neighbor))
  }

  expect reached.size == mesh.cells().size and used.size == mesh.points.size
}

// Whether some plane through three points has all the points behind it, and the query in front.
fn is_outside_hull(points: [Point], query: Query) -> Bool {
  points.any(
    a => points.any(
      b => points.any(
        c => dot(normal(a, b, c), scaled_step(a, query)).sign() > 0
          and points.all(point => side([a, b, c], point) <= 0)
      )
    )
  )
}

// The step from a point to a query, times the query's denominator.
fn scaled_step(from: Point, query: Query) -> Vector {
  [
    Integer.from_int(query.x).sub_int(from.x * query.denominator),
    Integer.from_int(query.y).sub_int(from.y * query.denominator),
    Integer.from_int(query.z).sub_int(from.z * query.denominator),
  ]
}

// Checks the answer to a query, whichever it is.
pub fn expect_located<Value: Owned>(mesh: Mesh<Value>, query: Query) {
  location = mesh.locate(query) catch reason {
    expect match reason {
      :coplanar => are_coplanar(mesh.points)
      :outside_hull => not are_coplanar(mesh.points) and is_outside_hull(mesh.points, query)
    }

    return
  }

  expect mesh.cells().has(location.cell)
  expect location.weights.all(weight => weight >= 0)
  expect location.total > 0 and location.weights.sum() == location.total
  for axis in 0..3 {
    var moment = Integer.from_int(0)
    for at, index in location.cell.corners {
      arm = scaled_step(mesh.points[index], query)[axis]
      moment = moment.add(arm.mul(Integer.from_i128(location.weights[at])))
    }

    expect moment.is_zero()
  }
}
