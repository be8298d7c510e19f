// The spec's rules in slow, plain form.

import tetrahedra { Cell, Mesh, Point, Query }
import ./big_geometry { Plane, Sphere, balances }

fn are_coplanar(points: [Point]) -> Bool {
  points.all(b => points.all(c => points.all(d => Plane([points[0], b, c]).side(d) == 0)))
}

fn expect_empty_sphere(corners: [Point], points: [Point]) {
  sphere = Sphere(corners)
  for point in points {
    side = sphere.side(point)
    expect if corners.has(point) { side == 0 } else { side >= 0 }
  }
}

fn face_of(cell: Cell, opposite: Int) -> List<Int> {
  cell.corners.filter(index => index != opposite).sorted()
}

// Checks every rule about cells, by brute force.
pub fn expect_delaunay<Value: Owned>(mesh: Mesh<Value>) {
  (points, cells) = (mesh.points, mesh.cells())
  expect mesh.is_coplanar() == are_coplanar(points)
  expect cells.is_empty() == mesh.is_coplanar()

  var sharers = Map<List<Int>, List<Cell>>()
  for cell in cells {
    corners = cell.corners.map(index => points[index])
    expect Plane(corners).side(corners[3]) > 0
    expect_empty_sphere(corners, points)
    for corner in cell.corners { sharers.get_or_insert(face_of(cell, corner), []).push(cell) }
  }

  for cell in cells {
    for at, neighbor in mesh.neighbors(cell) {
      indexes = face_of(cell, cell.corners[at])
      face = Plane(indexes.map(index => points[index]))
      outward = -face.side(points[cell.corners[at]])
      if neighbor is some(other) {
        expect sharers[indexes] == [cell, other] or sharers[indexes] == [other, cell]
        expect other.corners.any(index => face.side(points[index]) == outward)
      } else {
        expect sharers[indexes] == [cell]
        expect points.all(point => face.side(point) != outward)
      }
    }
  }

  if cells.first() is some(first) { expect_one_layer(mesh, first) }
}

// Cells that meet properly cover the hull a whole number of times, in layers that don't connect.
fn expect_one_layer<Value: Owned>(mesh: Mesh<Value>, first: Cell) {
  var reached = Set<Cell>(), used = Set<Int>(), waiting: List<Cell> = [first]
  while waiting.pop() is some(cell) {
    if reached.has(cell) { continue }
    reached.add(cell)
    used.extend(cell.corners)
    waiting.append(mesh.neighbors(cell).filter_map(neighbor => neighbor))
  }

  expect reached.size == mesh.cells().size and used.size == mesh.points.size
}

// Whether some plane through three points has all the points behind it, and the query in front.
fn is_outside_hull(points: [Point], query: Query) -> Bool {
  points.any(
    a => points.any(
      b => points.any(
        c => Plane([a, b, c]).side_of_query(query) > 0
          and points.all(point => Plane([a, b, c]).side(point) <= 0)
      )
    )
  )
}

// Checks the answer to a query, whichever it is.
pub fn expect_located<Value: Owned>(mesh: Mesh<Value>, query: Query) {
  location = mesh.locate(query) catch reason {
    expect match reason {
      :coplanar => are_coplanar(mesh.points)
      :outside_hull => not are_coplanar(mesh.points) and is_outside_hull(mesh.points, query)
    }

    return
  }

  expect mesh.cells().has(location.cell)
  expect balances(location, mesh.points, query)
}
