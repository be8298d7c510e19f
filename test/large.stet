// Checks meshes that are too large for the brute-force model. If the cells fill a convex hull, and
// no sphere encloses the far corner of a neighbor, then no sphere encloses any point.

import tetrahedra { Cell, Mesh, Point, Query, max_coordinate }
import ../bench/layouts { Layout }
import ../src/geometry { volume, volume_with }
import ../src/sphere { encloses }

const point_count = 10_000

data Broken { rule: Text }

fn demand(holds: Bool, rule: Str) {
  if not holds { fail Broken { rule } }
}

// Checks a cell against its neighbors, and returns its volume in sixths.
fn checked_volume(mesh: Mesh<Int>, cell: Cell) -> i128 {
  [a, b, c, d] = cell.corners
  corners = [mesh.points[a], mesh.points[b], mesh.points[c], mesh.points[d]]
  for face, neighbor in mesh.neighbors(cell) {
    other = neighbor else continue
    far = other.corners.filter(index => not cell.corners.has(index))
    demand(far.size == 1 and not other.corners.has(cell.corners[face]), "neighbors share a face")
    demand(mesh.neighbors(other).has(cell), "neighbors link both ways")
    demand(volume_with(corners, face, mesh.points[far[0]]) < 0, "neighbors don't overlap")
    demand(not encloses(corners, mesh.points[far[0]]), "spheres are empty")
  }

  sixths = volume(corners[0], corners[1], corners[2], corners[3])
  demand(sixths > 0, "volumes are positive")
  sixths
}

fn field(point: Point) -> Int { 2 * (point.x - 3 * point.y + 7 * point.z) }

fn check(layout: Layout, count: Size) {
  points = layout.points(count)
  var mesh = Mesh<Int>.new()
  batch = points.size * 9 / 10
  mesh.insert_all(points[..batch].map(point => (point, field(point))))
  for point in points[batch..] { _ = mesh.insert(point, field(point)) }
  for cell in mesh.cells() { _ = checked_volume(mesh, cell) }

  for i in 0..points.size by 10 {
    (a, b) = (points[i], points[i * 7919 % points.size])
    halfway = mesh.blend_exact(Query(a.x + b.x, a.y + b.y, a.z + b.z, denominator: 2), n => n)
    demand("{halfway}" == "{(field(a) + field(b)) / 2}", "a linear field is read back exactly")
  }

  // With the corners of the whole range, the hull's volume is known.
  ends = [-max_coordinate, max_coordinate]
  mesh.insert_all(
    List.filled_by(8, i => (Point { x: ends[i / 4], y: ends[i / 2 % 2], z: ends[i % 2] }, 0))
  )
  var filled: i128 = 0, used = Set<Int>()
  for cell in mesh.cells() {
    filled += checked_volume(mesh, cell)
    used.extend(cell.corners)
  }

  side: i128 = 2 * max_coordinate
  demand(filled == 6 * side * side * side, "the cells fill the hull")
  demand(used.size == mesh.points.size, "every point is a corner")
}

// An argument sets another number of points.
fn main() {
  count = if Env.args() is [text] {
    text.to_int() else panic("give a number of points")
  } else {
    point_count
  }

  for layout in Layout.all {
    Console.print("checking {layout}")
    check(layout, count)
  }
}
