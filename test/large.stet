// Checks meshes that are too large for the brute-force model, with the model's own geometry. If the
// cells fill a convex hull, and no sphere encloses the far corner of a neighbor, then no sphere
// encloses any point.

import tetrahedra {
  Cell, Mesh, Point, Query, Surface, SurfaceVertex, max_coordinate, max_denominator,
}
import ../bench/layouts { Layout, usual_longest_edge }
import ../src/sphere { encloses }
import ../tests/big_geometry { Plane, Sphere, balances, is_too_wide, sixths }
import ../tests/demand { Broken, demand }
import ../tests/edges { is_closed }

// This many fill three levels of the hierarchy.
const point_count = 10_000

// Comparing every face of the hull with every point would take minutes, so only this many are.
const sampled_faces = 20

// The indexes of three points that run counterclockwise as seen from outside their cell.
type Face = [Int; 3]

fn faces_of(cell: Cell) -> [Face; 4] {
  [a, b, c, d] = cell.corners
  [[b, c, d], [a, d, c], [a, b, d], [a, c, b]]
}

fn positions(mesh: Mesh<Int>, indexes: [Int]) -> List<Point> {
  indexes.map(index => mesh.points[index])
}

// Checks each cell against its neighbors, and returns the faces that have none.
fn check_cells(mesh: Mesh<Int>) -> List<Face> {
  var faces = Set<Face>(), used = Set<Int>(), hull = List<Face>()
  for cell in mesh.cells() {
    corners = positions(mesh, cell.corners)
    demand(Plane(corners).side(corners[3]) > 0, "volumes are positive")
    used.extend(cell.corners)
    around = Sphere(corners)
    for at, neighbor in mesh.neighbors(cell) {
      face = faces_of(cell)[at]
      demand(not faces.has(least_first(face)), "a face has at most one cell on each side")
      faces.add(least_first(face))
      if neighbor is some(other) {
        demand(mesh.neighbors(other).has(cell), "neighbors link both ways")
        far = far_corner(mesh, face, other)
        demand(around.side(far) >= 0, "spheres are empty")
        demand(
          not encloses([corners[0], corners[1], corners[2], corners[3]], far),
          "ties are broken by the package's own rule",
        )
      } else {
        hull.push(face)
      }
    }
  }

  demand(used.size == mesh.points.size, "every point is a corner")
  hull
}

fn least_first(face: Face) -> Face {
  [a, b, c] = face
  if a < b and a < c { face } else if b < c { [b, c, a] } else { [c, a, b] }
}

// Checks that a neighbor stands on the outside of a face, and returns its fourth corner.
fn far_corner(mesh: Mesh<Int>, face: Face, neighbor: Cell) -> Point {
  far = positions(mesh, neighbor.corners.filter(index => not face.has(index)))
  demand(far.size == 1, "neighbors share a face")
  demand(Plane(positions(mesh, face)).side(far[0]) > 0, "neighbors don't overlap")
  far[0]
}

// The faces with no neighbor are the hull if they make one closed surface that never bends outward.
fn check_hull(mesh: Mesh<Int>, hull: [Face]) {
  var tips = Map<(Int, Int), Int>(), corners = Set<Int>()
  for [a, b, c] in hull {
    for (edge, tip) in [((a, b), c), ((b, c), a), ((c, a), b)] { tips[edge] = tip }
    corners.extend([a, b, c])
  }

  demand(tips.size == 3 * hull.size, "an edge of the hull has one face on each side")
  demand(corners.size - tips.size / 2 + hull.size == 2, "the hull meets Euler's formula")
  for at, [a, b, c] in hull {
    plane = Plane(positions(mesh, [a, b, c]))
    for edge in [(b, a), (c, b), (a, c)] {
      tip = tips.get(edge) else fail Broken { rule: "the hull is closed" }
      demand(plane.side(mesh.points[tip]) <= 0, "the hull is convex")
    }

    if at % hull.size.ceil_div(sampled_faces) == 0 {
      demand(mesh.points.all(point => plane.side(point) <= 0), "no point is beyond the hull")
    }
  }
}

// Asks for the center of a face of the hull, and for each place a billionth outside of that.
fn check_queries_at(mesh: Mesh<Int>, face: Face) {
  corners = positions(mesh, face)
  mass = max_denominator / 3
  (x, y, z) =
    (corners.sum(p => p.x * mass), corners.sum(p => p.y * mass), corners.sum(p => p.z * mass))
  center = Query(x, y, z, 3 * mass)
  demand(balances(mesh.locate(center), mesh.points, center), "the hull's surface is inside")

  plane = Plane(corners)
  for (dx, dy, dz) in [(1, 0, 0), (-1, 0, 0), (0, 1, 0), (0, -1, 0), (0, 0, 1), (0, 0, -1)] {
    query = Query(x + dx, y + dy, z + dz, 3 * mass)
    if plane.side_of_query(query) <= 0 { continue }
    _ = mesh.locate(query) catch :outside_hull { continue }
    fail Broken { rule: "a query outside the hull is refused" }
  }
}

fn check_mesh(mesh: Mesh<Int>) {
  hull = check_cells(mesh)
  check_hull(mesh, hull)
  for face in hull { check_queries_at(mesh, face) }
}

// The surface must be closed.
fn enclosed_volume(surface: Surface) -> F64 {
  var sum = 0.0
  origin = surface.vertices[0]
  for triangle in surface.triangles {
    [a, b, c] = triangle.vertices
    (p, q, r) = (
      step(origin, surface.vertices[a]),
      step(origin, surface.vertices[b]),
      step(origin, surface.vertices[c]),
    )
    sum += p.0 * (q.1 * r.2 - q.2 * r.1)
      + p.1 * (q.2 * r.0 - q.0 * r.2)
      + p.2 * (q.0 * r.1 - q.1 * r.0)
  }

  sum / 6.0
}

fn step(from: SurfaceVertex, to: SurfaceVertex) -> (F64, F64, F64) {
  (to.x - from.x, to.y - from.y, to.z - from.z)
}

// Scrambles a value into one of a few numbers, so that many equal a limit, and some are missing.
fn noise(value: Int) -> F64 {
  hash = (u64.wrap(value) *% 0x9e37_79b9_7f4a_7c15) >> 40
  if hash % 101 == 0 { F64.nan() } else { F64(hash % 7) }
}

fn check_regions(mesh: Mesh<Int>, longest_edge: Int?) {
  hull = F64(mesh.cells().sum(cell => sixths(positions(mesh, cell.corners)))) / 6.0
  var measured = mesh.measure(0.0, 0.0, noise, longest_edge).unknown_volume

  // No measurement equals an inner limit of these, so no cell is counted whole on both its sides.
  for (low, high) in [(0.0, 1.5), (1.5, 4.5), (4.5, 6.0)] {
    measured += mesh.measure(low, high, noise, longest_edge).volume
  }

  demand(measured.is_near(hull, 1e-12 * hull), "regions and unknown cells fill the hull")
  for (low, high) in [(2.0, 4.0), (2.5, 3.5)] {
    volume = mesh.measure(low, high, noise, longest_edge).volume
    surface = mesh.outline(low, high, noise, longest_edge)
    demand(is_closed(surface), "a surface is closed")
    enclosed = enclosed_volume(surface)
    demand(enclosed.is_near(volume, 1e-9 * hull), "a surface encloses the measured volume")
  }
}

fn check_gaps(mesh: Mesh<Int>) {
  longest_edge = usual_longest_edge(mesh)
  check_regions(mesh, longest_edge)

  cells = mesh.cells().map(cell => positions(mesh, cell.corners))
  kept = F64(cells.filter(corners => not is_too_wide(corners, longest_edge)).sum(sixths)) / 6.0
  volume = mesh.measure(1.0, 1.0, _ => 1.0, longest_edge).volume
  demand(volume.is_near(kept, 1e-12 * kept), "just the cells that aren't too wide are counted")
}

fn field(point: Point) -> Int { 2 * (point.x - 3 * point.y + 7 * point.z) }

fn check(layout: Layout, count: Size) {
  points = layout.points(count)
  var mesh = Mesh<Int>.new()
  batch = points.size * 9 / 10
  mesh.insert_all(points[..batch].map(point => (point, field(point))))
  for point in points[batch..] { _ = mesh.insert(point, field(point)) }
  check_mesh(mesh)
  check_regions(mesh, none)
  check_gaps(mesh)

  for i in 0..points.size by 10 {
    (a, b) = (points[i], points[i * 7919 % points.size])
    halfway = mesh.blend_exact(Query(a.x + b.x, a.y + b.y, a.z + b.z, denominator: 2), n => n)
    demand("{halfway}" == "{(field(a) + field(b)) / 2}", "a linear field is read back exactly")
  }

  // With the corners of the whole range, the hull's volume is known.
  ends = [-max_coordinate, max_coordinate]
  mesh.insert_all(
    List.filled_by(8, i => (Point { x: ends[i / 4], y: ends[i / 2 % 2], z: ends[i % 2] }, 0))
  )
  check_mesh(mesh)

  side: i128 = 2 * max_coordinate
  filled = mesh.cells().sum(cell => sixths(positions(mesh, cell.corners)))
  demand(filled == 6 * side * side * side, "the cells fill the hull")
}

// An argument sets another number of points.
fn main() {
  count = if Env.args() is [text] {
    text.to_int() else panic("give a number of points")
  } else {
    point_count
  }

  for layout in Layout.all {
    Console.print("checking {layout}")
    check(layout, count)
  }
}
