import tetrahedra { Point, Query, max_coordinate, max_denominator }
import ./clouds { Cloud, Digit, Spot, grid, mesh_of }
import ./model { expect_located }

type Nudge = Int where -1 <= it <= 1

// Returns a weighted mean of the first few points, which is often on a face or an edge, moved by
// about a billionth.
fn near_mean(points: [Point], masses: [Digit; 3], nudge: [Nudge; 3]) -> Query {
  var x: Int = nudge[0], y: Int = nudge[1], z: Int = nudge[2], denominator = 0
  for at, point in points.first_items(4) {
    mass = 100_000_000 * (if at == 0 { 1 } else { masses[at - 1] })
    (x, y, z) = (x + mass * point.x, y + mass * point.y, z + mass * point.z)
    denominator += mass
  }

  Query(x, y, z, denominator)
}

test "a query's weights are exact" {
  mesh = mesh_of([Point(0, 0, 0), Point(1, 0, 0), Point(0, 1, 0), Point(0, 0, 1)])
  location = mesh.locate(Query(1, 2, 3, denominator: 10))
  expect location.cell.corners == [0, 1, 2, 3]
  expect location.weights == [4, 1, 2, 3] and location.total == 10
}

test "coplanar points contain nothing, not even themselves" {
  expect mesh_of(grid(3)[..each(0..10)]).locate(Query(0, 0, 0)) fails :coplanar
}

test "the hull's surface is inside, and a billionth beyond it isn't" {
  m = each(1, max_coordinate - 1, max_coordinate)
  mesh = mesh_of(grid(3).map(p => Point((p.x - 1) * m, (p.y - 1) * m, (p.z - 1) * m)))
  edge = m * max_denominator
  y = each(-edge, 7, edge)
  expect mesh.locate(Query(edge, y, -y, max_denominator)).weights.has(0)
  expect mesh.locate(Query(edge + 1, y, -y, max_denominator)) fails :outside_hull
}

test "a query may be as far away as an Int goes" {
  far = each(Int.min_value(), -max_coordinate * max_denominator, Int.max_value())
  expect mesh_of(grid(2)).locate(Query(far, far, far, each(1, max_denominator))) fails :outside_hull
}

test "every corner, edge, face and center of a grid is found" {
  mesh = mesh_of(grid(3))
  for p in grid(7) {
    expect_located(mesh, Query(p.x - 1, p.y - 1, p.z - 1, denominator: 2))
  }
}

test "queries beside faces match the model" (
  cloud: Cloud,
  spots: [Spot; 9],
  masses: [Digit; 3],
  nudge: [Nudge; 3],
) {
  mesh = mesh_of(cloud.points(spots))
  expect_located(mesh, near_mean(mesh.points, masses, [0, 0, 0]))
  expect_located(mesh, near_mean(mesh.points, masses, nudge))
}

test "queries anywhere match the model" (
  points: [Point; 8],
  query: Query,
  masses: [Digit; 3],
  nudge: [Nudge; 3],
) {
  mesh = mesh_of(Set.of(points).keys())
  expect_located(mesh, query)
  expect_located(mesh, near_mean(points, masses, nudge))
}
