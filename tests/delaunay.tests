import random
import tetrahedra { Mesh, Point }
import ./clouds { Cloud, Spot, grid, mesh_of, shapes, shell }
import ./model { expect_delaunay }

fn shuffled(take points: List<Point>, seed: Int) -> List<Point> {
  var rng = random.new(seed)
  rng.shuffle(edit points)
  points
}

test "the rules hold after each insertion" (cloud: Cloud, spots: [Spot; 9]) {
  var mesh = Mesh<Int>.new()
  for point in cloud.points(spots) {
    _ = mesh.insert(point, 0)
    expect_delaunay(mesh)
  }
}

test "the rules hold for points anywhere in the range" (points: [Point; 12]) {
  expect_delaunay(mesh_of(Set.of(points).keys()))
}

test "the rules hold for a cloud that's half full, or full" {
  points = each(Cloud.all).points(grid(4).map(p => Spot { i: p.x, j: p.y, k: p.z }))
  expect_delaunay(mesh_of(shuffled(points, each(0..2))[..points.size / each(1, 2)]))
}

test "the order of the points doesn't change the cells" (
  cloud: Cloud,
  spots: List<Spot>,
  seed: Int,
) {
  points = cloud.points(spots)
  expect shapes(mesh_of(shuffled(points, seed))) == shapes(mesh_of(points.sorted()))
}

test "every cube of a grid is cut into the same six cells" {
  cells = shapes(mesh_of(shuffled(grid(7), each(0..3))))
  expect cells.size == 6 * 6 * 6 * 6
  expect cells.all(cell => cell[3] == Point(cell[0].x + 1, cell[0].y + 1, cell[0].z + 1))
}

test "points that are all on one sphere are connected, and its center then replaces every cell" {
  points = shell(9)
  var mesh = mesh_of(shuffled(points, 1))
  expect points.size == 102
  expect_delaunay(mesh)
  expect shapes(mesh) == shapes(mesh_of(points))
    and shapes(mesh) == shapes(mesh_of(points.reversed()))

  center = mesh.insert(Point(0, 0, 0), 0)
  expect_delaunay(mesh)
  expect mesh.cells().all(cell => cell.corners.has(center))
}

test "batches give the same cells as single insertions" (
  cloud: Cloud,
  spots: List<Spot>,
  size: u8,
) {
  points = cloud.points(spots)
  var mesh = Mesh<Int>.new()
  for batch in points.chunks(Int(size) + 1) {
    mesh.insert_all(batch.map(point => (point, 0)))
    mesh.insert_all([])
  }

  expect mesh.points == points and shapes(mesh) == shapes(mesh_of(points))
}
