import tetrahedra { Cell, Mesh, Point, StaleCell }
import ./clouds { Cloud, Spot, grid, mesh_of }

fn expect_usable_only_if_listed(mesh: Mesh<Int>, held: [Cell]) {
  listed = Set.of(mesh.cells())
  for cell in held {
    if listed.has(cell) {
      expect mesh.neighbors(cell).filter_map(other => other).all(other => listed.has(other))
    } else {
      expect mesh.neighbors(cell) fails StaleCell {}
    }
  }
}

// Holds on to every cell that the mesh ever has, and tries them all after each batch.
fn expect_held_cells_expire(points: [Point], batch_size: Int) {
  var mesh = Mesh<Int>.new(), held = Map<List<Int>, Cell>()
  for batch in points.chunks(batch_size) {
    earlier = Set.of(mesh.cells())
    mesh.insert_all(batch.map(point => (point, 0)))

    // A cell that stays is the same Cell, and one that's removed never comes back.
    for cell in mesh.cells() {
      expect held.put(cell.corners.sorted(), cell) is none or earlier.has(cell)
    }

    expect_usable_only_if_listed(mesh, held.values())
  }
}

test "a cell is refused from when it's removed, and not before" (cloud: Cloud, spots: [Spot; 20]) {
  expect_held_cells_expire(cloud.points(spots), each(1, 5))
}

test "a stale cell is refused however often its slot is reused" {
  expect_held_cells_expire(grid(5), 1)
}

test "another mesh's cell is refused, unless this one lists it too" (
  cloud: Cloud,
  ours: List<Spot>,
  theirs: [Spot; 20],
) {
  expect_usable_only_if_listed(mesh_of(cloud.points(ours)), mesh_of(cloud.points(theirs)).cells())
}

test "a copy keeps the cells that the original loses" {
  var mesh = mesh_of(grid(2).map(p => Point(2 * p.x, 2 * p.y, 2 * p.z)))
  kept = copy mesh
  _ = mesh.insert(Point(1, 1, 1), 0)
  expect kept.cells().size == 6
  for cell in kept.cells() {
    expect kept.neighbors(cell) succeeds
    expect mesh.neighbors(cell) fails StaleCell {}
  }
}
