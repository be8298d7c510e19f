import tetrahedra { Cell, Duplicate, Mesh, Point, Query, StaleCell }

fn one_cell() -> Mesh<Text> {
  var mesh = Mesh<Text>.new()
  expect mesh.insert(Point(0, 0, 0), "origin") == 0
  expect mesh.insert(Point(6, 0, 0), "east") == 1
  expect mesh.insert(Point(0, 6, 0), "north") == 2
  expect mesh.insert(Point(0, 0, 6), "up") == 3
  mesh
}

test "points wait while they're coplanar, and are all connected once one isn't" {
  var mesh = Mesh<Int>.new()
  expect mesh.is_coplanar()
  for i in 0..16 {
    _ = mesh.insert(Point(i / 4, i % 4, i), i)
    expect mesh.is_coplanar() and mesh.cells().is_empty()
  }

  _ = mesh.insert(Point(0, 0, each(-1, 1)), 16)
  expect not mesh.is_coplanar() and mesh.cells().size == 18
}

test "a second value at a point is refused, but the first can be replaced" {
  var mesh = one_cell()
  east = Point(6, 0, 0)
  expect mesh.insert(east, "again") fails Duplicate { point: Point { x: 6, y: 0, z: 0 } }
  expect mesh.find(east) == 1 and mesh.find(Point(1, 1, 1)) is none
  expect mesh.replace_value(1, "again") == "east"
  expect mesh.values == ["origin", "again", "north", "up"]
}

test "a cell can be used until an insertion removes it" {
  var mesh = one_cell()
  first = mesh.cells()[0]
  expect mesh.neighbors(first).all(neighbor => neighbor is none)

  _ = mesh.insert(Point(7, 7, 7), "far")
  expect mesh.neighbors(first)[0]?.corners.sorted() == [1, 2, 3, 4]
  expect Set<Cell>.of(mesh.cells()).has(first)

  for x in 1..4 {
    _ = mesh.insert(Point(x, 1, 1), "inside")
    expect mesh.neighbors(first) fails StaleCell {}
  }
}

test "a batch with a duplicate adds nothing" {
  var mesh = one_cell()
  repeated = each(Point(6, 0, 0), Point(6, 1, 1))
  expect mesh.insert_all([(Point(6, 1, 1), "new"), (repeated, "again")]) fails Duplicate { .. }
  expect mesh.points.size == 4 and mesh.cells().size == 1

  mesh.insert_all([(Point(6, 1, 1), "new"), (Point(1, 1, 1), "newer")])
  expect mesh.values[4..] == ["new", "newer"] and mesh.find(Point(1, 1, 1)) == 5
}

fn one_face() -> Mesh<F64> {
  var mesh = Mesh<F64>.new()
  mesh.insert_all([(Point(0, 0, 0), 0.0), (Point(6, 0, 0), 6.0), (Point(0, 6, 0), 6.0)])
  mesh
}

// Returns what a call's failure says.
fn refusal<T, E: Shown>(call: fn() -> T fails E) -> Text {
  _ = call() catch reason { return "{reason}" }
  "it wasn't refused"
}

test "a refused batch leaves coplanar points waiting, though it would have made a cell" {
  var mesh = one_face()
  expect refusal(() => mesh.insert_all([(Point(0, 0, 6), 6.0), (Point(6, 0, 0), 6.0)]))
    == "there is already a value at (6, 0, 0)"
  expect mesh.is_coplanar() and mesh.points.size == 3

  expect mesh.insert(Point(0, 0, 6), 6.0) == 3
  expect mesh.blend(Query(1, 1, 0), n => n) == 2.0
}

test "a blend and a measure say why they're refused" {
  (mesh, coplanar) = (one_face(), "the points are all coplanar, so there are no cells yet")
  expect refusal(() => mesh.blend(Query(1, 1, 0), n => n)) == coplanar
  expect refusal(() => mesh.measure(0.0, 1.0, n => n)) == coplanar
  expect refusal(() => mesh.measure(2.0, 1.0, n => n))
    == "a limit is NaN, or the low one is above the high one, or the longest edge is negative"
}

test "a location still blends after an insertion has removed its cell" {
  var mesh = one_face()
  _ = mesh.insert(Point(0, 0, 6), 6.0)
  earlier = mesh.locate(Query(1, 1, 1))
  _ = mesh.insert(Point(1, 1, 1), 100.0)
  expect earlier.blend(mesh.values, n => n) == 3.0
  expect mesh.blend(Query(1, 1, 1), n => n) == 100.0
  expect refusal(() => mesh.neighbors(earlier.cell)) == "the cell is no longer in the mesh"
}
