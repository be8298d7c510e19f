// Inserts a fifth point into one tetrahedron, checks the links, and counts the cells and ghosts.
fn counts_with(fifth: Point) -> (Int, Int) {
  points = [Point(0, 0, 0), Point(6, 0, 0), Point(0, 6, 0), Point(0, 0, 6), fifth]
  var complex = Complex(points, [0, 1, 2, 3]), cells = 0, ghosts = 0
  _ = complex.insert(points, 4, Vertex(each(0..4)))
  for slot, here in complex.slots {
    if complex.is_removed[slot] { continue }
    if here.is_ghost() { ghosts += 1 } else { cells += 1 }
    for face, neighbor in here.neighbors {
      there = complex.slots[neighbor]
      expect not complex.is_removed[neighbor] and there.neighbors.has(Slot(slot))
      expect here.corners.filter(corner => not there.corners.has(corner)) == [here.corners[face]]
    }
  }

  (cells, ghosts)
}

test "a point splits the cell, the face or the edge that it's in" {
  expect counts_with(Point(1, 1, 1)) == (4, 4)
  expect counts_with(Point(1, 1, 0)) == (3, 6)
  expect counts_with(Point(1, 0, 0)) == (2, 6)
}

test "a point outside the hull removes a cell only if it's inside its sphere" {
  expect counts_with(Point(5, 5, 5)) == (3, 6)
  expect counts_with(Point(7, 7, 7)) == (2, 6)
}

test "a point in line with an edge, or in a face's plane, makes no flat cell" {
  expect counts_with(Point(9, 0, 0)) == (2, 6)
  expect counts_with(Point(6, 6, 0)) == (2, 6)
}

test "the live slots are listed once each, whether few slots are vacant or nearly all" {
  // Each pair of steps along two skew lines makes a cell, until a point comes between the lines.
  count = each(10, 1200)
  points = List.filled_by(count, i => if i % 2 == 0 {
    Point(i, 601, 0)
  } else {
    Point(601, i, 4000)
  }) + [Point(600, 600, 2000)]

  var complex = Complex(points, [0, 2, 3, 1])
  for vertex in 4..points.size {
    _ = complex.insert(points, Vertex(vertex), Vertex(vertex - 1))
  }

  live = List.filled_by(complex.slots.size, i => Slot(i)).filter(at => not complex.is_removed[at])
  expect complex.live_slots(0).sorted() == live
  expect (complex.slots.size > slots_per_link * live.size) == (count == 1200)

  // The last insertion's slots are on top, and will be reused in order.
  if count == 1200 {
    expect complex.vacant[complex.vacant.size / 10..].is_sorted()
  }
}
