// Counts and measures edges, for the tests, the scripts and the benchmark.

import tetrahedra { Cell, Mesh, Surface }

// Whether the triangles run along each edge as often in one direction as in the other.
pub fn is_closed(surface: Surface) -> Bool {
  var runs = Map<(Int, Int), Int>()
  for triangle in surface.triangles {
    [a, b, c] = triangle.vertices
    for edge in [(a, b), (b, c), (c, a)] { runs.increment(edge) }
  }

  runs.all((edge, count) => runs.get((edge.1, edge.0)) == count)
}

// Returns the length of a cell's longest edge, rounded down.
pub fn longest_edge_of<Value: Owned>(mesh: Mesh<Value>, cell: Cell) -> Int {
  var longest_square: u64 = 0
  for from in cell.corners {
    for to in cell.corners {
      (a, b) = (mesh.points[from], mesh.points[to])
      square = [a.x - b.x, a.y - b.y, a.z - b.z].sum(step => u64(step * step))
      longest_square = max(longest_square, square)
    }
  }

  Int(longest_square.isqrt())
}
