// Keeps every walk short, with a Delaunay hierarchy.
//
// Above the full complex is one of a random sample of its vertices, then one of a sample of those,
// and so on. A search walks through the sparsest first, and starts in the next from the vertex that
// it reached. Unlike a grid or a tree of boxes, this suits points of any spread, such as boreholes.

import random { Rng }
import ./complex { Complex, Vertex }
import ./geometry { Point }
import ./z_order

// Each sample has about one in this many of the vertices below it.
const thinning = 32

pub type Hierarchy {
  pub readonly full: Complex,
  samples: List<Complex> = [],  // The densest is first.
  seed: [Vertex; 4],            // Every level starts from this tetrahedron.
  rng: Rng = random.new(0),
}

// The corners' volume must be positive.
pub fn Hierarchy.new(points: [Point], corners: [Vertex; 4]) -> Hierarchy {
  Hierarchy { full: Complex(points, corners), seed: corners }
}

// Connects some vertices. No two vertices of the hierarchy may be at the same point.
pub fn Hierarchy.insert_all(edit self, points: [Point], take vertices: List<Vertex>) {
  z_order.arrange(edit vertices, points)
  for vertex in vertices { @insert(points, vertex) }
}

fn Hierarchy.insert(edit self, points: [Point], vertex: Vertex) {
  var height = 0
  while @rng.below(thinning) == 0 { height += 1 }
  while @samples.size < height { @samples.push(Complex(points, @seed)) }

  // Going up, each search only uses the levels that don't have the vertex yet.
  point = points[vertex]
  @full.insert(points, vertex, @vertex_near(points, point))
  for level in 0..height {
    start = @descend(points, point, level + 1)
    @samples[level].insert(points, vertex, start)
  }
}

// Returns a vertex from which the walk to a point in the full complex is short.
pub fn Hierarchy.vertex_near(self, points: [Point], point: Point) -> Vertex {
  @descend(points, point, 0)
}

fn Hierarchy.descend(self, points: [Point], point: Point, last_level: Size) -> Vertex {
  var vertex = @seed[0]
  for sample in reverse @samples[last_level..] {
    vertex = sample.vertex_near(points, point, vertex)
  }

  vertex
}
