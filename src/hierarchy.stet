// Starts every walk near its target, with a Delaunay hierarchy.
//
// Above the full complex is one of a random sample of its vertices, then one of a sample of those,
// and so on. A search walks through the sparsest first, and starts in the next from the vertex that
// it reached. Unlike a grid or a tree of boxes, this suits points of any spread, such as boreholes.

import random { Rng }
import ./ball { Ball }
import ./complex { Complex, Slot, has_no_repeats, has_volume }
import ./geometry { Point, Vertex, infinity }

// Each sample has about one in this many of the vertices below it.
const thinning = 32

// If one vertex adds more tetrahedra than this to a sample, the sample may lack one that it needs.
const surge = 32

pub type Hierarchy {
  pub readonly full: Complex,
  samples: List<Complex> = [],  // The densest is first.
  seed: [Vertex; 4],            // Every level starts from this tetrahedron.
  rng: Rng = random.new(0),
}
  claim @full.is_sound() and every sample in @samples { sample.is_sound() }
  claim every vertex in @seed {
    @full.connects(vertex) and every sample in @samples { sample.connects(vertex) }
  }
  // A vertex of one level is in all those below it.
  claim every level, sample in @samples {
    every vertex: Vertex {
      if sample.connects(vertex) {
        @full.connects(vertex) and every lower in 0..level { @samples[lower].connects(vertex) }
      }
    }
  }

pub fn Hierarchy.new(points: [Point], corners: [Vertex; 4]) -> Hierarchy {
  proved require has_volume(points, corners)

  claim result.is_over(points)
  claim every vertex: Vertex { result.full.connects(vertex) == corners.has(vertex) }

  Hierarchy { full: Complex(points, corners), seed: corners }
}

// Connects a vertex, and may sample it. Returns one of its cells in the full complex, or none if
// Complex.insert chose a ghost.
pub fn Hierarchy.insert(edit self, points: [Point], vertex: Vertex) -> Slot? {
  proved require @is_over(points),
    are_sites(points),
    vertex < points.size,
    not @full.connects(vertex)

  claim @is_over(points)
  claim if result is some(slot) { @full.holds_cell(slot) }
  claim every other: Vertex {
    @full.connects(other) == ((old @full).connects(other) or other == vertex)
  }

  var height = 0
  while @rng.below(thinning) == 0 { height += 1 }
  while @samples.size < height { @samples.push(Complex(points, @seed)) }

  made = @full.insert(points, vertex, @vertex_near(points, points[vertex]))
  for level in 0..height {
    invariant every higher, sample in @samples { higher < level or not sample.connects(vertex) }

    size = @samples[level].size()
    cell = @promote(points, vertex, level) else continue
    if @samples[level].size() - size > surge { @relieve(points, level, cell) }
  }

  made
}

// Adds a vertex to a sample. Returns one of its cells there, or none if Complex.insert chose a
// ghost.
fn Hierarchy.promote(edit self, points: [Point], vertex: Vertex, level: Size) -> Slot? {
  proved require @is_over(points), are_sites(points), level < @samples.size, @reaches(vertex, level)
  proved require not @samples[level].connects(vertex)

  claim @is_over(points) and @reaches(vertex, level + 1) and @has_sampled_more(old self, level)
  claim if result is some(slot) { @samples[level].holds_cell(slot) }

  start = @descend(points, points[vertex], level + 1)
  @samples[level].insert(points, vertex, start)
}

// A sample can need more cells than all the points do, as when it has two skew lines and misses the
// few points between them. Those are corners of the full complex's cells in the same place. So this
// takes the one that's deepest in a cell of the sample, whenever it arrived, and samples it too.
fn Hierarchy.relieve(edit self, points: [Point], level: Size, cell: Slot) {
  proved require @is_over(points), are_sites(points)
  proved require level < @samples.size, @samples[level].holds_cell(cell)

  claim @is_over(points) and @has_sampled_more(old self, level)

  corners = @samples[level].slots[cell].positions(points)
  (ball, middle) = (Ball(corners), middle_of(corners))
  there = @full.slots[@full.walk_to(points, middle, @vertex_near(points, middle))]
  candidates = there.corners.filter(vertex => vertex != infinity)
  deepest = candidates.max_by(vertex => ball.depth(points[vertex]))
    else panic("only one corner can be at infinity")
  for lower in 0..level + 1 {
    invariant @is_over(points) and @reaches(deepest, lower) and @has_sampled_more(old self, level)

    if not @samples[lower].has(deepest) { _ = @promote(points, deepest, lower) }
  }
}

fn middle_of(corners: [Point; 4]) -> Point {
  Point { x: corners.sum(p => p.x) / 4, y: corners.sum(p => p.y) / 4, z: corners.sum(p => p.z) / 4 }
}

// Returns a vertex near a point, from which to walk to it in the full complex.
pub fn Hierarchy.vertex_near(self, points: [Point], point: Point) -> Vertex {
  proved require @is_over(points)

  claim never panics
  claim @full.connects(result)

  @descend(points, point, 0)
}

fn Hierarchy.descend(self, points: [Point], point: Point, last_level: Size) -> Vertex {
  proved require @is_over(points), last_level <= @samples.size

  claim never panics
  claim @reaches(result, last_level)

  var vertex = @seed[0]
  for level in reverse last_level..@samples.size {
    // Each search starts from a vertex that its level has too.
    invariant @reaches(vertex, level)

    vertex = @samples[level].vertex_near(points, point, vertex)
  }

  vertex
}

// Whether a vertex is in the full complex, and in this many of the samples.
spec fn Hierarchy.reaches(self, vertex: Vertex, height: Int) -> Bool {
  @full.connects(vertex)
    and every level, sample in @samples { level >= height or sample.connects(vertex) }
}

// Whether the only change is that the samples up to one level have gained vertices.
spec fn Hierarchy.has_sampled_more(self, before: Hierarchy, top: Int) -> Bool {
  identical(@full, before.full)
    and @samples.size == before.samples.size
    and every level, sample in before.samples {
      every vertex: Vertex {
        if sample.connects(vertex) or level > top {
          @samples[level].connects(vertex) == sample.connects(vertex)
        }
      }
    }
}

pub spec fn Hierarchy.is_over(self, points: [Point]) -> Bool {
  has_volume(points, @seed)
    and @full.is_over(points)
    and every sample in @samples { sample.is_over(points) }
}

// Whether each point can be a vertex of its own.
pub spec fn are_sites(points: [Point]) -> Bool {
  points.size <= infinity and has_no_repeats(points)
}
