// Outlines the region between two limits with triangles, a cell at a time.

part proofs/closure

import ./complex { Complex, Slot, has_no_repeats, links_are_mutual }
import ./geometry { Corner, Point, Vertex }
import ./polygons {
  Edge, Polygon, Source, are_opposite, clip, cut, face_flow, face_of, faces_leave_chords, lies_in,
  opposite_faces_cancel,
}
import ./proofs/facets { Corners, Sites, far_corner, is_across }
import ./proofs/vectors { Vector, volume_of }
import ./ramp { Ramp }
import ./requests { Beyond, Request, has_part }

pub data Surface { vertices: List<SurfaceVertex>, triangles: List<Triangle> }

pub data SurfaceVertex { source: Source, x: F64, y: F64, z: F64 }

// The vertices are indexes in the surface's list, counterclockwise as seen from outside the region.
pub data Triangle { vertices: [Int; 3], beyond: Beyond }

// Whether the triangles run as often in one direction as in the other, between any two vertices.
pub spec fn Surface.is_closed(self) -> Bool {
  every from in 0..@vertices.size {
    every to in 0..@vertices.size {
      @triangles.sum(triangle => triangle.runs(from, to))
        == @triangles.sum(triangle => triangle.runs(to, from))
    }
  }
}

spec fn Triangle.runs(self, from: Int, to: Int) -> Int {
  [a, b, c] = @vertices
  Int(a == from and b == to) + Int(b == from and c == to) + Int(c == from and a == to)
}

// Whether the vertices are just those that the triangles use, and each is listed once.
pub spec fn Surface.is_tidy(self) -> Bool {
  (every triangle in @triangles { triangle.is_within(@vertices.size) })
    and (every at in 0..@vertices.size { @uses(at) })
    and every at, vertex in @vertices {
      every before in 0..at { @vertices[before].source != vertex.source }
    }
}

spec fn Surface.uses(self, index: Int) -> Bool {
  any triangle in @triangles { triangle.vertices.has(index) }
}

spec fn Triangle.is_within(self, count: Int) -> Bool {
  [a, b, c] = @vertices
  0 <= a < count and 0 <= b < count and 0 <= c < count
}

// Whether each vertex is a measurement between the limits, or a strict crossing of one.
pub spec fn keeps_to(surface: Surface, request: Request) -> Bool {
  every vertex in surface.vertices { lies_in(vertex.source, request) }
}

pub fn outline(complex: Complex, request: Request) -> Surface {
  proved require complex.is_sound(), complex.connects(0)

  claim result.is_closed() and result.is_tidy() and keeps_to(result, request)

  var draft = Draft {}
  slots = complex.live_slots(0)
  for at, slot in slots {
    invariant every edge: Edge {
      draft.surface.flow(edge) == -slots[..at].sum(done => inner_flow(complex, request, done, edge))
    }

    draft.add_cell(complex, slot, request)
  }

  prove every edge: Edge { draft.surface.flow(edge) == 0 } by {
    inner_faces_cancel(complex, request, slots, edge)
  }

  proof no_flow_is_closed(draft.surface)
  take draft.surface
}

type Draft {
  surface: Surface = Surface { vertices: [], triangles: [] },
  indexes: Map<Source, Int> = Map(),
}

// Adds the sides of the region's part of a cell, but for those that it shares with another part.
fn Draft.add_cell(edit self, complex: Complex, slot: Slot, request: Request) {
  proved require @is_sound(request), @surface.is_tidy(), complex.is_live(slot)

  claim @is_sound(request) and @surface.is_tidy()
  claim every edge: Edge {
    @surface.flow(edge) == (old @surface).flow(edge) - inner_flow(complex, request, slot, edge)
  } by {
    faces_leave_chords(request, complex.corners(slot), edge)
  }

  cell = complex.slots[slot]
  if not request.includes(cell.corners) { return }

  @add(cut(request, cell.corners, :low), :lower, request)
  @add(cut(request, cell.corners, :high), :higher, request)
  spec after_cuts = @surface
  for face in 0..4 {
    invariant every edge: Edge {
      @surface.flow(edge) == after_cuts.flow(edge) + outer_flow(complex, request, slot, face, edge)
    }

    beyond = request.exclusion(complex.slots[cell.neighbors[face]].corners) else continue
    @add(clip(request, face_of(cell.corners, face)), beyond, request)
  }
}

// Adds a polygon as a fan of triangles.
fn Draft.add(edit self, polygon: Polygon, beyond: Beyond, request: Request) {
  proved require @is_sound(request), @surface.is_tidy(), polygon.is_in(request)

  claim @is_sound(request) and @surface.is_tidy()
  claim every edge: Edge {
    @surface.flow(edge) == (old @surface).flow(edge) + polygon.flow(edge)
  }

  if polygon.size < 3 { return }
  fan = polygon.starting_at(hub(polygon, request.points))
  ring = @indexes_of(fan, request)
  proof listing_keeps_flow(old self, self, fan, ring)
  spec listed = @surface
  for at in 2..fan.size {
    invariant every triangle in @surface.triangles { triangle.is_within(listed.vertices.size) }
    invariant every done in 0..at { at == 2 or @surface.uses(ring[done]) }
    invariant every edge: Edge {
      @surface.flow(edge) == listed.flow(edge) + fan.first_flow(at, edge)
    }

    triangle = Triangle { vertices: [ring[0], ring[at - 1], ring[at]], beyond }
    prove every edge: Edge {
      triangle.flow(listed.vertices, edge)
        == fan.first_flow(at + 1, edge) - fan.first_flow(at, edge)
    }

    @surface.triangles.push(triangle)
  }
}

// Returns the indexes of a polygon's corners, after listing those that are new.
fn Draft.indexes_of(edit self, polygon: Polygon, request: Request) -> [Int; 5] {
  proved require @is_sound(request), polygon.is_in(request)

  claim @is_sound(request) and @has_listed(old self, polygon, result, polygon.size)

  var ring = [0; 5]
  for at in 0..polygon.size {
    (source, next) = (polygon.sources[at], @surface.vertices.size)
    ring[at] = @indexes.get_or_insert(source, next)
    if ring[at] == next { @surface.vertices.push(place(source, request)) }
  }

  ring
}

// Chooses the corner that a fan spreads from. Indexes and the order of a cell's corners depend on
// how the points arrived, so this only goes by where they are.
fn hub(polygon: Polygon, points: [Point]) -> Int {
  claim result == 0 or 0 < result < polygon.size

  var best = 0
  for at in 1..polygon.size {
    if rank(polygon.sources[at], points) < rank(polygon.sources[best], points) { best = at }
  }

  best
}

fn rank(source: Source, points: [Point]) -> (Point, Point, Bool) {
  match source {
    :measurement(index) => (points[index], points[index], false)
    :crossing(below, above, limit) => (points[below], points[above], limit == :high)
  }
}

// A crossing is always worked out from its lower end, so it rounds alike for any order of points.
fn place(source: Source, request: Request) -> SurfaceVertex {
  claim result.source == source

  (from, to, share) = match source {
    :measurement(index) => (request.points[index], request.points[index], 0.0)
    :crossing(below, above, limit) => {
      edge = Ramp { from: request.numbers[below], to: request.numbers[above] }
      (request.points[below], request.points[above], edge.at(request.limit(limit)))
    }
  }

  SurfaceVertex {
    source,
    x: F64(from.x) + share * F64(to.x - from.x),
    y: F64(from.y) + share * F64(to.y - from.y),
    z: F64(from.z) + share * F64(to.z - from.z),
  }
}
