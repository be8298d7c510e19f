// Outlines the region between two limits with triangles, a cell at a time.

import ./complex { Complex }
import ./field { Beyond, Field, Ramp }
import ./geometry { Point }
import ./polygons { Polygon, Source, clip, cut, face_of }

pub data Surface { vertices: List<SurfaceVertex>, triangles: List<Triangle> }

pub data SurfaceVertex { source: Source, x: F64, y: F64, z: F64 }

// The vertices are indexes in the surface's list, counterclockwise as seen from outside the region.
pub data Triangle { vertices: [Int; 3], beyond: Beyond }

pub fn outline(complex: Complex, points: [Point], field: Field) -> Surface {
  proved require complex.is_sound(), complex.is_over(points), complex.connects(0)

  var draft = Draft {}
  for slot in complex.live_slots(0) {
    cell = complex.slots[slot]
    if field.exclusion(cell.corners) is not none { continue }

    draft.add(points, cut(field, cell.corners, :low), :lower)
    draft.add(points, cut(field, cell.corners, :high), :higher)
    for face in 0..4 {
      beyond = field.exclusion(complex.slots[cell.neighbors[face]].corners) else continue
      draft.add(points, clip(field, face_of(cell.corners, face)), beyond)
    }
  }

  Surface {
    vertices: draft.indexes.map((source, _) => place(source, points, field)),
    triangles: take draft.triangles,
  }
}

// A surface so far. Its sources are numbered in the order in which they were added.
type Draft { indexes: Map<Source, Int> = Map(), triangles: List<Triangle> = [] }

// Adds a polygon as a fan of triangles.
fn Draft.add(edit self, points: [Point], polygon: Polygon, beyond: Beyond) {
  if polygon.size < 3 { return }
  start = hub(polygon, points)
  first = @index_of(polygon.sources[start])
  var previous = @index_of(polygon.sources[(start + 1) % polygon.size])
  for step in 2..polygon.size {
    next = @index_of(polygon.sources[(start + step) % polygon.size])
    @triangles.push(Triangle { vertices: [first, previous, next], beyond })
    previous = next
  }
}

fn Draft.index_of(edit self, source: Source) -> Int {
  @indexes.get_or_insert(source, @indexes.size)
}

// Chooses the corner that a fan spreads from. Indexes and the order of a cell's corners depend on
// how the points arrived, so this only goes by where they are.
fn hub(polygon: Polygon, points: [Point]) -> Int {
  var best = 0
  for at in 1..polygon.size {
    if rank(polygon.sources[at], points) < rank(polygon.sources[best], points) { best = at }
  }

  best
}

fn rank(source: Source, points: [Point]) -> (Point, Point, Bool) {
  match source {
    :measurement(index) => (points[index], points[index], false)
    :crossing(below, above, limit) => (points[below], points[above], limit == :high)
  }
}

// A crossing is always worked out from its lower end, so it rounds alike for any order of points.
fn place(source: Source, points: [Point], field: Field) -> SurfaceVertex {
  (from, to, share) = match source {
    :measurement(index) => (points[index], points[index], 0.0)
    :crossing(below, above, limit) => {
      edge = Ramp { from: field.numbers[below], to: field.numbers[above] }
      (points[below], points[above], edge.at(field.limit(limit)))
    }
  }

  SurfaceVertex {
    source,
    x: F64(from.x) + share * F64(to.x - from.x),
    y: F64(from.y) + share * F64(to.y - from.y),
    z: F64(from.z) + share * F64(to.z - from.z),
  }
}
