// The flat sides of the region's part of one cell. Their corners are found by comparing numbers, so
// two cells always agree about the face between them.

part proofs/sides

import ./field { Field, Limit }
import ./geometry { Corner, Vertex, infinity }

// What a vertex of a surface is, by the indexes of points. Of a crossing's two, the first has a
// number below the limit, and the second has one above it.
pub type Source = measurement(Int) | crossing(Int, Int, Limit)

// Whether a source is a measurement between the limits, or a strict crossing of one. Either way,
// its numbers are finite.
pub spec fn lies_in(source: Source, field: Field) -> Bool {
  match source {
    :measurement(index) => field.knows(index) and field.low <= field.numbers[index] <= field.high
    :crossing(below, above, limit) => field.knows(below)
      and field.knows(above)
      and field.numbers[below]
        < (if limit == :low { field.low } else { field.high })
        < field.numbers[above]
  }
}

// The first `size` sources are the corners of a convex polygon, and no three are in line. With
// fewer than three it has no area.
pub type Polygon { pub readonly sources: [Source; 5], pub readonly size: Int } where 0 <= size <= 5

pub spec fn Polygon.is_in(self, field: Field) -> Bool {
  every at in 0..@size { lies_in(@sources[at], field) }
}

fn Polygon.new() -> Polygon { Polygon { sources: [:measurement(0); 5], size: 0 } }

fn Polygon.add(edit self, source: Source?) {
  corner = source else return
  @sources[@size] = corner
  @size += 1
}

// Returns the same polygon, with its corners listed from another.
pub fn Polygon.starting_at(self, start: Int) -> Polygon {
  proved require 0 <= start < @size

  claim result.size == @size and every edge: Edge { result.flow(edge) == @flow(edge) }
  claim every at in 0..@size { result.sources[at] == @sources[(start + at) % @size] }

  var turned = self
  for at in 0..@size { turned.sources[at] = @sources[(start + at) % @size] }
  turned
}

// Returns a face's corners, counterclockwise as seen from outside the cell.
pub fn face_of(corners: [Vertex; 4], face: Corner) -> [Vertex; 3] {
  [a, b, c, d] = corners
  match face {
    0 => [b, c, d]
    1 => [a, d, c]
    2 => [a, b, d]
    3 => [a, c, b]
  }
}

// Returns the part of a face that's between the limits, running the same way as the face.
pub fn clip(field: Field, face: [Vertex; 3]) -> Polygon {
  proved require field.knows(face[0]), field.knows(face[1]), field.knows(face[2])

  claim never panics
  claim result.is_in(field)
  claim every edge: Edge { result.flow(edge) == face_flow(field, face, edge) }

  [a, b, c] = face
  var polygon = Polygon()
  polygon.clip_edge(field, a, b)
  polygon.clip_edge(field, b, c)
  polygon.clip_edge(field, c, a)
  polygon
}

fn Polygon.clip_edge(edit self, field: Field, from: Vertex, to: Vertex) {
  if field.low <= field.numbers[from] <= field.high { @add(:measurement(from)) }
  is_rising = field.numbers[from] < field.numbers[to]
  @add(crossing(field, from, to, if is_rising { :low } else { :high }))
  @add(crossing(field, from, to, if is_rising { :high } else { :low }))
}

// Returns where a limit cuts through a cell, counterclockwise as seen from outside the region.
pub fn cut(field: Field, corners: [Vertex; 4], limit: Limit) -> Polygon {
  proved require is_thick(field, corners)

  claim never panics
  claim result.is_in(field)
  claim every edge: Edge { result.flow(edge) == -chords(field, corners, limit, edge) }

  (numbers, level) = (field.numbers_at(corners), field.limit(limit))
  if not numbers.any(number => number > level) { return Polygon() }
  bottom = numbers.find_where(number => number < level) else return Polygon()
  cut_over(field, corners[bottom], face_of(corners, bottom), limit)
}

// Seen from a corner below the limit, the cut hides the part of the far face that isn't below it.
fn cut_over(field: Field, bottom: Vertex, face: [Vertex; 3], limit: Limit) -> Polygon {
  proved require field.knows(bottom),
    field.knows(face[0]),
    field.knows(face[1]),
    field.knows(face[2])
  proved require field.numbers[bottom] < field.limit(limit)
  proved require any vertex in face { field.numbers[vertex] > field.limit(limit) }

  claim never panics
  claim result.is_in(field)
  claim every edge: Edge {
    result.flow(edge) == -chords_from(field, bottom, face, limit, edge)
  }

  [a, b, c] = if limit == :high { face } else { [face[0], face[2], face[1]] }
  var polygon = Polygon()
  polygon.cut_edge(field, limit, bottom, a, b)
  polygon.cut_edge(field, limit, bottom, b, c)
  polygon.cut_edge(field, limit, bottom, c, a)
  polygon
}

fn Polygon.cut_edge(
  edit self,
  field: Field,
  limit: Limit,
  bottom: Vertex,
  from: Vertex,
  to: Vertex,
) {
  if field.numbers[from] == field.limit(limit) { @add(:measurement(from)) }
  @add(crossing(field, bottom, from, limit))
  @add(crossing(field, from, to, limit))
}

fn crossing(field: Field, one: Vertex, other: Vertex, limit: Limit) -> Source? {
  level = field.limit(limit)
  if field.numbers[one] < level < field.numbers[other] { return :crossing(one, other, limit) }
  if field.numbers[other] < level < field.numbers[one] { return :crossing(other, one, limit) }
  none
}
