// The flat sides of the region's part of one cell. Their corners are found by comparing numbers, so
// two cells always agree about the face between them.

part proofs/sides

import ./geometry { Corner, Vertex }
import ./requests { Limit, Request, is_thick, number }

// What a vertex of a surface is, by the indexes of points. Of a crossing's two, the first has a
// number below the limit, and the second has one above it.
pub type Source = measurement(Int) | crossing(Int, Int, Limit)

// Whether a source is a measurement between the limits, or a strict crossing of one. Either way,
// its numbers are finite.
pub spec fn lies_in(source: Source, request: Request) -> Bool {
  match source {
    :measurement(index) =>
      request.knows(index) and request.low <= request.numbers[index] <= request.high
    :crossing(below, above, limit) => request.knows(below)
      and request.knows(above)
      and request.numbers[below]
        < (if limit == :low { request.low } else { request.high })
        < request.numbers[above]
  }
}

// The first `size` sources are the corners of a convex polygon, and no three are in line. With
// fewer than three it has no area.
pub type Polygon { pub readonly sources: [Source; 5], pub readonly size: Int } where 0 <= size <= 5

pub spec fn Polygon.is_in(self, request: Request) -> Bool {
  every at in 0..@size { lies_in(@sources[at], request) }
}

fn Polygon.new() -> Polygon { Polygon { sources: [:measurement(0); 5], size: 0 } }

fn Polygon.add(edit self, source: Source?) {
  corner = source else return
  @sources[@size] = corner
  @size += 1
}

// Returns the same polygon, with its corners listed from another.
pub fn Polygon.starting_at(self, start: Int) -> Polygon {
  proved require 0 <= start < @size

  claim result.size == @size and every edge: Edge { result.flow(edge) == @flow(edge) }
  claim every at in 0..@size { result.sources[at] == @sources[(start + at) % @size] }

  var turned = self
  for at in 0..@size { turned.sources[at] = @sources[(start + at) % @size] }
  turned
}

// Returns a face's corners, counterclockwise as seen from outside the cell.
pub fn face_of(corners: [Vertex; 4], face: Corner) -> [Vertex; 3] {
  [a, b, c, d] = corners
  match face {
    0 => [b, c, d]
    1 => [a, d, c]
    2 => [a, b, d]
    3 => [a, c, b]
  }
}

// Returns the part of a face that's between the limits, running the same way as the face.
pub fn clip(request: Request, face: [Vertex; 3]) -> Polygon {
  proved require request.knows(face[0]), request.knows(face[1]), request.knows(face[2])

  claim never panics
  claim result.is_in(request)
  claim every edge: Edge { result.flow(edge) == face_flow(request, face, edge) }

  [a, b, c] = face
  var polygon = Polygon()
  polygon.clip_edge(request, a, b)
  polygon.clip_edge(request, b, c)
  polygon.clip_edge(request, c, a)
  polygon
}

fn Polygon.clip_edge(edit self, request: Request, from: Vertex, to: Vertex) {
  if request.low <= request.numbers[from] <= request.high { @add(:measurement(from)) }
  is_rising = request.numbers[from] < request.numbers[to]
  @add(crossing(request, from, to, if is_rising { :low } else { :high }))
  @add(crossing(request, from, to, if is_rising { :high } else { :low }))
}

// Returns where a limit cuts through a cell, counterclockwise as seen from outside the region.
pub fn cut(request: Request, corners: [Vertex; 4], limit: Limit) -> Polygon {
  proved require is_thick(request, corners)

  claim never panics
  claim result.is_in(request)
  claim every edge: Edge { result.flow(edge) == -chords(request, corners, limit, edge) }

  (numbers, level) = (request.numbers_at(corners), request.limit(limit))
  if not numbers.any(number => number > level) { return Polygon() }
  bottom = numbers.find_where(number => number < level) else return Polygon()
  cut_over(request, corners[bottom], face_of(corners, bottom), limit)
}

// Seen from a corner below the limit, the cut hides the part of the far face that isn't below it.
fn cut_over(request: Request, bottom: Vertex, face: [Vertex; 3], limit: Limit) -> Polygon {
  proved require request.knows(bottom),
    request.knows(face[0]),
    request.knows(face[1]),
    request.knows(face[2])
  proved require request.numbers[bottom] < request.limit(limit)
  proved require any vertex in face { request.numbers[vertex] > request.limit(limit) }

  claim never panics
  claim result.is_in(request)
  claim every edge: Edge {
    result.flow(edge) == -chords_from(request, bottom, face, limit, edge)
  }

  [a, b, c] = if limit == :high { face } else { [face[0], face[2], face[1]] }
  var polygon = Polygon()
  polygon.cut_edge(request, limit, bottom, a, b)
  polygon.cut_edge(request, limit, bottom, b, c)
  polygon.cut_edge(request, limit, bottom, c, a)
  polygon
}

fn Polygon.cut_edge(
  edit self,
  request: Request,
  limit: Limit,
  bottom: Vertex,
  from: Vertex,
  to: Vertex,
) {
  if request.numbers[from] == request.limit(limit) { @add(:measurement(from)) }
  @add(crossing(request, bottom, from, limit))
  @add(crossing(request, from, to, limit))
}

fn crossing(request: Request, one: Vertex, other: Vertex, limit: Limit) -> Source? {
  level = request.limit(limit)
  if request.numbers[one] < level < request.numbers[other] { return :crossing(one, other, limit) }
  if request.numbers[other] < level < request.numbers[one] { return :crossing(other, one, limit) }
  none
}
