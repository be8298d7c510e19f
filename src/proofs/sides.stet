// Shows that the sides of the region's part of a cell are closed.
//
// The flow along an edge is how often some polygons run along it, less how often they run back. A
// clipped face's flow is that of the face's three edges and of a chord at each limit. An edge is in
// two faces, which run opposite ways, and the chords at a limit are the cut, run backward.

part of polygons

pub spec data Edge { from: Source, to: Source }

pub spec fn Edge.run(self, from: Source, to: Source) -> Int {
  Int(from == @from and to == @to) - Int(from == @to and to == @from)
}

pub spec fn Polygon.flow(self, edge: Edge) -> Int { @first_flow(@size, edge) }

// The flow of the polygon that the first few corners make.
pub spec fn Polygon.first_flow(self, count: Int, edge: Edge) -> Int {
  [a, b, c, d, e] = @sources
  match count {
    3 => edge.run(a, b) + edge.run(b, c) + edge.run(c, a)
    4 => edge.run(a, b) + edge.run(b, c) + edge.run(c, d) + edge.run(d, a)
    5 => edge.run(a, b) + edge.run(b, c) + edge.run(c, d) + edge.run(d, e) + edge.run(e, a)
    else => 0
  }
}

spec fn number(field: Field, vertex: Vertex) -> F64 { field.numbers.get(vertex) else 0.0 }

// Whether a vertex is on the side of a limit that's away from the region.
spec fn is_past(field: Field, vertex: Vertex, limit: Limit) -> Bool {
  if limit == :low { number(field, vertex) < field.low } else { number(field, vertex) > field.high }
}

// Where an edge comes back to a limit, from a vertex that's past it to one that isn't.
spec fn entry(field: Field, from: Vertex, to: Vertex, limit: Limit) -> Source {
  if number(field, to) == field.limit(limit) { return :measurement(to) }
  if limit == :low { :crossing(from, to, limit) } else { :crossing(to, from, limit) }
}

// Where the region's part of an edge starts.
spec fn start(field: Field, from: Vertex, to: Vertex) -> Source {
  if is_past(field, from, :low) { return entry(field, from, to, :low) }
  if is_past(field, from, :high) { entry(field, from, to, :high) } else { :measurement(from) }
}

spec fn along(field: Field, from: Vertex, to: Vertex, edge: Edge) -> Int {
  opaque
  if is_past(field, from, :low) and is_past(field, to, :low) { return 0 }
  if is_past(field, from, :high) and is_past(field, to, :high) { return 0 }
  edge.run(start(field, from, to), start(field, to, from))
}

// The flow of a chord that has `tip` on one side, and the face's other two corners on the other.
spec fn chord_by(
  field: Field,
  tip: Vertex,
  next: Vertex,
  last: Vertex,
  limit: Limit,
  edge: Edge,
) -> Int {
  opaque
  match (is_past(field, tip, limit), is_past(field, next, limit), is_past(field, last, limit)) {
    (true, false, false) => edge.run(entry(field, tip, last, limit), entry(field, tip, next, limit))
    (false, true, true) => edge.run(entry(field, next, tip, limit), entry(field, last, tip, limit))
    else => 0
  }
}

spec fn chord(field: Field, face: [Vertex; 3], limit: Limit, edge: Edge) -> Int {
  [a, b, c] = face
  chord_by(field, a, b, c, limit, edge)
    + chord_by(field, b, c, a, limit, edge)
    + chord_by(field, c, a, b, limit, edge)
}

pub spec fn face_flow(field: Field, face: [Vertex; 3], edge: Edge) -> Int {
  opaque
  [a, b, c] = face
  along(field, a, b, edge)
    + along(field, b, c, edge)
    + along(field, c, a, edge)
    + chord(field, face, :low, edge)
    + chord(field, face, :high, edge)
}

pub spec fn chords(field: Field, corners: [Vertex; 4], limit: Limit, edge: Edge) -> Int {
  opaque
  chord(field, face_of(corners, 0), limit, edge)
    + chord(field, face_of(corners, 1), limit, edge)
    + chord(field, face_of(corners, 2), limit, edge)
    + chord(field, face_of(corners, 3), limit, edge)
}

// Whether the region has some thickness in a cell.
pub spec fn is_thick(field: Field, corners: [Vertex; 4]) -> Bool {
  [a, b, c, d] = corners
  (p, q, r, s) = (number(field, a), number(field, b), number(field, c), number(field, d))
  (low, high) = (field.low, field.high)
  field.knows(a)
    and field.knows(b)
    and field.knows(c)
    and field.knows(d)
    and a != infinity
    and b != infinity
    and c != infinity
    and d != infinity
    and ((low <= p <= high and low <= q <= high and low <= r <= high and low <= s <= high)
      or (low < high
        and (p > low or q > low or r > low or s > low)
        and (p < high or q < high or r < high or s < high)))
}

proof fn turning_back_negates(field: Field, face: [Vertex; 3], edge: Edge) {
  spec a = face[0]
  spec b = face[1]
  spec c = face[2]

  claim along(field, b, a, edge) == -along(field, a, b, edge)
  claim along(field, c, b, edge) == -along(field, b, c, edge)
  claim along(field, a, c, edge) == -along(field, c, a, edge)
  claim every limit: Limit {
    chord(field, [a, c, b], limit, edge) == -chord(field, face, limit, edge)
  }
}

pub proof fn faces_leave_chords(field: Field, corners: [Vertex; 4], edge: Edge) {
  claim face_flow(field, face_of(corners, 0), edge)
      + face_flow(field, face_of(corners, 1), edge)
      + face_flow(field, face_of(corners, 2), edge)
      + face_flow(field, face_of(corners, 3), edge)
    == chords(field, corners, :low, edge) + chords(field, corners, :high, edge)

  turning_back_negates(field, face_of(corners, 0), edge)
  turning_back_negates(field, face_of(corners, 1), edge)
}

// Whether two faces have the same corners, and run opposite ways.
pub spec fn are_opposite(face: [Vertex; 3], other: [Vertex; 3]) -> Bool {
  [a, b, c] = face
  other == [a, c, b] or other == [c, b, a] or other == [b, a, c]
}

pub proof fn opposite_faces_cancel(
  field: Field,
  face: [Vertex; 3],
  other: [Vertex; 3],
  edge: Edge,
) {
  require are_opposite(face, other)

  claim face_flow(field, face, edge) + face_flow(field, other, edge) == 0

  turning_back_negates(field, face, edge)
}

// The same chords, with each face turned to start from one corner.
spec fn chords_from(field: Field, tip: Vertex, face: [Vertex; 3], limit: Limit, edge: Edge) -> Int {
  [a, b, c] = face
  chord(field, face, limit, edge)
    + chord(field, [tip, b, a], limit, edge)
    + chord(field, [tip, c, b], limit, edge)
    + chord(field, [tip, a, c], limit, edge)
}
