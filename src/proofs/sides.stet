// Shows that the sides of the region's part of a cell are closed.
//
// The flow along an edge is how often some polygons run along it, less how often they run back. A
// clipped face's flow is that of the face's three edges and of a chord at each limit. An edge is in
// two faces, which run opposite ways, and the chords at a limit are the cut, run backward.

part of polygons

pub spec data Edge { from: Source, to: Source }

pub spec fn Edge.run(self, from: Source, to: Source) -> Int {
  Int(from == @from and to == @to) - Int(from == @to and to == @from)
}

pub spec fn Polygon.flow(self, edge: Edge) -> Int { @first_flow(@size, edge) }

// The flow of the polygon that the first few corners make.
pub spec fn Polygon.first_flow(self, count: Int, edge: Edge) -> Int {
  [a, b, c, d, e] = @sources
  match count {
    3 => edge.run(a, b) + edge.run(b, c) + edge.run(c, a)
    4 => edge.run(a, b) + edge.run(b, c) + edge.run(c, d) + edge.run(d, a)
    5 => edge.run(a, b) + edge.run(b, c) + edge.run(c, d) + edge.run(d, e) + edge.run(e, a)
    else => 0
  }
}

// Whether a vertex is on the side of a limit that's away from the region.
spec fn is_past(request: Request, vertex: Vertex, limit: Limit) -> Bool {
  if limit == :low {
    number(request, vertex) < request.low
  } else {
    number(request, vertex) > request.high
  }
}

// Where an edge comes back to a limit, from a vertex that's past it to one that isn't.
spec fn entry(request: Request, from: Vertex, to: Vertex, limit: Limit) -> Source {
  if number(request, to) == request.limit(limit) { return :measurement(to) }
  if limit == :low { :crossing(from, to, limit) } else { :crossing(to, from, limit) }
}

// Where the region's part of an edge starts.
spec fn start(request: Request, from: Vertex, to: Vertex) -> Source {
  if is_past(request, from, :low) { return entry(request, from, to, :low) }
  if is_past(request, from, :high) { entry(request, from, to, :high) } else { :measurement(from) }
}

spec fn along(request: Request, from: Vertex, to: Vertex, edge: Edge) -> Int {
  opaque
  if is_past(request, from, :low) and is_past(request, to, :low) { return 0 }
  if is_past(request, from, :high) and is_past(request, to, :high) { return 0 }
  edge.run(start(request, from, to), start(request, to, from))
}

// The flow of a chord that has `tip` on one side, and the face's other two corners on the other.
spec fn chord_by(
  request: Request,
  tip: Vertex,
  next: Vertex,
  last: Vertex,
  limit: Limit,
  edge: Edge,
) -> Int {
  opaque
  match (
    is_past(request, tip, limit),
    is_past(request, next, limit),
    is_past(request, last, limit),
  ) {
    (true, false, false) =>
      edge.run(entry(request, tip, last, limit), entry(request, tip, next, limit))
    (false, true, true) =>
      edge.run(entry(request, next, tip, limit), entry(request, last, tip, limit))
    else => 0
  }
}

spec fn chord(request: Request, face: [Vertex; 3], limit: Limit, edge: Edge) -> Int {
  [a, b, c] = face
  chord_by(request, a, b, c, limit, edge)
    + chord_by(request, b, c, a, limit, edge)
    + chord_by(request, c, a, b, limit, edge)
}

pub spec fn face_flow(request: Request, face: [Vertex; 3], edge: Edge) -> Int {
  opaque
  [a, b, c] = face
  along(request, a, b, edge)
    + along(request, b, c, edge)
    + along(request, c, a, edge)
    + chord(request, face, :low, edge)
    + chord(request, face, :high, edge)
}

pub spec fn chords(request: Request, corners: [Vertex; 4], limit: Limit, edge: Edge) -> Int {
  opaque
  chord(request, face_of(corners, 0), limit, edge)
    + chord(request, face_of(corners, 1), limit, edge)
    + chord(request, face_of(corners, 2), limit, edge)
    + chord(request, face_of(corners, 3), limit, edge)
}

proof fn turning_back_negates(request: Request, face: [Vertex; 3], edge: Edge) {
  spec a = face[0]
  spec b = face[1]
  spec c = face[2]

  claim along(request, b, a, edge) == -along(request, a, b, edge)
  claim along(request, c, b, edge) == -along(request, b, c, edge)
  claim along(request, a, c, edge) == -along(request, c, a, edge)
  claim every limit: Limit {
    chord(request, [a, c, b], limit, edge) == -chord(request, face, limit, edge)
  }
}

pub proof fn faces_leave_chords(request: Request, corners: [Vertex; 4], edge: Edge) {
  claim face_flow(request, face_of(corners, 0), edge)
      + face_flow(request, face_of(corners, 1), edge)
      + face_flow(request, face_of(corners, 2), edge)
      + face_flow(request, face_of(corners, 3), edge)
    == chords(request, corners, :low, edge) + chords(request, corners, :high, edge)

  turning_back_negates(request, face_of(corners, 0), edge)
  turning_back_negates(request, face_of(corners, 1), edge)
}

// Whether two faces have the same corners, and run opposite ways.
pub spec fn are_opposite(face: [Vertex; 3], other: [Vertex; 3]) -> Bool {
  [a, b, c] = face
  other == [a, c, b] or other == [c, b, a] or other == [b, a, c]
}

pub proof fn opposite_faces_cancel(
  request: Request,
  face: [Vertex; 3],
  other: [Vertex; 3],
  edge: Edge,
) {
  require are_opposite(face, other)

  claim face_flow(request, face, edge) + face_flow(request, other, edge) == 0

  turning_back_negates(request, face, edge)
}

// The same chords, with each face turned to start from one corner.
spec fn chords_from(
  request: Request,
  tip: Vertex,
  face: [Vertex; 3],
  limit: Limit,
  edge: Edge,
) -> Int {
  [a, b, c] = face
  chord(request, face, limit, edge)
    + chord(request, [tip, b, a], limit, edge)
    + chord(request, [tip, c, b], limit, edge)
    + chord(request, [tip, a, c], limit, edge)
}
