// Shows that a region's surface is closed.
//
// The sides of each cell's part have no flow in all, as sides.stet shows. The surface leaves out
// the faces between two parts. Those cancel in pairs, since a face's two cells run opposite ways.

part of surface

spec fn Triangle.flow(self, vertices: [SurfaceVertex], edge: Edge) -> Int {
  opaque
  if not @is_within(vertices.size) { return 0 }
  (a, b, c) =
    (vertices[@vertices[0]].source, vertices[@vertices[1]].source, vertices[@vertices[2]].source)
  edge.run(a, b) + edge.run(b, c) + edge.run(c, a)
}

spec fn Surface.flow(self, edge: Edge) -> Int {
  @triangles.sum(triangle => triangle.flow(@vertices, edge))
}

proof fn flow_counts_runs(
  triangles: [Triangle],
  vertices: [SurfaceVertex],
  edge: Edge,
  from: Int,
  to: Int,
) {
  require every triangle in triangles {
    triangle.flow(vertices, edge) == triangle.runs(from, to) - triangle.runs(to, from)
  }

  decreases triangles.size
  claim triangles.sum(triangle => triangle.flow(vertices, edge))
    == triangles.sum(triangle => triangle.runs(from, to))
      - triangles.sum(triangle => triangle.runs(to, from))

  if triangles.size > 0 {
    flow_counts_runs(triangles[..triangles.size - 1], vertices, edge, from, to)
  }
}

proof fn no_flow_is_closed(surface: Surface) {
  require surface.is_tidy(), every edge: Edge { surface.flow(edge) == 0 }

  claim surface.is_closed()

  prove every from in 0..surface.vertices.size {
    every to in 0..surface.vertices.size {
      surface.triangles.sum(triangle => triangle.runs(from, to))
        == surface.triangles.sum(triangle => triangle.runs(to, from))
    }
  } by {
    edge = Edge { from: surface.vertices[from].source, to: surface.vertices[to].source }
    flow_counts_runs(surface.triangles, surface.vertices, edge, from, to)
  }
}

spec fn Draft.is_sound(self, request: Request) -> Bool {
  keeps_to(@surface, request)
    and (every at, vertex in @surface.vertices { @indexes.get(vertex.source) == at })
    and every source, at in @indexes {
      0 <= at < @surface.vertices.size and @surface.vertices[at].source == source
    }
}

// Whether a ring has the indexes of a polygon's first corners, and only those have been added.
spec fn Draft.has_listed(
  self,
  before: Draft,
  polygon: Polygon,
  ring: [Int; 5],
  count: Int,
) -> Bool {
  (vertices, earlier) = (@surface.vertices, before.surface.vertices)
  0 <= count <= 5
    and @surface.triangles == before.surface.triangles
    and earlier.size <= vertices.size
    and (every at, vertex in earlier { vertices[at].source == vertex.source })
    and (every at in 0..count {
      0 <= ring[at] < vertices.size and vertices[ring[at]].source == polygon.sources[at]
    })
    and every index in earlier.size..vertices.size {
      any at in 0..count { ring[at] == index }
    }
}

proof fn listing_keeps_flow(before: Draft, after: Draft, polygon: Polygon, ring: [Int; 5]) {
  require before.surface.is_tidy(), after.has_listed(before, polygon, ring, polygon.size)

  claim every edge: Edge { after.surface.flow(edge) == before.surface.flow(edge) }
}

// The flow of a face that has the region on both sides, or else 0.
spec fn shared_flow(
  complex: Complex,
  request: Request,
  slot: Slot,
  face: Corner,
  edge: Edge,
) -> Int {
  opaque
  corners = complex.corners(slot)
  if has_part(request, corners) and has_part(request, complex.corners(complex.link(slot, face))) {
    face_flow(request, face_of(corners, face), edge)
  } else {
    0
  }
}

spec fn inner_flow(complex: Complex, request: Request, slot: Slot, edge: Edge) -> Int {
  shared_flow(complex, request, slot, 0, edge)
    + shared_flow(complex, request, slot, 1, edge)
    + shared_flow(complex, request, slot, 2, edge)
    + shared_flow(complex, request, slot, 3, edge)
}

// The flow of those of a cell's first faces that are on the surface.
spec fn outer_flow(complex: Complex, request: Request, slot: Slot, count: Int, edge: Edge) -> Int {
  decreases count

  if not (0 < count <= 4) { return 0 }
  outer_flow(complex, request, slot, count - 1, edge)
    + face_flow(request, face_of(complex.corners(slot), count - 1), edge)
    - shared_flow(complex, request, slot, count - 1, edge)
}

// The flow of the face that one tetrahedron has toward another, if they're neighbors.
spec fn flow_toward(
  complex: Complex,
  request: Request,
  slot: Slot,
  other: Slot,
  edge: Edge,
) -> Int {
  opaque
  (if complex.link(slot, 0) == other { shared_flow(complex, request, slot, 0, edge) } else { 0 })
    + (if complex.link(slot, 1) == other {
      shared_flow(complex, request, slot, 1, edge)
    } else {
      0
    })
    + (if complex.link(slot, 2) == other {
      shared_flow(complex, request, slot, 2, edge)
    } else {
      0
    })
    + (if complex.link(slot, 3) == other {
      shared_flow(complex, request, slot, 3, edge)
    } else {
      0
    })
}

// This is positive on one side of a face, and negative on the other.
spec fn side_of(sites: Sites, face: [Vertex; 3], place: Vector) -> Int {
  opaque
  volume_of(sites.lifted(face[0]), sites.lifted(face[1]), sites.lifted(face[2]), place)
}

proof fn side_is_weight(sites: Sites, t: Corners, face: Corner, place: Vector) {
  claim side_of(sites, face_of(t, face), place) == -sites.weight(t, face, place) by { cases face }
}

proof fn turning_keeps_sides(sites: Sites, a: Vertex, b: Vertex, c: Vertex, place: Vector) {
  claim side_of(sites, [b, c, a], place) == side_of(sites, [a, b, c], place)
  claim side_of(sites, [c, a, b], place) == side_of(sites, [a, b, c], place)
}

proof fn own_corner_has_weight(sites: Sites, t: Corners, face: Corner) {
  require sites.is_facet(t)

  claim sites.weight(t, face, sites.lifted(t[face])) > 0
}

// A neighbor's far corner is beyond the face as one sees it, and behind it as the other does.
proof fn neighbors_run_opposite_ways(sites: Sites, t: Corners, face: Corner, u: Corners) {
  require sites.is_facet(t), sites.is_facet(u), is_across(t, face, u)

  claim are_opposite(face_of(t, face), face_of(u, far_corner(t, u)))

  back = far_corner(t, u)
  (far, other) = (sites.lifted(u[back]), face_of(u, back))
  [a, b, c] = face_of(t, face)
  facets.far_corner_is_beyond(sites, t, face, u)
  own_corner_has_weight(sites, u, back)
  side_is_weight(sites, t, face, far)
  side_is_weight(sites, u, back, far)
  turning_keeps_sides(sites, a, b, c, far)

  // So they don't run the same way, and three corners can only run one other way.
  prove other != [a, b, c] and other != [b, c, a] and other != [c, a, b]
  facets.across_is_mutual(sites, t, face, u)
  prove a != b and b != c and c != a and other.has(a) and other.has(b) and other.has(c)
}

proof fn shared_face_cancels(
  complex: Complex,
  request: Request,
  slot: Slot,
  face: Corner,
  edge: Edge,
) {
  require complex.is_hull(), complex.is_live(slot)

  spec other = complex.link(slot, face)

  claim flow_toward(complex, request, slot, other, edge)
    == -flow_toward(complex, request, other, slot, edge)

  (t, u, back) = (complex.corners(slot), complex.corners(other), complex.back_face(slot, face))
  links_are_mutual(complex, slot, face)
  neighbors_run_opposite_ways(complex.sites, t, face, u)
  opposite_faces_cancel(request, face_of(t, face), face_of(u, back), edge)
  prove shared_flow(complex, request, slot, face, edge)
    == -shared_flow(complex, request, other, back, edge)
  prove every side: Corner {
    if complex.link(slot, side) == other { side == face }
  }

  prove every side: Corner {
    if complex.link(other, side) == slot { side == back }
  }
}

proof fn pair_cancels(complex: Complex, request: Request, slot: Slot, other: Slot, edge: Edge) {
  require complex.is_hull(), complex.is_live(slot), complex.is_live(other)

  claim flow_toward(complex, request, slot, other, edge)
    == -flow_toward(complex, request, other, slot, edge)

  prove every face: Corner {
    if complex.link(slot, face) == other or complex.link(other, face) == slot {
      flow_toward(complex, request, slot, other, edge)
        == -flow_toward(complex, request, other, slot, edge)
    }
  } by {
    shared_face_cancels(complex, request, slot, face, edge)
    shared_face_cancels(complex, request, other, face, edge)
  }
}

spec fn flow_into(
  complex: Complex,
  request: Request,
  slot: Slot,
  slots: [Slot],
  edge: Edge,
) -> Int {
  slots.sum(other => flow_toward(complex, request, slot, other, edge))
}

// The flows between any tetrahedra cancel, since those of each pair do.
proof fn pairs_cancel(complex: Complex, request: Request, slots: [Slot], edge: Edge) {
  require complex.is_hull(), every slot in slots { complex.is_live(slot) }
  decreases slots.size
  claim slots.sum(slot => flow_into(complex, request, slot, slots, edge)) == 0

  if slots.last() is some(last) {
    rest = slots[..slots.size - 1]
    pairs_cancel(complex, request, rest, edge)
    last_takes_back(complex, request, rest, slots, edge)
  }
}

// What some tetrahedra send to the last of a list is what it sends back to them.
proof fn last_takes_back(
  complex: Complex,
  request: Request,
  senders: [Slot],
  slots: [Slot],
  edge: Edge,
) {
  require complex.is_hull(), every slot in senders { complex.is_live(slot) }
  require slots.size > 0, complex.is_live(slots[slots.size - 1])

  spec last = slots[slots.size - 1]
  spec rest = slots[..slots.size - 1]

  decreases senders.size

  claim senders.sum(slot => flow_into(complex, request, slot, slots, edge))
    == senders.sum(slot => flow_into(complex, request, slot, rest, edge))
      - flow_into(complex, request, last, senders, edge)

  if senders.last() is some(sender) {
    last_takes_back(complex, request, senders[..senders.size - 1], slots, edge)
    pair_cancels(complex, request, sender, last, edge)
  }
}

proof fn each_neighbor_counts_once(
  complex: Complex,
  request: Request,
  slot: Slot,
  slots: [Slot],
  edge: Edge,
) {
  require has_no_repeats(slots)
  decreases slots.size
  claim flow_into(complex, request, slot, slots, edge)
    == (if slots.has(complex.link(slot, 0)) {
      shared_flow(complex, request, slot, 0, edge)
    } else {
      0
    })
      + (if slots.has(complex.link(slot, 1)) {
        shared_flow(complex, request, slot, 1, edge)
      } else {
        0
      })
      + (if slots.has(complex.link(slot, 2)) {
        shared_flow(complex, request, slot, 2, edge)
      } else {
        0
      })
      + (if slots.has(complex.link(slot, 3)) {
        shared_flow(complex, request, slot, 3, edge)
      } else {
        0
      })

  if slots.last() is some(last) {
    rest = slots[..slots.size - 1]
    each_neighbor_counts_once(complex, request, slot, rest, edge)
  }
}

proof fn inner_faces_cancel(complex: Complex, request: Request, slots: [Slot], edge: Edge) {
  require complex.is_hull(), has_no_repeats(slots)
  require every slot: Slot { slots.has(slot) == complex.is_live(slot) }

  claim slots.sum(slot => inner_flow(complex, request, slot, edge)) == 0

  pairs_cancel(complex, request, slots, edge)
  prove every slot in slots {
    inner_flow(complex, request, slot, edge) == flow_into(complex, request, slot, slots, edge)
  } by {
    each_neighbor_counts_once(complex, request, slot, slots, edge)
  }
}
