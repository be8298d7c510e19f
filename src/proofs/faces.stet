// Facts about which corners tetrahedra share, and in what order.

part of facets

pub proof fn same_is_mutual(sites: Sites, t: Corners, u: Corners) {
  require sites.are_corners(t)

  claim if is_same(t, u) { is_same(u, t) }
}

// What's built on a face takes the place of t, as seen from u.
pub proof fn joined_keeps_face(sites: Sites, t: Corners, face: Corner, u: Corners, vertex: Vertex) {
  require sites.are_corners(t), sites.are_corners(u), is_across(t, face, u), not sites.has(vertex)

  spec built = joined(t, face, vertex)

  claim is_across(t, face, built), is_across(built, face, u), is_across(u, far_corner(t, u), built)

  across_is_mutual(sites, t, face, u)
}

pub proof fn joined_has_one_old_face(
  sites: Sites,
  t: Corners,
  face: Corner,
  vertex: Vertex,
  u: Corners,
  side: Corner,
) {
  require sites.are_corners(t), sites.are_corners(u), not sites.has(vertex)
  require shares_face(u, side, joined(t, face, vertex))

  claim shares_face(t, face, u), if t == u { side == face }
}

// The corners of t, with others in place of the two that aren't on one of its edges.
pub spec fn turned(t: Corners, face: Corner, tip: Vertex, side: Corner, tail: Vertex) -> Corners {
  joined(joined(t, side, tail), face, tip)
}

// Whether these are t's corners, in any order of positive volume.
pub spec fn Sites.is_order_of(self, order: Corners, t: Corners) -> Bool {
  @are_corners(order) and is_same(order, t) and is_same(t, order) and @drop(order, upward()) < 0
}

proof fn order_keeps_outside(sites: Sites, order: Corners, t: Corners, vertex: Vertex) {
  require sites.is_facet(t), is_same(order, t), sites.has(vertex), not is_corner(t, vertex)

  claim (sites.drop(order, upward()) < 0) == (sites.drop(order, sites.lifted(vertex)) < 0)

  p = sites.lifted(vertex)
  leads_add_up(sites, order, t, upward(), p)

  // Both orders have the same hyperplane, so neither leads.
  corner_has_no_drop(sites, t, order[0])
  corner_has_no_drop(sites, t, order[1])
  corner_has_no_drop(sites, t, order[2])
  corner_has_no_drop(sites, t, order[3])
}

// A turn around an edge, from t into u, keeps going the same way.
pub proof fn turning_keeps_order(
  sites: Sites,
  order: Corners,
  face: Corner,
  side: Corner,
  t: Corners,
  u: Corners,
  tip: Vertex,
) {
  spec next = turned(order, face, tip, side, order[face])

  require sites.is_facet(t), sites.is_facet(u), sites.is_order_of(order, t), face != side
  require is_across(order, side, u), is_corner(u, tip), not is_corner(t, tip)

  claim sites.is_order_of(next, u) by {
    prove sites.are_corners(next) and is_same(next, u)
    order_keeps_outside(sites, order, t, tip)
    joining_negates(sites, order, face, tip)
    joining_negates(sites, joined(order, face, tip), side, order[face])
    prove joined(joined(order, face, tip), side, order[face]) == next
    order_keeps_outside(sites, next, u, order[side])
  }
}

proof fn joining_negates(sites: Sites, t: Corners, face: Corner, vertex: Vertex) {
  claim sites.drop(joined(t, face, vertex), sites.lifted(t[face]))
    == -sites.drop(t, sites.lifted(vertex))

  Frame { a, b, c, d } = sites.frame(t)
  trading_places_negates(a, b, c, d, sites.lifted(vertex))
}

pub proof fn swapping_negates(sites: Sites, t: Corners, face: Corner, side: Corner) {
  require face != side

  claim sites.drop(turned(t, face, t[side], side, t[face]), upward()) == -sites.drop(t, upward())

  swapped = turned(t, face, t[side], side, t[face])
  (f, g) = (sites.frame(t), sites.frame(swapped))
  upward_measures_volume(f.a, f.b, f.c, f.d)
  any_swap_negates(f.a, f.b, f.c, f.d)
}

proof fn any_swap_negates(a: Vector, b: Vector, c: Vector, d: Vector) {
  spec negated = -volume_of(a, b, c, d)

  claim volume_of(b, a, c, d) == negated, volume_of(c, b, a, d) == negated
  claim volume_of(d, b, c, a) == negated, volume_of(a, c, b, d) == negated
  claim volume_of(a, d, c, b) == negated, volume_of(a, b, d, c) == negated
}
