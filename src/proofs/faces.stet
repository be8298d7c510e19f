// Facts about which corners tetrahedra share, and in what order.

part of facets

pub proof fn same_is_mutual(sites: Sites, t: Corners, u: Corners) {
  require sites.are_corners(t)

  claim if is_same(t, u) { is_same(u, t) }
}

// What's built on a face takes the place of t, as seen from u.
pub proof fn joined_keeps_face(sites: Sites, t: Corners, face: Corner, u: Corners, vertex: Vertex) {
  require sites.are_corners(t), sites.are_corners(u), is_across(t, face, u), not sites.has(vertex)

  spec built = joined(t, face, vertex)

  claim is_across(t, face, built), is_across(built, face, u), is_across(u, far_corner(t, u), built)

  across_is_mutual(sites, t, face, u)
}

pub proof fn joined_has_one_old_face(
  sites: Sites,
  t: Corners,
  face: Corner,
  vertex: Vertex,
  u: Corners,
  side: Corner,
) {
  require sites.are_corners(t), sites.are_corners(u), not sites.has(vertex)
  require shares_face(u, side, joined(t, face, vertex))

  claim shares_face(t, face, u), if t == u { side == face }

  cases face, side
}
