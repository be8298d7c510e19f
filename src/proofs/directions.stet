// Which way a walk goes from one facet, and what's true where it stops.

part of facets

pub spec fn Sites.center(self, t: Corners) -> Vector {
  opaque
  @lifted(t[0]).plus(@lifted(t[1])).plus(@lifted(t[2])).plus(@lifted(t[3]))
}

proof fn drop_of_sum(sites: Sites, t: Corners, p: Vector, q: Vector) {
  claim sites.drop(t, p.plus(q)) == sites.drop(t, p) + sites.drop(t, q)
}

pub proof fn drop_of_negated(sites: Sites, t: Corners, p: Vector) {
  claim sites.drop(t, p.negated()) == -sites.drop(t, p)
}

// The center of a facet's lifted corners is on its own hyperplane, and above every other's.
pub proof fn center_is_outside(sites: Sites, t: Corners, u: Corners) {
  require sites.is_facet(t), sites.is_facet(u)

  spec below = sites.drop(t, sites.center(u))

  claim if is_same(u, t) { below == 0 } else { below < 0 }

  Frame { a, b, c, d } = sites.frame(u)
  drop_of_sum(sites, t, a, b)
  drop_of_sum(sites, t, a.plus(b), c)
  drop_of_sum(sites, t, a.plus(b).plus(c), d)

  // None of u's corners is below t, and only those that t shares are on it.
  facet_is_empty(sites, t, u[0])
  facet_is_empty(sites, t, u[1])
  facet_is_empty(sites, t, u[2])
  facet_is_empty(sites, t, u[3])
}

spec fn Sites.leads_toward(self, t: Corners, face: Corner, u: Corners, q: Vector) -> Bool {
  not is_corner(u, t[face]) and @drop_with(t, face, q, @center(u)) > 0
}

pub spec fn Sites.face_toward(self, t: Corners, u: Corners, q: Vector) -> Corner {
  opaque
  if @leads_toward(t, 0, u, q) { return 0 }
  if @leads_toward(t, 1, u, q) { return 1 }
  if @leads_toward(t, 2, u, q) { 2 } else { 3 }
}

// If q is inside two spheres, there's a step from one toward the other that keeps what they share.
pub proof fn some_face_leads_toward(sites: Sites, t: Corners, u: Corners, q: Vector) {
  require sites.is_facet(t), sites.is_facet(u), not is_same(u, t)
  require sites.drop(t, q) > 0, sites.drop(u, q) > 0

  claim sites.leads_toward(t, sites.face_toward(t, u, q), u, q)

  center = sites.center(u)
  center_is_outside(sites, u, u)
  sign_of_product(sites.drop(t, center), sites.drop(u, q))
  leads_add_up(sites, t, u, center, q)

  // The sum is negative, so one of its four terms is.
  sign_of_lead(sites, t, 0, u, center, q)
  sign_of_lead(sites, t, 1, u, center, q)
  sign_of_lead(sites, t, 2, u, center, q)
  sign_of_lead(sites, t, 3, u, center, q)
}

proof fn sign_of_lead(sites: Sites, t: Corners, face: Corner, u: Corners, p: Vector, q: Vector) {
  require sites.is_facet(t), sites.is_facet(u)

  spec lead = sites.lead_at(t, face, u, p, q)

  claim (lead < 0) == (not is_corner(u, t[face]) and sites.drop_with(t, face, q, p) > 0)
  claim (lead > 0) == (not is_corner(u, t[face]) and sites.drop_with(t, face, q, p) < 0)

  facet_is_empty(sites, u, t[face])
}

pub proof fn center_is_in_no_other(sites: Sites, t: Corners, u: Corners) {
  require sites.is_facet(t), sites.is_facet(u), sites.contains(t, sites.center(u))

  claim is_same(u, t)

  center = sites.center(u)
  center_is_outside(sites, t, u)
  center_is_outside(sites, u, u)
  sign_of_product(sites.drop(t, center), sites.drop(u, upward()))
  leads_add_up(sites, t, u, upward(), center)
  sign_of_lead(sites, t, 0, u, upward(), center)
  sign_of_lead(sites, t, 1, u, upward(), center)
  sign_of_lead(sites, t, 2, u, upward(), center)
  sign_of_lead(sites, t, 3, u, upward(), center)
}

// The volume that's left when q takes a corner's place. It's negative if q is beyond that face.
pub spec fn Sites.weight(self, t: Corners, face: Corner, q: Vector) -> Int {
  -@drop_with(t, face, q, upward())
}

pub spec fn Sites.contains(self, t: Corners, q: Vector) -> Bool {
  @weight(t, 0, q) >= 0
    and @weight(t, 1, q) >= 0
    and @weight(t, 2, q) >= 0
    and @weight(t, 3, q) >= 0
}

proof fn weights_are_volumes(sites: Sites, t: Corners, q: Vector) {
  spec f = sites.frame(t)

  claim sites.weight(t, 0, q) == volume_of(q, f.b, f.c, f.d)
  claim sites.weight(t, 1, q) == volume_of(f.a, q, f.c, f.d)
  claim sites.weight(t, 2, q) == volume_of(f.a, f.b, q, f.d)
  claim sites.weight(t, 3, q) == volume_of(f.a, f.b, f.c, q)

  Frame { a, b, c, d } = sites.frame(t)
  upward_measures_volume(q, b, c, d)
}

// A weight in a cell, from its corners' points.
pub spec fn weight_in(corners: [Point; 4], face: Corner, q: Vector) -> Int {
  opaque
  (a, b, c, d) = (lift(corners[0]), lift(corners[1]), lift(corners[2]), lift(corners[3]))
  match face {
    0 => volume_of(q, b, c, d)
    1 => volume_of(a, q, c, d)
    2 => volume_of(a, b, q, d)
    3 => volume_of(a, b, c, q)
  }
}

// Whether a place is strictly inside a tetrahedron of positive volume.
pub spec fn surrounds(corners: [Point; 4], place: Vector) -> Bool {
  every face in 0..4 { weight_in(corners, face, place) > 0 }
}

pub spec fn overlap(a: [Point; 4], b: [Point; 4]) -> Bool {
  opaque
  any place: Vector { surrounds(a, place) and surrounds(b, place) }
}

pub proof fn weights_in_cell(sites: Sites, t: Corners, at: [Point; 4], q: Vector) {
  require sites.are_corners(t), not is_corner(t, infinity), sites.places(t, at[0]) == at

  claim every face: Corner { sites.weight(t, face, q) == weight_in(at, face, q) }

  weights_are_volumes(sites, t, q)
}

pub proof fn weights_of_point(point: Point) {
  claim every corners: [Point; 4] {
    every face: Corner {
      weight_in(corners, face, lift(point)) == volume_with(corners, face, point)
    }
  } by {
    [a, b, c, d] = corners
    lifting_keeps_volume(point, b, c, d)
    lifting_keeps_volume(a, point, c, d)
    lifting_keeps_volume(a, b, point, d)
    lifting_keeps_volume(a, b, c, point)
  }
}

// Two facets that share a face are on opposite sides of it.
proof fn sides_are_opposite(sites: Sites, t: Corners, face: Corner, u: Corners, q: Vector) {
  require sites.is_facet(t), sites.is_facet(u), is_across(t, face, u)

  claim (sites.weight(t, face, q) < 0) == (sites.weight(u, far_corner(t, u), q) > 0)

  across_is_mutual(sites, t, face, u)
  face_orders_spheres(sites, t, face, u, upward(), q)
  face_orders_spheres(sites, u, far_corner(t, u), t, upward(), q)
}

pub proof fn far_corner_is_beyond(sites: Sites, t: Corners, face: Corner, u: Corners) {
  require sites.is_facet(t), sites.is_facet(u), is_across(t, face, u)

  claim sites.weight(t, face, sites.lifted(u[far_corner(t, u)])) < 0

  far = u[far_corner(t, u)]
  facet_is_empty(sites, t, far)
  face_orders_spheres(sites, t, face, u, upward(), sites.lifted(far))
}

// Two facets only meet where they have the same corners.
pub proof fn only_shared_corners_weigh(sites: Sites, t: Corners, u: Corners, q: Vector) {
  require sites.is_facet(t), sites.is_facet(u), sites.contains(t, q), sites.contains(u, q)

  claim every face: Corner { is_corner(u, t[face]) or sites.weight(t, face, q) == 0 } by {
    sign_of_lead(sites, t, face, u, upward(), q)
  }

  leads_add_up(sites, t, u, upward(), q)
  leads_add_up(sites, u, t, upward(), q)
  prove every face: Corner {
    sites.lead_at(t, face, u, upward(), q) >= 0 and sites.lead_at(u, face, t, upward(), q) >= 0
  } by {
    sign_of_lead(sites, u, face, t, upward(), q)
  }
}

// A point that's beyond a cell's face is inside the sphere of a ghost on that face.
pub proof fn ghost_encloses_beyond(
  sites: Sites,
  t: Corners,
  face: Corner,
  ghost: Corners,
  point: Point,
) {
  require sites.is_anchored(), sites.is_facet(t), sites.is_facet(ghost), is_across(t, face, ghost)
  require not is_corner(t, infinity),
    is_corner(ghost, infinity),
    sites.weight(t, face, lift(point)) < 0

  claim sites.drop(ghost, lift(point)) > 0

  sides_are_opposite(sites, t, face, ghost, lift(point))
  weight_at_infinity(sites, ghost, far_corner(t, ghost), point)
  ghost_test_is_right(sites, ghost, point)
}

proof fn weight_at_infinity(sites: Sites, t: Corners, face: Corner, point: Point) {
  require sites.are_corners(t), t[face] == infinity

  claim sites.weight(t, face, lift(point)) == sites.volume(t, point)

  [a, b, c, d] = sites.places(t, point)
  corners_are_lifted(sites, t, point)
  weights_are_volumes(sites, t, lift(point))
  lifting_keeps_volume(a, b, c, d)
}

pub proof fn cell_encloses_contents(sites: Sites, t: Corners, point: Point) {
  require sites.is_facet(t), not is_corner(t, infinity), sites.contains(t, lift(point))

  spec below = sites.drop(t, lift(point))

  claim if sites.places(t, point).has(point) { below == 0 } else { below > 0 }

  [a, b, c, d] = sites.places(t, point)
  if sites.places(t, point).has(point) {
    corners_have_no_drop(lift(a), lift(b), lift(c), lift(d))
  } else {
    prove sites.frame(t) == Frame { a: lift(a), b: lift(b), c: lift(c), d: lift(d) }

    weights_are_volumes(sites, t, lift(point))
    lifting_keeps_volume(point, b, c, d)
    lifting_keeps_volume(a, point, c, d)
    lifting_keeps_volume(a, b, point, d)
    lifting_keeps_volume(a, b, c, point)
    cell_has_volume(sites, t, point)
    encloses_contents(a, b, c, d, point)
    cell_test_is_right(sites, t, point)
  }
}

// The facet that's directly opposite a point, as seen from inside the hull, faces away from it.
pub proof fn far_side_excludes(sites: Sites, t: Corners, point: Point) {
  require sites.is_anchored(), sites.is_facet(t), sites.contains(t, lift(point).negated())

  claim sites.drop(t, lift(point)) <= 0

  Frame { a, b, c, d } = sites.frame(t)
  away = lift(point).negated()
  weights_are_volumes(sites, t, away)
  upward_measures_volume(a, b, c, d)
  drop_of_negated(sites, t, lift(point))

  // One floor is under all the corners, and over the opposite of any point.
  is_above_floor(sites, t[0])
  is_above_floor(sites, t[1])
  is_above_floor(sites, t[2])
  is_above_floor(sites, t[3])
  unfold sites.drop(t, upward())
  floor_separates(a, b, c, d, away, stretch())
}

proof fn is_above_floor(sites: Sites, vertex: Vertex) {
  require sites.is_anchored()

  claim sites.lifted(vertex).raised(stretch()) >= 0

  unfold sites.lifted(vertex)
  product_is_bounded(stretch(), stretch(), sites.anchor.mass, 4)
}
