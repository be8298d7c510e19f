// Lifted into four dimensions, Delaunay tetrahedra are the facets of a convex hull. Infinity is
// lifted too, to a place high above the points, so ghosts are facets like any other.

part faces, ghosts, directions

import ../geometry { Corner, Point, Vertex, determinant, infinity, volume_with }
import ../sphere {
  encloses, encloses_contents, encloses_means_below, height_is_bounded, is_delaunay, lift,
  lifting_keeps_volume, signs_scale, stretch,
}
import ./vectors {
  Frame, Vector, corners_have_no_drop, drop, exchange, floor_separates, product_is_bounded,
  sign_of_product, trading_places_negates, upward, upward_measures_volume, volume_is_small,
  volume_of,
}

pub type Corners = [Vertex; 4]

// Where the vertices of a complex are. The anchor is a place strictly inside their hull.
pub spec data Sites { points: SpecMap<Vertex, Point>, anchor: Vector }

pub spec fn Sites.has(self, vertex: Vertex) -> Bool { vertex == infinity or @points.has(vertex) }

pub spec fn Sites.lifted(self, vertex: Vertex) -> Vector {
  opaque
  if vertex != infinity and @points.get(vertex) is some(point) { lift(point) } else { @summit() }
}

// Infinity leans a little, so that the ghosts on one flat side of the hull don't tie.
spec fn Sites.summit(self) -> Vector {
  Vector {
    mass: -@anchor.mass,
    x: -@anchor.x,
    y: -@anchor.y,
    z: -@anchor.z,
    height: (1 << 180) * stretch(),
  }
}

pub spec fn Sites.frame(self, t: Corners) -> Frame {
  Frame { a: @lifted(t[0]), b: @lifted(t[1]), c: @lifted(t[2]), d: @lifted(t[3]) }
}

// This is positive inside the tetrahedron's sphere, and negative outside.
pub spec fn Sites.drop(self, t: Corners, p: Vector) -> Int {
  opaque
  @frame(t).drop(p)
}

// Whether a tetrahedron is the right way around, and has every other vertex outside its sphere.
pub spec fn Sites.is_facet(self, t: Corners) -> Bool {
  opaque
  @are_corners(t) and @drop(t, upward()) < 0 and every vertex: Vertex {
    if @has(vertex) and not is_corner(t, vertex) { @drop(t, @lifted(vertex)) < 0 }
  }
}

pub spec fn Sites.are_corners(self, t: Corners) -> Bool {
  [a, b, c, d] = t
  @has(a)
    and @has(b)
    and @has(c)
    and @has(d)
    and a != b
    and a != c
    and a != d
    and b != c
    and b != d
    and c != d
}

pub spec fn is_corner(t: Corners, vertex: Vertex) -> Bool {
  t[0] == vertex or t[1] == vertex or t[2] == vertex or t[3] == vertex
}

// Whether u has all four of t's corners.
pub spec fn is_same(t: Corners, u: Corners) -> Bool {
  is_corner(u, t[0]) and is_corner(u, t[1]) and is_corner(u, t[2]) and is_corner(u, t[3])
}

// Whether u has the three corners of one of t's faces.
pub spec fn shares_face(t: Corners, face: Corner, u: Corners) -> Bool {
  (face == 0 or is_corner(u, t[0]))
    and (face == 1 or is_corner(u, t[1]))
    and (face == 2 or is_corner(u, t[2]))
    and (face == 3 or is_corner(u, t[3]))
}

pub spec fn is_across(t: Corners, face: Corner, u: Corners) -> Bool {
  shares_face(t, face, u) and not is_corner(u, t[face])
}

// The tetrahedron between one of t's faces and a vertex.
pub spec fn joined(t: Corners, face: Corner, vertex: Vertex) -> Corners {
  [
    if face == 0 { vertex } else { t[0] },
    if face == 1 { vertex } else { t[1] },
    if face == 2 { vertex } else { t[2] },
    if face == 3 { vertex } else { t[3] },
  ]
}

// The drop of p, when q takes the place of one of t's corners.
pub spec fn Sites.drop_with(self, t: Corners, face: Corner, q: Vector, p: Vector) -> Int {
  opaque
  Frame { a, b, c, d } = @frame(t)
  match face {
    0 => drop(q, b, c, d, p)
    1 => drop(a, q, c, d, p)
    2 => drop(a, b, q, d, p)
    3 => drop(a, b, c, q, p)
  }
}

pub proof fn facet_is_proper(sites: Sites, t: Corners) {
  require sites.is_facet(t)

  about sites.is_facet(t)
  claim sites.are_corners(t), sites.drop(t, upward()) < 0
}

pub proof fn facet_is_empty(sites: Sites, t: Corners, vertex: Vertex) {
  require sites.is_facet(t), sites.has(vertex)

  spec below = sites.drop(t, sites.lifted(vertex))

  claim if is_corner(t, vertex) { below == 0 } else { below < 0 }

  corner_has_no_drop(sites, t, vertex)
}

proof fn corner_has_no_drop(sites: Sites, t: Corners, vertex: Vertex) {
  claim if is_corner(t, vertex) { sites.drop(t, sites.lifted(vertex)) == 0 }

  Frame { a, b, c, d } = sites.frame(t)
  corners_have_no_drop(a, b, c, d)
}

// If p is outside both spheres, this is positive when q is deeper in t than in u, relative to p.
pub spec fn Sites.lead(self, t: Corners, u: Corners, p: Vector, q: Vector) -> Int {
  @drop(t, p) * @drop(u, q) - @drop(t, q) * @drop(u, p)
}

spec fn Sites.lead_at(self, t: Corners, face: Corner, u: Corners, p: Vector, q: Vector) -> Int {
  @drop(u, @lifted(t[face])) * @drop_with(t, face, q, p)
}

proof fn leads_add_up(sites: Sites, t: Corners, u: Corners, p: Vector, q: Vector) {
  claim sites.lead(t, u, p, q)
    == sites.lead_at(t, 0, u, p, q)
      + sites.lead_at(t, 1, u, p, q)
      + sites.lead_at(t, 2, u, p, q)
      + sites.lead_at(t, 3, u, p, q)

  exchange(sites.frame(t), sites.frame(u), p, q)
}

proof fn lead_across_face(
  sites: Sites,
  t: Corners,
  face: Corner,
  u: Corners,
  p: Vector,
  q: Vector,
) {
  require shares_face(t, face, u)

  claim sites.lead(t, u, p, q) == sites.lead_at(t, face, u, p, q)

  leads_add_up(sites, t, u, p, q)

  // The three shared corners add nothing to the sum.
  corner_has_no_drop(sites, u, t[0])
  corner_has_no_drop(sites, u, t[1])
  corner_has_no_drop(sites, u, t[2])
  corner_has_no_drop(sites, u, t[3])
}

// The spheres through one face are in a single order, from one side of it to the other.
pub proof fn face_orders_spheres(
  sites: Sites,
  t: Corners,
  face: Corner,
  u: Corners,
  p: Vector,
  q: Vector,
) {
  require sites.is_facet(t), sites.is_facet(u), is_across(t, face, u)

  claim (sites.lead(t, u, p, q) > 0) == (sites.drop_with(t, face, q, p) < 0)
  claim (sites.lead(t, u, p, q) < 0) == (sites.drop_with(t, face, q, p) > 0)

  lead_across_face(sites, t, face, u, p, q)
}

// Which corner of u isn't one of t's.
pub spec fn far_corner(t: Corners, u: Corners) -> Corner {
  opaque
  if not is_corner(t, u[0]) { return 0 }
  if not is_corner(t, u[1]) { return 1 }
  if not is_corner(t, u[2]) { 2 } else { 3 }
}

pub proof fn across_is_mutual(sites: Sites, t: Corners, face: Corner, u: Corners) {
  require sites.are_corners(t), sites.are_corners(u), is_across(t, face, u)

  claim is_across(u, far_corner(t, u), t)

  unfold far_corner(t, u)
}

// No three facets share a face.
pub proof fn face_has_two_sides(sites: Sites, t: Corners, face: Corner, u: Corners, w: Corners) {
  require sites.is_facet(t), sites.is_facet(u), sites.is_facet(w)
  require is_across(t, face, u), is_across(t, face, w)

  claim is_same(u, w) or is_same(w, u)

  across_is_mutual(sites, t, face, u)
  across_is_mutual(sites, t, face, w)
  (p, q) = (u[far_corner(t, u)], w[far_corner(t, w)])
  if is_corner(w, p) {
    face_and_tip_decide(t, face, u, far_corner(t, u), w)
  } else if is_corner(u, q) {
    face_and_tip_decide(t, face, w, far_corner(t, w), u)
  } else {
    facet_is_empty(sites, t, p)
    facet_is_empty(sites, t, q)
    facet_is_empty(sites, w, p)

    // The two far corners would each have to come before the other in the face's order.
    prove sites.lead(t, u, sites.lifted(p), sites.lifted(q)) > 0
    prove sites.lead(t, w, sites.lifted(p), sites.lifted(q)) < 0
    face_orders_spheres(sites, t, face, u, sites.lifted(p), sites.lifted(q))
    face_orders_spheres(sites, t, face, w, sites.lifted(p), sites.lifted(q))
  }
}

proof fn face_and_tip_decide(t: Corners, face: Corner, u: Corners, tip: Corner, w: Corners) {
  require is_across(t, face, u), is_across(u, tip, t), shares_face(t, face, w), is_corner(w, u[tip])

  claim is_same(u, w)
}

// Whether these sites are `earlier` and one more vertex.
pub spec fn Sites.extends(self, earlier: Sites, added: Vertex) -> Bool {
  not earlier.has(added) and @has(added) and every vertex: Vertex {
    if vertex != added {
      @has(vertex) == earlier.has(vertex) and @lifted(vertex) == earlier.lifted(vertex)
    }
  }
}

pub spec fn Sites.including(self, vertex: Vertex, point: Point) -> Sites {
  Sites { ..self, points: @points.with_entry(vertex, point) }
}

pub proof fn including_extends(sites: Sites, added: Vertex, point: Point) {
  require not sites.has(added)

  spec next = sites.including(added, point)

  claim next.extends(sites, added), next.lifted(added) == lift(point)
}

// A facet stays one if the new vertex is outside its sphere.
pub proof fn facet_is_kept(sites: Sites, next: Sites, added: Vertex, t: Corners) {
  require next.extends(sites, added), sites.is_facet(t), sites.drop(t, next.lifted(added)) < 0

  claim next.is_facet(t)
}

// If the new vertex is inside the sphere on just one side of a face, they make a new facet.
pub proof fn wall_makes_facet(
  sites: Sites,
  next: Sites,
  added: Vertex,
  t: Corners,
  face: Corner,
  u: Corners,
) {
  require next.extends(sites, added), sites.is_facet(t), sites.is_facet(u), is_across(t, face, u)
  require sites.drop(t, next.lifted(added)) > 0, sites.drop(u, next.lifted(added)) < 0

  claim next.is_facet(joined(t, face, added))

  (built, q) = (joined(t, face, added), next.lifted(added))
  prove next.drop(built, upward()) < 0 by { sphere_is_between(sites, t, face, u, upward(), q) }

  prove every vertex: Vertex {
    if next.has(vertex) and not is_corner(built, vertex) {
      next.drop(built, next.lifted(vertex)) < 0
    }
  } by {
    sphere_is_between(sites, t, face, u, sites.lifted(vertex), q)
  }
}

// What's outside the spheres on both sides of a wall is outside the new one.
proof fn sphere_is_between(
  sites: Sites,
  t: Corners,
  face: Corner,
  u: Corners,
  p: Vector,
  q: Vector,
) {
  require sites.is_facet(t), sites.is_facet(u), is_across(t, face, u)
  require sites.drop(t, q) > 0, sites.drop(u, q) < 0
  require sites.drop(t, p) <= 0, sites.drop(u, p) <= 0, sites.drop(t, p) + sites.drop(u, p) < 0

  claim sites.drop_with(t, face, q, p) < 0

  face_orders_spheres(sites, t, face, u, p, q)
}
