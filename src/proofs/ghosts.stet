// Shows that the tests which the code makes, of cells and of ghosts, tell the side of a facet.

part of facets

// Where a vertex is, with a stand-in for infinity.
pub spec fn Sites.place(self, vertex: Vertex, stand_in: Point) -> Point {
  if vertex != infinity and @points.get(vertex) is some(point) { point } else { stand_in }
}

pub spec fn Sites.places(self, t: Corners, stand_in: Point) -> [Point; 4] {
  [@place(t[0], stand_in), @place(t[1], stand_in), @place(t[2], stand_in), @place(t[3], stand_in)]
}

pub spec fn Sites.volume(self, t: Corners, stand_in: Point) -> Int {
  [a, b, c, d] = @places(t, stand_in)
  determinant(a, b, c, d)
}

pub spec fn Sites.is_free(self, point: Point) -> Bool {
  every vertex: Vertex { @points.get(vertex) != point }
}

pub spec fn Sites.is_anchored(self) -> Bool { @anchor.is_small() }

pub proof fn cell_has_volume(sites: Sites, t: Corners, point: Point) {
  require sites.is_facet(t), not is_corner(t, infinity)

  claim sites.volume(t, point) > 0

  [a, b, c, d] = sites.places(t, point)
  upward_measures_volume(lift(a), lift(b), lift(c), lift(d))
}

proof fn drop_of_cell(sites: Sites, t: Corners, point: Point, p: Vector) {
  require sites.are_corners(t), not is_corner(t, infinity)

  spec at = sites.places(t, point)

  claim sites.drop(t, p) == drop(lift(at[0]), lift(at[1]), lift(at[2]), lift(at[3]), p)

  corners_are_lifted(sites, t, point)
}

proof fn corners_are_lifted(sites: Sites, t: Corners, point: Point) {
  require sites.are_corners(t)

  claim every corner in 0..4 {
    sites.lifted(t[corner])
      == if t[corner] == infinity { sites.summit() } else { lift(sites.place(t[corner], point)) }
  }
}

pub proof fn cell_test_is_right(sites: Sites, t: Corners, point: Point) {
  require sites.is_facet(t), not is_corner(t, infinity), not sites.places(t, point).has(point)

  spec below = sites.drop(t, lift(point))

  claim below != 0, encloses(sites.places(t, point), point) == (below > 0)

  [a, b, c, d] = sites.places(t, point)
  cell_has_volume(sites, t, point)
  drop_of_cell(sites, t, point, lift(point))
  encloses_means_below(a, b, c, d, point)
}

// Off the plane of a ghost's face, the side of that plane decides.
pub proof fn ghost_test_is_right(sites: Sites, t: Corners, point: Point) {
  require sites.is_anchored(), sites.is_facet(t), is_corner(t, infinity)

  claim if sites.volume(t, point) > 0 { sites.drop(t, lift(point)) > 0 }
  claim if sites.volume(t, point) < 0 { sites.drop(t, lift(point)) < 0 }

  [a, b, c, d] = sites.places(t, point)
  prove sites.drop(t, lift(point)) == -drop(lift(a), lift(b), lift(c), lift(d), sites.summit()) by {
    corners_are_lifted(sites, t, point)
    trading_places_negates(lift(a), lift(b), lift(c), lift(d), sites.summit())
  }

  summit_is_above(sites, a, b, c, d)
}

// In that plane, the cell behind the face decides.
pub proof fn ghost_tie_is_right(
  sites: Sites,
  t: Corners,
  face: Corner,
  behind: Corners,
  point: Point,
) {
  require sites.is_facet(t), sites.is_facet(behind), t[face] == infinity, is_across(t, face, behind)
  require sites.volume(t, point) == 0

  claim (sites.drop(t, lift(point)) > 0) == (sites.drop(behind, lift(point)) > 0)
  claim (sites.drop(t, lift(point)) < 0) == (sites.drop(behind, lift(point)) < 0)

  weight_at_infinity(sites, t, face, point)
  face_orders_spheres(sites, t, face, behind, upward(), lift(point))
}

// Infinity is so high that its lean can't take it under any hyperplane that isn't upright.
proof fn summit_is_above(sites: Sites, a: Point, b: Point, c: Point, d: Point) {
  require sites.is_anchored()

  spec below = drop(lift(a), lift(b), lift(c), lift(d), sites.summit())

  claim if determinant(a, b, c, d) > 0 { below < 0 }
  claim if determinant(a, b, c, d) < 0 { below > 0 }

  lean_is_slight(sites, a, b, c, d)
  lean_is_slight(sites, b, a, c, d)
  lean_is_slight(sites, c, a, b, d)
  lean_is_slight(sites, d, a, b, c)
  lifting_keeps_volume(a, b, c, d)
  signs_scale(sites.summit().height, volume_of(lift(a), lift(b), lift(c), lift(d)))
}

proof fn lean_is_slight(sites: Sites, a: Point, b: Point, c: Point, d: Point) {
  require sites.is_anchored()

  spec lean = lift(a).height * volume_of(lift(b), lift(c), lift(d), sites.summit())

  claim -(1 << 166) * stretch() <= lean <= (1 << 166) * stretch()

  volume_is_small(lift(b), lift(c), lift(d), sites.summit())
  height_is_bounded(a)
}

pub proof fn delaunay_is_a_facet(sites: Sites, t: Corners, at: [Point; 4], points: [Point]) {
  require sites.is_anchored(), sites.places(t, at[0]) == at, is_delaunay(at, points)
  require every vertex in t { vertex != infinity and sites.has(vertex) }
  require every vertex: Vertex {
    if sites.points.get(vertex) is some(point) {
      points.has(point) and at.has(point) == is_corner(t, vertex)
    }
  }

  claim sites.is_facet(t)

  [a, b, c, d] = at
  prove a != b and a != c and a != d and b != c and b != d and c != d
  drop_of_cell(sites, t, a, upward())
  upward_measures_volume(lift(a), lift(b), lift(c), lift(d))
  lifting_keeps_volume(a, b, c, d)
  prove every vertex: Vertex {
    if sites.has(vertex) and not is_corner(t, vertex) { sites.drop(t, sites.lifted(vertex)) < 0 }
  } by {
    drop_of_cell(sites, t, a, sites.lifted(vertex))
    unfold sites.lifted(vertex)
    if vertex == infinity {
      summit_is_above(sites, a, b, c, d)
    } else {
      encloses_means_below(a, b, c, d, sites.points[vertex])
    }
  }
}

// The sites of a first tetrahedron, anchored at its center.
pub spec fn Sites.of(t: Corners, at: [Point; 4]) -> Sites {
  Sites {
    points: SpecMap<Vertex, Point>()
      .with_entry(t[0], at[0])
      .with_entry(t[1], at[1])
      .with_entry(t[2], at[2])
      .with_entry(t[3], at[3]),
    anchor: lift(at[0]).plus(lift(at[1])).plus(lift(at[2])).plus(lift(at[3])),
  }
}

// A tetrahedron of positive volume is a facet, and so are its four ghosts.
pub proof fn first_facets(sites: Sites, t: Corners, at: [Point; 4]) {
  require sites.are_corners(t), not is_corner(t, infinity), sites.places(t, at[0]) == at
  require determinant(at[0], at[1], at[2], at[3]) > 0, sites.anchor == Sites.of(t, at).anchor
  require every vertex: Vertex {
    if sites.points.has(vertex) { is_corner(t, vertex) }
  }

  claim sites.is_facet(t)
  claim sites.is_facet([infinity, t[2], t[1], t[3]]), sites.is_facet([t[0], infinity, t[3], t[2]])
  claim sites.is_facet([t[3], t[1], infinity, t[0]]), sites.is_facet([t[1], t[0], t[2], infinity])

  Frame { a, b, c, d } = sites.frame(t)
  prove a == lift(at[0]) and b == lift(at[1]) and c == lift(at[2]) and d == lift(at[3])

  prove sites.lifted(infinity) == sites.summit()
  summit_is_above(sites, at[0], at[1], at[2], at[3])
  lifting_keeps_volume(at[0], at[1], at[2], at[3])
  five_sides_face_out(a, b, c, d, sites.lifted(infinity))
  facet_among_five(sites, [infinity, t[2], t[1], t[3]], t[0])
  facet_among_five(sites, [t[0], infinity, t[3], t[2]], t[1])
  facet_among_five(sites, [t[3], t[1], infinity, t[0]], t[2])
  facet_among_five(sites, [t[1], t[0], t[2], infinity], t[3])
}

spec fn faces_away(a: Vector, b: Vector, c: Vector, d: Vector, fifth: Vector) -> Bool {
  volume_of(a, b, c, d) > 0 and drop(a, b, c, d, fifth) < 0
}

proof fn five_sides_face_out(a: Vector, b: Vector, c: Vector, d: Vector, top: Vector) {
  spec sum = a.plus(b).plus(c).plus(d).plus(top)

  require faces_away(a, b, c, d, top), sum.mass == 0, sum.x == 0, sum.y == 0, sum.z == 0

  claim faces_away(top, c, b, d, a), faces_away(a, top, d, c, b)
  claim faces_away(d, b, top, a, c), faces_away(b, a, c, top, d)

  even_orders_agree(a, b, c, d, top)
  prove volume_of(top, c, b, d) == volume_of(a, b, c, d)
  prove volume_of(a, top, d, c) == volume_of(a, b, c, d)
  prove volume_of(d, b, top, a) == volume_of(a, b, c, d)
  prove volume_of(b, a, c, top) == volume_of(a, b, c, d)
}

proof fn even_orders_agree(a: Vector, b: Vector, c: Vector, d: Vector, e: Vector) {
  claim drop(e, c, b, d, a) == drop(a, b, c, d, e), drop(a, e, d, c, b) == drop(a, b, c, d, e)
  claim drop(d, b, e, a, c) == drop(a, b, c, d, e), drop(b, a, c, e, d) == drop(a, b, c, d, e)
}

proof fn facet_among_five(sites: Sites, t: Corners, fifth: Vertex) {
  spec frame = sites.frame(t)

  require sites.are_corners(t), faces_away(frame.a, frame.b, frame.c, frame.d, sites.lifted(fifth))
  require every vertex: Vertex {
    if sites.has(vertex) { is_corner(t, vertex) or vertex == fifth }
  }

  claim sites.is_facet(t)

  upward_measures_volume(sites.frame(t).a, sites.frame(t).b, sites.frame(t).c, sites.frame(t).d)
}
