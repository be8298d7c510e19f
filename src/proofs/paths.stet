// What follows from walking across a complex. Each step goes to a sphere that has the target deeper
// inside it, so no walk comes back to where it's been.

part of complex

// A face, as seen from one of its two tetrahedra.
pub spec data Side { slot: Slot, face: Corner }

spec fn Complex.lead(self, slot: Slot, other: Slot, p: Vector, q: Vector) -> Int {
  @sites.lead(@corners(slot), @corners(other), p, q)
}

// How many of the slots before `end` have q deeper inside them than this one has, relative to p.
spec fn Complex.count_ahead(self, slot: Slot, p: Vector, q: Vector, end: Int) -> Int {
  opaque

  decreases end
  claim result >= 0

  if not (0 < end <= 1 << 32) { return 0 }
  other = Slot(end - 1)
  Int(@drop(other, p) < 0 and @lead(slot, other, p, q) < 0) + @count_ahead(slot, p, q, end - 1)
}

spec fn Complex.steps_left(self, slot: Slot, p: Vector, q: Vector) -> Int {
  opaque

  claim result >= 0

  @count_ahead(slot, p, q, 1 << 32)
}

proof fn fewer_are_ahead(complex: Complex, from: Slot, to: Slot, p: Vector, q: Vector, end: Int) {
  require complex.drop(from, p) < 0, complex.drop(to, p) < 0, complex.lead(from, to, p, q) < 0
  require 0 <= end <= 1 << 32
  decreases end
  claim complex.count_ahead(to, p, q, end) + Int(to < end) <= complex.count_ahead(from, p, q, end)

  if end > 0 {
    last = Slot(end - 1)
    fewer_are_ahead(complex, from, to, p, q, end - 1)
    ratios_are_ordered(
      complex.drop(from, p),
      complex.drop(from, q),
      complex.drop(to, p),
      complex.drop(to, q),
      complex.drop(last, p),
      complex.drop(last, q),
    )
  }
}

proof fn ratios_are_ordered(a: Int, x: Int, b: Int, y: Int, c: Int, z: Int) {
  require a < 0, b < 0, a * y - x * b < 0

  claim if c < 0 and b * z - y * c < 0 { a * z - x * c < 0 }
}

// Whether the line from p to q leaves a tetrahedron's cone by this face. If p is upward, that just
// means that q is beyond the face.
spec fn Complex.exits(self, slot: Slot, face: Corner, p: Vector, q: Vector) -> Bool {
  @sites.drop_with(@corners(slot), face, q, p) > 0
}

proof fn step_gains(complex: Complex, slot: Slot, face: Corner, p: Vector, q: Vector) {
  require complex.is_hull(), complex.is_live(slot), complex.exits(slot, face, p, q)

  spec next = complex.link(slot, face)

  claim complex.is_linked(slot, face), complex.lead(slot, next, p, q) < 0
  claim if complex.drop(slot, p) < 0 and complex.drop(next, p) < 0 {
    complex.steps_left(next, p, q) < complex.steps_left(slot, p, q)
  }

  to = complex.link(slot, face)
  prove complex.is_linked(slot, face)
  facets.face_orders_spheres(complex.sites, complex.corners(slot), face, complex.corners(to), p, q)
  if complex.drop(slot, p) < 0 and complex.drop(to, p) < 0 {
    fewer_are_ahead(complex, slot, to, p, q, 1 << 32)
  }
}

// Whether a walk can cross this face into a region, from a sphere that has q inside it, without
// letting go of the pivot.
spec fn Complex.enters(
  self,
  slot: Slot,
  face: Corner,
  region: [Slot],
  q: Vector,
  pivot: Vertex?,
) -> Bool {
  @is_live(slot)
    and not region.has(slot)
    and region.has(@link(slot, face))
    and @drop(slot, q) > 0
    and if pivot is some(vertex) {
      is_corner(@corners(slot), vertex) and @corners(slot)[face] != vertex
    }
}

// The spheres that have q inside them are connected, and so are those of them around one vertex.
// So a path among them, from outside a region to inside it, has to cross its edge.
proof fn path_enters(
  complex: Complex,
  from: Slot,
  goal: Slot,
  region: [Slot],
  q: Vector,
  pivot: Vertex?,
) {
  require complex.is_hull(), complex.is_live(from), complex.is_live(goal)
  require not region.has(from),
    region.has(goal),
    complex.drop(from, q) > 0,
    complex.drop(goal, q) > 0
  require if pivot is some(vertex) {
    complex.is_around(from, vertex) and complex.is_around(goal, vertex)
  }

  decreases complex.steps_left(from, complex.sites.center(complex.corners(goal)), q)
  claim any side: Side { complex.enters(side.slot, side.face, region, q, pivot) }

  (sites, t, u) = (complex.sites, complex.corners(from), complex.corners(goal))
  face = sites.face_toward(t, u, q)
  (center, next) = (sites.center(u), complex.link(from, face))
  facets.center_is_outside(sites, t, u)
  facets.some_face_leads_toward(sites, t, u, q)
  step_gains(complex, from, face, center, q)
  if not region.has(next) {
    sign_of_product(complex.drop(from, center), complex.drop(next, q))
    sign_of_product(complex.drop(from, q), complex.drop(next, center))
    path_enters(complex, next, goal, region, q, pivot)
  }
}

// Returns a face that q is beyond.
spec fn Complex.exit_toward(self, slot: Slot, q: Vector) -> Corner? {
  if @exits(slot, 0, upward(), q) { return 0 }
  if @exits(slot, 1, upward(), q) { return 1 }
  if @exits(slot, 2, upward(), q) { return 2 }
  if @exits(slot, 3, upward(), q) { 3 } else { none }
}

pub spec fn Complex.holds_cell(self, slot: Slot) -> Bool {
  @is_live(slot) and not is_corner(@corners(slot), infinity)
}

// A walk to a connected vertex can only end at a cell that has it as a corner.
proof fn vertex_is_reached(complex: Complex, from: Slot, vertex: Vertex, point: Point) {
  require complex.is_hull(),
    complex.holds_cell(from),
    vertex != infinity,
    complex.sites.points.get(vertex) == point
  decreases complex.steps_left(from, upward(), lift(point))
  claim any slot: Slot { complex.holds_cell(slot) and complex.is_around(slot, vertex) }

  (sites, t) = (complex.sites, complex.corners(from))
  if complex.exit_toward(from, lift(point)) is some(face) {
    next = complex.link(from, face)
    step_gains(complex, from, face, upward(), lift(point))
    if complex.holds_cell(next) {
      vertex_is_reached(complex, next, vertex, point)
    } else {
      facets.ghost_encloses_beyond(sites, t, face, complex.corners(next), point)
      facets.facet_is_empty(sites, complex.corners(next), vertex)
    }
  } else {
    facets.cell_encloses_contents(sites, t, point)
    facets.facet_is_empty(sites, t, vertex)
  }
}

// The slot itself, or else the cell behind its ghost.
spec fn Complex.cell_by(self, slot: Slot) -> Slot {
  opaque

  claim if @is_hull() and @is_live(slot) { @holds_cell(result) }

  [a, b, c, d] = @corners(slot)
  if a == infinity { return @link(slot, 0) }
  if b == infinity { return @link(slot, 1) }
  if c == infinity { return @link(slot, 2) }
  if d == infinity { @link(slot, 3) } else { slot }
}

// If there's any tetrahedron, then every vertex is a corner of a cell.
pub proof fn vertex_is_a_corner(complex: Complex, live: Slot, vertex: Vertex) {
  require complex.is_hull(),
    complex.is_live(live),
    vertex != infinity,
    complex.sites.points.has(vertex)

  claim any slot: Slot { complex.holds_cell(slot) and complex.is_around(slot, vertex) }

  vertex_is_reached(complex, complex.cell_by(live), vertex, complex.sites.points[vertex])
}

// No point is inside every sphere: walking away from it leads out of them.
proof fn some_sphere_excludes(complex: Complex, from: Slot, point: Point) {
  require complex.is_hull(), complex.is_live(from)
  decreases complex.steps_left(from, upward(), lift(point).negated())
  claim any slot: Slot {
    complex.is_live(slot) and complex.drop(slot, lift(point)) <= 0
  }

  if complex.exit_toward(from, lift(point).negated()) is some(face) {
    step_gains(complex, from, face, upward(), lift(point).negated())
    some_sphere_excludes(complex, complex.link(from, face), point)
  } else {
    facets.far_side_excludes(complex.sites, complex.corners(from), point)
  }
}

// No facet is missing, since a walk to its center can end nowhere else.
pub proof fn facet_is_present(complex: Complex, from: Slot, facet: Corners) {
  require complex.is_hull(), complex.is_live(from), complex.sites.is_facet(facet)
  decreases complex.steps_left(from, upward(), complex.sites.center(facet))
  claim any slot: Slot {
    complex.is_live(slot) and is_same(facet, complex.corners(slot))
  }

  center = complex.sites.center(facet)
  if complex.exit_toward(from, center) is some(face) {
    step_gains(complex, from, face, upward(), center)
    facet_is_present(complex, complex.link(from, face), facet)
  } else {
    facets.center_is_in_no_other(complex.sites, complex.corners(from), facet)
  }
}

// Whether all of a tetrahedron's neighbors are in a region.
spec fn Complex.stays_in(self, slot: Slot, region: [Slot]) -> Bool {
  every face: Corner { region.has(@link(slot, face)) }
}

// A region that no link leaves has every tetrahedron, since a walk to any one's center stays in it.
proof fn links_reach_all(complex: Complex, from: Slot, goal: Slot, region: [Slot]) {
  require complex.is_hull(), complex.is_live(from), complex.is_live(goal), region.has(from)
  require every slot in region { complex.stays_in(slot, region) }
  decreases complex.steps_left(from, upward(), complex.sites.center(complex.corners(goal)))
  claim region.has(goal)

  center = complex.sites.center(complex.corners(goal))
  if complex.exit_toward(from, center) is some(face) {
    step_gains(complex, from, face, upward(), center)
    links_reach_all(complex, complex.link(from, face), goal, region)
  } else {
    facets.center_is_in_no_other(complex.sites, complex.corners(from), complex.corners(goal))
  }
}
