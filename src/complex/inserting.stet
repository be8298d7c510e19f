// The Bowyer-Watson insertion, which keeps the tetrahedra Delaunay. It digs out those whose spheres
// enclose the new point, and refills the cavity.
//
// A parameter called `whole` is only for the proofs, and is the complex as it was before the
// insertion began.

part of complex

// A face between a removed tetrahedron and one that stays.
type Wall { removed: Slot, face: Corner }

type Cavity { removed: List<Slot>, walls: List<Wall> }

// Connects a vertex, searching for its place from `start`. Returns one of its tetrahedra, chosen
// as if at random, unless that's a ghost.
pub fn Complex.insert(edit self, points: [Point], vertex: Vertex, start: Vertex) -> Slot? {
  proved require @is_sound(), @is_over(points), @connects(start)
  proved require vertex < points.size, vertex != infinity, @sites.is_free(points[vertex])

  claim never panics except [out_of_slots]
  claim @is_sound() and @is_over(points)
  claim if result is some(slot) { @holds_cell(slot) }
  claim every other: Vertex {
    @connects(other) == (other == vertex or (old self).connects(other))
  }

  point = points[vertex]
  first = @walk_to(points, point, start)
  proof walk_ends_in_sphere(self, first, point)
  cavity = @dig(points, first, point)
  @make_room_for(vertex)
  @sites = proof_only(@sites.including(vertex, point))
  proof refill_can_start(old self, self, cavity, vertex, point)
  @refill(points, cavity, vertex, proof_only(old self))

  wall = try cavity.walls.get(pick_evenly(vertex, cavity.walls.size))
  built = @slots[wall.removed].neighbors[wall.face]
  if @is_cell(built) { built } else { none }
}

// Removes every tetrahedron whose sphere encloses the point. They're all connected to `first`.
fn Complex.dig(edit self, points: [Point], first: Slot, point: Point) -> Cavity {
  proved require @is_hull(), @is_over(points), @sites.is_free(point)
  proved require @is_live(first), @drop(first, lift(point)) > 0

  claim never panics
  claim identical(@sites, old @sites)
  claim result.is_complete(old self, lift(point)) and @is_without(old self, result.removed)

  var cavity = Cavity { removed: [first], walls: [] }, searched = 0
  @is_removed[first] = true
  while cavity.removed.get(searched) is some(removed) {
    invariant @is_without(old self, cavity.removed)
      and searched >= 0
      and cavity.is_searched(old self, searched, 0)

    for face in 0..4 {
      invariant cavity.is_right(old self, lift(point)) and cavity.removed.has(first)
      invariant @is_without(old self, cavity.removed)
        and cavity.is_searched(old self, searched, face)
      invariant cavity.removed.get(searched) == removed

      prove (old self).is_linked(removed, face)
      neighbor = @slots[removed].neighbors[face]
      if @is_removed[neighbor] { continue }
      if @encloses(points, neighbor, point, proof_only(old self)) {
        @is_removed[neighbor] = true
        cavity.removed.push(neighbor)
      } else {
        cavity.walls.push(Wall { removed, face })
      }
    }

    searched += 1
  }

  proof search_misses_nothing(old self, cavity, first, point)
  cavity
}

// A ghost's sphere is all that's beyond its face. In the face's own plane, it's the face's circle,
// which is where that plane cuts the sphere of the cell behind it. So that cell breaks the ties.
fn Complex.encloses(
  self,
  points: [Point],
  slot: Slot,
  point: Point,
  whole: ProofOnly<Complex>,
) -> Bool {
  proved require whole.is_hull(), whole.is_over(points), whole.sites.is_free(point)
  proved require whole.is_live(slot), identical(@slots, whole.slots)

  claim never panics
  claim result == (whole.drop(slot, lift(point)) > 0)

  prove whole.sites.is_facet(whole.corners(slot))
  proof verdict_is_right(whole, slot, point)
  proof unfold whole.cell_by(slot)
  var judge = @slots[slot]
  if judge.is_ghost() {
    [a, b, c, d] = map_corners(judge.corners, at => if at == infinity { point } else { points[at] })
    beyond = volume(a, b, c, d)
    prove [a, b, c, d] == whole.sites.places(whole.corners(slot), point)
    prove beyond == whole.sites.volume(whole.corners(slot), point)
    if beyond != 0 { return beyond > 0 }
    judge = @slots[judge.cell_behind()]
  }

  prove judge.corners == whole.corners(whole.cell_by(slot))
  prove placed(points, judge.corners) == whole.sites.places(judge.corners, point)
  sphere.encloses(judge.positions(points), point)
}

// Joins the vertex to each wall of the cavity.
fn Complex.refill(
  edit self,
  points: [Point],
  cavity: Cavity,
  vertex: Vertex,
  whole: ProofOnly<Complex>,
) {
  proved require @awaits_refill(whole, cavity, vertex), @is_over(points)

  claim never panics except [out_of_slots]
  claim @is_sound() and identical(@sites, old @sites) and @slots.size >= old @slots.size

  for at, wall in cavity.walls {
    invariant @is_refilling(whole, vertex) and @has_built(whole, cavity.walls, at)

    spec before = self
    @build_on(points, wall, vertex, whole)
    spec step = Building { whole, before, after: self, wall, vertex }
    proof building_keeps_refilling(step)
    proof building_advances(step, cavity.walls, at)
  }

  spec all_built = self
  for at, wall in cavity.walls {
    invariant every done in cavity.walls[..at] {
      @is_closed(all_built.link(done.removed, done.face))
    }

    proof relinking_keeps_linking(all_built, self, whole, vertex)
    @link_sides(wall, proof_only(vertex), whole)
  }

  proof relinking_keeps_linking(all_built, self, whole, vertex)
  proof refill_is_sound(self, whole, vertex, cavity.removed)

  // Linking reads the removed tetrahedra, so their slots can't be reused any sooner.
  @vacate(cavity.removed, built_count: cavity.walls.size)
}

// Makes the tetrahedron between a wall and the vertex, and points both sides of the wall at it.
fn Complex.build_on(
  edit self,
  points: [Point],
  wall: Wall,
  vertex: Vertex,
  whole: ProofOnly<Complex>,
) {
  proved require @is_refilling(whole, vertex), @is_bare(whole, wall), @is_over(points)

  claim never panics except [out_of_slots]
  claim @adds_to(old self, whole, wall, vertex)

  proof bare_wall_has_one_link(self, whole, wall, vertex)
  outer = @slots[wall.removed].neighbors[wall.face]
  var built = Tetrahedron { corners: @slots[wall.removed].corners, neighbors: [unlinked; 4] }
  built.corners[wall.face] = vertex
  built.neighbors[wall.face] = outer
  prove built.corners == joined(whole.corners(wall.removed), wall.face, vertex)
  proof wall_faces_vertex(self, whole, wall, vertex, points)
  if not built.is_ghost() {
    [a, b, c, d] = built.positions(points)
    if volume(a, b, c, d) <= 0 { panic("every wall of a cavity faces the new point") }
  }

  slot = @add(built)
  prove slot != outer and slot != wall.removed and outer == whole.link(wall.removed, wall.face)
  back = position(@slots[outer].neighbors, wall.removed)
  prove back == whole.back_face(wall.removed, wall.face)
  @set_link(outer, back, slot)
  @set_link(wall.removed, wall.face, slot)
}

// Links the tetrahedron on a wall to those on the three walls beside it.
fn Complex.link_sides(edit self, wall: Wall, vertex: ProofOnly<Vertex>, whole: ProofOnly<Complex>) {
  proved require @is_linking(whole, vertex), @is_covered(whole, wall)

  claim never panics
  claim @relinks(old self, whole) and @is_closed(@link(wall.removed, wall.face))

  built = @slots[wall.removed].neighbors[wall.face]
  for side in 0..4 {
    invariant @relinks(old self, whole) and every face in 0..side { @is_linked(built, face) }

    proof relinking_keeps_linking(old self, self, whole, vertex)
    if @slots[built].neighbors[side] != unlinked { continue }
    (other, face) = @beside(wall, side, vertex, whole)
    @set_link(built, side, other)
    @set_link(other, face, built)
  }
}

// Returns the tetrahedron on the next wall, and its face toward the one on this wall. It's found by
// turning around the walls' common edge, through the removed tetrahedra.
fn Complex.beside(
  self,
  wall: Wall,
  side: Corner,
  vertex: ProofOnly<Vertex>,
  whole: ProofOnly<Complex>,
) -> (Slot, Corner) {
  proved require @is_linking(whole, vertex), @is_covered(whole, wall), side != wall.face

  claim never panics
  claim @is_built(whole, result.0)
    and @meets(@link(wall.removed, wall.face), side, result.0, result.1)

  // The face between `from` and `to` is made of the edge and `tip`.
  start = @slots[wall.removed]
  var from = wall.removed, exit = side, to = start.neighbors[side], tip = start.corners[wall.face]
  prove Turn { wall, side, from, exit, tip }.order(whole) == whole.corners(from)
  proof turn_has_a_way_on(self, whole, vertex, Turn { wall, side, from, exit, tip })
  while @is_removed[to] {
    invariant to == @link(from, exit) and @is_turning(whole, Turn { wall, side, from, exit, tip })

    spec turn = Turn { wall, side, from, exit, tip }
    here = @slots[to]
    entry = position(here.neighbors, from)
    exit = position(here.corners, tip)
    proof turn_goes_on(self, whole, vertex, turn, entry, exit)
    (from, to, tip) = (to, here.neighbors[exit], here.corners[entry])
    proof turn_has_a_way_on(self, whole, vertex, Turn { wall, side, from, exit, tip })
  }

  face = position(@slots[to].corners, tip)
  proof turn_ends(self, whole, vertex, Turn { wall, side, from, exit, tip }, face)
  (to, face)
}
