// The linked tetrahedra, and the Bowyer-Watson insertion that keeps them Delaunay.
//
// Each face of the hull has a ghost on its outer side: a tetrahedron whose fourth corner is at
// infinity. Every face then has two sides, and a point outside the hull is inserted like any other.
//
// proofs/sound.stet says what holds between insertions. A parameter called `whole` is only for the
// proofs, and is the complex as it was before the insertion began.

part proofs/sound, proofs/paths, proofs/digging, proofs/building, proofs/linking, proofs/refilling

import ./geometry {
  Corner, Offset, Point, Vertex, determinant, infinity, map_corners, volume, volume_with,
}
import ./proofs/facets {
  Corners, Sites, far_corner, is_across, is_corner, is_same, joined, shares_face, turned, weight_in,
}
import ./proofs/vectors { Vector, sign_of_product, upward }
import ./sphere { lift }

// A position in the list of tetrahedra. Using them all would take over 128 GB.
pub type Slot = u32

const unlinked: Slot = 0xffff_ffff

// The corners are in an order of positive volume. For a ghost, that's with any point beyond its
// face of the hull in place of infinity. Neighbor i is across the face that's opposite corner i.
pub data Tetrahedron { corners: [Vertex; 4], neighbors: [Slot; 4] }

pub fn Tetrahedron.is_ghost(self) -> Bool { @corners.has(infinity) }

// Returns the one neighbor of a ghost that isn't a ghost.
fn Tetrahedron.cell_behind(self) -> Slot {
  proved require @is_ghost()

  @neighbors[position(@corners, infinity)]
}

pub fn Tetrahedron.positions(self, points: [Point]) -> [Point; 4] {
  proved require are_in(@corners, points)

  [a, b, c, d] = @corners
  [points[a], points[b], points[c], points[d]]
}

pub type Complex {
  pub readonly slots: List<Tetrahedron> = [],
  is_removed: List<Bool> = [],
  vacant: List<Slot> = [],
  homes: List<Slot> = [],  // For each connected vertex, a tetrahedron that has it as a corner.
  pub readonly sites: ProofOnly<Sites>,  // The connected vertices, and where they are.
}

// A face between a removed tetrahedron and one that stays.
type Wall { removed: Slot, face: Corner }

type Cavity { removed: List<Slot>, walls: List<Wall> }

// Makes one tetrahedron and its four ghosts.
pub fn Complex.new(points: [Point], corners: [Vertex; 4]) -> Complex {
  proved require has_volume(points, corners)

  claim result.is_sound() and result.is_over(points)
  claim every vertex: Vertex { result.connects(vertex) == is_corner(corners, vertex) }

  first = Tetrahedron { corners, neighbors: [1, 2, 3, 4] }
  var complex = Complex { sites: proof_only(Sites.of(corners, placed(points, corners))) }
  for vertex in corners { complex.make_room_for(vertex) }
  _ = complex.add(first)
  for face in 0..4 {
    invariant complex.has_room() and complex.vacant.is_empty() and complex.slots.size == face + 1
    invariant every slot: Slot { complex.is_live(slot) == (slot <= face) }
    invariant every slot in 0..face + 1 { complex.slots[slot] == first_tetrahedra(corners)[slot] }
    invariant every vertex: Vertex {
      if is_corner(corners, vertex) { complex.is_around(complex.home(vertex), vertex) }
    }

    var ghost = first
    ghost.corners[face] = infinity
    ghost.neighbors[face] = 0

    // A ghost sees the face from the other side.
    ghost.corners.swap((face + 1) % 4, (face + 2) % 4)
    ghost.neighbors.swap((face + 1) % 4, (face + 2) % 4)
    _ = complex.add(ghost)
  }

  proof seed_is_hull(complex, points, corners)
  complex
}

// Whether a slot holds a tetrahedron that's neither removed nor a ghost.
pub fn Complex.is_cell(self, slot: Slot) -> Bool {
  slot < @slots.size and not @is_removed[slot] and not @slots[slot].is_ghost()
}

// Counts the cells and ghosts.
pub fn Complex.size(self) -> Int {
  proved require @has_room()

  claim 0 <= result <= @slots.size by { distinct_slots_are_few(@vacant, @slots.size) }

  @slots.size - @vacant.size
}

pub fn Complex.has(self, vertex: Vertex) -> Bool {
  proved require @is_sound(), vertex != infinity

  claim result == @connects(vertex)

  home = @homes.get(vertex) else return false
  home < @slots.size and not @is_removed[home] and @slots[home].corners.has(vertex)
}

// Following links costs about as much for each tetrahedron as passing over this many vacant slots.
const slots_per_link = 64

// Lists every cell and ghost, in time that's in proportion to their count. That can be far less
// than the count of slots, as it is once a point has come between two skew lines.
pub fn Complex.live_slots(self, start: Vertex) -> List<Slot> {
  proved require @is_sound(), @connects(start)

  claim has_no_repeats(result)
  claim every slot: Slot { result.has(slot) == @is_live(slot) }

  if @slots.size > slots_per_link * @size() { return @reached_from(@homes[start]) }

  var live = List<Slot>()
  for slot in 0..@slots.size {
    invariant every other: Slot { live.has(other) == (other < slot and @is_live(other)) }

    if not @is_removed[slot] { live.push(Slot(slot)) }
  }

  live
}

fn Complex.reached_from(self, first: Slot) -> List<Slot> {
  proved require @is_hull(), @is_live(first)

  claim has_no_repeats(result)
  claim every slot: Slot { result.has(slot) == @is_live(slot) }

  var reached: List<Slot> = [first], seen = Set.of([first]), searched = 0
  while reached.get(searched) is some(here) {
    invariant searched >= 0 and reached.has(first) and has_no_repeats(reached)
    invariant every slot: Slot { seen.has(slot) == reached.has(slot) }
    invariant every slot in reached { @is_live(slot) }
    invariant every at, slot in reached { at >= searched or @stays_in(slot, reached) }

    spec before = reached
    for face in 0..4 {
      invariant before.is_prefix_of(reached) and has_no_repeats(reached)
      invariant every slot: Slot { seen.has(slot) == reached.has(slot) }
      invariant every slot in reached { @is_live(slot) }
      invariant every done in 0..face { reached.has(@link(here, done)) }

      prove @is_linked(here, face)
      neighbor = @slots[here].neighbors[face]
      if seen.add(neighbor) { reached.push(neighbor) }
    }

    searched += 1
  }

  prove every slot: Slot {
    if @is_live(slot) { reached.has(slot) }
  } by {
    links_reach_all(self, first, slot, reached)
  }

  reached
}

// Connects a vertex, searching for its place from `start`. Returns one of its tetrahedra, chosen
// as if at random, unless that's a ghost.
pub fn Complex.insert(edit self, points: [Point], vertex: Vertex, start: Vertex) -> Slot? {
  proved require @is_sound(), @is_over(points), @connects(start)
  proved require vertex < points.size, vertex != infinity, @sites.is_free(points[vertex])

  claim never panics except [out_of_slots]
  claim @is_sound() and @is_over(points)
  claim if result is some(slot) { @holds_cell(slot) }
  claim every other: Vertex {
    @connects(other) == (other == vertex or (old self).connects(other))
  }

  point = points[vertex]
  first = @walk_to(points, point, start)
  proof walk_ends_in_sphere(self, first, point)
  cavity = @dig(points, first, point)
  @make_room_for(vertex)
  @sites = proof_only(@sites.including(vertex, point))
  proof refill_can_start(old self, self, cavity, vertex, point)
  @refill(points, cavity, vertex, proof_only(old self))

  wall = try cavity.walls.get(pick_evenly(vertex, cavity.walls.size))
  built = @slots[wall.removed].neighbors[wall.face]
  if @is_cell(built) { built } else { none }
}

// Returns a number below `count`. Steps of the golden ratio spread evenly, and don't fall in with
// any pattern in what they choose from.
fn pick_evenly(step: u32, count: Size) -> Size {
  claim result < count or count == 0

  Size((i128(step *% 0x9e37_79b9) * count) >> 32)
}

// The vertex gets its home when its first tetrahedron is added.
fn Complex.make_room_for(edit self, vertex: Vertex) { @homes.grow_to(Int(vertex) + 1, unlinked) }

// Walks from `start` to a point, and returns the nearest corner of the tetrahedron that's there.
pub fn Complex.vertex_near(self, points: [Point], point: Point, start: Vertex) -> Vertex {
  proved require @is_sound(), @is_over(points), @connects(start)

  claim never panics
  claim @connects(result)

  var nearest = start, least = u64.max_value()
  for vertex in @slots[@walk_to(points, point, start)].corners {
    if vertex == infinity { continue }
    square = Offset(point, points[vertex]).square()
    if square < least { (nearest, least) = (vertex, square) }
  }

  nearest
}

pub fn Complex.walk_to(self, points: [Point], point: Point, start: Vertex) -> Slot {
  proved require @is_sound(), @is_over(points), @connects(start)

  claim never panics
  claim @ends_walk(result, lift(point))

  proof facets.weights_of_point(point)
  @walk(
    points,
    start,
    proof_only(lift(point)),
    (corners, face) => volume_with(corners, face, point),
  )
}

// Walks to a cell that contains a target, or else to a ghost whose face the target is strictly
// beyond. `weight` gives the target's weight for a corner, which is negative if it's beyond the
// opposite face. In a Delaunay tetrahedralization, such steps never come back to a cell.
//
// Even a short way can cross most of the cells, as it does around a lone point that's joined to a
// whole borehole. So a walk that goes on for long takes one shortcut.
pub fn Complex.walk(
  self,
  points: [Point],
  start: Vertex,
  target: ProofOnly<Vector>,
  weight: fn([Point; 4], Corner) -> i128,
) -> Slot {
  proved require @is_sound(), @is_over(points), @connects(start)
  proved require every corners: [Point; 4] {
    every face: Corner { weight(corners, face) == weight_in(corners, face, target) }
  }

  claim never panics
  claim terminates
  claim @ends_walk(result, target)
  claim result < @slots.size
  claim @slots[result].is_ghost() or are_in(@slots[result].corners, points)
  claim @slots[result].is_ghost()
    or every face in 0..4 { weight(@slots[result].positions(points), face) >= 0 }

  var slot = @cell_at(start), patience = 4 * @size().isqrt()
  loop {
    invariant @is_live(slot) and (@holds_cell(slot) or @ends_walk(slot, target))
    decreases (patience, @steps_left(slot, upward(), target))

    here = @slots[slot]
    if here.is_ghost() { return slot }

    prove @sites.is_facet(@corners(slot)) and are_in(here.corners, points)
    corners = here.positions(points)
    proof facets.weights_in_cell(@sites, here.corners, corners, target)
    exit = first_face(face => weight(corners, face) < 0) else return slot
    proof step_gains(self, slot, exit, upward(), target)
    prove @leads_to(Side { slot, face: exit }, here.neighbors[exit], target)
    slot = here.neighbors[exit]
    if patience > 0 {
      patience -= 1
      if patience == 0 and @is_cell(slot) { slot = @shortcut(points, slot, weight) }
    }
  }
}

// Returns the cell that's furthest along, of `from` and about the square root of all the others.
// Few more than that many are then further still, and only those can be on the rest of a walk.
fn Complex.shortcut(
  self,
  points: [Point],
  from: Slot,
  weight: fn([Point; 4], Corner) -> i128,
) -> Slot {
  proved require @is_sound(), @is_over(points), @holds_cell(from)

  claim never panics
  claim @holds_cell(result)

  here = @slots[from].positions(points)
  var best = from, most = progress(here, here[0], weight)
  for i in 0..@size().isqrt() {
    // Nearly all the slots can be vacant, so a vertex's home stands in for one that is.
    var slot = Slot(pick_evenly(u32.wrap(i), @slots.size))
    if @is_removed[slot] { slot = @homes[pick_evenly(u32.wrap(i), @homes.size)] }
    if not @is_cell(slot) { continue }
    made = progress(@slots[slot].positions(points), here[0], weight)
    if made > most { (best, most) = (slot, made) }
  }

  best
}

// Grows with how deep the target is in the corners' sphere, and so with each step of a walk. Any
// origin ranks cells alike, but a near one rounds less. Rounding can only make a shortcut poorer.
fn progress(corners: [Point; 4], origin: Point, weight: fn([Point; 4], Corner) -> i128) -> F64 {
  var sum = 0.0
  for corner in 0..4 {
    sum += F64(weight(corners, corner)) * F64(Offset(origin, corners[corner]).square())
  }

  sum / F64(volume(corners[0], corners[1], corners[2], corners[3]))
}

fn Complex.cell_at(self, vertex: Vertex) -> Slot {
  proved require @is_sound(), @connects(vertex)

  claim never panics
  claim @holds_cell(result)

  home = @homes[vertex]
  if @slots[home].is_ghost() { @slots[home].cell_behind() } else { home }
}

// Removes every tetrahedron whose sphere encloses the point. They're all connected to `first`.
fn Complex.dig(edit self, points: [Point], first: Slot, point: Point) -> Cavity {
  proved require @is_hull(), @is_over(points), @sites.is_free(point)
  proved require @is_live(first), @drop(first, lift(point)) > 0

  claim never panics
  claim identical(@sites, old @sites)
  claim result.is_complete(old self, lift(point)) and @is_without(old self, result.removed)

  var cavity = Cavity { removed: [first], walls: [] }, searched = 0
  @is_removed[first] = true
  while cavity.removed.get(searched) is some(removed) {
    invariant @is_without(old self, cavity.removed)
      and searched >= 0
      and cavity.is_searched(old self, searched, 0)

    for face in 0..4 {
      invariant cavity.is_right(old self, lift(point)) and cavity.removed.has(first)
      invariant @is_without(old self, cavity.removed)
        and cavity.is_searched(old self, searched, face)
      invariant cavity.removed.get(searched) == removed

      prove (old self).is_linked(removed, face)
      neighbor = @slots[removed].neighbors[face]
      if @is_removed[neighbor] { continue }
      if @encloses(points, neighbor, point, proof_only(old self)) {
        @is_removed[neighbor] = true
        cavity.removed.push(neighbor)
      } else {
        cavity.walls.push(Wall { removed, face })
      }
    }

    searched += 1
  }

  proof search_misses_nothing(old self, cavity, first, point)
  cavity
}

// A ghost's sphere is all that's beyond its face. In the face's own plane, it's the face's circle,
// which is where that plane cuts the sphere of the cell behind it. So that cell breaks the ties.
fn Complex.encloses(
  self,
  points: [Point],
  slot: Slot,
  point: Point,
  whole: ProofOnly<Complex>,
) -> Bool {
  proved require whole.is_hull(), whole.is_over(points), whole.sites.is_free(point)
  proved require whole.is_live(slot), identical(@slots, whole.slots)

  claim never panics
  claim result == (whole.drop(slot, lift(point)) > 0)

  prove whole.sites.is_facet(whole.corners(slot))
  proof verdict_is_right(whole, slot, point)
  proof unfold whole.cell_by(slot)
  var judge = @slots[slot]
  if judge.is_ghost() {
    [a, b, c, d] = map_corners(judge.corners, at => if at == infinity { point } else { points[at] })
    beyond = volume(a, b, c, d)
    prove [a, b, c, d] == whole.sites.places(whole.corners(slot), point)
    prove beyond == whole.sites.volume(whole.corners(slot), point)
    if beyond != 0 { return beyond > 0 }
    judge = @slots[judge.cell_behind()]
  }

  prove judge.corners == whole.corners(whole.cell_by(slot))
  prove placed(points, judge.corners) == whole.sites.places(judge.corners, point)
  sphere.encloses(judge.positions(points), point)
}

// If an insertion leaves more slots spare than this, they're reused in order. Otherwise later cells
// would be scattered over memory, and every search among them would miss the cache.
const scattered_slots = 1000

// Joins the vertex to each wall of the cavity.
fn Complex.refill(
  edit self,
  points: [Point],
  cavity: Cavity,
  vertex: Vertex,
  whole: ProofOnly<Complex>,
) {
  proved require @awaits_refill(whole, cavity, vertex), @is_over(points)

  claim never panics except [out_of_slots]
  claim @is_sound() and identical(@sites, old @sites) and @slots.size >= old @slots.size

  for at, wall in cavity.walls {
    invariant @is_refilling(whole, vertex) and @has_built(whole, cavity.walls, at)

    spec before = self
    @build_on(points, wall, vertex, whole)
    spec step = Building { whole, before, after: self, wall, vertex }
    proof building_keeps_refilling(step)
    proof building_advances(step, cavity.walls, at)
  }

  spec all_built = self
  for at, wall in cavity.walls {
    invariant every done in cavity.walls[..at] {
      @is_closed(all_built.link(done.removed, done.face))
    }

    proof relinking_keeps_linking(all_built, self, whole, vertex)
    @link_sides(wall, proof_only(vertex), whole)
  }

  proof relinking_keeps_linking(all_built, self, whole, vertex)
  proof refill_is_sound(self, whole, vertex, cavity.removed)

  // Linking reads the removed tetrahedra, so their slots can't be reused any sooner.
  if cavity.removed.size > cavity.walls.size + scattered_slots {
    @vacant.extend(cavity.removed.sorted())
  } else {
    @vacant.extend(cavity.removed)
  }
}

// Makes the tetrahedron between a wall and the vertex, and points both sides of the wall at it.
fn Complex.build_on(
  edit self,
  points: [Point],
  wall: Wall,
  vertex: Vertex,
  whole: ProofOnly<Complex>,
) {
  proved require @is_refilling(whole, vertex), @is_bare(whole, wall), @is_over(points)

  claim never panics except [out_of_slots]
  claim @adds_to(old self, whole, wall, vertex)

  proof bare_wall_has_one_link(self, whole, wall, vertex)
  outer = @slots[wall.removed].neighbors[wall.face]
  var built = Tetrahedron { corners: @slots[wall.removed].corners, neighbors: [unlinked; 4] }
  built.corners[wall.face] = vertex
  built.neighbors[wall.face] = outer
  prove built.corners == joined(whole.corners(wall.removed), wall.face, vertex)
  proof wall_faces_vertex(self, whole, wall, vertex, points)
  if not built.is_ghost() {
    [a, b, c, d] = built.positions(points)
    if volume(a, b, c, d) <= 0 { panic("every wall of a cavity faces the new point") }
  }

  slot = @add(built)
  prove slot != outer and slot != wall.removed and outer == whole.link(wall.removed, wall.face)
  back = position(@slots[outer].neighbors, wall.removed)
  prove back == whole.back_face(wall.removed, wall.face)
  @set_link(outer, back, slot)
  @set_link(wall.removed, wall.face, slot)
}

// Links the tetrahedron on a wall to those on the three walls beside it.
fn Complex.link_sides(edit self, wall: Wall, vertex: ProofOnly<Vertex>, whole: ProofOnly<Complex>) {
  proved require @is_linking(whole, vertex), @is_covered(whole, wall)

  claim never panics
  claim @relinks(old self, whole) and @is_closed(@link(wall.removed, wall.face))

  built = @slots[wall.removed].neighbors[wall.face]
  for side in 0..4 {
    invariant @relinks(old self, whole) and every face in 0..side { @is_linked(built, face) }

    proof relinking_keeps_linking(old self, self, whole, vertex)
    if @slots[built].neighbors[side] != unlinked { continue }
    (other, face) = @beside(wall, side, vertex, whole)
    @set_link(built, side, other)
    @set_link(other, face, built)
  }
}

// Returns the tetrahedron on the next wall, and its face toward the one on this wall. It's found by
// turning around the walls' common edge, through the removed tetrahedra.
fn Complex.beside(
  self,
  wall: Wall,
  side: Corner,
  vertex: ProofOnly<Vertex>,
  whole: ProofOnly<Complex>,
) -> (Slot, Corner) {
  proved require @is_linking(whole, vertex), @is_covered(whole, wall), side != wall.face

  claim never panics
  claim @is_built(whole, result.0)
    and @meets(@link(wall.removed, wall.face), side, result.0, result.1)

  // The face between `from` and `to` is made of the edge and `tip`.
  start = @slots[wall.removed]
  var from = wall.removed, exit = side, to = start.neighbors[side], tip = start.corners[wall.face]
  prove Turn { wall, side, from, exit, tip }.order(whole) == whole.corners(from)
  proof turn_has_a_way_on(self, whole, vertex, Turn { wall, side, from, exit, tip })
  while @is_removed[to] {
    invariant to == @link(from, exit) and @is_turning(whole, Turn { wall, side, from, exit, tip })

    spec turn = Turn { wall, side, from, exit, tip }
    here = @slots[to]
    entry = position(here.neighbors, from)
    exit = position(here.corners, tip)
    proof turn_goes_on(self, whole, vertex, turn, entry, exit)
    (from, to, tip) = (to, here.neighbors[exit], here.corners[entry])
    proof turn_has_a_way_on(self, whole, vertex, Turn { wall, side, from, exit, tip })
  }

  face = position(@slots[to].corners, tip)
  proof turn_ends(self, whole, vertex, Turn { wall, side, from, exit, tip }, face)
  (to, face)
}

fn Complex.set_link(edit self, from: Slot, face: Corner, to: Slot) {
  proved require from < @slots.size

  claim never panics
  claim @differs_only_in_links(old self)
  claim every slot: Slot {
    every side: Corner {
      @link(slot, side)
        == if slot == from and side == face { to } else { (old self).link(slot, side) }
    }
  }

  @slots[from].neighbors[face] = to
}

fn Complex.add(edit self, take tetrahedron: Tetrahedron) -> Slot {
  proved require @has_room(),
    every vertex in tetrahedron.corners { vertex == infinity or vertex < @homes.size }

  claim never panics except [out_of_slots]
  claim @homes.size == old @homes.size
  claim @has_room() and identical(@sites, old @sites) and not (old self).is_taken(result)
  claim if (old @vacant).is_empty() {
    result == old @slots.size and @slots.size == result + 1 and @vacant.is_empty()
  }

  claim result < @slots.size
    and @slots[result] == tetrahedron
    and @slots.size == max(old @slots.size, result + 1)
  claim every slot: Slot {
    @is_live(slot) == (slot == result or (old self).is_live(slot))
  }

  claim every slot: Slot {
    @is_taken(slot) == (slot == result or (old self).is_taken(slot))
  }

  claim every slot in 0..old @slots.size { slot == result or @slots[slot] == (old @slots)[slot] }
  claim every slot: Slot { slot == result or @corners(slot) == (old self).corners(slot) }
  claim every slot: Slot {
    every face: Corner {
      slot == result or @link(slot, face) == (old self).link(slot, face)
    }
  }

  claim every vertex: Vertex {
    @home(vertex)
      == if vertex != infinity and is_corner(tetrahedron.corners, vertex) {
        result
      } else {
        (old self).home(vertex)
      }
  }

  slot = @vacant.pop() else @new_slot()
  @slots[slot] = tetrahedron
  @is_removed[slot] = false
  for at, vertex in tetrahedron.corners {
    invariant every other: Vertex {
      @home(other)
        == if other != infinity and tetrahedron.corners[..at].has(other) {
          slot
        } else {
          (old self).home(other)
        }
    }

    if vertex != infinity { @homes[vertex] = slot }
  }

  slot
}

fn Complex.new_slot(edit self) -> Slot {
  if @slots.size == unlinked { out_of_slots() }
  @slots.push(Tetrahedron { corners: [infinity; 4], neighbors: [unlinked; 4] })
  @is_removed.push(true)
  Slot(@slots.size - 1)
}

fn out_of_slots() -> never { panic("a mesh has room for only 2^32 - 1 tetrahedra") }

fn position(links: [u32; 4], wanted: u32) -> Corner {
  proved require links.has(wanted)

  claim never panics
  claim links[result] == wanted

  first_face(face => links[face] == wanted) else panic("neighbors share a face and link both ways")
}

fn first_face(matches: fn(Corner) -> Bool) -> Corner? {
  for face in 0..4 {
    if matches(face) { return face }
  }

  none
}
