// Finds the cell that contains a target, by stepping from neighbor to neighbor.

part of complex

// Walks from `start` to a point, and returns the nearest corner of the tetrahedron that's there.
pub fn Complex.vertex_near(self, points: [Point], point: Point, start: Vertex) -> Vertex {
  proved require @is_sound(), @is_over(points), @connects(start)

  claim never panics
  claim @connects(result)

  var nearest = start, least = u64.max_value()
  for vertex in @slots[@walk_to(points, point, start)].corners {
    if vertex == infinity { continue }
    square = Offset(point, points[vertex]).square()
    if square < least { (nearest, least) = (vertex, square) }
  }

  nearest
}

pub fn Complex.walk_to(self, points: [Point], point: Point, start: Vertex) -> Slot {
  proved require @is_sound(), @is_over(points), @connects(start)

  claim never panics
  claim @ends_walk(result, lift(point))

  proof facets.weights_of_point(point)
  @walk(
    points,
    start,
    proof_only(lift(point)),
    (corners, face) => volume_with(corners, face, point),
  )
}

// Walks to a cell that contains a target, or else to a ghost whose face the target is strictly
// beyond. `weight` gives the target's weight for a corner, which is negative if it's beyond the
// opposite face. In a Delaunay tetrahedralization, such steps never come back to a cell.
//
// Even a short way can cross most of the cells, as it does around a lone point that's joined to a
// whole borehole. So a walk that goes on for long takes one shortcut.
pub fn Complex.walk(
  self,
  points: [Point],
  start: Vertex,
  target: ProofOnly<Vector>,
  weight: fn([Point; 4], Corner) -> i128,
) -> Slot {
  proved require @is_sound(), @is_over(points), @connects(start)
  proved require every corners: [Point; 4] {
    every face: Corner { weight(corners, face) == weight_in(corners, face, target) }
  }

  claim never panics
  claim terminates
  claim @ends_walk(result, target)
  claim result < @slots.size
  claim @slots[result].is_ghost() or are_in(@slots[result].corners, points)
  claim @slots[result].is_ghost()
    or every face in 0..4 { weight(@slots[result].positions(points), face) >= 0 }

  var slot = @cell_at(start), patience = 4 * @size().isqrt()
  loop {
    invariant @is_live(slot) and (@holds_cell(slot) or @ends_walk(slot, target))
    decreases (patience, @steps_left(slot, upward(), target))

    here = @slots[slot]
    if here.is_ghost() { return slot }

    prove @sites.is_facet(@corners(slot)) and are_in(here.corners, points)
    corners = here.positions(points)
    proof facets.weights_in_cell(@sites, here.corners, corners, target)
    exit = first_face(face => weight(corners, face) < 0) else return slot
    proof step_gains(self, slot, exit, upward(), target)
    prove @leads_to(Side { slot, face: exit }, here.neighbors[exit], target)
    slot = here.neighbors[exit]
    if patience > 0 {
      patience -= 1
      if patience == 0 and @is_cell(slot) { slot = @shortcut(points, slot, weight) }
    }
  }
}

// Returns the cell that's furthest along, of `from` and about the square root of all the others.
// Few more than that many are then further still, and only those can be on the rest of a walk.
fn Complex.shortcut(
  self,
  points: [Point],
  from: Slot,
  weight: fn([Point; 4], Corner) -> i128,
) -> Slot {
  proved require @is_sound(), @is_over(points), @holds_cell(from)

  claim never panics
  claim @holds_cell(result)

  here = @slots[from].positions(points)
  var best = from, most = progress(here, here[0], weight)
  for i in 0..@size().isqrt() {
    slot = @sampled_cell(u32.wrap(i)) else continue
    made = progress(@slots[slot].positions(points), here[0], weight)
    if made > most { (best, most) = (slot, made) }
  }

  best
}

// Grows with how deep the target is in the corners' sphere, and so with each step of a walk. Any
// origin ranks cells alike, but a near one rounds less. Rounding can only make a shortcut poorer.
fn progress(corners: [Point; 4], origin: Point, weight: fn([Point; 4], Corner) -> i128) -> F64 {
  var sum = 0.0
  for corner in 0..4 {
    sum += F64(weight(corners, corner)) * F64(Offset(origin, corners[corner]).square())
  }

  sum / F64(volume(corners[0], corners[1], corners[2], corners[3]))
}

fn Complex.cell_at(self, vertex: Vertex) -> Slot {
  proved require @is_sound(), @connects(vertex)

  claim never panics
  claim @holds_cell(result)

  home = @homes[vertex]
  if @slots[home].is_ghost() { @slots[home].cell_behind() } else { home }
}
