// The linked tetrahedra, and the slots that store them. The parts in complex/ walk across them,
// insert vertices, and list them.
//
// Each face of the hull has a ghost on its outer side: a tetrahedron whose fourth corner is at
// infinity. Every face then has two sides, and a point outside the hull is inserted like any other.
//
// proofs/sound.stet says what holds between insertions.

part complex/walking, complex/inserting, complex/vacancies
part proofs/sound, proofs/paths, proofs/digging, proofs/building, proofs/linking, proofs/refilling

import ./geometry { Corner, Offset, Point, Vertex, determinant, infinity, volume, volume_with }
import ./per_corner { first_face, map_corners, position }
import ./proofs/facets {
  Corners, Sites, far_corner, is_across, is_corner, is_same, joined, shares_face, turned, weight_in,
}
import ./proofs/vectors { Vector, sign_of_product, upward }
import ./sphere { lift }

// A position in the list of tetrahedra. Using them all would take over 128 GB.
pub type Slot = u32

const unlinked: Slot = 0xffff_ffff

// The corners are in an order of positive volume. For a ghost, that's with any point beyond its
// face of the hull in place of infinity. Neighbor i is across the face that's opposite corner i.
pub data Tetrahedron { corners: [Vertex; 4], neighbors: [Slot; 4] }

pub fn Tetrahedron.is_ghost(self) -> Bool { @corners.has(infinity) }

// Returns the one neighbor of a ghost that isn't a ghost.
fn Tetrahedron.cell_behind(self) -> Slot {
  proved require @is_ghost()

  @neighbors[position(@corners, infinity)]
}

pub fn Tetrahedron.positions(self, points: [Point]) -> [Point; 4] {
  proved require are_in(@corners, points)

  [a, b, c, d] = @corners
  [points[a], points[b], points[c], points[d]]
}

pub type Complex {
  pub readonly slots: List<Tetrahedron> = [],
  is_removed: List<Bool> = [],
  vacant: List<Slot> = [],
  homes: List<Slot> = [],  // For each connected vertex, a tetrahedron that has it as a corner.
  pub readonly sites: ProofOnly<Sites>,  // The connected vertices, and where they are.
}

// Makes one tetrahedron and its four ghosts.
pub fn Complex.new(points: [Point], corners: [Vertex; 4]) -> Complex {
  proved require has_volume(points, corners)

  claim result.is_sound() and result.is_over(points)
  claim every vertex: Vertex { result.connects(vertex) == is_corner(corners, vertex) }

  first = Tetrahedron { corners, neighbors: [1, 2, 3, 4] }
  var complex = Complex { sites: proof_only(Sites.of(corners, placed(points, corners))) }
  for vertex in corners { complex.make_room_for(vertex) }
  _ = complex.add(first)
  for face in 0..4 {
    invariant complex.has_room() and complex.vacant.is_empty() and complex.slots.size == face + 1
    invariant every slot: Slot { complex.is_live(slot) == (slot <= face) }
    invariant every slot in 0..face + 1 { complex.slots[slot] == first_tetrahedra(corners)[slot] }
    invariant every vertex: Vertex {
      if is_corner(corners, vertex) { complex.is_around(complex.home(vertex), vertex) }
    }

    var ghost = first
    ghost.corners[face] = infinity
    ghost.neighbors[face] = 0

    // A ghost sees the face from the other side.
    ghost.corners.swap((face + 1) % 4, (face + 2) % 4)
    ghost.neighbors.swap((face + 1) % 4, (face + 2) % 4)
    _ = complex.add(ghost)
  }

  proof seed_is_hull(complex, points, corners)
  complex
}

// Whether a slot holds a tetrahedron that's neither removed nor a ghost.
pub fn Complex.is_cell(self, slot: Slot) -> Bool {
  slot < @slots.size and not @is_removed[slot] and not @slots[slot].is_ghost()
}

// Counts the cells and ghosts.
pub fn Complex.size(self) -> Int {
  proved require @has_room()

  claim 0 <= result <= @slots.size by { distinct_slots_are_few(@vacant, @slots.size) }

  @slots.size - @vacant.size
}

pub fn Complex.has(self, vertex: Vertex) -> Bool {
  proved require @is_sound(), vertex != infinity

  claim result == @connects(vertex)

  home = @homes.get(vertex) else return false
  home < @slots.size and not @is_removed[home] and @slots[home].corners.has(vertex)
}

// The vertex gets its home when its first tetrahedron is added.
fn Complex.make_room_for(edit self, vertex: Vertex) { @homes.grow_to(Int(vertex) + 1, unlinked) }

fn Complex.set_link(edit self, from: Slot, face: Corner, to: Slot) {
  proved require from < @slots.size

  claim never panics
  claim @differs_only_in_links(old self)
  claim every slot: Slot {
    every side: Corner {
      @link(slot, side)
        == if slot == from and side == face { to } else { (old self).link(slot, side) }
    }
  }

  @slots[from].neighbors[face] = to
}

fn Complex.add(edit self, take tetrahedron: Tetrahedron) -> Slot {
  proved require @has_room(),
    every vertex in tetrahedron.corners { vertex == infinity or vertex < @homes.size }

  claim never panics except [out_of_slots]
  claim @homes.size == old @homes.size
  claim @has_room() and identical(@sites, old @sites) and not (old self).is_taken(result)
  claim if (old @vacant).is_empty() {
    result == old @slots.size and @slots.size == result + 1 and @vacant.is_empty()
  }

  claim result < @slots.size
    and @slots[result] == tetrahedron
    and @slots.size == max(old @slots.size, result + 1)
  claim every slot: Slot {
    @is_live(slot) == (slot == result or (old self).is_live(slot))
  }

  claim every slot: Slot {
    @is_taken(slot) == (slot == result or (old self).is_taken(slot))
  }

  claim every slot in 0..old @slots.size { slot == result or @slots[slot] == (old @slots)[slot] }
  claim every slot: Slot { slot == result or @corners(slot) == (old self).corners(slot) }
  claim every slot: Slot {
    every face: Corner {
      slot == result or @link(slot, face) == (old self).link(slot, face)
    }
  }

  claim every vertex: Vertex {
    @home(vertex)
      == if vertex != infinity and is_corner(tetrahedron.corners, vertex) {
        result
      } else {
        (old self).home(vertex)
      }
  }

  slot = @vacant.pop() else @new_slot()
  @slots[slot] = tetrahedron
  @is_removed[slot] = false
  for at, vertex in tetrahedron.corners {
    invariant every other: Vertex {
      @home(other)
        == if other != infinity and tetrahedron.corners[..at].has(other) {
          slot
        } else {
          (old self).home(other)
        }
    }

    if vertex != infinity { @homes[vertex] = slot }
  }

  slot
}

fn Complex.new_slot(edit self) -> Slot {
  if @slots.size == unlinked { out_of_slots() }
  @slots.push(Tetrahedron { corners: [infinity; 4], neighbors: [unlinked; 4] })
  @is_removed.push(true)
  Slot(@slots.size - 1)
}

fn out_of_slots() -> never { panic("a mesh has room for only 2^32 - 1 tetrahedra") }

// Returns a number below `count`. Steps of the golden ratio spread evenly, and don't fall in with
// any pattern in what they choose from.
fn pick_evenly(step: u32, count: Size) -> Size {
  claim result < count or count == 0

  Size((i128(step *% 0x9e37_79b9) * count) >> 32)
}
