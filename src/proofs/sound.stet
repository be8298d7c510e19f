// What's true of a complex between insertions.

part of complex

pub spec fn Complex.is_sound(self) -> Bool {
  @is_hull() and @has_room() and (any slot: Slot { @is_live(slot) }) and every vertex: Vertex {
    if @connects(vertex) { @is_around(@home(vertex), vertex) }
  }
}

pub spec fn Complex.connects(self, vertex: Vertex) -> Bool {
  vertex != infinity and @sites.points.has(vertex)
}

// Whether the tetrahedra are different facets, with another across each of their faces.
pub spec fn Complex.is_hull(self) -> Bool {
  @sites.is_anchored()
    and (every slot: Slot {
      if @is_live(slot) { @sites.is_facet(@corners(slot)) }
    })
    and (every slot: Slot {
      every face: Corner {
        if @is_live(slot) { @is_linked(slot, face) }
      }
    })
    and @has_no_twins()
}

spec fn Complex.has_no_twins(self) -> Bool {
  every slot: Slot {
    every other: Slot {
      if @is_live(slot) and @is_live(other) and is_same(@corners(slot), @corners(other)) {
        slot == other
      }
    }
  }
}

// Whether the vacant slots can each be handed out once.
spec fn Complex.has_room(self) -> Bool {
  @is_removed.size == @slots.size
    and @slots.size <= unlinked
    and (every slot in @vacant { slot < @slots.size and not @is_live(slot) })
    and every j in 0..@vacant.size {
      every i in 0..j { @vacant[i] != @vacant[j] }
    }
}

proof fn distinct_slots_are_few(slots: [Slot], count: Size) {
  require has_no_repeats(slots), every slot in slots { slot < count }

  claim slots.size <= count
  decreases count

  if count == 0 {
    // No slot is below 0.
    prove slots.first() is none
  } else if slots.find_where(slot => slot == count - 1) is some(at) {
    distinct_slots_are_few(slots[..at] + slots[at + 1..], count - 1)
  } else {
    distinct_slots_are_few(slots, count - 1)
  }
}

spec fn Complex.has_room_for_homes(self) -> Bool {
  every vertex: Vertex {
    if @connects(vertex) { vertex < @homes.size }
  }
}

pub spec fn Complex.is_live(self, slot: Slot) -> Bool {
  slot < @slots.size and slot < @is_removed.size and not @is_removed[slot]
}

spec fn Complex.is_taken(self, slot: Slot) -> Bool { slot < @slots.size and not @vacant.has(slot) }

pub spec fn Complex.corners(self, slot: Slot) -> Corners {
  if slot < @slots.size { @slots[slot].corners } else { [infinity; 4] }
}

pub spec fn Complex.link(self, slot: Slot, face: Corner) -> Slot {
  if slot < @slots.size { @slots[slot].neighbors[face] } else { unlinked }
}

pub spec fn Complex.home(self, vertex: Vertex) -> Slot { @homes.get(vertex) else unlinked }

pub spec fn Complex.is_linked(self, slot: Slot, face: Corner) -> Bool {
  @is_live(@link(slot, face)) and is_across(@corners(slot), face, @corners(@link(slot, face)))
}

spec fn Complex.is_around(self, slot: Slot, vertex: Vertex) -> Bool {
  @is_live(slot) and is_corner(@corners(slot), vertex)
}

spec fn Complex.drop(self, slot: Slot, p: Vector) -> Int { @sites.drop(@corners(slot), p) }

// Whether each connected vertex is where the caller's list has it.
pub spec fn Complex.is_over(self, points: [Point]) -> Bool {
  every vertex: Vertex {
    if @sites.points.get(vertex) is some(point) {
      vertex != infinity and vertex < points.size and points[vertex] == point
    }
  }
}

// A face belongs to a tetrahedron and its neighbor, and to no third.
pub proof fn face_has_two_owners(complex: Complex, slot: Slot, face: Corner, other: Slot) {
  require complex.is_hull(), complex.is_live(slot), complex.is_live(other)
  require shares_face(complex.corners(slot), face, complex.corners(other))

  claim other == slot or other == complex.link(slot, face)

  (t, u) = (complex.corners(slot), complex.corners(other))
  prove complex.is_linked(slot, face)
  if not is_corner(u, t[face]) {
    facets.face_has_two_sides(complex.sites, t, face, u, complex.corners(complex.link(slot, face)))
  }
}

// The face by which a neighbor links back.
pub spec fn Complex.back_face(self, slot: Slot, face: Corner) -> Corner {
  far_corner(@corners(slot), @corners(@link(slot, face)))
}

pub proof fn links_are_mutual(complex: Complex, slot: Slot, face: Corner) {
  require complex.is_hull(), complex.is_live(slot)

  spec other = complex.link(slot, face)
  spec back = complex.back_face(slot, face)

  claim complex.is_linked(slot, face),
    complex.is_linked(other, back),
    complex.link(other, back) == slot
  claim complex.back_face(other, back) == face

  prove complex.is_linked(slot, face)
  face_has_two_owners(complex, complex.link(slot, face), complex.back_face(slot, face), slot)
}

// Whether these are four of the points, in an order of positive volume.
pub spec fn has_volume(points: [Point], corners: Corners) -> Bool {
  [a, b, c, d] = corners
  are_in(corners, points)
    and not is_corner(corners, infinity)
    and determinant(points[a], points[b], points[c], points[d]) > 0
}

spec fn are_in(corners: Corners, points: [Point]) -> Bool {
  [a, b, c, d] = corners
  a < points.size and b < points.size and c < points.size and d < points.size
}

spec fn placed(points: [Point], corners: Corners) -> [Point; 4] {
  require are_in(corners, points)

  [points[corners[0]], points[corners[1]], points[corners[2]], points[corners[3]]]
}

// What Complex.new puts in each of its slots.
spec fn first_tetrahedra(corners: Corners) -> [Tetrahedron; 5] {
  [a, b, c, d] = corners
  [
    Tetrahedron { corners, neighbors: [1, 2, 3, 4] },
    Tetrahedron { corners: [infinity, c, b, d], neighbors: [0, 3, 2, 4] },
    Tetrahedron { corners: [a, infinity, d, c], neighbors: [1, 0, 4, 3] },
    Tetrahedron { corners: [d, b, infinity, a], neighbors: [4, 2, 0, 1] },
    Tetrahedron { corners: [b, a, c, infinity], neighbors: [2, 1, 3, 0] },
  ]
}

proof fn seed_is_hull(complex: Complex, points: [Point], corners: Corners) {
  require has_volume(points, corners),
    identical(complex.sites, Sites.of(corners, placed(points, corners)))
  require every slot: Slot { complex.is_live(slot) == (slot < 5) }
  require complex.slots.size == 5,
    every slot in 0..5 { complex.slots[slot] == first_tetrahedra(corners)[slot] }

  claim complex.is_hull()

  at = placed(points, corners)
  prove at[0] != at[1] and at[0] != at[2] and at[0] != at[3]
  prove at[1] != at[2] and at[1] != at[3] and at[2] != at[3]
  prove complex.sites.are_corners(corners)
  facets.first_facets(complex.sites, corners, at)

  prove every slot: Slot {
    every face: Corner {
      if slot < 5 { complex.is_linked(slot, face) }
    }
  }

  prove complex.has_no_twins()
}
