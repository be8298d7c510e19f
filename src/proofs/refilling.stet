// Shows that a refill can start from a cavity, and that it ends with a sound complex.

part of complex

// Whether the cavity has been dug, and the vertex given its site, but nothing has been built.
spec fn Complex.awaits_refill(self, whole: Complex, cavity: Cavity, vertex: Vertex) -> Bool {
  @is_refilling(whole, vertex)
    and @has_built(whole, cavity.walls, 0)
    and has_no_repeats(cavity.walls)
    and has_no_repeats(cavity.removed)
    and every slot: Slot { cavity.removed.has(slot) == @is_dug(whole, slot) }
}

proof fn refill_can_start(
  whole: Complex,
  complex: Complex,
  cavity: Cavity,
  vertex: Vertex,
  point: Point,
) {
  require complex.has_room_for_homes()
  require whole.is_sound(), not whole.sites.has(vertex), cavity.is_complete(whole, lift(point))
  require complex.is_without(whole, cavity.removed),
    identical(complex.sites, whole.sites.including(vertex, point))

  claim complex.awaits_refill(whole, cavity, vertex)

  facets.including_extends(whole.sites, vertex, point)
  prove complex.keeps_old_slots(whole, vertex)

  prove complex.is_refilling(whole, vertex)
  prove every wall: Wall { complex.is_bare(whole, wall) == cavity.walls.has(wall) }
}

proof fn refill_is_sound(complex: Complex, whole: Complex, added: Vertex, dug: [Slot]) {
  require complex.is_linking(whole, added)
  require every slot: Slot {
    if complex.is_built(whole, slot) { complex.is_closed(slot) }
  }

  require every slot: Slot { dug.has(slot) == complex.is_dug(whole, slot) }

  claim complex.is_sound()

  refill_makes_a_hull(complex, whole, added)
  prove every vertex: Vertex {
    if complex.connects(vertex) { complex.is_around(complex.home(vertex), vertex) }
  } by {
    refill_finds_a_home(complex, whole, added, vertex, dug)
  }
}

proof fn refill_makes_a_hull(complex: Complex, whole: Complex, vertex: Vertex) {
  require complex.is_linking(whole, vertex)
  require every slot: Slot {
    if complex.is_built(whole, slot) { complex.is_closed(slot) }
  }

  claim complex.is_hull()

  prove every slot: Slot {
    if complex.is_live(slot) { complex.sites.is_facet(complex.corners(slot)) }
  } by {
    if whole.is_live(slot) {
      facets.facet_is_kept(whole.sites, complex.sites, vertex, whole.corners(slot))
    }
  }

  prove every slot: Slot {
    every face: Corner {
      if complex.is_live(slot) { complex.is_linked(slot, face) }
    }
  } by {
    if whole.is_live(slot) {
      kept_slot_is_linked(complex, whole, vertex, Side { slot, face })
    }
  }
}

proof fn kept_slot_is_linked(complex: Complex, whole: Complex, vertex: Vertex, side: Side) {
  require complex.is_linking(whole, vertex), complex.is_live(side.slot), whole.is_live(side.slot)

  claim complex.is_linked(side.slot, side.face)

  Side { slot, face } = side
  links_are_mutual(whole, slot, face)
  prove complex.matches_other_side(whole, side)
  unfold complex.matches_other_side(whole, side)
  prove not complex.is_bare(whole, Wall {
    removed: whole.link(slot, face),
    face: whole.back_face(slot, face),
  })
}

// A vertex whose home was removed is still a corner of something, and so is on the cavity's walls.
proof fn refill_finds_a_home(
  complex: Complex,
  whole: Complex,
  added: Vertex,
  vertex: Vertex,
  dug: [Slot],
) {
  require every slot: Slot { dug.has(slot) == complex.is_dug(whole, slot) }
  require complex.is_linking(whole, added),
    complex.is_hull(),
    complex.sites.points.has(vertex),
    vertex != infinity

  claim complex.is_around(complex.home(vertex), vertex)

  something_is_kept(complex, whole, added)
  prove every live: Slot {
    if complex.is_live(live) {
      any slot: Slot { complex.is_around(slot, vertex) }
    }
  } by {
    vertex_is_a_corner(complex, live, vertex)
  }

  if not complex.has_moved(whole, vertex) {
    prove every slot: Slot {
      if complex.is_around(slot, vertex) { complex.is_around(whole.home(vertex), vertex) }
    } by {
      home_is_kept(complex, whole, added, vertex, slot, dug)
    }
  }
}

proof fn something_is_kept(complex: Complex, whole: Complex, added: Vertex) {
  require complex.is_refilling(whole, added)

  claim any slot: Slot { complex.is_live(slot) }

  point = complex.sites.points[added]
  prove every live: Slot {
    if whole.is_live(live) {
      any slot: Slot { complex.is_live(slot) }
    }
  } by {
    some_sphere_excludes(whole, live, point)
  }
}

proof fn home_is_kept(
  complex: Complex,
  whole: Complex,
  added: Vertex,
  vertex: Vertex,
  slot: Slot,
  dug: [Slot],
) {
  require complex.is_linking(whole, added),
    complex.has_stayed(whole, vertex),
    complex.is_around(slot, vertex),
    vertex != infinity
  require every other: Slot { dug.has(other) == complex.is_dug(whole, other) }

  claim complex.is_around(whole.home(vertex), vertex)

  (home, downward) = (whole.home(vertex), upward().negated())
  prove whole.is_around(slot, vertex) and whole.is_around(home, vertex)
  if dug.has(home) {
    facets.drop_of_negated(whole.sites, whole.corners(slot), upward())
    prove every side: Side {
      not whole.enters(side.slot, side.face, dug, downward, vertex)
    } by {
      kept_slot_is_linked(complex, whole, added, side)
    }

    path_enters(whole, slot, home, dug, downward, vertex)
  }
}
