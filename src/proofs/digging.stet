// Shows that a search from one sphere that encloses a point finds all of them.

part of complex

// Whether a walk to q can end here: in a cell that contains it, or past a face of the hull.
pub spec fn Complex.ends_walk(self, slot: Slot, q: Vector) -> Bool {
  @is_live(slot)
    and if @holds_cell(slot) {
      @sites.contains(@corners(slot), q)
    } else {
      any side: Side { @leads_to(side, slot, q) }
    }
}

pub spec fn Complex.leads_to(self, side: Side, slot: Slot, q: Vector) -> Bool {
  @holds_cell(side.slot)
    and @link(side.slot, side.face) == slot
    and @exits(side.slot, side.face, upward(), q)
}

proof fn walk_ends_in_sphere(complex: Complex, slot: Slot, point: Point) {
  require complex.is_hull(), complex.sites.is_free(point), complex.ends_walk(slot, lift(point))

  claim complex.drop(slot, lift(point)) > 0

  (sites, t) = (complex.sites, complex.corners(slot))
  if complex.holds_cell(slot) {
    facets.cell_encloses_contents(sites, t, point)
  } else {
    prove every side: Side {
      if complex.leads_to(side, slot, lift(point)) { complex.drop(slot, lift(point)) > 0 }
    } by {
      facets.ghost_encloses_beyond(sites, complex.corners(side.slot), side.face, t, point)
    }
  }
}

// What Complex.encloses works out.
spec fn Complex.verdict(self, slot: Slot, point: Point) -> Bool {
  beyond = @sites.volume(@corners(slot), point)
  if not @holds_cell(slot) and beyond != 0 { return beyond > 0 }
  sphere.encloses(@sites.places(@corners(@cell_by(slot)), point), point)
}

proof fn verdict_is_right(complex: Complex, slot: Slot, point: Point) {
  require complex.is_hull(), complex.sites.is_free(point), complex.is_live(slot)

  spec below = complex.drop(slot, lift(point))

  claim below != 0, complex.verdict(slot, point) == (below > 0)

  (sites, t, judge) = (complex.sites, complex.corners(slot), complex.corners(complex.cell_by(slot)))
  facets.cell_test_is_right(sites, judge, point)
  if t.find(infinity) is some(face) {
    facets.ghost_test_is_right(sites, t, point)
    if sites.volume(t, point) == 0 { facets.ghost_tie_is_right(sites, t, face, judge, point) }
  }
}

pub spec fn has_no_repeats<T: Exact>(items: [T]) -> Bool {
  every j in 0..items.size {
    every i in 0..j { not identical(items[i], items[j]) }
  }
}

// Whether this complex is `whole`, with some slots marked as removed.
spec fn Complex.is_without(self, whole: Complex, removed: [Slot]) -> Bool {
  identical(@slots, whole.slots)
    and identical(@vacant, whole.vacant)
    and (every vertex: Vertex { @home(vertex) == whole.home(vertex) })
    and @is_removed.size == whole.is_removed.size
    and every slot: Slot {
      @is_live(slot) == (whole.is_live(slot) and not removed.has(slot))
    }
}

// Whether everything in the cavity belongs there, once.
spec fn Cavity.is_right(self, whole: Complex, q: Vector) -> Bool {
  has_no_repeats(@removed)
    and has_no_repeats(@walls)
    and (every slot in @removed { whole.is_live(slot) and whole.drop(slot, q) > 0 })
    and every wall in @walls {
      @removed.has(wall.removed) and whole.drop(whole.link(wall.removed, wall.face), q) <= 0
    }
}

// Whether the cavity has just the walls of its first few slots, and of some faces of the next.
spec fn Cavity.is_searched(self, whole: Complex, slots: Size, faces: Int) -> Bool {
  slots <= @removed.size and every at, removed in @removed {
    every face: Corner {
      @walls.has(Wall { removed, face })
        == ((at < slots or (at == slots and face < faces))
          and not @removed.has(whole.link(removed, face)))
    }
  }
}

// Whether the cavity is all the tetrahedra whose spheres have q inside them, with all its walls.
spec fn Cavity.is_complete(self, whole: Complex, q: Vector) -> Bool {
  @is_right(whole, q) and @is_searched(whole, @removed.size, 0) and every slot: Slot {
    if whole.is_live(slot) and not @removed.has(slot) { whole.drop(slot, q) < 0 }
  }
}

proof fn search_misses_nothing(whole: Complex, cavity: Cavity, first: Slot, point: Point) {
  require whole.is_hull(), whole.sites.is_free(point), cavity.removed.has(first)
  require cavity.is_right(whole, lift(point)), cavity.is_searched(whole, cavity.removed.size, 0)

  claim cavity.is_complete(whole, lift(point))

  prove every side: Side {
    not whole.enters(side.slot, side.face, cavity.removed, lift(point), none)
  } by {
    links_are_mutual(whole, side.slot, side.face)
    prove cavity.walls.has(Wall {
      removed: whole.link(side.slot, side.face),
      face: whole.back_face(side.slot, side.face),
    })
  }

  prove every slot: Slot {
    if whole.is_live(slot) and not cavity.removed.has(slot) { whole.drop(slot, lift(point)) < 0 }
  } by {
    verdict_is_right(whole, slot, point)
    if whole.drop(slot, lift(point)) > 0 {
      path_enters(whole, slot, first, cavity.removed, lift(point), none)
    }
  }
}
