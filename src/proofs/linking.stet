// Shows that turning around an edge finds the right neighbor, and that linking ends the refill.

part of complex

spec fn Complex.is_linking(self, whole: Complex, vertex: Vertex) -> Bool {
  @is_refilling(whole, vertex) and every wall: Wall { not @is_bare(whole, wall) }
}

// A turn around the edge between a wall and another side of the wall's removed tetrahedron. It's
// about to leave `from` by the face `exit`, which is made of the edge and `tip`.
spec data Turn { wall: Wall, side: Corner, from: Slot, exit: Corner, tip: Vertex }

spec fn Turn.order(self, whole: Complex) -> Corners {
  turned(whole.corners(@wall.removed), @wall.face, @tip, @side, whole.corners(@from)[@exit])
}

spec fn Complex.is_turning(self, whole: Complex, turn: Turn) -> Bool {
  @is_dug(whole, turn.from)
    and turn.side != turn.wall.face
    and whole.sites.is_order_of(turn.order(whole), whole.corners(turn.from))
}

proof fn turn_has_a_way_on(complex: Complex, whole: Complex, vertex: Vertex, turn: Turn) {
  require complex.is_linking(whole, vertex), complex.is_turning(whole, turn)

  spec to = complex.link(turn.from, turn.exit)

  claim to < complex.slots.size, is_corner(complex.corners(to), turn.tip)
  claim complex.is_live(to) or complex.link(to, whole.back_face(turn.from, turn.exit)) == turn.from

  links_are_mutual(whole, turn.from, turn.exit)
  prove is_corner(whole.corners(turn.from), turn.tip)
    and whole.corners(turn.from)[turn.exit] != turn.tip
}

proof fn turn_goes_on(
  complex: Complex,
  whole: Complex,
  vertex: Vertex,
  turn: Turn,
  entry: Corner,
  exit: Corner,
) {
  spec to = complex.link(turn.from, turn.exit)

  require complex.is_linking(whole, vertex),
    complex.is_turning(whole, turn),
    not complex.is_live(to)
  require complex.link(to, entry) == turn.from, complex.corners(to)[exit] == turn.tip

  claim complex.is_turning(whole, Turn {
    ..turn,
    from: to,
    exit,
    tip: complex.corners(to)[entry],
  }) by {
    (t, u, order) = (whole.corners(turn.from), whole.corners(to), turn.order(whole))
    prove whole.is_linked(turn.from, turn.exit) and to == whole.link(turn.from, turn.exit)
    prove whole.is_linked(to, entry)
      and whole.link(to, entry) == turn.from
      and complex.corners(to) == u
    prove is_across(order, turn.side, u)
    facets.turning_keeps_order(whole.sites, order, turn.wall.face, turn.side, t, u, u[entry])
  }
}

// Whether a side of one new tetrahedron and a face of another are the same.
spec fn Complex.meets(self, built: Slot, side: Corner, other: Slot, face: Corner) -> Bool {
  is_across(@corners(built), side, @corners(other))
    and is_across(@corners(other), face, @corners(built))
}

proof fn turn_ends(complex: Complex, whole: Complex, vertex: Vertex, turn: Turn, face: Corner) {
  spec to = complex.link(turn.from, turn.exit)
  spec built = complex.link(turn.wall.removed, turn.wall.face)

  require complex.is_linking(whole, vertex),
    complex.is_turning(whole, turn),
    complex.is_covered(whole, turn.wall)
  require complex.is_live(to), complex.corners(to)[face] == turn.tip

  claim complex.is_built(whole, to) and complex.meets(built, turn.side, to, face) by {
    (start, t) = (whole.corners(turn.wall.removed), whole.corners(turn.from))
    prove complex.is_redirected(whole, turn.from, turn.exit)
    prove complex.corners(to) == joined(t, turn.exit, vertex)
    prove complex.corners(built) == joined(start, turn.wall.face, vertex)
    turn_never_reverses(complex, whole, vertex, turn)
    walls_meet(whole, vertex, turn, face)
  }
}

// A turn can't end at the wall that it started from, since it would have to be going the other way.
proof fn turn_never_reverses(complex: Complex, whole: Complex, vertex: Vertex, turn: Turn) {
  require complex.is_linking(whole, vertex),
    complex.is_turning(whole, turn),
    complex.is_covered(whole, turn.wall)

  claim turn.tip != whole.corners(turn.wall.removed)[turn.side]

  Turn { wall, side, from, exit, tip } = turn
  start = whole.corners(wall.removed)
  if tip == start[side] {
    face_has_two_owners(whole, wall.removed, wall.face, from)
    facets.swapping_negates(whole.sites, start, wall.face, side)
  }
}

proof fn walls_meet(whole: Complex, vertex: Vertex, turn: Turn, face: Corner) {
  spec start = whole.corners(turn.wall.removed)
  spec built = joined(start, turn.wall.face, vertex)
  spec other = joined(whole.corners(turn.from), turn.exit, vertex)

  require whole.sites.are_corners(start),
    whole.sites.are_corners(whole.corners(turn.from)),
    not whole.sites.has(vertex)
  require whole.sites.is_order_of(turn.order(whole), whole.corners(turn.from))
  require turn.side != turn.wall.face, turn.tip != start[turn.side], other[face] == turn.tip

  claim is_across(built, turn.side, other), is_across(other, face, built)
}

// Whether the only changes are links, from what's been built to its right neighbors.
spec fn Complex.relinks(self, before: Complex, whole: Complex) -> Bool {
  @differs_only_in_links(before) and every slot: Slot {
    every face: Corner {
      @link(slot, face) == before.link(slot, face)
        or (@is_built(whole, slot) and @is_linked(slot, face))
    }
  }
}

proof fn relinking_keeps_linking(before: Complex, after: Complex, whole: Complex, vertex: Vertex) {
  require before.is_linking(whole, vertex), after.relinks(before, whole)

  claim after.is_linking(whole, vertex)

  prove after.redirects_both_sides(whole) by {
    prove every side: Side {
      if whole.is_live(side.slot) { after.matches_other_side(whole, side) }
    }
  }

  prove after.builds_once(whole)

  prove after.moves_homes(whole)
}

spec fn Complex.is_closed(self, slot: Slot) -> Bool {
  @is_linked(slot, 0) and @is_linked(slot, 1) and @is_linked(slot, 2) and @is_linked(slot, 3)
}
