// What's true while a cavity is refilled, and how building on one wall keeps it true. Here `whole`
// is the complex as it was before the cavity was dug.

part of complex

spec fn Complex.is_dug(self, whole: Complex, slot: Slot) -> Bool {
  whole.is_live(slot) and not @is_live(slot)
}

spec fn Complex.is_built(self, whole: Complex, slot: Slot) -> Bool {
  @is_live(slot) and not whole.is_live(slot)
}

spec fn Complex.is_refilling(self, whole: Complex, vertex: Vertex) -> Bool {
  whole.is_sound()
    and @has_room()
    and @has_room_for_homes()
    and @has_no_twins()
    and @sites.is_anchored()
    and @sites.extends(whole.sites, vertex)
    and @keeps_old_slots(whole, vertex)
    and @redirects_only_walls(whole, vertex)
    and @redirects_both_sides(whole)
    and @builds_facets(whole, vertex)
    and @builds_once(whole)
    and @moves_homes(whole)
}

// The old tetrahedra are all still readable, and the removed ones are those around the vertex.
spec fn Complex.keeps_old_slots(self, whole: Complex, vertex: Vertex) -> Bool {
  every slot: Slot {
    below = whole.drop(slot, @sites.lifted(vertex))
    if whole.is_live(slot) {
      @is_taken(slot)
        and @corners(slot) == whole.corners(slot)
        and below != 0
        and @is_live(slot) == (below < 0)
    }
  }
}

spec fn Complex.is_redirected(self, whole: Complex, slot: Slot, face: Corner) -> Bool {
  @link(slot, face) != whole.link(slot, face)
}

// An old link only changes at a wall, to what's built on that wall.
spec fn Complex.redirects_only_walls(self, whole: Complex, vertex: Vertex) -> Bool {
  every slot: Slot {
    every face: Corner {
      if whole.is_live(slot) and @is_redirected(whole, slot, face) {
        @is_built(whole, @link(slot, face))
          and @is_linked(slot, face)
          and @is_live(slot) != @is_live(whole.link(slot, face))
          and (@is_live(slot)
            or @corners(@link(slot, face)) == joined(whole.corners(slot), face, vertex))
      }
    }
  }
}

spec fn Complex.redirects_both_sides(self, whole: Complex) -> Bool {
  opaque
  every side: Side {
    if whole.is_live(side.slot) { @matches_other_side(whole, side) }
  }
}

spec fn Complex.matches_other_side(self, whole: Complex, side: Side) -> Bool {
  opaque
  Side { slot, face } = side
  @is_redirected(whole, slot, face)
    == @is_redirected(whole, whole.link(slot, face), whole.back_face(slot, face))
}

// What's built is a facet around the vertex, and such links as it has are right.
spec fn Complex.builds_facets(self, whole: Complex, vertex: Vertex) -> Bool {
  (every slot: Slot {
    if @is_built(whole, slot) {
      @sites.is_facet(@corners(slot)) and is_corner(@corners(slot), vertex)
    }
  })
    and every slot: Slot {
      every face: Corner {
        if @is_built(whole, slot) {
          (@link(slot, face) == unlinked and @corners(slot)[face] != vertex)
            or @is_linked(slot, face)
        }
      }
    }
}

// A wall has nothing on it until it's redirected.
spec fn Complex.builds_once(self, whole: Complex) -> Bool {
  opaque
  every wall: Wall {
    every built: Slot {
      if @is_dug(whole, wall.removed) and @stands_on(whole, built, wall) {
        @is_redirected(whole, wall.removed, wall.face)
      }
    }
  }
}

spec fn Complex.stands_on(self, whole: Complex, built: Slot, wall: Wall) -> Bool {
  @is_built(whole, built) and shares_face(whole.corners(wall.removed), wall.face, @corners(built))
}

// A vertex keeps its old home until it's a corner of something that's built.
spec fn Complex.moves_homes(self, whole: Complex) -> Bool {
  opaque
  every vertex: Vertex {
    vertex == infinity or @has_moved(whole, vertex) or @has_stayed(whole, vertex)
  }
}

spec fn Complex.has_moved(self, whole: Complex, vertex: Vertex) -> Bool {
  @is_built(whole, @home(vertex)) and @is_around(@home(vertex), vertex)
}

spec fn Complex.has_stayed(self, whole: Complex, vertex: Vertex) -> Bool {
  @home(vertex) == whole.home(vertex)
    and every slot: Slot { not (@is_built(whole, slot) and @is_around(slot, vertex)) }
}

spec fn Complex.is_bare(self, whole: Complex, wall: Wall) -> Bool {
  @is_dug(whole, wall.removed)
    and @is_live(whole.link(wall.removed, wall.face))
    and not @is_redirected(whole, wall.removed, wall.face)
}

spec fn Complex.is_covered(self, whole: Complex, wall: Wall) -> Bool {
  @is_dug(whole, wall.removed) and @is_redirected(whole, wall.removed, wall.face)
}

// Whether the first few walls have been built on, and nothing else has been built.
spec fn Complex.has_built(self, whole: Complex, walls: [Wall], count: Int) -> Bool {
  0 <= count <= walls.size
    and (every at in 0..count { @is_covered(whole, walls[at]) })
    and (every at in count..walls.size { @is_bare(whole, walls[at]) })
    and (every wall: Wall {
      if @is_bare(whole, wall) { walls.has(wall) }
    })
    and every slot: Slot {
      if @is_built(whole, slot) {
        any at in 0..count { @link(walls[at].removed, walls[at].face) == slot }
      }
    }
}

spec fn Complex.differs_only_in_links(self, before: Complex) -> Bool {
  @slots.size == before.slots.size
    and identical(@is_removed, before.is_removed)
    and identical(@vacant, before.vacant)
    and identical(@homes, before.homes)
    and identical(@sites, before.sites)
    and every slot: Slot { @corners(slot) == before.corners(slot) }
}

// All that Complex.build_on changes.
spec fn Complex.adds_to(self, before: Complex, whole: Complex, wall: Wall, vertex: Vertex) -> Bool {
  Wall { removed, face } = wall
  (built, outer) = (@link(removed, face), whole.link(removed, face))
  @has_room()
    and @homes.size == before.homes.size
    and identical(@sites, before.sites)
    and not before.is_taken(built)
    and not before.is_live(built)
    and not whole.is_live(built)
    and @corners(built) == joined(whole.corners(removed), face, vertex)
    and (every slot: Slot { @is_live(slot) == (slot == built or before.is_live(slot)) })
    and (every slot: Slot { @is_taken(slot) == (slot == built or before.is_taken(slot)) })
    and (every slot: Slot { slot == built or @corners(slot) == before.corners(slot) })
    and (every slot: Slot {
      every side: Corner {
        @link(slot, side)
          == if slot == built {
            if side == face { outer } else { unlinked }
          } else if (slot == removed and side == face)
              or (slot == outer and side == whole.back_face(removed, face)) {
                built
              } else {
                before.link(slot, side)
              }
      }
    })
    and every other: Vertex {
      @home(other)
        == if other != infinity and is_corner(@corners(built), other) {
          built
        } else {
          before.home(other)
        }
    }
}

// One call of Complex.build_on.
spec data Building { whole: Complex, before: Complex, after: Complex, wall: Wall, vertex: Vertex }

spec fn Building.is_done(self) -> Bool {
  @before.is_refilling(@whole, @vertex)
    and @before.is_bare(@whole, @wall)
    and @after.adds_to(@before, @whole, @wall, @vertex)
}

proof fn building_keeps_refilling(step: Building) {
  require step.is_done()

  claim step.after.is_refilling(step.whole, step.vertex)

  building_redirects_a_wall(step)
  building_redirects_both_sides(step)
  building_makes_a_facet(step)
  building_makes_no_twin(step)
  building_covers_one_wall(step)
  building_moves_homes(step)
}

proof fn building_redirects_a_wall(step: Building) {
  require step.is_done()

  claim step.after.redirects_only_walls(step.whole, step.vertex)

  Building { whole, after, wall, vertex, .. } = step
  (outer, back) = (whole.link(wall.removed, wall.face), whole.back_face(wall.removed, wall.face))
  links_are_mutual(whole, wall.removed, wall.face)
  facets.joined_keeps_face(
    whole.sites,
    whole.corners(wall.removed),
    wall.face,
    whole.corners(outer),
    vertex,
  )
  prove after.is_linked(wall.removed, wall.face) and after.is_linked(outer, back)
}

proof fn building_redirects_both_sides(step: Building) {
  require step.is_done()

  claim step.after.redirects_both_sides(step.whole)

  Building { whole, before, after, wall, .. } = step
  links_are_mutual(whole, wall.removed, wall.face)
  unfold before.redirects_both_sides(whole)
  prove every side: Side {
    if whole.is_live(side.slot) { after.matches_other_side(whole, side) }
  } by {
    links_are_mutual(whole, side.slot, side.face)
  }
}

proof fn building_makes_a_facet(step: Building) {
  require step.is_done()

  claim step.after.builds_facets(step.whole, step.vertex)

  Building { whole, after, wall, vertex, .. } = step
  (t, u) = (whole.corners(wall.removed), whole.corners(whole.link(wall.removed, wall.face)))
  built = after.link(wall.removed, wall.face)
  prove whole.is_linked(wall.removed, wall.face)
  facets.wall_makes_facet(whole.sites, after.sites, vertex, t, wall.face, u)
  facets.joined_keeps_face(whole.sites, t, wall.face, u, vertex)
  prove after.is_linked(built, wall.face)
}

proof fn building_makes_no_twin(step: Building) {
  require step.is_done()

  claim step.after.has_no_twins()

  Building { whole, before, after, wall, vertex } = step
  built = joined(whole.corners(wall.removed), wall.face, vertex)
  unfold before.builds_once(whole)
  prove every slot: Slot {
    if before.is_live(slot) {
      not is_same(built, before.corners(slot)) and not is_same(before.corners(slot), built)
    }
  } by {
    prove not before.stands_on(whole, slot, wall)
    prove not is_same(built, before.corners(slot))
    facets.same_is_mutual(
      if whole.is_live(slot) { whole.sites } else { before.sites },
      before.corners(slot),
      built,
    )
  }
}

proof fn building_covers_one_wall(step: Building) {
  require step.is_done()

  claim step.after.builds_once(step.whole)

  Building { whole, before, after, wall, vertex } = step
  prove every other: Wall {
    every built: Slot {
      if after.is_dug(whole, other.removed) and after.stands_on(whole, built, other) {
        after.is_redirected(whole, other.removed, other.face)
      }
    }
  } by {
    if built == after.link(wall.removed, wall.face) {
      facets.joined_has_one_old_face(
        whole.sites,
        whole.corners(wall.removed),
        wall.face,
        vertex,
        whole.corners(other.removed),
        other.face,
      )
      face_has_two_owners(whole, wall.removed, wall.face, other.removed)
    }
  }
}

proof fn building_moves_homes(step: Building) {
  require step.is_done()

  claim step.after.moves_homes(step.whole)

  Building { whole, before, after, .. } = step
  unfold before.moves_homes(whole)
}

// The tetrahedron outside a bare wall links to the cavity by that wall's face, and by no other.
proof fn bare_wall_has_one_link(complex: Complex, whole: Complex, wall: Wall, vertex: Vertex) {
  require complex.is_refilling(whole, vertex), complex.is_bare(whole, wall)

  spec outer = whole.link(wall.removed, wall.face)

  claim whole.is_live(outer)
  claim complex.link(outer, whole.back_face(wall.removed, wall.face)) == wall.removed by {
    side = Side { slot: wall.removed, face: wall.face }
    links_are_mutual(whole, wall.removed, wall.face)
    prove complex.matches_other_side(whole, side)
  }

  claim every face: Corner {
    if complex.link(outer, face) == wall.removed {
      face == whole.back_face(wall.removed, wall.face)
    }
  }
}

proof fn wall_faces_vertex(
  complex: Complex,
  whole: Complex,
  wall: Wall,
  vertex: Vertex,
  points: [Point],
) {
  require complex.is_refilling(whole, vertex), complex.is_bare(whole, wall), complex.is_over(points)

  spec built = joined(whole.corners(wall.removed), wall.face, vertex)

  claim complex.sites.are_corners(built), is_corner(built, infinity) or has_volume(points, built)

  (t, u) = (whole.corners(wall.removed), whole.corners(whole.link(wall.removed, wall.face)))
  facets.wall_makes_facet(whole.sites, complex.sites, vertex, t, wall.face, u)
  if not is_corner(joined(t, wall.face, vertex), infinity) {
    facets.cell_has_volume(complex.sites, joined(t, wall.face, vertex), points[vertex])
  }
}

proof fn building_advances(step: Building, walls: [Wall], at: Int) {
  require step.is_done(), step.before.has_built(step.whole, walls, at), has_no_repeats(walls)
  require walls.get(at) == step.wall

  claim step.after.has_built(step.whole, walls, at + 1)
}
