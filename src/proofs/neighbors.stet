// Shows that a mesh's inner faces have two cells, and that its other faces are on the hull.

part of tetrahedra

spec fn Mesh.cell_across(self, cell: Cell, face: Corner) -> Cell? {
  require @has_cell(cell)

  slot = @full().link(cell.slot, face)
  if @full().holds_cell(slot) { cell_at(@full(), slot) } else { none }
}

proof fn links_give_neighbors<Value: Owned>(mesh: Mesh<Value>, cell: Cell) {
  require mesh.has_cell(cell)

  claim every face: Corner {
    (mesh.cell_across(cell, face) is none) == is_on_hull(mesh.positions(cell), face, mesh.points)
  } by {
    only_inner_faces_are_shared(mesh, cell, face)
  }

  claim every face: Corner {
    every other: Cell {
      (mesh.cell_across(cell, face) == other)
        == (mesh.has_cell(other) and cell.adjoins(face, other))
    }
  } by {
    only_the_neighbor_shares(mesh, cell, face, other)
  }
}

proof fn only_the_neighbor_shares<Value: Owned>(
  mesh: Mesh<Value>,
  cell: Cell,
  face: Corner,
  other: Cell,
) {
  require mesh.has_cell(cell)

  claim (mesh.cell_across(cell, face) == other)
    == (mesh.has_cell(other) and cell.adjoins(face, other))

  full = mesh.full()
  unfold mesh.has_cell(cell)
  unfold mesh.has_cell(other)
  prove full.is_linked(cell.slot, face)
  if mesh.has_cell(other) and cell.adjoins(face, other) {
    face_has_two_owners(full, cell.slot, face, other.slot)
  }
}

proof fn only_inner_faces_are_shared<Value: Owned>(mesh: Mesh<Value>, cell: Cell, face: Corner) {
  require mesh.has_cell(cell)

  claim (mesh.cell_across(cell, face) is none)
    == is_on_hull(mesh.positions(cell), face, mesh.points)

  (full, at) = (mesh.full(), mesh.positions(cell))
  (t, u) = (full.corners(cell.slot), full.corners(full.link(cell.slot, face)))
  unfold mesh.has_cell(cell)
  prove full.is_linked(cell.slot, face)
  if mesh.cell_across(cell, face) is none {
    prove every index, point in mesh.points { volume_with(at, face, point) >= 0 } by {
      point_is_a_site(mesh, index)
      weights_in_mesh(mesh, cell, lift(point))
      facets.weights_of_point(point)
      facets.facet_is_empty(full.sites, u, Vertex(index))
      facets.ghost_encloses_beyond(full.sites, t, face, u, point)
    }
  } else {
    far = u[far_corner(t, u)]
    prove full.connects(far)
    point_is_a_site(mesh, far)
    weights_in_mesh(mesh, cell, lift(mesh.points[far]))
    facets.weights_of_point(mesh.points[far])
    facets.far_corner_is_beyond(full.sites, t, face, u)
    prove volume_with(at, face, mesh.points[far]) < 0
  }
}

// A walk only leaves the cells by a face of the hull that its target is beyond.
proof fn walk_out_is_outside<Value: Owned>(mesh: Mesh<Value>, slot: Slot, probe: Probe) {
  require mesh.hierarchy is not none, mesh.full().ends_walk(slot, probe.vector())

  claim mesh.full().holds_cell(slot) or probe.query().is_outside(mesh.points)

  prove every side: Side {
    if mesh.full().leads_to(side, slot, probe.vector()) and not mesh.full().holds_cell(slot) {
      probe.query().is_outside(mesh.points)
    }
  } by {
    cell = cell_at(mesh.full(), side.slot)
    only_inner_faces_are_shared(mesh, cell, side.face)
    weights_in_mesh(mesh, cell, probe.vector())
    weights_of_probe(probe)
    beyond_hull_is_outside(mesh.positions(cell), side.face, probe, mesh.points)
  }
}
