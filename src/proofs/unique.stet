// Shows that a mesh's cells depend only on which points it has.

part of tetrahedra

// The same points give the same cells, in whatever order they arrived.
pub proof fn same_points_give_same_cells<Value: Owned>(
  mesh: Mesh<Value>,
  other: Mesh<Value>,
  cell: Cell,
) {
  require mesh.has_cell(cell),
    every point: Point { mesh.points.has(point) == other.points.has(point) }

  claim other.has_cell_at(mesh.positions(cell))

  cell_is_delaunay(mesh, cell)
  delaunay_is_a_cell(other, mesh.positions(cell))
}

spec fn Mesh.has_cell_at(self, corners: [Point; 4]) -> Bool {
  any cell: Cell {
    @has_cell(cell) and every point in corners { @positions(cell).has(point) }
  }
}

proof fn delaunay_is_a_cell<Value: Owned>(mesh: Mesh<Value>, at: [Point; 4]) {
  require is_delaunay(at, mesh.points), every point in at { mesh.points.has(point) }

  claim mesh.has_cell_at(at)

  [a, b, c, d] = at
  span_decides_coplanarity(:space(a, b, c, d), mesh.points)
  span_decides_coplanarity(mesh.span, mesh.points)
  full = mesh.full()
  t: Corners = [mesh.vertices[a], mesh.vertices[b], mesh.vertices[c], mesh.vertices[d]]
  prove every vertex in t { full.connects(vertex) }
  prove full.sites.places(t, a) == at
  facets.delaunay_is_a_facet(full.sites, t, at, mesh.points)
  facet_is_present(full, full.home(t[0]), t)
  prove every slot: Slot {
    if full.is_live(slot) and is_same(t, full.corners(slot)) { mesh.has_cell_at(at) }
  } by {
    facets.same_is_mutual(full.sites, t, full.corners(slot))
    prove mesh.has_cell(cell_at(full, slot))
    cell_is_a_facet(mesh, cell_at(full, slot))
    prove full.sites.places(full.corners(slot), a) == mesh.positions(cell_at(full, slot))
    prove every point in at { mesh.positions(cell_at(full, slot)).has(point) }
  }
}
