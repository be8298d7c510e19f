// Gets the spec's rules about a mesh's cells from the soundness of its complex.

part of tetrahedra

spec fn Mesh.full(self) -> Complex {
  require @hierarchy is not none

  (@hierarchy else never).full
}

spec fn cell_at(full: Complex, slot: Slot) -> Cell {
  [a, b, c, d] = full.corners(slot)
  Cell { corners: [a, b, c, d], slot }
}

proof fn cell_is_a_facet<Value: Owned>(mesh: Mesh<Value>, cell: Cell) {
  require mesh.has_cell(cell)

  spec corners = mesh.full().corners(cell.slot)

  claim mesh.full().sites.is_facet(corners)
  claim every point: Point {
    mesh.full().sites.places(corners, point) == mesh.positions(cell)
  }
}

proof fn point_is_a_site<Value: Owned>(mesh: Mesh<Value>, index: Int) {
  require mesh.hierarchy is not none, 0 <= index < mesh.points.size

  claim index < infinity, mesh.full().connects(Vertex(index))
  claim mesh.full().sites.lifted(Vertex(index)) == lift(mesh.points[index])
}

proof fn cell_is_delaunay<Value: Owned>(mesh: Mesh<Value>, cell: Cell) {
  require mesh.has_cell(cell)

  spec at = mesh.positions(cell)

  claim is_delaunay(at, mesh.points)
  claim every point in mesh.points { depth(at, point) <= 0 } by {
    if at.has(point) { corner_has_no_depth(at, point) }
  }

  (sites, t, corners) = (mesh.full().sites, mesh.full().corners(cell.slot), mesh.positions(cell))
  cell_is_a_facet(mesh, cell)
  facets.cell_has_volume(sites, t, corners[0])
  prove every index, point in mesh.points {
    if not corners.has(point) { not encloses(corners, point) }
  } by {
    point_is_a_site(mesh, index)
    facets.facet_is_empty(sites, t, Vertex(index))
    facets.cell_test_is_right(sites, t, point)
  }
}

proof fn point_is_a_corner<Value: Owned>(mesh: Mesh<Value>, index: Int) {
  require mesh.hierarchy is not none, 0 <= index < mesh.points.size

  claim any cell: Cell { mesh.has_cell(cell) and cell.corners.has(index) }

  (full, vertex) = (mesh.full(), Vertex(index))
  vertex_is_a_corner(full, full.home(vertex), vertex)
  prove every slot: Slot {
    if full.holds_cell(slot) and full.corners(slot).has(vertex) {
      any cell: Cell { mesh.has_cell(cell) and cell.corners.has(index) }
    }
  } by {
    prove mesh.has_cell(cell_at(full, slot)) and cell_at(full, slot).corners.has(index)
  }
}

proof fn weights_in_mesh<Value: Owned>(mesh: Mesh<Value>, cell: Cell, place: Vector) {
  require mesh.has_cell(cell)

  claim every face: Corner {
    mesh.full().sites.weight(mesh.full().corners(cell.slot), face, place)
      == weight_in(mesh.positions(cell), face, place)
  }

  cell_is_a_facet(mesh, cell)
  facets.weights_in_cell(
    mesh.full().sites,
    mesh.full().corners(cell.slot),
    mesh.positions(cell),
    place,
  )
}

proof fn cells_are_apart<Value: Owned>(mesh: Mesh<Value>, cell: Cell, other: Cell) {
  require mesh.has_cell(cell), mesh.has_cell(other), cell != other

  claim not overlap(mesh.positions(cell), mesh.positions(other))

  cell_is_a_facet(mesh, cell)
  cell_is_a_facet(mesh, other)
  full = mesh.full()
  prove not is_same(full.corners(cell.slot), full.corners(other.slot))
  prove every place: Vector {
    not (surrounds(mesh.positions(cell), place) and surrounds(mesh.positions(other), place))
  } by {
    weights_in_mesh(mesh, cell, place)
    weights_in_mesh(mesh, other, place)
    facets.only_shared_corners_weigh(
      full.sites,
      full.corners(cell.slot),
      full.corners(other.slot),
      place,
    )
  }
}
