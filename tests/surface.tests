import random
import tetrahedra { Beyond, Figures, Mesh, Point, Surface, SurfaceVertex }
import ./big_geometry { is_too_wide }
import ./clouds { Cloud, Spot, grid }
import ./surface_model { expect_outlined }
import ./surveys {
  Cutoff, Extreme, Grade, Reach, bad_requests, cube_and_gap, endless, extremes, graded, limits,
  lone_cell, past_any_edge, peak, survey, three_four_five, tower, two_cells, valley, wedge,
  wedge_points, widest_cube,
}

type Position = (F64, F64, F64)

fn outlined(mesh: Mesh<F64>, low: F64, high: F64, longest_edge: Int? = none) -> Surface {
  mesh.outline(low, high, n => n, longest_edge)
}

data Census {
  measurements: Int = 0,
  crossings: Int = 0,
  lower: Int = 0,
  higher: Int = 0,
  unknown: Int = 0,
  outside: Int = 0,
}

fn census(surface: Surface) -> Census {
  Census {
    measurements: surface.vertices.count(vertex => vertex.source is :measurement(_)),
    crossings: surface.vertices.count(vertex => vertex.source is :crossing(_, _, _)),
    lower: surface.triangles.count(triangle => triangle.beyond == :lower),
    higher: surface.triangles.count(triangle => triangle.beyond == :higher),
    unknown: surface.triangles.count(triangle => triangle.beyond == :unknown),
    outside: surface.triangles.count(triangle => triangle.beyond == :outside),
  }
}

fn position(vertex: SurfaceVertex) -> Position { (vertex.x, vertex.y, vertex.z) }

fn has_positions(surface: Surface, wanted: [[Int; 3]]) -> Bool {
  surface.vertices.map(position).sorted_by(p => p)
    == wanted.map(p => (F64(p[0]), F64(p[1]), F64(p[2]))).sorted_by(p => p)
}

// The triangles, in a form that doesn't depend on how they or the vertices are listed.
fn shapes(surface: Surface) -> List<Text> {
  surface.triangles
    .map(one => "{one.beyond} {one.vertices.map(at => position(surface.vertices[at]))}")
    .sorted()
}

// Whether a position is on the outer side of every triangle of one kind.
fn face_toward(surface: Surface, beyond: Beyond, x: F64, y: F64, z: F64) -> Bool {
  surface.triangles.filter(triangle => triangle.beyond == beyond).all(triangle => {
    [a, b, c] = triangle.vertices
        .map(at => surface.vertices[at])
        .map(v => (v.x - x, v.y - y, v.z - z))
      else panic("a triangle has three vertices")
    a.0 * (b.1 * c.2 - b.2 * c.1) + a.1 * (b.2 * c.0 - b.0 * c.2) + a.2 * (b.0 * c.1 - b.1 * c.0)
      < 0.0
  })
}

// The limits

test "a whole cell is outlined by its faces" {
  expect census(outlined(wedge(), -endless, endless)) == Census { measurements: 4, outside: 4 }
}

test "a limit cuts a cell at its crossings" {
  tip = outlined(wedge(), 6.0, endless)
  expect census(tip) == Census { measurements: 1, crossings: 3, lower: 1, outside: 3 }
  expect has_positions(tip, [[0, 0, 6], [0, 0, 3], [3, 0, 3], [0, 3, 3]])
  expect face_toward(tip, :lower, 0.0, 0.0, 0.0)
  expect tip.vertices.has(SurfaceVertex { source: :measurement(3), x: 0.0, y: 0.0, z: 6.0 })
  expect tip.vertices.has(SurfaceVertex { source: :crossing(1, 3, :low), x: 3.0, y: 0.0, z: 3.0 })
  expect outlined(wedge(-1e308, 1e308), 0.0, endless) == tip
}

test "both limits can cut one cell, and alike in any order of insertion" {
  slab = outlined(wedge(), 4.0, 8.0)
  expect census(slab) == Census { crossings: 6, lower: 1, higher: 1, outside: 6 }
  expect has_positions(slab, [[0, 0, 2], [4, 0, 2], [0, 4, 2], [0, 0, 4], [2, 0, 4], [0, 2, 4]])

  var waiting = wedge_points(), mesh = Mesh<F64>.new()
  for at in [each(0..4), each(0..3), each(0..2), 0] {
    point = waiting.remove(at)
    _ = mesh.insert(point, F64(2 * point.z))
  }

  expect shapes(outlined(mesh, 4.0, 8.0)) == shapes(slab)
}

test "what has no thickness has no surface" {
  (low, high) =
    each((12.0, endless), (-endless, 0.0), (6.0, 6.0), (endless, endless), (-endless, -endless))
  expect census(outlined(wedge(), low, high)) == Census {}
}

test "cells whose numbers all equal a limit are outlined whole" {
  expect census(outlined(tower(), 5.0, 5.0))
    == Census { measurements: 8, lower: 2, higher: 2, outside: 8 }
}

test "a face at a limit is on the surface only if the region ends there" {
  expect census(outlined(survey(grid(3), p => F64(p.z)), 1.0, endless))
    == Census { measurements: 18, lower: 8, outside: 24 }
  expect census(outlined(valley(), 0.0, endless)) == Census { measurements: 26, outside: 48 }
}

test "a hollow shell's inner side faces its center" {
  expect census(outlined(peak(), 4.0, endless)) == Census { crossings: 14, lower: 24 }
  shell = outlined(peak(), 2.0, 4.0)
  expect census(shell) == Census { crossings: 28, lower: 24, higher: 24 }
  expect face_toward(shell, :higher, 1.0, 1.0, 1.0)
}

test "two bodies that touch along an edge have four triangles on it" {
  var mesh = Mesh<F64>.new()
  mesh.insert_all([(Point(0, 0, -1), 1.0), (Point(0, 0, 1), 1.0)])
  mesh.insert_all([(Point(5, 0, 0), 2.0), (Point(-5, 0, 0), 2.0)])
  mesh.insert_all([(Point(0, 5, 0), 0.0), (Point(0, -5, 0), 0.0)])
  figures = mesh.measure(1.0, endless, n => n)
  expect figures.volume.is_near(50.0 / 3.0, 1e-13) and figures.total.is_near(125.0 / 6.0, 1e-13)

  expect_outlined(mesh, 1.0, endless)
  surface = outlined(mesh, 1.0, endless)
  expect census(surface) == Census { measurements: 4, crossings: 4, lower: 4, outside: 8 }
  for triangle in surface.triangles {
    [a, b, c] = triangle.vertices
    for (from, to) in [(a, b), (b, c), (c, a)] {
      is_shared = [from, to].all(at => surface.vertices[at].source is :measurement(0 | 1))
      sharers = surface.triangles.count(one => one.vertices.has(from) and one.vertices.has(to))
      expect sharers == if is_shared { 4 } else { 2 }
    }
  }
}

test "a cell's surface meets the model, however its numbers stand to the limits" {
  numbers = [each(0..5), each(0..5), each(0..5), each(0..5)].map(n => F64(n))
  expect_outlined(lone_cell(false, numbers), 1.0, each(1.0, 3.0))
}

// Cells that are unknown or too wide

test "the surface stops at an unknown cell, until its value is replaced" {
  var mesh = two_cells(0.0, [0.0, 0.0, 12.0], each(F64.nan(), endless, -endless))
  expect census(outlined(mesh, 6.0, endless))
    == Census { measurements: 1, crossings: 3, lower: 1, unknown: 1, outside: 2 }

  _ = mesh.replace_value(4, 0.0)
  whole = outlined(mesh, 6.0, endless)
  expect census(whole) == Census { measurements: 1, crossings: 4, lower: 2, outside: 4 }
  expect has_positions(whole, [[0, 0, 6], [0, 0, 3], [3, 0, 3], [0, 3, 3], [4, 4, 7]])
}

test "a cell that's too wide has no triangles, and an edge of just the length is allowed" {
  expect census(outlined(wedge(), 6.0, endless, longest_edge: 9))
    == Census { measurements: 1, crossings: 3, lower: 1, outside: 3 }
  expect census(outlined(wedge(), 6.0, endless, longest_edge: each(8, 0))) == Census {}
  expect census(outlined(three_four_five(), -endless, endless, longest_edge: 5))
    == Census { measurements: 4, outside: 4 }
  expect census(outlined(three_four_five(), -endless, endless, longest_edge: 4)) == Census {}
}

test "a longest edge takes a body from one outline, and not from the next" {
  mesh = two_cells(12.0, [0.0; 3], 12.0)
  both = outlined(mesh, 6.0, endless, longest_edge: 12)
  expect census(both) == Census { measurements: 2, crossings: 6, lower: 2, outside: 6 }
  near = outlined(mesh, 6.0, endless, longest_edge: 11)
  expect census(near) == Census { measurements: 1, crossings: 3, lower: 1, outside: 3 }
  expect has_positions(near, [[0, 0, 0], [3, 0, 0], [0, 3, 0], [0, 0, 3]])
  expect census(outlined(mesh, 100.0, endless, longest_edge: 11)) == Census {}
  expect outlined(mesh, 6.0, endless) == both
}

test "a gap in a grid isn't outlined" {
  expect census(outlined(cube_and_gap(), 2.0, endless, longest_edge: 2))
    == Census { measurements: 4, crossings: 9, lower: 8, outside: 14 }
  expect census(outlined(cube_and_gap(), 2.0, endless, longest_edge: 1)) == Census {}
}

test "the surface is closed where the region would run on into a cell that's too wide" {
  tip = outlined(two_cells(0.0, [0.0, 0.0, 12.0], 0.0), 6.0, endless, longest_edge: 11)
  expect census(tip) == Census { measurements: 1, crossings: 3, lower: 1, unknown: 1, outside: 2 }
  expect tip == outlined(two_cells(0.0, [0.0, 0.0, 12.0], F64.nan()), 6.0, endless)
  expect census(outlined(cube_and_gap(between: 4.0), 2.0, endless, longest_edge: 2))
    == Census { measurements: 8, unknown: 2, outside: 10 }
}

test "one cell can be unknown by its numbers, and its neighbor by its width" {
  mesh = two_cells(F64.nan(), [6.0; 3], 0.0)
  expect census(outlined(mesh, -endless, 6.0)) == Census { measurements: 4, unknown: 1, outside: 3 }
  expect mesh.measure(-endless, 6.0, n => n)
    == Figures { volume: 108.0, total: 486.0, unknown_volume: 36.0 }

  expect census(outlined(mesh, -endless, 6.0, longest_edge: 11)) == Census {}
  expect mesh.measure(-endless, 6.0, n => n, 11)
    == Figures { volume: 0.0, total: 0.0, unknown_volume: 144.0 }
}

test "a face at the low limit says unknown if the cell beyond it is too wide" {
  mesh = two_cells(12.0, [6.0; 3], 0.0)
  gap = outlined(mesh, 6.0, endless, longest_edge: 11)
  expect census(gap) == Census { measurements: 4, unknown: 1, outside: 3 }
  expect gap == outlined(two_cells(12.0, [6.0; 3], F64.nan()), 6.0, endless, longest_edge: 11)
  expect mesh.measure(6.0, endless, n => n, 11)
    == Figures { volume: 36.0, total: 270.0, unknown_volume: 108.0 }

  enough: Int? = each(12, none)
  expect census(outlined(mesh, 6.0, endless, enough))
    == Census { measurements: 4, lower: 1, outside: 3 }
  expect mesh.measure(6.0, endless, n => n, enough)
    == Figures { volume: 36.0, total: 270.0, unknown_volume: 0.0 }
}

test "a face at the high limit says unknown if the cell beyond it is too wide" {
  mesh = two_cells(0.0, [6.0; 3], 12.0)
  expect census(outlined(mesh, -endless, 6.0, longest_edge: 11))
    == Census { measurements: 4, unknown: 1, outside: 3 }
  expect census(outlined(mesh, -endless, 6.0, longest_edge: 12))
    == Census { measurements: 4, higher: 1, outside: 3 }
  expect mesh.measure(-endless, 6.0, n => n, 11)
    == Figures { volume: 36.0, total: 162.0, unknown_volume: 108.0 }
}

test "a grid's side at a limit says unknown if a gap is beyond it" {
  mesh = cube_and_gap(near: 4.0, between: 2.0, far: 0.0)
  expect census(outlined(mesh, 2.0, endless, longest_edge: 2))
    == Census { measurements: 8, unknown: 2, outside: 10 }
  expect census(outlined(mesh, 2.0, endless)) == Census { measurements: 8, lower: 2, outside: 10 }
  expect mesh.measure(2.0, endless, n => n, 2)
    == Figures { volume: 1.0, total: 3.0, unknown_volume: 9.0 }
}

// Extreme coordinates and numbers

test "the longest edges are outlined only if they're allowed" {
  mesh = widest_cube(p => F64(p.x))
  enough = each(past_any_edge, Int.max_value())
  expect outlined(mesh, 0.0, endless, enough) == outlined(mesh, 0.0, endless)
  expect census(outlined(mesh, 0.0, endless, 3_464_101_615)) == Census {}
}

test "triangles that have no area once they're rounded still close the surface" {
  var mesh = Mesh<F64>.new()
  for at, p in wedge_points() {
    moved = Point(p.x + 500_000, p.y + 500_000, p.z + 500_000)
    _ = mesh.insert(moved, [0.1 + 0.2, 0.0, 0.0, 1.0][at])
  }

  expect_outlined(mesh, 0.3, endless)
  surface = outlined(mesh, 0.3, endless)
  expect census(surface) == Census { measurements: 2, crossings: 4, lower: 2, outside: 6 }
  expect surface.triangles.count(triangle => {
    places = triangle.vertices.map(at => position(surface.vertices[at]))
    places[0] == places[1] or places[1] == places[2] or places[2] == places[0]
  }) == 4
}

test "the surface of a cell with extreme numbers meets the model" (
  corners: [Extreme; 4],
  pair: [Extreme; 2],
) {
  (low, high) = (extremes[min(pair[0], pair[1])], extremes[max(pair[0], pair[1])])
  expect_outlined(lone_cell(true, corners.map(at => extremes[at])), low, high)
}

// Refusals

test "nothing is outlined with bad limits or a negative longest edge, or else with coplanar points" {
  flat = survey(wedge_points()[..3], _ => 0.0)
  expect outlined(flat, 0.0, 1.0) fails :coplanar
  expect outlined(flat, 0.0, 1.0, longest_edge: 5) fails :coplanar
  (low, high, longest_edge) = each(bad_requests)
  expect outlined(flat, low, high, longest_edge) fails :bad_limits
  expect outlined(wedge(), low, high, longest_edge) fails :bad_limits
}

// Any survey

test "the surface of any survey meets the model, with and without a longest edge" (
  cloud: Cloud,
  readings: [(Spot, Grade); 8],
  pair: [Cutoff; 2],
  reach: Reach,
) {
  mesh = graded(cloud, readings)
  if mesh.is_coplanar() { return }
  (low, high) = limits(pair)
  expect_outlined(mesh, low, high)
  expect_outlined(mesh, low, high, reach.in_mesh(mesh))
  expect outlined(mesh, low, high, past_any_edge) == outlined(mesh, low, high)
}

test "the same measurements give the same triangles in any order" (
  cloud: Cloud,
  readings: [(Spot, Grade); 24],
  pair: [Cutoff; 2],
  reach: Reach,
  seed: u32,
) {
  mesh = graded(cloud, readings)
  if mesh.is_coplanar() { return }
  var order = List.filled_by(mesh.points.size, index => index), other = Mesh<F64>.new()
  var rng = random.new(seed)
  rng.shuffle(edit order)
  for index in order { _ = other.insert(mesh.points[index], mesh.values[index]) }

  (low, high) = limits(pair)
  expect shapes(outlined(other, low, high)) == shapes(outlined(mesh, low, high))
  edge = reach.in_mesh(mesh)
  expect shapes(outlined(other, low, high, edge)) == shapes(outlined(mesh, low, high, edge))
}

// Most numbers equal a limit, so that the region often ends just at a face.
test "a number that only cells that are too wide have never changes the surface" (
  cloud: Cloud,
  readings: [(Spot, Grade); 8],
  reach: Reach,
) {
  var mesh = graded(cloud, readings)
  if mesh.is_coplanar() { return }
  for index in 0..mesh.points.size {
    if index % 3 != 0 { _ = mesh.replace_value(index, 2.0) }
  }

  (low, high) = each((2.0, endless), (-endless, 2.0), (2.0, 2.0))
  edge = reach.in_mesh(mesh)
  before = outlined(mesh, low, high, edge)
  kept = mesh.cells().filter(cell => not is_too_wide(cell.corners.map(at => mesh.points[at]), edge))
  for number in [0.0, 2.0, 4.0, F64.nan()] {
    for index in 0..mesh.points.size {
      if not kept.any(cell => cell.corners.has(index)) { _ = mesh.replace_value(index, number) }
    }

    expect outlined(mesh, low, high, edge) == before
  }
}
