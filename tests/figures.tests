import tetrahedra { Figures, Mesh, Point, Query }
import ./clouds { Cloud, Spot, grid }
import ./region_model { expect_measured }
import ./surveys {
  Cutoff, Extreme, Grade, Reach, bad_requests, cube_and_gap, endless, extremes, graded, limits,
  lone_cell, past_any_edge, peak, survey, three_four_five, tower, two_cells, valley, wedge,
  wedge_points, widest_cube,
}

fn measured(mesh: Mesh<F64>, low: F64, high: F64, longest_edge: Int? = none) -> Figures {
  mesh.measure(low, high, n => n, longest_edge)
}

fn are(figures: Figures, volume: F64, total: F64, unknown: F64 = 0.0) -> Bool {
  figures.volume.is_near(volume, 1e-14 * volume)
    and figures.total.is_near(total, 1e-14 * total.abs())
    and figures.unknown_volume == unknown
}

// The limits

test "a cell is measured whole, or cut at either limit" {
  expect are(measured(wedge(), -endless, endless), 36.0, 108.0)
  expect are(measured(wedge(), 6.0, endless), 4.5, 33.75)
  expect are(measured(wedge(), 4.0, 8.0), 28.0 / 3.0, 52.0)
}

test "what has no thickness measures nothing" {
  (low, high) =
    each((12.0, endless), (-endless, 0.0), (6.0, 6.0), (endless, endless), (-endless, -endless))
  expect are(measured(wedge(), low, high), 0.0, 0.0)
}

test "a cell whose numbers all equal a limit is measured whole" {
  expect are(measured(tower(), 5.0, 5.0), 1.0, 5.0)
  expect are(measured(wedge(0.0, -0.0), 0.0, -0.0), 36.0, 0.0)
}

test "a grid is measured, with or without measurements at a limit" {
  expect are(measured(survey(grid(3), p => F64(p.z)), 1.0, endless), 4.0, 6.0)
  expect are(measured(valley(), 0.0, endless), 8.0, 4.0)
  expect are(measured(peak(), 4.0, endless), 0.5, 2.5)
  expect are(measured(peak(), 2.0, 4.0), 1.1875, 3.40625)
}

// Cells that are unknown or too wide

test "an unknown cell is measured apart, until its value is replaced" {
  var mesh = two_cells(0.0, [0.0, 0.0, 12.0], each(F64.nan(), endless, -endless))
  expect are(measured(mesh, 6.0, endless), 4.5, 33.75, unknown: 108.0)
  expect are(measured(mesh, 20.0, 30.0), 0.0, 0.0, unknown: 108.0)
  expect are(measured(mesh, -endless, endless), 36.0, 108.0, unknown: 108.0)
  _ = mesh.replace_value(4, 0.0)
  expect are(measured(mesh, 6.0, endless), 18.0, 135.0)
}

test "a cell that's too wide is unknown volume, and an edge of just the length is allowed" {
  expect are(measured(wedge(), 6.0, endless, longest_edge: 9), 4.5, 33.75)
  expect are(measured(wedge(), 6.0, endless, longest_edge: each(8, 0)), 0.0, 0.0, unknown: 36.0)
  expect are(measured(three_four_five(), -endless, endless, longest_edge: 5), 6.0, 12.0)
  expect are(
    measured(three_four_five(), -endless, endless, longest_edge: 4),
    0.0,
    0.0,
    unknown: 6.0,
  )
}

test "a cell that's too wide is unknown volume once, whatever the limits and its numbers" {
  known = two_cells(12.0, [0.0; 3], 12.0)
  expect are(measured(known, 100.0, endless, longest_edge: 11), 0.0, 0.0, unknown: 108.0)
  expect are(measured(known, -endless, -1.0, longest_edge: 11), 0.0, 0.0, unknown: 108.0)
  mesh = two_cells(12.0, [0.0; 3], F64.nan())
  expect are(measured(mesh, 6.0, endless, longest_edge: each(12, 11)), 4.5, 33.75, unknown: 108.0)
  expect are(measured(mesh, 6.0, endless, longest_edge: 8), 0.0, 0.0, unknown: 144.0)
}

test "the mesh doesn't keep a longest edge" {
  mesh = two_cells(12.0, [0.0; 3], 12.0)
  expect are(measured(mesh, 6.0, endless, longest_edge: 12), 18.0, 135.0)
  expect are(measured(mesh, 6.0, endless, longest_edge: 11), 4.5, 33.75, unknown: 108.0)
  expect are(measured(mesh, 6.0, endless), 18.0, 135.0)
  expect mesh.blend(Query(5, 5, 5), n => n) == 6.0
}

test "a gap in a grid is left out" {
  expect are(measured(cube_and_gap(), 2.0, endless), 5.0, 15.0)
  expect are(measured(cube_and_gap(), 2.0, endless, longest_edge: 2), 0.5, 1.5, unknown: 9.0)
  expect are(measured(cube_and_gap(), 2.0, endless, longest_edge: 1), 0.0, 0.0, unknown: 10.0)
}

test "three boreholes give the same figures, in batches of any size" {
  points = [(0, 0), (100_000, 0), (0, 100_000)].flat_map(
    ((x, y)) => List.filled_by(200, i => Point(x, y, 10 * i))
  )
  var mesh = Mesh<F64>.new()
  for batch in points.chunks(each(600, 200, 1)) { mesh.insert_all(batch.map(p => (p, 1.0))) }
  expect mesh.cells().size == 597

  whole = 9_950_000_000_000.0
  enough: Int? = each(none, 141_422)
  expect are(measured(mesh, -endless, endless, enough), whole, whole)
  expect are(measured(mesh, -endless, endless, 141_421), 0.0, 0.0, unknown: whole)
}

// Extreme coordinates and numbers

test "the largest coordinates and numbers are measured" {
  expect are(measured(widest_cube(p => F64(p.x)), 0.0, endless), 4e27, 2e36)
  expect are(measured(wedge(-1e308, 1e308), 0.0, endless), 4.5, 1.125e308)
}

test "the longest edges are compared exactly" {
  mesh = widest_cube(p => F64(p.x))
  enough = each(past_any_edge, 1 << 32, Int.max_value())
  expect are(measured(mesh, 0.0, endless, enough), 4e27, 2e36)

  // No float is exactly this volume, so unlike the small ones it's rounded.
  Figures { volume, total, unknown_volume } = measured(mesh, 0.0, endless, 3_464_101_615)
  expect volume == 0.0 and total == 0.0 and unknown_volume.is_near(8e27, 1e-15 * 8e27)
}

test "a total is infinite when it's too large, and not when huge parts cancel" {
  mesh = widest_cube(p => F64(p.x) * 1e299)
  expect measured(mesh, 0.0, endless).total == endless
  expect measured(mesh, -endless, 0.0).total == -endless
  limit = each(endless, 1e308, 7e307, 3e307, 1e305)
  expect measured(mesh, -limit, limit).total.is_finite()
}

test "a seam one float thick is found" {
  thickness = (6.0).nextafter(7.0) - 6.0
  expect are(measured(wedge(), 6.0, 6.0 + thickness), 2.25 * thickness, 13.5 * thickness)
}

test "the figures of a cell with extreme numbers match the model's" (
  is_huge: Bool,
  corners: [Extreme; 4],
  pair: [Extreme; 2],
) {
  (low, high) = (extremes[min(pair[0], pair[1])], extremes[max(pair[0], pair[1])])
  _ = expect_measured(lone_cell(is_huge, corners.map(at => extremes[at])), low, high)
}

test "the figures of a cell with any floats match the model's" (
  is_huge: Bool,
  numbers: [F64; 4],
  low: F64,
  high: F64,
) {
  mesh = lone_cell(is_huge, numbers)
  if low <= high {
    _ = expect_measured(mesh, low, high)
  } else {
    expect measured(mesh, low, high) fails :bad_limits
  }
}

// Refusals

test "bad limits and a negative longest edge are refused before coplanar points are" {
  flat = survey(wedge_points()[..3], _ => 0.0)
  expect measured(flat, 0.0, 1.0) fails :coplanar
  expect measured(flat, 0.0, 1.0, longest_edge: 5) fails :coplanar
  expect measured(Mesh<F64>.new(), 0.0, 1.0) fails :coplanar
  (low, high, longest_edge) = each(bad_requests)
  expect measured(flat, low, high, longest_edge) fails :bad_limits
  expect measured(wedge(), low, high, longest_edge) fails :bad_limits
}

// Any survey

test "the figures of any survey match the model's, with and without a longest edge" (
  cloud: Cloud,
  readings: [(Spot, Grade); 10],
  pair: [Cutoff; 2],
  reach: Reach,
) {
  mesh = graded(cloud, readings)
  if mesh.is_coplanar() { return }
  (low, high) = limits(pair)
  _ = expect_measured(mesh, low, high)
  _ = expect_measured(mesh, low, high, reach.in_mesh(mesh))
  expect measured(mesh, low, high, past_any_edge) == measured(mesh, low, high)
}
