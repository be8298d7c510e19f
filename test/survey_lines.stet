// Runs surveys along straight lines at their full size, where a poor order of work costs minutes.
// Each limit on time is several times what's needed, so that a busy machine meets it too.

import tetrahedra { Mesh, Point, Query }
import ../tests/demand { demand }

fn time_batch(edit mesh: Mesh<Int>, points: [Point]) -> Duration {
  start = Clock.monotonic()
  mesh.insert_all(points.map(point => (point, point.x + point.y + point.z)))
  Clock.monotonic() - start
}

// Two lines cross at different heights, and every hundredth reading of the lower has one above it.
fn check_crossing_lines(z: Int) {
  lower = List.filled_by(12_000, i => Point(10 * i, 60_000, z))
  upper = List.filled_by(12_000, i => Point(60_000, 10 * i, z + 300_000))
  raised = List.filled_by(120, i => Point(1000 * i + 500, 60_000, z + 1))

  var mesh = Mesh<Int>.new()
  taken = time_batch(edit mesh, lower + upper + raised)
  Console.print("crossing lines at z = {z}: {taken}")
  demand(taken < 10s, "crossing lines are connected in seconds")
  demand(mesh.cells().size == 1_476_115, "crossing lines have the same cells wherever they lie")

  blend = mesh.blend_exact(Query(60_000, 60_000, 149_999), n => n)
  demand("{blend}" == "269999", "a linear field is read back exactly")
}

// A reading is a point on each of two skew lines.
fn readings(first: Int, end: Int) -> List<Point> {
  List
    .filled_by(end - first, i => 10 * (first + i))
    .flat_map(along => [Point(along, -5, 0), Point(-5, along, 20_000_000)])
}

data Times { last_batch: Duration, blends: Duration }

// Only the sensor keeps the cells few, and it comes just before or just after the first readings.
fn time_stages(first_count: Int, is_sensor_first: Bool) -> Times {
  var stages: List<List<Point>> = [readings(0, first_count), [Point(0, 0, 10_000_000)]]
  if is_sensor_first { stages.reverse() }
  stages.push(readings(first_count, 50_000))

  var mesh = Mesh<Int>.new()
  for stage in stages { _ = time_batch(edit mesh, stage) }
  last_batch = time_batch(edit mesh, readings(50_000, 250_000))
  demand(mesh.cells().size == 999_996, "stages have the same cells in any order")
  blend = mesh.blend_exact(Query(1000, 1000, 10_000_000), n => n)
  demand("{blend}" == "10002000", "a linear field is read back exactly")

  start = Clock.monotonic()
  for i in 0..100_000 {
    point = mesh.points[i * 7919 % mesh.points.size]
    _ = mesh.blend(Query(point.x, point.y, point.z), n => F64(n))
  }

  Times { last_batch, blends: Clock.monotonic() - start }
}

fn check_stages(first_count: Int) {
  (late, early) = (time_stages(first_count, false), time_stages(first_count, true))
  Console.print("a sensor after {first_count} readings: {late}, and before them: {early}")
  demand(late.last_batch < early.last_batch * 5, "a batch is as fast after any earlier order")
  demand(late.blends < early.blends * 5, "blends are as fast after any earlier order")
}

// Thirty boreholes that lean in different directions, with the same readings kept from each.
fn slanted_holes(kept: [Int]) -> Mesh<Int> {
  points = List.filled_by(30, hole => hole).flat_map(hole => {
    (x, y) = (100_000 * (hole % 10), 100_000 * (hole / 10))
    kept.map(i => Point(x + i * (hole % 3), y + i * (hole % 5), 10 * i))
  })

  var mesh = Mesh<Int>.new()
  _ = time_batch(edit mesh, points)
  mesh
}

// This is the README's advice.
fn check_thinning() {
  all = List.filled_by(1000, i => i)
  demand(slanted_holes(all[..100]).cells().size == 210_961, "slanted holes have many cells")

  thinned = slanted_holes(all.filter(i => i % 10 == 0 or i == 999))
  Console.print("thinned boreholes: {thinned.cells().size} cells")
  demand(thinned.cells().size < 225_000, "a tenth of the readings make a hundredth of the cells")
  blend = thinned.blend_exact(Query(100_995, 995, 9950), n => n)
  demand("{blend}" == "111940", "a reading that was left out is still in the hull")
}

fn main() {
  for z in [0, -1, 1, 7, 12_345] { check_crossing_lines(z) }
  for first_count in [3000, 1000] { check_stages(first_count) }
  check_thinning()
}
