// Runs surveys along straight lines at their full size, where a poor order of work costs minutes.
// Each limit on time is several times what's needed, so that a busy machine meets it too.

import tetrahedra { Mesh, Point, Query }

data Broken { rule: Text }

fn demand(holds: Bool, rule: Str) {
  if not holds { fail Broken { rule } }
}

fn time_batch(edit mesh: Mesh<Int>, points: [Point]) -> Duration {
  start = Clock.monotonic()
  mesh.insert_all(points.map(point => (point, point.x + point.y + point.z)))
  Clock.monotonic() - start
}

// Two lines cross at different heights, and every hundredth reading of the lower has one above it.
fn check_crossing_lines(z: Int) {
  lower = List.filled_by(12_000, i => Point(10 * i, 60_000, z))
  upper = List.filled_by(12_000, i => Point(60_000, 10 * i, z + 300_000))
  raised = List.filled_by(120, i => Point(1000 * i + 500, 60_000, z + 1))

  var mesh = Mesh<Int>.new()
  taken = time_batch(edit mesh, lower + upper + raised)
  Console.print("crossing lines at z = {z}: {taken}")
  demand(taken < 10s, "crossing lines are connected in seconds")
  demand(mesh.cells().size == 1_476_115, "crossing lines have the same cells wherever they lie")

  blend = mesh.blend_exact(Query(60_000, 60_000, 149_999), n => n)
  demand("{blend}" == "269999", "a linear field is read back exactly")
}

fn main() {
  for z in [0, -1, 1, 7, 12_345] { check_crossing_lines(z) }
}
