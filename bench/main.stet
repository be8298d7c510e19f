// Times the package on several layouts. Its argument is the number of points in each.

import random
import tetrahedra { Mesh, Query }
import ./layouts { Layout, usual_longest_edge }

const query_count = 20_000

fn time(layout: Layout, count: Size) {
  points = layout.points(count)
  var mesh = Mesh<F64>.new(), rng = random.new(2), sum = 0.0
  start = Clock.monotonic()
  mesh.insert_all(points.map(point => (point, F64(point.z))))
  built = Clock.monotonic()
  for _ in 0..query_count {
    (a, b) = (points[rng.below(points.size)], points[rng.below(points.size)])
    sum += mesh.blend(Query(a.x + b.x, a.y + b.y, a.z + b.z, denominator: 2), z => z)
  }

  each_query = (Clock.monotonic() - built) / query_count
  Console.print("{layout}: {points.size} points, {mesh.cells().size} cells in {built - start}")
  Console.print("  {each_query} a blend, with a mean of {(sum / F64(query_count)).to_fixed(3)}")

  depths = mesh.values.sorted_by(z => z)
  time_region("by depth", mesh, depths[depths.size / 3], depths[depths.size * 2 / 3] + 0.5)

  // This is about the most work that a region can be, as both limits cut most of the cells.
  for index in 0..points.size { _ = mesh.replace_value(index, rng.float()) }
  time_region("in noise", mesh, 0.45, 0.55)
  time_region("in noise, with a longest edge", mesh, 0.45, 0.55, usual_longest_edge(mesh))
  time_region("in noise, with one that no edge exceeds", mesh, 0.45, 0.55, Int.max_value())
}

fn time_region(title: Str, mesh: Mesh<F64>, low: F64, high: F64, longest_edge: Int? = none) {
  start = Clock.monotonic()
  volume = mesh.measure(low, high, n => n, longest_edge).volume
  measured = Clock.monotonic()
  triangles = mesh.outline(low, high, n => n, longest_edge).triangles.size
  outlining = Clock.monotonic() - measured
  Console.print(
    "  {title}: volume {volume} in {measured - start}, {triangles} triangles in {outlining}"
  )
}

fn main() -> u8 {
  if Env.args() is [argument] and argument.to_int() is some(count) and count >= 1000 {
    for layout in Layout.all { time(layout, count) }
    return 0
  }

  Log.line("give the number of points, which must be at least 1000")
  2
}
