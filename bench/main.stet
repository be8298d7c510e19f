// Times the package on several layouts. Its argument is the number of points in each.

import random
import tetrahedra { Mesh, Query }
import ./layouts { Layout }

const query_count = 20_000

fn time(layout: Layout, count: Size) {
  points = layout.points(count)
  var mesh = Mesh<F64>.new(), rng = random.new(2), sum = 0.0
  start = Clock.monotonic()
  mesh.insert_all(points.map(point => (point, F64(point.z))))
  built = Clock.monotonic()
  for _ in 0..query_count {
    (a, b) = (points[rng.below(points.size)], points[rng.below(points.size)])
    sum += mesh.blend(Query(a.x + b.x, a.y + b.y, a.z + b.z, denominator: 2), z => z)
  }

  each_query = (Clock.monotonic() - built) / query_count
  Console.print("{layout}: {points.size} points, {mesh.cells().size} cells in {built - start}")
  Console.print("  {each_query} a blend, with a mean of {(sum / F64(query_count)).to_fixed(3)}")
}

fn main() -> u8 {
  if Env.args() is [argument] and argument.to_int() is some(count) and count >= 1000 {
    for layout in Layout.all { time(layout, count) }
    return 0
  }

  Log.line("give the number of points, which must be at least 1000")
  2
}
