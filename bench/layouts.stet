// Large sets of points, each hard in its own way.

import random { Rng }
import tetrahedra { Mesh, Point }
import ../tests/edges { longest_edge_of }

pub type Layout = scattered | grid | sphere | clusters | flat_then_apex | boreholes | skew_holes

// Returns up to `count` different points.
pub fn Layout.points(self, count: Size) -> List<Point> {
  var rng = random.new(1), points = Set<Point>(), side = 1
  while side * side * side < count { side += 1 }
  width = count.isqrt()
  for i in 0..count {
    point = match self {
      :scattered => in_cube(edit rng, 0, 0, 1_000_000_000)
      :grid => Point(i / side / side, i / side % side, i % side)
      :sphere => on_sphere(rng.normal(), rng.normal(), rng.normal())
      :clusters => in_cube(edit rng, i % 3 * 400_000_000, i % 5 * 200_000_000, 10_000)
      :flat_then_apex => Point(i / width, i % width, Int(i == count - 1))
      :boreholes => in_borehole(i % 100, i / 100 * 10 + rng.below(10))
      :skew_holes => if i < 8 { sensor(edit rng, count) } else { on_skew_line(i, count) }
    }

    points.add(point)
  }

  points.keys()
}

// Returns a longest edge that keeps at least half of a mesh's cells.
pub fn usual_longest_edge<Value: Owned>(mesh: Mesh<Value>) -> Int {
  var lengths = mesh.cells().map(cell => longest_edge_of(mesh, cell) + 1)
  lengths.sort()
  lengths[lengths.size / 2]
}

fn in_cube(edit rng: Rng, x: Int, y: Int, side: Int) -> Point {
  Point(x + rng.below(side), y + rng.below(side), rng.below(side))
}

// The holes are thousands of times further apart than the readings in each.
fn in_borehole(hole: Int, depth: Int) -> Point {
  Point(hole * 7919 % 1009 * 1000, hole * hole % 997 * 1000, depth)
}

// Two lines cross, one far above the other. Only a few sensors between them keep the cells few.
fn on_skew_line(i: Int, length: Int) -> Point {
  if i % 2 == 0 { Point(i, length / 2, 0) } else { Point(length / 2, i, 4 * length) }
}

fn sensor(edit rng: Rng, length: Int) -> Point {
  Point(rng.below(length), rng.below(length), length + rng.below(2 * length))
}

fn on_sphere(x: F64, y: F64, z: F64) -> Point {
  scale = 9e8 / (x * x + y * y + z * z).sqrt()
  Point((x * scale).to_int_clamped(), (y * scale).to_int_clamped(), (z * scale).to_int_clamped())
}
