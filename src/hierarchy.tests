import ./complex { Slot }
import ./fixtures { Crossing, along_two_lines, cells_of, connected }
import ./geometry { Offset, volume_with }
import ./sphere { lift }

const side = 16

// The first four points are a corner of the grid, so that they have a volume.
fn grid() -> List<Point> {
  corner = [Point(0, 0, 0), Point(1, 0, 0), Point(0, 1, 0), Point(0, 0, 1)]
  all = List.filled_by(side * side * side, i => Point(i % side, i / side % side, i / side / side))
  corner + all.filter(point => not corner.has(point))
}

test "each level is the whole mesh of a thin sample of the one below" {
  points = grid()
  hierarchy = connected(points)
  expect hierarchy.samples.size >= 2

  var below = Set.of(cells_of(hierarchy.full, points).flat_map(cell => cell))
  expect below.size == points.size
  for sample in hierarchy.samples {
    cells = cells_of(sample, points)
    corners = Set.of(cells.flat_map(cell => cell))
    expect below.has_all(corners)
    expect below.size / 64 < corners.size - hierarchy.seed.size <= 4 + below.size / 16

    sampled = points.filter(point => corners.has(point))
    expect cells == cells_of(connected(sampled).full, sampled)
    below = corners
  }
}

// A wrong start would only make walks long, which no answer would show.
test "a walk starts near its target" {
  points = grid()
  hierarchy = connected(points)
  squares =
    points.sum(point => Offset(point, points[hierarchy.vertex_near(points, point)]).square())

  // One point in 32 is sampled, so they're about 3 apart.
  expect squares < 3 * 3 * points.size
}

// The lone point comes first, so that only a sample can be without it.
test "no sample takes much room, even if it misses the point that keeps the mesh small" {
  half = each(1000, 2000)
  lines = along_two_lines(2 * half, i => Point(i - half, 0, 0), i => Point(0, i - half, 10_000))
  points = lines + [Point(0, 0, 5000)]
  hierarchy = connected(points, earlier: [(lines.size, points.size)])
  expect hierarchy.samples.sum(sample => sample.slots.size) <= hierarchy.full.slots.size / 4
}

fn faces_to(level: Complex, points: [Point], start: Vertex, target: Point) -> Int {
  var tried = 0
  _ = level.walk(points, start, proof_only(lift(target)), (at, face) => {
    tried += 1
    volume_with(at, face, target)
  })

  tried
}

// Returns how many faces a walk tries on average, on its way to somewhere in one of the cells.
fn faces_tried(hierarchy: Hierarchy, points: [Point]) -> Int {
  full = hierarchy.full
  var rng = random.new(1), walks = 0, tried = 0
  while walks < 100 {
    slot = Slot(rng.below(full.slots.size))
    if not full.is_cell(slot) { continue }
    corners = full.slots[slot].positions(points)
    masses = corners.map(_ => 1 + rng.below(10).pow(2))
    target = Point(
      [0, 1, 2, 3].sum(at => masses[at] * corners[at].x) / masses.sum(),
      [0, 1, 2, 3].sum(at => masses[at] * corners[at].y) / masses.sum(),
      [0, 1, 2, 3].sum(at => masses[at] * corners[at].z) / masses.sum(),
    )
    tried += faces_to(full, points, hierarchy.vertex_near(points, target), target)
    walks += 1
  }

  tried / walks
}

test "a walk between a borehole and the wells around it doesn't pass every reading" {
  wells = [Point(90_000, 0, 0), Point(-50_000, 80_000, 0), Point(-50_000, -80_000, 0)]
  readings = List.filled_by(100_000, i => Point(0, 0, i + 1))
  points = wells + readings
  expect faces_tried(connected(points), points) < readings.size / 10
}

type Crowd = borehole | uneven_boreholes | strip | ring | sheet

fn Crowd.place(self, i: Int) -> Point {
  angle = F64(i) / 6500.0
  match self {
    :borehole => Point(0, 0, 20 * i)
    :uneven_boreholes => Point(i % 3 * 300_000, i % 3 / 2 * 300_000, i * (1 + i % 3 * 10))
    :strip => Point(20 * i, i % 2 * 40, 0)
    :ring => Point((1e6 * angle.cos()).to_int_clamped(), (1e6 * angle.sin()).to_int_clamped(), 0)
    :sheet => Point(i / 200 * 5000, i % 200 * 5000, 0)
  }
}

// Each lone point is a corner of a large share of the cells.
test "among any crowd and a few lone points, a walk costs about the square root of the cells" {
  set_time_limit(120s)
  (crowd, lone_count) = (each(Crowd.all), each(4, 12))
  var rng = random.new(lone_count)
  lone = List.filled_by(
    lone_count,
    _ => Point(
      rng.below(2_000_000) - 1_000_000,
      rng.below(2_000_000) - 1_000_000,
      rng.below(1_000_000),
    ),
  )
  points = lone + List.filled_by(40_000, i => crowd.place(i))
  hierarchy = connected(points)
  expect faces_tried(hierarchy, points) < 15 * hierarchy.full.slots.size.isqrt()
}

type Stage = Int where 4 <= it <= 400

test "whenever a screen arrives, the samples stay small and a search for a reading is short" (
  crossing: Crossing,
  before_screen: Stage,
  after_screen: Stage,
) {
  set_time_limit(120s)
  lines = crossing.lines(6000)
  points = lines + crossing.screen_points(6000)
  hierarchy = connected(points, earlier: [
    (4, before_screen),
    (lines.size, points.size),
    (before_screen, before_screen + after_screen),
  ])

  (full, sample) = (hierarchy.full, hierarchy.samples[0])
  expect sample.size() < full.size() / 4
  for start in 0..lines.size by 3000 {
    expect List.filled_by(3000, i => Vertex(start + i)).count(at => sample.has(at)) > 3000 / 64
  }

  tried = lines.sum(point => faces_to(full, points, hierarchy.vertex_near(points, point), point))
  expect tried / lines.size < 100
}
