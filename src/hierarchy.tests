import ./batch
import ./complex { Slot }
import ./geometry { Offset, volume, volume_with }
import ./sphere { lift }

const side = 16

// A grid, and the four of its vertices that make a corner.
fn grid() -> (List<Point>, [Vertex; 4]) {
  points =
    List.filled_by(side * side * side, i => Point(i % side, i / side % side, i / side / side))
  (points, [0, 1, side, side * side])
}

fn connected(points: [Point], seed: [Vertex; 4], vertices: [Vertex]) -> Hierarchy {
  var hierarchy = Hierarchy(points, seed)
  batch.insert_all(edit hierarchy, points, vertices.filter(vertex => not seed.has(vertex)))
  hierarchy
}

fn cells_of(level: Complex) -> List<List<Vertex>> {
  slots = List.filled_by(level.slots.size, slot => Slot(slot)).filter(slot => level.is_cell(slot))
  slots.map(slot => level.slots[slot].corners.sorted()).sorted()
}

fn vertices_of(level: Complex) -> Set<Vertex> { Set.of(cells_of(level).flat_map(cell => cell)) }

test "each level is the whole mesh of a thin sample of the one below" {
  (points, seed) = grid()
  hierarchy = connected(points, seed, List.filled_by(points.size, i => Vertex(i)))
  expect hierarchy.samples.size >= 2

  var below = vertices_of(hierarchy.full)
  expect below.size == points.size
  for sample in hierarchy.samples {
    vertices = vertices_of(sample)
    expect below.has_all(vertices)
    expect below.size / 64 < vertices.size - seed.size <= 4 + below.size / 16
    expect cells_of(sample) == cells_of(connected(points, seed, vertices.keys()).full)
    below = vertices
  }
}

// A wrong start would only make walks long, which no answer would show.
test "a walk starts near its target" {
  (points, seed) = grid()
  hierarchy = connected(points, seed, List.filled_by(points.size, i => Vertex(i)))
  squares =
    points.sum(point => Offset(point, points[hierarchy.vertex_near(points, point)]).square())

  // One point in 32 is sampled, so they're about 3 apart.
  expect squares < 3 * 3 * points.size
}

// Readings along two lines, taken from each in turn. So if the lines are skew, the first four have
// a volume.
fn along_two_lines(count: Size, first: fn(Int) -> Point, second: fn(Int) -> Point) -> List<Point> {
  List.filled_by(2 * count, i => if i % 2 == 0 { first(i / 2) } else { second(i / 2) })
}

// Connects all the points in one batch, starting from the first four.
fn connected_at_once(points: [Point]) -> Hierarchy {
  is_upright = volume(points[0], points[1], points[2], points[3]) > 0
  seed: [Vertex; 4] = if is_upright { [0, 1, 2, 3] } else { [1, 0, 2, 3] }
  connected(points, seed, List.filled_by(points.size, i => Vertex(i)))
}

// Slots are reused but never given back, so they count the most tetrahedra that there have been.
fn expect_few_spare_slots(points: [Point]) {
  full = connected_at_once(points).full
  expect full.slots.size <= 4 * (cells_of(full).size + points.size)
}

test "two skew lines take little room when a lone point is between them" {
  half = each(100, 200, 300)
  lines = along_two_lines(2 * half, i => Point(i - half, 0, 0), i => Point(0, i - half, 1000))
  expect_few_spare_slots(lines + [Point(0, 0, 500)])
}

type Slope = Int where -3 <= it <= 3
type Place = Int where 0 <= it <= 400

test "any two boreholes and a few sensors take room in proportion to their cells" (
  slopes: [Slope; 4],
  sensors: [[Place; 3]; 3],
  count: Place,
) {
  holes = along_two_lines(
    100 + count / 8,
    i => Point(slopes[0] * i, slopes[1] * i, 3 * i),
    i => Point(400 + slopes[2] * i, 400 + slopes[3] * i, 3 * i),
  )
  if volume(holes[0], holes[1], holes[2], holes[3]) == 0 { return }
  expect_few_spare_slots(Set.of(holes + sensors.map(at => Point(at[0], at[1], at[2]))).keys())
}

test "two crossing lines take little room when a few readings have a second just above them" {
  z = each(0, -1, 1, 7, 12_345)
  lines = along_two_lines(1200, i => Point(10 * i, 6000, z), i => Point(6000, 10 * i, z + 300_000))
  expect_few_spare_slots(lines + List.filled_by(12, i => Point(1000 * i + 500, 6000, z + 1)))
}

type Shift = Int where -900_000_000 <= it <= 900_000_000
type Spacing = Int where 40 <= it <= 300

// Where the few points are that keep two crowds apart.
type Screen = by_lower | by_upper | by_both | midway

// Two lines that would need a cell for each pair of their readings, but for a screen.
data Crossing { screen: Screen, spacing: Spacing, is_tilted: Bool, shift: [Shift; 3] }

const crossing_height = 3_000_000

fn Crossing.place(self, x: Int, y: Int, z: Int) -> Point {
  [a, b, c] = @shift
  if not @is_tilted { return Point(a + x, b + y, c + z) }
  Point(a + x + 2 * y + 2 * z, b + 2 * x + y - 2 * z, c + 2 * x - 2 * y + z)
}

fn Crossing.lines(self, count: Size) -> List<Point> {
  along_two_lines(
    count,
    i => @place(10 * i, 5 * count, 0),
    i => @place(5 * count, 10 * i, crossing_height),
  )
}

// The spacing is for lines of 400 readings. Longer ones get as many points, further from the line.
fn Crossing.screen_points(self, count: Size) -> List<Point> {
  scale = count / 400
  places = List.filled_by(400.ceil_div(@spacing), i => (10 * i + 5) * @spacing * scale)
  lower = places.map(at => @place(at, 5 * count, scale * scale))
  upper = places.map(at => @place(5 * count, at, crossing_height - scale * scale))
  match @screen {
    :by_lower => lower
    :by_upper => upper
    :by_both => lower + upper
    :midway => [@place(5 * count, 5 * count, crossing_height / 2)]
  }
}

// The first four points of the lines, which later batches add to.
fn begun(points: [Point]) -> Hierarchy { connected_at_once(points[..4]) }

fn Hierarchy.insert_between(edit self, points: [Point], first: Size, end: Size) {
  batch.insert_all(edit self, points, List.filled_by(end - first, i => Vertex(first + i)))
}

test "a batch takes room in proportion to its cells, wherever its screen is and however it lies" (
  crossing: Crossing,
  has_earlier_batch: Bool,
) {
  points = crossing.lines(400) + crossing.screen_points(400)
  var hierarchy = begun(points)
  first = if has_earlier_batch { 40 } else { 4 }
  hierarchy.insert_between(points, 4, first)
  hierarchy.insert_between(points, first, points.size)
  expect hierarchy.full.slots.size <= 4 * (cells_of(hierarchy.full).size + points.size)
}

// The lone point comes first, so that only a sample can be without it.
test "no sample takes much room, even if it misses the point that keeps the mesh small" {
  half = each(1000, 2000)
  lines = along_two_lines(2 * half, i => Point(i - half, 0, 0), i => Point(0, i - half, 10_000))
  points = lines + [Point(0, 0, 5000)]
  var hierarchy = connected_at_once(lines[..4])
  batch.insert_all(edit hierarchy, points, [Vertex(lines.size)])
  batch.insert_all(edit hierarchy, points, List.filled_by(lines.size - 4, i => Vertex(i + 4)))
  expect hierarchy.samples.sum(sample => sample.slots.size) <= hierarchy.full.slots.size / 4
}

fn faces_to(level: Complex, points: [Point], start: Vertex, target: Point) -> Int {
  var tried = 0
  _ = level.walk(points, start, proof_only(lift(target)), (at, face) => {
    tried += 1
    volume_with(at, face, target)
  })

  tried
}

// Returns how many faces a walk tries on average, on its way to somewhere in one of the cells.
fn faces_tried(hierarchy: Hierarchy, points: [Point]) -> Int {
  full = hierarchy.full
  var rng = random.new(1), walks = 0, tried = 0
  while walks < 100 {
    slot = Slot(rng.below(full.slots.size))
    if not full.is_cell(slot) { continue }
    corners = full.slots[slot].positions(points)
    masses = corners.map(_ => 1 + rng.below(10).pow(2))
    target = Point(
      [0, 1, 2, 3].sum(at => masses[at] * corners[at].x) / masses.sum(),
      [0, 1, 2, 3].sum(at => masses[at] * corners[at].y) / masses.sum(),
      [0, 1, 2, 3].sum(at => masses[at] * corners[at].z) / masses.sum(),
    )
    tried += faces_to(full, points, hierarchy.vertex_near(points, target), target)
    walks += 1
  }

  tried / walks
}

test "a walk between a borehole and the wells around it doesn't pass every reading" {
  wells = [Point(90_000, 0, 0), Point(-50_000, 80_000, 0), Point(-50_000, -80_000, 0)]
  readings = List.filled_by(100_000, i => Point(0, 0, i + 1))
  points = wells + readings
  expect faces_tried(connected_at_once(points), points) < readings.size / 10
}

type Crowd = borehole | uneven_boreholes | strip | ring | sheet

fn Crowd.place(self, i: Int) -> Point {
  angle = F64(i) / 6500.0
  match self {
    :borehole => Point(0, 0, 20 * i)
    :uneven_boreholes => Point(i % 3 * 300_000, i % 3 / 2 * 300_000, i * (1 + i % 3 * 10))
    :strip => Point(20 * i, i % 2 * 40, 0)
    :ring => Point((1e6 * angle.cos()).to_int_clamped(), (1e6 * angle.sin()).to_int_clamped(), 0)
    :sheet => Point(i / 200 * 5000, i % 200 * 5000, 0)
  }
}

// Each lone point is a corner of a large share of the cells.
test "among any crowd and a few lone points, a walk costs about the square root of the cells" {
  set_time_limit(120s)
  (crowd, lone_count) = (each(Crowd.all), each(4, 12))
  var rng = random.new(lone_count)
  lone = List.filled_by(
    lone_count,
    _ => Point(
      rng.below(2_000_000) - 1_000_000,
      rng.below(2_000_000) - 1_000_000,
      rng.below(1_000_000),
    ),
  )
  points = lone + List.filled_by(40_000, i => crowd.place(i))
  hierarchy = connected_at_once(points)
  expect faces_tried(hierarchy, points) < 15 * hierarchy.full.slots.size.isqrt()
}

type Stage = Int where 4 <= it <= 400

test "whenever a screen arrives, the samples stay small and a search for a reading is short" (
  crossing: Crossing,
  before_screen: Stage,
  after_screen: Stage,
) {
  set_time_limit(120s)
  lines = crossing.lines(6000)
  points = lines + crossing.screen_points(6000)
  var hierarchy = begun(points)
  hierarchy.insert_between(points, 4, before_screen)
  hierarchy.insert_between(points, lines.size, points.size)
  hierarchy.insert_between(points, before_screen, before_screen + after_screen)
  hierarchy.insert_between(points, before_screen + after_screen, lines.size)

  (full, sample) = (hierarchy.full, hierarchy.samples[0])
  expect sample.size() < full.size() / 4
  for start in 0..lines.size by 3000 {
    expect List.filled_by(3000, i => Vertex(start + i)).count(at => sample.has(at)) > 3000 / 64
  }

  tried = lines.sum(point => faces_to(full, points, hierarchy.vertex_near(points, point), point))
  expect tried / lines.size < 100
}
