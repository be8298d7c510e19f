// Surveys along lines, and a way to connect them, for the tests of batches and of the hierarchy.

import ./batch
import ./complex { Complex, Slot }
import ./geometry { Point, Vertex, volume }
import ./hierarchy { Hierarchy }

// Starts from the first four points, which must have a volume. Each `earlier` pair is the start and
// the end of a batch, and a last batch has all the points that are left.
pub fn connected(points: [Point], earlier: [(Int, Int)] = []) -> Hierarchy {
  is_upright = volume(points[0], points[1], points[2], points[3]) > 0
  var hierarchy = Hierarchy(points, if is_upright { [0, 1, 2, 3] } else { [1, 0, 2, 3] })
  for (start, end) in earlier + [(0, points.size)] {
    stretch = List.filled_by(end - start, i => Vertex(start + i))
    waiting = stretch.filter(vertex => not hierarchy.full.has(vertex))
    batch.insert_all(edit hierarchy, points, waiting)
  }

  hierarchy
}

// The cells, in a form that doesn't depend on the order of the points.
pub fn cells_of(level: Complex, points: [Point]) -> List<List<Point>> {
  slots = List.filled_by(level.slots.size, slot => Slot(slot)).filter(slot => level.is_cell(slot))
  slots.map(slot => level.slots[slot].positions(points).sorted()).sorted()
}

// Readings along two lines, taken from each in turn. So if the lines are skew, the first four have
// a volume.
pub fn along_two_lines(
  count: Size,
  first: fn(Int) -> Point,
  second: fn(Int) -> Point,
) -> List<Point> {
  List.filled_by(2 * count, i => if i % 2 == 0 { first(i / 2) } else { second(i / 2) })
}

pub type Shift = Int where -900_000_000 <= it <= 900_000_000
pub type Spacing = Int where 40 <= it <= 300

// Where the few points are that keep two crowds apart.
pub type Screen = by_lower | by_upper | by_both | midway

// Two lines that would need a cell for each pair of their readings, but for a screen.
pub data Crossing { screen: Screen, spacing: Spacing, is_tilted: Bool, shift: [Shift; 3] }

const crossing_height = 3_000_000

fn Crossing.place(self, x: Int, y: Int, z: Int) -> Point {
  [a, b, c] = @shift
  if not @is_tilted { return Point(a + x, b + y, c + z) }
  Point(a + x + 2 * y + 2 * z, b + 2 * x + y - 2 * z, c + 2 * x - 2 * y + z)
}

pub fn Crossing.lines(self, count: Size) -> List<Point> {
  along_two_lines(
    count,
    i => @place(10 * i, 5 * count, 0),
    i => @place(5 * count, 10 * i, crossing_height),
  )
}

// The spacing is for lines of 400 readings. Longer ones get as many points, further from the line.
pub fn Crossing.screen_points(self, count: Size) -> List<Point> {
  scale = count / 400
  places = List.filled_by(400.ceil_div(@spacing), i => (10 * i + 5) * @spacing * scale)
  lower = places.map(at => @place(at, 5 * count, scale * scale))
  upper = places.map(at => @place(5 * count, at, crossing_height - scale * scale))
  match @screen {
    :by_lower => lower
    :by_upper => upper
    :by_both => lower + upper
    :midway => [@place(5 * count, 5 * count, crossing_height / 2)]
  }
}
