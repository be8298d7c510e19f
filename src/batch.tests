import ./fixtures { Crossing, along_two_lines, cells_of, connected }
import ./geometry { volume }

// Slots are reused but never given back, so they count the most tetrahedra that there have been.
fn expect_few_spare_slots(points: [Point], earlier: [(Int, Int)] = []) {
  full = connected(points, earlier).full
  expect full.slots.size <= 4 * (cells_of(full, points).size + points.size)
}

test "two skew lines take little room when a lone point is between them" {
  half = each(100, 200, 300)
  lines = along_two_lines(2 * half, i => Point(i - half, 0, 0), i => Point(0, i - half, 1000))
  expect_few_spare_slots(lines + [Point(0, 0, 500)])
}

type Slope = Int where -3 <= it <= 3
type Place = Int where 0 <= it <= 400

test "any two boreholes and a few sensors take room in proportion to their cells" (
  slopes: [Slope; 4],
  sensors: [[Place; 3]; 3],
  count: Place,
) {
  holes = along_two_lines(
    100 + count / 8,
    i => Point(slopes[0] * i, slopes[1] * i, 3 * i),
    i => Point(400 + slopes[2] * i, 400 + slopes[3] * i, 3 * i),
  )
  if volume(holes[0], holes[1], holes[2], holes[3]) == 0 { return }
  expect_few_spare_slots(Set.of(holes + sensors.map(at => Point(at[0], at[1], at[2]))).keys())
}

test "two crossing lines take little room when a few readings have a second just above them" {
  z = each(0, -1, 1, 7, 12_345)
  lines = along_two_lines(1200, i => Point(10 * i, 6000, z), i => Point(6000, 10 * i, z + 300_000))
  expect_few_spare_slots(lines + List.filled_by(12, i => Point(1000 * i + 500, 6000, z + 1)))
}

test "a batch takes room in proportion to its cells, wherever its screen is and however it lies" (
  crossing: Crossing,
  has_earlier_batch: Bool,
) {
  points = crossing.lines(400) + crossing.screen_points(400)
  expect_few_spare_slots(points, earlier: [(4, if has_earlier_batch { 40 } else { 4 })])
}
