test "each bit is spread to three times its place" {
  bit = each(0..16)
  expect spread(u16(1 << bit)) == u64(1 << (3 * bit))
}

fn arranged(points: [Point]) -> List<Point> {
  all = List.filled_by(points.size, i => u32(i))
  var numbers = copy all
  arrange(edit numbers, points)
  expect numbers.sorted() == all
  numbers.map(number => points[number])
}

test "every cube that has points gets one before any cube of its size gets two" (
  drawn: List<Point>,
) {
  points = arranged(Set.of(drawn).keys())
  for power in 0..=33 by 3 {
    cubes = points.map(p => [unsigned(p.x), unsigned(p.y), unsigned(p.z)].map(n => u64(n) >> power))
    count = Set.of(cubes).size
    expect Set.of(cubes[..count]).size == count
  }
}

test "a grid's finest scale comes in rounds, and the last has most of it, along the curve" {
  points = arranged(List.filled_by(16 * 16 * 16, i => Point(i / 256, i / 16 % 16, i % 16)))
  finest = points[2 * 2 * 2..].map(point => code_of(point))
  expect finest[finest.size / 3..].is_sorted() and not finest[finest.size / 5..].is_sorted()
}
