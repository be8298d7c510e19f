test "each bit is spread to three times its place" {
  bit = each(0..16)
  expect spread(u16(1 << bit)) == u64(1 << (3 * bit))
}

test "arranging keeps every number, and ends with most of them along the curve" {
  points = List.filled_by(100, i => Point((i - 50) * 20_000_000, i, 0))
  all = List.filled_by(100, i => u32(i))
  var numbers = copy all
  arrange(edit numbers, points)
  expect numbers.sorted() == all and numbers != all and numbers[25..].is_sorted()
}
