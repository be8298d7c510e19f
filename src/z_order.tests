test "each bit is spread to three times its place" {
  bit = each(0..16)
  expect spread(u16(1 << bit)) == u64(1 << (3 * bit))
}

test "a landmark in the same cluster is found, on whichever side it is" {
  var landmarks = Landmarks()
  expect landmarks.near(Point(0, 0, 0)) is none

  centers = [-900_000_000, 100, 70_000, 900_000_000]
  for number, at in centers { landmarks.add(Point(at, at, at), u32(number)) }
  step = each(-3, 0, 3)
  for number, at in centers {
    expect landmarks.near(Point(at, at + step, at)) == u32(number)
  }
}
