test "a span only grows when a point leaves it" {
  (a, b, c, d) = (Point(1, 1, 1), Point(2, 2, 2), Point(0, 0, 5), Point(0, 1, 0))
  line = Span.empty.including(a).including(a).including(b).including(Point(-7, -7, -7))
  expect line == :line(a, b)

  plane = line.including(c).including(Point(9, 9, -4))
  expect plane == :plane(a, b, c)
  expect plane.including(d) == :space(b, a, c, d)
  expect plane.including(Point(1, 0, 0)).including(d) == :space(a, b, c, Point(1, 0, 0))
}
