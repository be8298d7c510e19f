// Finds the plane that keeps a refused query apart from all the points.

part of weights

pub proof fn far_query_is_outside(query: Query, points: [Point]) {
  require query.is_far()

  claim query.is_outside(points)

  prove query.far_side().separates(points, query)
}

// The side of the whole range that a far query is beyond.
spec fn Query.far_side(self) -> Barrier {
  (level, reach) = (max_coordinate, max_coordinate * @denominator)
  if not (-reach <= @x <= reach) { return Barrier { x: @x.sign(), level } }
  if not (-reach <= @y <= reach) { return Barrier { y: @y.sign(), level } }
  Barrier { z: @z.sign(), level }
}

pub proof fn beyond_hull_is_outside(
  corners: [Point; 4],
  face: Corner,
  probe: Probe,
  points: [Point],
) {
  require is_on_hull(corners, face, points), probe.weight(corners, face) < 0

  claim probe.query().is_outside(points)

  barrier = barrier_at(corners, face)
  barrier_measures_weight(corners, face, probe)
  prove every point in points { barrier.excess(Query(point.x, point.y, point.z)) <= 0 } by {
    barrier_measures_volume(corners, face, point)
  }
}

spec fn barrier_at(corners: [Point; 4], face: Corner) -> Barrier {
  opaque
  [a, b, c, d] = corners
  match face {
    0 => barrier_through(b, c, d)
    1 => barrier_through(a, d, c)
    2 => barrier_through(a, b, d)
    3 => barrier_through(a, c, b)
  }
}

spec fn barrier_through(a: Point, b: Point, c: Point) -> Barrier {
  Normal { x, y, z } = Offset(a, b).cross(Offset(a, c))
  Barrier { x, y, z, level: x * a.x + y * a.y + z * a.z }
}

proof fn barrier_measures_weight(corners: [Point; 4], face: Corner, probe: Probe) {
  claim barrier_at(corners, face).excess(probe.query()) == -probe.weight(corners, face)
}

proof fn barrier_measures_volume(corners: [Point; 4], face: Corner, point: Point) {
  claim barrier_at(corners, face).excess(Query(point.x, point.y, point.z))
    == -volume_with(corners, face, point)

  cases face
}
