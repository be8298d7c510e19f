// Shows that a span tells whether its points are coplanar.

part of span

// A span is all of space exactly when no plane passes through all its points.
pub proof fn span_decides_coplanarity(span: Span, points: [Point]) {
  require span.is_of(points)

  claim are_coplanar(points) == (span is not :space(_, _, _, _))

  if span is :space(a, b, c, d) {
    prove every plane: Plane { not plane.passes_through(points) } by {
      flat_has_no_volume(plane, a, b, c, d)
    }
  } else {
    prove plane_of(span).passes_through(points)
  }
}

// A plane that contains a flat span.
spec fn plane_of(span: Span) -> Plane {
  match span {
    :plane(a, b, c) => {
      normal = Offset(a, b).cross(Offset(a, c))
      plane_at(a, normal.x, normal.y, normal.z)
    }
    :line(a, b) if a.x != b.x or a.y != b.y => plane_at(a, a.y - b.y, b.x - a.x, 0)
    :line(a, b) => plane_at(a, b.z - a.z, 0, a.x - b.x)
    :point(a) => plane_at(a, 1, 0, 0)
    else => Plane { x: 1, y: 0, z: 0, level: 0 }
  }
}

spec fn plane_at(point: Point, x: Int, y: Int, z: Int) -> Plane {
  Plane { x, y, z, level: x * point.x + y * point.y + z * point.z }
}

proof fn flat_has_no_volume(plane: Plane, a: Point, b: Point, c: Point, d: Point) {
  require determinant(a, b, c, d) > 0

  claim if plane.has(a) and plane.has(b) and plane.has(c) and plane.has(d) {
    plane.x == 0 and plane.y == 0 and plane.z == 0
  }

  (u, v, w) = (Offset(a, b), Offset(a, c), Offset(a, d))
  size = u.cross(v).dot(w)
  if plane.has(a) and plane.has(b) and plane.has(c) and plane.has(d) {
    prove plane.rise(u) == 0 and plane.rise(v) == 0 and plane.rise(w) == 0
    cramers_rule(plane, u, v, w)
    cancel(plane, size)
  }
}

proof fn cancel(plane: Plane, size: Int) {
  require size > 0, plane.x * size == 0, plane.y * size == 0, plane.z * size == 0

  claim plane.x == 0 and plane.y == 0 and plane.z == 0
}

spec fn Plane.rise(self, step: Offset) -> Int { @x * step.x + @y * step.y + @z * step.z }

proof fn cramers_rule(plane: Plane, u: Offset, v: Offset, w: Offset) {
  spec size = u.cross(v).dot(w)
  claim plane.x * size
    == plane.rise(u) * v.cross(w).x + plane.rise(v) * w.cross(u).x + plane.rise(w) * u.cross(v).x
  claim plane.y * size
    == plane.rise(u) * v.cross(w).y + plane.rise(v) * w.cross(u).y + plane.rise(w) * u.cross(v).y
  claim plane.z * size
    == plane.rise(u) * v.cross(w).z + plane.rise(v) * w.cross(u).z + plane.rise(w) * u.cross(v).z
}
