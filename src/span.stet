// Keeps track of whether points are all coplanar.

must not panic

part proofs/span

import ./geometry { Normal, Offset, Point, determinant, volume }

// The smallest flat space that holds some points, given by the first of them that define it.
pub type Span =
  | empty
  | point(Point)
  | line(Point, Point)
  | plane(Point, Point, Point)
  | space(Point, Point, Point, Point)

// Returns the span with one more point. The points of a `space` are in an order of positive volume.
pub fn Span.including(self, point: Point) -> Span {
  claim if @is_proper() { result.is_proper() }
  claim result.holds(point)
  claim every other: Point {
    if @holds(other) { result.holds(other) }
  }

  claim every other: Point {
    if result.names(other) { other == point or @names(other) }
  }

  match self {
    :empty => :point(point)
    :point(a) if a != point => :line(a, point)
    :line(a, b) if not are_collinear(a, b, point) => :plane(a, b, point)
    :plane(a, b, c) if volume(a, b, c, point) > 0 => :space(a, b, c, point)
    :plane(a, b, c) if volume(a, b, c, point) < 0 => :space(b, a, c, point)
    else => self
  }
}

fn are_collinear(a: Point, b: Point, c: Point) -> Bool {
  Offset(a, b).cross(Offset(a, c)) == Normal { x: 0, y: 0, z: 0 }
}

// Whether the points that define a span really need that many dimensions.
pub spec fn Span.is_proper(self) -> Bool {
  match self {
    :empty | :point(_) => true
    :line(a, b) => a != b
    :plane(a, b, c) => not are_collinear(a, b, c)
    :space(a, b, c, d) => determinant(a, b, c, d) > 0
  }
}

pub spec fn Span.holds(self, point: Point) -> Bool {
  match self {
    :empty => false
    :point(a) => point == a
    :line(a, b) => are_collinear(a, b, point)
    :plane(a, b, c) => determinant(a, b, c, point) == 0
    :space(_, _, _, _) => true
  }
}

// Whether a point is one of those that define the span.
pub spec fn Span.names(self, point: Point) -> Bool {
  match self {
    :empty => false
    :point(a) => point == a
    :line(a, b) => point == a or point == b
    :plane(a, b, c) => point == a or point == b or point == c
    :space(a, b, c, d) => point == a or point == b or point == c or point == d
  }
}

// Whether this is the span of exactly these points.
pub spec fn Span.is_of(self, points: [Point]) -> Bool {
  @is_proper() and (every point in points { @holds(point) }) and every point: Point {
    if @names(point) { points.has(point) }
  }
}

// The points p for which x * p.x + y * p.y + z * p.z is `level`.
pub spec data Plane { x: Int, y: Int, z: Int, level: Int }

pub spec fn Plane.passes_through(self, points: [Point]) -> Bool {
  (@x != 0 or @y != 0 or @z != 0) and every point in points { @has(point) }
}

spec fn Plane.has(self, p: Point) -> Bool { @x * p.x + @y * p.y + @z * p.z == @level }

pub spec fn are_coplanar(points: [Point]) -> Bool {
  any plane: Plane { plane.passes_through(points) }
}
