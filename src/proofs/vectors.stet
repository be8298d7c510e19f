// The algebra of hyperplanes in four dimensions.

// The place (x, y, z, height) / mass, or a direction if the mass is 0.
pub spec data Vector { mass: Int = 0, x: Int = 0, y: Int = 0, z: Int = 0, height: Int = 0 }

pub spec fn upward() -> Vector { Vector { height: 1 } }

pub spec fn Vector.plus(self, other: Vector) -> Vector {
  Vector {
    mass: @mass + other.mass,
    x: @x + other.x,
    y: @y + other.y,
    z: @z + other.z,
    height: @height + other.height,
  }
}

pub spec fn Vector.negated(self) -> Vector {
  Vector { mass: -@mass, x: -@x, y: -@y, z: -@z, height: -@height }
}

// The signed volume of four vectors, without their heights.
pub spec fn volume_of(a: Vector, b: Vector, c: Vector, d: Vector) -> Int {
  opaque
  a.mass * minor(b, c, d)
    - b.mass * minor(a, c, d)
    + c.mass * minor(a, b, d)
    - d.mass * minor(a, b, c)
}

spec fn minor(a: Vector, b: Vector, c: Vector) -> Int {
  a.x * (b.y * c.z - b.z * c.y) - a.y * (b.x * c.z - b.z * c.x) + a.z * (b.x * c.y - b.y * c.x)
}

// Whether a vector, apart from its height, is no larger than a sum of four points.
pub spec fn Vector.is_small(self) -> Bool {
  limit = 1 << 32
  -4 <= @mass <= 4 and -limit < @x < limit and -limit < @y < limit and -limit < @z < limit
}

pub proof fn volume_is_small(a: Vector, b: Vector, c: Vector, d: Vector) {
  require a.is_small(), b.is_small(), c.is_small(), d.is_small()

  claim -(1 << 104) <= volume_of(a, b, c, d) <= 1 << 104

  term_is_small(a, b, c, d)
  term_is_small(b, a, c, d)
  term_is_small(c, a, b, d)
  term_is_small(d, a, b, c)
}

proof fn term_is_small(a: Vector, b: Vector, c: Vector, d: Vector) {
  require a.is_small(), b.is_small(), c.is_small(), d.is_small()

  claim -(1 << 102) <= a.mass * minor(b, c, d) <= 1 << 102

  cubic_is_small(b.x, c.y, d.z, c.z, d.y)
  cubic_is_small(b.y, c.x, d.z, c.z, d.x)
  cubic_is_small(b.z, c.x, d.y, c.y, d.x)
}

proof fn cubic_is_small(a: Int, b: Int, c: Int, d: Int, e: Int) {
  require every n in [a, b, c, d, e] { -(1 << 32) < n < 1 << 32 }

  claim -(1 << 97) <= a * (b * c - d * e) <= 1 << 97
}

pub proof fn product_is_bounded(a: Int, a_limit: Int, b: Int, b_limit: Int) {
  require -a_limit <= a <= a_limit, -b_limit <= b <= b_limit

  claim -a_limit * b_limit <= a * b <= a_limit * b_limit
}

// How far p is below the hyperplane through a, b, c and d. This is a determinant of all five.
pub spec fn drop(a: Vector, b: Vector, c: Vector, d: Vector, p: Vector) -> Int {
  opaque
  b.height * volume_of(a, c, d, p)
    - a.height * volume_of(b, c, d, p)
    - c.height * volume_of(a, b, d, p)
    + d.height * volume_of(a, b, c, p)
    - p.height * volume_of(a, b, c, d)
}

pub proof fn corners_have_no_drop(a: Vector, b: Vector, c: Vector, d: Vector) {
  claim drop(a, b, c, d, a) == 0, drop(a, b, c, d, b) == 0
  claim drop(a, b, c, d, c) == 0, drop(a, b, c, d, d) == 0
}

pub proof fn upward_measures_volume(a: Vector, b: Vector, c: Vector, d: Vector) {
  claim drop(a, b, c, d, upward()) == -volume_of(a, b, c, d)
}

pub proof fn volume_alternates(a: Vector, b: Vector, c: Vector, d: Vector, p: Vector) {
  claim volume_of(p, b, c, d) == -volume_of(b, c, d, p)
  claim volume_of(a, p, c, d) == volume_of(a, c, d, p)
  claim volume_of(a, b, p, d) == -volume_of(a, b, d, p)
}

proof fn drop_alternates(a: Vector, b: Vector, c: Vector, d: Vector, p: Vector, q: Vector) {
  claim drop(q, b, c, d, p) == drop(b, c, d, p, q)
  claim drop(a, q, c, d, p) == -drop(a, c, d, p, q)
  claim drop(a, b, q, d, p) == drop(a, b, d, p, q)
  claim drop(a, b, c, q, p) == -drop(a, b, c, p, q)
}

pub proof fn trading_places_negates(a: Vector, b: Vector, c: Vector, d: Vector, p: Vector) {
  claim drop(p, b, c, d, a) == -drop(a, b, c, d, p), drop(a, p, c, d, b) == -drop(a, b, c, d, p)
  claim drop(a, b, p, d, c) == -drop(a, b, c, d, p), drop(a, b, c, p, d) == -drop(a, b, c, d, p)
}

spec fn Vector.dot(self, other: Vector) -> Int {
  opaque
  @mass * other.mass + @x * other.x + @y * other.y + @z * other.z + @height * other.height
}

spec fn normal(a: Vector, b: Vector, c: Vector, d: Vector) -> Vector {
  opaque
  Vector {
    mass: drop(a, b, c, d, Vector { mass: 1 }),
    x: drop(a, b, c, d, Vector { x: 1 }),
    y: drop(a, b, c, d, Vector { y: 1 }),
    z: drop(a, b, c, d, Vector { z: 1 }),
    height: -volume_of(a, b, c, d),
  }
}

proof fn drop_is_linear(a: Vector, b: Vector, c: Vector, d: Vector, p: Vector) {
  claim drop(a, b, c, d, p) == normal(a, b, c, d).dot(p)

  volume_is_linear(a, b, c, p)
  volume_is_linear(a, b, d, p)
  volume_is_linear(a, c, d, p)
  volume_is_linear(b, c, d, p)
  unfold normal(a, b, c, d)
}

proof fn volume_is_linear(a: Vector, b: Vector, c: Vector, p: Vector) {
  claim volume_of(a, b, c, p)
    == p.mass * volume_of(a, b, c, Vector { mass: 1 })
      + p.x * volume_of(a, b, c, Vector { x: 1 })
      + p.y * volume_of(a, b, c, Vector { y: 1 })
      + p.z * volume_of(a, b, c, Vector { z: 1 })
}

// The height above a floor that's this far below 0.
pub spec fn Vector.raised(self, floor: Int) -> Int { @height + floor * @mass }

// What's within four corners, but under a floor that they're above, is below their hyperplane.
pub proof fn floor_separates(a: Vector, b: Vector, c: Vector, d: Vector, p: Vector, floor: Int) {
  require a.raised(floor) >= 0, b.raised(floor) >= 0, c.raised(floor) >= 0, d.raised(floor) >= 0
  require volume_of(p, b, c, d) >= 0, volume_of(a, p, c, d) >= 0, volume_of(a, b, p, d) >= 0
  require volume_of(a, b, c, p) >= 0, volume_of(a, b, c, d) >= 0, p.raised(floor) <= 0

  claim drop(a, b, c, d, p) >= 0

  volume_alternates(a, b, c, d, p)
  expand_five(Vector { mass: floor, height: 1 }, a, b, c, d, p)
  prove every v: Vector { Vector { mass: floor, height: 1 }.dot(v) == v.raised(floor) }
}

pub proof fn sign_of_product(a: Int, b: Int) {
  claim (a * b > 0) == ((a > 0 and b > 0) or (a < 0 and b < 0))
  claim (a * b == 0) == (a == 0 or b == 0)
}

// Four vectors that define a hyperplane.
pub spec data Frame { a: Vector, b: Vector, c: Vector, d: Vector }

pub spec fn Frame.drop(self, p: Vector) -> Int { drop(@a, @b, @c, @d, p) }

// The Grassmann-Plücker relation. It ties two frames to those in which q replaces a corner of t.
pub proof fn exchange(t: Frame, u: Frame, p: Vector, q: Vector) {
  claim t.drop(p) * u.drop(q) - t.drop(q) * u.drop(p)
    == u.drop(t.a) * drop(q, t.b, t.c, t.d, p)
      + u.drop(t.b) * drop(t.a, q, t.c, t.d, p)
      + u.drop(t.c) * drop(t.a, t.b, q, t.d, p)
      + u.drop(t.d) * drop(t.a, t.b, t.c, q, p)

  six_are_dependent(normal(u.a, u.b, u.c, u.d), t.a, t.b, t.c, t.d, p, q)
  drop_alternates(t.a, t.b, t.c, t.d, p, q)
  drop_is_linear(u.a, u.b, u.c, u.d, p)
}

// Cramer's rule. It's too large to multiply out, so it's built from the rule for five vectors.
proof fn six_are_dependent(
  n: Vector,
  a: Vector,
  b: Vector,
  c: Vector,
  d: Vector,
  e: Vector,
  f: Vector,
) {
  claim n.dot(a) * drop(b, c, d, e, f)
      - n.dot(b) * drop(a, c, d, e, f)
      + n.dot(c) * drop(a, b, d, e, f)
      - n.dot(d) * drop(a, b, c, e, f)
      + n.dot(e) * drop(a, b, c, d, f)
      - n.dot(f) * drop(a, b, c, d, e)
    == 0

  expand_five(n, b, c, d, e, f)
  expand_five(n, a, c, d, e, f)
  expand_five(n, a, b, d, e, f)
  expand_five(n, a, b, c, e, f)
  expand_five(n, a, b, c, d, f)
  expand_five(n, a, b, c, d, e)
}

proof fn expand_five(n: Vector, a: Vector, b: Vector, c: Vector, d: Vector, e: Vector) {
  claim n.dot(a) * volume_of(b, c, d, e)
      - n.dot(b) * volume_of(a, c, d, e)
      + n.dot(c) * volume_of(a, b, d, e)
      - n.dot(d) * volume_of(a, b, c, e)
      + n.dot(e) * volume_of(a, b, c, d)
    == -n.height * drop(a, b, c, d, e)

  (wa, wb, wc) = (volume_of(b, c, d, e), -volume_of(a, c, d, e), volume_of(a, b, d, e))
  (wd, we) = (-volume_of(a, b, c, e), volume_of(a, b, c, d))

  // Everything but the height cancels.
  prove a.mass * wa + b.mass * wb + c.mass * wc + d.mass * wd + e.mass * we == 0
  prove a.x * wa + b.x * wb + c.x * wc + d.x * wd + e.x * we == 0
  prove a.y * wa + b.y * wb + c.y * wc + d.y * wd + e.y * we == 0
  prove a.z * wa + b.z * wb + c.z * wc + d.z * wd + e.z * we == 0
}
