// Shows that the sphere test means what it should.

part of sphere

// A sphere in a space that's been stretched by `scale`, so that its center is a whole point.
pub spec data Sphere { x: Int, y: Int, z: Int, square_radius: Int, scale: Int }

// Positive inside the sphere, zero on it and negative outside.
spec fn margin(sphere: Sphere, point: Point) -> Int {
  Sphere { x, y, z, square_radius, scale } = sphere
  square_radius - square_length(scale * point.x - x, scale * point.y - y, scale * point.z - z)
}

// The formula agrees with the sphere that really passes through the corners.
pub proof fn depth_measures_the_sphere(corners: [Point; 4], sphere: Sphere, point: Point) {
  require determinant(corners[0], corners[1], corners[2], corners[3]) > 0, sphere.scale > 0
  require every corner in corners { margin(sphere, corner) == 0 }

  claim (depth(corners, point) > 0) == (margin(sphere, point) > 0)
  claim (depth(corners, point) < 0) == (margin(sphere, point) < 0)

  weights = weights_at(corners, point)
  weights_balance(corners, point)
  weighted_margins(corners, weights, point, sphere)
  same_signs(
    depth(corners, point),
    sphere.scale * sphere.scale,
    margin(sphere, point),
    total(weights),
  )
}

pub proof fn corner_has_no_depth(corners: [Point; 4], point: Point) {
  require corners.has(point)

  claim depth(corners, point) == 0

  prove depth(corners, corners[0]) == 0 and depth(corners, corners[1]) == 0
  prove depth(corners, corners[2]) == 0 and depth(corners, corners[3]) == 0
}

spec fn total(weights: Weights) -> Int { weights.a + weights.b + weights.c + weights.d }

// Whether p is the center of mass of corners that have the weights w.
spec fn balances(corners: [Point; 4], w: Weights, p: Point) -> Bool {
  [a, b, c, d] = corners
  w.a * (a.x - p.x) + w.b * (b.x - p.x) + w.c * (c.x - p.x) + w.d * (d.x - p.x) == 0
    and w.a * (a.y - p.y) + w.b * (b.y - p.y) + w.c * (c.y - p.y) + w.d * (d.y - p.y) == 0
    and w.a * (a.z - p.z) + w.b * (b.z - p.z) + w.c * (c.z - p.z) + w.d * (d.z - p.z) == 0
}

proof fn weights_balance(corners: [Point; 4], point: Point) {
  spec weights = weights_at(corners, point)

  claim total(weights) == determinant(corners[0], corners[1], corners[2], corners[3])
  claim balances(corners, weights, point)
}

proof fn weighted_margins(corners: [Point; 4], weights: Weights, point: Point, sphere: Sphere) {
  require balances(corners, weights, point)

  claim weighted_squares(corners, weights, point) * (sphere.scale * sphere.scale)
    == margin(sphere, point) * total(weights)
      - weights.a * margin(sphere, corners[0])
      - weights.b * margin(sphere, corners[1])
      - weights.c * margin(sphere, corners[2])
      - weights.d * margin(sphere, corners[3])
}

proof fn same_signs(a: Int, m: Int, b: Int, n: Int) {
  require m > 0, n > 0, a * m == b * n

  claim (a > 0) == (b > 0) and (a < 0) == (b < 0)
}

// Two tetrahedra on either side of the face abc agree on whether it may stay, even in a tie: either
// each one's sphere encloses the other's far corner, or neither does.
pub proof fn neighbors_agree(a: Point, b: Point, c: Point, above: Point, below: Point) {
  require determinant(a, b, c, above) > 0, determinant(b, a, c, below) > 0

  claim encloses([a, b, c, above], below) == encloses([b, a, c, below], above)

  upper = weights_at([a, b, c, above], below)
  lower = weights_at([b, a, c, below], above)
  prove upper.a == lower.b and upper.b == lower.a and upper.c == lower.c
  prove upper.d == -total(lower) and lower.d == -total(upper)
  weights_balance([a, b, c, above], below)
  weights_balance([b, a, c, below], above)
  parallel_axis([a, b, c, above], upper, below, a)
  parallel_axis([b, a, c, below], lower, above, a)
  prove depth([a, b, c, above], below) == depth([b, a, c, below], above)
  prove a != b and a != c and b != c and above != below
  prove above != a and above != b and above != c
  prove below != a and below != b and below != c
}

// The parallel axis theorem, which moves a sum of squares from the center of mass to any origin.
proof fn parallel_axis(corners: [Point; 4], weights: Weights, center: Point, origin: Point) {
  require balances(corners, weights, center)

  claim weighted_squares(corners, weights, center)
    == weighted_squares(corners, weights, origin) - total(weights) * square_distance(center, origin)
}
