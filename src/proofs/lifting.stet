// Turns the sphere test, ties and all, into a test against a hyperplane.
//
// Lift each point to a height of x² + y² + z². A point is then inside a tetrahedron's sphere
// exactly when it's below the hyperplane through the lifted corners. To break ties as `encloses`
// does, stretch the heights vastly, and lower each point by a bulk that dwarfs the next point's.

part of sphere

// How many places in the range sort after a point, with some to spare.
spec fn rank(point: Point) -> Int {
  ((1 << 30) - point.x) * (1 << 62) + ((1 << 30) - point.y) * (1 << 31) + (1 << 30) - point.z
}

// No weight is as much as an eighth of the factor between two ranks.
spec fn bulk_at(level: Int) -> Int {
  opaque

  decreases level
  claim result >= 1

  if level <= 0 { 1 } else { (1 << 100) * bulk_at(level - 1) }
}

proof fn bulk_grows(low: Int, high: Int) {
  require 0 <= low < high

  about bulk_at(low), bulk_at(high)

  decreases high

  claim (1 << 100) * bulk_at(low) <= bulk_at(high)

  if low < high - 1 { bulk_grows(low, high - 1) }
}

pub spec fn stretch() -> Int {
  opaque

  claim result >= 1

  bulk_at(1 << 94)
}

pub spec fn lift(point: Point) -> Vector {
  Vector { mass: 1, x: point.x, y: point.y, z: point.z, height: height(point) }
}

spec fn height(point: Point) -> Int {
  opaque
  stretch() * square_length(point.x, point.y, point.z) - bulk_at(rank(point))
}

pub proof fn height_is_bounded(point: Point) {
  claim -stretch() <= lift(point).height <= (1 << 62) * stretch()

  prove 0 <= square_length(point.x, point.y, point.z) <= 1 << 62
}

pub proof fn lifting_keeps_volume(a: Point, b: Point, c: Point, d: Point) {
  claim volume_of(lift(a), lift(b), lift(c), lift(d)) == determinant(a, b, c, d)
}

// No fifth point is ever on a lifted tetrahedron's hyperplane, and `encloses` tells its side.
pub proof fn encloses_means_below(a: Point, b: Point, c: Point, d: Point, point: Point) {
  require determinant(a, b, c, d) > 0, point != a, point != b, point != c, point != d

  spec below = drop(lift(a), lift(b), lift(c), lift(d), lift(point))

  claim below != 0, encloses([a, b, c, d], point) == (below > 0)

  weights = weights_at([a, b, c, d], point)
  prove are_distinct([a, b, c, d])
  weights_balance([a, b, c, d], point)
  drop_weighs_heights(a, b, c, d, point)
  heights_give_depth([a, b, c, d], weights, point)
  bulk_breaks_ties([a, b, c, d], weights, point)
  signs_scale(stretch(), depth([a, b, c, d], point))
}

spec fn is_weight(n: Int) -> Bool { -(1 << 96) < n < 1 << 96 }

spec fn weighted_heights(corners: [Point; 4], w: Weights, point: Point) -> Int {
  [a, b, c, d] = corners
  w.a * height(a) + w.b * height(b) + w.c * height(c) + w.d * height(d) - total(w) * height(point)
}

proof fn drop_weighs_heights(a: Point, b: Point, c: Point, d: Point, point: Point) {
  claim drop(lift(a), lift(b), lift(c), lift(d), lift(point))
    == weighted_heights([a, b, c, d], weights_at([a, b, c, d], point), point)

  volume_alternates(lift(a), lift(b), lift(c), lift(d), lift(point))
  lifting_keeps_volume(a, b, c, d)
  lifting_keeps_volume(point, b, c, d)
  lifting_keeps_volume(a, point, c, d)
  lifting_keeps_volume(a, b, point, d)
  lifting_keeps_volume(a, b, c, point)
}

// What the five points' bulks add to a drop.
spec fn tilt(corners: [Point; 4], w: Weights, point: Point) -> Int {
  [a, b, c, d] = corners
  pull(point, total(w)) - pull(a, w.a) - pull(b, w.b) - pull(c, w.c) - pull(d, w.d)
}

spec fn pull(point: Point, weight: Int) -> Int {
  opaque
  spec bulk = bulk_at(rank(point))
  claim if weight > 0 { result >= bulk } else if weight < 0 { result <= -bulk } else { result == 0 }
  claim if is_weight(weight) { -(1 << 96) * bulk <= result <= (1 << 96) * bulk }

  bulk_at(rank(point)) * weight
}

proof fn heights_give_depth(corners: [Point; 4], w: Weights, point: Point) {
  require balances(corners, w, point)

  claim weighted_heights(corners, w, point)
    == stretch() * weighted_squares(corners, w, point) + tilt(corners, w, point)

  unfold pull(corners[0], w.a)
  unfold pull(corners[1], w.b)
  unfold pull(corners[2], w.c)
  unfold pull(corners[3], w.d)
}

proof fn bulk_breaks_ties(corners: [Point; 4], w: Weights, point: Point) {
  require are_distinct(corners), not corners.has(point), total(w) > 0, is_weight(total(w))
  require is_weight(w.a), is_weight(w.b), is_weight(w.c), is_weight(w.d)

  spec tilted = tilt(corners, w, point)

  claim -stretch() < tilted < stretch()
  claim tilted != 0, (tilted > 0) == is_tie_inside(corners, w, point)
}

pub proof fn signs_scale(scale: Int, n: Int) {
  require scale > 0

  claim if n > 0 {
    scale * n >= scale
  } else if n < 0 {
    scale * n <= -scale
  } else {
    scale * n == 0
  }
}

// A tetrahedron's sphere encloses all of it but its corners.
pub proof fn encloses_contents(a: Point, b: Point, c: Point, d: Point, point: Point) {
  require determinant(a, b, c, d) > 0, point != a, point != b, point != c, point != d
  require determinant(point, b, c, d) >= 0, determinant(a, point, c, d) >= 0
  require determinant(a, b, point, d) >= 0, determinant(a, b, c, point) >= 0

  claim encloses([a, b, c, d], point)

  squares_are_positive([a, b, c, d], weights_at([a, b, c, d], point), point)
}

proof fn squares_are_positive(corners: [Point; 4], w: Weights, point: Point) {
  require not corners.has(point), w.a >= 0, w.b >= 0, w.c >= 0, w.d >= 0, total(w) > 0

  claim weighted_squares(corners, w, point) > 0

  prove square_distance(corners[0], point) > 0
  prove square_distance(corners[1], point) > 0
  prove square_distance(corners[2], point) > 0
  prove square_distance(corners[3], point) > 0
}
