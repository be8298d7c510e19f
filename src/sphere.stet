// Decides exactly whether a point is inside the sphere through four others.

must not panic

part proofs/sphere, proofs/lifting

import ./geometry { Offset, Point, determinant, square_distance }
import ./proofs/vectors { Vector, drop, volume_alternates, volume_of }

// Whether the corners' sphere encloses a fifth point. Their volume must be positive.
//
// A point that's exactly on the sphere, as most are on a grid, is a tie. Ties are broken as if each
// point were a vanishingly small ball, and vastly larger than any that sorts after it. The answers
// then all describe one arrangement that has no ties, so they can't contradict each other or call
// for a flat cell, and they don't depend on the order of insertion.
pub fn encloses(corners: [Point; 4], point: Point) -> Bool {
  claim if depth(corners, point) != 0 { result == (depth(corners, point) > 0) }
  claim if depth(corners, point) == 0 and are_distinct(corners) {
    result == is_tie_inside(corners, weights_at(corners, point), point)
  }

  a = Offset(point, corners[0])
  b = Offset(point, corners[1])
  c = Offset(point, corners[2])
  d = Offset(point, corners[3])
  ab = a.cross(b)
  cd = c.cross(d)
  weights = [cd.dot(b), -cd.dot(a), ab.dot(d), -ab.dot(c)]
  prove weights[0] == determinant(point, corners[1], corners[2], corners[3])
  prove weights[1] == determinant(corners[0], point, corners[2], corners[3])
  prove weights[2] == determinant(corners[0], corners[1], point, corners[3])
  prove weights[3] == determinant(corners[0], corners[1], corners[2], point)

  squares = [a.square(), b.square(), c.square(), d.square()]
  prove squares[0] == square_distance(corners[0], point)
  prove squares[1] == square_distance(corners[1], point)
  prove squares[2] == square_distance(corners[2], point)
  prove squares[3] == square_distance(corners[3], point)

  sign = sign_of_sum(weights, squares)
  if sign == 0 { wins_tie(corners, weights, point) } else { sign > 0 }
}

// The first of the five points decides. A corner is passed over if the other four are coplanar,
// since it then has no effect on the depth.
fn wins_tie(corners: [Point; 4], weights: [i128; 4], point: Point) -> Bool {
  spec exact = Weights { a: weights[0], b: weights[1], c: weights[2], d: weights[3] }
  claim if are_distinct(corners) { result == is_tie_inside(corners, exact, point) }

  var first = point, is_inside = true
  for index in 0..4 {
    if weights[index] != 0 and corners[index] < first {
      first = corners[index]
      is_inside = weights[index] < 0
    }
  }

  is_inside
}

const low_bits = 48
const low_mask = (1 << low_bits) - 1

// Returns the sign of a sum of four products. They can take 160 bits, so each weight is cut in two.
inline fn sign_of_sum(weights: [i128; 4], squares: [u64; 4]) -> Int {
  proved require every weight in weights { -(1 << 96) < weight < 1 << 96 }
  spec sum = weights[0] * squares[0]
    + weights[1] * squares[1]
    + weights[2] * squares[2]
    + weights[3] * squares[3]
  claim (result > 0) == (sum > 0) and (result < 0) == (sum < 0)

  a = product(weights[0], squares[0])
  b = product(weights[1], squares[1])
  c = product(weights[2], squares[2])
  d = product(weights[3], squares[3])
  low = a.low + b.low + c.low + d.low
  high = a.high + b.high + c.high + d.high + (low >> low_bits)
  if high < 0 { -1 } else if high == 0 and (low & low_mask) == 0 { 0 } else { 1 }
}

type Product { high: i128, low: i128 }

fn product(weight: i128, factor: u64) -> Product {
  proved require -(1 << 96) < weight < 1 << 96
  claim result.high * (1 << low_bits) + result.low == weight * factor

  Product { high: i128(Int(weight >> low_bits)) * factor, low: (weight & low_mask) * factor }
}

// How far inside the corners' sphere a point is, as `depth_measures_the_sphere` shows.
pub spec fn depth(corners: [Point; 4], point: Point) -> Int {
  weighted_squares(corners, weights_at(corners, point), point)
}

// Whether a tetrahedron has a positive volume, and every other point is outside its sphere or loses
// the tie.
pub spec fn is_delaunay(corners: [Point; 4], points: [Point]) -> Bool {
  determinant(corners[0], corners[1], corners[2], corners[3]) > 0
    and every point in points { corners.has(point) or not encloses(corners, point) }
}

spec data Weights { a: Int, b: Int, c: Int, d: Int }

// Each corner's weight is the volume that's left when the point takes its place.
spec fn weights_at(corners: [Point; 4], point: Point) -> Weights {
  [a, b, c, d] = corners
  Weights {
    a: determinant(point, b, c, d),
    b: determinant(a, point, c, d),
    c: determinant(a, b, point, d),
    d: determinant(a, b, c, point),
  }
}

spec fn weighted_squares(corners: [Point; 4], weights: Weights, point: Point) -> Int {
  weights.a * square_distance(corners[0], point)
    + weights.b * square_distance(corners[1], point)
    + weights.c * square_distance(corners[2], point)
    + weights.d * square_distance(corners[3], point)
}

spec fn square_length(x: Int, y: Int, z: Int) -> Int { x * x + y * y + z * z }

// A tie counts as inside unless a corner of positive weight sorts before both the point and every
// corner of negative weight.
spec fn is_tie_inside(corners: [Point; 4], weights: Weights, point: Point) -> Bool {
  [a, b, c, d] = corners
  not (weights.a > 0 and leads(a, corners, weights, point))
    and not (weights.b > 0 and leads(b, corners, weights, point))
    and not (weights.c > 0 and leads(c, corners, weights, point))
    and not (weights.d > 0 and leads(d, corners, weights, point))
}

spec fn leads(corner: Point, corners: [Point; 4], weights: Weights, point: Point) -> Bool {
  corner < point
    and (weights.a >= 0 or corner < corners[0])
    and (weights.b >= 0 or corner < corners[1])
    and (weights.c >= 0 or corner < corners[2])
    and (weights.d >= 0 or corner < corners[3])
}

spec fn are_distinct(corners: [Point; 4]) -> Bool {
  [a, b, c, d] = corners
  a != b and a != c and a != d and b != c and b != d and c != d
}
