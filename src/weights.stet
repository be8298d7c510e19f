// Queries, and their exact weights for the corners of a tetrahedron.

must not panic

part proofs/outside

import ./geometry {
  Coordinate, Corner, Normal, Offset, Point, determinant, is_on_hull, max_coordinate, volume,
  volume_with,
}
import ./proofs/facets { weight_in }
import ./proofs/vectors { Vector }

// With much more than this, a weight wouldn't fit in 128 bits.
pub const max_denominator = 1_000_000_000

pub type Denominator = Int where 1 <= it <= max_denominator

// The position (x / denominator, y / denominator, z / denominator).
pub data Query { x: Int, y: Int, z: Int, denominator: Denominator = 1 }

pub fn Query.new(x: Int, y: Int, z: Int, denominator: Denominator = 1) -> Query {
  Query { x, y, z, denominator }
}

const max_numerator = max_coordinate * max_denominator

pub type Numerator = Int where -max_numerator <= it <= max_numerator

// A query that's near enough to be weighed.
pub data Probe { x: Numerator, y: Numerator, z: Numerator, denominator: Denominator }

// Returns none only for a query that's further out than any point can be.
pub fn Probe.of(query: Query) -> Probe? {
  claim if result is some(probe) { probe.query() == query } else { query.is_far() }

  Probe {
    x: try Numerator.of(query.x),
    y: try Numerator.of(query.y),
    z: try Numerator.of(query.z),
    denominator: query.denominator,
  }
}

// Returns a point to start a search from: the probe, rounded and brought into range.
pub fn Probe.nearby_point(self) -> Point {
  Point { x: @nearby_coordinate(@x), y: @nearby_coordinate(@y), z: @nearby_coordinate(@z) }
}

fn Probe.nearby_coordinate(self, numerator: Numerator) -> Coordinate {
  (numerator / @denominator).clamp(-max_coordinate, max_coordinate)
}

// Returns one corner's weight. If the corners' volume is positive, that's negative exactly when the
// probe is beyond the opposite face.
pub fn Probe.weight(self, corners: [Point; 4], corner: Corner) -> i128 {
  [a, b, c, d] = corners
  match corner {
    0 => @volume_over(c, b, d)
    1 => @volume_over(a, c, d)
    2 => @volume_over(b, a, d)
    3 => @volume_over(a, b, c)
  }
}

// Returns all four weights, and their total.
pub fn Probe.weigh(self, corners: [Point; 4]) -> ([i128; 4], i128) {
  claim every corner in 0..4 { result.0[corner] == @weight(corners, corner) }
  claim result.1 == determinant(corners[0], corners[1], corners[2], corners[3]) * @denominator
  claim result.1 == weighted_sum(result.0, 1, 1, 1, 1)
  claim @query().is_mean_of(corners, result.0, result.1)

  [a, b, c, d] = corners
  weights = [@weight(corners, 0), @weight(corners, 1), @weight(corners, 2), @weight(corners, 3)]
  (weights, volume(a, b, c, d) * @denominator)
}

// Returns the volume of a, b, c and the probe, times the denominator.
fn Probe.volume_over(self, a: Point, b: Point, c: Point) -> i128 {
  normal = Offset(a, b).cross(Offset(a, c))
  x = @x - a.x * @denominator
  y = @y - a.y * @denominator
  z = @z - a.z * @denominator
  i128(normal.x) * x + i128(normal.y) * y + i128(normal.z) * z
}

pub spec fn weighted_sum(weights: [i128; 4], a: Int, b: Int, c: Int, d: Int) -> Int {
  weights[0] * a + weights[1] * b + weights[2] * c + weights[3] * d
}

// Whether the weights are shares of the total.
pub spec fn are_shares(weights: [i128; 4], total: i128) -> Bool {
  total > 0
    and weighted_sum(weights, 1, 1, 1, 1) == total
    and every weight in weights { weight >= 0 }
}

// Whether the corners' weighted mean is exactly the query.
pub spec fn Query.is_mean_of(self, corners: [Point; 4], weights: [i128; 4], total: i128) -> Bool {
  [a, b, c, d] = corners
  weighted_sum(weights, a.x, b.x, c.x, d.x) * @denominator == @x * total
    and weighted_sum(weights, a.y, b.y, c.y, d.y) * @denominator == @y * total
    and weighted_sum(weights, a.z, b.z, c.z, d.z) * @denominator == @z * total
}

// Whether a query is outside the hull of some points, because a plane comes between them.
pub spec fn Query.is_outside(self, points: [Point]) -> Bool {
  any barrier: Barrier { barrier.separates(points, self) }
}

// A plane, and the side of it where x * p.x + y * p.y + z * p.z is more than `level`.
spec data Barrier { x: Int = 0, y: Int = 0, z: Int = 0, level: Int }

spec fn Barrier.excess(self, p: Query) -> Int {
  @x * p.x + @y * p.y + @z * p.z - @level * p.denominator
}

spec fn Barrier.separates(self, points: [Point], query: Query) -> Bool {
  @excess(query) > 0 and every point in points { @excess(Query(point.x, point.y, point.z)) <= 0 }
}

pub spec fn Query.is_far(self) -> Bool {
  reach = max_coordinate * @denominator
  not (-reach <= @x <= reach and -reach <= @y <= reach and -reach <= @z <= reach)
}

pub spec fn Probe.query(self) -> Query { Query(@x, @y, @z, @denominator) }

pub spec fn Probe.vector(self) -> Vector { Vector { mass: @denominator, x: @x, y: @y, z: @z } }

pub proof fn weights_of_probe(probe: Probe) {
  claim every corners: [Point; 4] {
    every face: Corner {
      probe.weight(corners, face) == weight_in(corners, face, probe.vector())
    }
  }
}
