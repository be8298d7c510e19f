// What a caller asks of a region, and which cells count in it.

import ./complex { map_corners }
import ./geometry { Point, Vertex, has_edge_over, infinity, square_distance }

// All that `measure` or `outline` was given, with the mesh's points and the number at each.
pub data Request { points: [Point], numbers: List<F64>, low: F64, high: F64, longest_edge: Int? }
  where low <= high

pub type Limit = low | high

// Why a tetrahedron has no part in the region. A ghost is outside the hull.
pub type Beyond = lower | higher | unknown | outside

pub fn Request.limit(self, limit: Limit) -> F64 {
  match limit {
    :low => @low
    :high => @high
  }
}

pub fn Request.numbers_at(self, corners: [Vertex; 4]) -> [F64; 4] {
  map_corners(corners, vertex => @numbers[vertex])
}

// Returns none if some thickness of a tetrahedron is between the limits. This only compares
// numbers, so the figures and the surface agree exactly on which cells count.
pub fn Request.exclusion(self, corners: [Vertex; 4]) -> Beyond? {
  if corners.has(infinity) { return :outside }
  [a, b, c, d] = @numbers_at(corners)
  if not (a.is_finite() and b.is_finite() and c.is_finite() and d.is_finite()) { return :unknown }

  (least, most) = (min(min(a, b), min(c, d)), max(max(a, b), max(c, d)))
  if @low <= least and most <= @high { return none }
  if @low < @high and least < @high and @low < most { return none }
  if least < @low { :lower } else { :higher }
}

// Whether a cell spans a gap in the measurements, so that it's left out whatever its numbers are.
pub fn Request.is_too_wide(self, corners: [Vertex; 4]) -> Bool {
  claim result == @spans_gap(corners)

  longest = @longest_edge else return false
  has_edge_over(map_corners(corners, vertex => @points[vertex]), longest)
}

// Returns why the region stops at a tetrahedron, or none if it goes in. A cell that's too wide is
// unknown, whatever its numbers are.
pub fn Request.barrier(self, corners: [Vertex; 4]) -> Beyond? {
  if not corners.has(infinity) and @is_too_wide(corners) { return :unknown }
  @exclusion(corners)
}

// Whether a vertex has a finite number.
pub spec fn Request.knows(self, vertex: Int) -> Bool {
  0 <= vertex < @numbers.size and @numbers[vertex].is_finite()
}

// Whether two of a cell's corners are further apart than the longest edge, if there is one.
pub spec fn Request.spans_gap(self, corners: [Vertex; 4]) -> Bool {
  opaque
  longest = @longest_edge else return false
  any from in corners {
    any to in corners {
      from < @points.size
        and to < @points.size
        and square_distance(@points[from], @points[to]) > longest * longest
    }
  }
}
