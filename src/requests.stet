// What a caller asks of a region, and which cells count in it.

import ./geometry { Point, Vertex, has_edge_over, infinity, square_distance }
import ./per_corner { map_corners }

// All that `measure` or `outline` was given, with the mesh's points and the number at each.
pub data Request { points: [Point], numbers: List<F64>, low: F64, high: F64, longest_edge: Int? }
  where low <= high

pub type Limit = low | high

// Why a tetrahedron has no part in the region. A ghost is outside the hull.
pub type Beyond = lower | higher | unknown | outside

pub fn Request.limit(self, limit: Limit) -> F64 {
  match limit {
    :low => @low
    :high => @high
  }
}

pub fn Request.numbers_at(self, corners: [Vertex; 4]) -> [F64; 4] {
  map_corners(corners, vertex => @numbers[vertex])
}

// Returns why a tetrahedron is left out of the region, or none if it counts. The figures and the
// surface both go by this, and nothing in it rounds, so they agree exactly on which cells count.
pub fn Request.exclusion(self, corners: [Vertex; 4]) -> Beyond? {
  claim (result is none) == has_part(self, corners)

  if corners.has(infinity) { return :outside }
  if @is_too_wide(corners) { :unknown } else { @exclusion_by_numbers(corners) }
}

// Whether a tetrahedron counts. This is quicker than asking why not, because the numbers rule out
// most cells, and cost less to test than the width.
pub fn Request.includes(self, corners: [Vertex; 4]) -> Bool {
  claim result == has_part(self, corners)

  not corners.has(infinity) and @exclusion_by_numbers(corners) is none and not @is_too_wide(corners)
}

// Returns none if some thickness of a cell is between the limits.
fn Request.exclusion_by_numbers(self, corners: [Vertex; 4]) -> Beyond? {
  [a, b, c, d] = @numbers_at(corners)
  if not (a.is_finite() and b.is_finite() and c.is_finite() and d.is_finite()) { return :unknown }

  (least, most) = (min(min(a, b), min(c, d)), max(max(a, b), max(c, d)))
  if @low <= least and most <= @high { return none }
  if @low < @high and least < @high and @low < most { return none }
  if least < @low { :lower } else { :higher }
}

// Whether a cell spans a gap in the measurements, so that it's unknown whatever its numbers are.
fn Request.is_too_wide(self, corners: [Vertex; 4]) -> Bool {
  claim result == @spans_gap(corners)

  longest = @longest_edge else return false
  has_edge_over(map_corners(corners, vertex => @points[vertex]), longest)
}

// Whether a vertex has a finite number.
pub spec fn Request.knows(self, vertex: Int) -> Bool {
  0 <= vertex < @numbers.size and @numbers[vertex].is_finite()
}

// Whether two of a cell's corners are further apart than the longest edge, if there is one.
pub spec fn Request.spans_gap(self, corners: [Vertex; 4]) -> Bool {
  opaque
  longest = @longest_edge else return false
  any from in corners {
    any to in corners {
      from < @points.size
        and to < @points.size
        and square_distance(@points[from], @points[to]) > longest * longest
    }
  }
}

// Whether some of the region is in a cell.
pub spec fn has_part(request: Request, corners: [Vertex; 4]) -> Bool {
  is_thick(request, corners) and not request.spans_gap(corners)
}

// Whether the region has some thickness in a cell.
pub spec fn is_thick(request: Request, corners: [Vertex; 4]) -> Bool {
  [a, b, c, d] = corners
  (p, q, r, s) = (number(request, a), number(request, b), number(request, c), number(request, d))
  (low, high) = (request.low, request.high)
  request.knows(a)
    and request.knows(b)
    and request.knows(c)
    and request.knows(d)
    and a != infinity
    and b != infinity
    and c != infinity
    and d != infinity
    and ((low <= p <= high and low <= q <= high and low <= r <= high and low <= s <= high)
      or (low < high
        and (p > low or q > low or r > low or s > low)
        and (p < high or q < high or r < high or s < high)))
}

pub spec fn number(request: Request, vertex: Vertex) -> F64 { request.numbers.get(vertex) else 0.0 }
