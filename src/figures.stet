// Measures the region between two limits, a cell at a time.

import ./complex { Complex, Tetrahedron }
import ./geometry { Point, Vertex, determinant, infinity, volume }
import ./ramp { Ramp }
import ./requests { Request }
import ./tally { Tally }

pub data Figures {
  volume: F64,
  total: F64,           // The blend's integral over the region.
  unknown_volume: F64,  // That of all the cells that are unknown or too wide, whatever the limits.
}

pub fn measure(complex: Complex, request: Request) -> Figures {
  proved require complex.is_sound(), complex.is_over(request.points), complex.connects(0)

  spec unknown = complex.live_slots(0).sum(slot => unknown_part(request, complex.corners(slot)))

  claim identical(result.unknown_volume, F64(unknown) / 6.0)

  var region = Tally(), unknown_sixths: i128 = 0
  slots = complex.live_slots(0)
  for at, slot in slots {
    invariant unknown_sixths
      == slots[..at].sum(done => unknown_part(request, complex.corners(done)))

    cell = complex.slots[slot]
    match request.exclusion(cell.corners) {
      none => add_cell(edit region, F64(sixths_of(cell, request.points)), cell.corners, request)
      some(:unknown) => unknown_sixths += sixths_of(cell, request.points)
      some(:lower | :higher | :outside) => {}
    }
  }

  Figures {
    volume: region.volume(),
    total: region.total(),
    unknown_volume: F64(unknown_sixths) / 6.0,
  }
}

fn sixths_of(cell: Tetrahedron, points: [Point]) -> i128 {
  proved require every corner in cell.corners { corner < points.size }

  [a, b, c, d] = cell.positions(points)
  volume(a, b, c, d)
}

// What a tetrahedron adds to the unknown volume, in sixths. The limits have no say in it.
spec fn unknown_part(request: Request, corners: [Vertex; 4]) -> Int {
  [a, b, c, d] = corners
  if corners.has(infinity) or max(max(a, b), max(c, d)) >= request.points.size { return 0 }
  is_known = request.knows(a) and request.knows(b) and request.knows(c) and request.knows(d)
  if is_known and not request.spans_gap(corners) { return 0 }
  determinant(request.points[a], request.points[b], request.points[c], request.points[d])
}

// How a cell's volume is spread over the blend's values depends only on its four numbers. It's the
// quadratic B-spline that has them as knots, which is a sum of four products of ramps. No term is
// negative, so a thin seam is measured as precisely as a whole cell.
fn add_cell(edit region: Tally, sixths: F64, corners: [Vertex; 4], request: Request) {
  // This is the only way into a region's volume and total.
  proved require not request.spans_gap(corners)

  var sorted = request.numbers_at(corners)
  sorted.sort_with((one, other) => one < other)
  [a, b, c, d] = sorted
  if request.low <= a and d <= request.high {
    for number in sorted { region.add(sixths / 4.0, number) }
    return
  }

  (rising, falling) = (Ramp { from: a, to: c }, Ramp { from: d, to: b })
  for (ramp, other) in [
    (Ramp { from: a, to: b }, rising),
    (Ramp { from: c, to: b }, rising),
    (Ramp { from: b, to: c }, falling),
    (Ramp { from: d, to: c }, falling),
  ] {
    // A product only counts between the ends of its first ramp.
    start = max(min(ramp.from, ramp.to), request.low)
    end = min(max(ramp.from, ramp.to), request.high)
    if start >= end { continue }

    // Simpson's rule is exact here, and the term at its middle is shared between the two ends.
    (p, q) = (ramp.at(start), other.at(start))
    (r, s) = (ramp.at(end), other.at(end))
    middle = (p + r) * (q + s)
    scale = sixths * Ramp { from: a, to: d }.rise(start, end) / 4.0
    region.add(scale * (middle + 2.0 * p * q), start)
    region.add(scale * (middle + 2.0 * r * s), end)
  }
}
