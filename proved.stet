// This file is only here for its proofs, and the package's users can't import it.

import ./src/weights { weighted_sum }
import ./tetrahedra { Fraction, Location, Mesh, Query, Surface }

// Whether a fraction gives each corner's value that corner's weight.
spec fn is_blend(fraction: Fraction, location: Location, values: [Int]) -> Bool {
  [a, b, c, d] = location.cell.corners
  0 <= min(min(a, b), min(c, d))
    and max(max(a, b), max(c, d)) < values.size
    and fraction.equals(
      weighted_sum(location.weights, values[a], values[b], values[c], values[d]),
      location.total,
    )
}

pub fn blend_numbers(location: Location, values: [Int]) -> Fraction {
  claim is_blend(result, location, values)

  location.blend_exact(values, value => value)
}

// Neither blend extrapolates: each has an answer exactly when a cell was found for the query.
pub fn blend_floats(mesh: Mesh<F64>, query: Query) -> F64 {
  claim succeeds == (mesh.locate(query) returns _)

  mesh.blend(query, value => value)
}

pub fn blend_ints(mesh: Mesh<Int>, query: Query) -> Fraction {
  claim succeeds == (mesh.locate(query) returns _)
  claim if succeeds and mesh.locate(query) returns location {
    is_blend(result, location, mesh.values)
  }

  mesh.blend_exact(query, value => value)
}

// A survey of floats has a closed surface for any limits in order, and for no others.
pub fn outline_floats(mesh: Mesh<F64>, low: F64, high: F64) -> Surface {
  claim succeeds == (low <= high and not mesh.is_coplanar())
  claim if succeeds { result.is_closed() }

  mesh.outline(low, high, value => value)
}
