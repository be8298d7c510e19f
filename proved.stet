// This file is only here for its proofs, and the package's users can't import it.

import ./src/weights { weighted_sum }
import ./tetrahedra { Fraction, Location, Mesh, Query }

// An exact blend gives each corner's value that corner's weight.
pub fn blend_numbers(location: Location, values: [Int]) -> Fraction {
  spec at = location.cell.corners

  claim result.equals(
    weighted_sum(location.weights, values[at[0]], values[at[1]], values[at[2]], values[at[3]]),
    location.total,
  )

  location.blend_exact(values, value => value)
}

// Neither blend extrapolates: each has an answer exactly when a cell was found for the query.
pub fn blend_floats(mesh: Mesh<F64>, query: Query) -> F64 {
  claim succeeds == (mesh.locate(query) returns _)

  mesh.blend(query, value => value)
}

pub fn blend_ints(mesh: Mesh<Int>, query: Query) -> Fraction {
  claim succeeds == (mesh.locate(query) returns _)

  mesh.blend_exact(query, value => value)
}
