// This file is only here for its proofs, and the package's users can't import it.

import ./src/weights { weighted_sum }
import ./tetrahedra { Fraction, Location }

// An exact blend gives each corner's value that corner's weight.
pub fn blend_numbers(location: Location, values: [Int]) -> Fraction {
  spec at = location.cell.corners

  claim result.equals(
    weighted_sum(location.weights, values[at[0]], values[at[1]], values[at[2]], values[at[3]]),
    location.total,
  )

  location.blend_exact(values, value => value)
}
