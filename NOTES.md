# Notes

## Rules that must always hold
1. No point lies strictly inside any cell's surrounding sphere.
2. The cells fill the hull with no gap or overlap, and none has zero volume. Every inner face
   belongs to exactly two.
3. The same measurements give the same cells in whatever order they arrive, even on a regular grid,
   and the same triangles at the same positions. Only their listing may differ.
4. While all points are coplanar the package says so, and only then.
5. A query in the hull gets a cell that contains it, with exact weights. One outside the hull is
   never extrapolated.
6. No measurement is lost or overwritten by an insertion, and one that's refused changes nothing.
7. A region's surface is closed, even where measurements equal a limit: between any two vertices,
   its triangles run as often in one direction as in the other.
8. The surface encloses exactly the region that the figures measure. Neither counts anything outside
   the hull, or in a cell that's unknown or too wide.
9. The numbers of a cell that's too wide never decide what a triangle says is beyond it.

## Other rules
- An insertion does its work at once, and never saves it up for a later read.
- Fewer than four points, or none, count as coplanar. While the points are coplanar, even a query at
  one of them fails.
- The hull's surface counts as inside.
- A query where several cells meet gets any one of them. Corners that they don't all share weigh 0.
- Weights aren't reduced: their total is six times the cell's volume, times the query's denominator.
- `replace_value` panics for an index that no point has, and so does a location's blend if it's
  given too few values.
- A Fraction is in lowest terms, with a positive denominator.
- A floating-point blend stays within the range of the corners that have weight. A NaN or an
  infinity spreads to just the blends in which its corner has weight.
- A Cell can be the key of a Map.
- A mesh has room for 2^32 - 1 tetrahedra, which would take over 128 GB. It panics beyond that.
- A region's volume is never negative. An empty region has volume 0, total 0 and an empty surface.
- A total that's too near 0 for the promised precision is right to the nearest float. Where huge
  numbers cancel, so that rounding alone could have made it too large, it errs toward 0.
- No triangle has the region on both sides. One on the hull says `:outside`, even where the numbers
  equal a limit.
- On a million points, `measure` and `outline` each take less time than connecting the points did.
