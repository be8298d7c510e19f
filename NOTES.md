# Notes

## Open questions about the spec
None.

## Rules that must always hold
1. No point lies strictly inside any cell's surrounding sphere.
2. No cell has zero volume.
3. The cells fill the hull with no gap or overlap, and every inner face belongs to exactly two.
4. The same points give the same cells in whatever order they arrive, even on a regular grid.
5. While all points are coplanar the package says so, and only then.
6. A query in the hull gets a cell that contains it, with exact weights. One outside the hull is
   never extrapolated.
7. No measurement is lost or overwritten by an insertion, and one that's refused changes nothing.
8. A region's surface is closed, even where measurements equal a limit: between any two vertices,
   its triangles run as often in one direction as in the other.
9. The surface encloses exactly the region that the figures measure, and nothing outside the hull or
   in an unknown cell is counted.
10. The same measurements give the same triangles, at the same positions, in whatever order they
    arrived. Only their listing may differ.
11. Nothing in a cell that's too wide is counted in a region's volume or total.
12. A longest edge that no edge exceeds gives the same answers as none.
13. The numbers of a cell that's too wide never decide what a triangle says is beyond it.

## Other rules
- A coordinate goes to a billion either way, and a query may have a denominator of up to a billion.
- A second measurement at the same point is refused. The user can change the stored value instead.
- An insertion does its work at once, and never saves it up for a later read.
- Fewer than four points, or none, count as coplanar. Then `cells()` is empty, and every query fails
  with `:coplanar`, even one at an inserted point.
- The hull's surface counts as inside.
- A query where several cells meet gets any one of them. Corners that they don't all share weigh 0.
- Weights aren't reduced: their total is six times the cell's volume, times the query's denominator.
- `replace_value` panics for an index that no point has, and so does a location's blend if it's
  given too few values.
- A Fraction is in lowest terms, with a positive denominator.
- A floating-point blend stays within the range of the corners that have weight. A NaN or an
  infinity spreads to just the blends in which its corner has weight.
- A cell stays usable until an insertion removes that cell, and can be the key of a Map.
- A mesh has room for 2^32 - 1 tetrahedra, which would take over 128 GB. It panics beyond that,
  and has no other limit on its cells.

### The region between two limits
- The region is the part of the hull where the unrounded blend is between the limits, both included.
  Either may be infinite. A lone point, edge or face adds nothing, and a cell whose four numbers all
  equal a limit counts whole.
- A cell with a NaN or an infinity at any corner is unknown, and in no region. The unknown volume is
  that of all the cells that are unknown or too wide, each counted once, whatever the limits.
- Either request may give a longest edge, which is any whole number from 0 up. The mesh doesn't keep
  it. A cell is too wide if any of its six edges is longer, by exact straight distance.
- A cell that's too wide is in no region, and gives no triangles. The other cells give the triangles
  that they would with no longest edge, and also close the surface where the region would have run
  on into it.
- A volume is never negative, and is right to within a billionth of the volume of the cells that it
  draws on. The total is right to within that times the largest magnitude among their numbers, or to
  the nearest float if it's too near 0 for that.
- The total is never NaN, and is infinite only if it's too large for a float. Where huge numbers
  cancel, so that rounding alone could have made it too large, it errs toward 0 and stays finite.
- A vertex is a measurement, or a crossing of a limit on an edge whose numbers are strictly on
  opposite sides of it. Its position is right to within 0.0001. Each is listed once, and is used.
- A triangle runs counterclockwise as seen from outside the region. Before positions are rounded,
  none has zero area, overlaps another or has the region on both sides.
- A triangle says what's just beyond it: lower numbers, higher ones, an unknown cell or the outside
  of the hull. On the hull that's the outside, even where the numbers equal a limit. On a face of
  a cell that's too wide, it's unknown.
- An empty region has volume 0, total 0 and an empty surface.
- Both requests fail as bad limits if one is NaN, low is above high or the longest edge is negative,
  and otherwise as coplanar if the points are. They read the values as they are now, and change
  nothing.
- Each takes time in proportion to the cells, and on a million points less than connecting them did.
