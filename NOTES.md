# Notes

## Open questions about the spec
- **How large may a coordinate be?** The spec only says "bounded". It's a billion either way, about
  the most for which the area of a face fits in 64 bits.
- **Must a query be a whole point?** Then nothing could be read between the points of a unit grid.
  So a query may have a denominator, of up to a billion.
- **What does a second measurement at the same point mean?** Keeping either value would silently
  lose the other, so the second is refused. The user can change the stored value instead.
- **May a single insertion put off its work?** The spec has each one refill its cavity, so points
  that arrive one at a time along rows or lines can take minutes, where `insert_all` takes seconds.
  Saving them up until the next read would cure that, but reading would then change the mesh.
- **Should a mesh have a limit on its cells?** It has none, so two skew lines of 20,000 points each
  would take over 12 GB with no warning. A limit would refuse points that the spec allows.

## Rules that must always hold
1. No point lies strictly inside any cell's surrounding sphere.
2. No cell has zero volume.
3. The cells fill the hull with no gap or overlap, and every inner face belongs to exactly two.
4. The same points give the same cells in whatever order they arrive, even on a regular grid.
5. While all points are coplanar the package says so, and only then.
6. A query in the hull gets a cell that contains it, with exact weights. One outside the hull is
   never extrapolated.
7. No measurement is lost or overwritten by an insertion, and one that's refused changes nothing.

## Other rules
- Fewer than four points, or none, count as coplanar. Then `cells()` is empty, and every query fails
  with `:coplanar`, even one at an inserted point.
- The hull's surface counts as inside.
- A query where several cells meet gets any one of them. Corners that they don't all share weigh 0.
- Weights aren't reduced: their total is six times the cell's volume, times the query's denominator.
- `replace_value` panics for an index that no point has, and so does a location's blend if it's
  given too few values.
- A Fraction is in lowest terms, with a positive denominator.
- A floating-point blend stays within the range of the corners that have weight. A NaN or an
  infinity spreads to just the blends in which its corner has weight.
- A cell stays usable until an insertion removes that cell, and can be the key of a Map.
- A mesh has room for 2^32 - 1 tetrahedra, which would take over 128 GB. It panics beyond that.
