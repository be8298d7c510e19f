# tetrahedra
This Stet package reads between measurements that were taken throughout a volume, such as the grades
of ore along boreholes or the temperatures in a lake. You give it points with whole coordinates, and
a value at each. It then estimates the value at any place between them. It can also measure and
outline the region where that estimate is between two limits, such as all the ore above a cutoff.

It does that by connecting the points into a *mesh* of tetrahedra, called *cells*, which is known as
a Delaunay tetrahedralization. The cells fill the *hull*, which is the smallest convex shape around
the points. An estimate is a *blend* of the values at the four corners of one cell. Cells and
weights are found in exact integers, so regular grids need no jitter and there's no tolerance to
choose.

## Run an example
Start in an empty folder, and make a program that uses the package. The second command assumes that
this package is in a folder called tetrahedra, next to yours. If it isn't, give its path there.

```sh
stet new . tool empty
stet add ../tetrahedra geo/tetrahedra
```

Replace the text of src/main.stet with this program.

```stet
import geo/tetrahedra { Mesh, Point, Query }

fn main() {
  var mesh = Mesh<F64>.new()  // The values can be of any type, such as a record of yours.
  mesh.insert_all([(Point(0, 0, 0), 10.0), (Point(4, 0, 0), 14.0), (Point(0, 4, 0), 18.0)])
  Console.print("{mesh.is_coplanar()}")  // true

  _ = mesh.insert(Point(0, 0, 4), 30.0)
  location = mesh.locate(Query(1, 1, 0))
  Console.print("{location.cell.corners}")  // [0, 1, 2, 3]
  Console.print("{location.weights} of {location.total}")  // [32, 16, 16, 0] of 64

  // This query is at (0.5, 0.5, 0.5).
  Console.print("{mesh.blend(Query(1, 1, 1, denominator: 2), value => value)}")  // 14

  far = mesh.blend(Query(9, 9, 9), value => value).to_fixed(1) catch :outside_hull { "unknown" }
  Console.print(far)  // unknown

  // How much is at 20 or above, and what shape is it?
  rich = mesh.measure(20.0, F64.infinity(), value => value)
  Console.print("{rich.volume.to_fixed(2)}, {rich.total.to_fixed(2)}")  // 2.78, 62.50
  surface = mesh.outline(20.0, F64.infinity(), value => value)
  Console.print("{surface.triangles.map(one => one.beyond)}")  // [lower, outside, outside, outside]

  // A far point adds a cell that spans a gap, which a longest edge leaves out.
  _ = mesh.insert(Point(40, 40, 40), 30.0)
  near = mesh.measure(20.0, F64.infinity(), value => value, longest_edge: 6)
  Console.print("{near.volume.to_fixed(2)}, {near.unknown_volume.to_fixed(2)}")  // 2.78, 309.33
}
```

Then run it. It prints eight lines, which are shown in the comments above.

```sh
stet run
```

For a large survey, use `stet build && tmp/main`, since `stet run` doesn't optimize the program.

demo/main.stet is a longer program, which maps the water of a lake and reports how much of it is
short of oxygen. To run it, go to this package's folder and use
`stet build demo/main.stet -o tmp/demo && tmp/demo`.

## What you can rely on
Some things are *proved*, which means that the compiler has checked them for every possible survey:
- No measurement is lost or overwritten when you add others.
- The cells never overlap, and none is flat. The same points give the same cells in any order.
- Once the points aren't all in one plane, every place in the hull is found in a cell, with exact
  weights for its corners. A place outside the hull is refused, so nothing is extrapolated.
- A blend of whole numbers is exactly the weighted mean of the corners' values.
- A region's outline is closed, with no gaps between its triangles.

Others are *only tested*, on many examples and mostly against slow, exact calculations:
- Blends of floating-point numbers are right.
- A region's volume and total are right, and its outline is in the right place.
- Adding points always finishes, in reasonable time and memory. Some surveys do need a great deal of
  both, so read the warnings under [Speed](#speed) before you load a large one.

The [last section](#whats-proved-and-tested-in-full) gives the full lists, and says where the proofs
stop.

## Calls
| Call | What it does |
|-|-|
| `Point(x, y, z)` | A whole point. It fails with `OutOfRange` past a billion either way. |
| `Query(x, y, z, denominator: 1)` | Any three Ints, each over a denominator. It panics unless that's from 1 to a billion. |
| `mesh.insert(point, value)` | Adds a measurement and returns its index, or fails with `Duplicate`. |
| `mesh.insert_all(pairs)` | Adds many, or fails with `Duplicate` and adds none. |
| `mesh.points`, `mesh.values` | What was inserted, by index. |
| `mesh.find(point)`, `mesh.replace_value(index, value)` | Finds a point's index, and changes its value. |
| `mesh.is_coplanar()` | Whether the points are all in one plane, so that there are no cells yet. |
| `mesh.cells()` | Every cell. Its `corners` are four indexes, in an order of positive volume. |
| `mesh.neighbors(cell)` | The cell opposite each corner, or none at the hull. It fails with `StaleCell` if an insertion has removed the cell. |
| `mesh.locate(query)` | The containing `cell`, where corner i has exactly the share `weights[i] / total`. |
| `mesh.blend(query, number_of)` | Blends an F64 that `number_of` takes from each corner's value. |
| `mesh.blend_exact(query, number_of)` | Blends an Int into a `Fraction`, which has `numerator`, `denominator` and `rounded(:half_even)`. |

The last three fail with `:coplanar` or `:outside_hull` when no cell contains the query. To read
several numbers with one search, call `location.blend(mesh.values, number_of)` or `blend_exact`.

The same points give the same cells in whatever order they arrive. Each box of a regular grid is cut
into six, around the diagonal from its lowest corner to its highest.

## Regions
The region between two limits is the part of the hull where the unrounded blend is from `low` to
`high`, both included. Either may be infinite. A lone point, edge or face adds nothing, and a cell
whose four numbers all equal a limit counts whole. A cell with a NaN or an infinity at any corner is
*unknown*, and is in no region.

| Call | What it returns |
|-|-|
| `mesh.measure(low, high, number_of, longest_edge: none)` | `Figures`: the region's `volume`, its `total`, which is the blend's integral over it, and the `unknown_volume` of the whole mesh. |
| `mesh.outline(low, high, number_of, longest_edge: none)` | A closed `Surface`: its `vertices` and its `triangles`. |

Both fail with `:bad_limits` if a limit is NaN, `low` is above `high` or `longest_edge` is negative,
and otherwise with `:coplanar` if there are no cells. They read the values as they are at the time,
and change nothing.

- A volume is right to within a billionth of the volume of the cells that it draws on, and the total
  to within that times the largest magnitude among their numbers. The total is never NaN, and is
  infinite only if it's too large for a float.
- A vertex has `x`, `y` and `z`, to within 0.0001, and a `source`. That's `:measurement(index)`, or
  `:crossing(below, above, limit)` on the edge between two points whose numbers are below and above
  the `:low` or `:high` limit. Two vertices can round to one position, so tell them apart by index.
- A triangle has the indexes of three `vertices`, counterclockwise as seen from outside the region.
  `beyond` says what's on that side. The body really ends at `:lower` or `:higher` numbers, and only
  the survey ends at an `:unknown` cell or the `:outside` of the hull.
- **A triangle can have no area** at its rounded positions, and scaling its normal then gives NaN.
  That's common where a number is within rounding of a limit, as 0.1 + 0.2 is of 0.3, or readings
  stored as tenths times 0.1 often are. Keep such triangles, since they close the surface. If you
  need normals, test the cross product's length before you divide by it, and give a triangle no
  normal if it's 0. One with almost no area can point anywhere, so for a vertex's normal, add up its
  triangles' cross products unscaled, and test that sum in the same way.
- **A closed surface can have four triangles on one edge,** where two bodies touch, though many tools
  expect two. Check what yours accepts before you export a surface to it.
- The same measurements give the same triangles in whatever order they arrive, though they may be
  listed in another order.

### Gaps
Cells fill the whole hull, so they also bridge ground that nobody measured, such as the land between
the arms of a lake. To leave those out of one request, give it a `longest_edge`, which is any Int
from 0 up, in the units of the coordinates. A cell is *too wide* if any of its six edges is longer
than that. It's then in no region, and its volume is added to `unknown_volume`, whatever the limits.
A length that no edge exceeds gives the same answers as none.

Choose a length that's above the diagonals between neighboring measurements and below the narrowest
gap: about twice their widest spacing is a good start, such as 100 for casts that are 50 apart.

The surface is still closed. Every triangle that lies on a face of a cell that's too wide has
`:unknown` beyond it, whatever that cell's numbers are. The other triangles are the same as with
no longest edge.

## Speed
On one core, `insert_all` connects a million scattered or gridded points in about 10 seconds and
under 700 MB, and a blend then takes 2 to 30 microseconds. bench/main.stet measures the times.
Where one point is a corner of very many cells, as a sensor beside a borehole is, a blend's time
grows with the square root of the cells, to about a millisecond at a million points.

`measure` and `outline` take time in proportion to the cells. At a million points, each takes about
a second for a smooth field. In noise, where both limits cut most cells, `measure` takes 2 seconds,
and `outline` takes 7 to 9, and another 900 MB, for up to 17 million triangles.
A longest edge adds up to a few tenths of a second to `measure`, and about a second to `outline`.

### Boreholes that aren't parallel can fill the memory
Closely read boreholes that lean in different directions need a number of cells that grows with the
square of their readings, because each reading is joined to much of the next hole. So do survey
lines that cross at different heights with nothing between them. Those cells are the right ones, and
the package sets no limit on them.

These figures are for 30 holes that are 100,000 apart and lean by up to 24 degrees, each with 1,000
readings that are 10 apart in depth. The memory includes the list from `cells()`, which is half of it.

| Readings kept | Points | Cells | Time | Memory |
|-|-:|-:|-:|-:|
| All | 30,000 | 21 million | 4.5 s | 1.5 GB |
| Every third | 10,000 | 2.4 million | 0.5 s | 180 MB |
| Every tenth | 3,000 | 220,000 | 0.03 s | 20 MB |

- Thin the readings along each hole before you insert them, or average each run into one. Keep each
  hole's first and last, so that the hull reaches as far. You lose detail along the holes, but a
  tenth of the readings makes a hundredth of the cells.
- To foresee the cost, connect every tenth reading first, and allow for 100 times its `cells().size`,
  at about 75 bytes each.
- Smaller batches don't help, since they end with the same cells. Nor does a `longest_edge`, which
  only leaves cells out of an answer.

### What can cost more than its cells call for
Use `insert_all` for points that you already have, all in one call. It chooses an order that keeps
the mesh small along the way. No layout is known to defeat that, though it isn't proved. But each
call has to finish the cells of the points so far, so these histories can cost far more:

- **Single points or small batches, in order** along a grid's rows, a borehole or a survey line, can
  rebuild many cells at each step. A grid of a million points takes 3 minutes one at a time, and over
  one with a batch for each row. Single readings in order along a few boreholes take time that grows
  with the square of their count. Three upright holes of 10,000 readings each take 12 seconds that
  way, and a tenth of a second in one batch.
- **Crossing lines or slanted holes that arrive before the points between them** need all their cells
  until those come. Two lines of 3,000 readings make 9 million, and one sensor then leaves 12,000.
  That takes 5 seconds and 450 MB, against a hundredth of a second with the sensor first or in the
  same batch. The mesh keeps most of that memory for later cells. Later batches, and blends after
  them, take about as long either way.

## What's proved and tested, in full
### What's proved
These hold after any insertions, for every call that returns. The proofs use a few sample types of
value, such as Int and F64, and don't run again for your own type or `number_of`.

About cells:
- No point lies strictly inside any cell's sphere, and every cell has a positive volume.
- No two cells overlap. An inner face belongs to exactly two, and `neighbors` gives the other one.
  A face on the hull, which is one with no point beyond it, has one cell and no neighbor.
- The package says that the points are coplanar exactly when one plane passes through them all. Then
  there are no cells. Otherwise every point is a corner of a cell.
- The same points give the same cells, in whatever order they arrive.
- A cell's volume, a query's weights and the test of whether a point is in a sphere never round or
  overflow. Ties on a sphere are broken consistently between neighboring cells.
- `neighbors` refuses a cell exactly when `cells` doesn't list it.
- An insertion is refused exactly when it repeats a point, and then changes nothing. Otherwise it
  adds its points and values, and keeps all the others.
- `cells`, `neighbors` and `locate` never panic. Nor does the step of an insertion that replaces
  cells, unless the mesh has run out of room for tetrahedra.

About queries:
- `locate` always ends. It only fails with `:outside_hull` if a plane comes between the query and
  all the points. So once there are cells, every query in the hull gets one that `cells` lists.
- A location's weights are never negative, add up to its total, and give back exactly the query from
  the cell's corners. Neither blend answers without a location, so nothing is extrapolated.
- An exact blend is the weighted mean of the corners' values, and a fraction is rounded in the way
  that's asked for.

About regions:
- `measure` and `outline` fail with `:bad_limits` exactly when a limit is NaN, they're out of order
  or the longest edge is negative, and otherwise with `:coplanar` exactly when the points are.
- A cell counts as too wide exactly when two of its corners are further apart than the longest edge,
  with no rounding. No such cell is added to a region's volume or total.
- The unknown volume is that of the cells that are unknown or too wide, each counted once, whatever
  the limits. It's added up exactly, and only then rounded.
- A region's surface is closed, even where measurements equal a limit or a cell is too wide: between
  any two vertices, its triangles run as often in one direction as in the other.
- Each vertex of a surface is listed once, and is used by a triangle. Its `source` is a measurement
  between the limits, or a crossing whose two numbers are strictly on opposite sides of its limit.
  No vertex comes from a NaN or an infinity.

That a region's volume, total and surface are the right ones is only tested: zeros and an empty
surface would meet these rules. The two rules about cells that are too wide or unknown are proved
for the code that adds up the figures. That `mesh.measure` gives it your request and returns its
answer unchanged is only tested.

### What's checked at run time
Reducing a fraction checks that it leaves no remainder, and rounding one checks that it fits an Int.
A failed check would be a bug, and panics.

### What's only tested
No proof covers these:
- That an insertion ends, and that the rest of it doesn't panic: storing and ordering the points,
  making a first tetrahedron, and choosing the samples that searches start from.
- That a search starts near its target and is short, whichever points came first, and that a batch
  takes room in proportion to its cells. No answer depends on those.
- That a Cell stays usable until an insertion removes it, and that it never comes back.
- Which six cells a grid's box is cut into.
- Floating-point blends, and a fraction's lowest terms and text.
- A region's volume and total, and that its surface encloses just what they measure, with nothing
  outside the hull or in a cell that's unknown or too wide.
- That a longest edge that no edge exceeds changes no answer.
- That a crossing is on an edge, where each vertex is, which way each triangle faces and what's
  beyond it, and that before rounding none is flat or overlaps another.
- That the same measurements give the same triangles in any order, and that neither request panics.

The tests compare small meshes and regions with slow models in exact arithmetic, on grids, spheres,
lines, slivers and the ends of the range, and with numbers that are extreme or equal a limit. They
check meshes of 10,000 points face by face, and time surveys along lines. The times of `measure` and
`outline` are only measured, by the benchmark.

If you want to change the package, AGENTS.md has a map of its code, tests and proofs.
