# Reviews

## 2027-01-08, at b04cabf
One bug, of time and memory. I saw no wrong answer and no panic.

### Bug: one `insert_all` of 24,120 points takes 3 minutes and 5 GB, where half a second would do
**Input.** Two straight survey lines that cross at different heights, with a reading every 10 units.
Every hundredth reading of the lower line has a second one just above it. All go into a new mesh in
one `insert_all`, in this order, with any values:
- `(10 * i, 60_000, 0)` for i from 0 to 11,999
- `(60_000, 10 * i, 300_000)` for i from 0 to 11,999
- `(10 * i, 60_000, 1)` for i = 50, 150, and so on to 11,950

**Right answer.** 1,476,115 cells, in about half a second and under 300 MB. That's what the same
survey takes with 1 subtracted from every z: 0.43 s and 276 MB, for as many cells and the same
region volume. README.md tells users to insert all in one call, and says that a batch takes room in
proportion to its cells. Its warning about skew lines is for meshes that need a quadratic number of
cells, and this one has a hundredth of the 144 million that the bare lines would need.

**What it did.** It gave that many cells after 180 s, with a peak of 5.3 GB. The cost grows with the
square of the readings. With the upper line at z = 1,000,000, lines of 2,000, 4,000 and 8,000
readings, crossing at their middles, took 2.7, 11 and 51 s, and 0.17, 0.6 and 2.4 GB. The height
isn't a rare one: with lines of 2,000, adding 1 to 6 or 12,345 to every z took 3 to 4 s and 165 MB,
and adding 7 took 0.9 s and 28 MB.

### Known gaps, for the owner to decide
1. **Ordinary slanted boreholes need a quadratic number of cells.** README.md only names two skew
   lines. Take 30 holes, with reading i of hole h at
   `(h % 10 * 100_000 + i * (h % 3), h / 10 * 100_000 + i * (h % 5), 10 * i)`. With 3,333 readings
   each, they made 220 million cells in 88 s, and 15 GB once `cells()` had listed them. The spec
   needs those cells, but nothing warns the user or lets them stop it before memory runs out.
2. **Inserting along boreholes one reading at a time is quadratic.** Three upright holes, each read
   in order, took 34 s for 30,000 readings, and I stopped 100,000 after 2 minutes. One `insert_all`
   of those takes 0.5 s. README.md says "can take over one" minute.
3. **A cell that's too wide can still say that a body "really ends"** (open question 2 in NOTES.md).
   Give (0,0,0) the number 5, give (6,0,0), (0,6,0) and (0,0,6) the number 0, and (8,8,8) -5. From 0
   to infinity with a longest edge of 11, the triangle toward the gap says `:lower`, though the cell
   beyond it is counted in the unknown volume.

### What I tried
- A caller in another package, added as README.md says, with records as values and cells as keys.
- About 3,500 random meshes of up to 16 points, against my own model in exact fractions: grids,
  spheres, slivers, boreholes and the ends of the range. Numbers were full of ties, subnormal, near
  the largest float, NaN or infinite, and longest edges were just met or missed. I compared
  neighbors, weights, both blends, volumes, totals, vertices, what each surface encloses, what's on
  both sides of a sample of its triangles, and a second order of insertion in mixed calls. All agreed.
- Times for 15 layouts of 100,000 points, for batches added to a mesh in either order, and for the
  benchmark at a million. They're near README.md's. NOTES.md's rule that `outline` takes less than
  connecting has no margin for noise along one line of a million readings with three points around
  it: 1.85 to 1.98 s against 1.85 s. That's too close to count as a bug.

## 2027-01-08, second review, at 8ed4fcd
One more bug, of time. I saw no wrong answer and no panic. The code hasn't changed since the review
above, so its bug and its gaps are still open.

### Bug: a later `insert_all` takes 3.5 minutes, where 1.5 seconds would do
**Input.** A survey of two lines that arrives in stages. Reading i is the pair of points
`(10 * i, -5, 0)` and `(-5, 10 * i, 20_000_000)`, in that order, with any values. On a new mesh:
1. `insert_all` of readings 0 to 2,999
2. `insert` of one sensor between the lines, at `(0, 0, 10_000_000)`
3. `insert_all` of readings 3,000 to 49,999
4. `insert_all` of readings 50,000 to 249,999

**Right answer.** Step 4 should take about 1.5 s, which is what it takes if steps 1 and 2 are
swapped. Either way it adds the same 400,000 points to the same 100,001, which have the same cells,
and ends with 999,996 cells. README.md's warnings don't cover it: the step is one batch, and the
mesh has only two cells for each point before and after it. README.md also says that a search starts
near its target and is short.

**What it did.** Step 4 took 208 s, after steps 1 to 3 had taken 6 s in all. The count of cells and
a region's figures were the same in both orders. Reading stays slow too: a blend at one of the
readings took 590 microseconds, against 4. Ending step 4 at reading 149,999 took 74 s against 0.9 s,
and I stopped one to 499,999 after 7 minutes, against 2.9 s. The size of step 1 isn't a rare one:
of 39 sizes from 1,000 to 2,900 readings, with step 4 ending at 69,999, 34 left such blends at least
six times slower. Those that didn't were 1,300, 1,408, 1,500, 2,000 and 2,500. Unlike the bug above,
this one needs little memory: the whole run peaked at 485 MB.

### Known gaps, for the owner to decide
1. **Ordinary numbers can give triangles with no area.** README.md says that two vertices can round
   to one position, but not that a triangle then has no normal. Take the ticket's T, moved by 500,000
   along each axis, with the numbers `0.1 + 0.2`, 0, 0 and 1, from 0.3 to infinity. Three vertices
   are at the first point, and 4 of the 8 triangles are flat. A caller who scales normals gets NaN.
2. **A closed surface can have four triangles on one edge.** Give (0,0,-1) and (0,0,1) the number 1,
   (5,0,0) and (-5,0,0) the number 2, and (0,5,0) and (0,-5,0) the number 0. From 1 to infinity, two
   bodies share the edge between the first two points. Rule 8 in NOTES.md allows that, but many
   tools expect just two triangles on each edge, and README.md doesn't mention it.
3. **Small batches of a grid are nearly as slow as single points.** A 100 by 100 by 100 grid took
   5.7 s in one `insert_all`, 8.5 s with one for each layer, 72 s with one for each row, and 149 s
   with one for each point. README.md does say to use one call, but only warns of single points.

### What I tried
- 45 layouts of 100,000 points, such as terrain, tunnels, radar sweeps, room scans and globes, and
  800 random mixtures of lines, sheets, rings, grids and lone points, of up to 100,000. I timed the
  insertion and four kinds of query, checked that a linear field reads back, and checked that the
  volumes on the two sides of a limit add up to the hull's. All were right, and no insertion was
  slow for its count of cells.
- The same points in different histories of batches, which found the bug.
- `stet release` of two callers: README.md's example, and one whose values can't be copied, with
  `number_of` closures that change state or use a port. That one also mixed refused, empty and tiny
  batches with `replace_value`, and refined the mesh from a list of cells that was going stale.
- 60 meshes of 300 insertions full of ties, built natively, as JavaScript and as WebAssembly. Their
  weights, blends, figures and surfaces were identical, and each surface enclosed its volume.
- `outline` in noise, on a million readings in five layouts of boreholes. It took less than
  connecting them each time, as NOTES.md says.
