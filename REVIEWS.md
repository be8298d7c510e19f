# Reviews

## 2027-01-08, at b04cabf
One bug, of time and memory. I saw no wrong answer and no panic.

### Bug: one `insert_all` of 24,120 points takes 3 minutes and 5 GB, where half a second would do
**Input.** Two straight survey lines that cross at different heights, with a reading every 10 units.
Every hundredth reading of the lower line has a second one just above it. All go into a new mesh in
one `insert_all`, in this order, with any values:
- `(10 * i, 60_000, 0)` for i from 0 to 11,999
- `(60_000, 10 * i, 300_000)` for i from 0 to 11,999
- `(10 * i, 60_000, 1)` for i = 50, 150, and so on to 11,950

**Right answer.** 1,476,115 cells, in about half a second and under 300 MB. That's what the same
survey takes with 1 subtracted from every z: 0.43 s and 276 MB, for as many cells and the same
region volume. README.md tells users to insert all in one call, and says that a batch takes room in
proportion to its cells. Its warning about skew lines is for meshes that need a quadratic number of
cells, and this one has a hundredth of the 144 million that the bare lines would need.

**What it did.** It gave that many cells after 180 s, with a peak of 5.3 GB. The cost grows with the
square of the readings. With the upper line at z = 1,000,000, lines of 2,000, 4,000 and 8,000
readings, crossing at their middles, took 2.7, 11 and 51 s, and 0.17, 0.6 and 2.4 GB. The height
isn't a rare one: with lines of 2,000, adding 1 to 6 or 12,345 to every z took 3 to 4 s and 165 MB,
and adding 7 took 0.9 s and 28 MB.

### Known gaps, for the owner to decide
1. **Ordinary slanted boreholes need a quadratic number of cells.** README.md only names two skew
   lines. Take 30 holes, with reading i of hole h at
   `(h % 10 * 100_000 + i * (h % 3), h / 10 * 100_000 + i * (h % 5), 10 * i)`. With 3,333 readings
   each, they made 220 million cells in 88 s, and 15 GB once `cells()` had listed them. The spec
   needs those cells, but nothing warns the user or lets them stop it before memory runs out.
2. **Inserting along boreholes one reading at a time is quadratic.** Three upright holes, each read
   in order, took 34 s for 30,000 readings, and I stopped 100,000 after 2 minutes. One `insert_all`
   of those takes 0.5 s. README.md says "can take over one" minute.
3. **A cell that's too wide can still say that a body "really ends"** (open question 2 in NOTES.md).
   Give (0,0,0) the number 5, give (6,0,0), (0,6,0) and (0,0,6) the number 0, and (8,8,8) -5. From 0
   to infinity with a longest edge of 11, the triangle toward the gap says `:lower`, though the cell
   beyond it is counted in the unknown volume.

### What I tried
- A caller in another package, added as README.md says, with records as values and cells as keys.
- About 3,500 random meshes of up to 16 points, against my own model in exact fractions: grids,
  spheres, slivers, boreholes and the ends of the range. Numbers were full of ties, subnormal, near
  the largest float, NaN or infinite, and longest edges were just met or missed. I compared
  neighbors, weights, both blends, volumes, totals, vertices, what each surface encloses, what's on
  both sides of a sample of its triangles, and a second order of insertion in mixed calls. All agreed.
- Times for 15 layouts of 100,000 points, for batches added to a mesh in either order, and for the
  benchmark at a million. They're near README.md's. NOTES.md's rule that `outline` takes less than
  connecting has no margin for noise along one line of a million readings with three points around
  it: 1.85 to 1.98 s against 1.85 s. That's too close to count as a bug.
