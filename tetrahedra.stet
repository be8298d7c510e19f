// Connects points in space into a Delaunay tetrahedralization.

pub module

part src/proofs/cells, src/proofs/neighbors, src/proofs/unique

import ./src/batch
import ./src/blend { exact_mean, mean }
import ./src/complex {
  Complex, Side, Slot, face_has_two_owners, facet_is_present, has_no_repeats, has_volume,
  vertex_is_a_corner,
}
import ./src/figures
import ./src/geometry { Corner, Vertex, infinity, is_on_hull, volume_with }
import ./src/hierarchy { Hierarchy, are_sites }
import ./src/per_corner { map_corners }
import ./src/polygons
import ./src/proofs/facets { Corners, far_corner, is_same, overlap, surrounds, weight_in }
import ./src/proofs/vectors { Vector }
import ./src/requests { Request }
import ./src/span { Span, are_coplanar, span_decides_coplanarity }
import ./src/sphere { corner_has_no_depth, depth, encloses, is_delaunay, lift }
import ./src/surface
import ./src/weights {
  Probe, are_shares, beyond_hull_is_outside, far_query_is_outside, weights_of_probe,
}

// No coordinate of a point is further than this from 0.
pub const max_coordinate = geometry.max_coordinate

// Where a measurement was taken. `Point(x, y, z)` makes one, or fails with OutOfRange.
pub type Point = geometry.Point
pub type Coordinate = geometry.Coordinate
pub type OutOfRange = geometry.OutOfRange

// Where to read between the points. `Query(1, 1, 3, denominator: 2)` is at (0.5, 0.5, 1.5).
pub type Query = weights.Query
pub type Denominator = weights.Denominator
pub const max_denominator = weights.max_denominator

// An exact blend of whole numbers.
pub type Fraction = blend.Fraction

// The `volume` and `total` of a region, and the mesh's `unknown_volume`.
pub type Figures = figures.Figures

// The outline of a region: its `vertices`, and `triangles` that refer to them by index.
pub type Surface = surface.Surface
pub type SurfaceVertex = surface.SurfaceVertex
pub type Source = polygons.Source
pub type Limit = requests.Limit
pub type Triangle = surface.Triangle
pub type Beyond = requests.Beyond

// Points, a value for each, and the cells between them. A point's index counts the points that were
// inserted before it, and never changes.
pub type Mesh<Value: Owned> {
  pub readonly points: List<Point>,
  pub readonly values: List<Value>,
  vertices: Map<Point, Vertex>,
  span: Span,
  hierarchy: Hierarchy?,  // This is none for as long as the points are coplanar.
}
  claim @values.size == @points.size
  claim is_index_of(@vertices, @points)
  claim @span.is_of(@points)
  claim if @hierarchy is some(connected) { connects_all(connected, @points) }
  claim (@hierarchy is none) == (@span is not :space(_, _, _, _))

// A tetrahedron of one mesh. Its corners are indexes of points, and the first three run
// counterclockwise as seen from the last.
pub type Cell { pub readonly corners: [Int; 4], slot: Slot }

pub Cell is Equal

// Where a query is. Corner i of the cell has the share `weights[i] / total`.
pub type Location {
  pub readonly cell: Cell,
  pub readonly weights: [i128; 4],
  pub readonly total: i128,
}
  claim are_shares(@weights, @total)

// Why no cell contains a query.
pub type NoCell = coplanar | outside_hull

pub NoCell is Shown {
  fn text(self) -> LogLine {
    match self {
      :coplanar => "the points are all coplanar, so there are no cells yet"
      :outside_hull => "the query is outside the hull of the points"
    }
  }
}

// Why a region can't be measured or outlined.
pub type NoRegion = bad_limits | coplanar

pub NoRegion is Shown {
  fn text(self) -> LogLine {
    match self {
      :bad_limits =>
        "a limit is NaN, or the low one is above the high one, or the longest edge is negative"
      :coplanar => NoCell.coplanar.text()
    }
  }
}

// The mesh can hold only one value at a point.
pub data Duplicate { point: Point }

pub Duplicate is Shown {
  fn text(self) -> Text { "there is already a value at {@point}" }
}

// An insertion has removed the cell.
pub data StaleCell {}

pub StaleCell is Shown {
  fn text(self) -> LogLine { "the cell is no longer in the mesh" }
}

pub fn Mesh.new() -> Mesh<Value> {
  claim result.points.is_empty()

  Mesh { points: [], values: [], vertices: Map(), span: :empty, hierarchy: none }
}

// Adds a measurement, and returns its index.
pub fn Mesh.insert(edit self, point: Point, take value: Value) -> Int fails Duplicate {
  claim fails == (old @points).has(point)
  claim if fails { identical(self, old self) }
  claim if succeeds {
    result == old @points.size and @points == old @points + [point]
  }

  claim if succeeds { identical(@values, old @values + [old value]) }

  if @vertices.has(point) { fail Duplicate { point } }
  index = @points.size
  @add([(point, value)])
  index
}

// Adds measurements, which get the next indexes in order. The cells are the same as from inserting
// them one by one, but it's faster, and far faster for a grid. If it fails, it adds none of them.
pub fn Mesh.insert_all(edit self, take measurements: List<(Point, Value)>) fails Duplicate {
  spec added = (old measurements).map(measurement => measurement.0)

  claim succeeds == are_new(added, old @points)
  claim if fails { identical(self, old self) }
  claim if succeeds { @points == old @points + added }
  claim if succeeds {
    identical(@values, old @values + (old measurements).map(measurement => measurement.1))
  }

  @refuse_duplicates(measurements.map(measurement => measurement.0))
  @add(measurements)
}

fn Mesh.refuse_duplicates(self, points: [Point]) fails Duplicate {
  claim succeeds == are_new(points, @points)

  var seen = Set<Point>()
  for at, point in points {
    invariant every other: Point { seen.has(other) == points[..at].has(other) }

    if @vertices.has(point) or seen.has(point) { fail Duplicate { point } }
    seen.add(point)
  }
}

// Stores measurements and connects them. Coplanar points wait until there's a tetrahedron to join.
fn Mesh.add(edit self, take measurements: List<(Point, Value)>) {
  spec added = (old measurements).map(measurement => measurement.0)
  proved require are_new(added, @points)

  claim @points == old @points + added
  claim identical(@values, old @values + (old measurements).map(measurement => measurement.1))

  first = @points.size
  for at, (point, value) in take measurements {
    invariant @points == old @points + added[..at]
    invariant is_index_of(@vertices, @points) and @span.is_of(@points)
    invariant if old @span is :space(_, _, _, _) { @span == old @span }

    prove not @points.has(point)
    @vertices[point] = Vertex(@points.size)
    @points.push(point)
    @values.push(value)
    @span = @span.including(point)
  }

  if edit @hierarchy is some(connected) {
    batch.insert_all(edit connected, @points, vertices_between(first, @points.size))
  } else if @span is :space(a, b, c, d) {
    @hierarchy = connect(@points, [@vertices[a], @vertices[b], @vertices[c], @vertices[d]])
  }
}

// Connects all the points, starting from a tetrahedron of four of them.
fn connect(points: [Point], corners: [Vertex; 4]) -> Hierarchy {
  proved require are_sites(points), has_volume(points, corners)

  claim connects_all(result, points)

  var connected = Hierarchy(points, corners)
  others = vertices_between(0, points.size).filter(vertex => not corners.has(vertex))
  batch.insert_all(edit connected, points, others)
  connected
}

fn vertices_between(first: Size, end: Size) -> List<Vertex> {
  claim has_no_repeats(result)
  claim every vertex: Vertex { result.has(vertex) == (first <= vertex < end) }

  List.filled_by(end - first, i => Vertex(first + i))
}

// Returns the index of a point that has been inserted.
pub fn Mesh.find(self, point: Point) -> Int? {
  claim result == @points.find(point)

  Int(try @vertices.get(point))
}

// Changes the value at a point, and returns the old one. The cells stay as they are.
pub fn Mesh.replace_value(edit self, index: Int, take value: Value) -> Value {
  require 0 <= index < @values.size

  claim identical(result, old @values[index])
  claim identical(@values, (old @values).with_item_at(index, old value)) and @points == old @points

  replace(edit @values[index], value)
}

// Whether one plane passes through all the points. There are cells only when none does.
pub fn Mesh.is_coplanar(self) -> Bool {
  claim result == are_coplanar(@points) by { span_decides_coplanarity(@span, @points) }

  @span is not :space(_, _, _, _)
}

// Returns every cell, in no particular order.
pub fn Mesh.cells(self) -> List<Cell> {
  claim never panics
  claim every cell: Cell { result.has(cell) == @has_cell(cell) }
  claim result.is_empty() == @is_coplanar() by {
    if @hierarchy is not none { point_is_a_corner(self, 0) }
  }

  // No cell is flat, and no point is strictly inside any cell's sphere.
  claim every cell in result {
    is_delaunay(@positions(cell), @points)
      and every point in @points { depth(@positions(cell), point) <= 0 }
  } by {
    cell_is_delaunay(self, cell)
  }

  // No two cells overlap, so none is listed twice.
  claim every at, cell in result {
    every before in 0..at { not overlap(@positions(result[before]), @positions(cell)) }
  } by {
    cells_are_apart(self, result[before], cell)
  }

  // No point is left out.
  claim every index in 0..@points.size {
    if not @is_coplanar() {
      any cell in result { cell.corners.has(index) }
    }
  } by {
    point_is_a_corner(self, index)
  }

  connected = @hierarchy else return []
  var cells = List<Cell>()
  for slot in 0..connected.full.slots.size {
    invariant has_no_repeats(cells)
    invariant every cell: Cell { cells.has(cell) == (@has_cell(cell) and cell.slot < slot) }

    if cell_in(connected.full, Slot(slot)) is some(cell) { cells.push(cell) }
  }

  cells
}

// Returns the cell across the face that's opposite each corner, or none for a face of the hull.
pub fn Mesh.neighbors(self, cell: Cell) -> [Cell?; 4] fails StaleCell {
  claim never panics
  claim succeeds == @has_cell(cell)

  // Just one other cell has an inner face, and it's the neighbor. No other has a face of the hull.
  claim if succeeds {
    every face: Corner {
      (result[face] is none) == is_on_hull(@positions(cell), face, @points)
    }
  }

  claim if succeeds {
    every face: Corner {
      every other: Cell {
        (result[face] == other) == (@has_cell(other) and cell.adjoins(face, other))
      }
    }
  }

  connected = @hierarchy else fail StaleCell {}

  // A removed cell never comes back, so a slot that has been reused has other corners.
  if cell_in(connected.full, cell.slot) != cell { fail StaleCell {} }
  proof links_give_neighbors(self, cell)
  map_corners(connected.full.slots[cell.slot].neighbors, slot => cell_in(connected.full, slot))
}

fn cell_in(full: Complex, slot: Slot) -> Cell? {
  claim result == if full.holds_cell(slot) { cell_at(full, slot) } else { none }

  if not full.is_cell(slot) { return none }
  Cell { corners: map_corners(full.slots[slot].corners, vertex => Int(vertex)), slot }
}

// Finds the cell that contains a query. The hull's own surface counts as inside. Where several
// cells meet, it's any of them, and a corner that they don't all share has no weight.
pub fn Mesh.locate(self, query: Query) -> Location fails NoCell {
  claim never panics
  claim terminates
  claim (fails :coplanar) == @is_coplanar()
  claim if fails :outside_hull { query.is_outside(@points) }
  claim if succeeds {
    @has_cell(result.cell)
      and query.is_mean_of(@positions(result.cell), result.weights, result.total)
  }

  if @is_coplanar() { fail :coplanar }
  proof if query.is_far() { far_query_is_outside(query, @points) }
  probe = Probe.of(query) else fail :outside_hull
  connected = @hierarchy else panic("points are connected as soon as they aren't coplanar")
  proof weights_of_probe(probe)
  start = connected.vertex_near(@points, probe.nearby_point())
  slot = connected.full.walk(
    @points,
    start,
    proof_only(probe.vector()),
    (corners, face) => probe.weight(corners, face),
  )
  proof walk_out_is_outside(self, slot, probe)
  cell = cell_in(connected.full, slot) else fail :outside_hull

  proof cell_is_delaunay(self, cell)
  corners = connected.full.slots[slot].positions(@points)
  (shares, total) = probe.weigh(corners)
  if total <= 0 { panic("every cell has a positive volume") }
  Location { cell, weights: shares, total }
}

// Blends a number from each corner's value. The result is never outside the range of those numbers,
// and at an inserted point it's exactly that point's.
pub fn Mesh.blend(self, query: Query, number_of: fn(Value) -> F64) -> F64 fails NoCell {
  @locate(query).blend(@values, number_of)
}

// Blends a whole number from each corner's value, with no rounding.
pub fn Mesh.blend_exact(self, query: Query, number_of: fn(Value) -> Int) -> Fraction fails NoCell {
  @locate(query).blend_exact(@values, number_of)
}

// As Mesh.blend, for reading several numbers at one location. There must be a value for each point,
// as in `mesh.values`.
pub fn Location.blend<Value>(self, values: [Value], number_of: fn(Value) -> F64) -> F64 {
  mean(@weights, @total, @cell.numbers(values, number_of))
}

// As Mesh.blend_exact, with values as for Location.blend.
pub fn Location.blend_exact<Value>(self, values: [Value], number_of: fn(Value) -> Int) -> Fraction {
  exact_mean(@weights, @total, @cell.numbers(values, number_of))
}

fn Cell.numbers<Value, Number: Plain>(
  self,
  values: [Value],
  number_of: fn(Value) -> Number,
) -> [Number; 4] {
  [a, b, c, d] = @corners
  [number_of(values[a]), number_of(values[b]), number_of(values[c]), number_of(values[d])]
}

// Measures the region: the part of the hull where the unrounded blend is from `low` to `high`.
// Either may be infinite. A cell with a NaN or an infinity at a corner is unknown, and is left out.
// So is a cell with an edge that's longer than `longest_edge`. Both add to the unknown volume.
pub fn Mesh.measure(
  self,
  low: F64,
  high: F64,
  number_of: fn(Value) -> F64,
  longest_edge: Int? = none,
) -> Figures fails NoRegion {
  claim (fails :bad_limits) == are_bad_limits(low, high, longest_edge)
  claim (fails :coplanar) == (@is_coplanar() and not are_bad_limits(low, high, longest_edge))

  request = @request(low, high, number_of, longest_edge)
  connected = @hierarchy else fail :coplanar
  figures.measure(connected.full, request)
}

// Returns the closed surface of the region that `measure` measures. The same measurements give the
// same triangles in whatever order they arrived, though not always listed in the same order.
pub fn Mesh.outline(
  self,
  low: F64,
  high: F64,
  number_of: fn(Value) -> F64,
  longest_edge: Int? = none,
) -> Surface fails NoRegion {
  claim (fails :bad_limits) == are_bad_limits(low, high, longest_edge)
  claim (fails :coplanar) == (@is_coplanar() and not are_bad_limits(low, high, longest_edge))
  claim if succeeds { result.is_closed() and result.is_tidy() }
  claim if succeeds {
    surface.keeps_to(result, Request {
      points: @points,
      numbers: @values.map(number_of),
      low,
      high,
      longest_edge,
    })
  }

  request = @request(low, high, number_of, longest_edge)
  connected = @hierarchy else fail :coplanar
  surface.outline(connected.full, request)
}

fn Mesh.request(
  self,
  low: F64,
  high: F64,
  number_of: fn(Value) -> F64,
  longest_edge: Int?,
) -> Request fails NoRegion {
  claim if succeeds {
    result.longest_edge == longest_edge and result.points == @points
  }

  if not (low <= high) { fail :bad_limits }
  if longest_edge is some(length) and length < 0 { fail :bad_limits }
  Request { points: @points, numbers: @values.map(number_of), low, high, longest_edge }
}

spec fn are_bad_limits(low: F64, high: F64, longest_edge: Int?) -> Bool {
  low.is_nan() or high.is_nan() or low > high or (longest_edge is some(length) and length < 0)
}

// Whether `cells` lists a cell.
spec fn Mesh.has_cell(self, cell: Cell) -> Bool {
  opaque

  claim if result { @has_corners(cell) and @hierarchy is not none }

  @hierarchy is some(connected)
    and connected.full.holds_cell(cell.slot)
    and cell == cell_at(connected.full, cell.slot)
}

spec fn Mesh.has_corners(self, cell: Cell) -> Bool {
  [a, b, c, d] = cell.corners
  0 <= min(min(a, b), min(c, d)) and max(max(a, b), max(c, d)) < @points.size
}

spec fn Mesh.positions(self, cell: Cell) -> [Point; 4] {
  opaque
  if not @has_corners(cell) { return [Point { x: 0, y: 0, z: 0 }; 4] }
  [a, b, c, d] = cell.corners
  [@points[a], @points[b], @points[c], @points[d]]
}

// Whether a different cell has all three corners of one of this cell's faces.
spec fn Cell.adjoins(self, face: Corner, other: Cell) -> Bool {
  other != self and every corner in 0..4 { corner == face or other.corners.has(@corners[corner]) }
}

spec fn is_index_of(vertices: Map<Point, Vertex>, points: [Point]) -> Bool {
  vertices.size == points.size
    and (every index, point in points { vertices.get(point) is some(vertex) and vertex == index })
    and every point, vertex in vertices { vertex < points.size and points[vertex] == point }
}

spec fn connects_all(connected: Hierarchy, points: [Point]) -> Bool {
  connected.is_over(points)
    and every vertex: Vertex { connected.full.connects(vertex) == (vertex < points.size) }
}

// Whether no added point is already known, or is added twice.
spec fn are_new(added: [Point], known: [Point]) -> Bool {
  every at, point in added {
    not known.has(point) and every before in 0..at { added[before] != point }
  }
}
