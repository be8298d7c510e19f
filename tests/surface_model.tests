// The rules for a region's surface, in slow, exact form.

import tetrahedra { Beyond, Cell, Mesh, Point, Source, Surface }
import ./big_geometry { is_too_wide }
import ./edges { is_closed }
import ./ratio { Ratio, exactly }
import ./region_model { expect_measured }

type Vector { x: Ratio, y: Ratio, z: Ratio }

fn Vector.new(point: Point) -> Vector {
  Vector { x: Ratio(point.x), y: Ratio(point.y), z: Ratio(point.z) }
}

fn Vector.add(self, other: Vector) -> Vector {
  Vector { x: @x.add(other.x), y: @y.add(other.y), z: @z.add(other.z) }
}

fn Vector.times(self, factor: Ratio) -> Vector {
  Vector { x: @x.mul(factor), y: @y.mul(factor), z: @z.mul(factor) }
}

fn Vector.sub(self, other: Vector) -> Vector { @add(other.times(Ratio(-1))) }

fn Vector.dot(self, other: Vector) -> Ratio {
  @x.mul(other.x).add(@y.mul(other.y)).add(@z.mul(other.z))
}

// Points to the side from which a, b and c run counterclockwise.
fn normal(a: Vector, b: Vector, c: Vector) -> Vector {
  (u, v) = (b.sub(a), c.sub(a))
  Vector {
    x: u.y.mul(v.z).sub(u.z.mul(v.y)),
    y: u.z.mul(v.x).sub(u.x.mul(v.z)),
    z: u.x.mul(v.y).sub(u.y.mul(v.x)),
  }
}

// Checks that a source is what it says, and returns where it is.
fn expect_source(mesh: Mesh<F64>, source: Source, low: F64, high: F64) -> Vector {
  match source {
    :measurement(index) => Vector(mesh.points[index])
    :crossing(below, above, limit) => {
      (start, end) = (mesh.values[below], mesh.values[above])
      level = if limit == :low { low } else { high }
      expect start < level < end
      expect mesh.cells().any(cell => cell.corners.has(below) and cell.corners.has(above))
      share = exactly(level).sub(exactly(start)).div(exactly(end).sub(exactly(start)))
      from = Vector(mesh.points[below])
      from.add(Vector(mesh.points[above]).sub(from).times(share))
    }
  }
}

// A quantity a vanishingly short way from a place: its value there, and how fast it then grows.
type Nudged { value: Ratio, slope: Ratio }

fn Nudged.sign(self) -> Int {
  if @value.sign() == 0 { @slope.sign() } else { @value.sign() }
}

// Returns the corners' weights just past a place, if that's in the cell.
fn weights_past(mesh: Mesh<F64>, cell: Cell, place: Vector, way: Vector) -> List<Nudged>? {
  corners = cell.corners.map(index => Vector(mesh.points[index]))
  var weights = List<Nudged>()
  for [a, b, c] in [[2, 1, 3], [0, 2, 3], [1, 0, 3], [0, 1, 2]] {
    inward = normal(corners[a], corners[b], corners[c])
    weight = Nudged { value: inward.dot(place.sub(corners[a])), slope: inward.dot(way) }
    if weight.sign() < 0 { return none }
    weights.push(weight)
  }

  weights
}

// Returns the sign of a blend less a limit.
fn compare_blend(weights: [Nudged], numbers: [F64], limit: F64) -> Int {
  if not limit.is_finite() {
    return if limit < 0.0 { 1 } else { -1 }
  }

  var value = Ratio(0), slope = Ratio(0)
  for at, weight in weights {
    excess = exactly(numbers[at]).sub(exactly(limit))
    value = value.add(weight.value.mul(excess))
    slope = slope.add(weight.slope.mul(excess))
  }

  Nudged { value, slope }.sign()
}

// Returns what's just past a place, or none for the region.
fn just_past(
  mesh: Mesh<F64>,
  place: Vector,
  way: Vector,
  low: F64,
  high: F64,
  longest_edge: Int?,
) -> Beyond? {
  for cell in mesh.cells() {
    weights = weights_past(mesh, cell, place, way) else continue
    if is_too_wide(cell.corners.map(index => mesh.points[index]), longest_edge) { return :unknown }
    numbers = cell.corners.map(index => mesh.values[index])
    if not numbers.all(n => n.is_finite()) { return :unknown }
    if compare_blend(weights, numbers, low) < 0 { return :lower }
    if compare_blend(weights, numbers, high) > 0 { return :higher }
    return none
  }

  :outside
}

// Checks every rule about a surface but the one about order. A closed surface that lies on the
// region's boundary, and faces out, wraps each part of it a whole number of times. So if it
// encloses just the region's volume, and repeats no triangle, it has no overlap or gap.
pub fn expect_outlined(mesh: Mesh<F64>, low: F64, high: F64, longest_edge: Int? = none) {
  surface = mesh.outline(low, high, n => n, longest_edge)
  expect_closed(surface)

  places = surface.vertices.map(vertex => expect_source(mesh, vertex.source, low, high))
  tolerance = Ratio(1).div(Ratio(100_000))
  for at, vertex in surface.vertices {
    Vector { x, y, z } = places[at]
    expect x.is_near(vertex.x, tolerance) and y.is_near(vertex.y, tolerance)
    expect z.is_near(vertex.z, tolerance)
  }

  var sixths = Ratio(0)
  for triangle in surface.triangles {
    [a, b, c] = triangle.vertices.map(at => places[at]) else panic("a triangle has three vertices")
    (center, outward) = (a.add(b).add(c).times(Ratio(1).div(Ratio(3))), normal(a, b, c))
    expect outward.dot(outward).sign() > 0
    expect just_past(mesh, center, outward, low, high, longest_edge) == triangle.beyond
    expect just_past(mesh, center, outward.times(Ratio(-1)), low, high, longest_edge) is none
    sixths = sixths.add(outward.dot(a))
  }

  expect sixths.compare(expect_measured(mesh, low, high, longest_edge).mul(Ratio(6))) == 0
}

// Checks too that nothing is listed twice, and that every vertex is used.
fn expect_closed(surface: Surface) {
  expect is_closed(surface)
  expect Set.of(surface.triangles.flat_map(one => one.vertices)).size == surface.vertices.size
  expect Set.of(surface.vertices.map(vertex => vertex.source)).size == surface.vertices.size
  expect Set.of(surface.triangles.map(one => one.vertices.sorted())).size == surface.triangles.size
}
