import tetrahedra { Mesh, Point, Query, max_coordinate, max_denominator }
import ./clouds { Cloud, Digit, Spot, grid }

// One cell, with its right angle at the origin.
fn wedge<Value: Owned + Copy>(side: Int, values: [Value; 4]) -> Mesh<Value> {
  var mesh = Mesh<Value>.new()
  for at, point in [Point(0, 0, 0), Point(0, side, 0), Point(side, 0, 0), Point(0, 0, side)] {
    _ = mesh.insert(point, values[at])
  }

  mesh
}

test "a blend is the corners' weighted mean" {
  mesh = wedge(8, [0, 10, 100, -1000])
  expect mesh.blend(Query(1, 2, 4), n => F64(n)) == -485.0
  expect "{mesh.blend_exact(Query(1, 2, 4), n => n)}" == "-485"

  exact = mesh.blend_exact(Query(1, 1, 1, denominator: 3), n => n)
  expect "{exact}" == "-445/12"
  expect exact.rounded(:half_even) == -37 and exact.rounded(:floor) == -38
}

test "nothing is blended without a cell" {
  mesh = wedge(8, [1, 2, 3, 4])
  expect mesh.blend(Query(3, 3, 3), n => F64(n)) fails :outside_hull
  expect mesh.blend_exact(Query(0, -1, 0), n => n) fails :outside_hull
  expect Mesh<F64>.new().blend(Query(0, 0, 0), n => n) fails :coplanar
  expect Mesh<Int>.new().blend_exact(Query(0, 0, 0), n => n) fails :coplanar
}

test "a linear field is read back exactly" (cloud: Cloud, spots: [Spot; 12], slope: [i16; 4]) {
  var mesh = Mesh<Int>.new()
  for p in cloud.points(spots) {
    _ = mesh.insert(p, 3 * (p.x * slope[0] + p.y * slope[1] + p.z * slope[2] + slope[3]))
  }

  if mesh.is_coplanar() { return }
  three = mesh.points[..3]
  query = Query(three.sum(p => p.x), three.sum(p => p.y), three.sum(p => p.z), denominator: 3)
  wanted = query.x * slope[0] + query.y * slope[1] + query.z * slope[2] + 3 * Int(slope[3])
  expect "{mesh.blend_exact(query, n => n)}" == "{wanted}"

  error = (mesh.blend(query, n => F64(n)) - F64(wanted)).abs()
  expect mesh.values.any(n => error <= 1e-15 * F64(n.abs()))
}

test "rounding never takes a blend out of its corners' range" (values: [F64; 4], at: [Digit; 3]) {
  mesh = wedge(9, values)
  location = mesh.locate(Query(at[0], at[1], at[2]))
  used =
    [0, 1, 2, 3].filter(i => location.weights[i] > 0).map(i => values[location.cell.corners[i]])
  blended = location.blend(mesh.values, n => n)
  if used.any(n => n.is_nan()) or (used.has(F64.infinity()) and used.has(-F64.infinity())) {
    expect blended.is_nan()
  } else {
    expect used.any(n => n <= blended) and used.any(n => n >= blended)
  }
}

test "a constant field is constant everywhere" {
  value = each(0.1, F64.max_value(), 5e-324)
  mesh = wedge(11, [value; 4])
  for p in grid(4) { expect mesh.blend(Query(p.x, p.y, p.z), n => n) == value }
}

test "a missing reading only spoils the blends that it has a share in" {
  mesh = wedge(4, [1.0, 2.0, 4.0, F64.nan()])
  expect mesh.blend(Query(1, 1, 0), n => n) == 2.0
  expect mesh.blend(Query(1, 1, 1), n => n).is_nan()
}

test "the largest values and the finest query don't overflow" {
  value = each(Int.min_value(), Int.max_value())
  query = Query(1, 1, 1, max_denominator)
  expect wedge(max_coordinate, [value; 4]).blend_exact(query, n => n).rounded(:up) == value

  // The other corners' shares come to 3 in 10^18, which is 27.67 of this value.
  almost = wedge(max_coordinate, [value, 0, 0, 0]).blend_exact(query, n => n)
  expect almost.rounded(:down) == value - 28 * value.sign()
}

test "the largest floats don't turn an infinity of the other sign into a NaN" {
  (huge, far) = (F64.max_value(), max_coordinate)
  var mesh = Mesh<F64>.new()
  mesh.insert_all([(Point(0, 0, 0), huge), (Point(far, 0, 0), huge), (Point(0, far, 0), huge)])
  _ = mesh.insert(Point(0, 0, far), -F64.infinity())
  query = Query(41_000_000 * max_denominator, 9_000_000 * max_denominator, 1, max_denominator)
  expect mesh.blend(query, n => n) == -F64.infinity()
}
