// Points, and exact volumes of the tetrahedra between them. Nothing here rounds.

must not panic

pub const max_coordinate = 1_000_000_000

pub type Coordinate = Int where -max_coordinate <= it <= max_coordinate

// Points are ordered by x, then y, then z.
pub data Point { x: Coordinate, y: Coordinate, z: Coordinate }

pub Point is Ordered

pub Point is Shown {
  fn text(self) -> Text { "({@x}, {@y}, {@z})" }
}

pub data OutOfRange { coordinate: Int }

pub OutOfRange is Shown {
  fn text(self) -> LogLine {
    "the coordinate {@coordinate} is further than {max_coordinate} from 0"
  }
}

pub fn Point.new(x: Int, y: Int, z: Int) -> Point fails OutOfRange {
  claim succeeds == [x, y, z].all(n => -1_000_000_000 <= n <= 1_000_000_000)
  claim if succeeds { result.x == x and result.y == y and result.z == z }

  Point { x: checked(x), y: checked(y), z: checked(z) }
}

fn checked(coordinate: Int) -> Coordinate {
  Coordinate.of(coordinate) else fail OutOfRange { coordinate }
}

// A position in the caller's list of points.
pub type Vertex = u32

// The one vertex that has no point.
pub const infinity: Vertex = 0xffff_ffff

const max_length = 2 * max_coordinate
const max_area = 2 * max_length * max_length

pub type Length = Int where -max_length <= it <= max_length
pub type Area = Int where -max_area <= it <= max_area

// The step from one point to another.
pub data Offset { x: Length, y: Length, z: Length }

// The cross product of two offsets.
pub data Normal { x: Area, y: Area, z: Area }

pub fn Offset.new(from: Point, to: Point) -> Offset {
  Offset { x: to.x - from.x, y: to.y - from.y, z: to.z - from.z }
}

pub fn Offset.square(self) -> u64 { u64(@x * @x) + u64(@y * @y) + u64(@z * @z) }

pub fn Offset.cross(self, other: Offset) -> Normal {
  Normal {
    x: @y * other.z - @z * other.y,
    y: @z * other.x - @x * other.z,
    z: @x * other.y - @y * other.x,
  }
}

pub fn Normal.dot(self, offset: Offset) -> i128 {
  i128(@x) * offset.x + i128(@y) * offset.y + i128(@z) * offset.z
}

// Returns a tetrahedron's signed volume, in sixths so that it's whole. It's positive if a, b and c
// run counterclockwise as seen from d, and zero if the four are coplanar.
pub fn volume(a: Point, b: Point, c: Point, d: Point) -> i128 {
  claim result == determinant(a, b, c, d)

  Offset(a, b).cross(Offset(a, c)).dot(Offset(a, d))
}

// Whether any of a tetrahedron's six edges is longer than a length.
pub fn has_edge_over(corners: [Point; 4], length: Int) -> Bool {
  claim result == any from in corners {
    any to in corners { square_distance(from, to) > length * length }
  }

  [a, b, c, d] = corners
  edges = [Offset(a, b), Offset(a, c), Offset(a, d), Offset(b, c), Offset(b, d), Offset(c, d)]
  edges.any(edge => i128(edge.square()) > i128(length) * length)
}

// One of a tetrahedron's corners, or the face that's opposite that corner.
pub type Corner = Int where 0 <= it < 4

// Returns the volume when `point` takes one corner's place. If the corners' own volume is positive,
// this is negative exactly when the point is beyond the opposite face.
pub fn volume_with(corners: [Point; 4], corner: Corner, point: Point) -> i128 {
  spec at = corners.with_item_at(corner, point)

  claim result == determinant(at[0], at[1], at[2], at[3])

  var moved = corners
  moved[corner] = point
  volume(moved[0], moved[1], moved[2], moved[3])
}

// Whether no point is beyond a face of a tetrahedron of positive volume.
pub spec fn is_on_hull(corners: [Point; 4], face: Corner, points: [Point]) -> Bool {
  every point in points { volume_with(corners, face, point) >= 0 }
}

pub spec fn square_distance(a: Point, b: Point) -> Int {
  (a.x - b.x) * (a.x - b.x) + (a.y - b.y) * (a.y - b.y) + (a.z - b.z) * (a.z - b.z)
}

// What claims mean by a volume: the determinant whose rows are (1, x, y, z) for each point.
pub spec fn determinant(a: Point, b: Point, c: Point, d: Point) -> Int {
  minor(b, c, d) - minor(a, c, d) + minor(a, b, d) - minor(a, b, c)
}

spec fn minor(a: Point, b: Point, c: Point) -> Int {
  a.x * (b.y * c.z - b.z * c.y) - a.y * (b.x * c.z - b.z * c.x) + a.z * (b.x * c.y - b.y * c.x)
}
