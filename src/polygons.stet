// The flat sides of the region's part of one cell. Their corners are found by comparing numbers, so
// two cells always agree about the face between them.

import ./field { Field, Limit }
import ./geometry { Corner, Vertex }

// What a vertex of a surface is, by the indexes of points. Of a crossing's two, the first has a
// number below the limit, and the second has one above it.
pub type Source = measurement(Int) | crossing(Int, Int, Limit)

// The first `size` sources are the corners of a convex polygon, and no three are in line. With
// fewer than three it has no area.
pub type Polygon { pub readonly sources: [Source; 5], pub readonly size: Int } where 0 <= size <= 5

fn Polygon.new() -> Polygon { Polygon { sources: [:measurement(0); 5], size: 0 } }

fn Polygon.add(edit self, source: Source?) {
  corner = source else return
  @sources[@size] = corner
  @size += 1
}

// Returns a face's corners, counterclockwise as seen from outside the cell.
pub fn face_of(corners: [Vertex; 4], face: Corner) -> [Vertex; 3] {
  [a, b, c, d] = corners
  match face {
    0 => [b, c, d]
    1 => [a, d, c]
    2 => [a, b, d]
    3 => [a, c, b]
  }
}

// Returns the part of a face that's between the limits, running the same way as the face.
pub fn clip(field: Field, face: [Vertex; 3]) -> Polygon {
  [a, b, c] = face
  var polygon = Polygon()
  for (from, to) in [(a, b), (b, c), (c, a)] {
    if field.low <= field.numbers[from] <= field.high { polygon.add(:measurement(from)) }
    is_rising = field.numbers[from] < field.numbers[to]
    polygon.add(crossing(field, from, to, if is_rising { :low } else { :high }))
    polygon.add(crossing(field, from, to, if is_rising { :high } else { :low }))
  }

  polygon
}

// Returns where a limit cuts through a cell, counterclockwise as seen from outside the region.
pub fn cut(field: Field, corners: [Vertex; 4], limit: Limit) -> Polygon {
  var polygon = Polygon()
  (numbers, level) = (field.numbers_at(corners), field.limit(limit))
  if not numbers.any(number => number > level) { return polygon }
  bottom = numbers.find_where(number => number < level) else return polygon

  // Seen from a corner below the limit, the cut covers all of the opposite face that isn't below
  // it.
  [a, b, c] = face_of(corners, bottom)
  for (from, to) in if limit == :high {
    [(a, b), (b, c), (c, a)]
  } else {
    [(a, c), (c, b), (b, a)]
  } {
    if field.numbers[from] == level { polygon.add(:measurement(from)) }
    polygon.add(crossing(field, corners[bottom], from, limit))
    polygon.add(crossing(field, from, to, limit))
  }

  polygon
}

fn crossing(field: Field, one: Vertex, other: Vertex, limit: Limit) -> Source? {
  level = field.limit(limit)
  if field.numbers[one] < level < field.numbers[other] { return :crossing(one, other, limit) }
  if field.numbers[other] < level < field.numbers[one] { return :crossing(other, one, limit) }
  none
}
