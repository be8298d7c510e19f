// Maps and searches arrays that have an item for each of a tetrahedron's corners or faces.

import ./geometry { Corner }

// The prover follows this far more easily than `arrays.map`.
pub fn map_corners<T, R: Plain>(items: [T; 4], convert: fn(T) -> R) -> [R; 4] {
  [convert(items[0]), convert(items[1]), convert(items[2]), convert(items[3])]
}

pub fn position(links: [u32; 4], wanted: u32) -> Corner {
  proved require links.has(wanted)

  claim never panics
  claim links[result] == wanted

  first_face(face => links[face] == wanted) else panic("neighbors share a face and link both ways")
}

pub fn first_face(matches: fn(Corner) -> Bool) -> Corner? {
  for face in 0..4 {
    if matches(face) { return face }
  }

  none
}
