// Ranks points by how deep they are in a cell's sphere. Any point in the sphere would remove the
// cell, but the deepest is one that no other hides from the center. So where a few points keep two
// crowds apart, they're the deepest in the cells that join those crowds directly.
//
// This only chooses what to insert next, so its rounding has no effect on which cells there are.

import ./geometry { Offset, Point }

// The center is given from one corner, so that it rounds alike wherever the cell lies.
pub type Ball { corner: Point, x: F64, y: F64, z: F64 }

// The corners must have a volume.
pub fn Ball.new(corners: [Point; 4]) -> Ball {
  [corner, b, c, d] = corners
  (u, v, w) = (Offset(corner, b), Offset(corner, c), Offset(corner, d))

  // A sliver's terms nearly cancel, so they're added exactly. None is over 4.8e37, so three fit.
  var x: i128 = 0, y: i128 = 0, z: i128 = 0
  for (edge, normal) in [(u, v.cross(w)), (v, w.cross(u)), (w, u.cross(v))] {
    x += i128(edge.square()) * normal.x
    y += i128(edge.square()) * normal.y
    z += i128(edge.square()) * normal.z
  }

  scale = 2.0 * F64(u.cross(v).dot(w))
  Ball { corner, x: F64(x) / scale, y: F64(y) / scale, z: F64(z) / scale }
}

// Returns the square of the radius, less that of a point's distance from the center.
pub fn Ball.depth(self, point: Point) -> F64 { @greatest_depth(point, point) }

// Returns the greatest depth in the box between two opposite corners.
pub fn Ball.greatest_depth(self, low: Point, high: Point) -> F64 {
  (from, to) = (Offset(@corner, low), Offset(@corner, high))
  depth_along(@x, from.x, to.x) + depth_along(@y, from.y, to.y) + depth_along(@z, from.z, to.z)
}

fn depth_along(center: F64, from: Int, to: Int) -> F64 {
  nearest = center.clamp(F64(from), F64(to))
  nearest * (2.0 * center - nearest)
}
