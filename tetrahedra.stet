// Connects points in space into a Delaunay tetrahedralization.

pub module

import ./src/geometry

// No coordinate of a point is further than this from 0.
pub const max_coordinate = geometry.max_coordinate

// Where a measurement was taken. `Point(x, y, z)` makes one, or fails with OutOfRange.
pub type Point = geometry.Point
pub type Coordinate = geometry.Coordinate
pub type OutOfRange = geometry.OutOfRange
