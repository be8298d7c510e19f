// Orders points along a Z-shaped curve, on which most neighbors are also close in space. This only
// makes insertion fast, and has no effect on which cells there are.

import random
import ./geometry { Coordinate, Point }

// The bits of three coordinates, interleaved.
type Code = (u64, u64)

fn code_of(point: Point) -> Code {
  (x, y, z) = (unsigned(point.x), unsigned(point.y), unsigned(point.z))
  high = interleave(u16(x >> 16), u16(y >> 16), u16(z >> 16))
  (high, interleave(u16.wrap(x), u16.wrap(y), u16.wrap(z)))
}

fn unsigned(coordinate: Coordinate) -> u32 { u32(coordinate + (1 << 30)) }

fn interleave(x: u16, y: u16, z: u16) -> u64 { (spread(x) << 2) | (spread(y) << 1) | spread(z) }

// Moves bit i to bit 3 * i.
fn spread(number: u16) -> u64 {
  var bits = u64(number)
  bits = (bits | (bits << 16)) & 0x0000_ff00_00ff
  bits = (bits | (bits << 8)) & 0x00f0_0f00_f00f
  bits = (bits | (bits << 4)) & 0x0c30_c30c_30c3
  (bits | (bits << 2)) & 0x2492_4924_9249
}

// Puts the numbers of some points in a good order to insert them: a few random samples, each much
// larger than the last and each along the curve. The sampling keeps cavities small, which they
// aren't when a grid arrives row by row, and the curve keeps each insertion's cells in the cache.
pub fn arrange(edit numbers: [u32], points: [Point]) {
  claim is_permutation(numbers, old numbers)

  var rng = random.new(points.size), end = numbers.size
  rng.shuffle(edit numbers)
  while end > 1 {
    start = end / 4
    numbers[start..end].sort_by(number => code_of(points[number]))
    end = start
  }
}
