// Orders points along a Z-shaped curve, on which most neighbors are also close in space. This only
// makes insertion fast, and has no effect on which cells there are.

import random
import ./geometry { Coordinate, Point }

// The bits of three coordinates, interleaved.
type Code = (u64, u64)

fn code_of(point: Point) -> Code {
  (x, y, z) = (unsigned(point.x), unsigned(point.y), unsigned(point.z))
  high = interleave(u16(x >> 16), u16(y >> 16), u16(z >> 16))
  (high, interleave(u16.wrap(x), u16.wrap(y), u16.wrap(z)))
}

fn unsigned(coordinate: Coordinate) -> u32 { u32(coordinate + (1 << 30)) }

fn interleave(x: u16, y: u16, z: u16) -> u64 { (spread(x) << 2) | (spread(y) << 1) | spread(z) }

// Moves bit i to bit 3 * i.
fn spread(number: u16) -> u64 {
  var bits = u64(number)
  bits = (bits | (bits << 16)) & 0x0000_ff00_00ff
  bits = (bits | (bits << 8)) & 0x00f0_0f00_f00f
  bits = (bits | (bits << 4)) & 0x0c30_c30c_30c3
  (bits | (bits << 2)) & 0x2492_4924_9249
}

// Puts the numbers of some points in their order along the curve.
pub fn sort(edit numbers: [u32], points: [Point]) {
  claim is_permutation(numbers, old numbers)

  numbers.sort_by(number => code_of(points[number]))
}

// The curve fills one cube after another, for each side of 1, 8, 64 and so on. Returns the power of
// 8 of the largest cube that it leaves on the way from one place to another.
fn scale_of_step(from: Code, to: Code) -> Int {
  (high, low) = (from.0 ^ to.0, from.1 ^ to.1)
  top_bit = if high != 0 { 48 + 63 - high.leading_zeros() } else { 63 - low.leading_zeros() }
  top_bit / 9
}

// This is in no point's cube, at any scale.
const nowhere: Code = (1 << 63, 0)

// Puts the numbers of some points in a good order to insert them.
// - Coarse comes before fine: a point in every cube, and then in every cube of the next size. So a
//   lone point is there before the crowds around it, which could need far more cells without it.
// - Each scale comes in a few random rounds, each much larger than the last. That keeps cavities
//   small, which they aren't when a grid arrives row by row.
// - Each round is along the curve, which keeps each insertion's cells in the cache.
pub fn arrange(edit numbers: [u32], points: [Point]) {
  claim is_permutation(numbers, old numbers)

  sort(edit numbers, points)

  // The sort is stable, and makes these keys once each, in order.
  var rng = random.new(points.size), previous = nowhere
  numbers.sort_by(number => {
    code = code_of(points[number])
    scale = scale_of_step(previous, code)
    previous = code
    var round = 0
    while rng.below(4) == 0 { round -= 1 }
    (-scale, round)
  })
}
