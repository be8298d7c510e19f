// A tree of boxes around some points, for finding the one that's deepest in a ball.

import ./ball { Ball }
import ./geometry { Point }
import ./z_order

pub type Boxes {
  points: List<Point>,
  order: List<u32>,      // The points' indexes, along the Z curve.
  bounds: List<Bounds>,  // Each node's box, by the node's number.
}

data Bounds { low: Point, high: Point }

fn Bounds.new(point: Point) -> Bounds { Bounds { low: point, high: point } }

fn Bounds.including(self, other: Bounds) -> Bounds {
  Bounds { low, high } = other
  Bounds {
    low: Point { x: min(@low.x, low.x), y: min(@low.y, low.y), z: min(@low.z, low.z) },
    high: Point { x: max(@high.x, high.x), y: max(@high.y, high.y), z: max(@high.z, high.z) },
  }
}

// A stretch of the order.
data Node { number: Size, start: Size, end: Size }

const leaf_size = 16

fn Node.halves(self) -> (Node, Node)? {
  if @end - @start <= leaf_size { return none }
  middle = (@start + @end) / 2
  first = Node { number: 2 * @number, start: @start, end: middle }
  (first, Node { number: first.number + 1, start: middle, end: @end })
}

pub fn Boxes.new(take points: List<Point>) -> Boxes {
  require not points.is_empty()

  var order = List.filled_by(points.size, i => u32(i))
  z_order.sort(edit order, points)
  var boxes = Boxes { points, order, bounds: [] }
  _ = boxes.fit(boxes.root())
  boxes
}

fn Boxes.root(self) -> Node { Node { number: 1, start: 0, end: @order.size } }

// Stores the boxes of a node and all that's under it, and returns its own.
fn Boxes.fit(edit self, node: Node) -> Bounds {
  var bounds = Bounds(@points[@order[node.start]])
  if node.halves() is some((first, second)) {
    // allow(may-not-terminate): each call has half as many points.
    bounds = @fit(first).including(@fit(second))
  } else {
    for index in @order[node.start..node.end] { bounds = bounds.including(Bounds(@points[index])) }
  }

  @bounds.grow_to(node.number + 1, bounds)
  @bounds[node.number] = bounds
  bounds
}

// `deepest` is a point's index, or none if the ball is empty.
pub data Search { deepest: Int? = none, depth: F64 = 0.0, boxes_opened: Int = 0 }

pub fn Boxes.search(self, ball: Ball) -> Search {
  var search = Search {}
  @open(@root(), ball, edit search)
  search
}

fn Boxes.open(self, node: Node, ball: Ball, edit search: Search) {
  search.boxes_opened += 1
  if node.halves() is some((first, second)) {
    (a, b) = (@greatest_depth(first, ball), @greatest_depth(second, ball))
    deeper_first = if a >= b { [(first, a), (second, b)] } else { [(second, b), (first, a)] }
    for (half, depth) in deeper_first {
      // allow(may-not-terminate): each call has half as many points.
      if depth > search.depth { @open(half, ball, edit search) }
    }
  } else {
    for index in @order[node.start..node.end] {
      depth = ball.depth(@points[index])
      if depth > search.depth { (search.deepest, search.depth) = (Int(index), depth) }
    }
  }
}

fn Boxes.greatest_depth(self, node: Node, ball: Ball) -> F64 {
  Bounds { low, high } = @bounds[node.number]
  ball.greatest_depth(low, high)
}
