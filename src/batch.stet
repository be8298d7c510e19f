// Connects a batch of vertices, in an order that keeps the complex small along the way.
//
// Part of a batch can need far more cells than all of it, as two skew lines do until the points
// between them arrive, and no order that's fixed beforehand can tell which points those are. So
// while the complex is unusually large, each vertex is followed by a detour: the vertex that's
// deepest in one of its new cells is inserted out of turn. That tends to shrink the complex, unless
// the cells are really needed.

import ./ball { Ball }
import ./boxes { Boxes, Search }
import ./complex { Slot, has_no_repeats }
import ./geometry { Point, Vertex }
import ./hierarchy { Hierarchy, are_sites }
import ./z_order

pub fn insert_all(edit connected: Hierarchy, points: [Point], take vertices: List<Vertex>) {
  proved require connected.is_over(points), are_sites(points), has_no_repeats(vertices)
  proved require every vertex in vertices {
    vertex < points.size and not connected.full.connects(vertex)
  }

  claim connected.is_over(points)
  claim every vertex: Vertex {
    connected.full.connects(vertex)
      == ((old connected).full.connects(vertex) or (old vertices).has(vertex))
  }

  z_order.arrange(edit vertices, points)
  prove has_no_repeats(vertices)
    and every vertex: Vertex { vertices.has(vertex) == (old vertices).has(vertex) }
  var detours = Detours(connected.full.size(), vertices.size)
  for at, vertex in vertices {
    invariant every other: Vertex {
      if (old connected).full.connects(other) or vertices[..at].has(other) {
        connected.full.connects(other)
      }
    }

    invariant every other: Vertex {
      if connected.full.connects(other) {
        (old connected).full.connects(other) or vertices.has(other)
      }
    }

    // A detour may have inserted it already.
    if connected.full.has(vertex) { continue }
    cell = connected.insert(points, vertex) else continue
    if detours.is_due(connected.full.size(), turns: at + 1) {
      detours.make(edit connected, points, vertices, cell)
    }
  }
}

// What a batch's detours go by. Sizes and growth are counts of tetrahedra.
type Detours {
  base_size: Int,        // A complex of this size isn't unusual even when the batch begins.
  debt: Int = 0,         // The growth that has to pay for the detours so far.
  boxes: Boxes? = none,  // Most batches make no detour, so this waits for the first.
}

// Scattered points, grids and upright boreholes add fewer tetrahedra than this for each vertex.
const usual_growth = 8

// Vertices are slower to insert out of turn, so they may cause only one part in this many of a
// batch's growth.
const detour_share = 16

// Searches may open one box for this much of a batch's growth, so that they never take most of the
// time.
const growth_per_box = 1

fn Detours.new(complex_size: Int, batch_size: Size) -> Detours {
  Detours { base_size: complex_size + batch_size }
}

// A detour is due when the complex is larger than is usual after this many vertices have had their
// turn, and by more than it takes to pay for the earlier detours.
fn Detours.is_due(self, complex_size: Int, turns: Int) -> Bool {
  complex_size > @base_size + usual_growth * turns + @debt
}

// Inserts whichever of the batch's vertices is deepest in a cell's sphere, and charges for that.
fn Detours.make(
  edit self,
  edit connected: Hierarchy,
  points: [Point],
  vertices: [Vertex],
  cell: Slot,
) {
  proved require connected.is_over(points), are_sites(points), connected.full.holds_cell(cell)
  proved require every vertex in vertices { vertex < points.size }

  claim connected.is_over(points)
  claim every other: Vertex {
    if (old connected).full.connects(other) { connected.full.connects(other) }
  }

  claim every other: Vertex {
    if connected.full.connects(other) {
      (old connected).full.connects(other) or vertices.has(other)
    }
  }

  size = connected.full.size()
  search = @search(points, vertices, Ball(connected.full.slots[cell].positions(points)))
  if search.deepest is some(index) and not connected.full.has(vertices[index]) {
    _ = connected.insert(points, vertices[index])
  }

  growth = max(connected.full.size() - size, 0)
  @debt += growth_per_box * search.boxes_opened + detour_share * growth
}

fn Detours.search(edit self, points: [Point], vertices: [Vertex], ball: Ball) -> Search {
  if @boxes is none { @boxes = Boxes(vertices.map(vertex => points[vertex])) }
  (@boxes else never).search(ball)
}
