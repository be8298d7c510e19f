import random { Rng }
import ./geometry { volume }

fn scattered(edit rng: Rng) -> Point { Point(rng.below(1000), rng.below(1000), rng.below(1000)) }

test "a search finds a point that's as deep as any, or none if the ball is empty" (seed: u32) {
  var rng = random.new(seed)
  points = List.filled_by(each(1, 16, 17, 300), _ => scattered(edit rng))
  (a, b, c, d) =
    (scattered(edit rng), scattered(edit rng), scattered(edit rng), scattered(edit rng))
  if volume(a, b, c, d) == 0 { return }

  ball = Ball([a, b, c, d])
  found = Boxes(points).search(ball).deepest.map(index => ball.depth(points[index]))
  expect found == points.map(point => ball.depth(point)).filter(n => n > 0.0).max_by(n => n)
}

// Stretches of the curve overlap, so it's more than one box of each size.
test "a search opens few of the boxes" {
  var rng = random.new(1)
  boxes = Boxes(List.filled_by(20_000, _ => scattered(edit rng)))
  ball = Ball([Point(0, 0, 0), Point(700, 0, 0), Point(0, 700, 0), Point(0, 0, 700)])
  expect boxes.search(ball).boxes_opened < boxes.bounds.size / 20
}
