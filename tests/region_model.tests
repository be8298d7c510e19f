// The rules for a region's figures, in slow, exact form. This cuts cells up, as the package
// doesn't.

import tetrahedra { Mesh }
import ./big_geometry { is_too_wide, sixths }
import ./ratio { Ratio, exactly }

data Amount { volume: Ratio = Ratio(0), total: Ratio = Ratio(0) }

fn Amount.add(self, other: Amount) -> Amount {
  Amount { volume: @volume.add(other.volume), total: @total.add(other.total) }
}

fn Amount.times(self, factor: Ratio) -> Amount {
  Amount { volume: @volume.mul(factor), total: @total.mul(factor) }
}

// What's between the limits in a tetrahedron of volume 1. Cutting an edge where it crosses a limit
// makes two tetrahedra, whose volumes are as the edge's two parts.
fn portion(numbers: [F64], low: F64, high: F64) -> Amount {
  if numbers.all(n => low <= n <= high) {
    var sum = Ratio(0)
    for number in numbers { sum = sum.add(exactly(number)) }
    return Amount { volume: Ratio(1), total: sum.div(Ratio(4)) }
  }

  if numbers.all(n => n <= low) or numbers.all(n => n >= high) { return Amount {} }
  limit = if numbers.any(n => n < low) { low } else { high }
  below = numbers.find_where(n => n < limit) else panic("an edge crosses the limit")
  above = numbers.find_where(n => n > limit) else panic("an edge crosses the limit")
  var near = copy numbers, far = copy numbers
  near[above] = limit
  far[below] = limit
  (start, cut, end) = (exactly(numbers[below]), exactly(limit), exactly(numbers[above]))
  portion(near, low, high)
    .times(cut.sub(start))
    .add(portion(far, low, high).times(end.sub(cut)))
    .times(Ratio(1).div(end.sub(start)))
}

// Checks the figures to the promised precision, and returns the region's exact volume.
pub fn expect_measured(mesh: Mesh<F64>, low: F64, high: F64, longest_edge: Int? = none) -> Ratio {
  var region = Amount {}, drawn_on = Ratio(0), unknown = Ratio(0), largest = 0.0
  for cell in mesh.cells() {
    corners = cell.corners.map(index => mesh.points[index])
    volume = Ratio(sixths(corners)).div(Ratio(6))
    numbers = cell.corners.map(index => mesh.values[index])
    if not numbers.all(n => n.is_finite()) or is_too_wide(corners, longest_edge) {
      unknown = unknown.add(volume)
      continue
    }

    amount = portion(numbers, low, high)
    if amount.volume.sign() == 0 { continue }
    region = region.add(amount.times(volume))
    drawn_on = drawn_on.add(volume)
    for number in numbers { largest = max(largest, number.abs()) }
  }

  figures = mesh.measure(low, high, n => n, longest_edge)
  billion = Ratio(1_000_000_000)
  expect figures.volume >= 0.0 and region.volume.is_near(figures.volume, drawn_on.div(billion))
  expect unknown.is_near(figures.unknown_volume, unknown.div(billion))
  if figures.total.is_finite() {
    // No float is nearer than half the smallest one to some totals.
    floor = exactly(5e-324).div(Ratio(2))
    expect region.total.is_near(
      figures.total,
      drawn_on.div(billion).mul(exactly(largest)).add(floor),
    )
  } else {
    expect figures.total == F64(region.total.sign()) * F64.infinity()
    expect region.total.abs().compare(exactly(F64.max_value())) > 0
  }

  region.volume
}
