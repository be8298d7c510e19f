// Adds up volumes, and each one's product with a number, for any count of them and any finite
// numbers. Nothing overflows or underflows on the way to a total that a float can hold.

// A sum whose error doesn't grow with the count of its terms, by Kahan's method.
type Sum { value: F64 = 0.0, excess: F64 = 0.0 }

fn Sum.add(edit self, term: F64) {
  adjusted = term - @excess
  next = @value + adjusted
  @excess = (next - @value) - adjusted
  @value = next
}

fn Sum.scaled(self, exponent: Int) -> Sum {
  Sum { value: @value.ldexp(exponent), excess: @excess.ldexp(exponent) }
}

// The smallest positive float is 2 to this power.
const least_exponent = -1074

// The terms of a total and their sum are rounded by far less than this share of their magnitudes.
const rounding_bound = 1e-13

// Volumes are in sixths, so that whole cells add up exactly.
pub type Tally {
  sixths: Sum,
  products: Sum,
  magnitudes: F64,  // The sum of the products without their signs.
  exponent: Int,    // Products are in units of 2 to this power, which is more than any number.
}

pub fn Tally.new() -> Tally {
  Tally { sixths: Sum {}, products: Sum {}, magnitudes: 0.0, exponent: least_exponent }
}

pub fn Tally.add(edit self, sixths: F64, number: F64) {
  var scaled = number.ldexp(-@exponent)
  if scaled.abs() >= 1.0 {
    (fraction, exponent) = number.frexp()
    @products = @products.scaled(@exponent - exponent)
    @magnitudes = @magnitudes.ldexp(@exponent - exponent)
    (scaled, @exponent) = (fraction, exponent)
  }

  @sixths.add(sixths)
  @products.add(sixths * scaled)
  @magnitudes += sixths * scaled.abs()
}

pub fn Tally.volume(self) -> F64 { @sixths.value / 6.0 }

pub fn Tally.total(self) -> F64 {
  total = (@products.value / 6.0).ldexp(@exponent)
  if total.is_finite() { return total }

  // Where huge products cancel, their rounding alone can be too large for a float. So the total is
  // only infinite if the least that it could be is.
  least = max(@products.value.abs() - rounding_bound * @magnitudes, 0.0)
  (least / 6.0).ldexp(@exponent).copysign(total)
}
