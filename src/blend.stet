// Weighted means of four numbers, in floating point or exactly.

import big { Integer, is_rounded_quotient }
import ./weights { are_shares, weighted_sum }

// Numbers of no weight are left out, so a NaN or an infinity among them does no harm.
pub fn mean(weights: [i128; 4], total: i128, numbers: [F64; 4]) -> F64 {
  proved require are_shares(weights, total)

  var sum = 0.0, unbounded = 0.0, lowest = F64.infinity(), highest = -F64.infinity()
  for corner in 0..4 {
    if weights[corner] == 0 { continue }
    number = numbers[corner]
    if not number.is_finite() { unbounded += number }
    sum += F64(weights[corner]) / F64(total) * number
    if number < lowest { lowest = number }
    if number > highest { highest = number }
  }

  // An infinity decides the mean, even if the rest of the sum overflowed the other way.
  if not unbounded.is_finite() { return unbounded }

  // The true mean is in this range, so only rounding can have taken the sum out of it.
  if sum < lowest { lowest } else if sum > highest { highest } else { sum }
}

pub fn exact_mean(weights: [i128; 4], total: i128, numbers: [Int; 4]) -> Fraction {
  proved require total > 0

  claim result.equals(weighted_sum(weights, numbers[0], numbers[1], numbers[2], numbers[3]), total)

  sum = product(weights[0], numbers[0])
    .add(product(weights[1], numbers[1]))
    .add(product(weights[2], numbers[2]))
    .add(product(weights[3], numbers[3]))
  lowest_terms(sum, Integer.from_i128(total))
}

fn product(weight: i128, number: Int) -> Integer { Integer.from_i128(weight).mul_int(number) }

// A mean of Ints, in lowest terms and with a positive denominator.
pub type Fraction { pub readonly numerator: Integer, pub readonly denominator: Integer }
  claim @denominator.value() > 0

pub Fraction is Equal

pub Fraction is Shown {
  fn text(self) -> Text {
    if @denominator.to_int() == 1 { "{@numerator}" } else { "{@numerator}/{@denominator}" }
  }
}

pub fn Fraction.rounded(self, rounding: Round) -> Int {
  claim is_rounded_quotient(result, @numerator.value(), @denominator.value(), rounding)

  @numerator.div_rounded(@denominator, rounding)?.to_int()
    else panic("a mean of Ints fits in an Int")
}

fn lowest_terms(numerator: Integer, denominator: Integer) -> Fraction {
  proved require denominator.value() > 0

  claim result.equals(numerator.value(), denominator.value())

  factor = numerator.magnitude.gcd(denominator.magnitude).to_integer()
  Fraction { numerator: divided(numerator, factor), denominator: divided(denominator, factor) }
}

fn divided(number: Integer, factor: Integer) -> Integer {
  claim result.value() * factor.value() == number.value()

  if number.div_rem_truncated(factor) is some(division) and division.remainder.is_zero() {
    return division.quotient
  }

  panic("a common factor divides both numbers")
}

pub spec fn Fraction.equals(self, numerator: Int, denominator: Int) -> Bool {
  @numerator.value() * denominator == numerator * @denominator.value()
}
