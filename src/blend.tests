import ./per_corner { map_corners }

// Weights can take about 124 bits.
type Weight = i128 where 0 <= it <= 1 << 122

test "a small mean is in lowest terms, and rounds as an Int's quotient does" {
  for total in 1..=24 {
    for sum in -50..=50 {
      fraction = exact_mean([1, total - 1, 0, 0], total, [sum, 0, 7, 7])
      (top, bottom) = (sum / sum.gcd(total), total / sum.gcd(total))
      expect fraction.numerator.to_int() == top and fraction.denominator.to_int() == bottom
      expect "{fraction}" == if bottom == 1 { "{top}" } else { "{top}/{bottom}" }
      for rounding in Round.all {
        expect fraction.rounded(rounding) == sum.mul_div(1, total, rounding)
      }
    }
  }
}

// Euclid's algorithm, so as not to rely on the gcd that the code uses.
fn are_coprime(a: Integer, b: Integer) -> Bool {
  division = a.div_rem_floor(b) else return a.abs().to_int() == 1
  are_coprime(b, division.remainder)
}

test "any mean is in lowest terms, and rounds to within its numbers' range" (
  weights: [Weight; 4],
  numbers: [Int; 4],
) {
  [a, b, c, d] = weights
  fraction = exact_mean([a + 1, b, c, d], a + 1 + b + c + d, numbers)
  expect are_coprime(fraction.numerator, fraction.denominator)
  for rounding in Round.all {
    rounded = fraction.rounded(rounding)
    expect numbers.any(n => n <= rounded) and numbers.any(n => n >= rounded)
  }
}

test "a factor that the weights share leaves no trace, however large it is" (
  weights: [u32; 4],
  factor: u64,
  numbers: [Int; 4],
) {
  (a, b, c, d) = (i128(weights[0]) + 1, i128(weights[1]), i128(weights[2]), i128(weights[3]))
  (total, scale) = (a + b + c + d, (i128(factor) + 1) * 9_699_690)
  expect exact_mean([a * scale, b * scale, c * scale, d * scale], total * scale, numbers)
    == exact_mean([a, b, c, d], total, numbers)
}

const extremes = [F64.max_value(), -F64.max_value(), F64.infinity(), -F64.infinity(), F64.nan()]

test "a float mean is in its numbers' range, however extreme they and their shares are" (
  large: [u16; 4],
) {
  for slight in 0..4 {
    var weights = map_corners(large, weight => i128(weight) << 100)
    weights[slight] = 1
    for choice in 0..extremes.size.pow(4) {
      numbers = map_corners([1, 5, 25, 125], place => extremes[choice / place % 5])
      used = [0, 1, 2, 3].filter(corner => weights[corner] > 0).map(corner => numbers[corner])
      blended = mean(weights, weights.sum(), numbers)
      if used.any(n => n.is_nan()) or (used.has(F64.infinity()) and used.has(-F64.infinity())) {
        expect blended.is_nan()
      } else {
        expect used.any(n => n <= blended) and used.any(n => n >= blended)
      }
    }
  }
}
