// Exact fractions, for the model of regions. They aren't reduced, so `compare` tells if two agree.

import big { Integer }

pub type Ratio { top: Integer, bottom: Integer } where bottom.sign() > 0

pub fn Ratio.new(whole: i128) -> Ratio {
  Ratio { top: Integer.from_i128(whole), bottom: Integer.from_int(1) }
}

pub fn exactly(number: F64) -> Ratio {
  if Integer.from_float(number) is some(top) and number == number.floor() {
    return Ratio { top, bottom: Integer.from_int(1) }
  }

  (fraction, exponent) = number.frexp()
  top = Integer.from_float(fraction.ldexp(53)) else panic("only a finite number is a fraction")
  Ratio { top, bottom: Integer.from_int(1).shl(53 - exponent) }
}

pub fn Ratio.add(self, other: Ratio) -> Ratio {
  if @bottom == other.bottom { return Ratio { top: @top.add(other.top), bottom: @bottom } }
  Ratio {
    top: @top.mul(other.bottom).add(other.top.mul(@bottom)),
    bottom: @bottom.mul(other.bottom),
  }
}

pub fn Ratio.sub(self, other: Ratio) -> Ratio { @add(Ratio { ..other, top: other.top.neg() }) }

pub fn Ratio.mul(self, other: Ratio) -> Ratio {
  Ratio { top: @top.mul(other.top), bottom: @bottom.mul(other.bottom) }
}

pub fn Ratio.div(self, other: Ratio) -> Ratio {
  Ratio { top: @top.mul(other.bottom).mul_int(other.sign()), bottom: @bottom.mul(other.top.abs()) }
}

pub fn Ratio.abs(self) -> Ratio { Ratio { top: @top.abs(), bottom: @bottom } }

pub fn Ratio.sign(self) -> Int { @top.sign() }

pub fn Ratio.compare(self, other: Ratio) -> Int { @sub(other).sign() }

pub fn Ratio.is_near(self, number: F64, tolerance: Ratio) -> Bool {
  @sub(exactly(number)).abs().compare(tolerance) <= 0
}
