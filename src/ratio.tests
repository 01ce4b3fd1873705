// Exact fractions of any size, for the slow model.
import big { Integer }

// The denominator is above zero. Fractions aren't reduced, so compare them by `compare`.
pub type Ratio { numerator: Integer, denominator: Integer }

pub fn Ratio.new(numerator: Int, denominator: Int = 1) -> Ratio {
  require denominator > 0

  Ratio { numerator: Integer.from_int(numerator), denominator: Integer.from_int(denominator) }
}

pub fn Ratio.plus(self, other: Ratio) -> Ratio {
  Ratio {
    numerator: @numerator.mul(other.denominator).add(other.numerator.mul(@denominator)),
    denominator: @denominator.mul(other.denominator),
  }
}

pub fn Ratio.minus(self, other: Ratio) -> Ratio { @plus(other.times(Ratio(-1))) }

pub fn Ratio.times(self, other: Ratio) -> Ratio {
  Ratio {
    numerator: @numerator.mul(other.numerator),
    denominator: @denominator.mul(other.denominator),
  }
}

pub fn Ratio.over(self, other: Ratio) -> Ratio {
  require other.numerator.sign() > 0

  @times(Ratio { numerator: other.denominator, denominator: other.numerator })
}

// Returns -1, 0 or 1.
pub fn Ratio.compare(self, other: Ratio) -> Int {
  @numerator.mul(other.denominator).sub(other.numerator.mul(@denominator)).sign()
}

pub fn Ratio.round(self, rounding: Round) -> Int {
  @numerator.div_rounded(@denominator, rounding)?.to_int() else panic("the model's figures fit")
}

pub fn Ratio.parts_per_million(self, rounding: Round) -> Int {
  @times(Ratio(1_000_000)).round(rounding)
}

expect Ratio(1, 2).minus(Ratio(1, 3)).compare(Ratio(2, 12)) == 0
expect Ratio(2, 3).parts_per_million(:floor) == 666_666
