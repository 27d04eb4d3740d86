// Exact sums of quotients. A glacier's whole area may be different in every year, so the common
// denominator of a long history has thousands of digits.
import big { Integer }

// What a Fraction is to a claim.
pub spec data Ratio { numerator: Int, denominator: Int }

pub spec fn no_ratio() -> Ratio { Ratio { numerator: 0, denominator: 1 } }

pub spec fn Ratio.plus(self, numerator: Int, denominator: Int) -> Ratio {
  if numerator == 0 { return self }
  Ratio {
    numerator: @numerator * denominator + numerator * @denominator,
    denominator: @denominator * denominator,
  }
}

// Whether that's the nearest whole number, with halves going up.
pub spec fn Ratio.rounds_to(self, whole: Int) -> Bool {
  -@denominator < 2 * (whole * @denominator - @numerator) <= @denominator
}

pub spec fn Ratio.nearest(self) -> Int {
  opaque
  if @denominator > 0 { (2 * @numerator + @denominator).floor_div(2 * @denominator) } else { 0 }
}

pub proof fn rounds_to_nearest(ratio: Ratio, whole: Int) {
  about ratio.nearest(), ratio.rounds_to(whole)
  claim if ratio.rounds_to(whole) { ratio.nearest() == whole }
}

pub proof fn rounds_one_way(ratio: Ratio, a: Int, b: Int) {
  claim if ratio.rounds_to(a) and ratio.rounds_to(b) { a == b }
}

pub proof fn equal_ratios_round_alike(ratio: Ratio, numerator: Int, denominator: Int, whole: Int) {
  require ratio.rounds_to(whole), denominator > 0
  require ratio.numerator * denominator == numerator * ratio.denominator
  claim Ratio { numerator, denominator }.rounds_to(whole)
}

pub type Fraction { numerator: Integer, denominator: Integer }
  claim @denominator.value() > 0

pub spec fn Fraction.value(self) -> Ratio {
  Ratio { numerator: @numerator.value(), denominator: @denominator.value() }
}

pub fn Fraction.zero() -> Fraction {
  claim result.value() == no_ratio()

  Fraction { numerator: Integer.from_int(0), denominator: Integer.from_int(1) }
}

// Nothing over nothing adds nothing, as in a year when every stake is retired.
pub fn Fraction.plus(self, numerator: i128, denominator: Int) -> Fraction {
  require numerator == 0 or denominator > 0
  claim result.value() == @value().plus(numerator, denominator)

  if numerator == 0 { return self }
  Fraction {
    numerator: @numerator.mul_int(denominator).add(@denominator.mul(Integer.from_i128(numerator))),
    denominator: @denominator.mul_int(denominator),
  }
}

pub fn Fraction.rounded(self) -> Int {
  claim @value().rounds_to(result)

  division = @numerator.mul_int(2).add(@denominator).div_rem_floor(@denominator.mul_int(2))
  division?.quotient.to_int() else panic("the quotas keep a glacier's total within an Int")
}
