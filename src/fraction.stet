// Exact fractions for kinship. Kinship only ever halves, so each denominator is a power of two.
// Every generation can add two bits to it, which soon outgrows an Int.
import big { Nat, power }

// The number `numerator / 2^exponent`.
pub type Fraction { pub readonly numerator: Nat, pub readonly exponent: Size }
  // It's in lowest terms.
  claim @exponent == 0 or @numerator.value() % 2 == 1

// A fraction as it's written on paper, with no limit and nothing canceled, for claims.
pub spec data Ratio { top: Int, bottom: Int }

pub spec fn mean_of(a: Ratio, b: Ratio) -> Ratio {
  Ratio { top: a.top * b.bottom + b.top * a.bottom, bottom: 2 * a.bottom * b.bottom }
}

pub spec fn Fraction.equals(self, ratio: Ratio) -> Bool {
  ratio.bottom > 0 and @numerator.value() * ratio.bottom == ratio.top * power(2, @exponent)
}

pub fn Fraction.whole(n: u64) -> Fraction {
  claim result.equals(Ratio { top: n, bottom: 1 })

  Fraction { numerator: Nat.from_u64(n), exponent: 0 }
}

pub fn Fraction.times(self, factor: u64) -> Fraction {
  claim result.equals(Ratio { top: @ratio().top * factor, bottom: @ratio().bottom })

  in_lowest_terms(@numerator.mul(Nat.from_u64(factor)), @exponent)
}

// The two numbers' sum, or their difference if `sign` is -1.
spec fn combined(a: Ratio, sign: Int, b: Ratio) -> Ratio {
  Ratio { top: a.top * b.bottom + sign * b.top * a.bottom, bottom: a.bottom * b.bottom }
}

pub fn Fraction.plus(self, other: Fraction) -> Fraction {
  claim result.equals(combined(@ratio(), 1, other.ratio()))

  common = max(@exponent, other.exponent)
  in_lowest_terms(@numerator_over(common).add(other.numerator_over(common)), common)
}

// Returns none if `other` is the greater.
pub fn Fraction.minus(self, other: Fraction) -> Fraction? {
  spec difference = combined(@ratio(), -1, other.ratio())
  claim if result is some(left) { left.equals(difference) } else { difference.top < 0 }

  common = max(@exponent, other.exponent)
  in_lowest_terms(try @numerator_over(common).checked_sub(other.numerator_over(common)), common)
}

// Returns -1, 0 or 1 if this number is less than, equal to or greater than `other`.
pub fn Fraction.compare(self, other: Fraction) -> Int {
  spec difference = combined(@ratio(), -1, other.ratio())
  claim (result > 0) == (difference.top > 0) and (result < 0) == (difference.top < 0)

  // `plan` compares every burden at every turn, and this common case allocates nothing.
  if @exponent == other.exponent { return @numerator.compare(other.numerator) }
  common = max(@exponent, other.exponent)
  @numerator_over(common).compare(other.numerator_over(common))
}

// The numerator that this number has if its denominator is `2^exponent`.
fn Fraction.numerator_over(self, exponent: Size) -> Nat {
  require exponent >= @exponent
  claim result.value() * power(2, @exponent) == @numerator.value() * power(2, exponent)

  proof exponents_add(@exponent, exponent - @exponent)
  @numerator.shl(exponent - @exponent)
}

pub fn Fraction.rounded_down(self) -> Nat { @numerator.shr(@exponent) }

// Returns the number that's halfway between the two.
pub fn mean(a: Fraction, b: Fraction) -> Fraction {
  claim result.equals(mean_of(a.ratio(), b.ratio()))

  common = max(a.exponent, b.exponent)
  sum = a.numerator.shl(common - a.exponent).add(b.numerator.shl(common - b.exponent))
  proof exponents_add(a.exponent, common - a.exponent)
  proof exponents_add(b.exponent, common - b.exponent)
  in_lowest_terms(sum, common + 1)
}

pub spec fn Fraction.ratio(self) -> Ratio {
  Ratio { top: @numerator.value(), bottom: power(2, @exponent) }
}

proof fn exponents_add(m: Int, n: Int) {
  require m >= 0, n >= 0
  claim power(2, m + n) == power(2, m) * power(2, n)
}

fn in_lowest_terms(take top: Nat, halvings: Size) -> Fraction {
  claim result.equals(Ratio { top: (old top).value(), bottom: power(2, halvings) })

  var numerator = top, exponent = halvings
  while exponent > 0 and not numerator.is_odd() {
    numerator = numerator.shr(1)
    exponent -= 1
  }

  Fraction { numerator, exponent }
}

pub Fraction is Shown {
  fn text(self) -> Text {
    if @exponent == 0 { "{@numerator}" } else { "{@numerator}/{Nat.from_u64(1).shl(@exponent)}" }
  }
}
