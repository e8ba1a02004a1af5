// An exact fraction from 0 to 1.

// It's kept in lowest terms, so that `==` compares values and not spellings.
pub type Probability { pub readonly numerator: Int, pub readonly denominator: Int }
  claim 0 <= @numerator <= @denominator and @denominator > 0

pub fn Probability.new(numerator: Int, denominator: Int) -> Probability {
  require 0 <= numerator <= denominator, denominator > 0
  claim result.numerator * denominator == numerator * result.denominator

  common = numerator.gcd(denominator)
  Probability { numerator: numerator / common, denominator: denominator / common }
}

pub fn Probability.to_float(self) -> F64 { F64(@numerator) / F64(@denominator) }

pub Probability is Shown, FromText {
  fn text(self) -> Text { "{@numerator}/{@denominator}" }

  fn read(text: Str) -> Probability? {
    (above, below) = text.cut('/')
    numerator = try above.to_int()
    denominator = try (try below).to_int()
    if 0 <= numerator <= denominator and denominator > 0 {
      Probability(numerator, denominator)
    } else {
      none
    }
  }
}
