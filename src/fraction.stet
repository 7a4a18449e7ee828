// Exact fractions of any size, and the rules for rounding one to a whole number.
import big { Integer, Nat }
import ./rational { Rational, ratio }

// A fraction isn't kept in lowest terms, so use `equals` and `is_less` to compare two of them.
pub type Fraction { numerator: Integer, denominator: Integer }
  claim @denominator.value() > 0

spec fn Fraction.top(self) -> Int { @numerator.value() }
spec fn Fraction.bottom(self) -> Int { @denominator.value() }

// The number that this fraction stands for.
pub spec fn Fraction.number(self) -> Rational {
  opaque
  ratio(@top(), @bottom())
}

pub fn Fraction.new(top: Int, bottom: Int = 1) -> Fraction {
  require bottom > 0
  claim result.number() == ratio(top, bottom)

  Fraction { numerator: Integer.from_int(top), denominator: Integer.from_int(bottom) }
}

// Reads a number with no sign, such as "1", "0.25", "25%" or "64/255".
pub fn Fraction.parse(text: Str) -> Fraction? {
  if text.strip_suffix("%") is some(percent) {
    return (try parse_decimal(percent)).mul(Fraction(1, 100))
  }

  (top, some(bottom)) = text.cut('/') else return parse_decimal(text)
  divisor = try parse_decimal(bottom)
  if divisor.sign() <= 0 { return none }
  (try parse_decimal(top)).div(divisor)
}

fn parse_decimal(text: Str) -> Fraction? {
  (whole, after_point) = text.cut('.')
  places = after_point else ""
  digits = try Nat.parse_decimal("{whole}{places}")
  var number = Fraction { numerator: digits.to_integer(), denominator: Integer.from_int(1) }
  for _ in 0..places.size { number = number.mul(Fraction(1, 10)) }
  number
}

pub fn Fraction.add(self, other: Fraction) -> Fraction {
  claim result.number() == @number().plus(other.number())

  proof rational.ratios_add(@top(), @bottom(), other.top(), other.bottom())
  Fraction {
    numerator: @numerator.mul(other.denominator).add(other.numerator.mul(@denominator)),
    denominator: @denominator.mul(other.denominator),
  }
}

pub fn Fraction.sub(self, other: Fraction) -> Fraction {
  claim result.number() == @number().minus(other.number())

  proof rational.ratios_subtract(@top(), @bottom(), other.top(), other.bottom())
  Fraction {
    numerator: @numerator.mul(other.denominator).sub(other.numerator.mul(@denominator)),
    denominator: @denominator.mul(other.denominator),
  }
}

pub fn Fraction.mul(self, other: Fraction) -> Fraction {
  claim result.number() == @number().times(other.number())

  proof rational.ratios_multiply(@top(), @bottom(), other.top(), other.bottom())
  Fraction {
    numerator: @numerator.mul(other.numerator),
    denominator: @denominator.mul(other.denominator),
  }
}

pub fn Fraction.div(self, other: Fraction) -> Fraction {
  require other.sign() > 0
  claim result.number() == @number().divided_by(other.number())

  proof rational.ratios_divide(@top(), @bottom(), other.top(), other.bottom())
  Fraction {
    numerator: @numerator.mul(other.denominator),
    denominator: @denominator.mul(other.numerator),
  }
}

pub fn Fraction.reciprocal(self) -> Fraction {
  require @sign() > 0
  claim result.number() == ratio(@number().bottom, @number().top)

  proof rational.ratios_compare(@bottom(), @top(), @number().bottom, @number().top)
  Fraction { numerator: @denominator, denominator: @numerator }
}

pub fn Fraction.abs(self) -> Fraction {
  claim result.number() == @number().abs()

  proof rational.ratio_drops_its_sign(@top(), @bottom())
  Fraction { numerator: @numerator.abs(), denominator: @denominator }
}

// Returns -1, 0 or 1.
pub fn Fraction.sign(self) -> Int {
  claim (result < 0) == (@number().top < 0) and (result > 0) == (@number().top > 0)

  @numerator.sign()
}

pub fn Fraction.is_less(self, other: Fraction) -> Bool {
  claim result == not other.number().is_at_most(@number())

  @compare(other) < 0
}

pub fn Fraction.equals(self, other: Fraction) -> Bool {
  claim result == (@number() == other.number())

  @compare(other) == 0
}

pub fn Fraction.is_proportion(self) -> Bool {
  claim result == @number().is_proportion()

  @sign() >= 0 and not Fraction(1).is_less(self)
}

// A number from 0 to 1.
pub type Proportion = Fraction where it.is_proportion()

// Returns -1, 0 or 1, as this fraction is less than, equal to or greater than the other.
pub fn Fraction.compare(self, other: Fraction) -> Int {
  claim (result < 0) == not other.number().is_at_most(@number())
  claim (result == 0) == (@number() == other.number())

  proof rational.ratios_compare(other.top(), other.bottom(), @top(), @bottom())
  @numerator.mul(other.denominator).compare(other.numerator.mul(@denominator))
}

pub type Rounding = down | up | nearest | even

// Whether `whole` is what the rule makes of top / bottom, for a positive bottom.
pub spec fn Rounding.gives(self, whole: Int, top: Int, bottom: Int) -> Bool {
  excess = whole * bottom - top
  is_tie = 2 * excess == bottom or 2 * excess == -bottom
  match self {
    :down => -bottom < excess <= 0
    :up => 0 <= excess < bottom
    :nearest => -bottom < 2 * excess <= bottom
    :even => -bottom <= 2 * excess <= bottom and (not is_tie or whole % 2 == 0)
  }
}

// What the rule makes of value * scale. No other whole number meets the rule.
pub spec fn Rounding.rounded(self, value: Rational, scale: Int) -> Int {
  opaque

  require value.is_proportion(), scale >= 0
  claim 0 <= result <= scale and @gives(result, value.top * scale, value.bottom)

  floor = value.top * scale / value.bottom
  proof mul_monotonic(value.top, value.bottom, scale)
  if @gives(floor, value.top * scale, value.bottom) { floor } else { floor + 1 }
}

pub proof fn rule_has_one_answer(rule: Rounding, one: Int, other: Int, top: Int, bottom: Int) {
  require bottom > 0, rule.gives(one, top, bottom), rule.gives(other, top, bottom)
  claim one == other
}

proof fn rule_ignores_form(rule: Rounding, whole: Int, top: Int, bottom: Int, scale: Int) {
  require bottom > 0, rule.gives(whole, top * scale, bottom)

  spec lowest = ratio(top, bottom)
  claim rule.gives(whole, lowest.top * scale, lowest.bottom)
}

// Multiplies by `scale`, and rounds to a whole number, which has to fit in an Int.
pub fn Fraction.round(self, scale: Int, rule: Rounding) -> Int {
  spec exact = @number()
  claim rule.gives(result, exact.top * scale, exact.bottom) by {
    rule_ignores_form(rule, result, @top(), @bottom(), scale)
  }

  // Whatever the rule, rounding moves a value by less than 1, and leaves a whole number alone.
  claim -exact.bottom < result * exact.bottom - exact.top * scale < exact.bottom
  claim if exact.abs().is_proportion() and scale >= 0 { -scale <= result <= scale }
  claim if exact.is_proportion() and scale >= 0 { result == rule.rounded(exact, scale) } by {
    rule_has_one_answer(rule, result, rule.rounded(exact, scale), exact.top * scale, exact.bottom)
  }

  parts = @numerator.mul_int(scale).div_rem_floor(@denominator) else panic("a denominator is 0")
  prove if exact.abs().is_proportion() and scale >= 0 {
    -scale <= parts.quotient.value() <= scale
      and (parts.quotient.value() < scale or parts.remainder.value() == 0)
  } by {
    rational.ratio_drops_its_sign(@top(), @bottom())
    rational.ratio_is_proportion(max(@top(), -@top()), @bottom())
    mul_monotonic(@top(), @bottom(), scale)
    mul_monotonic(-@bottom(), @top(), scale)
  }

  prove if exact.is_proportion() { exact.abs().is_proportion() }

  floor = parts.quotient.to_int() else panic("a rounded value doesn't fit in an Int")
  versus_half = parts.remainder.mul_int(2).compare(@denominator)
  rounds_up = match rule {
    :down => false
    :up => not parts.remainder.is_zero()
    :nearest => versus_half >= 0
    :even => versus_half > 0 or (versus_half == 0 and floor % 2 != 0)
  }

  if rounds_up { floor + 1 } else { floor }
}

// Returns the nearest float, or none if that would be infinite.
pub fn Fraction.to_float(self) -> F64? { @numerator.divide_to_float(@denominator) }

pub fn Fraction.is_whole(self) -> Bool {
  parts = @numerator.div_rem_floor(@denominator) else panic("a denominator is 0")
  parts.remainder.is_zero()
}

// Writes the fraction in lowest terms, as in "-3/4" or "2".
pub fn Fraction.ratio_text(self) -> Text {
  common = @numerator.magnitude.gcd(@denominator.magnitude).to_integer()
  top = @numerator.div_rem_floor(common) else panic("a denominator is 0")
  bottom = @denominator.div_rem_floor(common) else panic("a denominator is 0")
  if bottom.quotient.to_int() == 1 { "{top.quotient}" } else { "{top.quotient}/{bottom.quotient}" }
}

// Returns the number that `three_places` and `decimal` write.
pub fn Fraction.as_printed(self) -> Fraction { Fraction(@sign() * @thousandths(), 1000) }

fn Fraction.thousandths(self) -> Int { @abs().round(1000, :nearest) }

pub fn Fraction.three_places(self) -> Text {
  thousandths = @thousandths()
  sign = if @sign() < 0 { "-" } else { "" }
  "{sign}{thousandths / 1000}.{(thousandths % 1000).zero_pad(3)}"
}

// Writes the fraction to three decimal places. Trailing zeros are dropped only if nothing was
// rounded away, so "128" is exactly 128, and "128.000" is just close to it.
pub fn Fraction.decimal(self) -> Text {
  var text = @three_places()
  if @equals(Fraction(@round(1000, :down), 1000)) {
    while text.ends_with("0") { _ = text.pop() }
    if text.ends_with(".") { _ = text.pop() }
  }

  text
}
