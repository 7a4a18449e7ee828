// The rational numbers, as claims speak of them. Nothing here is built into the program.
part proofs/rational

// Each number has just one form, so `==` says whether two are the same number.
pub spec type Rational { pub readonly top: Int, pub readonly bottom: Int }
  claim @bottom > 0 and lowest_terms(@top, @bottom) == (@top, @bottom)

// The number top / bottom.
pub spec fn ratio(top: Int, bottom: Int) -> Rational {
  opaque

  require bottom > 0
  claim result.top * bottom == top * result.bottom

  (lowest_top, lowest_bottom) = lowest_terms(top, bottom)
  proof lowest_terms_are_unique(lowest_top, lowest_bottom, top, bottom)
  Rational { top: lowest_top, bottom: lowest_bottom }
}

pub spec fn whole(number: Int) -> Rational {
  claim result == ratio(number, 1)

  Rational { top: number, bottom: 1 }
}

pub spec fn Rational.plus(self, other: Rational) -> Rational {
  opaque
  ratio(@top * other.bottom + other.top * @bottom, @bottom * other.bottom)
}

pub spec fn Rational.minus(self, other: Rational) -> Rational {
  opaque
  ratio(@top * other.bottom - other.top * @bottom, @bottom * other.bottom)
}

pub spec fn Rational.times(self, other: Rational) -> Rational {
  opaque
  ratio(@top * other.top, @bottom * other.bottom)
}

pub spec fn Rational.divided_by(self, other: Rational) -> Rational {
  opaque

  require other.top > 0

  ratio(@top * other.bottom, @bottom * other.top)
}

pub spec fn Rational.is_at_most(self, other: Rational) -> Bool {
  opaque
  @top * other.bottom <= other.top * @bottom
}

pub spec fn Rational.abs(self) -> Rational {
  opaque
  ratio(max(@top, -@top), @bottom)
}

// Whether the number is from 0 to 1, as every shade and opacity is.
pub spec fn Rational.is_proportion(self) -> Bool { 0 <= @top <= @bottom }
