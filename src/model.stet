// What a pipeline means, in rational numbers. The claims in pipeline.stet tie the code to it.
// It follows README.md, and mustn't call the code that it describes, or they'd share their slips.
part of pipeline

// The number that a code stands for at this depth.
pub spec fn decoded(code: Int, bits: Int) -> Rational {
  opaque

  require bits > 0
  claim result.is_proportion() == (0 <= code < 1 << bits)

  proof rational.ratio_is_proportion(code, (1 << bits) - 1)

  ratio(code, (1 << bits) - 1)
}

pub spec fn Pixel.number(self) -> Rational { decoded(@code, @bits) }

spec fn Amount.number(self, opacity: Rational) -> Rational {
  match self {
    :opacity => opacity
    :fixed(constant) => constant.number()
  }
}

spec fn clipped(v: Rational) -> Rational {
  if v.is_at_most(whole(1)) { v } else { whole(1) }
}

// What an operation makes of v.
pub spec fn Operation.formula(self, v: Rational, opacity: Rational) -> Rational {
  opaque

  require v.is_proportion(), opacity.is_proportion()

  // No operation goes below black or above white.
  claim result.is_proportion()

  match self {
    :multiply(amount) => v.times(amount.number(opacity))
    :divide(amount) => {
      a = amount.number(opacity)
      if a.top == 0 { whole(0) } else { clipped(v.divided_by(a)) }
    }
    :blend(background, amount) => {
      a = amount.number(opacity)
      proof rational.blend_is_proportion(v, background.number(), a)
      v.times(a).plus(background.number().times(whole(1).minus(a)))
    }
    :over(background, amount) => {
      a = amount.number(opacity)
      showing = background.number().times(whole(1).minus(a))
      proof rational.stays_nonnegative(background.number(), whole(1).minus(a))
      proof rational.stays_nonnegative(v, showing)
      clipped(v.plus(showing))
    }
    :convert => v
    :look_up(curve) => curve.at(v)
    :look_up_inverse(curve) => inverse_at(curve, v)
  }
}
