// What a pipeline means, in rational numbers. The claims in pipeline.stet tie the code to it.
// It follows README.md, and mustn't call the code that it describes, or they'd share their slips.
part of pipeline

// The number that a code stands for at this depth.
pub spec fn decoded(code: Int, bits: Int) -> Rational {
  opaque

  require bits > 0
  claim result.is_proportion() == (0 <= code < 1 << bits)

  proof rational.ratio_is_proportion(code, (1 << bits) - 1)

  ratio(code, (1 << bits) - 1)
}

pub spec fn Pixel.number(self) -> Rational { decoded(@code, @bits) }

spec fn Amount.number(self, opacity: Rational) -> Rational {
  match self {
    :opacity => opacity
    :fixed(constant) => constant.number()
  }
}

spec fn clipped(v: Rational) -> Rational {
  if v.is_at_most(whole(1)) { v } else { whole(1) }
}

// What an operation makes of v.
pub spec fn Operation.formula(self, v: Rational, opacity: Rational) -> Rational {
  opaque

  require v.is_proportion(), opacity.is_proportion()

  // No operation goes below black or above white.
  claim result.is_proportion()

  match self {
    :multiply(amount) => v.times(amount.number(opacity))
    :divide(amount) => {
      a = amount.number(opacity)
      if a.top == 0 { whole(0) } else { clipped(v.divided_by(a)) }
    }
    :blend(background, amount) => {
      a = amount.number(opacity)
      proof rational.blend_is_proportion(v, background.number(), a)
      v.times(a).plus(background.number().times(whole(1).minus(a)))
    }
    :over(background, amount) => {
      a = amount.number(opacity)
      showing = background.number().times(whole(1).minus(a))
      proof rational.stays_nonnegative(background.number(), whole(1).minus(a))
      proof rational.stays_nonnegative(v, showing)
      clipped(v.plus(showing))
    }
    :convert => v
    :look_up(curve) => curve.at(v)
    :look_up_inverse(curve) => inverse_at(curve, v)
  }
}

// Whether the result is the same at every opacity.
pub spec fn Operation.ignores_opacity(self) -> Bool {
  every v: Rational {
    every opacity: Rational {
      if v.is_proportion() and opacity.is_proportion() {
        @formula(v, opacity) == @formula(v, whole(1))
      }
    }
  }
}

pub spec fn Pipeline.ignores_opacity(self) -> Bool {
  every step in @steps { step.operation.ignores_opacity() }
}

// A step stores its formula's result, rounded once, by its own rule and to its own depth.
pub spec fn Step.true_result(self, pixel: Pixel, opacity: Rational) -> Pixel {
  opaque

  require opacity.is_proportion()
  claim result.bits == @bits

  exact = @operation.formula(pixel.number(), opacity)
  Pixel { code: @rounding.rounded(exact, (1 << @bits) - 1), bits: @bits }
}

spec fn Pipeline.true_opacity(self, input: Input) -> Rational {
  decoded(input.opacity, @opacity_bits)
}

// What's stored after the first `count` steps, each of which takes the result of the one before.
pub spec fn Pipeline.true_stored(self, input: Input, count: Int) -> Pixel {
  require @tests(input), 0 <= count <= @steps.size
  decreases count

  if count == 0 { return Pixel { code: input.shade, bits: @input_bits } }
  @steps[count - 1].true_result(@true_stored(input, count - 1), @true_opacity(input))
}

// The value after the first `count` steps, if only the first `rounded` of them round.
pub spec fn Pipeline.true_value(self, input: Input, rounded: Int, count: Int) -> Rational {
  require @tests(input), 0 <= rounded <= count <= @steps.size
  decreases count
  claim result.is_proportion()

  if count == rounded { return @true_stored(input, count).number() }
  @steps[count - 1].operation.formula(@true_value(input, rounded, count - 1), @true_opacity(input))
}

pub spec fn Pipeline.true_output(self, input: Input) -> Pixel {
  require @tests(input)

  @true_stored(input, @steps.size)
}

pub spec fn Pipeline.true_reference(self, input: Input) -> Rational {
  require @tests(input)

  @true_value(input, 0, @steps.size)
}

pub spec fn Pipeline.true_drift(self, input: Input) -> Rational {
  require @tests(input)

  // No output is further from its reference than black is from white.
  claim result.abs().is_proportion()

  proof rational.proportions_are_close(@true_output(input).number(), @true_reference(input))

  @true_output(input).number().minus(@true_reference(input))
}

pub spec fn Pipeline.true_error(self, input: Input) -> Rational {
  require @tests(input)

  @true_drift(input).abs()
}
