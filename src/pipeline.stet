// A pipeline of steps, and the two ways to run one: exactly, or with rounding after each step.
// Every Fraction here is on a scale where black is 0 and white is 1, whatever the bit depth.
part model

import ./curve { Curve, InvertibleCurve, inverse_at, look_up_inverse }
import ./fraction { Fraction, Proportion, Rounding }
import ./rational { Rational, ratio, whole }

pub const max_bits = 32
pub type Bits = Int where 1 <= it <= max_bits

// Every shade and opacity is tried, so their depths have to be small.
pub const max_input_bits = 16
pub type InputBits = Int where 1 <= it <= max_input_bits

// A whole number that's stored in a channel.
pub type Code = Int where 0 <= it < 1 << max_bits

// Returns the code that stands for white, or for full opacity.
pub fn white(bits: Bits) -> Code {
  claim result >= 1 and result + 1 == 1 << bits

  (1 << bits) - 1
}

// Measures a value in levels, which are the gaps between neighboring codes at this depth.
pub fn in_levels(value: Fraction, bits: Bits) -> Fraction { value.mul(Fraction(white(bits))) }

pub data Pixel { code: Code, bits: Bits } where code <= white(bits)

pub fn Pixel.value(self) -> Fraction {
  claim result.number() == @number()

  Fraction(@code, white(@bits))
}

// A step's opacity is either the one that's being tested, or a constant.
pub type Amount = opacity | fixed(Proportion)

fn Amount.value(self, opacity: Fraction) -> Fraction {
  match self {
    :opacity => opacity
    :fixed(constant) => constant
  }
}

pub type Operation =
  | multiply(Amount)
  | divide(Amount)
  | blend(background: Proportion, Amount)
  | over(background: Proportion, Amount)  // for a value that's already multiplied by its opacity
  | convert
  | look_up(Curve)
  | look_up_inverse(InvertibleCurve)

// A gamma below 1 reads its reciprocal's table backward, so that the two undo each other exactly.
// Returns none if the gamma or its reciprocal is too large for a float.
pub fn Operation.gamma_table(gamma: Fraction) -> Operation? {
  require gamma.sign() > 0

  if gamma.is_less(Fraction(1)) {
    :look_up_inverse(Curve.gamma(try gamma.reciprocal().to_float()))
  } else {
    :look_up(Curve.gamma(try gamma.to_float()))
  }
}

// Gamma 1 is its own reciprocal, so it relies on its entries being exact, and a test checks those.
pub proof fn reciprocal_undoes_gamma(gamma: Fraction, v: Rational, opacity: Rational) {
  require gamma.sign() > 0, not gamma.equals(Fraction(1))
  require v.is_proportion(), opacity.is_proportion()
  claim if Operation.gamma_table(gamma) is some(there) {
    Operation.gamma_table(gamma.reciprocal()) is some(back)
      and back.formula(there.formula(v, opacity), opacity) == v
  }

  // Just one of the two is below 1, so one reads their table forward, and the other backward.
  prove gamma.is_less(Fraction(1)) != gamma.reciprocal().is_less(Fraction(1))

  if Operation.gamma_table(gamma) is some(:look_up(rising)) {
    curve.inverse_undoes_table(rising, v)
  }
}

fn at_most_white(take value: Fraction) -> Fraction {
  if Fraction(1).is_less(value) { Fraction(1) } else { value }
}

// Adds the part of the background that shows through a layer.
fn composite(layer: Fraction, background: Fraction, opacity: Fraction) -> Fraction {
  layer.add(background.mul(Fraction(1).sub(opacity)))
}

// Returns the operation's exact result.
pub fn Operation.apply(self, value: Fraction, opacity: Fraction) -> Fraction {
  proved require value.number().is_proportion(), opacity.number().is_proportion()
  claim result.number() == @formula(value.number(), opacity.number())

  match self {
    :multiply(amount) => value.mul(amount.value(opacity))
    :divide(amount) => {
      divisor = amount.value(opacity)

      // A fully transparent pixel has no color to recover, and by convention it's black.
      if divisor.sign() == 0 { Fraction(0) } else { at_most_white(value.div(divisor)) }
    }
    :blend(background, amount) => {
      share = amount.value(opacity)
      composite(value.mul(share), background, share)
    }
    :over(background, amount) => at_most_white(composite(value, background, amount.value(opacity)))
    :convert => value
    :look_up(curve) => curve.look_up(value)
    :look_up_inverse(curve) => look_up_inverse(curve, value)
  }
}

pub fn Operation.uses_opacity(self) -> Bool {
  claim result or @ignores_opacity()

  match self {
    :multiply(amount) | :divide(amount) | :blend(_, amount) | :over(_, amount) => amount is :opacity
    :convert | :look_up(_) | :look_up_inverse(_) => false
  }
}

// `words` is the operation as the user wrote it, and `label` is the same with a table's entries
// left out. `bits` is the depth that its result is kept at.
pub data Step { words: Text, label: Text, operation: Operation, bits: Bits, rounding: Rounding }

// Does the operation exactly, and then rounds once.
pub fn Step.run(self, pixel: Pixel, opacity: Fraction) -> Pixel {
  proved require opacity.number().is_proportion()
  spec exact = @operation.formula(pixel.number(), opacity.number())
  claim result.bits == @bits
  claim @rounding.gives(result.code, exact.top * white(@bits), exact.bottom)

  // A result past white would panic, so this rules one out. The exception, here and in the callers,
  // is for the big library, which multiplies and divides huge numbers recursively.
  claim never panics except ["deep recursion"]

  code = @operation.apply(pixel.value(), opacity).round(white(@bits), @rounding)
  Pixel { code, bits: @bits }
}

// The codes from `first` to `last`, including both.
pub data Span { first: Code, last: Code } where first <= last

pub fn Span.size(self) -> Int { @last - @first + 1 }
pub fn Span.has(self, code: Int) -> Bool { @first <= code <= @last }

// One case to try.
pub data Input { shade: Code, opacity: Code }

pub type Steps = List<Step> where it.size > 0

// If no step uses the opacity, `opacities` holds just the full one.
pub data Pipeline { input_bits: InputBits, opacity_bits: InputBits, opacities: Span, steps: Steps }
  where opacities.last <= white(opacity_bits)

pub fn Pipeline.shades(self) -> Span {
  claim result.first == 0 and result.last == (1 << @input_bits) - 1

  Span { first: 0, last: white(@input_bits) }
}

// Whether the input is one of those that a report has to cover.
pub fn Pipeline.tests(self, input: Input) -> Bool {
  input.shade < 1 << @input_bits and @opacities.first <= input.opacity <= @opacities.last
}

pub fn Pipeline.tests_all(self, inputs: [Input]) -> Bool { inputs.all(input => @tests(input)) }

pub fn Pipeline.inputs_at(self, opacity: Code) -> List<Input> {
  claim result.size == 1 << @input_bits
  claim every shade, input in result { input.shade == shade and input.opacity == opacity }

  List.filled_by(@shades().size(), shade => Input { shade, opacity })
}

pub fn Pipeline.input_count(self) -> Int { @shades().size() * @opacities.size() }
pub fn Pipeline.output_bits(self) -> Bits { @steps[@steps.size - 1].bits }

pub fn Pipeline.in_output_levels(self, value: Fraction) -> Fraction {
  in_levels(value, @output_bits())
}

// Whether the pipeline ends at the depth that it began with, whatever its steps mean.
pub fn Pipeline.is_round_trip(self) -> Bool {
  claim result == (@steps[@steps.size - 1].bits == @input_bits)

  @output_bits() == @input_bits
}

// Changes one step's depth. The steps after it keep theirs, even if they were inherited.
pub fn Pipeline.with_depth(self, index: Size, bits: Bits) -> Pipeline {
  require index < @steps.size
  claim result.steps.size == @steps.size and result == Pipeline { ..self, steps: result.steps }
  claim every other, step in @steps {
    result.steps[other] == if other == index { Step { ..step, bits } } else { step }
  }

  var changed = copy self
  changed.steps[index].bits = bits
  changed
}

pub fn Pipeline.uses_opacity(self) -> Bool {
  claim result or @ignores_opacity()

  @steps.any(step => step.operation.uses_opacity())
}

pub fn Pipeline.opacity_value(self, opacity: Code) -> Fraction {
  require opacity <= white(@opacity_bits)
  claim result.number() == decoded(opacity, @opacity_bits)

  Fraction(opacity, white(@opacity_bits))
}

// Returns what's stored after the first `count` steps.
pub fn Pipeline.stored_after(self, input: Input, count: Size) -> Pixel {
  require @tests(input), count <= @steps.size
  claim result == @true_stored(input, count)
  claim never panics except ["deep recursion"]

  opacity = @opacity_value(input.opacity)
  var pixel = Pixel { code: input.shade, bits: @input_bits }
  for index in 0..count {
    invariant pixel == @true_stored(input, index)

    pixel = @steps[index].run(pixel, opacity)
  }

  pixel
}

// Returns the result if the first `count` steps round, and the others are exact.
pub fn Pipeline.exact_after(self, input: Input, count: Size) -> Fraction {
  require @tests(input), count <= @steps.size
  claim result.number() == @true_value(input, count, @steps.size)
  claim never panics except ["deep recursion"]

  opacity = @opacity_value(input.opacity)
  var value = @stored_after(input, count).value()
  for index in count..@steps.size {
    invariant value.number() == @true_value(input, count, index)

    value = @steps[index].operation.apply(value, opacity)
  }

  value
}

pub fn Pipeline.output(self, input: Input) -> Pixel {
  require @tests(input)
  claim result == @true_output(input) and result.bits == @output_bits()

  @stored_after(input, @steps.size)
}

pub fn Pipeline.reference(self, input: Input) -> Fraction {
  require @tests(input)
  claim result.number() == @true_reference(input)

  @exact_after(input, 0)
}

// Returns how much lighter the output is than the reference, which is negative if it's darker.
pub fn Pipeline.drift(self, input: Input) -> Fraction {
  require @tests(input)
  claim result.number() == @true_drift(input)

  @output(input).value().sub(@reference(input))
}

// Returns the distance between the output and the reference.
pub fn Pipeline.error(self, input: Input) -> Fraction {
  require @tests(input)
  claim result.number() == @true_error(input)

  @drift(input).abs()
}
