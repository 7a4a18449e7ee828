// Measures the error by trying every input.
import ./fraction { Fraction }
import ./pipeline { Code, Input, Pipeline, Span }
import ./rational

// An exact sum would have an enormous denominator, so for the means, each error is rounded to this
// many parts of white. With the division, a mean is off by under two parts, which is far less than
// a millionth of a level, even at 32 bits. A mean error is only ever rounded up, so that one that's
// halfway between two thousandths is printed like any other such number.
const mean_scale = 1 << 60

// Whether two means are so close that only their rounding may have set them apart.
pub fn means_tie(one: Fraction, other: Fraction) -> Bool {
  one.sub(other).abs().is_less(Fraction(2, mean_scale))
}

pub data Errors { worst_input: Input, worst: Fraction, mean: Fraction, mean_drift: Fraction }

// Whether this input's error is no more than `bound`.
pub spec fn is_within(pipeline: Pipeline, input: Input, bound: Fraction) -> Bool {
  pipeline.tests(input) and pipeline.true_error(input).is_at_most(bound.number())
}

proof fn larger_bound_holds(pipeline: Pipeline, bound: Fraction, larger: Fraction) {
  require bound.number().is_at_most(larger.number())
  claim every input: Input {
    if is_within(pipeline, input, bound) { is_within(pipeline, input, larger) }
  } by {
    // The error is at most the old bound, which is at most the new one.
    rational.order_is_transitive(pipeline.true_error(input), bound.number(), larger.number())
  }
}

// Measures a block of inputs. If several tie for the worst, it names the one with the lowest
// opacity, and then the lowest shade.
pub fn measure_block(pipeline: Pipeline, shades: Span, opacities: Span) -> Errors {
  require shades.last <= pipeline.shades().last
  require pipeline.opacities.has(opacities.first), pipeline.opacities.has(opacities.last)
  claim shades.has(result.worst_input.shade) and opacities.has(result.worst_input.opacity)
  claim result.worst.number() == pipeline.true_error(result.worst_input)
  claim every opacity in opacities.first..=opacities.last {
    every shade in shades.first..=shades.last {
      is_within(pipeline, Input { shade, opacity }, result.worst)
    }
  }

  claim never panics except ["deep recursion"]

  var worst_input = Input { shade: shades.first, opacity: opacities.first }
  var worst = pipeline.error(worst_input)
  var total_error: i128 = 0, total_drift: i128 = 0
  for opacity in opacities.first..opacities.last + 1 {
    for shade in shades.first..shades.last + 1 {
      // `worst` belongs to `worst_input`, and no input that has been tried so far beats it.
      invariant shades.has(worst_input.shade) and opacities.has(worst_input.opacity)
      invariant worst.number() == pipeline.true_error(worst_input)
      invariant every row in opacities.first..=opacity {
        every column in shades.first..=shades.last {
          if row < opacity or column < shade {
            is_within(pipeline, Input { shade: column, opacity: row }, worst)
          }
        }
      }

      // The totals can't overflow, and their means fit in an Int.
      spec limit = ((opacity - opacities.first) * shades.size() + shade - shades.first) * mean_scale

      invariant -total_error <= total_drift <= total_error <= limit

      input = Input { shade, opacity }
      drift = pipeline.drift(input)
      scaled_drift = drift.round(mean_scale, if drift.sign() < 0 { :down } else { :up })
      total_drift += scaled_drift
      total_error += scaled_drift.abs()
      error = drift.abs()
      if worst.is_less(error) {
        proof larger_bound_holds(pipeline, worst, error)
        worst_input = input
        worst = error
      }
    }
  }

  count = shades.size() * opacities.size()
  Errors {
    worst_input,
    worst,
    mean: Fraction(Int((total_error + count - 1) / count), mean_scale),
    mean_drift: Fraction(Int(total_drift / count), mean_scale),
  }
}

pub fn measure(pipeline: Pipeline) -> Errors {
  claim pipeline.tests(result.worst_input)
  claim result.worst.number() == pipeline.true_error(result.worst_input)
  claim every input: Input {
    if pipeline.tests(input) { is_within(pipeline, input, result.worst) }
  }

  claim never panics except ["deep recursion"]
  claim terminates

  measure_block(pipeline, pipeline.shades(), pipeline.opacities)
}
