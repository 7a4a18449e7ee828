// What a fit has to achieve, and whether a pipeline does.
import ./fraction { Fraction }
import ./pipeline { Input, Pipeline }
import ./round_trip
import ./sweep
import ./wording { in_levels }

// The worst error that's allowed, in levels of the output, and how the user wrote it.
pub data Tolerance { levels: Fraction, written: Text }

// A percentage is refused, since it could be meant as a share of white and not of a level.
pub fn Tolerance.parse(written: Str) -> Tolerance? {
  if written.ends_with("%") { return none }
  Tolerance { levels: try Fraction.parse(written), written }
}

pub type Goal = lossless | within(Tolerance)

// Only a round trip can be lossless.
pub fn Goal.suits(self, pipeline: Pipeline) -> Bool {
  self is :within(_) or pipeline.output_bits() == pipeline.input_bits
}

fn Goal.allows(self, pipeline: Pipeline, input: Input) -> Bool {
  require pipeline.tests(input)

  match self {
    :lossless => @suits(pipeline) and pipeline.output(input).code == input.shade
    :within(tolerance) => {
      not tolerance.levels.is_less(in_levels(pipeline.error(input), pipeline.output_bits()))
    }
  }
}

pub fn Goal.is_met_by(self, pipeline: Pipeline) -> Bool {
  for opacity in pipeline.opacities.first..pipeline.opacities.last + 1 {
    if not pipeline.inputs_at(opacity).all(input => @allows(pipeline, input)) { return false }
  }

  true
}

// Returns none if the goal is met, and otherwise the input that a report would name: the first that
// changes, or the worst.
pub fn Goal.miss(self, pipeline: Pipeline) -> Input? {
  require @suits(pipeline)

  match self {
    :lossless => if round_trip.verdict(pipeline) is :lossy(input) { input } else { none }
    :within(_) => {
      worst = sweep.measure(pipeline).worst_input
      if @allows(pipeline, worst) { none } else { worst }
    }
  }
}
