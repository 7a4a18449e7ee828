// What a fit has to achieve, and whether a pipeline does.
import parallel
import ./fraction { Fraction }
import ./pipeline { Code, Input, Pipeline }
import ./round_trip
import ./sweep
import ./wording { in_levels }

// The worst error that's allowed, in levels of the output, and how the user wrote it.
pub data Tolerance { levels: Fraction, written: Text }

// A percentage is refused, since it could be meant as a share of white and not of a level.
pub fn Tolerance.parse(written: Str) -> Tolerance? {
  if written.ends_with("%") { return none }
  Tolerance { levels: try Fraction.parse(written), written }
}

pub type Goal = lossless | within(Tolerance)

// Only a round trip can be lossless.
pub fn Goal.suits(self, pipeline: Pipeline) -> Bool {
  self is :within(_) or pipeline.output_bits() == pipeline.input_bits
}

fn Goal.allows(self, pipeline: Pipeline, input: Input) -> Bool {
  require pipeline.tests(input)

  match self {
    :lossless => @suits(pipeline) and pipeline.output(input).code == input.shade
    :within(tolerance) => {
      not tolerance.levels.is_less(in_levels(pipeline.error(input), pipeline.output_bits()))
    }
  }
}

fn Goal.first_miss_at(self, pipeline: Pipeline, opacity: Code) -> Input? {
  require pipeline.opacities.has(opacity)

  pipeline.inputs_at(opacity).first_where(input => not @allows(pipeline, input))
}

// `suspects` has the inputs that missed at other depths, and gains any new one. They're tried
// first, since they usually miss again, but a pipeline only passes once every input has been tried.
pub fn Goal.is_met_by(self, pipeline: Pipeline, edit suspects: List<Input>) -> Bool {
  if suspects.any(input => pipeline.tests(input) and not @allows(pipeline, input)) { return false }
  span = pipeline.opacities
  opacities = List.filled_by(span.size(), row => Code(span.first + row))
  row = parallel.find_where(opacities, opacity => @first_miss_at(pipeline, opacity) is not none)
    else return true
  suspects.push(@first_miss_at(pipeline, opacities[row]) else panic("this row has a miss"))
  false
}

// Returns none if the goal is met, and otherwise the input that a report would name: the first that
// changes, or the worst.
pub fn Goal.miss(self, pipeline: Pipeline) -> Input? {
  require @suits(pipeline)

  match self {
    :lossless => if round_trip.verdict(pipeline) is :lossy(input) { input } else { none }
    :within(_) => {
      worst = sweep.measure(pipeline).worst_input
      if @allows(pipeline, worst) { none } else { worst }
    }
  }
}
