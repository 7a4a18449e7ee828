// What a fit has to achieve, and whether a pipeline does.
import parallel
import ./fraction { Fraction }
import ./pipeline { Code, Input, Pipeline }
import ./rational { Rational, whole }
import ./round_trip
import ./sweep

// The worst error that's allowed, in levels of the output, and how the user wrote it.
pub data Tolerance { levels: Fraction, written: Text }

// A percentage is refused, since it could be meant as a share of white and not of a level.
pub fn Tolerance.parse(written: Str) -> Tolerance? {
  if written.ends_with("%") { return none }
  Tolerance { levels: try Fraction.parse(written), written }
}

pub type Goal = lossless | within(Tolerance)

spec fn error_in_levels(pipeline: Pipeline, input: Input) -> Rational {
  require pipeline.tests(input)

  pipeline.true_error(input).times(whole((1 << pipeline.true_output(input).bits) - 1))
}

pub spec fn Goal.holds_at(self, pipeline: Pipeline, input: Input) -> Bool {
  pipeline.tests(input) and match self {
    :lossless => round_trip.comes_back(pipeline, input)
    :within(tolerance) => error_in_levels(pipeline, input).is_at_most(tolerance.levels.number())
  }
}

// Whether the goal is met at every tested shade and opacity.
pub spec fn Goal.holds(self, pipeline: Pipeline) -> Bool {
  opaque

  every input: Input {
    if pipeline.tests(input) { @holds_at(pipeline, input) }
  }
}

// Only a round trip can be lossless.
pub fn Goal.suits(self, pipeline: Pipeline) -> Bool {
  self is :within(_) or pipeline.is_round_trip()
}

fn Goal.allows(self, pipeline: Pipeline, input: Input) -> Bool {
  require pipeline.tests(input)
  claim result == @holds_at(pipeline, input)

  match self {
    :lossless => @suits(pipeline) and pipeline.output(input).code == input.shade
    :within(tolerance) => {
      not tolerance.levels.is_less(pipeline.in_output_levels(pipeline.error(input)))
    }
  }
}

fn Goal.first_miss_at(self, pipeline: Pipeline, opacity: Code) -> Input? {
  require pipeline.opacities.has(opacity)
  claim if result is some(input) { pipeline.tests(input) and not @holds_at(pipeline, input) }
  claim if result is none {
    every input: Input {
      if pipeline.tests(input) and input.opacity == opacity { @holds_at(pipeline, input) }
    }
  }

  for shade in 0..pipeline.shades().size() {
    input = Input { shade, opacity }
    if not @allows(pipeline, input) { return input }
  }

  none
}

// `suspects` has the inputs that missed at other depths, and gains any new one. They're tried
// first, since they usually miss again, but a pipeline only passes once every input has been tried.
pub fn Goal.is_met_by(self, pipeline: Pipeline, edit suspects: List<Input>) -> Bool {
  claim result == @holds(pipeline)

  if suspects.any(input => pipeline.tests(input) and not @allows(pipeline, input)) { return false }
  span = pipeline.opacities
  misses = parallel.filled_by(span.size(), row => @first_miss_at(pipeline, span.first + row))
  for miss in misses {
    if miss is some(input) {
      suspects.push(input)
      return false
    }
  }

  prove every input: Input {
    if pipeline.tests(input) { @holds_at(pipeline, input) }
  } by {
    prove misses[input.opacity - span.first] is none
  }

  true
}

proof fn worst_input_decides(goal: Goal, pipeline: Pipeline, worst: Input) {
  require goal is :within(_), pipeline.tests(worst)
  require every input: Input {
    if pipeline.tests(input) {
      pipeline.true_error(input).is_at_most(pipeline.true_error(worst))
    }
  }

  claim every input: Input {
    if pipeline.tests(input) and goal.holds_at(pipeline, worst) { goal.holds_at(pipeline, input) }
  } by {
    white = (1 << pipeline.output_bits()) - 1
    rational.scaling_keeps_order(pipeline.true_error(input), pipeline.true_error(worst), white)
    if goal is :within(tolerance) {
      rational.order_is_transitive(
        error_in_levels(pipeline, input),
        error_in_levels(pipeline, worst),
        tolerance.levels.number(),
      )
    }
  }
}

// Returns none if the goal is met, and otherwise the input that a report would name: the first that
// changes, or the worst.
pub fn Goal.miss(self, pipeline: Pipeline) -> Input? {
  require @suits(pipeline)
  claim (result is none) == @holds(pipeline)
  claim if result is some(input) { pipeline.tests(input) and not @holds_at(pipeline, input) }

  match self {
    :lossless => if round_trip.verdict(pipeline) is :lossy(input) { input } else { none }
    :within(_) => {
      worst = sweep.measure(pipeline).worst_input
      proof worst_input_decides(self, pipeline, worst)
      if @allows(pipeline, worst) { none } else { worst }
    }
  }
}
