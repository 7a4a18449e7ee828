// Checks whether a pipeline gives every shade back.
import ./pipeline { Code, Input, Pipeline, white }

pub type Verdict =
  | lossless
  | lossy(first_changed: Input)
  | not_a_round_trip  // The output has another depth than the input.

pub spec fn comes_back(pipeline: Pipeline, input: Input) -> Bool {
  pipeline.tests(input)
    and pipeline.true_output(input).code == input.shade
    and pipeline.true_output(input).bits == pipeline.input_bits
}

pub fn verdict(pipeline: Pipeline) -> Verdict {
  claim (result is :not_a_round_trip) == not pipeline.is_round_trip()
  claim if result is :lossless {
    every input: Input {
      if pipeline.tests(input) { comes_back(pipeline, input) }
    }
  }

  claim if result is :lossy(input) { pipeline.tests(input) and not comes_back(pipeline, input) }
  claim never panics except ["deep recursion"]
  claim terminates

  if not pipeline.is_round_trip() { return :not_a_round_trip }
  for opacity in pipeline.opacities.first..pipeline.opacities.last + 1 {
    for shade in 0..pipeline.shades().size() {
      // Every input that has been tried so far came back.
      invariant every tried: Input {
        if pipeline.tests(tried)
            and (tried.opacity < opacity or (tried.opacity == opacity and tried.shade < shade)) {
          comes_back(pipeline, tried)
        }
      }

      input = Input { shade, opacity }
      if pipeline.output(input).code != shade { return :lossy(input) }
    }
  }

  :lossless
}

// Whether the shade comes back if nothing but the output is rounded.
spec fn comes_back_if_exact(pipeline: Pipeline, input: Input) -> Bool {
  require pipeline.tests(input)

  last = pipeline.steps[pipeline.steps.size - 1]
  last.rounding.rounded(pipeline.true_reference(input), (1 << last.bits) - 1) == input.shade
}

// Whether the input would change even with exact arithmetic, which still has to round the output.
pub fn changes_if_exact(pipeline: Pipeline, input: Input) -> Bool {
  require pipeline.tests(input), pipeline.is_round_trip()
  claim result == not comes_back_if_exact(pipeline, input)

  last = pipeline.steps[pipeline.steps.size - 1]
  pipeline.reference(input).round(white(last.bits), last.rounding) != input.shade
}

// `changed_if_exact` counts the changed inputs that would change even with exact arithmetic.
pub data Losses { changed: Int = 0, changed_if_exact: Int = 0, lossless_opacities: List<Code> = [] }

pub fn count_losses(pipeline: Pipeline) -> Losses {
  require pipeline.is_round_trip()

  var losses = Losses {}
  for opacity in pipeline.opacities.first..=pipeline.opacities.last {
    changed =
      pipeline.inputs_at(opacity).filter(input => pipeline.output(input).code != input.shade)
    if changed.is_empty() { losses.lossless_opacities.push(opacity) }
    losses.changed += changed.size
    losses.changed_if_exact += changed.count(input => changes_if_exact(pipeline, input))
  }

  losses
}
