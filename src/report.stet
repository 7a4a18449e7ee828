// The report on a whole pipeline, a section at a time.
import ./pipeline { Pipeline, white }
import ./sweep { Errors }
import ./tracing
import ./wording { in_levels, indented }

pub fn full_report(pipeline: Pipeline) -> Text {
  errors = sweep.measure(pipeline)
  [coverage(pipeline), worst_error(pipeline, errors)].join("\n")
}

fn coverage(pipeline: Pipeline) -> Text {
  var inputs = "shades 0 to {pipeline.shades().last}"
  if pipeline.uses_opacity() {
    span = pipeline.opacities
    inputs.add(" at opacities {span.first} to {span.last} (of {white(pipeline.opacity_bits)})")
  }

  bits = pipeline.output_bits()
  """
    Tested {pipeline.input_count().with_commas()} inputs: {inputs}.
    Errors are in levels of the {bits}-bit output, where white is {white(bits)}.

    """
}

fn worst_error(pipeline: Pipeline, errors: Errors) -> Text {
  worst = in_levels(errors.worst, pipeline.output_bits())
  ratio = worst.lowest_terms()
  exactly = if ratio.contains("/") { " (exactly {ratio})" } else { "" }
  input = wording.input_name(pipeline, errors.worst_input)
  heading = "Worst error: {wording.levels(worst)}{exactly}, from {input}\n"
  if worst.sign() == 0 { return heading + indented("Every output is exact.") }
  mean = in_levels(errors.mean, pipeline.output_bits())
  heading
    + tracing.walk_through(pipeline, errors.worst_input)
    + indented("Over all inputs, the mean error is {mean.three_places()} levels.")
}
