// The report on a whole pipeline, a section at a time.
import parallel
import unicode
import ./extra_bits { Extra }
import ./maps
import ./pipeline { Code, Input, Pipeline, Span, white }
import ./round_trip
import ./survivors { Census }
import ./sweep { Errors }
import ./tracing
import ./wording { indented }

pub fn full_report(pipeline: Pipeline, extra: Extra) -> Text {
  errors = sweep.measure(pipeline)
  [
    coverage(pipeline),
    worst_error(pipeline, errors),
    maps.draw(pipeline),
    losslessness(pipeline),
    surviving_shades(pipeline),
    extra_bits.advise(pipeline, errors, extra),
  ].join("\n")
}

fn tested_inputs(pipeline: Pipeline) -> Text {
  var inputs = "shades 0 to {pipeline.shades().last}"
  if pipeline.uses_opacity() { inputs.add(" at {wording.opacity_range(pipeline)}") }
  inputs
}

fn coverage(pipeline: Pipeline) -> Text {
  bits = pipeline.output_bits()
  """
    Tested {pipeline.input_count().with_commas()} inputs: {tested_inputs(pipeline)}.
    Errors are in levels of the {bits}-bit output, where white is {white(bits)}.

    """
}

fn worst_error(pipeline: Pipeline, errors: Errors) -> Text {
  heading = wording.worst_error_line(pipeline, errors)
  if errors.worst.sign() == 0 { return heading + indented("Every output is exact.") }
  mean = pipeline.in_output_levels(errors.mean)
  heading
    + tracing.walk_through(pipeline, errors.worst_input)
    + indented("Over all inputs, the mean error is {mean.three_places()} levels.")
}

fn losslessness(pipeline: Pipeline) -> Text {
  match round_trip.verdict(pipeline) {
    :lossless => "Round trip: lossless\n  All of {tested_inputs(pipeline)} come back unchanged.\n"
    :lossy(example) => "Round trip: lossy\n{indented(losses(pipeline, example))}"
    :not_a_round_trip => "Round trip: none, since {wording.depth_change(pipeline)}\n"
  }
}

fn losses(pipeline: Pipeline, example: Input) -> Text {
  counts = round_trip.count_losses(pipeline)
  name = wording.input_name(pipeline, example)
  var text =
    "Inputs that change: {counts.changed.with_commas()} of {pipeline.input_count().with_commas()}. "
  text.add("The first is {name}, which comes back as {pipeline.output(example).code}.\n")
  if counts.changed_if_exact > 0 {
    text.add(
      "Of those, {counts.changed_if_exact.with_commas()} would change even with exact arithmetic.\n"
    )
  }

  if counts.lossless_opacities.size > 0 {
    opacities = wording.runs(counts.lossless_opacities).join(", ")
    text.add("Opacities where every shade comes back: {opacities}.\n")
  }

  text
}

fn surviving_shades(pipeline: Pipeline) -> Text {
  span = pipeline.opacities
  censuses =
    parallel.filled_by(span.size(), row => survivors.take_census(pipeline, span.first + row))
  var headings = List.filled_by(pipeline.steps.size, index => "after step {index + 1}")
  headings.push("if exact")
  if pipeline.uses_opacity() { headings.insert(0, "opacity") }
  rows = [headings] + censuses
    .filter(census => is_listed(span, census.opacity))
    .map(census => census_row(pipeline, census))
  verdict = if survivors.most_merging_step(censuses, pipeline.steps.size) is some(index) {
    "Most to blame for merged shades: {wording.step_name(pipeline, index)}."
  } else {
    "No shades merge."
  }

  counts = unicode.format_table(rows, List.filled(headings.size, :right))
  "Surviving shades, out of {pipeline.shades().size()}\n{indented(counts + verdict)}"
}

// The counts change fastest among the faintest layers, so the table doubles the opacity each time.
fn is_listed(span: Span, opacity: Code) -> Bool {
  opacity == span.first or opacity == span.last or (opacity & (opacity - 1)) == 0
}

fn census_row(pipeline: Pipeline, census: Census) -> List<Text> {
  var cells = census.stored[1..].map(count => "{count}")
  cells.push("{census.exact}")
  if pipeline.uses_opacity() { cells.insert(0, "{census.opacity}") }
  cells
}
