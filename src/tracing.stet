// Shows what each step does to one input.
import unicode
import ./blame
import ./pipeline { Code, Input, Pipeline, in_levels, white }
import ./wording

pub fn walk_through(pipeline: Pipeline, input: Input) -> Text {
  var rows: List<List<Text>> = [["step", "round", "reference", "unrounded", "stored", "blame"]]
  opacity = pipeline.opacity_value(input.opacity)
  shares = blame.shares(pipeline, input)
  var reference = pipeline.stored_after(input, 0).value()
  for index, step in pipeline.steps {
    reference = step.operation.apply(reference, opacity)
    unrounded = step.operation.apply(pipeline.stored_after(input, index).value(), opacity)
    rows.push([
      "{index + 1}. {step.label}",
      step.rounding.name,
      in_levels(reference, step.bits).decimal(),
      in_levels(unrounded, step.bits).decimal(),
      "{pipeline.stored_after(input, index + 1).code}/{white(step.bits)}",
      wording.signed(pipeline.in_output_levels(shares[index])),
    ])
  }

  steps = unicode.format_table(rows, [:left, :left, :right, :right, :right, :right])
  wording.indented(steps + verdict(pipeline, input))
}

fn verdict(pipeline: Pipeline, input: Input) -> Text {
  output = pipeline.output(input)
  culprit = blame.culprit(pipeline, input) else return "The output, {output.code}, is exact."
  drift = pipeline.in_output_levels(pipeline.drift(input))
  direction = if drift.sign() > 0 { "light" } else { "dark" }
  """
    The output, {output.code}, is {wording.levels(drift.abs())} too {direction}.
    Most to blame: {wording.step_name(pipeline, culprit)}.
    """
}

// Traces each of the shades, which may be the channels of one color.
pub fn trace_shades(pipeline: Pipeline, shades: [Code], opacity: Code) -> Text {
  inputs = shades.map(shade => Input { shade, opacity })
  var sections = inputs.map(input => {
    "Trace of {wording.input_name(pipeline, input)}\n{walk_through(pipeline, input)}"
  })

  if inputs.size > 1 {
    outputs = inputs.map(input => pipeline.output(input).code)
    sections.push("Together, {as_color(shades)} comes out as {as_color(outputs)}.\n")
  }

  sections.join("\n")
}

fn as_color(codes: [Code]) -> Text { "({codes.map(code => "{code}").join(", ")})" }
