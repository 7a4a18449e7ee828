// How the commands write numbers, inputs, steps and the lines that they share.
import ./fraction { Fraction }
import ./pipeline { Code, Input, Pipeline, Span, white }
import ./sweep { Errors }

pub fn signed(number: Fraction) -> Text {
  if number.sign() > 0 { "+{number.decimal()}" } else { number.decimal() }
}

pub fn levels(number: Fraction) -> Text {
  if number.equals(Fraction(1)) { "1 level" } else { "{number.decimal()} levels" }
}

// Adds the fraction, unless the number is whole.
pub fn exact_levels(number: Fraction) -> Text {
  if number.is_whole() { return levels(number) }
  "{levels(number)} (exactly {number.ratio_text()})"
}

// Returns " at opacity 3/255", or nothing if the opacity makes no difference.
pub fn at_opacity(pipeline: Pipeline, opacity: Code) -> Text {
  if pipeline.uses_opacity() { " at opacity {opacity}/{white(pipeline.opacity_bits)}" } else { "" }
}

pub fn opacity_range(pipeline: Pipeline) -> Text {
  span = pipeline.opacities
  "opacities {span.first} to {span.last} (of {white(pipeline.opacity_bits)})"
}

// Says why a pipeline isn't a round trip.
pub fn depth_change(pipeline: Pipeline) -> Text {
  "{pipeline.input_bits}-bit shades come out as {pipeline.output_bits()}-bit ones"
}

pub fn input_name(pipeline: Pipeline, input: Input) -> Text {
  "shade {input.shade}{at_opacity(pipeline, input.opacity)}"
}

pub fn worst_error_line(pipeline: Pipeline, errors: Errors, label: Str = "Worst error") -> Text {
  worst = exact_levels(pipeline.in_output_levels(errors.worst))
  "{label}: {worst}, from {input_name(pipeline, errors.worst_input)}\n"
}

pub fn step_name(pipeline: Pipeline, index: Size) -> Text {
  "step {index + 1} ({pipeline.steps[index].label})"
}

pub fn span_name(span: Span) -> Text {
  if span.size() == 1 { "{span.first}" } else { "{span.first}-{span.last}" }
}

// Names each run of neighbors among these rising codes, as in "1-3" and "7".
pub fn runs(codes: [Code]) -> List<Text> {
  var spans = List<Span>()
  for code in codes {
    if spans.last() is some(span) and span.last + 1 == code {
      spans[spans.size - 1].last = code
    } else {
      spans.push(Span { first: code, last: code })
    }
  }

  spans.map(span => span_name(span))
}

expect runs([1, 2, 3, 7, 9, 10]) == ["1-3", "7", "9-10"]

pub fn indented(text: Str) -> Text { text.lines().map(line => "  {line}\n").join("") }
