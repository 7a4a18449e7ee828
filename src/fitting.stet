// The answer of `fit`, which says what a search found.
import unicode
import ./goal { Goal }
import ./pipeline { Bits, Code, Input, Pipeline, max_bits }
import ./report
import ./round_trip
import ./search { Findings, Search }
import ./sweep
import ./wording { in_levels }

// `sizes` is empty unless the user listed some.
pub fn describe(search: Search, findings: Findings, sizes: [Bits]) -> Text {
  as_written = if search.goal.miss(search.written) is some(input) {
    "not met, since {miss_name(search.goal, search.written, input)}"
  } else {
    "met"
  }

  depths = wording.runs(findings.shared_depths.map(bits => Code(bits)))
  outcome = if findings.fit is some(fit) { found_fit(search, fit, sizes) } else { no_fit(search) }
  """
    Goal: {goal_name(search.goal)}{narrowed_range(search.written)}
    As written: {as_written}
    Shared depths that meet it: {if depths.is_empty() { "none" } else { depths.join(", ") }}

    {outcome}
    """
}

fn goal_name(goal: Goal) -> Text {
  match goal {
    :lossless => "a lossless round trip"
    :within(tolerance) => {
      unit = if tolerance.written == "1" { "level" } else { "levels" }
      "a worst error of at most {tolerance.written} {unit}"
    }
  }
}

// Names the tested opacities if some were left out, since a fit says nothing about those.
fn narrowed_range(pipeline: Pipeline) -> Text {
  is_narrowed = pipeline.uses_opacity() and pipeline.opacities.size() < 1 << pipeline.opacity_bits
  if is_narrowed { ", at {wording.opacity_range(pipeline)}" } else { "" }
}

fn miss_name(goal: Goal, pipeline: Pipeline, input: Input) -> Text {
  name = wording.input_name(pipeline, input)
  match goal {
    :lossless => "{name} comes back as {pipeline.output(input).code}"
    :within(tolerance) => {
      error = in_levels(pipeline.error(input), pipeline.output_bits())
      reads_as_miss = tolerance.levels.is_less(error.as_printed())
      "{name} is off by {if reads_as_miss { wording.levels(error) } else { wording.exact_levels(error) }}"
    }
  }
}

fn found_fit(search: Search, fit: Pipeline, sizes: [Bits]) -> Text {
  if sizes.is_empty() { return fitted_depths(search, fit) }
  sized = search.at_sizes(fit, sizes)
    else return fitted_depths(search, fit)
      + "No fit found at these sizes.\n"
      + untried_mixes(search, Set.of(sizes).size)

  fitted_depths(search, fit, sized)
    + report.worst_error_line(sized, sweep.measure(sized), "Worst error at these sizes")
}

// Has a `size` column only if it's given the fit at the user's sizes.
fn fitted_depths(search: Search, fit: Pipeline, sized: Pipeline? = none) -> Text {
  var headings: List<Text> = ["step", "written", "fitted"]
  var alignments: List<unicode.Align> = [:left, :right, :right]
  if sized is not none {
    headings.push("size")
    alignments.push(:right)
  }

  var rows: List<List<Text>> = [headings + ["with one bit fewer"]]
  for index, step in search.written.steps {
    var row: List<Text> = ["{index + 1}. {step.label}", "{step.bits}"]
    bits = fit.steps[index].bits
    row.push(if search.is_free(index) { "{bits}" } else { "kept" })
    if search.is_free(index) and sized is some(offered) { row.push("{offered.steps[index].bits}") }
    if search.is_free(index) and bits > 1 {
      narrower = fit.with_depth(index, bits - 1)
      input = search.goal.miss(narrower) else panic("a fit has a bit to spare")
      row.push(miss_name(search.goal, narrower, input))
    }

    rows.push(row)
  }

  depths = wording.indented(unicode.format_table(rows, alignments))
  "Fitted depths\n{depths}\n{report.worst_error_line(fit, sweep.measure(fit))}"
}

fn no_fit(search: Search) -> Text {
  widest = search.at_shared_depth(max_bits)
  input = search.goal.miss(widest) else panic("a shared depth meets the goal, and there's no fit")
  var text = "No fit found. At {max_bits} bits, {miss_name(search.goal, widest, input)}.\n"
  if search.goal is :lossless and round_trip.changes_by_design(widest, input) {
    text.add("It would change even with exact arithmetic.\n")
  }

  text + untried_mixes(search, max_bits)
}

// With one free step, or one depth to choose from, the shared depths are all the mixes there are.
fn untried_mixes(search: Search, depth_count: Int) -> Str {
  has_more = search.free_step_count() >= 2 and depth_count >= 2
  if has_more { "Not every mix of depths was tried.\n" } else { "" }
}
