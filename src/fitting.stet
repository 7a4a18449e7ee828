// The answer of `fit`, which says what a search found.
import unicode
import ./goal { Goal }
import ./offer { Offer }
import ./pipeline { Bits, Code, Input, Pipeline, max_bits }
import ./round_trip
import ./search { Search }
import ./sweep
import ./wording

pub fn describe(search: Search, shared_depths: [Bits], offer: Offer) -> Text {
  as_written = if search.goal.miss(search.written) is some(input) {
    "not met, since {miss_name(search.goal, search.written, input)}"
  } else {
    "met"
  }

  depths = wording.runs(shared_depths.map(bits => Code(bits)))
  """
    Goal: {goal_name(search.goal)}{narrowed_range(search.written)}
    As written: {as_written}
    Shared depths that meet it: {if depths.is_empty() { "none" } else { depths.join(", ") }}

    {outcome(search, offer)}
    """
}

fn goal_name(goal: Goal) -> Text {
  match goal {
    :lossless => "a lossless round trip"
    :within(tolerance) => {
      unit = if tolerance.written == "1" { "level" } else { "levels" }
      "a worst error of at most {tolerance.written} {unit}"
    }
  }
}

// Names the tested opacities if some were left out, since a fit says nothing about those.
fn narrowed_range(pipeline: Pipeline) -> Text {
  is_narrowed = pipeline.uses_opacity() and pipeline.opacities.size() < 1 << pipeline.opacity_bits
  if is_narrowed { ", at {wording.opacity_range(pipeline)}" } else { "" }
}

fn miss_name(goal: Goal, pipeline: Pipeline, input: Input) -> Text {
  name = wording.input_name(pipeline, input)
  match goal {
    :lossless => "{name} comes back as {pipeline.output(input).code}"
    :within(tolerance) => {
      error = pipeline.in_output_levels(pipeline.error(input))
      reads_as_miss = tolerance.levels.is_less(error.as_printed())
      "{name} is off by {if reads_as_miss { wording.levels(error) } else { wording.exact_levels(error) }}"
    }
  }
}

fn outcome(search: Search, offer: Offer) -> Text {
  match offer {
    :no_fit => no_fit(search)
    :fitted(fit) => fitted_depths(search, fit, [("fitted", fit)])
    :sized(fit, sized) => {
      fitted_depths(search, fit, [("fitted", fit), ("size", sized)])
        + wording.worst_error_line(sized, sweep.measure(sized), "Worst error at these sizes")
    }
    :no_fit_at_sizes(fit, different_sizes) => {
      fitted_depths(search, fit, [("fitted", fit)])
        + "No fit found at these sizes.\n"
        + untried_mixes(search, different_sizes)
    }
  }
}

// Each of the columns has a heading, and the pipeline whose depths go below it.
fn fitted_depths(search: Search, fit: Pipeline, columns: [(Str, Pipeline)]) -> Text {
  headings = columns.map(((heading, _)) => "{heading}")
  var rows: List<List<Text>> = [["step", "written"] + headings + ["with one bit fewer"]]
  for index, step in search.written.steps {
    var row: List<Text> = ["{index + 1}. {step.label}", "{step.bits}"]
    if search.is_free(index) {
      for (_, depths) in columns { row.push("{depths.steps[index].bits}") }
      if miss_with_one_bit_fewer(search.goal, fit, index) is some(miss) { row.push(miss) }
    } else {
      row.push("kept")
    }

    rows.push(row)
  }

  alignments: List<unicode.Align> = [:left, :right] + List.filled(columns.size, :right)
  listing = wording.indented(unicode.format_table(rows, alignments))
  "Fitted depths\n{listing}\n{wording.worst_error_line(fit, sweep.measure(fit))}"
}

// Returns none if this free step has just 1 bit.
fn miss_with_one_bit_fewer(goal: Goal, fit: Pipeline, index: Size) -> Text? {
  narrower = fit.with_depth(index, try Bits.of(fit.steps[index].bits - 1))
  input = goal.miss(narrower) else panic("a fit has a bit to spare")
  miss_name(goal, narrower, input)
}

fn no_fit(search: Search) -> Text {
  widest = search.at_shared_depth(max_bits)
  input = search.goal.miss(widest) else panic("a shared depth meets the goal, and there's no fit")
  var text = "No fit found. At {max_bits} bits, {miss_name(search.goal, widest, input)}.\n"
  if search.goal is :lossless and round_trip.changes_if_exact(widest, input) {
    text.add("It would change even with exact arithmetic.\n")
  }

  text + untried_mixes(search, max_bits)
}

// With one free step, or one depth to choose from, the shared depths are all the mixes there are.
fn untried_mixes(search: Search, depth_count: Int) -> Str {
  has_more = search.free_step_count() >= 2 and depth_count >= 2
  if has_more { "Not every mix of depths was tried.\n" } else { "" }
}
