// Finds where extra bits help most, by widening steps and measuring every input again.
import parallel
import unicode
import ./fraction { Fraction }
import ./pipeline { Bits, Pipeline, max_bits }
import ./sweep { Errors }
import ./wording

pub type Extra = Int where 1 <= it < max_bits

fn widened_bits(bits: Bits, extra: Extra) -> Bits { min(bits + extra, max_bits) }

// Keeps the results of the steps in first..end at more bits. The other steps keep their depths.
fn widened(pipeline: Pipeline, first: Size, end: Size, extra: Extra) -> Pipeline {
  var steps = copy pipeline.steps
  for index in first..end { steps[index].bits = widened_bits(steps[index].bits, extra) }
  Pipeline { ..pipeline, steps }
}

// Returns the index of the first of the lowest values, or none if none is below `baseline`.
fn best_improvement(values: [Fraction], baseline: Fraction) -> Size? {
  claim if result is some(best) {
    best < values.size
      and not baseline.number().is_at_most(values[best].number())
      and every value in values { values[best].number().is_at_most(value.number()) }
      and every earlier in values[..best] { not earlier.number().is_at_most(values[best].number()) }
  }

  claim if result is none {
    every value in values { baseline.number().is_at_most(value.number()) }
  }

  if values.is_empty() { return none }
  var best = 0
  for index, value in values {
    if value.is_less(values[best]) { best = index }
  }

  if values[best].is_less(baseline) { best } else { none }
}

// Returns the trials' mean errors. One that ties with the baseline's or an earlier trial's is made
// equal to it, so that it can't pass for an improvement.
fn comparable_means(trials: [Errors], baseline: Errors) -> List<Fraction> {
  var means: List<Fraction> = [baseline.mean]
  for trial in trials {
    means.push(means.first_where(earlier => sweep.means_tie(earlier, trial.mean)) else trial.mean)
  }

  means.split_off(1)
}

// `baseline` has the errors of the pipeline as it's written.
pub fn advise(pipeline: Pipeline, baseline: Errors, extra: Extra) -> Text {
  count = pipeline.steps.size
  var variants = List.filled_by(count, index => widened(pipeline, index, index + 1, extra))

  // One wide step does little good if the next one rounds the gain away.
  if count > 2 { variants.push(widened(pipeline, 0, count - 1, extra)) }
  results = parallel.map(variants, variant => sweep.measure(variant))
  trials = results[..count]
  var rows: List<List<Text>> = [["widened", "bits", "worst error", "mean error"]]
  rows.push(row(pipeline, "nothing", "", baseline))
  for index, step in pipeline.steps {
    bits = "{step.bits} to {widened_bits(step.bits, extra)}"
    rows.push(row(pipeline, "{index + 1}. {step.label}", bits, trials[index]))
  }

  if results.get(count) is some(together) {
    rows.push(row(pipeline, "steps 1 to {count - 1} together", "", together))
  }

  body = unicode.format_table(rows, [:left, :right, :right, :right])
    + verdict(pipeline, "worst", trials.map(trial => trial.worst), baseline.worst)
    + verdict(pipeline, "mean", comparable_means(trials, baseline), baseline.mean)
  "With {extra.with_noun("extra bit", "extra bits")}\n{wording.indented(body)}"
}

// Errors stay in levels of the original output, even if the last step is widened.
fn row(pipeline: Pipeline, name: Str, bits: Str, errors: Errors) -> List<Text> {
  worst = pipeline.in_output_levels(errors.worst)
  mean = pipeline.in_output_levels(errors.mean)
  [name, bits, worst.three_places(), mean.three_places()]
}

fn verdict(pipeline: Pipeline, measure: Str, trials: [Fraction], baseline: Fraction) -> Text {
  best = best_improvement(trials, baseline)
    else return "Widening just one step doesn't lower the {measure} error.\n"
  place = if best == pipeline.steps.size - 1 { ", the output" } else { "" }
  "Best for the {measure} error: {wording.step_name(pipeline, best)}{place}.\n"
}
