// Counts the shades that can still be told apart.
import ./distinct { different }
import ./pipeline { Code, Input, Pipeline }

// How many different codes these inputs have after this many steps.
pub spec fn true_count(pipeline: Pipeline, inputs: [Input], steps: Int) -> Int {
  require pipeline.tests_all(inputs), 0 <= steps <= pipeline.steps.size

  different(inputs.map(input => Int(pipeline.true_stored(input, steps).code))).size
}

// How many different references these inputs have.
spec fn true_exact_count(pipeline: Pipeline, inputs: [Input]) -> Int {
  require pipeline.tests_all(inputs)

  different(inputs.map(input => pipeline.true_reference(input))).size
}

fn count_stored(pipeline: Pipeline, inputs: [Input], steps: Size) -> Int {
  require pipeline.tests_all(inputs), steps <= pipeline.steps.size
  claim result == true_count(pipeline, inputs, steps)

  codes = inputs.map(input => Int(pipeline.stored_after(input, steps).code))
  distinct.count_whole_numbers(codes)
}

// Returns how many different values these inputs have at the start, and then after each step.
pub fn count_by_step(pipeline: Pipeline, inputs: [Input]) -> List<Int> {
  require pipeline.tests_all(inputs)
  claim result.size == pipeline.steps.size + 1
  claim every steps, count in result { count == true_count(pipeline, inputs, steps) }

  List.filled_by(pipeline.steps.size + 1, steps => count_stored(pipeline, inputs, steps))
}

// Returns how many different results these inputs would have with no rounding.
fn count_exact(pipeline: Pipeline, inputs: [Input]) -> Int {
  require pipeline.tests_all(inputs)
  claim result == true_exact_count(pipeline, inputs)

  values = inputs.map(input => pipeline.reference(input))
  distinct.count_fractions(values)
}

// The survivors at one opacity. `stored` has a count for the input, and then one for each step.
pub data Census { opacity: Code, stored: List<Int>, exact: Int }

pub fn take_census(pipeline: Pipeline, opacity: Code) -> Census {
  require pipeline.opacities.has(opacity)
  spec all_shades = pipeline.inputs_at(opacity)
  claim result.opacity == opacity and result.stored.size == pipeline.steps.size + 1
  claim every steps, count in result.stored { count == true_count(pipeline, all_shades, steps) }
  claim result.exact == true_exact_count(pipeline, all_shades)
  claim never panics except ["deep recursion", distinct.sort_is_broken]
  claim terminates

  inputs = pipeline.inputs_at(opacity)
  Census { opacity, stored: count_by_step(pipeline, inputs), exact: count_exact(pipeline, inputs) }
}

// Returns the index of the first step that loses the most shades, or none if all of them survive.
pub fn most_merging_step(censuses: [Census], step_count: Size) -> Size? {
  lost = List.filled_by(step_count, index => {
    censuses.sum(census => census.stored[index] - census.stored[index + 1])
  })

  most = try lost.max()
  if most == 0 { none } else { lost.find(most) }
}
