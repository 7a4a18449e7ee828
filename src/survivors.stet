// Counts the shades that can still be told apart.
import ./pipeline { Code, Input, Pipeline }

// Returns how many different values these inputs have at the start, and then after each step.
pub fn count_by_step(pipeline: Pipeline, inputs: [Input]) -> List<Int> {
  List.filled_by(pipeline.steps.size + 1, steps => {
    Set.of(inputs.map(input => pipeline.stored_after(input, steps).code)).size
  })
}

// Returns how many different results these inputs would have with no rounding.
fn count_exact(pipeline: Pipeline, inputs: [Input]) -> Int {
  var values = inputs.map(input => pipeline.reference(input))
  values.sort_with((a, b) => a.is_less(b))
  var count = 0
  for index, value in values {
    if index == 0 or not value.equals(values[index - 1]) { count += 1 }
  }

  count
}

// The survivors at one opacity. `stored` has a count for the input, and then one for each step.
pub data Census { opacity: Code, stored: List<Int>, exact: Int }

pub fn take_census(pipeline: Pipeline, opacity: Code) -> Census {
  inputs = pipeline.inputs_at(opacity)
  Census { opacity, stored: count_by_step(pipeline, inputs), exact: count_exact(pipeline, inputs) }
}

// Returns the index of the first step that loses the most shades, or none if all of them survive.
pub fn most_merging_step(censuses: [Census], step_count: Size) -> Size? {
  lost = List.filled_by(step_count, index => {
    censuses.sum(census => census.stored[index] - census.stored[index + 1])
  })

  most = try lost.max()
  if most == 0 { none } else { lost.find(most) }
}
