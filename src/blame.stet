// Splits one input's error among the steps that caused it.
import ./fraction { Fraction }
import ./pipeline { Input, Pipeline }

// A step's share is how far the output moves when that step starts to round, given that the steps
// before it round and those after it don't. So it includes whatever later steps do to magnify the
// rounding, and the shares add up to the drift.
pub fn shares(pipeline: Pipeline, input: Input) -> List<Fraction> {
  List.filled_by(
    pipeline.steps.size,
    index => pipeline.exact_after(input, index + 1).sub(pipeline.exact_after(input, index)),
  )
}

// Returns the index of the first step that pushes furthest in the direction of the drift, or none
// if the output is exact.
pub fn culprit(pipeline: Pipeline, input: Input) -> Size? {
  direction = pipeline.drift(input).sign()
  if direction == 0 { return none }
  pushes = shares(pipeline, input).map(share => share.mul(Fraction(direction)))
  var largest = 0
  for index, push in pushes {
    if pushes[largest].is_less(push) { largest = index }
  }

  largest
}
