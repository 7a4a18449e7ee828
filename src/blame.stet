// Splits one input's error among the steps that caused it.
import ./fraction { Fraction }
import ./pipeline { Input, Pipeline }
import ./rational { Rational, whole }

// A step's share is how far the output moves when that step starts to round, given that the steps
// before it round and those after it don't. So it includes whatever later steps do to magnify the
// rounding.
spec fn true_share(pipeline: Pipeline, input: Input, index: Int) -> Rational {
  require pipeline.tests(input), 0 <= index < pipeline.steps.size

  end = pipeline.steps.size
  pipeline.true_value(input, index + 1, end).minus(pipeline.true_value(input, index, end))
}

// The sum of the first `count` parts.
spec fn total(parts: [Fraction], count: Int) -> Rational {
  require 0 <= count <= parts.size

  if count == 0 { whole(0) } else { total(parts, count - 1).plus(parts[count - 1].number()) }
}

// Each share starts from where the one before it ended.
proof fn shares_add_up(pipeline: Pipeline, input: Input, parts: [Fraction], count: Int) {
  require pipeline.tests(input), 0 <= count <= parts.size, parts.size == pipeline.steps.size
  require every index, share in parts { share.number() == true_share(pipeline, input, index) }
  decreases count

  spec reached = pipeline.true_value(input, count, parts.size)
  spec reference = pipeline.true_reference(input)
  claim total(parts, count) == reached.minus(reference)

  if count == 0 {
    rational.minus_itself(reference)
  } else {
    shares_add_up(pipeline, input, parts, count - 1)
    rational.differences_join(reference, pipeline.true_value(input, count - 1, parts.size), reached)
  }
}

pub fn shares(pipeline: Pipeline, input: Input) -> List<Fraction> {
  require pipeline.tests(input)
  claim result.size == pipeline.steps.size
  claim every index, share in result { share.number() == true_share(pipeline, input, index) }

  // None of the error is left out, or counted twice.
  claim total(result, result.size) == pipeline.true_drift(input) by {
    shares_add_up(pipeline, input, result, result.size)
  }

  claim never panics except ["deep recursion"]
  claim terminates

  List.filled_by(
    pipeline.steps.size,
    index => pipeline.exact_after(input, index + 1).sub(pipeline.exact_after(input, index)),
  )
}

spec fn pushes_as_far(drift: Rational, share: Rational, other: Rational) -> Bool {
  if drift.top > 0 { other.is_at_most(share) } else { share.is_at_most(other) }
}

// A share that passes the leader also passes all those that the leader had.
proof fn overtaking(drift: Rational, leader: Rational, share: Rational) {
  require not pushes_as_far(drift, leader, share)
  claim every other: Rational {
    if pushes_as_far(drift, leader, other) { pushes_as_far(drift, share, other) }
  }
}

// Returns the index of the first step that pushes furthest in the direction of the drift, or none
// if the output is exact.
pub fn culprit(pipeline: Pipeline, input: Input) -> Size? {
  require pipeline.tests(input)
  spec drift = pipeline.true_drift(input)
  claim (result is none) == (drift.top == 0)
  claim if result is some(blamed) {
    blamed < pipeline.steps.size and every other in 0..pipeline.steps.size {
      pushes_as_far(drift, true_share(pipeline, input, blamed), true_share(pipeline, input, other))
    }
  }

  direction = pipeline.drift(input).sign()
  if direction == 0 { return none }
  pushes = shares(pipeline, input)
  var furthest = 0
  for index, push in pushes {
    invariant every earlier in pushes[..index] {
      pushes_as_far(drift, pushes[furthest].number(), earlier.number())
    }

    leader = pushes[furthest]
    is_further = if direction > 0 { leader.is_less(push) } else { push.is_less(leader) }
    if is_further {
      proof overtaking(drift, leader.number(), push.number())
      furthest = index
    }
  }

  furthest
}
