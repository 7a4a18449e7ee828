// Searches for depths that meet a goal, where no one step has a bit to spare. Another mix of depths
// may have fewer bits in total, or work where none is found. More bits can be worse, so no depth is
// ruled in or out by its neighbors.
import ./goal { Goal }
import ./pipeline { Bits, Input, Pipeline, Step, max_bits }

// `kept` has the indexes of the steps that the user asked to leave alone.
pub data Search { written: Pipeline, goal: Goal, kept: List<Size> }

pub data Findings { shared_depths: List<Bits>, fit: Pipeline? }

// The depths that a search may give to free steps.
type Choice = any_depth | sizes([Bits])

fn Choice.has(self, bits: Bits) -> Bool {
  match self {
    :any_depth => true
    :sizes(sizes) => sizes.has(bits)
  }
}

// What the claims mean by a free step: one that's neither listed as kept nor the last. It mustn't
// call `is_free`, or the claims would share that function's slips.
spec fn Search.may_change(self, index: Int) -> Bool {
  0 <= index < @written.steps.size and not @kept.has(index) and index != @written.steps.size - 1
}

// Whether the step's depth may change. The last step's never does, since it's the output's.
pub fn Search.is_free(self, index: Int) -> Bool {
  0 <= index < @written.steps.size - 1 and not @kept.has(index)
}

pub fn Search.free_step_count(self) -> Int {
  List.filled_by(@written.steps.size, index => index).count(index => @is_free(index))
}

// Whether the pipeline is the one that was written, apart from the depths of free steps.
spec fn Search.permits(self, pipeline: Pipeline) -> Bool {
  pipeline.steps.size == @written.steps.size
    and pipeline == Pipeline { ..@written, steps: pipeline.steps }
    and every index, step in @written.steps {
      pipeline.steps[index]
        == if @may_change(index) { Step { ..step, bits: pipeline.steps[index].bits } } else { step }
    }
}

// Whether every free step has a depth that may be chosen. The search runs this to choose its
// starts.
fn Search.keeps_to(self, pipeline: Pipeline, choice: Choice) -> Bool {
  every index, step in pipeline.steps { not @is_free(index) or choice.has(step.bits) }
}

// Whether this step misses the goal at every choice below `bits`, with the others as they stand.
spec fn Search.needs(self, pipeline: Pipeline, index: Int, bits: Bits, choice: Choice) -> Bool {
  0 <= index < pipeline.steps.size and every fewer in 1..bits {
    if choice.has(fewer) { not @goal.holds(pipeline.with_depth(index, fewer)) }
  }
}

spec fn Search.is_fit(self, pipeline: Pipeline, choice: Choice) -> Bool {
  @permits(pipeline) and @goal.holds(pipeline) and every index, step in pipeline.steps {
    if @may_change(index) {
      choice.has(step.bits) and @needs(pipeline, index, step.bits, choice)
    }
  }
}

pub fn Search.at_shared_depth(self, bits: Bits) -> Pipeline {
  claim @permits(result)
  claim every index, step in result.steps {
    if @may_change(index) { step.bits == bits }
  }

  var shared = copy @written
  for index in 0..@written.steps.size {
    if @is_free(index) { shared.steps[index].bits = bits }
  }

  shared
}

fn Search.shared_depths(self, choice: Choice, edit suspects: List<Input>) -> List<Bits> {
  claim every bits in 1..=32 {
    result.has(bits) == (choice.has(bits) and @goal.holds(@at_shared_depth(bits)))
  }

  var depths = List<Bits>()
  for bits in 1..max_bits + 1 {
    if choice.has(bits) and @goal.is_met_by(@at_shared_depth(bits), edit suspects) {
      depths.push(bits)
    }
  }

  depths
}

// Returns the fewest bits that meet the goal at this step, if that's fewer than it has.
fn Search.smaller_depth(
  self,
  pipeline: Pipeline,
  index: Size,
  choice: Choice,
  edit suspects: List<Input>,
) -> Bits? {
  require index < pipeline.steps.size
  claim @needs(pipeline, index, result else pipeline.steps[index].bits, choice)
  claim if result is some(bits) {
    bits < pipeline.steps[index].bits
      and choice.has(bits)
      and @goal.holds(pipeline.with_depth(index, bits))
  }

  for bits in 1..pipeline.steps[index].bits {
    if choice.has(bits) and @goal.is_met_by(pipeline.with_depth(index, bits), edit suspects) {
      return bits
    }
  }

  none
}

fn Search.trimmed(
  self,
  take start: Pipeline,
  choice: Choice,
  edit suspects: List<Input>,
) -> Pipeline {
  proved require @permits(start), @keeps_to(start, choice), @goal.holds(start)
  claim @is_fit(result, choice)

  var fit = start
  loop {
    invariant @permits(fit) and @keeps_to(fit, choice) and @goal.holds(fit)
    decreases total_bits(fit)

    spec before = total_bits(fit)
    var has_changed = false
    for index in 0..@written.steps.size {
      // Each change drops a bit, and with no change, the steps so far have none to spare.
      invariant if has_changed { total_bits(fit) < before } else { total_bits(fit) == before }
      invariant has_changed or every done in 0..index {
        if @is_free(done) { @needs(fit, done, fit.steps[done].bits, choice) }
      }

      if @is_free(index) and @smaller_depth(fit, index, choice, edit suspects) is some(bits) {
        fit = fit.with_depth(index, bits)
        has_changed = true
      }
    }

    if not has_changed { return fit }
  }
}

fn total_bits(pipeline: Pipeline) -> Int { pipeline.steps.sum(step => Int(step.bits)) }

fn Search.among(self, choice: Choice) -> Findings {
  claim every bits in 1..=32 {
    result.shared_depths.has(bits) == (choice.has(bits) and @goal.holds(@at_shared_depth(bits)))
  }

  claim if result.fit is some(fit) { @is_fit(fit, choice) }
  claim (result.fit is none)
    == (result.shared_depths.is_empty()
      and not (@keeps_to(@written, choice) and @goal.holds(@written)))

  var suspects = List<Input>()
  shared_depths = @shared_depths(choice, edit suspects)

  // The shared depth comes first, so that it wins a tie.
  var fits = List<Pipeline>()
  if shared_depths.first() is some(bits) {
    fits.push(@trimmed(@at_shared_depth(bits), choice, edit suspects))
  }

  if @keeps_to(@written, choice) and @goal.is_met_by(@written, edit suspects) {
    fits.push(@trimmed(@written, choice, edit suspects))
  }

  Findings { shared_depths, fit: fits.min_by(fit => total_bits(fit)) }
}

pub fn Search.run(self) -> Findings {
  claim every bits in 1..=32 {
    result.shared_depths.has(bits) == @goal.holds(@at_shared_depth(bits))
  }

  claim if result.fit is some(fit) { @is_fit(fit, :any_depth) }
  claim (result.fit is none) == (result.shared_depths.is_empty() and not @goal.holds(@written))
  claim terminates

  @among(:any_depth)
}

// Whether every free step has one of the sizes. `keeps_to` asks the same, but it's code that the
// search runs, so the promises about sizes use this, and a slip there can't change what they say.
spec fn Search.has_sizes(self, pipeline: Pipeline, sizes: [Bits]) -> Bool {
  every index, step in pipeline.steps {
    if @may_change(index) { sizes.has(step.bits) }
  }
}

// Whether each free step has the smallest of the sizes that are at least its depth in the fit.
spec fn Search.is_rounded_up(self, sized: Pipeline, fit: Pipeline, sizes: [Bits]) -> Bool {
  sized.steps.size == fit.steps.size and every index, step in fit.steps {
    if @may_change(index) {
      bits = sized.steps[index].bits
      sizes.has(bits)
        and bits >= step.bits
        and every size in sizes { not (step.bits <= size < bits) }
    }
  }
}

// Returns the smallest size that has at least this many bits.
fn size_for(bits: Bits, sizes: [Bits]) -> Bits? { sizes.filter(size => size >= bits).min() }

// Returns none if a free step has more bits than the largest size.
fn Search.rounded_up(self, fit: Pipeline, sizes: [Bits]) -> Pipeline? {
  claim if @permits(fit) and result is some(sized) {
    @permits(sized) and @is_rounded_up(sized, fit, sizes)
  }

  claim (result is none) == any index, step in fit.steps {
    @may_change(index) and every size in sizes { size < step.bits }
  }

  var sized = copy fit
  for index, step in fit.steps {
    if @is_free(index) { sized.steps[index].bits = try size_for(step.bits, sizes) }
  }

  sized
}

// Rounds a fit's free steps up to these sizes. The extra bits can make it miss the goal, so that's
// checked again. If rounding up won't do, it searches again with only these sizes.
pub fn Search.at_sizes(self, fit: Pipeline, sizes: [Bits]) -> Pipeline? {
  claim if result is some(sized) { @goal.holds(sized) }
  claim if @permits(fit) and result is some(sized) { @permits(sized) and @has_sizes(sized, sizes) }

  claim if @rounded_up(fit, sizes) is some(sized) and @goal.holds(sized) {
    result == sized
  } else {
    if result is some(sized) { @is_fit(sized, :sizes(sizes)) }
  }

  // Sizes aren't turned down if one works as a shared depth, or the file already works at them.
  claim every size in sizes {
    if @goal.holds(@at_shared_depth(size)) { result is not none }
  }

  claim if @goal.holds(@written) and @has_sizes(@written, sizes) { result is not none }
  claim terminates

  var suspects = List<Input>()
  if @rounded_up(fit, sizes) is some(sized) and @goal.is_met_by(sized, edit suspects) {
    return sized
  }

  @among(:sizes(sizes)).fit
}
