// Searches for the fewest bits that meet a goal. More bits can be worse, so no depth is ruled in or
// out by its neighbors.
import ./goal { Goal }
import ./pipeline { Bits, Input, Pipeline, Step, max_bits }

// `kept` has the indexes of the steps that the user asked to leave alone.
pub data Search { written: Pipeline, goal: Goal, kept: List<Size> }

pub data Findings { shared_depths: List<Bits>, fit: Pipeline? }

// Whether the step's depth may change. The last step's never does, since it's the output's.
pub fn Search.is_free(self, index: Int) -> Bool {
  0 <= index < @written.steps.size - 1 and not @kept.has(index)
}

pub fn Search.has_free_step(self) -> Bool {
  any index in 0..@written.steps.size { @is_free(index) }
}

// Whether the pipeline is the one that was written, apart from the depths of steps that are neither
// listed as kept nor the last.
spec fn Search.permits(self, pipeline: Pipeline) -> Bool {
  pipeline.steps.size == @written.steps.size
    and pipeline == Pipeline { ..@written, steps: pipeline.steps }
    and every index, step in @written.steps {
      is_kept = @kept.has(index) or index == @written.steps.size - 1
      pipeline.steps[index]
        == if is_kept { step } else { Step { ..step, bits: pipeline.steps[index].bits } }
    }
}

// Whether this step misses the goal at every depth below `bits`, with the others as they stand.
spec fn Search.needs(self, pipeline: Pipeline, index: Int, bits: Bits) -> Bool {
  0 <= index < pipeline.steps.size
    and every fewer in 1..bits { not @goal.holds(pipeline.with_depth(index, fewer)) }
}

spec fn Search.is_fit(self, pipeline: Pipeline) -> Bool {
  @permits(pipeline) and @goal.holds(pipeline) and every index, step in pipeline.steps {
    if not @kept.has(index) and index != pipeline.steps.size - 1 {
      @needs(pipeline, index, step.bits)
    }
  }
}

// Whether every free step has one of the sizes.
fn Search.has_sizes(self, pipeline: Pipeline, sizes: [Bits]) -> Bool {
  every index, step in pipeline.steps { not @is_free(index) or sizes.has(step.bits) }
}

pub fn Search.at_shared_depth(self, bits: Bits) -> Pipeline {
  claim @permits(result)
  claim every index, step in result.steps {
    step.bits == bits or @kept.has(index) or index == result.steps.size - 1
  }

  var shared = copy @written
  for index in 0..@written.steps.size {
    if @is_free(index) { shared.steps[index].bits = bits }
  }

  shared
}

fn Search.shared_depths(self, edit suspects: List<Input>) -> List<Bits> {
  claim every bits in 1..=32 { result.has(bits) == @goal.holds(@at_shared_depth(bits)) }

  var depths = List<Bits>()
  for bits in 1..max_bits + 1 {
    if @goal.is_met_by(@at_shared_depth(bits), edit suspects) { depths.push(bits) }
  }

  depths
}

// Returns the fewest bits that meet the goal at this step, if that's fewer than it has.
fn Search.smaller_depth(
  self,
  pipeline: Pipeline,
  index: Size,
  edit suspects: List<Input>,
) -> Bits? {
  require index < pipeline.steps.size
  claim @needs(pipeline, index, result else pipeline.steps[index].bits)
  claim if result is some(bits) {
    bits < pipeline.steps[index].bits and @goal.holds(pipeline.with_depth(index, bits))
  }

  for bits in 1..pipeline.steps[index].bits {
    if @goal.is_met_by(pipeline.with_depth(index, bits), edit suspects) { return bits }
  }

  none
}

fn Search.trimmed(self, take start: Pipeline, edit suspects: List<Input>) -> Pipeline {
  proved require @permits(start), @goal.holds(start)
  claim @is_fit(result)

  var fit = start
  loop {
    invariant @permits(fit) and @goal.holds(fit)
    decreases total_bits(fit)

    spec before = total_bits(fit)
    var has_changed = false
    for index in 0..@written.steps.size {
      // Each change drops a bit, and with no change, the steps so far have none to spare.
      invariant if has_changed { total_bits(fit) < before } else { total_bits(fit) == before }
      invariant has_changed or every done in 0..index {
        if @is_free(done) { @needs(fit, done, fit.steps[done].bits) }
      }

      if @is_free(index) and @smaller_depth(fit, index, edit suspects) is some(bits) {
        fit = fit.with_depth(index, bits)
        has_changed = true
      }
    }

    if not has_changed { return fit }
  }
}

fn total_bits(pipeline: Pipeline) -> Int { pipeline.steps.sum(step => Int(step.bits)) }

pub fn Search.run(self) -> Findings {
  claim every bits in 1..=32 {
    result.shared_depths.has(bits) == @goal.holds(@at_shared_depth(bits))
  }

  claim if result.fit is some(fit) { @is_fit(fit) }
  claim (result.fit is none) == (result.shared_depths.is_empty() and not @goal.holds(@written))
  claim terminates

  var suspects = List<Input>()
  shared_depths = @shared_depths(edit suspects)

  // The shared depth comes first, so that it wins a tie.
  var fits = List<Pipeline>()
  if shared_depths.first() is some(bits) {
    fits.push(@trimmed(@at_shared_depth(bits), edit suspects))
  }

  if @goal.is_met_by(@written, edit suspects) { fits.push(@trimmed(@written, edit suspects)) }
  Findings { shared_depths, fit: fits.min_by(fit => total_bits(fit)) }
}

// Whether each free step has the smallest of the sizes that are at least its depth in the fit.
spec fn Search.is_rounded_up(self, sized: Pipeline, fit: Pipeline, sizes: [Bits]) -> Bool {
  sized.steps.size == fit.steps.size and every index, step in fit.steps {
    if not @kept.has(index) and index < @written.steps.size - 1 {
      bits = sized.steps[index].bits
      sizes.has(bits)
        and bits >= step.bits
        and every size in sizes { not (step.bits <= size < bits) }
    }
  }
}

// Returns the smallest size that has at least this many bits.
fn size_for(bits: Bits, sizes: [Bits]) -> Bits? { sizes.filter(size => size >= bits).min() }

// Returns none if a free step has more bits than the largest size.
fn Search.rounded_up(self, fit: Pipeline, sizes: [Bits]) -> Pipeline? {
  claim if @permits(fit) and result is some(sized) {
    @permits(sized) and @is_rounded_up(sized, fit, sizes)
  }

  claim (result is none) == any index, step in fit.steps {
    @is_free(index) and every size in sizes { size < step.bits }
  }

  var sized = copy fit
  for index, step in fit.steps {
    if @is_free(index) { sized.steps[index].bits = try size_for(step.bits, sizes) }
  }

  sized
}

// Rounds a fit's free steps up to these sizes, or returns none if they won't do. The extra bits can
// make it miss the goal, so that's checked again.
pub fn Search.at_sizes(self, fit: Pipeline, sizes: [Bits]) -> Pipeline? {
  claim if result is some(sized) { @goal.holds(sized) }
  claim if @permits(fit) and result is some(sized) {
    @permits(sized) and @is_rounded_up(sized, fit, sizes)
  }

  // Sizes that would do are never turned down.
  claim if @rounded_up(fit, sizes) is some(sized) and @goal.holds(sized) { result == sized }
  claim every size in sizes {
    if @goal.holds(@at_shared_depth(size)) { result is not none }
  }

  claim if @goal.holds(@written) and @has_sizes(@written, sizes) { result is not none }

  sized = try @rounded_up(fit, sizes)
  var suspects = List<Input>()
  if @goal.is_met_by(sized, edit suspects) { sized } else { none }
}
