// Searches for the fewest bits that meet a goal. More bits can be worse, so no depth is ruled in or
// out by its neighbors.
import ./goal { Goal }
import ./pipeline { Bits, Input, Pipeline, max_bits }

// `kept` has the indexes of the steps that the user asked to leave alone.
pub data Search { written: Pipeline, goal: Goal, kept: List<Size> }

pub data Findings { shared_depths: List<Bits>, fit: Pipeline? }

// Whether the step's depth may change. The last step's never does, since it's the output's.
pub fn Search.is_free(self, index: Int) -> Bool {
  0 <= index < @written.steps.size - 1 and not @kept.has(index)
}

pub fn Search.has_free_step(self) -> Bool {
  any index in 0..@written.steps.size { @is_free(index) }
}

pub fn Search.at_shared_depth(self, bits: Bits) -> Pipeline {
  var shared = copy @written
  for index in 0..@written.steps.size {
    if @is_free(index) { shared.steps[index].bits = bits }
  }

  shared
}

fn Search.shared_depths(self, edit suspects: List<Input>) -> List<Bits> {
  var depths = List<Bits>()
  for bits in 1..max_bits + 1 {
    if @goal.is_met_by(@at_shared_depth(bits), edit suspects) { depths.push(bits) }
  }

  depths
}

// Returns the fewest bits that meet the goal at this step, if that's fewer than it has.
fn Search.smaller_depth(
  self,
  pipeline: Pipeline,
  index: Size,
  edit suspects: List<Input>,
) -> Bits? {
  require index < pipeline.steps.size

  for bits in 1..pipeline.steps[index].bits {
    if @goal.is_met_by(pipeline.with_depth(index, bits), edit suspects) { return bits }
  }

  none
}

fn Search.trimmed(self, take start: Pipeline, edit suspects: List<Input>) -> Pipeline {
  var fit = start
  loop {
    var has_changed = false
    for index in 0..@written.steps.size {
      if @is_free(index) and @smaller_depth(fit, index, edit suspects) is some(bits) {
        fit = fit.with_depth(index, bits)
        has_changed = true
      }
    }

    if not has_changed { return fit }
  }
}

fn total_bits(pipeline: Pipeline) -> Int { pipeline.steps.sum(step => Int(step.bits)) }

pub fn Search.run(self) -> Findings {
  var suspects = List<Input>()
  shared_depths = @shared_depths(edit suspects)

  // The shared depth comes first, so that it wins a tie.
  var fits = List<Pipeline>()
  if shared_depths.first() is some(bits) {
    fits.push(@trimmed(@at_shared_depth(bits), edit suspects))
  }

  if @goal.is_met_by(@written, edit suspects) { fits.push(@trimmed(@written, edit suspects)) }
  Findings { shared_depths, fit: fits.min_by(fit => total_bits(fit)) }
}
