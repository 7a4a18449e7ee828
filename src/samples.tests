// Small pipelines and goals for other tests to use. Few bits keep it quick to try every input.
import ./fraction { Rounding }
import ./goal { Goal, Tolerance }
import ./pipeline { Pipeline }
import ./search { Search }
import ./syntax

pub table SampleOperation | text: Str {
  multiply                | "multiply by opacity"
  dim                     | "multiply by 1/3"
  divide                  | "divide by opacity"
  brighten                | "divide by 0.7"
  blend                   | "blend onto 2/5 at opacity"
  over                    | "over 1 at opacity"
  keep                    | "multiply by 1"
  zigzag                  | "table 1 7 2 2 5 of 7"
  inverse                 | "inverse table 0 1 4 9 of 9"
  to_linear               | "table srgb"
  to_srgb                 | "inverse table srgb"
  gamma                   | "table gamma 1/2.2"
  inverse_gamma           | "inverse table gamma 2.2"
}

pub type SampleInputBits = Int where 1 <= it <= 4
pub type SampleBits = Int where 1 <= it <= 6
pub data SampleStep { operation: SampleOperation, bits: SampleBits?, rounding: Rounding }
pub type SampleSteps = List<SampleStep> where 1 <= it.size <= 5

// `range` narrows the opacities. Its ends may be in either order, and are wrapped to fit the depth.
pub data Sample {
  input_bits: SampleInputBits,
  opacity_bits: SampleInputBits,
  range: (u8, u8)?,
  steps: SampleSteps,
}

fn Sample.range_clause(self) -> Text {
  some((one, other)) = @range else return ""
  ends = [one, other].map(end => Int(end) % (1 << @opacity_bits)).sorted()
  ", from {ends[0]} to {ends[1]}"
}

pub fn Sample.pipeline(self) -> Pipeline {
  var text = "input {@input_bits} bits\n"
  if @steps.any(step => step.operation.text.contains("opacity")) {
    text.add("opacity {@opacity_bits} bits{@range_clause()}\n")
  }

  for step in @steps {
    depth = if step.bits is some(bits) { ", {bits} bits" } else { "" }
    text.add("{step.operation.text}, round {step.rounding.name}{depth}\n")
  }

  syntax.parse(text)
}

// The same pipeline, but ending at the depth that it began with.
pub fn Sample.round_trip(self) -> Pipeline {
  written = @pipeline()
  written.with_depth(written.steps.size - 1, written.input_bits)
}

pub fn within(written: Str) -> Goal {
  :within(Tolerance.parse(written) else panic("a bad tolerance"))
}

pub table SampleGoal | tolerance: Str? {
  lossless           | none
  exact              | "0"
  half               | "1/2"
  one                | "1"
  loose              | "2.5"
}

pub data SampleSearch { sample: Sample, goal: SampleGoal, kept_step: u8? }

pub fn SampleSearch.search(self) -> Search {
  goal = if @goal.tolerance is some(tolerance) { within(tolerance) } else { Goal.lossless }
  written = if goal is :lossless { @sample.round_trip() } else { @sample.pipeline() }
  count = written.steps.size
  kept: List<Size> = if @kept_step is some(number) { [Int(number) % count] } else { [] }
  Search { written, goal, kept }
}

pub fn every_input(tested: Pipeline) -> List<pipeline.Input> {
  var inputs = List<pipeline.Input>()
  for opacity in tested.opacities.first..=tested.opacities.last {
    for shade in 0..(1 << tested.input_bits) { inputs.push(pipeline.Input { shade, opacity }) }
  }

  inputs
}
