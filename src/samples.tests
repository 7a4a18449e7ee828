// Small pipelines for other tests to generate. Few bits keep it quick to try every input.
import ./fraction { Rounding }
import ./pipeline { Pipeline }
import ./syntax

pub table SampleOperation | text: Str {
  multiply                | "multiply by opacity"
  dim                     | "multiply by 1/3"
  divide                  | "divide by opacity"
  brighten                | "divide by 0.7"
  blend                   | "blend onto 2/5 at opacity"
  over                    | "over 1 at opacity"
  keep                    | "multiply by 1"
  zigzag                  | "table 1 7 2 2 5 of 7"
  inverse                 | "inverse table 0 1 4 9 of 9"
}

pub type SampleInputBits = Int where 1 <= it <= 4
pub type SampleBits = Int where 1 <= it <= 6
pub data SampleStep { operation: SampleOperation, bits: SampleBits?, rounding: Rounding }
pub type SampleSteps = List<SampleStep> where 1 <= it.size <= 5
pub data Sample { input_bits: SampleInputBits, opacity_bits: SampleInputBits, steps: SampleSteps }

pub fn Sample.pipeline(self) -> Pipeline {
  var text = "input {@input_bits} bits\n"
  if @steps.any(step => step.operation.text.contains("opacity")) {
    text.add("opacity {@opacity_bits} bits\n")
  }

  for step in @steps {
    depth = if step.bits is some(bits) { ", {bits} bits" } else { "" }
    text.add("{step.operation.text}, round {step.rounding.name}{depth}\n")
  }

  syntax.parse(text)
}

pub fn every_input(tested: Pipeline) -> List<pipeline.Input> {
  var inputs = List<pipeline.Input>()
  for opacity in tested.opacities.first..=tested.opacities.last {
    for shade in 0..(1 << tested.input_bits) { inputs.push(pipeline.Input { shade, opacity }) }
  }

  inputs
}
