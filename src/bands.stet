// Lists the bands at one opacity. A band is all the shades that come out as the same value.
import unicode
import ./distinct
import ./fraction { Fraction }
import ./pipeline { Code, Input, Pipeline }
import ./survivors
import ./wording

// Every row is padded to the widest, so a band with more runs of shades continues on further rows.
const runs_per_row = 4

// Returns the inputs that come out as each code.
fn bands_of(pipeline: Pipeline, inputs: [Input]) -> Map<Code, List<Input>> {
  require pipeline.tests_all(inputs)
  claim result.size == survivors.true_count(pipeline, inputs, pipeline.steps.size)

  spec codes = inputs.map(input => Int(pipeline.true_stored(input, pipeline.steps.size).code))
  var bands = Map<Code, List<Input>>()
  for index, input in inputs {
    // The bands' codes are just those that have come out so far.
    invariant every code in codes[..index] { bands.has(code) }
    invariant every code, _ in bands { codes[..index].has(code) }

    bands.get_or_insert(pipeline.output(input).code, []).push(input)
  }

  proof distinct.counts_agree(codes, bands.entry_list().map(band => Int(band.key)))
  bands
}

pub fn list_bands(pipeline: Pipeline, opacity: Code) -> Text {
  bands = bands_of(pipeline, pipeline.inputs_at(opacity))
  var rows: List<List<Text>> = [["shades", "output", "reference", "drift", "merged by"]]
  for output, inputs in bands { rows.append(band_rows(pipeline, output, inputs)) }
  listing = unicode.format_table(rows, [:right, :right, :right, :right, :left])
  place = wording.at_opacity(pipeline, opacity)
  "Surviving shades{place}: {bands.size} of {pipeline.shades().size()}\n{wording.indented(listing)}"
}

fn band_rows(pipeline: Pipeline, output: Code, inputs: [Input]) -> List<List<Text>> {
  runs = wording.runs(inputs.map(input => input.shade))
  cells = runs.chunks(runs_per_row).map(chunk => chunk.join(", "))
  var rows = List<List<Text>>()
  for index, cell in cells {
    rows.push([if index < cells.size - 1 { "{cell}," } else { cell }])
  }

  rows[0].append(band_details(pipeline, output, inputs))
  rows
}

fn band_details(pipeline: Pipeline, output: Code, inputs: [Input]) -> List<Text> {
  references = inputs.map(input => pipeline.in_output_levels(pipeline.reference(input)))
  drifts = inputs.map(input => pipeline.in_output_levels(pipeline.drift(input)))
  var row: List<Text> = [
    "{output}",
    extent(references, reference => reference.decimal()),
    extent(drifts, drift => wording.signed(drift)),
  ]

  steps = merging_steps(pipeline, inputs)
  if steps.size > 0 { row.push(steps.map(index => "step {index + 1}").join(", ")) }
  row
}

// Returns the index of each step that merges some of these inputs.
fn merging_steps(pipeline: Pipeline, inputs: [Input]) -> List<Size> {
  counts = survivors.count_by_step(pipeline, inputs)
  var steps = List<Size>()
  for index in 0..pipeline.steps.size {
    if counts[index + 1] < counts[index] { steps.push(index) }
  }

  steps
}

// Writes the lowest and the highest of the values.
fn extent(values: [Fraction], write: fn(Fraction) -> Text) -> Text {
  require values.size > 0

  var low = values[0], high = values[0]
  for value in values {
    if value.is_less(low) { low = value }
    if high.is_less(value) { high = value }
  }

  if low.equals(high) { write(low) } else { "{write(low)} to {write(high)}" }
}
