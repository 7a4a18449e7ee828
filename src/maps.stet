// Draws two maps side by side: how large the errors are, and which way they lean.
import parallel
import unicode
import ./fraction { Fraction }
import ./pipeline { Bits, Pipeline, Span, white }
import ./sweep
import ./wording

const max_columns = 32
const max_rows = 16

// The inputs that one row of the map covers. Its shades are divided among the columns.
data Row { label: Span, shades: Span, opacities: Span }

// Cuts a span into at most `count` parts, which are the same size apart from the last.
fn divide(span: Span, count: Int) -> List<Span> {
  require count > 0

  size = span.size().ceil_div(count)
  var parts = List<Span>()
  for first in span.first..=span.last by size {
    parts.push(Span { first, last: min(first + size - 1, span.last) })
  }

  parts
}

// With only one opacity, the rows are free to continue the shades, like lines of text.
fn rows_of(pipeline: Pipeline) -> List<Row> {
  all_shades = pipeline.shades()
  if pipeline.opacities.size() > 1 {
    return divide(pipeline.opacities, max_rows)
      .map(opacities => Row { label: opacities, shades: all_shades, opacities })
  }

  divide(all_shades, min(all_shades.size().ceil_div(max_columns), max_rows))
    .map(shades => Row { label: shades, shades, opacities: pipeline.opacities })
}

// The first bar is for up to half a level, and each one after it is for twice as much.
const bars: List<Text> = ["▁", "▂", "▃", "▄", "▅", "▆", "▇"]

fn size_symbol(levels: Fraction) -> Text {
  if levels.sign() == 0 { return "·" }
  for index, bar in bars {
    if not Fraction(1 << index, 2).is_less(levels) { return bar }
  }

  "█"
}

fn lean_symbol(mean_drift: Fraction, bits: Bits) -> Text {
  limit = Fraction(1, 10 * white(bits))
  size = mean_drift.abs()
  if size.is_less(limit) or sweep.means_tie(size, limit) { return "·" }
  if mean_drift.sign() > 0 { "+" } else { "-" }
}

const legend = """
  Worst, in levels:  · none  ▁ up to 1/2  ▂ 1  ▃ 2  ▄ 4  ▅ 8  ▆ 16  ▇ 32  █ more
  Mean drift:        - darker  + lighter  · within 0.1 of a level
  """

fn draw_row(pipeline: Pipeline, row: Row) -> List<Text> {
  cells = divide(row.shades, max_columns)
    .map(shades => sweep.measure_block(pipeline, shades, row.opacities))
  [
    wording.span_name(row.label),
    cells.map(cell => size_symbol(pipeline.in_output_levels(cell.worst))).join(""),
    cells.map(cell => lean_symbol(cell.mean_drift, pipeline.output_bits())).join(""),
  ]
}

pub fn draw(pipeline: Pipeline) -> Text {
  rows = rows_of(pipeline)
  axis = if pipeline.opacities.size() > 1 { "opacity" } else { "shades" }
  var lines: List<List<Text>> = [[axis, "worst error", "mean drift"]]
  lines.append(parallel.map(rows, row => draw_row(pipeline, row)))
  per_cell = divide(rows[0].shades, max_columns)[0].size().with_noun("shade", "shades")
  picture = unicode.format_table(lines, [:right])
  "Error maps, with {per_cell} to a cell and darker shades on the left\n{wording.indented(picture + legend)}"
}
