import random
import ./syntax

// Reads "1-3, 7," as 1, 2, 3 and 7.
fn shades_in(cell: Str) -> List<Int> {
  cell.words().list().flat_map(run => {
    ends = run.trim_suffix(",").split('-').map(end => end.to_int() else panic("not a shade"))
    List.filled_by(ends[ends.size - 1] - ends[0] + 1, offset => ends[0] + offset)
  })
}

test "each shade is listed once, by its output, on a short line" (seed: u32, lightest: u8) {
  var rng = random.new(seed)
  entries = List.filled_by(256, _ => Int(rng.below(Int(lightest) + 1)))
  tested = syntax.parse("table {entries.map(entry => "{entry}").join(" ")} of 255")
  var listed = List<(Int, Int)>(), output = -1
  for line in list_bands(tested, 255).lines()[2..] {
    expect line.size <= 80
    (cell, rest) = line.trim().cut_text("  ")
    if rest?.words().first() is some(word) { output = word.to_int() else panic("not an output") }
    for shade in shades_in(cell) { listed.push((shade, output)) }
  }

  expect listed.sorted() == List.filled_by(256, shade => (Int(shade), entries[shade]))
}
