// The command line. It reads the pipeline's file and prints the answer, and no other module uses a
// port.
import cli
import io
import system
import ./bands
import ./extra_bits { Extra }
import ./fitting
import ./goal { Goal, Tolerance }
import ./offer { Offer }
import ./pipeline { Bits, Code, Pipeline, Span, max_bits }
import ./report
import ./search { Search }
import ./syntax
import ./tracing
import ./wording

// Traces color values through a pipeline of rounded steps, and compares them with exact fractions.
// FILE describes the pipeline, with a step on each line. Use - for standard input.
//
//   input 8 bits
//   opacity 8 bits, from 1 to 255
//   multiply by opacity, round down, 12 bits
//   divide by opacity, round up
//   blend onto 128/255 at opacity, round nearest
//   over 0.5 at 25%, round even
//   convert to 5 bits
//   table srgb, 12 bits
//   inverse table gamma 2.2, 8 bits
//   table 0 16 64 144 255 of 255
//
// COMMAND is one of these:
data Options { command: Command }

type Command =
  | report(file: cli.FileOrDash, Widening)  // try every shade and opacity
  | shades(file: cli.FileOrDash, AtOpacity)  // list the shades that merge, and how far they drift
  | trace(file: cli.FileOrDash, shades: Shades, AtOpacity)  // follow shades through each step
  | fit(file: cli.FileOrDash, Fitting)  // find how many bits are enough

type Shades = List<Int> where it.size > 0

data Widening {
  extra_bits: Extra = 4,  // how many bits to try adding to each step
}

data AtOpacity {
  opacity: Int?,  // the opacity to use, as a whole number
}

data Fitting {
  tolerance: Text?,   // allow an error of up to E levels, in place of a lossless round trip
  keep: List<Text>,   // leave these steps' depths alone, as in 1,3
  sizes: List<Text>,  // give each free step one of these sizes, as in 8,10,16
  pipeline: Bool,     // print only the fitted pipeline
}

Options is cli.Cli { command as "COMMAND" }
Widening is cli.Cli { extra_bits as "-e --extra-bits N" }
AtOpacity is cli.Cli { opacity as "-a --opacity N" }

Fitting is cli.Cli {
  tolerance as "--within E", keep as "--keep STEPS", sizes as "--sizes BITS"
}

// The pipeline can't be read, or the command line doesn't suit it.
type Refusal { message: Text }

// The fitted pipeline was asked for, and there isn't one.
type NoFit {}

fn read_pipeline(file: cli.FileOrDash) -> Pipeline {
  bytes = io.reader_or_stdin(file.path()).read_all() catch e { fail Refusal { message: "{e}" } }
  name: Text = if file.file() is none { "standard input" } else { file.text() }
  text = bytes.utf8() else fail Refusal { message: "{name}: the text isn't UTF-8" }
  syntax.parse(text) catch e {
    place = if e.line is some(line) { "{name}, line {line}" } else { name }
    fail Refusal { message: "{place}: {e.message}" }
  }
}

fn code_in(span: Span, number: Int, name: Str) -> Code {
  if span.has(number) { return number }
  fail Refusal {
    message: "{name} {number} isn't in the pipeline's range, {span.first} to {span.last}",
  }
}

fn chosen_opacity(pipeline: Pipeline, options: AtOpacity) -> Code {
  span = pipeline.opacities
  if options.opacity is some(opacity) {
    if pipeline.uses_opacity() { return code_in(span, opacity, "opacity") }
    fail Refusal { message: "--opacity was given, but no step uses the opacity" }
  }

  if span.size() == 1 { return span.first }
  fail Refusal { message: "choose an opacity from {span.first} to {span.last} with --opacity" }
}

fn chosen_goal(options: Fitting) -> Goal {
  written = options.tolerance else return :lossless
  if Tolerance.parse(written) is some(tolerance) { return :within(tolerance) }
  fail Refusal { message: "--within takes 0 or more levels, like 2, 0.5 or 1/3, not \"{written}\"" }
}

fn kept_index(pipeline: Pipeline, word: Str) -> Size {
  count = pipeline.steps.size
  if word.parse_digits(10) is some(number) and 1 <= number <= count { return number - 1 }
  fail Refusal { message: "--keep takes step numbers from 1 to {count}, not \"{word}\"" }
}

fn chosen_search(pipeline: Pipeline, options: Fitting) -> Search {
  search = Search {
    written: pipeline,
    goal: chosen_goal(options),
    kept: options.keep.flat_map(list => list.split(',').map(word => kept_index(pipeline, word))),
  }

  if search.free_step_count() == 0 {
    fail Refusal { message: "there's no free step, since the last and any in --keep are kept" }
  }

  if search.goal.suits(pipeline) { return search }
  depths = wording.depth_change(pipeline)
  fail Refusal { message: "this isn't a round trip, since {depths}. Set a goal with --within" }
}

fn listed_size(word: Str) -> Bits {
  if word.parse_digits(10) is some(number) and Bits.of(number) is some(bits) { return bits }
  fail Refusal { message: "--sizes takes whole numbers from 1 to {max_bits}, not \"{word}\"" }
}

fn chosen_sizes(options: Fitting) -> List<Bits>? {
  if options.sizes.is_empty() { return none }
  options.sizes.flat_map(list => list.split(',').map(word => listed_size(word)))
}

// No input is ever skipped, and 16-bit shades at 16-bit opacities take hours.
fn warn_if_slow(pipeline: Pipeline) {
  count = pipeline.input_count()
  if count <= 1 << 20 { return }
  io.print_error(
    "pixel-lab: trying {count.with_commas()} inputs will take a while. To be quicker, test fewer opacities."
  )
}

fn answer(command: Command) -> Text {
  match command {
    :report(file, options) => {
      pipeline = read_pipeline(file)
      warn_if_slow(pipeline)
      report.full_report(pipeline, options.extra_bits)
    }
    :shades(file, options) => {
      pipeline = read_pipeline(file)
      bands.list_bands(pipeline, chosen_opacity(pipeline, options))
    }
    :trace(file, numbers, options) => {
      pipeline = read_pipeline(file)
      shades = numbers.map(number => code_in(pipeline.shades(), number, "shade"))
      tracing.trace_shades(pipeline, shades, chosen_opacity(pipeline, options))
    }
    :fit(file, options) => {
      search = chosen_search(read_pipeline(file), options)
      sizes = chosen_sizes(options)
      warn_if_slow(search.written)
      findings = search.run()
      offer = Offer.choose(search, findings.fit, sizes)
      if options.pipeline { return syntax.write(offer.pipeline() else fail NoFit {}) }
      fitting.describe(search, findings.shared_depths, offer)
    }
  }
}

// Returns the exit code.
fn print_answer(text: Str) -> u8 {
  io.with_stdout(print => print(text)) catch e {
    return io.report(3, "pixel-lab: the output is incomplete: {e}")
  }

  0
}

fn main() -> u8 {
  // The exit code says whether the answer was written.
  claim (result == 0) == (io.with_stdout returned _)
  claim (result == 3) == (io.with_stdout failed)

  // Nothing is printed in another way. cli would print the help, and exit with 101 if that failed.
  claim never uses Stdout except [io.with_stdout, cli.read, cli.report]
  claim before cli.read(prints_help: prints_help) { not prints_help }
  claim before cli.report(stop) { stop.reason is not :help }

  options = cli.read<Options>("pixel-lab", prints_help: false) catch e {
    if e.reason is not :help { return cli.report(e) }
    return print_answer(e.help.map(line => "{line.unquoted()}\n").join(""))
  }

  text = answer(options.command) catch e {
    return match e {
      Refusal(refusal) => io.report(2, "pixel-lab: {system.unquoted_line(refusal.message)}")
      NoFit(_) => io.report(1, "pixel-lab: no fit found")
    }
  }

  print_answer(text)
}
