// Reads and writes the text that describes a pipeline. README.md gives the language.
import ./curve { Curve }
import ./fraction { Fraction, Proportion, Rounding }
import ./pipeline { Amount, Bits, InputBits, Operation, Pipeline, Span, Step, white }

const default_bits = 8

// `line` is none for a mistake in the pipeline as a whole.
pub data SyntaxError { line: Int?, message: Text }

// A mistake on the line that's being read.
type Mistake { message: Text }

type Opacities { bits: InputBits, span: Span }

// What the lines so far have said.
type Draft { input_bits: InputBits? = none, opacities: Opacities? = none, steps: List<Step> = [] }

pub fn parse(text: Str) -> Pipeline {
  var draft = Draft {}
  for index, line in with_line_feeds(text).lines() {
    (content, _) = line.cut('#')
    if content.is_blank() { continue }
    draft.add_line(content) catch mistake {
      fail SyntaxError { line: index + 1, message: mistake.message }
    }
  }

  draft.finish() catch mistake { fail SyntaxError { line: none, message: mistake.message } }
}

// `lines` only knows LF and CR LF. A comment that ran past any other line end would hide steps.
fn with_line_feeds(text: Str) -> Text {
  var uniform = text.replace("\r\n", "\n")
  for end in ["\r", "\u{b}", "\u{c}", "\u{85}", "\u{2028}", "\u{2029}"] {
    uniform = uniform.replace(end, "\n")
  }

  uniform
}

fn Draft.add_line(edit self, line: Str) {
  clauses = line.split(',').map(clause => clause.words().list())
  match clauses[0] {
    ["input", ..] => {
      @check_setting_is_allowed("input", @input_bits is not none)
      [["input", bits, "bits" | "bit"]] = clauses else fail expected("input 8 bits")
      @input_bits = parse_input_bits(bits)
    }
    ["opacity", ..] => {
      @check_setting_is_allowed("opacity", @opacities is not none)
      @opacities = parse_opacities(clauses)
    }
    else => @steps.push(parse_step(clauses[0], clauses[1..], @current_bits()))
  }
}

fn Draft.check_setting_is_allowed(self, name: Str, is_set: Bool) {
  if is_set { fail Mistake { message: "there's already an {name} line" } }
  if @steps.size > 0 {
    fail Mistake { message: "the {name} line has to come before the steps" }
  }
}

fn Draft.current_bits(self) -> Bits {
  if @steps.last() is some(step) { step.bits } else { @input_bits else default_bits }
}

fn Draft.finish(self) -> Pipeline {
  // An opacity is only left out if the user asked for that, or it can't change any result.
  claim if succeeds and @opacities is some(asked) {
    result.opacity_bits == asked.bits and result.opacities == asked.span
  }

  claim if succeeds and @opacities is none {
    result.ignores_opacity() or result.opacities.size() == 1 << result.opacity_bits
  }

  if @steps.is_empty() { fail Mistake { message: "the pipeline has no steps" } }
  uses_opacity = @steps.any(step => step.operation.uses_opacity())
  if @opacities is not none and not uses_opacity {
    fail Mistake { message: "there's an opacity line, but no step uses the opacity" }
  }

  full = white(default_bits)
  span = Span { first: if uses_opacity { 0 } else { full }, last: full }
  opacities = @opacities else Opacities { bits: default_bits, span }
  Pipeline {
    input_bits: @input_bits else default_bits,
    opacity_bits: opacities.bits,
    opacities: opacities.span,
    steps: @steps,
  }
}

fn expected(example: Str) -> Mistake { Mistake { message: "expected a line like \"{example}\"" } }

fn parse_whole(word: Str, name: Str, low: Int, high: Int) -> Int {
  claim if succeeds { low <= result <= high }

  if word.parse_digits(10) is some(number) and low <= number <= high { return Int(number) }
  fail Mistake { message: "{name} has to be a whole number from {low} to {high}, not \"{word}\"" }
}

fn parse_input_bits(word: Str) -> InputBits {
  parse_whole(word, "the depth", 1, pipeline.max_input_bits)
}

fn parse_bits(word: Str) -> Bits { parse_whole(word, "the depth", 1, pipeline.max_bits) }

fn parse_opacities(clauses: [List<Str>]) -> Opacities {
  match clauses {
    [["opacity", depth, "bits" | "bit"]] => {
      bits = parse_input_bits(depth)
      Opacities { bits, span: Span { first: 0, last: white(bits) } }
    }
    [["opacity", depth, "bits" | "bit"], ["from", from, "to", to]] => {
      bits = parse_input_bits(depth)
      first = parse_whole(from, "the first opacity", 0, white(bits))
      last = parse_whole(to, "the last opacity", first, white(bits))
      Opacities { bits, span: Span { first, last } }
    }
    else => fail expected("opacity 8 bits, from 1 to 255")
  }
}

// A step keeps the depth of the one before it, and rounds to the nearest, unless it says otherwise.
fn parse_step(words: [Str], options: [List<Str>], bits_before: Bits) -> Step {
  operation = parse_operation(words)
  var bits: Bits? = none, rounding: Rounding? = none
  if words is ["convert", "to", depth, _] { bits = parse_bits(depth) }
  for option in options {
    match option {
      [depth, "bits" | "bit"] => {
        if bits is not none { fail Mistake { message: "the step has two depths" } }
        bits = parse_bits(depth)
      }
      ["round", rule] => {
        if rounding is not none { fail Mistake { message: "the step has two rounding rules" } }
        rounding = Rounding.from_name(rule)
          else fail Mistake { message: "round down, up, nearest or even, not \"{rule}\"" }
      }
      else => fail Mistake { message: "expected \"12 bits\" or \"round down\" after a comma" }
    }
  }

  Step {
    words: words.join(" "),
    label: label_of(words),
    operation,
    bits: bits else bits_before,
    rounding: rounding else :nearest,
  }
}

fn parse_operation(words: [Str]) -> Operation {
  match words {
    ["multiply", "by", amount] => :multiply(parse_amount(amount))
    ["multiply", ..] => fail expected("multiply by opacity")
    ["divide", "by", amount] => :divide(parse_amount(amount))
    ["divide", ..] => fail expected("divide by opacity")
    ["blend", "onto", shade, "at", amount] => :blend(parse_proportion(shade), parse_amount(amount))
    ["blend", ..] => fail expected("blend onto 128/255 at opacity")
    ["over", shade, "at", amount] => :over(parse_proportion(shade), parse_amount(amount))
    ["over", ..] => fail expected("over 128/255 at opacity")
    ["convert", "to", _, "bits" | "bit"] => :convert
    ["convert", ..] => fail expected("convert to 5 bits")
    ["table", "gamma", word] => parse_gamma_table(word, is_inverse: false)
    ["table", ..] => :look_up(parse_curve(words[1..]))
    ["inverse", "table", "gamma", word] => parse_gamma_table(word, is_inverse: true)
    ["inverse", "table", ..] => {
      curve = parse_curve(words[2..])
      if curve.is_invertible() { return :look_up_inverse(curve) }
      fail Mistake { message: "only a table that keeps rising from black to white has an inverse" }
    }
    else => fail Mistake {
      message: "a step begins with multiply, divide, blend, over, convert, table or inverse table",
    }
  }
}

fn parse_gamma_table(word: Str, is_inverse: Bool) -> Operation {
  if Fraction.parse(word) is some(written) and written.sign() > 0 {
    gamma = if is_inverse { written.reciprocal() } else { written }
    if Operation.gamma_table(gamma) is some(operation) { return operation }
  }

  fail Mistake { message: "expected a gamma above 0, like 2.2, not \"{word}\"" }
}

fn parse_curve(words: [Str]) -> Curve {
  match words {
    ["srgb"] => Curve.srgb()
    [_, _, .., "of", word] => {
      scale = parse_whole(word, "the table's white", 1, Int.max_value())
      entries = words[..words.size - 2].map(entry => parse_whole(entry, "an entry", 0, scale))
      Curve { entries, scale }
    }
    else => fail Mistake {
      message: `expected "srgb", "gamma 2.2" or "0 64 255 of 255" after "table"`,
    }
  }
}

// A table that's written out may have hundreds of entries, which wouldn't fit in a report.
fn label_of(words: [Str]) -> Text {
  start = (words.find("table") else return words.join(" ")) + 1
  if words[start..] is not [_, _, .., "of", _] { return words.join(" ") }
  "{words[..start].join(" ")} of {words.size - start - 2} entries"
}

fn parse_amount(word: Str) -> Amount {
  if word == "opacity" { :opacity } else { :fixed(parse_proportion(word)) }
}

fn parse_proportion(word: Str) -> Proportion {
  if Fraction.parse(word) is some(number) and number.is_proportion() { return number }
  fail Mistake {
    message: "expected a number from 0 to 1, like 0.5, 50% or 128/255, not \"{word}\"",
  }
}

// Writes a pipeline for `parse` to read back, with nothing left to a default.
pub fn write(pipeline: Pipeline) -> Text {
  var text = "input {depth_name(pipeline.input_bits)}\n"
  if pipeline.uses_opacity() {
    span = pipeline.opacities
    text.add("opacity {depth_name(pipeline.opacity_bits)}, from {span.first} to {span.last}\n")
  }

  for step in pipeline.steps {
    // A convert's words name the depth that it was read with, which a fit may have changed.
    start = if step.operation is :convert { "convert to" } else { "{step.words}," }
    text.add("{start} {depth_name(step.bits)}, round {step.rounding.name}\n")
  }

  text
}

fn depth_name(bits: Bits) -> Text { bits.with_noun("bit", "bits") }
