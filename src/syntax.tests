import ./samples { Sample }

const everything = """
  # A comment, and then a blank line.

  input 6 bits
  opacity 4 bits, from 1 to 9
  multiply   by opacity, round down, 12 bits  # wider
  over 1/2 at opacity
  blend onto 0.2 at 25%, round up
  convert to 5 bits, round even
  divide by 1/2
  table gamma 1/2.2
  inverse table 0 1 4 9 of 9, 7 bits
  inverse table srgb
  """

test "a step keeps the depth before it, and rounds to the nearest by default" {
  parsed = parse(everything)
  expect parsed.input_bits == 6 and parsed.opacity_bits == 4
  expect parsed.opacities == Span { first: 1, last: 9 }
  expect parsed.steps.map(step => "{step.label}: {step.bits} {step.rounding.name}") == [
    "multiply by opacity: 12 down",
    "over 1/2 at opacity: 12 nearest",
    "blend onto 0.2 at 25%: 12 up",
    "convert to 5 bits: 5 even",
    "divide by 1/2: 5 nearest",
    "table gamma 1/2.2: 5 nearest",
    "inverse table of 4 entries: 7 nearest",
    "inverse table srgb: 7 nearest",
  ]
}

test "every 8-bit opacity is tested, if a step uses it" {
  expect parse("multiply by opacity").opacities == Span { first: 0, last: 255 }
  expect parse("multiply by 1/2").opacities == Span { first: 255, last: 255 }
  expect parse("\u{feff}multiply by 1/2\r\n").input_bits == 8
}

test "a pipeline is written in the user's words, with every depth and rounding" {
  expect write(parse(everything).with_depth(3, 1)) == """
    input 6 bits
    opacity 4 bits, from 1 to 9
    multiply by opacity, 12 bits, round down
    over 1/2 at opacity, 12 bits, round nearest
    blend onto 0.2 at 25%, 12 bits, round up
    convert to 1 bit, round even
    divide by 1/2, 5 bits, round nearest
    table gamma 1/2.2, 5 bits, round nearest
    inverse table 0 1 4 9 of 9, 7 bits, round nearest
    inverse table srgb, 7 bits, round nearest

    """
  expect write(parse("divide by\topacity"))
    == "input 8 bits\nopacity 8 bits, from 0 to 255\ndivide by opacity, 8 bits, round nearest\n"
}

test "what's written reads back the same, at any depth" (sample: Sample, position: u8, bits: Bits) {
  original = sample.pipeline()
  changed = original.with_depth(Int(position) % original.steps.size, bits)
  expect parse(write(changed)) == changed
}

fn complaint(text: Str) -> Text {
  _ = parse(text) catch e {
    return if e.line is some(line) { "{line}: {e.message}" } else { e.message }
  }

  "accepted"
}

test "a mistake in the settings is explained" {
  expect complaint("# nothing") == "the pipeline has no steps"
  expect complaint("input 8") == `1: expected a line like "input 8 bits"`
  expect complaint("input 17 bits")
    == `1: the depth has to be a whole number from 1 to 16, not "17"`
  expect complaint("input 8 bits\n\ninput 8 bits") == "3: there's already an input line"
  expect complaint("divide by 1\nopacity 8 bits")
    == "2: the opacity line has to come before the steps"
  expect complaint("opacity 4 bits, from 9 to 3")
    == `1: the last opacity has to be a whole number from 9 to 15, not "3"`
  expect complaint("opacity 8 bits\ndivide by 1")
    == "there's an opacity line, but no step uses the opacity"
}

test "a mistake in a step is explained" {
  expect complaint(each("sharpen", ",")).starts_with("1: a step begins with multiply, ")
  expect complaint("blend onto 1") == `1: expected a line like "blend onto 128/255 at opacity"`
  expect complaint("over 128 at opacity")
    == `1: expected a number from 0 to 1, like 0.5, 50% or 128/255, not "128"`
  expect complaint("convert to 0 bits")
    == `1: the depth has to be a whole number from 1 to 32, not "0"`
  expect complaint("convert to 5 bits, 6 bits") == "1: the step has two depths"
  expect complaint("divide by 1, round up, round up") == "1: the step has two rounding rules"
  expect complaint("divide by 1, round off") == `1: round down, up, nearest or even, not "off"`
  expect complaint("divide by 1,") == `1: expected "12 bits" or "round down" after a comma`
}

test "a mistake in a table is explained" {
  expect complaint(each("table", "table 0 1", "table 1 of 1", "inverse table gamma"))
    == `1: expected "srgb", "gamma 2.2" or "0 64 255 of 255" after "table"`
  expect complaint("table gamma 0") == `1: expected a gamma above 0, like 2.2, not "0"`
  expect complaint("table 0 9 of 8") == `1: an entry has to be a whole number from 0 to 8, not "9"`
  expect complaint("table 0 0 of 0").starts_with("1: the table's white has to be a whole number")
  expect complaint("inverse table 0 0 1 of 1")
    == "1: only a table that keeps rising from black to white has an inverse"
}

test "damaged text is refused, or else it runs" (position: u16, new_byte: u8?) {
  var bytes = copy everything.bytes
  index = Int(position) % bytes.size
  if new_byte is some(byte) { bytes[index] = byte } else { bytes.truncate(index) }
  parsed = parse(bytes.utf8_lossy()) catch _ { return }
  input = pipeline.Input { shade: parsed.shades().last, opacity: parsed.opacities.first }
  expect not Fraction(1).is_less(parsed.error(input))
}

// Everything that Unicode says must end a line.
table LineEnd         | text: Str {
  line_feed           | "\n"
  carriage_return     | "\r"
  both                | "\r\n"
  vertical_tab        | "\u{b}"
  form_feed           | "\u{c}"
  next_line           | "\u{85}"
  line_separator      | "\u{2028}"
  paragraph_separator | "\u{2029}"
}

data LineLayout { has_comment: Bool, end: LineEnd }

test "every line is read and counted, however it ends" (layouts: List<LineLayout>) {
  var text = "", labels = List<Text>()
  for index, layout in layouts {
    label = "multiply by 1/{index + 1}"
    comment = if layout.has_comment { " # dimmer, #{index}" } else { "" }
    text.add("{label}{comment}{layout.end.text}")
    labels.push(label)
  }

  labels.push("divide by 1")
  expect parse("{text}divide by 1").steps.map(step => step.label) == labels
  expect complaint("{text}sharpen").starts_with("{layouts.size + 1}: a step begins with")
}

test "a steep gamma keeps its darkest shades apart" {
  expect complaint("inverse table gamma 6") == "accepted"
  darkest = pipeline.Input { shade: 1, opacity: 255 }
  expect parse("table gamma 6, round up").output(darkest).code == 1
}

type Positive = Int where it > 0

// Gives a gamma and its reciprocal, in each notation and in either order.
fn each_gamma_pair(a: Positive, b: Positive, zero_count: u8) -> (Text, Text) {
  zeros = "0".repeat(zero_count)
  (one, other) = each(
    ("{a}/{b}", "{b}.0/{a}"),
    ("{a}.{b}", "1/{a}.{b}"),
    ("{a}%", "100/{a}"),
    ("0.{zeros}{a}", "1/0.{zeros}{a}"),
    ("1.{zeros}{a}", "1/1.{zeros}{a}"),
    ("1", "{a}/{a}"),
  )
  each((one, other), (other, one))
}

// The shade is wrapped to fit the depth.
fn reference_of(steps: Str, bits: InputBits, shade: u16) -> Fraction {
  input = pipeline.Input { shade: Int(shade) % (1 << bits), opacity: 255 }
  parse("input {bits} bits\n{steps}").reference(input)
}

test "any gamma's reciprocal undoes it, and is its inverse" (
  a: Positive,
  b: Positive,
  zeros: u8,
  bits: InputBits,
  shade: u16,
) {
  (gamma, reciprocal) = each_gamma_pair(a, b, zeros)
  unchanged = reference_of("multiply by 1", bits, shade)
  for step in ["table gamma", "inverse table gamma"] {
    expect reference_of("{step} {gamma}\n{step} {reciprocal}", bits, shade).equals(unchanged)
  }

  expect reference_of("table gamma {reciprocal}", bits, shade)
    .equals(reference_of("inverse table gamma {gamma}", bits, shade))
}

test "a gamma is paired as it's written" {
  shade: u16 = each(1, 100, 40_000)
  lighter = reference_of("table gamma 0.45", 16, shade)
  expect lighter.equals(reference_of("inverse table gamma 20/9", 16, shade))
  expect not lighter.equals(reference_of("table gamma 1/2.2", 16, shade))
  expect reference_of("table gamma {each("0.5", "1/2", "50%")}", 16, shade)
    .equals(reference_of("inverse table gamma 2", 16, shade))
}

test "an extreme gamma is accepted or refused along with its reciprocal" {
  step = each("table gamma", "inverse table gamma")
  huge = "1{"0".repeat(308)}"
  (first, second) = each((huge, "1/{huge}"), ("1/{huge}", huge))
  expect reference_of("{step} {first}\n{step} {second}", 8, 10).equals(Fraction(10, 255))
  for gamma in ["{huge}0", "1/{huge}0", "1/{huge}{huge}", "0", "0%", "0/2", "1/0"] {
    expect complaint("{step} {gamma}") == "1: expected a gamma above 0, like 2.2, not \"{gamma}\""
  }
}

// How far gamma 1/2.2 gets from its ideal curve, in levels of 255, over the shades of this depth
// once they're divided by `dimming`.
fn furthest_from_ideal(bits: InputBits, dimming: Int = 1) -> F64 {
  parsed = parse("input {bits} bits\nmultiply by 1/{dimming}\ntable gamma 1/2.2")
  var furthest = 0.0
  for input in parsed.inputs_at(255) {
    ideal = (F64(input.shade) / F64(white(bits) * dimming)).pow(1.0 / 2.2)
    actual = parsed.reference(input).to_float() else panic("a reference is at most white")
    furthest = max(furthest, (actual - ideal).abs() * 255.0)
  }

  furthest
}

test "gamma 1/2.2 is as close to its ideal curve as README.md says" {
  expect furthest_from_ideal(8) < 0.008
  expect furthest_from_ideal(16) < 0.092
  expect 0.28 < furthest_from_ideal(8, dimming: 65_535) < 0.29
}
