// Brightness tables. A table's entries are evenly spaced from black to white and joined by straight
// lines, so it has an exact value everywhere, even between entries, where the reference often
// lands.
part proofs/curve

import ./fraction { Fraction }
import ./rational { Rational, ratio }

// An entry of `scale` stands for white.
pub data Curve { entries: List<Int>, scale: Int }
  where entries.size >= 2, scale > 0, every entry in entries { 0 <= entry <= scale }

// A built-in table has an entry for each 8-bit shade. Its scale is about 10^12, and is chosen so
// that the entries for gamma 1, 2 and 3 are exact.
const built_in_size = 256
const built_in_scale = (255 * 255 * 255) << 16

// This is the only use of floats. Once the entries are chosen, all that follows is exact.
fn tabulate(brightness: fn(F64) -> F64) -> Curve {
  // These curves keep rising from black to white, so their tables mustn't merge any shades.
  claim result.is_invertible()

  last = built_in_size - 1
  var entries: List<Int> = [0]
  for index in 1..last {
    invariant entries.size == index and entries[0] == 0
    invariant every entry in entries { 0 <= entry < built_in_scale - (last - index) }
    invariant every later in 1..index { entries[later - 1] < entries[later] }

    ideal = brightness(F64(index) / F64(last)) * F64(built_in_scale)
    nearest = ideal.round().to_int(0, built_in_scale) else panic("a built-in curve goes past white")

    // Where a curve is almost flat, neighbors round to the same number. So each entry is kept above
    // the one before it, and leaves room for those after it.
    entries.push(nearest.clamp(entries[index - 1] + 1, built_in_scale - (last - index)))
  }

  entries.push(built_in_scale)
  Curve { entries, scale: built_in_scale }
}

pub fn Curve.gamma(exponent: F64) -> Curve {
  require exponent > 0.0
  claim result.is_invertible()

  tabulate(x => x.pow(exponent))
}

// From sRGB to linear light, as IEC 61966-2-1 defines it.
pub fn Curve.srgb() -> Curve {
  claim result.is_invertible()

  tabulate(x => if x <= 0.04045 { x / 12.92 } else { ((x + 0.055) / 1.055).pow(2.4) })
}

spec fn Curve.gaps(self) -> Int { @entries.size - 1 }

// Whether x is between the positions of this entry and the next.
spec fn Curve.line_spans(self, index: Int, x: Rational) -> Bool {
  0 <= index < @gaps() and index * x.bottom <= x.top * @gaps() <= (index + 1) * x.bottom
}

// The average of this entry and the next, each weighted by how near x is to it.
spec fn Curve.on_line(self, index: Int, x: Rational) -> Rational {
  opaque

  require 0 <= index < @gaps()

  along = x.top * @gaps() - index * x.bottom
  ratio(@entries[index] * (x.bottom - along) + @entries[index + 1] * along, x.bottom * @scale)
}

// The table's value at x.
pub spec fn Curve.at(self, x: Rational) -> Rational {
  opaque

  require x.is_proportion()
  claim result.is_proportion()

  index = line_spanning(self, x)
  proof line_stays_in_range(self, index, x)
  @on_line(index, x)
}

// A table is straight between each entry and the next.
pub proof fn table_is_straight(curve: Curve, index: Int, x: Rational) {
  require x.is_proportion(), curve.line_spans(index, x)
  claim curve.at(x) == curve.on_line(index, x)

  other = line_spanning(curve, x)
  if index != other { lines_meet(curve, min(index, other), max(index, other), x) }
}

// At an entry's own position, a table gives that entry.
pub proof fn table_has_its_entries(curve: Curve, index: Int) {
  require 0 <= index < curve.entries.size

  spec x = ratio(index, curve.entries.size - 1)
  claim x.is_proportion() and curve.at(x) == ratio(curve.entries[index], curve.scale)

  line = min(index, curve.gaps() - 1)
  table_is_straight(curve, line, x)
  entry = curve.entries[index]
  prove curve.on_line(line, x) == ratio(entry * x.bottom, x.bottom * curve.scale)
  rational.ratios_compare(entry * x.bottom, x.bottom * curve.scale, entry, curve.scale)
}

pub fn Curve.look_up(self, value: Fraction) -> Fraction {
  proved require value.number().is_proportion()
  claim result.number() == @at(value.number())

  gaps = @entries.size - 1

  // White is at the end of the last line, and not at the start of another.
  index = min(value.round(gaps, :down), gaps - 1)
  proof {
    table_is_straight(self, index, value.number())
    rescaling(
      value.number(),
      gaps,
      index,
      @entries[index + 1] - @entries[index],
      1,
      @entries[index],
      @scale,
    )
  }

  along = value.mul(Fraction(gaps)).sub(Fraction(index))
  rise = Fraction(@entries[index + 1] - @entries[index])
  along.mul(rise).add(Fraction(@entries[index])).mul(Fraction(1, @scale))
}

// Whether each value from black to white comes from exactly one other.
pub fn Curve.is_invertible(self) -> Bool {
  @entries[0] == 0
    and @entries[@entries.size - 1] == @scale
    and every index in 1..@entries.size { @entries[index - 1] < @entries[index] }
}

pub type InvertibleCurve = Curve where it.is_invertible()

// Whether the line from this entry to the next rises, and y is between their heights.
spec fn Curve.line_reaches(self, index: Int, y: Rational) -> Bool {
  0 <= index < @gaps()
    and @entries[index] < @entries[index + 1]
    and @entries[index] * y.bottom <= y.top * @scale <= @entries[index + 1] * y.bottom
}

// Where the line from this entry to the next has the height y.
spec fn Curve.solve_line(self, index: Int, y: Rational) -> Rational {
  opaque

  require @line_reaches(index, y)

  rise = (@entries[index + 1] - @entries[index]) * y.bottom
  ratio(index * rise + y.top * @scale - @entries[index] * y.bottom, rise * @gaps())
}

// The x at which the table's value is y.
pub spec fn inverse_at(curve: InvertibleCurve, y: Rational) -> Rational {
  opaque

  require y.is_proportion()
  claim result.is_proportion() and curve.at(result) == y

  index = first_line_reaching(curve, y, 0)
  proof solution_is_on_line(curve, index, y)
  proof table_is_straight(curve, index, curve.solve_line(index, y))
  curve.solve_line(index, y)
}

// The inverse takes each of a table's values back to where it came from.
pub proof fn inverse_undoes_table(curve: InvertibleCurve, x: Rational) {
  require x.is_proportion()
  claim inverse_at(curve, curve.at(x)) == x

  index = line_spanning(curve, x)
  line_solves_back(curve, index, x)
  any_line_gives_inverse(curve, index, curve.at(x))
}

// Returns the value for which `look_up` gives this one.
pub fn look_up_inverse(curve: InvertibleCurve, value: Fraction) -> Fraction {
  proved require value.number().is_proportion()
  claim result.number() == inverse_at(curve, value.number())

  gaps = curve.entries.size - 1
  height = value.round(curve.scale, :down)
  index = curve.entries[1..gaps].partition_point(entry => entry <= height)
  rise = curve.entries[index + 1] - curve.entries[index]
  proof {
    any_line_gives_inverse(curve, index, value.number())
    rescaling(value.number(), curve.scale, curve.entries[index], 1, rise, index, gaps)
  }

  along =
    value.mul(Fraction(curve.scale)).sub(Fraction(curve.entries[index])).mul(Fraction(1, rise))
  along.add(Fraction(index)).mul(Fraction(1, gaps))
}
