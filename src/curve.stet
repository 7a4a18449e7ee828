// Brightness tables. A table's entries are evenly spaced from black to white and joined by straight
// lines, so it has an exact value everywhere, even between entries, where the reference often
// lands.
import ./fraction { Fraction }

// An entry of `scale` stands for white.
pub data Curve { entries: List<Int>, scale: Int }
  where entries.size >= 2, scale > 0, every entry in entries { 0 <= entry <= scale }

// A built-in table has an entry for each 8-bit shade. Its scale is about 10^12, and is chosen so
// that the entries for gamma 1, 2 and 3 are exact.
const built_in_size = 256
const built_in_scale = (255 * 255 * 255) << 16

// This is the only use of floats. Once the entries are chosen, all that follows is exact.
fn tabulate(brightness: fn(F64) -> F64) -> Curve {
  entries = List.filled_by(built_in_size, index => {
    entry = brightness(F64(index) / F64(built_in_size - 1)) * F64(built_in_scale)
    entry.round().to_int(0, built_in_scale) else panic("a built-in curve goes past white")
  })

  Curve { entries, scale: built_in_scale }
}

pub fn Curve.gamma(exponent: F64) -> Curve {
  require exponent > 0.0

  tabulate(x => x.pow(exponent))
}

// From sRGB to linear light, as IEC 61966-2-1 defines it.
pub fn Curve.srgb() -> Curve {
  tabulate(x => if x <= 0.04045 { x / 12.92 } else { ((x + 0.055) / 1.055).pow(2.4) })
}

pub fn Curve.look_up(self, value: Fraction) -> Fraction {
  gaps = @entries.size - 1

  // White is at the end of the last line, and not at the start of another.
  index = min(value.round(gaps, :down), gaps - 1)
  along = value.mul(Fraction(gaps)).sub(Fraction(index))
  rise = Fraction(@entries[index + 1] - @entries[index])
  along.mul(rise).add(Fraction(@entries[index])).mul(Fraction(1, @scale))
}

// Whether each value from black to white comes from exactly one other.
pub fn Curve.is_invertible(self) -> Bool {
  @entries[0] == 0
    and @entries[@entries.size - 1] == @scale
    and every index in 1..@entries.size { @entries[index - 1] < @entries[index] }
}

pub type InvertibleCurve = Curve where it.is_invertible()

// Returns the value for which `look_up` gives this one.
pub fn look_up_inverse(curve: InvertibleCurve, value: Fraction) -> Fraction {
  gaps = curve.entries.size - 1
  height = value.round(curve.scale, :down)
  index = curve.entries[1..gaps].partition_point(entry => entry <= height)
  rise = curve.entries[index + 1] - curve.entries[index]
  along =
    value.mul(Fraction(curve.scale)).sub(Fraction(curve.entries[index])).mul(Fraction(1, rise))
  along.add(Fraction(index)).mul(Fraction(1, gaps))
}
