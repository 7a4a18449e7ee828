"""A plain model of a pipeline, written from README.md with Python's own fractions."""
import math
from bisect import bisect_left
from collections import namedtuple
from decimal import Decimal as D
from fractions import Fraction as F
from functools import cache

ROUNDING = {"down": math.floor, "up": math.ceil, "nearest": lambda x: math.floor(x + F(1, 2)), "even": round}


def through(points):
    """Returns the function that joins these (x, y) points with straight lines."""
    xs = [x for x, _ in points]

    def curve(value, _opacity):
        end = max(bisect_left(xs, value), 1)
        (x0, y0), (x1, y1) = points[end - 1], points[end]
        return y0 + (y1 - y0) * (value - x0) / (x1 - x0)
    return curve


def table(entries, scale):
    return [(F(i, len(entries) - 1), F(entry, scale)) for i, entry in enumerate(entries)]


def inverse(points):
    return [(y, x) for x, y in points]


def built_in(brightness):
    """Works a curve out to 28 digits, where the program uses floats."""
    scale = 255**3 << 16
    return table([round(brightness(D(i) / 255) * scale) for i in range(256)], scale)


SRGB = built_in(lambda x: x / D("12.92") if x <= D("0.04045") else ((x + D("0.055")) / D("1.055"))**D("2.4"))
GAMMA = built_in(lambda x: x**D("2.2"))
SQUARE = built_in(lambda x: x * x)

OPERATIONS = {
    "multiply by opacity": lambda v, a: v * a,
    "multiply by 0.5": lambda v, a: v / 2,
    "divide by opacity": lambda v, a: min(v / a, 1) if a else 0,
    "divide by 70%": lambda v, a: min(v * 10 / 7, 1),
    "blend onto 128/255 at opacity": lambda v, a: v * a + F(128, 255) * (1 - a),
    "blend onto 1 at 1/4": lambda v, a: v / 4 + F(3, 4),
    "over 0.3 at opacity": lambda v, a: min(v + F(3, 10) * (1 - a), 1),
    "over 1/3 at 0.6": lambda v, a: min(v + F(2, 15), 1),
    "convert": lambda v, a: v,
    "table 1 7 2 5 of 8": through(table([1, 7, 2, 5], 8)),
    "inverse table 0 1 4 9 of 9": through(inverse(table([0, 1, 4, 9], 9))),
    "table srgb": through(SRGB),
    "inverse table srgb": through(inverse(SRGB)),
    "table gamma 2.2": through(GAMMA),
    "inverse table gamma 2.2": through(inverse(GAMMA)),
    "table gamma 1/2.2": through(inverse(GAMMA)),
    "table gamma 1/2": through(inverse(SQUARE)),
    "inverse table gamma 50%": through(SQUARE),
    "table gamma 0.45": through(inverse(built_in(lambda x: x**(D(20) / 9)))),
}


def white(bits):
    return 2**bits - 1


class Step(namedtuple("Step", "name bits rule")):
    def exact(self, value, opacity):
        return F(OPERATIONS[self.name](value, opacity))

    def rounded(self, value, opacity):
        return F(ROUNDING[self.rule](self.exact(value, opacity) * white(self.bits)), white(self.bits))


class Pipeline:
    """`span` is the first and last opacity to test, or None for them all. A case is (shade, opacity)."""

    def __init__(self, input_bits, opacity_bits, span, steps):
        self.input_bits, self.opacity_bits, self.span = input_bits, opacity_bits, span
        self.steps = [Step(*step) for step in steps]
        self.uses_opacity = any("opacity" in step.name for step in self.steps)
        self.full, self.output_white = white(opacity_bits), white(self.steps[-1].bits)
        first, last = span or (0, self.full)
        self.opacities = range(first, last + 1) if self.uses_opacity else [self.full]
        self.shades = range(2**input_bits)
        self.cases = [(shade, opacity) for opacity in self.opacities for shade in self.shades]
        self.stored = {case: self.run(case, len(steps)) for case in self.cases}
        self.exact = {case: self.run(case, 0) for case in self.cases}
        self.drift = {case: (self.stored[case][-1] - self.exact[case][-1]) * self.output_white
                      for case in self.cases}

    def run(self, case, rounded_steps):
        """Returns the value at the start and after each step, if only the first few steps round."""
        values, opacity = [F(case[0], white(self.input_bits))], F(case[1], self.full)
        for i, step in enumerate(self.steps):
            values.append((step.rounded if i < rounded_steps else step.exact)(values[-1], opacity))
        return values

    def cases_at(self, opacity):
        return [(shade, opacity) for shade in self.shades]

    def output(self, case):
        return int(self.stored[case][-1] * self.output_white)

    def changes_if_exact(self, case):
        return ROUNDING[self.steps[-1].rule](self.exact[case][-1] * self.output_white) != case[0]

    def shares(self, case):
        outputs = [self.run(case, count)[-1] * self.output_white for count in range(len(self.steps) + 1)]
        return [after - before for before, after in zip(outputs, outputs[1:])]

    def survivors(self, cases):
        """Counts the different values at the start and after each step."""
        return [len(set(column)) for column in zip(*(self.stored[case] for case in cases))]

    def losses(self, cases):
        counts = self.survivors(cases)
        return [before - after for before, after in zip(counts, counts[1:])]

    def error(self, case):
        return abs(self.drift[case])

    def worst_case(self):
        return max(self.cases, key=self.error)

    def worst_error(self):
        return max(map(self.error, self.cases))

    def mean_error(self):
        return sum(map(self.error, self.cases)) / len(self.cases)

    def widened(self, indexes, extra):
        steps = [step._replace(bits=min(step.bits + extra, 32)) if i in indexes else step
                 for i, step in enumerate(self.steps)]
        return Pipeline(self.input_bits, self.opacity_bits, self.span, steps)

    def with_depths(self, depths):
        steps = [step._replace(bits=bits) for step, bits in zip(self.steps, depths)]
        return Pipeline(self.input_bits, self.opacity_bits, self.span, steps)

    def text(self):
        lines = [f"input {self.input_bits} bits"]
        if self.uses_opacity:
            lines.append(f"opacity {self.opacity_bits} bits" + (", from %d to %d" % self.span if self.span else ""))
        for name, bits, rule in self.steps:
            lines.append(("convert to" if name == "convert" else f"{name},") + f" {bits} bits, round {rule}")
        return "\n".join(lines)


class Search:
    """`within` is E as it's written, or None for a lossless round trip. `kept` has step numbers."""

    def __init__(self, written, within, kept):
        self.written, self.within = written, within
        self.free = [i for i in range(len(written.steps) - 1) if i + 1 not in kept]
        self.own = tuple(step.bits for step in written.steps)
        self.at = cache(written.with_depths)
        self.shared = [bits for bits in range(1, 33) if self.meets(self.sharing(bits))]
        self.fit = self.best(range(1, 33))

    def changed(self, depths, indexes, bits):
        return tuple(bits if i in indexes else old for i, old in enumerate(depths))

    def sharing(self, bits):
        return self.changed(self.own, self.free, bits)

    def miss(self, depths):
        p = self.at(depths)
        if self.within is None:
            return next((case for case in p.cases if p.output(case) != case[0]), None)
        return p.worst_case() if p.worst_error() > F(self.within) else None

    def meets(self, depths):
        return self.miss(depths) is None

    def trim(self, start, sizes):
        depths = start
        for i in self.free:
            depths = next(filter(self.meets, (self.changed(depths, [i], bits) for bits in sorted(sizes))))
        return depths if depths == start else self.trim(depths, sizes)

    def best(self, sizes):
        """Searches with only these depths for the free steps, and returns None if there's no start."""
        starts = [self.sharing(bits) for bits in self.shared if bits in sizes][:1]
        if self.meets(self.own) and all(self.own[i] in sizes for i in self.free):
            starts.append(self.own)
        return min((self.trim(start, sizes) for start in starts), key=sum, default=None)

    def rounded_up(self, sizes):
        """Returns the fit's depths at these sizes, or None if they won't do."""
        if not self.fit or any(self.fit[i] > max(sizes) for i in self.free):
            return None
        depths = tuple(next(size for size in range(bits, 33) if size in sizes) if i in self.free else bits
                       for i, bits in enumerate(self.fit))
        return depths if self.meets(depths) else None

    def at_sizes(self, sizes):
        return self.rounded_up(sizes) or self.best(sizes)
