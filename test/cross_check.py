#!/usr/bin/env python3
"""Compares the built program, $PROGRAM, with a plain model that uses Python's own fractions."""
import math
import os
import random
import re
import subprocess
from fractions import Fraction as F

ROUNDING = {"down": math.floor, "up": math.ceil, "nearest": lambda x: math.floor(x + F(1, 2)), "even": round}


def through(points):
    """Returns the function that joins these (x, y) points with straight lines."""
    def curve(value, _opacity):
        for (x0, y0), (x1, y1) in zip(points, points[1:]):
            if x0 <= value <= x1:
                return y0 + (y1 - y0) * (value - x0) / (x1 - x0)
    return curve


OPERATIONS = {
    "multiply by opacity": lambda v, a: v * a,
    "multiply by 0.5": lambda v, a: v / 2,
    "divide by opacity": lambda v, a: min(v / a, 1) if a else F(0),
    "divide by 70%": lambda v, a: min(v * 10 / 7, 1),
    "blend onto 128/255 at opacity": lambda v, a: v * a + F(128, 255) * (1 - a),
    "blend onto 1 at 1/4": lambda v, a: v / 4 + F(3, 4),
    "over 0.3 at opacity": lambda v, a: min(v + F(3, 10) * (1 - a), 1),
    "convert": lambda v, a: v,
    "table 1 7 2 5 of 8": through([(F(i, 3), F(y, 8)) for i, y in enumerate([1, 7, 2, 5])]),
    "inverse table 0 1 4 9 of 9": through([(F(y, 9), F(i, 3)) for i, y in enumerate([0, 1, 4, 9])]),
}


def run_model(steps, value, opacity):
    """Returns the exact result, and the value that's stored after each step."""
    exact, stored = value, []
    for name, bits, rule in steps:
        exact = F(OPERATIONS[name](exact, opacity))
        white = 2**bits - 1
        value = F(ROUNDING[rule](F(OPERATIONS[name](value, opacity)) * white), white)
        stored.append(value)
    return exact, stored


def check(input_bits, opacity_bits, steps):
    uses_opacity = any("opacity" in name for name, _, _ in steps)
    text = f"input {input_bits} bits\n" + (f"opacity {opacity_bits} bits\n" if uses_opacity else "")
    for name, bits, rule in steps:
        text += f"convert to {bits} bits" if name == "convert" else f"{name}, {bits} bits"
        text += f", round {rule}\n"
    report = subprocess.run([os.environ["PROGRAM"], "report", "-"], input=text, encoding="utf-8",
                            capture_output=True, check=True).stdout

    def expect(pattern):
        assert re.search(pattern, report, re.M), f"expected {pattern!r} for\n{text}\n{report}"

    white, full, output_white = 2**input_bits - 1, 2**opacity_bits - 1, 2**steps[-1][1] - 1
    opacities = range(full + 1) if uses_opacity else [full]

    def sweep(steps):
        return {(shade, opacity): run_model(steps, F(shade, white), F(opacity, full))
                for opacity in opacities for shade in range(white + 1)}

    def errors_of(results):
        return {case: abs(stored[-1] - exact) * output_white for case, (exact, stored) in results.items()}

    results = sweep(steps)
    errors = errors_of(results)
    shade, opacity = max(errors, key=errors.get)
    worst = errors[shade, opacity]
    amount = f"{worst} levels?" if worst.denominator == 1 else rf"\S+ levels \(exactly {worst}\)"
    expect(f"^Worst error: {amount}, from shade {shade}" + (f" at opacity {opacity}/{full}$" if uses_opacity else "$"))

    changed = sum(stored[-1] != F(shade, white) for (shade, _), (_, stored) in results.items())
    if output_white != white:
        expect("^Round trip: none")
    elif changed:
        expect(f"^Round trip: lossy\n  Inputs that change: {changed:,} of {len(results):,}[.]")
    else:
        expect("^Round trip: lossless$")

    for opacity in {0, 1, full} & set(opacities):
        row = [results[shade, opacity] for shade in range(white + 1)]
        counts = [len({stored[i] for _, stored in row}) for i in range(len(steps))]
        cells = [opacity] * uses_opacity + counts + [len({exact for exact, _ in row})]
        expect("^ +" + " +".join(map(str, cells)) + "$")

    for i, (name, bits, rule) in enumerate(steps):
        wider = errors_of(sweep(steps[:i] + [(name, bits + 4, rule)] + steps[i + 1:]))
        thousandths = ROUNDING["nearest"](max(wider.values()) * 1000)
        expect(rf"^  {i + 1}[.] .* {bits} to {bits + 4} +{thousandths // 1000}[.]{thousandths % 1000:03} ")


check(8, 6, [("multiply by opacity", 8, "down"), ("divide by opacity", 8, "nearest")])
check(8, 1, [("convert", 10, "up"), ("convert", 8, "down")])
draw = random.Random(1)
for _ in range(200):
    input_bits = draw.randint(1, 5)
    depths = [input_bits, input_bits, 1, 3, 8, 28]
    check(input_bits, draw.randint(1, 3),
          [(draw.choice(list(OPERATIONS)), draw.choice(depths), draw.choice(list(ROUNDING)))
           for _ in range(draw.randint(1, 5))])
