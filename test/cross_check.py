#!/usr/bin/env python3
"""Compares what the built program, $PROGRAM, prints with the answers of model.py."""
import random

import expected
from model import OPERATIONS, ROUNDING, Pipeline, white
from program import compare

draw = random.Random(1)


def check(p):
    extra = draw.choice([1, 4, 4, 31])
    compare(p.text(), ["report", "-", "--extra-bits", extra], expected.report(p, extra))
    opacity = draw.choice(p.opacities)
    option = ["--opacity", opacity] * p.uses_opacity
    compare(p.text(), ["shades", "-", *option], expected.shades(p, opacity))
    traced = draw.choices(p.shades, k=draw.randint(1, 3))
    compare(p.text(), ["trace", "-", *traced, *option], expected.trace(p, traced, opacity))


def random_pipeline():
    input_bits, opacity_bits, span = draw.randint(1, 5), draw.randint(1, 3), None
    if draw.random() < 0.5:
        opacity_bits = draw.choice([2, 3, 8, 16])
        first = draw.choice([0, 1, draw.randint(0, white(opacity_bits))])
        span = first, min(first + draw.randint(0, 6), white(opacity_bits))
    depths = [input_bits, input_bits, 1, 3, 8, 28]
    names = list(OPERATIONS) + [name for name in OPERATIONS if "opacity" in name]
    return Pipeline(input_bits, opacity_bits, span,
                    [(draw.choice(names), draw.choice(depths), draw.choice(list(ROUNDING)))
                     for _ in range(draw.randint(1, 5))])


FAINT = [("multiply by opacity", 8, "down"), ("divide by opacity", 8, "nearest")]
check(Pipeline(8, 6, None, FAINT))
check(Pipeline(8, 8, (3, 21), FAINT))
check(Pipeline(8, 1, None, [("convert", 10, "up"), ("convert", 8, "down")]))
check(Pipeline(8, 1, None, [("table srgb", 8, "nearest"), ("inverse table srgb", 8, "nearest")]))
check(Pipeline(10, 1, None, [("table gamma 2.2", 12, "even")]))
check(Pipeline(8, 1, None, [("table 1 7 2 5 of 8", 6, "nearest")] * 3))
for _ in range(300):
    check(random_pipeline())
