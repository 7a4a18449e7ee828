#!/usr/bin/env python3
"""Compares what `fit` prints with the search in model.py, and has a report confirm each fit."""
import random
import re
from fractions import Fraction as F

import expected
from model import OPERATIONS, ROUNDING, Pipeline, Search
from program import compare, run

# Each kind of choice has its own stream, so that a change in how one is drawn leaves the others as
# they were. With one stream, trying one more list of sizes would replace all the later pipelines.
draw = random.Random(1)  # the pipelines, goals and kept steps
draw_sizes = random.Random(2)  # the lists for --sizes
draw_close = random.Random(3)  # which searches are repeated with a tolerance close to the worst error


def check(p, within, kept):
    args = ["fit", "-"] + ["--within", within] * bool(within) + ["--keep", ",".join(map(str, kept))] * bool(kept)
    search = Search(p, within, kept)
    if not search.free:
        compare(p.text(), args, [], exit_code=2)
        return
    check_answers(search, args, [])
    lists = [[draw_sizes.randint(1, draw_sizes.choice([8, 32])) for _ in range(draw_sizes.randint(1, 4))]
             for _ in range(3)]
    for sizes in lists + [search.own]:
        check_answers(search, args + ["--sizes", ",".join(map(str, sizes))], sizes)


def check_answers(search, args, sizes):
    p, within = search.written, search.within
    compare(p.text(), args, expected.fit(search, sizes))
    depths = search.at_sizes(sizes) if sizes else search.fit
    if not depths:
        compare(p.text(), args + ["--pipeline"], [], exit_code=1)
        return
    fitted = compare(p.text(), args + ["--pipeline"], expected.written_out(search.at(depths)))
    report = run(fitted, ["report", "-"])
    levels, exactly = re.search(r"Worst error: (\S+) levels?(?: \(exactly (\S+)\))?", report).groups()
    assert F(exactly or levels) <= F(within) if within else "Round trip: lossless" in report, report


# Few random pipelines could come back unchanged, so a round trip undoes its own steps.
UNDOING = [("convert", "convert"), ("multiply by opacity", "divide by opacity"),
           ("table srgb", "inverse table srgb"), ("table gamma 2.2", "table gamma 1/2.2")]


def random_search():
    input_bits, within = draw.randint(1, 4), draw.choice([None, None, "0", "1/2", "0.75", "1", "2"])
    if within:
        names = draw.choices(list(OPERATIONS), k=draw.randint(2, 5))
    else:
        pairs = draw.choices(UNDOING, k=draw.randint(1, 2))
        names = [there for there, _ in pairs] + [back for _, back in reversed(pairs)]
    depths = [draw.choice([input_bits, draw.randint(1, 12), draw.randint(1, 32)]) for _ in names]
    depths[-1] = draw.randint(1, 5) if within else input_bits
    steps = [(name, bits, draw.choice([*ROUNDING, "nearest"])) for name, bits in zip(names, depths)]
    kept = draw.choices(range(1, len(steps) + 1), k=draw.choice([0, 0, 0, 1, 2]))
    return Pipeline(input_bits, 2, draw.choice([None, (1, 3), (1, 3)]), steps), within, kept


for _ in range(200):
    p, within, kept = random_search()
    check(p, within, kept)
    if within and draw_close.random() < 0.5:
        # The worst error as it's printed, which may be just below the real one.
        check(p, expected.decimal(p.worst_error()), kept)
