"""The lines that each command should print for a model.Pipeline, apart from their spacing."""
from itertools import groupby

from model import ROUNDING, white


def three_places(number):
    thousandths = ROUNDING["nearest"](abs(number) * 1000)
    return "-" * (number < 0) + f"{thousandths // 1000}.{thousandths % 1000:03}"


def decimal(number):
    text = three_places(number)
    return text if number * 1000 % 1 else text.rstrip("0").rstrip(".")


def signed(number):
    return "+" * (number > 0) + decimal(number)


def counted(number, noun):
    return f"{decimal(number)} {noun}" + "s" * (number != 1)


def ranges(codes):
    runs = [[code for _, code in run] for _, run in groupby(enumerate(codes), lambda pair: pair[1] - pair[0])]
    return ", ".join(f"{run[0]}-{run[-1]}" if len(run) > 1 else f"{run[0]}" for run in runs)


def extent(numbers, write):
    return " to ".join(map(write, sorted({min(numbers), max(numbers)})))


def at_opacity(p, opacity):
    return f" at opacity {opacity}/{p.full}" * p.uses_opacity


def case_name(p, case):
    return f"shade {case[0]}{at_opacity(p, case[1])}"


def label(step):
    if step.name == "convert":
        return f"convert to {step.bits} bits"
    if " of " in step.name:
        start, entries = step.name.split(" of ")[0].split("table")
        return f"{start}table of {len(entries.split())} entries"
    return step.name


def step_name(p, index):
    return f"step {index + 1} ({label(p.steps[index])})"


def walk_through(p, case):
    yield "step round reference unrounded stored blame"
    shares, stored, drift = p.shares(case), p.stored[case], p.drift[case]
    for i, step in enumerate(p.steps):
        top = white(step.bits)
        unrounded = p.run(case, i)[i + 1]
        yield (f"{i + 1}. {label(step)} {step.rule} {decimal(p.exact[case][i + 1] * top)} "
               f"{decimal(unrounded * top)} {stored[i + 1] * top}/{top} {signed(shares[i])}")
    if not drift:
        yield f"The output, {p.output(case)}, is exact."
        return
    direction, furthest = ("light", max(shares)) if drift > 0 else ("dark", min(shares))
    yield f"The output, {p.output(case)}, is {counted(abs(drift), 'level')} too {direction}."
    yield f"Most to blame: {step_name(p, shares.index(furthest))}."


def trace(p, traced, opacity):
    for shade in traced:
        yield f"Trace of {case_name(p, (shade, opacity))}"
        yield from walk_through(p, (shade, opacity))
    if len(traced) > 1:
        yield f"Together, {tuple(traced)} comes out as {tuple(p.output((shade, opacity)) for shade in traced)}."


def shades(p, opacity):
    bands = {}
    for case in p.cases_at(opacity):
        bands.setdefault(p.output(case), []).append(case)
    yield f"Surviving shades{at_opacity(p, opacity)}: {len(bands)} of {len(p.shades)}"
    yield "shades output reference drift merged by"
    for output, band in bands.items():
        references = extent([p.exact[case][-1] * p.output_white for case in band], decimal)
        drifts = extent([p.drift[case] for case in band], signed)
        steps = ", ".join(f"step {i + 1}" for i, lost in enumerate(p.losses(band)) if lost)
        yield f"{ranges([shade for shade, _ in band])} {output} {references} {drifts} {steps}"
