"""The lines that each command should print for a model.Pipeline, apart from their spacing."""
import math
from fractions import Fraction as F
from itertools import groupby, product

from model import ROUNDING, white


def three_places(number):
    thousandths = ROUNDING["nearest"](abs(number) * 1000)
    return "-" * (number < 0) + f"{thousandths // 1000}.{thousandths % 1000:03}"


def decimal(number):
    text = three_places(number)
    return text if number * 1000 % 1 else text.rstrip("0").rstrip(".")


def signed(number):
    return "+" * (number > 0) + decimal(number)


def counted(number, noun):
    return f"{decimal(number)} {noun}" + "s" * (number != 1)


def ranges(codes):
    runs = [[code for _, code in run] for _, run in groupby(enumerate(codes), lambda pair: pair[1] - pair[0])]
    return ", ".join(f"{run[0]}-{run[-1]}" if len(run) > 1 else f"{run[0]}" for run in runs)


def extent(numbers, write):
    return " to ".join(map(write, sorted({min(numbers), max(numbers)})))


def at_opacity(p, opacity):
    return f" at opacity {opacity}/{p.full}" * p.uses_opacity


def case_name(p, case):
    return f"shade {case[0]}{at_opacity(p, case[1])}"


def label(step):
    if step.name == "convert":
        return f"convert to {step.bits} bits"
    if " of " in step.name:
        start, entries = step.name.split(" of ")[0].split("table")
        return f"{start}table of {len(entries.split())} entries"
    return step.name


def step_name(p, index):
    return f"step {index + 1} ({label(p.steps[index])})"


def walk_through(p, case):
    yield "step round reference unrounded stored blame"
    shares, stored, drift = p.shares(case), p.stored[case], p.drift[case]
    for i, step in enumerate(p.steps):
        top = white(step.bits)
        unrounded = p.run(case, i)[i + 1]
        yield (f"{i + 1}. {label(step)} {step.rule} {decimal(p.exact[case][i + 1] * top)} "
               f"{decimal(unrounded * top)} {stored[i + 1] * top}/{top} {signed(shares[i])}")
    if not drift:
        yield f"The output, {p.output(case)}, is exact."
        return
    direction, furthest = ("light", max(shares)) if drift > 0 else ("dark", min(shares))
    yield f"The output, {p.output(case)}, is {counted(abs(drift), 'level')} too {direction}."
    yield f"Most to blame: {step_name(p, shares.index(furthest))}."


def trace(p, traced, opacity):
    for shade in traced:
        yield f"Trace of {case_name(p, (shade, opacity))}"
        yield from walk_through(p, (shade, opacity))
    if len(traced) > 1:
        yield f"Together, {tuple(traced)} comes out as {tuple(p.output((shade, opacity)) for shade in traced)}."


def shades(p, opacity):
    bands = {}
    for case in p.cases_at(opacity):
        bands.setdefault(p.output(case), []).append(case)
    yield f"Surviving shades{at_opacity(p, opacity)}: {len(bands)} of {len(p.shades)}"
    yield "shades output reference drift merged by"
    for output, band in bands.items():
        references = extent([p.exact[case][-1] * p.output_white for case in band], decimal)
        drifts = extent([p.drift[case] for case in band], signed)
        steps = ", ".join(f"step {i + 1}" for i, lost in enumerate(p.losses(band)) if lost)
        runs = ranges([shade for shade, _ in band]).split()
        yield f"{' '.join(runs[:4])} {output} {references} {drifts} {steps}"
        for start in range(4, len(runs), 4):
            yield " ".join(runs[start:start + 4])


def at_opacities(p):
    return f" at opacities {p.opacities[0]} to {p.opacities[-1]} (of {p.full})"


def tested_inputs(p):
    return f"shades 0 to {p.shades[-1]}" + at_opacities(p) * p.uses_opacity


def worst_error_line(p, heading="Worst error"):
    worst = p.worst_error()
    exactly = f" (exactly {worst})" * (worst.denominator > 1)
    return f"{heading}: {counted(worst, 'level')}{exactly}, from {case_name(p, p.worst_case())}"


def worst_error(p):
    yield worst_error_line(p)
    if not p.worst_error():
        yield "Every output is exact."
        return
    yield from walk_through(p, p.worst_case())
    yield f"Over all inputs, the mean error is {three_places(p.mean_error())} levels."


def parts(codes, count):
    size = math.ceil(len(codes) / count)
    return [codes[start:start + size] for start in range(0, len(codes), size)]


def size_symbol(drifts):
    worst = max(map(abs, drifts))
    return "·▁▂▃▄▅▆▇█"[sum(worst > limit for limit in [0, F(1, 2), 1, 2, 4, 8, 16, 32])]


def lean_symbol(drifts):
    mean = sum(drifts) / len(drifts)
    return "·" if abs(mean) <= F(1, 10) else "+" if mean > 0 else "-"


def maps(p):
    if len(p.opacities) > 1:
        axis, rows = "opacity", [(part, p.shades, part) for part in parts(p.opacities, 16)]
    else:
        row_count = min(math.ceil(len(p.shades) / 32), 16)
        axis, rows = "shades", [(part, part, p.opacities) for part in parts(p.shades, row_count)]
    per_cell = math.ceil(len(rows[0][1]) / 32)
    yield f"Error maps, with {counted(per_cell, 'shade')} to a cell and darker shades on the left"
    yield f"{axis} worst error mean drift"
    for name, row_shades, opacities in rows:
        cells = [[p.drift[case] for case in product(part, opacities)] for part in parts(row_shades, 32)]
        yield f"{ranges(name)} {''.join(map(size_symbol, cells))} {''.join(map(lean_symbol, cells))}"
    yield "Worst, in levels: · none ▁ up to 1/2 ▂ 1 ▃ 2 ▄ 4 ▅ 8 ▆ 16 ▇ 32 █ more"
    yield "Mean drift: - darker + lighter · within 0.1 of a level"


def round_trip(p):
    if p.steps[-1].bits != p.input_bits:
        yield f"Round trip: none, since {p.input_bits}-bit shades come out as {p.steps[-1].bits}-bit ones"
        return
    changed = [case for case in p.cases if p.output(case) != case[0]]
    if not changed:
        yield "Round trip: lossless"
        yield f"All of {tested_inputs(p)} come back unchanged."
        return
    yield "Round trip: lossy"
    yield (f"Inputs that change: {len(changed):,} of {len(p.cases):,}. "
           f"The first is {case_name(p, changed[0])}, which comes back as {p.output(changed[0])}.")
    if changed_if_exact := sum(map(p.changes_if_exact, changed)):
        yield f"Of those, {changed_if_exact:,} would change even with exact arithmetic."
    if lossless := set(p.opacities) - {opacity for _, opacity in changed}:
        yield f"Opacities where every shade comes back: {ranges(sorted(lossless))}."


def surviving_shades(p):
    yield f"Surviving shades, out of {len(p.shades)}"
    yield "opacity " * p.uses_opacity + "".join(f"after step {i + 1} " for i in range(len(p.steps))) + "if exact"
    listed = {p.opacities[0], p.opacities[-1], *(2**power for power in range(16))}
    for opacity in sorted(listed.intersection(p.opacities)):
        cases = p.cases_at(opacity)
        counts = p.survivors(cases)[1:] + [len({p.exact[case][-1] for case in cases})]
        yield " ".join(map(str, [opacity] * p.uses_opacity + counts))
    lost = [sum(column) for column in zip(*(p.losses(p.cases_at(opacity)) for opacity in p.opacities))]
    if any(lost):
        yield f"Most to blame for merged shades: {step_name(p, lost.index(max(lost)))}."
    else:
        yield "No shades merge."


def advice(p, extra):
    count = len(p.steps)
    trials = [("nothing", p)]
    for i, step in enumerate(p.steps):
        wider = p.widened([i], extra)
        trials.append((f"{i + 1}. {label(step)} {step.bits} to {wider.steps[i].bits}", wider))
    if count > 2:
        trials.append((f"steps 1 to {count - 1} together", p.widened(range(count - 1), extra)))
    worsts = [trial.worst_error() * p.output_white / trial.output_white for _, trial in trials]
    means = [trial.mean_error() * p.output_white / trial.output_white for _, trial in trials]
    yield f"With {counted(extra, 'extra bit')}"
    yield "widened bits worst error mean error"
    for (name, _), worst, mean in zip(trials, worsts, means):
        yield f"{name} {three_places(worst)} {three_places(mean)}"
    for measure, errors in [("worst", worsts), ("mean", means)]:
        if best := errors.index(min(errors[:count + 1])):
            yield f"Best for the {measure} error: {step_name(p, best - 1)}{', the output' * (best == count)}."
        else:
            yield f"Widening just one step doesn't lower the {measure} error."


def report(p, extra):
    yield f"Tested {len(p.cases):,} inputs: {tested_inputs(p)}."
    yield f"Errors are in levels of the {p.steps[-1].bits}-bit output, where white is {p.output_white}."
    for section in worst_error(p), maps(p), round_trip(p), surviving_shades(p), advice(p, extra):
        yield from section


def miss(search, depths):
    p, case = search.at(depths), search.miss(depths)
    if search.within is None:
        return f"{case_name(p, case)} comes back as {p.output(case)}"
    error = p.error(case)
    exactly = f" (exactly {error})" * (F(decimal(error)) <= F(search.within))
    return f"{case_name(p, case)} is off by {counted(error, 'level')}{exactly}"


def fit(search, sizes):
    p, within = search.written, search.within
    goal = f"a worst error of at most {within} level{'s' * (within != '1')}" if within else "a lossless round trip"
    yield f"Goal: {goal}" + f",{at_opacities(p)}" * (p.uses_opacity and len(p.opacities) <= p.full)
    yield "As written: " + ("met" if search.meets(search.own) else f"not met, since {miss(search, search.own)}")
    yield f"Shared depths that meet it: {ranges(search.shared) or 'none'}"
    if not search.fit:
        widest = search.sharing(32)
        yield f"No fit found. At 32 bits, {miss(search, widest)}."
        if not within and p.changes_if_exact(search.miss(widest)):
            yield "It would change even with exact arithmetic."
        if len(search.free) >= 2:
            yield "Not every mix of depths was tried."
        return
    sized = search.at_sizes(sizes) if sizes else None
    yield "Fitted depths"
    yield f"step written fitted {'size ' * bool(sized)}with one bit fewer"
    for i, (step, bits) in enumerate(zip(p.steps, search.fit)):
        fewer = miss(search, search.changed(search.fit, [i], bits - 1)) if i in search.free and bits > 1 else ""
        size = f"{sized[i]} " if sized and i in search.free else ""
        yield f"{i + 1}. {label(step)} {step.bits} {bits if i in search.free else 'kept'} {size}{fewer}"
    yield worst_error_line(search.at(search.fit))
    if sized:
        yield worst_error_line(search.at(sized), "Worst error at these sizes")
    elif sizes:
        yield "No fit found at these sizes."
        if len(search.free) >= 2 and len(set(sizes)) >= 2:
            yield "Not every mix of depths was tried."


def written_out(p):
    yield f"input {counted(p.input_bits, 'bit')}"
    if p.uses_opacity:
        yield f"opacity {counted(p.opacity_bits, 'bit')}, from {p.opacities[0]} to {p.opacities[-1]}"
    for name, bits, rule in p.steps:
        yield ("convert to" if name == "convert" else f"{name},") + f" {counted(bits, 'bit')}, round {rule}"
