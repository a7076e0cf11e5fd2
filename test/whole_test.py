#!/usr/bin/env python3
"""Compares the built program's `assess` reports with a slow model of the rules, on made-up tests.

Frequencies are in kHz and levels in thousandths of a dB. A line is a scale and its rows.
"""
import math
import os
import random
from fractions import Fraction

from plumbing import run, write

rng = random.Random(1)
os.makedirs("unit/cal")


def level_between(start, end, frequency, scale):
    if scale == "log":
        fraction = math.log(frequency / start[0]) / math.log(end[0] / start[0])
    else:
        fraction = Fraction(frequency - start[0], end[0] - start[0])
    part = (end[1] - start[1]) * fraction
    return start[1] + int(math.copysign(math.floor(abs(part) + 0.5), part))


def strictest(scale, segments, frequency):
    covering = [(a, b) for a, b in segments if a[0] <= frequency <= b[0]]
    return min((level_between(a, b, frequency, scale) for a, b in covering), default=None)


def correction(table, frequency):
    scale, rows = table
    return strictest(scale, zip(rows, rows[1:]), frequency)


def megahertz(frequency):
    return f"{frequency / 1000:.3f}".rstrip("0").rstrip(".")


def counted(count, noun):
    return f"{count:,} {noun}{'' if count == 1 else 's'}"


def judge_sweep(readings, names, tables, limit):
    """Gives the verdict, the notes, and each frequency's worst (margin, level, limit) or None."""
    worst, over, unlimited, beyond = {}, 0, 0, [0] * len(names)
    for frequency, reading in sorted(readings):
        parts = [correction(tables[name], frequency) for name in names]
        allowed = strictest(*limit, frequency)
        unlimited += allowed is None
        beyond = [count + (part is None) for count, part in zip(beyond, parts)]
        worst[frequency] = None
        if allowed is not None and None not in parts:
            level = reading + sum(parts)
            over += level > allowed
            worst[frequency] = (allowed - level, level, allowed)

    span = f"from {megahertz(min(worst))} to {megahertz(max(worst))} MHz"
    notes = [(len(readings), span), (over, "over the limit")]
    for name, count in zip(names, beyond):
        low, high = (megahertz(tables[name][1][at][0]) for at in (0, -1))
        notes.append((count, f"beyond the {name} table, which covers {low} to {high} MHz"))
    notes.append((unlimited, "where no limit applies"))
    is_complete = not any(beyond) and any(worst.values())
    verdict = "FAIL" if over else "PASS" if is_complete else "INCOMPLETE"
    return verdict, [f"{counted(n, 'reading')} {words}" for n, words in notes if n], worst


def peaks_of(worst, spacing):
    """A peak is worse than the neighbor below it, and than the first above that differs from it."""
    frequencies = sorted(worst)

    def neighbor(at, side):
        if 0 <= at + side < len(frequencies):
            other = frequencies[at + side]
            if worst[other] and abs(other - frequencies[at]) < spacing:
                return worst[other][0]
        return math.inf

    for at, frequency in enumerate(frequencies):
        if worst[frequency] and neighbor(at, -1) > worst[frequency][0]:
            end = at
            while neighbor(end, 1) == worst[frequency][0]:
                end += 1
            if neighbor(end, 1) > worst[frequency][0]:
                yield frequency


def holes_of(segments, measured, step):
    def is_inside(frequency):
        return any(a[0] < frequency < b[0] for a, b in segments)

    starts = sorted({a[0] for a, _ in segments if not is_inside(a[0] - 0.5)})
    ends = sorted({b[0] for _, b in segments if not is_inside(b[0] + 0.5)})
    for start, end in zip(starts, ends, strict=True):
        within = {frequency for frequency in measured if start <= frequency <= end}
        marks = sorted(within | {start, end})
        yield from ((a, b) for a, b in zip(marks, marks[1:]) if b - a > step or not within)


def expected_report(plan, scans, tables, limit, spacing, step, count, within=math.inf):
    lines, verdicts, measured, candidates = [], [], {}, []
    for row, (group, scan, *names) in enumerate(plan):
        verdict, notes, worst = judge_sweep(scans[scan], names, tables, limit)
        verdicts.append(verdict)
        lines += [f"{scan} ({group}): {verdict}", *(f"  {note}" for note in notes)]
        measured.setdefault(group, []).extend(f for f in worst if worst[f])
        candidates += [(worst[f][0], f, row, *worst[f][1:]) for f in peaks_of(worst, spacing)]

    for group, frequencies in measured.items():
        holes = list(holes_of(limit[1], frequencies, step))
        verdicts.append("INCOMPLETE" if holes else "PASS")
        lines.append(f"group {group}: {counted(len(holes), 'hole') if holes else 'covered'}")
        lines += [f"  from {megahertz(a)} to {megahertz(b)} MHz" for a, b in holes[:5]]

    picked = []
    while candidates and len(picked) < count:
        picked.append(min(candidates))
        candidates = [other for other in candidates if abs(other[1] - picked[-1][1]) >= spacing]

    rows = [["peak MHz", "level", "limit", "margin", "group", "scan"]]
    near = picked[:1] + [peak for peak in picked[1:] if peak[0] <= within]
    for margin, frequency, row, level, allowed in near:
        levels = [f"{level / 1000:.3f}", f"{allowed / 1000:.3f}"]
        signed = f"{margin / 1000:+.3f}" if margin else "0.000"
        rows.append([megahertz(frequency), *levels, signed, *plan[row][:2]])
    if len(rows) > 1:
        widths = [max(map(len, column)) for column in zip(*rows)]
        lines += ["  ".join(map(str.rjust, row, widths)) for row in rows]

    verdict = next(word for word in ("FAIL", "INCOMPLETE", "PASS") if word in verdicts)
    return f"unit: {verdict}\n" + "".join(f"  {line}\n" for line in lines)


def write_files(scans, tables, limit):
    rows = [(a[0], b[0], a[1] / 1000, b[1] / 1000) for a, b in limit[1]]
    heading = f"scale,{limit[0]}\nfrom_kHz,to_kHz,from_dB,to_dB"
    write("limit", heading, [*rows, (1, 2_000_000, "none", "none")])
    for name, (scale, rows) in tables.items():
        write(f"unit/{name}", f"scale,{scale}\nkHz,dB", ((f, level / 1000) for f, level in rows))
    for name, rows in scans.items():
        write(f"unit/{name}", "kHz,dBuV", ((f, level / 1000) for f, level in rows))


def assess(plan, spacing, step, count, within=None):
    write("unit/plan.csv", "group,scan,tables", plan)
    words = f"assess unit --limit limit --spacing {spacing}kHz --step {step}kHz --peaks {count}"
    if within is not None:
        words += f" --within {within / 1000}dB"
    code, report = run(words)
    assert code == (0 if report.startswith("unit: PASS\n") else 1), (code, report)
    return report


def without_order(report):
    """Leaves out only the group and the scan of each peak, since a tie goes to the earlier row."""
    findings, _, peaks = report.partition("peak MHz")
    return sorted(findings.rstrip().splitlines()), [row.split()[:4] for row in peaks.splitlines()]


def decibels(low, high):
    return 1000 * rng.randint(low, high)


def small_table():
    ends = (1, 41) if rng.random() < 0.9 else (rng.randint(1, 9), rng.randint(31, 41))
    level = decibels(-1, 1)
    rows = [(f, level + rng.choice([0, 0, 0, 1000])) for f in (ends[0], 20, ends[1])]
    return rng.choice(["log", "linear"]), rows


def small_segment():
    start, level = rng.randint(2, 30), decibels(2, 8)
    return (start, level), (start + rng.randint(1, 10), level + rng.choice([0, 0, -1000]))


# There are few frequencies and levels, so that ties, repeats and shared ends are common.
seen, cuts = [], []
for case in range(400):
    tables = {f"cal/t{i}": small_table() for i in range(3)}
    limit = (rng.choice(["log", "linear"]), [small_segment() for _ in range(rng.randint(1, 4))])
    scans = {
        f"s{i}": [(rng.randint(1, 40), decibels(-2, 0)) for _ in range(rng.randint(1, 40))]
        for i in range(rng.randint(1, 5))
    }
    plan = [[rng.choice("hhvH"), s, *rng.choices([*tables], k=rng.randint(1, 8))] for s in scans]
    options = (rng.randint(1, 6), rng.randint(1, 12), rng.randint(1, 9))
    write_files(scans, tables, limit)
    report = assess(plan, *options)
    expected = expected_report(plan, scans, tables, limit, *options)
    assert report == expected, f"{plan}\n{report}\n{expected}"
    seen.append(report.partition("\n")[0])

    within = case % 12 * 1000
    cut = assess(plan, *options, within)
    assert cut == expected_report(plan, scans, tables, limit, *options, within), (plan, within, cut)
    assert cut.partition("peak MHz")[0].rstrip() == report.partition("peak MHz")[0].rstrip()
    if cut != report:
        cuts.append("near" if float(cut.split()[-3]) * 1000 <= within else "worst only")

    reordered = [row[:2] + rng.sample(row[2:], len(row) - 2) for row in rng.sample(plan, len(plan))]
    assert without_order(assess(reordered, *options)) == without_order(report), (plan, reordered)

assert all(seen.count(f"unit: {word}") >= 40 for word in ("PASS", "FAIL", "INCOMPLETE"))
assert cuts.count("near") >= 40 and cuts.count("worst only") >= 20
