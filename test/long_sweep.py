#!/usr/bin/env python3
"""Runs the built program on a long made-up sweep, and checks it against the textbook formulas."""
import bisect
import math
import random

from plumbing import run, write

# The program rounds each of three interpolated levels to 0.001 dB.
TOLERANCE = 0.0015001
# A share is the difference of two of them.
SHARE_TOLERANCE = 0.0010001
SPACING = 5_000_000
STEP = 5000

rng = random.Random(1)
antenna = [(f, round(rng.uniform(8, 25), 2)) for f in range(30_000_000, 1_000_000_001, 9_700_000)]
cable = [(30_000_000, 0.5), (200_000_000, 1.4), (1_000_000_000, 3.9)]
limit = [
    ((30_000_000, 45), (100_000_000, 30)),
    ((100_000_000, 33), (230_000_000, 30)),
    ((230_000_000, 37), (1_000_000_000, 37)),
]
scan = [(f, round(rng.gauss(0, 3), 2)) for f in range(30_000_000, 1_000_000_001, STEP)]


def table_of(words):
    """Gives the exit code, and the cells of each row of the report's table."""
    code, report = run(f"{words} --limit limit --antenna antenna --cable cable")
    rows = [line.split() for line in report.splitlines() if line.strip()[:1].isdigit()]
    return code, [row for row in rows if not row[1].isalpha()]


def between(start, end, frequency, axis):
    fraction = (axis(frequency) - axis(start[0])) / (axis(end[0]) - axis(start[0]))
    return start[1] + (end[1] - start[1]) * fraction


def correction(table, frequency, axis):
    above = max(bisect.bisect_left(table, (frequency,)), 1)
    return between(table[above - 1], table[above], frequency, axis)


def limit_at(frequency, axis, choose):
    return choose(between(a, b, frequency, axis) for a, b in limit if a[0] <= frequency <= b[0])


def margin(frequency, reading, axis, choose):
    level = reading + correction(antenna, frequency, axis) + correction(cable, frequency, axis)
    return limit_at(frequency, axis, choose) - level


def expected_shares(frequency):
    """Gives the antenna's, the cable's, the slope's and a boundary's, in the report's order."""
    tables = [
        correction(table, frequency, float) - correction(table, frequency, math.log10)
        for table in (antenna, cable)
    ]
    linear = limit_at(frequency, float, min)
    slope = limit_at(frequency, math.log10, min) - linear
    return [*tables, slope, linear - limit_at(frequency, float, max)]


def hertz(cell):
    return round(float(cell) * 1e6)


write("antenna", "scale,log\nHz,dB", antenna)
write("cable", "scale,log\nHz,dB", cable)
write("limit", "scale,log\nfrom_Hz,to_Hz,from_dB,to_dB", [(a[0], b[0], a[1], b[1]) for a, b in limit])
write("scan", "Hz,dBuV", scan)
old = {f: margin(f, reading, float, max) for f, reading in scan}
new = {f: margin(f, reading, math.log10, min) for f, reading in scan}
assert min(old.values()) < -1 and min(new.values()) < -1

code, peaks = table_of(f"check scan --spacing {SPACING}Hz --peaks 50")
assert code == 1 and len(peaks) == 50
assert abs(float(peaks[0][3]) - min(new.values())) <= TOLERANCE
assert all(abs(float(peak[3]) - new[hertz(peak[0])]) <= TOLERANCE for peak in peaks)
listed = sorted(hertz(peak[0]) for peak in peaks)
assert all(b - a >= SPACING for a, b in zip(listed, listed[1:]))

# With the spacing at the sweep's step, every reading stands alone, so the worst are listed.
code, peaks = table_of(f"check scan --spacing {STEP}Hz --peaks 5000")
assert code == 1
for peak, expected in zip(peaks, sorted(new.values())[:5000], strict=True):
    assert abs(float(peak[3]) - expected) <= TOLERANCE, peak

code, near = table_of(f"check scan --spacing {STEP}Hz --peaks 5000 --within 0.5dB")
assert code == 1 and 1 < len(near) < len(peaks)
assert near == [peak for peak in peaks if float(peak[3]) <= 0.5]

code, changes = table_of("compare scan")
assert code == 0
for cell, was, now, *shares in changes:
    assert abs(float(was) - old[hertz(cell)]) <= TOLERANCE, cell
    assert abs(float(now) - new[hertz(cell)]) <= TOLERANCE, cell
    assert round(float(now) - float(was) - sum(float(s) for s in shares if s != "-"), 6) == 0, cell
    for share, expected in zip(shares, expected_shares(hertz(cell)), strict=True):
        assert abs((0 if share == "-" else float(share)) - expected) <= SHARE_TOLERANCE, cell

changed = {hertz(row[0]) for row in changes}
assert all(abs(new[f] - old[f]) <= 2 * TOLERANCE for f in new.keys() - changed)
assert {hertz(row[0]) for row in changes if row[6] != "-"} == {100_000_000, 230_000_000}
