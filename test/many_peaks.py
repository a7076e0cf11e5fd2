#!/usr/bin/env python3
"""Checks that asking the built program for every peak takes about as long as asking for a hundred.

Frequencies are in kHz and levels in hundredths of a dB. The table adds 0 dB, and the limit is 54.
"""
import os
import random
import resource

from plumbing import run, write

STEP = 40

rng = random.Random(1)
os.mkdir("unit")


def write_sweeps(sweeps):
    """Gives the words that start `assess` and `check` on these sweeps."""
    for i, readings in enumerate(sweeps):
        write(f"unit/{i}", "kHz,dBuV", ((f, level / 100) for f, level in readings))
    write("unit/plan.csv", "group,scan,tables", [("hv"[i % 2], i, "t") for i in range(len(sweeps))])
    scans = " ".join(f"unit/{i}" for i in range(len(sweeps)))
    return f"assess unit --step {STEP}kHz", f"check {scans} --antenna unit/t --cable unit/t"


def processor_seconds():
    """Gives the time that all the program's runs have taken so far."""
    return sum(resource.getrusage(resource.RUSAGE_CHILDREN)[:2])


def every_peak(words):
    """Gives the reports of every peak, and of those within 10 dB, of which there are under 100."""
    words += " --limit limit"
    before = processor_seconds()
    _, few = run(f"{words} --peaks 100 --within 10dB")
    max_seconds = 3 + int(8 * (processor_seconds() - before))
    _, near = run(f"{words} --peaks 1000000 --within 10dB", max_seconds)
    assert near == few, words
    _, every = run(f"{words} --peaks 1000000", max_seconds)
    return every, near


def frequencies_in(report):
    rows = (line.split() for line in report.splitlines())
    return [round(float(row[0]) * 1000) for row in rows if row[2:3] == ["54.000"]]


write("limit", "scale,log\nfrom_MHz,to_MHz,from_dB,to_dB", [(30, 40_030, 54, 54)])
write("unit/t", "scale,log\nMHz,dB", [(30, 0), (41_000, 0)])

# Eight sweeps of 250,000 readings, in two groups that both hold the same 20 emissions.
assess, check = write_sweeps([
    [
        (30_000 + STEP * i, 5000 if i % 50_000 == 9 else rng.randint(2000, 2600))
        for i in range(sweep // 2 * 250_000, (sweep // 2 + 1) * 250_000)
    ]
    for sweep in range(8)
])
emissions = [30_000 + STEP * i for i in range(9, 1_000_000, 50_000)]
for command, listed in ((assess, emissions), (check, emissions * 2)):
    every, near = every_peak(f"{command} --spacing 120kHz")
    assert sorted(frequencies_in(near)) == sorted(listed), near
    assert len(frequencies_in(every)) > 200_000

# However the peaks rank, and however many are listed, the time stays in step with reading the files.
# Each sweep's step is the spacing, so every reading is a peak, which only the other sweep can crowd.
SHAPES = {
    "noise": lambda i: rng.randint(2000, 2600),
    "rising": lambda i: i - 100_000,
    "falling": lambda i: -i,
    "tied": lambda i: 0,
    "worst in the middle": lambda i: -abs(i - 50_000),
}
for name, level in SHAPES.items():
    offset = rng.randrange(STEP)
    sweeps = [
        [(start + STEP * i, level(i)) for i in range(100_000)] for start in (30_000, 30_000 + offset)
    ]
    assess, check = write_sweeps(sweeps)

    def ranked(readings):
        return [f for f, _ in sorted(readings, key=lambda reading: (-reading[1], reading[0]))]

    every, _ = every_peak(f"{check} --spacing {STEP}kHz")
    assert frequencies_in(every) == ranked(sweeps[0]) + ranked(sweeps[1]), name

    listed, crowded = [], set()
    for frequency in ranked(sweeps[0] + sweeps[1]):
        if frequency not in crowded:
            listed.append(frequency)
            crowded.update(range(frequency - STEP + 1, frequency + STEP))
    every, _ = every_peak(f"{assess} --spacing {STEP}kHz")
    assert frequencies_in(every) == listed, name
