#!/usr/bin/env python3
"""Runs the built program's `assess` on eight sweeps of 250,000 readings, with eight tables each.

Frequencies are in kHz and levels in dB. Each table adds 1 dB, and the limit is 40.
"""
import os

from plumbing import run, write


def assess(plan, options):
    write("unit/plan.csv", "group,scan,tables", plan)
    return run(f"assess unit --limit limit --spacing 5MHz --step 1kHz {options}")


os.makedirs("unit/cal")
write("unit/cal/pad", "scale,log\nkHz,dB", [(1, 1), (2_000_000, 1)])
limit = [(1000, 1_001_000, 40, 40), (1, 2_000_000, "none", "none")]
write("limit", "scale,log\nfrom_kHz,to_kHz,from_dB,to_dB", limit)

# Each group's four sweeps interleave.
scans = {f"s{i}": [(f, f % 7) for f in range(1000 + i % 4, 1_001_000, 4)] for i in range(8)}
scans["s2"][100_000] = (401_002, 31)
scans["s7"][200_000] = (801_003, 32)
for name, readings in scans.items():
    write(f"unit/{name}", "kHz,dBuV", readings)
plan = [["hv"[i // 4], f"s{i}", *["cal/pad"] * 8] for i in range(8)]

code, report = assess(plan, "--peaks 3")
assert code == 0 and report.startswith("unit: PASS\n") and report.endswith("""
  group h: covered
  group v: covered
  peak MHz   level   limit   margin  group  scan
   801.003  40.000  40.000    0.000      v    s7
   401.002  39.000  40.000   +1.000      h    s2
         1  14.000  40.000  +26.000      h    s0
"""), report

code, report = assess(plan, "--peaks 1000 --within 10dB")
assert code == 0 and report.startswith("unit: PASS\n") and report.endswith("""
  group v: covered
  peak MHz   level   limit  margin  group  scan
   801.003  40.000  40.000   0.000      v    s7
   401.002  39.000  40.000  +1.000      h    s2
"""), report

code, report = assess(plan[:7], "--peaks 3")
assert code == 1 and report.startswith("unit: INCOMPLETE\n"), report
assert "  group h: covered\n  group v: 250,000 holes\n    from 1.002 to 1.004 MHz\n" in report, report
