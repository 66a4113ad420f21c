#!/usr/bin/env python3
"""Runs the built program on a large archive whose true tuning and drift are known, and checks
its report and its list against Python's own arithmetic."""
import collections
import csv
import math
import random
import re
import statistics

from program import run, write_table

CHORDS_PER_RECORDING = 20_000
DRIFTS = {"a.csv": -240, "b.csv": 0, "c.csv": 130}
SHAPES = [(347, 704), (497, 704)]  # The middle and the top, in cents above the bass.
HABITS = [207, 352, 497, 704]
PAIRS = {"bass-middle": (0, 1), "middle-top": (1, 2), "bass-top": (0, 2)}


def write_recording(name, drift, rng):
    """Returns the size of each usable interval, by its file, line and voices."""
    gaps, rows = {}, []
    for at in range(CHORDS_PER_RECORDING):
        bass = rng.randrange(5) * 1200 / 7 + drift * at / CHORDS_PER_RECORDING
        cents = [bass + above + rng.gauss(0, 8) for above in (0, *rng.choice(SHAPES))]
        if rng.random() < 0.01:
            cents[1] = bass + rng.uniform(0, 704)
        hertz = [round(110 * 2 ** (c / 1200), 3) if rng.random() > 0.03 else 0 for c in cents]
        rows.append(",".join(map(str, hertz)))
        for voices, (one, other) in PAIRS.items():
            if hertz[one] and hertz[other]:
                gaps[name, at + 2, voices] = abs(1200 * math.log2(hertz[one] / hertz[other]))
    write_table(name, rows)
    return gaps


rng = random.Random(1)
gaps = {}
for name, drift in DRIFTS.items():
    gaps.update(write_recording(name, drift, rng))

# Each usable interval is listed once, at the size that was sung.
clusters = collections.defaultdict(list)
unlisted = set(gaps)
for row in csv.DictReader(run("--list", *DRIFTS).splitlines()):
    key = row["file"], int(row["line"]), row["voices"]
    unlisted.remove(key)
    assert abs(float(row["cents"]) - gaps[key]) < 0.0011, row
    clusters[row["cluster"]].append(key)
assert not unlisted

# The report's figures are those of the listed intervals, and they're the true ones.
report = run(*DRIFTS)
habits = re.findall(r"^(habit \d+) +([\d.]+) +([\d.]+) +(\d+) ", report, re.M)
assert len(habits) == len(HABITS), habits
for (title, center, spread, chords), true_center in zip(habits, HABITS):
    sizes = [gaps[key] for key in clusters[title]]
    assert abs(float(center) - statistics.fmean(sizes)) < 0.052, title
    assert abs(float(spread) - statistics.stdev(sizes)) < 0.052, title
    assert int(chords) == len({key[:2] for key in clusters[title]}), title
    assert abs(float(center) - true_center) < 0.5, title
assert "isn't stable" not in report

# Each example chord has its habit's interval.
examples = re.findall(r"^(habit \d+)? +(\w\.csv):(\d+) +([a-z-]+) ", report, re.M)
assert len(examples) == 3 * len(HABITS)
for at, (_, name, line, voices) in enumerate(examples):
    assert (name, int(line), voices) in clusters[f"habit {at // 3 + 1}"]

unassigned = re.findall(r"^(\w\.csv):(\d+) +([a-z-]+) ", report, re.M)
assert [(name, int(line), voices) for name, line, voices in unassigned] == clusters["unassigned"]

for name, drift in DRIFTS.items():
    found = int(re.search(rf"^{name}: (\S+) by line", report, re.M)[1])
    assert abs(found - drift) <= 12, (name, found)
