#!/usr/bin/env python3
"""Measures how often the built program reports something that isn't there."""
import concurrent.futures
import random

from program import report_on


def duet(sizes):
    """The rows of a duet that has these intervals, in cents."""
    return [f"110,{110 * 2 ** (cents / 1200):.3f}," for cents in sizes]


def reports_on(count, chords, draw):
    rng = random.Random(1)
    recordings = [duet(draw(rng) for _ in range(chords)) for _ in range(count)]
    with concurrent.futures.ThreadPoolExecutor(4) as pool:
        return list(pool.map(report_on, recordings, [f"{at}.csv" for at in range(count)]))


def expect_rare(words, reports, max_share):
    found = sum(words in report for report in reports)
    print(f"{words!r} is in {found} of {len(reports)} reports")
    assert found < max_share * len(reports)


# Sixteen steady thirds are one stable habit.
steady = reports_on(4000, 16, lambda rng: rng.gauss(350, 18))
expect_rare("isn't stable", steady, 0.001)
expect_rare("TUNING HABITS\nNone.", steady, 0.005)
expect_rare("habit 2", steady, 0.005)

# Aimless singing has no habits, but a few intervals can bunch by luck. These limits are a little
# above the rates that README.md gives, so that a change can't raise them unnoticed.
for chords, lowest, highest, max_share in [
    (30, 0, 1200, 0.03),
    (100, 0, 1200, 0.02),
    (30, 200, 700, 0.20),
    (100, 200, 700, 0.22),
    (400, 200, 700, 0.06),
]:
    aimless = reports_on(200, chords, lambda rng: rng.uniform(lowest, highest))
    expect_rare("habit 1", aimless, max_share)

# Sizes with no valley between them are one habit at most, but for the same kind of luck.
for chords, lowest, highest, max_share in [
    (30, 300, 400, 0.18),
    (100, 300, 400, 0.15),
    (400, 300, 400, 0.04),
    (30, 300, 500, 0.20),
    (100, 300, 500, 0.17),
    (400, 300, 500, 0.06),
]:
    even = reports_on(200, chords, lambda rng: rng.uniform(lowest, highest))
    expect_rare("habit 2", even, max_share)
