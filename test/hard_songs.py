#!/usr/bin/env python3
"""Runs the built program on songs whose habits, drift or change are easy to get wrong."""
import random
import re

from program import report_on


def habits_in(report):
    """Each habit's size, and its number of chords."""
    rows = re.findall(r"^habit \d+ +([\d.]+) +[\d.]+ +(\d+) ", report, re.M)
    return [(float(cents), int(chords)) for cents, chords in rows]


def steps(seed, chords, error, ninths):
    """A scale of seven equal steps, and then some chords with a ninth."""
    rng = random.Random(seed)
    shapes = [(2, 4), (2, 4), (3, 4), (4, 7), (0, 4), (2, 5), (4, 6)]
    for shape in [shapes[at % 7] for at in range(chords)] + [(4, 8)] * ninths:
        bass = rng.randrange(5)
        hertz = [110 * 2 ** ((bass + up) / 7 + rng.gauss(0, error) / 1200) for up in (0, *shape)]
        yield ",".join(f"{it:.2f}" for it in hertz)


# Each step is a habit, and keeps nearly all of its chords.
for chords, error, ninths in [(7000, 25, 1000), (7000, 25, 0), (140, 15, 20), (140, 15, 0)]:
    habits = habits_in(report_on(steps(1, chords, error, ninths)))
    degrees = [round(cents * 7 / 1200) for cents, _ in habits]
    assert degrees == list(range(9 if ninths else 8)), habits
    assert all(count >= 0.9 * chords / 7 for _, count in habits), habits


def even(chords, low, high):
    """Sizes that are evenly spaced between two limits, in a shuffled order."""
    sizes = [low + (high - low) * (at + 0.5) / chords for at in range(chords)]
    random.Random(0).shuffle(sizes)
    return [f"110,{110 * 2 ** (size / 1200):.2f}," for size in sizes]


assert habits_in(report_on(even(400, 300, 400))) == [(350.0, 400)]
assert habits_in(report_on(even(400, 300, 500))) == []


def resting(seed, chords, fall, rest, soloist):
    """Two verses that each sink by `fall`. The choir holds its pitch through the rows between."""
    rng = random.Random(seed)

    def row(drift, sings):
        bass = rng.randrange(5)
        ups = (0, rng.choice((2, 3)), 4)
        hertz = [110 * 2 ** ((bass + up) / 7 + (drift + rng.gauss(0, 8)) / 1200) for up in ups]
        return ",".join(f"{it:.2f}" if voice in sings else "" for voice, it in enumerate(hertz))

    yield from (row(-fall * at / chords, [0, 1, 2]) for at in range(chords))
    yield from (row(-fall, soloist) for _ in range(rest))
    yield from (row(-fall - fall * at / chords, [0, 1, 2]) for at in range(chords))


# The drift is known to the end, and is what the two verses sank by.
for chords, fall, rest in [(32, 60, 72), (32, 60, 48), (48, 50, 96)]:
    for seed in range(30):
        report = report_on(resting(seed, chords, fall, rest, [[1], []][seed % 2]))
        drift = int(re.search(r"^s.csv: (\S+) by line", report, re.M)[1])
        assert abs(drift + fall * (2 - 8 / chords)) <= 16 and "Unknown from" not in report, report


def ends(seed, change):
    """An octave in the first and last 20 of 200 chords, which widens steadily through the song."""
    rng = random.Random(seed)
    for at in range(200):
        size = 1200 + change * at / 200 if at < 20 or at >= 180 else 700
        yield f"110,,{110 * 2 ** ((size + rng.gauss(0, 5)) / 1200):.2f}"


assert "Habit 2 isn't stable: it widens by about 20 cents" in report_on(ends(1, 20))
assert "isn't stable" not in report_on(ends(1, 8))


def tape(songs):
    """Only the third song's fifth widens, by 50 cents."""
    rng = random.Random(1)
    for song in range(songs):
        for at in range(100):
            fifth = 700 + rng.gauss(0, 8) + (at / 2 - 25 if song == 2 else 0)
            bass = 110 * 2 ** (rng.randrange(5) / 7)
            yield f"song {song + 1},{bass:.2f},,{bass * 2 ** (fifth / 1200):.2f}"


# With more steady songs, three of its outermost fifths are unassigned, and so don't count.
for songs, cents in [(3, 48), (4, 46), (5, 46)]:
    report = report_on(tape(songs), heading="piece,bass,middle,top")
    assert f"bass-top in s.csv from line 202 (song 3) widens by about {cents} " in report, report
