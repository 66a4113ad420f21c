#!/usr/bin/env python3
"""Checks that a marked tape reads just as if it had been cut into files, and that its intervals,
clusters and verdicts are those of the same tape with no marks."""
import csv
import random
import re

from program import refusal_of, run, write_table

SHAPES = [(0, 347, 704), (0, 497, 704)]  # The voices, in cents above the bass.
NAMES = ["Lile", "lile", "Odoia", "lower key"]
CUT_FILE = r"cut\d+\.csv"


def sing(length, rng):
    """A song at a pitch of its own, which drifts, and may jump or have a top voice that slides."""
    pitch, drift = rng.uniform(0, 400), rng.uniform(-40, 40)
    slide, jump = rng.choice([0, 0, -35, 35]), rng.choice([0, 0, 40])
    chords = []
    for at in range(length):
        bass = pitch + rng.randrange(3) * 1200 / 7 + drift * at / length + jump * (at >= 24)
        cents = [bass + above + rng.gauss(0, 4) for above in rng.choice(SHAPES)]
        cents[2] += slide * (at / length - 0.5)
        is_rest = rng.random() < (0.3 if at == 0 else 0.02)
        hertz = ["" if is_rest or rng.random() < 0.03 else 110 * 2 ** (c / 1200) for c in cents]
        chords.append(",".join(map(str, hertz)))
    return chords


def write_tape(lengths, rng):
    """Writes tape.csv, plain.csv with no marks, and a file for each piece. Blank lines keep each
    chord on the same line in all of them. Returns each piece's title, by the name of its file."""
    titles, marked, plain, name = {}, [], [], None
    for number, length in enumerate(lengths):
        name = rng.choice([it for it in NAMES + [""] * (number == 0) if it != name])
        line = len(plain) + 2
        title = f"tape.csv from line {line}" + (f" ({name})" if name else "")
        titles[f"cut{number}.csv"] = title if len(lengths) > 1 else "tape.csv"

        chords = sing(length, rng)
        write_table(f"cut{number}.csv", [""] * len(plain) + chords)
        cells = [name] + [rng.choice([name, ""]) for _ in chords[1:]]
        marked += [f"{chord},{rng.choice(['', ' '])}{cell}" for chord, cell in zip(chords, cells)]
        plain += chords

    write_table("tape.csv", marked, "bass,middle,top,piece")
    write_table("plain.csv", plain)
    return titles


def unpadded(printed):
    return re.sub(" +", " ", printed)


def as_one_tape(printed, titles):
    """Puts the tape's name on each chord, and a piece's title wherever else its file is named."""
    chords_renamed = re.sub(CUT_FILE + r"(?=:\d)", "tape.csv", printed)
    return re.sub(CUT_FILE, lambda name: titles[name[0]], chords_renamed)


def without_drift(listed):
    return [row[1:5] + row[6:] for row in csv.reader(listed.splitlines())]


def as_recordings(files):
    return list(files)


def as_rehearsals(files):
    return [f"--compare={file}" for file in files] + ["old.csv"]


def as_archive(files):
    return ["--compare=old.csv", *files]


def check(titles, given):
    """Returns the tape's report or comparison."""
    printed = run(*given(["tape.csv"]))
    assert unpadded(printed) == unpadded(as_one_tape(run(*given(titles)), titles))

    listed = run("--list", *given(["tape.csv"]))
    assert listed == re.sub(CUT_FILE, "tape.csv", run("--list", *given(titles)))
    assert without_drift(listed) == without_drift(run("--list", *given(["plain.csv"])))
    return printed


rng = random.Random(1)
write_table("old.csv", sing(60, rng))

seen = ""
for _ in range(30):
    titles = write_tape([rng.choice([1, 2, 9, 17, 40, 90]) for _ in range(rng.randint(1, 5))], rng)
    for given in [as_recordings, as_rehearsals, as_archive]:
        seen += check(titles, given)

# The tapes were varied enough to print each kind of line.
for line in [r"isn't stable: \S+ in tape.csv from", "Large moves", r"from line 2:", r"\): unknown"]:
    assert re.search(line, seen), line

printed = check(write_tape([3000] * 100, rng), as_recordings)
assert printed.startswith("Read 300,000 chords in 100 recordings.")

# On a tape of 300,000 chords in 60,000 pieces, a song that's marked in three is still found.
rows = [f"{at // 5},{100 + at / 1000},500," for at in range(300_000)]
write_table("tape.csv", rows, "piece,bass,middle,top")
write_table("song.csv", rows[200_000:200_015], "take,bass,middle,top")
refusal = refusal_of("tape.csv", "song.csv")
assert refusal.endswith("song.csv has the same frequencies as tape.csv from line 200002 (40000)\n")
