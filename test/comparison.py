#!/usr/bin/env python3
"""Checks the built program's comparisons against a plain model of the director's rules, on many
small rehearsals and one of 300,000 chords. The clusters, the marks and the drift are taken from
runs without --compare, so a rehearsal that changed any of them would show."""
import collections
import csv
import decimal
import math
import random
import re
import sys

from program import run, write_table

VOICES = ["bass", "middle", "top"]
PAIRS = {"bass-middle": (0, 1), "middle-top": (1, 2), "bass-top": (0, 2)}
VERDICTS = ["narrow", "in tune", "wide"]

# The middle and the top, in cents above the bass, with unisons and crossed voices.
SHAPES = [(345, 702), (497, 702), (702, 702), (0, 0), (702, 350), (-200, 497), (70, 590)]

# Sizes are in thousandths of a cent. `habit` and `target` are None if it's unmatched.
Attempt = collections.namedtuple("Attempt", "voices size habit target verdict")


def expect_output(arguments, expected):
    for line, wanted in zip(run(*arguments).split("\n"), expected.split("\n"), strict=True):
        assert line == wanted, (arguments, line, wanted)


def write_recording(name, count, error, rng):
    """Returns each chord's frequencies. A silent voice has 0."""
    chords = []
    for shape in rng.choices(SHAPES, [rng.random() ** 2 for _ in SHAPES], k=count):
        bass = rng.randrange(5) * 1200 / 7
        cents = [bass + above + rng.gauss(0, 6) for above in (0, *shape)]
        cents[rng.randrange(3)] += rng.gauss(0, error)
        if rng.random() < 0.05:
            cents[rng.randrange(3)] = rng.choice(cents)
        chords.append([round(110 * 2 ** (c / 1200), 3) * (rng.random() > 0.03) for c in cents])
    write_table(name, ["{},{},{}".format(*it) for it in chords])
    return chords


def rounded(number, unit):
    """As in the report, and unlike in Python, a tie goes away from zero."""
    return decimal.Decimal(number).quantize(decimal.Decimal(unit), decimal.ROUND_HALF_UP)


def cents_text(size):
    return str(rounded(size / 1000, "0.1"))


def average(sizes):
    return math.floor(sum(sizes) / len(sizes) + 0.5)


def read_standard(listed, min_examples):
    """Returns each pair's targets with their habits' numbers, and the rare clusters' sizes."""
    clusters = collections.defaultdict(list)
    for row in csv.DictReader(listed.splitlines()):
        clusters[row["cluster"]].append((row["voices"], int(row["cents"].replace(".", ""))))
    targets, rare = {voices: [] for voices in PAIRS}, []
    for name, members in clusters.items():
        whole = average([size for _, size in members])
        if name.startswith("rare"):
            rare.append(whole)
        elif name.startswith("habit"):
            for voices in PAIRS:
                own = [size for pair, size in members if pair == voices]
                target = average(own) if len(own) >= min_examples else whole
                targets[voices].append((target, int(name.split()[1])))
    return targets, rare


def judge(voices, size, targets, rare, tolerance):
    near = [(abs(size - target), target, habit) for target, habit in targets[voices]]
    distance, target, habit = min(near, default=(math.inf, None, None))
    if distance > 100_000 or any(abs(size - other) < distance for other in rare):
        return Attempt(voices, size, None, None, "unmatched")
    if distance <= 1000 * tolerance or size < target < 50_000:
        return Attempt(voices, size, habit, target, "in tune")
    return Attempt(voices, size, habit, target, "narrow" if size < target else "wide")


def note_to_correct(hertz, pitches, attempts):
    good = [it for it in attempts if it.verdict == "in tune"]
    bad = [it for it in attempts if it.verdict in ("narrow", "wide")]
    if (len(good), len(bad)) != (1, 2):
        return None
    (voice,) = {0, 1, 2} - set(PAIRS[good[0].voices])
    signs = set()
    for attempt in bad:
        (other,) = set(PAIRS[attempt.voices]) - {voice}
        above = (pitches[voice] > pitches[other]) - (pitches[voice] < pitches[other])
        signs.add(above if attempt.verdict == "wide" else -above)
    if signs not in ({1}, {-1}):
        return None
    cents = signs.pop() * sum(abs(it.size - it.target) for it in bad) / 2000
    both = [str(rounded(it, "0.01")) for it in (hertz[voice], hertz[voice] * 2 ** (-cents / 1200))]
    return [VOICES[voice], f"{rounded(cents, '0.1'):+}", *both]


def table(title, heading, rows):
    """The first two columns are words, and the rest are numbers."""
    if not rows:
        return ""
    widths = [max(map(len, column)) for column in zip(heading, *rows)]
    layout = "  ".join(f"{{:{'<' if at < 2 else '>'}{width}}}" for at, width in enumerate(widths))
    return title + "\n" + "".join(layout.format(*row) + "\n" for row in [heading, *rows])


def habit_rows(attempts):
    groups = collections.defaultdict(list)
    for it in attempts:
        if it.habit:
            groups[it.habit, list(PAIRS).index(it.voices)].append(it)
    for _, group in sorted(groups.items()):
        sizes = [group[0].target, average([it.size for it in group])]
        counts = [str(sum(it.verdict == verdict for it in group)) for verdict in VERDICTS]
        yield [f"habit {group[0].habit}", group[0].voices, *map(cents_text, sizes), *counts]


def with_ending(row, cells):
    """Replaces a listed row's cluster. A row with a minus sign has all of its cells in quotes."""
    quote = '"' if row.startswith('"') else ""
    return ",".join([row.rsplit(",", 1)[0], *(quote + cell + quote for cell in cells)]) + "\n"


def counted(count, noun):
    return f"{count:,} {noun}{'' if count == 1 else 's'}"


def check(old_files, rehearsals, min_examples, tolerance):
    """Returns how often each verdict was given, and each voice was named."""
    old = ["--min-examples", str(min_examples), *old_files]
    targets, rare = read_standard(run("--list", *old), min_examples)
    attempts, notes, unmatched = [], [], []
    for name, chords in rehearsals.items():
        for line, hertz in enumerate(chords, 2):
            pitches = [it and math.floor(math.log2(it) * 1200 * 1000 + 0.5) for it in hertz]
            judged = [
                judge(voices, abs(pitches[one] - pitches[other]), targets, rare, tolerance)
                for voices, (one, other) in PAIRS.items()
                if hertz[one] and hertz[other]
            ]
            attempts += judged
            place = f"{name}:{line}"
            unmatched += [[place, it.voices, cents_text(it.size)] for it in judged if not it.habit]
            if note := note_to_correct(hertz, pitches, judged):
                notes.append([place, *note])

    options = ["--tolerance", str(tolerance), *(f"--compare={name}" for name in rehearsals), *old]
    endings = [["habit", "target", "verdict"]] + [
        [f"habit {it.habit}", f"{it.target / 1000:.3f}", it.verdict]
        if it.habit
        else ["", "", "unmatched"]
        for it in attempts
    ]
    plain = run("--list", *rehearsals).splitlines()
    listed = [with_ending(row, ending) for row, ending in zip(plain, endings, strict=True)]
    expect_output(["--list", *options], "".join(listed))

    counts = collections.Counter(it.verdict for it in attempts)
    totals = (
        f"Compared {counted(sum(map(len, rehearsals.values())), 'chord')} "
        f"with {counted(len(targets['bass-top']), 'habit')}. "
        f"In tune is within {counted(tolerance, 'cent')}.\nUsable intervals: {len(attempts)}. "
        + " ".join(f"{it.capitalize()}: {counts[it]}." for it in [*VERDICTS, "unmatched"])
    )
    habit_heading = ["", "voices", "target", "sung", *VERDICTS]
    note_heading = ["chord", "voice", "cents", "sung", "should be"]
    habits = table("AGAINST THE HABITS", habit_heading, list(habit_rows(attempts)))
    marks = re.findall(r"^Habit \d+ isn't stable.*\n", run(*old), re.M)
    sections = [
        totals + "\n",
        habits and habits + "".join(marks),
        table("NOTES TO CORRECT (plus is sharp)", note_heading, notes),
        re.search(r"^SHARED DRIFT.*\n(.+\n)+", run(*rehearsals), re.M)[0],
        table("UNMATCHED INTERVALS", ["chord", "voices", "cents"], unmatched),
    ]
    expect_output(options, "\n".join(filter(None, sections)))
    return counts + collections.Counter(note[1] for note in notes)


rng = random.Random(1)
seen = collections.Counter()
for _ in range(150):
    for name in ["old1.csv", "old2.csv"]:
        write_recording(name, rng.randint(5, 50), 3, rng)
    today = {it: write_recording(it, rng.randint(0, 40), 50, rng) for it in ["b.csv", "a.csv"]}
    tolerance = rng.choice([1, 10, 25, 25, 100, rng.randint(1, 100)])
    seen += check(["old1.csv", "old2.csv"], today, rng.randint(1, 20), tolerance)
print(seen)
assert all(seen[it] > 100 for it in [*VERDICTS, "unmatched", *VOICES])

write_recording("old.csv", 2000, 3, rng)
long = write_recording("long.csv", 300_000, 50, rng)
assert run("--compare", "long.csv", "old.csv").startswith("Compared 300,000 chords with ")

# The model needs about a minute for this one, so it's left to slow/long_comparison.sh.
if "--model-longest" in sys.argv:
    seen = check(["old.csv"], {"long.csv": long}, 8, 25)
    print(seen)
    assert sum(seen[voice] for voice in VOICES) > 50_000
