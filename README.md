# A Choir's Own Intervals

This program finds the intervals that a three-voice ensemble actually sings, so that its director
can teach them without forcing them onto piano notes. You give it frequencies measured from
recordings. It prints each tuning habit with chords for rehearsal, and keeps the habits apart from
the drift of a whole performance.

## Finding the habits
You need Linux with the GNU C library, and a C compiler. Build the program, and run it on the
made-up song that comes with it. Keep the folder out/ together, since the C code is in it too.

    stet release -o out/choir-intervals
    out/choir-intervals examples/song.csv

The report begins like this.

    Read 120 chords in 1 recording.
    The evidence supports 5 clusters. A habit needs 8 example chords.
    Usable intervals: 346. In habits: 332. In rare clusters: 0. Unassigned: 14.
    Sizes are in cents, where an octave is 1200. A spread is a standard deviation.

    TUNING HABITS
              cents  spread  chords  bass-middle  middle-top  bass-top
    habit 1   205.1    12.5      36  207.2 (12)   204.1 (24)  -
    habit 2   350.1    15.9      62  352.0 (58)   348.3 (62)  -
    habit 3   494.7    11.7      47  497.5 (24)   491.7 (23)  -
    habit 4   702.5    10.0     120  707.4 (20)   -           701.5 (100)
    habit 5  1204.6     6.7       9  -            -           1204.6 (9)

The piano's thirds are 300 and 400 cents, so habit 2 is midway between them. Under each pair of
voices are its own average, and how often it sang the interval. A habit that steadily widens or
narrows also gets an "isn't stable" line.

The report goes on with chords for rehearsal, the drift, any rare clusters, which have too few
examples to teach, and every unassigned interval. The drift shows that this choir sank by 73 cents.

    SHARED DRIFT (cents from the opening pitch; minus is flat)
    examples/song.csv: -73 by line 114. Known in 15 of 15 passages.
      from line  2  10   26   34   50   58   74   82   98  114
      drift      0  -9  -15  -21  -35  -37  -52  -47  -67  -73

## Using your own recordings
Give it one file for each performance. Each has its own drift, and their intervals are pooled. A
file has a row for each chord, in the order sung, with frequencies from 20 to 5,000 hertz. Leave a
silent voice's cell empty. The `label` column is optional, and can hold a time, a bar or a syllable.

    label,bass,middle,top
    0:00,135.86,180.78,204.86
    0:01,123.44,152.81,184.79

| Option | Meaning |
|-|-|
| `--min-examples N` | A habit has to be heard in at least N chords. It's 8 by default. |
| `--max-spread CENTS` | Anything spread more widely is scatter, and not a cluster. It's 50 by default. |
| `--list` | It prints every interval and its cluster as CSV, in place of the report. |
| `--compare FILE` | It judges this rehearsal by the other files' habits. You can repeat it. |
| `--tolerance CENTS` | With `--compare`, this close to a target is in tune. It's a whole number from 1 to 100, and 25 by default. |

The program exits with 1 for a file that it can't use, 2 for a wrong command line, and 3 if output
was lost. A file of 300,000 chords takes a few seconds.

**If a file has several songs,** add a `piece` column, and write a name where each song starts,
either once or on every row. Each piece is then a recording of its own, as if you'd cut the file
there. A rehearsal can have pieces too.

**Mark a change of key as a new piece too.** The choir in examples/key_change.csv drops by 120
cents, but its notes fit a rise of about 50 just as well. The report warns of that as a "large
move". In examples/key_change_marked.csv, the false rise is gone.

**A copy is refused,** since its examples would count twice. A copy has the same frequencies and
silences as its original, in the same voices and order. One of the two is a whole file or piece, and
the other may be several whole pieces in a row.

## Comparing a rehearsal
This command judges a made-up rehearsal by the song's habits.

    out/choir-intervals --compare examples/today.csv examples/song.csv

Its answer begins like this, and goes on with the rehearsal's drift and unmatched intervals.

    Compared 6 chords with 5 habits. In tune is within 25 cents.
    Usable intervals: 16. Narrow: 2. In tune: 6. Wide: 7. Unmatched: 1.

    AGAINST THE HABITS
             voices       target   sung  narrow  in tune  wide
    habit 1  middle-top    204.1  242.0       0        0     1
    habit 2  bass-middle   352.0  362.0       1        1     2
    habit 2  middle-top    348.3  363.8       1        1     2
    habit 3  bass-middle   497.5  500.0       0        1     0
    habit 4  bass-top      701.5  729.0       0        3     2

    NOTES TO CORRECT (plus is sharp)
    chord                      voice   cents    sung  should be
    examples/today.csv:2 (wo)  middle  +48.1  251.98     245.07
    examples/today.csv:3 (de)  middle  -51.8  214.06     220.57
    examples/today.csv:5       top     +39.2  307.02     300.15

- **A target** is the pair of voices' own average for a habit, if they sang it at least
  `--min-examples` times in the old recordings. Otherwise it's the habit's size.
- **A verdict** is against the pair's nearest target. An interval is unmatched if no target is
  within 100 cents, or if a rare cluster is nearer. Read the counts as well as `sung`, since thirds
  of 300 and 400 average 350.
- **A note to correct** is in a chord whose three intervals are matched, with just one in tune. The
  voice outside that pair is named if both of its intervals make it sharp, or both flat.

## What's proved, and what's tested
The proofs are about counting and applying the rules, and hold for any run that finishes. They don't
show that the habits or the drift are the true ones. Given the chords that were read, this is
proved:
- Every usable interval is in exactly one cluster or is unassigned, at the size that was sung. A
  cluster's size is their average, so it isn't snapped to any scale.
- A cluster is a habit just when it's heard in at least `--min-examples` chords. Each habit has one
  to three different example chords from your recordings, which have its interval.
- The report has a row for each cluster and each unassigned interval, and the list has one for each
  usable interval. Neither calls a rare cluster a habit.
- Each piece's drift comes from its own chords alone. Every move of more than 30 cents in it is
  found, and no other.
- Targets come from the old recordings' habits alone. Each usable interval of a rehearsal is judged
  once, and targets, verdicts and notes to correct follow the rules above and in NOTES.md. A
  correction brings a voice's two intervals nearer their targets in total.
- Moving a whole chord up or down changes no interval, verdict or correction. Pitches are first
  rounded to a thousandth of a cent, which can tip a chord that's on a limit.
- As many files are read as were named. Cutting them into pieces loses, repeats, alters and
  reorders no chord.
- A copy that has a usable interval is refused, and nothing else is refused as one. Rehearsals are
  only checked against each other.
- A number from a cell is used unchanged if it's from 20 to 5,000, is silence only if it's zero, and
  is otherwise refused. If a file or a frequency is refused, nothing is reported.

These jobs are only tested, on made-up singing and no real recordings:
- Reading the table is only tested. That includes finding its rows, columns, numbers and names,
  telling which voices make each pair, and turning hertz into cents.
- The statistics are only tested. They decide the clusters and their members, the spreads, the drift
  and "isn't stable", and that marking pieces changes no cluster or verdict.
- Most of the printing is only tested, including totals, decimals, layout, names, example chords,
  corrections and drift. So is which refusal comes first.

The C code runs in a sandbox, and that it gives one answer for each number is checked on every call.
To run the checks, use `stet prove --thorough` and `stet test --thorough --scripts`. One longer
check, slow/long_comparison.sh, is run by hand.

## Where it can be wrong
### The input
Each row counts as fresh evidence, so don't give it every frame of a held chord. Measurements in
steps much coarser than 10 cents can show up as clusters. A pitch tracker's octave errors can show
as habits, and so can a habit's stray notes.

`NA` or `-` in the `piece` column is a name, and a heading with a non-breaking space after it isn't
recognized. `--compare` takes one file each time, so `--compare today/*.csv` makes all but the first
old recordings. A comparison doesn't know the score, so a third that's sung as a good fourth is in
tune.

An excerpt, or a file that differs in even one frequency, isn't a copy, and its examples count
again. A song on two tapes that each mark a different change of key in it also counts twice.

### Habits
Clusters are the peaks of bell curves that are fitted to the intervals, so luck can make a habit or
split one. These are the shares of made-up aimless duets in which it did, with the default options.

| Intervals from anywhere in | What was shown | 30 chords | 100 chords | 400 chords |
|-|-|-|-|-|
| the octave | a habit | 1% | under 1% | not measured |
| 200 to 700 cents | a habit | 16% | 21% | 4% |
| 300 to 400 cents | several habits | 15% | 9% | under 1% |
| 300 to 500 cents | several habits | 16% | 11% | under 1% |

If 400 thirds from 300 to 400 cents are each also off by 8, they split 15% of the time. If 40 songs
each keep to their own third from that range, they mostly do bunch, and split over half the time.

Two habits that are three spreads apart, with 200 chords each, are taken for one about one time in
ten. A loosely sung habit of 20 chords is cut in two about one time in 200. Close neighbors can hide
a loosely sung habit. A long scale needs about 20 chords for each step when notes are off by 15
cents. In a larger archive, two barely supported habits under 50 cents apart may merge, and a
cluster of under seven intervals may be lost.

Only a steady change is marked as not stable. An interval that changes at one stroke, or goes away
and comes back, shows as two habits or one wide one. A slide of more than about 170 cents is only
scatter.

### Drift
Drift is found by matching each passage of about eight chords with the notes that were sung before.
None of these limits affects the habits.
- It follows up to 50 cents from one passage to the next. After a larger jump, or on new notes, it's
  unknown until the choir comes back to known ones. So a tune that keeps falling to new notes may
  get no drift, however often it's repeated.
- An unmarked jump that lands within about 70 cents of another note of the scale can put the drift a
  step out. In a scale of semitones, any jump past 50 cents can. So can hundreds of loosely sung
  chords after a jump, or a slide of more than about 6 cents a chord, or 3 in a duet.
- A jump of nearly a whole step gets no warning, and one in the middle of a passage may get none. Of
  30 songs that dropped by 120 cents there, 13 had neither a warning nor an unknown ending. When
  they dropped at the start of a passage, all had one or the other.
- A choir that slides to within about 30 cents of a whole number of steps during a solo or a rest is
  taken to have stayed, if its notes fit both. Of trios that slid on through up to 400 rows, about
  one in six was a step out in a scale of equal steps, and one in twelve in an uneven one.
- Of 6,000 trios that waited through a rest, with notes off by 8 cents, none was a step out. With
  notes off by 15 cents, or in duets, up to 6 in 1,000 were.
- The opening's errors carry through the song, so a passage can be off by about twice as much as a
  typical note is.
- Loose singing often has no drift. With notes off by 25 cents, that's so for a third of trios of 24
  to 40 chords, over half of such duets, and nearly all songs in semitones. Voices that wander
  aimlessly within 150 cents are given a drift about one time in four.

NOTES.md has the finer rules.
