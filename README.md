# A Choir's Own Intervals

Finds the intervals that a three-voice ensemble actually sings, without forcing them onto piano
notes, and keeps them apart from the drift of a whole performance. It prints each tuning habit, its
spread, and example chords for rehearsal. It can also compare a rehearsal with those habits.

## Running it
It needs Linux with the GNU C library, whose `log2`, `exp` and `erfc` it calls, and a C compiler to
build. Keep the folder out/ together, since the C code is beside the command.

    stet release -o out/choir-intervals
    out/choir-intervals examples/song.csv
    out/choir-intervals --min-examples 20 examples/song.csv
    out/choir-intervals --list examples/song.csv
    out/choir-intervals --compare examples/today.csv examples/song.csv

| Option | Meaning |
|-|-|
| `--min-examples N` | A habit has to be heard in at least N chords. It's 8 by default. |
| `--max-spread CENTS` | Anything spread more widely is scatter, and not a cluster. It's 50 by default. |
| `--list` | Prints every interval and its cluster as CSV, in place of the report. |
| `--compare FILE` | Judges a rehearsal by the other files' habits, in place of the report. It can be repeated. |
| `--tolerance CENTS` | With `--compare`, this close to a target is in tune. It's a whole number from 1 to 100, and 25 by default. |

Give it one file for each performance, or mark the pieces in a file that has several (see below).
Each has its own drift, and their intervals are pooled. A file is a table with one row for each
chord, in the order sung, and frequencies in hertz. Leave a silent voice's cell empty. A frequency
below 20 or above 5,000 hertz is refused, even in a solo. The `label` column is optional, and can
hold a time, a bar or a syllable.

    label,bass,middle,top
    0:00,135.86,180.78,204.86
    0:01,123.44,152.81,184.79
    0:03,122.83,165.23,184.18

A copy of a file is refused, since its examples would count twice. That's a file with the same
frequencies and silences as another, in the same voices and the same order. `200` equals `200.0`,
and labels, pieces, the table's layout and rows in which nobody sings make no difference.

examples/song.csv is made up, and isn't a real ensemble's. This is part of its report. Sizes are in
cents, so the piano's thirds are 300 and 400, and habit 2 is midway between them.

    TUNING HABITS
              cents  spread  chords  bass-middle  middle-top  bass-top
    habit 1   205.1    12.5      36  207.2 (12)   204.1 (24)  -
    habit 2   350.1    15.9      62  352.0 (58)   348.3 (62)  -
    habit 3   494.7    11.7      47  497.5 (24)   491.7 (23)  -
    habit 4   702.5    10.0     120  707.4 (20)   -           701.5 (100)
    habit 5  1204.6     6.7       9  -            -           1204.6 (9)

    CHORDS FOR REHEARSAL (bass, middle and top, in hertz)
             chord                         voices        cents  as sung               without drift
    habit 1  examples/song.csv:81 (2:05)   middle-top    205.8  160.11 212.98 239.87  164.99 219.47 247.18

    SHARED DRIFT (cents from the opening pitch; minus is flat)
    examples/song.csv: -73 by line 114. Known in 15 of 15 passages.
      from line  2  10   26   34   50   58   74   82   98  114
      drift      0  -9  -15  -21  -35  -37  -52  -47  -67  -73

Under each pair of voices are its own average, and how often it sang the interval. The report also
lists any clusters with too few examples, and every unassigned interval. A habit that steadily
widens or narrows has an "isn't stable" line, which names the song or the voices if the others are
steady.

A move is large if a passage's drift is more than 30 cents from the last one that's known before it,
even across unknown passages, and whether or not the table shows it. A line under the table gives
each one, with the line at which the later passage starts. In examples/key_change.csv, which is also
made up, a choir with steps of 171 cents drops by 120. Its notes fit a rise of about 50 just as
well.

    examples/key_change.csv: +50 by line 58. Known in 8 of 8 passages.
      from line  2  10  18  26   34   42   50   58
      drift      0  -1   0   0  +49  +50  +49  +50
      Large moves: +49 at line 34. If the choir changed key, the drift may be wrong from there on.

It exits with 1 for a file that it can't use, 2 for a wrong command line, and 3 if output was lost.
A file of 300,000 chords takes a few seconds.

## Several songs in one file, or a change of key
Add a `piece` column, and write a name where each song starts, either once or on every row. This
file has two pieces, from lines 2 and 5:

    piece,bass,middle,top
    Lile,120.03,147.31,179.62
    ,132.65,161.90,198.40
    ,146.60,194.57,218.92
    Odoia,141.01,172.78,211.28
    Odoia,155.94,191.13,233.94

The first row of chords starts the first piece, which needs no name. A later row starts a new one if
its cell is neither empty nor the current piece's name, even if nobody sings in it, or the name was
used before. Spaces around a name don't count, but case does.

Each piece is a performance of its own, just as if you'd cut the file there, and counts as a
recording. It has its own opening, drift and large moves, and "isn't stable" follows it apart from
the others. So a piece that's a copy of another piece, or of a file with one song, is refused too,
even within one file. So is a whole file or piece that repeats several whole pieces in a row, as
when a change of key is marked in just one copy of a song. Otherwise marks change no interval,
cluster or verdict. A rehearsal can have pieces.

**Mark a change of key as a new piece.** examples/key_change_marked.csv is the song above that drops
by 120 cents, with `lower key` written on line 34. The false rise is gone:

    examples/key_change_marked.csv from line 2: 0 by line 26. Known in 4 of 4 passages.
      from line  2  10  18  26
      drift      0  -1   0   0
    examples/key_change_marked.csv from line 34 (lower key): -2 by line 50. Known in 3 of 4 passages. Unknown from line 58 on.
      from line  34  42  50
      drift       0   0  -2

The "isn't stable" lines name a piece in the same way. Chords, lists and messages about a cell give
the file's own name and line, and a file with just one piece is shown as if it had no marks.

## Comparing a rehearsal
With `--compare`, the habits come from the old recordings alone, with the usual options. Rehearsals
are read after them, and refused for the same reasons. Repeats and copies are looked for within each
group only, so you can score an old recording too. This is the made-up examples/today.csv, compared
with examples/song.csv:

    Compared 6 chords with 5 habits. In tune is within 25 cents.
    Usable intervals: 16. Narrow: 2. In tune: 6. Wide: 7. Unmatched: 1.

    AGAINST THE HABITS
             voices       target   sung  narrow  in tune  wide
    habit 1  middle-top    204.1  242.0       0        0     1
    habit 2  bass-middle   352.0  362.0       1        1     2
    habit 2  middle-top    348.3  363.8       1        1     2
    habit 3  bass-middle   497.5  500.0       0        1     0
    habit 4  bass-top      701.5  729.0       0        3     2

    NOTES TO CORRECT (plus is sharp)
    chord                      voice   cents    sung  should be
    examples/today.csv:2 (wo)  middle  +48.1  251.98     245.07
    examples/today.csv:3 (de)  middle  -51.8  214.06     220.57
    examples/today.csv:5       top     +39.2  307.02     300.15

    SHARED DRIFT (cents from the opening pitch; minus is flat)
    examples/today.csv: unknown, since too few notes come back.

    UNMATCHED INTERVALS
    chord                      voices     cents
    examples/today.csv:6 (li)  bass-top  1000.0

- **A target** is the pair of voices' own average for a habit, if they sang it at least
  `--min-examples` times in the old recordings. Otherwise it's the habit's size.
- **A verdict** is against the pair's nearest target, and the lower in a tie. An interval is
  unmatched if no target is within 100 cents, or if a rare cluster is nearer. Otherwise it's in tune
  within the tolerance, and narrow or wide beyond it. A target under 50 cents is a unison, so
  anything smaller is in tune. Read the counts as well as `sung`, since thirds of 300 and 400
  average 350.
- **A note to correct** is in a chord whose three intervals are matched, with just one in tune. The
  voice outside that pair is named if both of its intervals make it sharp, or both flat. Its error
  is their average, and "should be" takes that out, at the rehearsal's own pitch.

Habits have the same numbers as in the report, and its "isn't stable" lines follow their table. A
section with no rows is left out. With `--list`, it prints only the rehearsals' intervals, with
`habit,target,verdict` in place of `cluster`. It exits with 0 however badly the choir sang, and a
rehearsal of 300,000 chords takes a few seconds.

## How it works
- **Intervals** are the gaps between voices in the same chord, so shared drift cancels out of them.
- **Clusters** are the peaks of a mixture of bell curves over an even background. The Bayesian
  information criterion chooses how many bells there are, and judges each by the intervals near it.
  Neighboring peaks are joined if one hump with no valley explains their intervals better. An
  interval is unassigned if scatter explains it better than any peak does, or if it's further out
  than 999 in 1,000 of a peak's own.
- **Drift** is found by sliding each passage of about eight chords until it matches the notes that
  each voice sang before. The middle one of the three voices' shifts is the shared drift. It can
  follow up to 50 cents from one passage to the next. After a larger jump, or while the melody is on
  new notes, the drift is unknown until the choir comes back to notes that it knows. After a
  solo or a rest, it's looked for both where the choir stopped and where its slide would have led.

## Where it can be wrong
**A comparison doesn't know the score,** so a note that's nearer another habit is judged against
that one. A third that's sung as a good fourth is in tune.

**A change of key has to be marked as a new piece.** Otherwise a jump that lands within about 70
cents of another note of the scale can be taken for a move to that note. The drift is then off by
that step. In a scale of semitones, any jump past 50 cents is like that. Hundreds of loosely sung
chords after a jump can also be matched wrongly. So can a slide of more than about 6 cents a chord,
or 3 in a duet. The habits aren't affected by any of these.

**A jump of nearly a whole step still gets no warning,** since it moves the drift by 30 cents or
less. A jump in the middle of a passage may get none either, if it's split into two small moves. Of
30 made-up songs that dropped by 120 cents there, 13 had neither a warning nor an unknown ending.
When they dropped at the start of a passage, all had one or the other.

**A choir that slides by a whole step during a solo or a rest is taken to have stayed,** if its
notes fit both equally. That's a slide within about 30 cents of one or more steps. Unless a soloist
slid with it, new notes don't count against staying, since a tune may go on to those. Of made-up
trios that slid on through up to 400 rows, about one in six was a step out in a scale of equal
steps, and one in twelve in an uneven one. Of 6,000 that waited, with notes off by 8 cents, none
was. With notes off by 15 cents, or in duets, up to 6 in 1,000 were, since they seemed not to be
where they'd stopped.

Drift is measured from about eight opening chords, so their errors carry through the song. A passage
can be off by about twice as much as a typical note is.

Loose singing is hard to tell from aimless singing, so its drift is often unknown. With notes off by
25 cents, that's a third of trios of 24 to 40 chords, over half of such duets, and nearly all songs
in semitones. Voices that wander within 150 cents are given a drift about one time in four.

**Aimless singing can show a habit by luck,** most of all in a short recording with a narrow range.
These are the shares of made-up aimless duets that showed one, with the default options:

| Intervals from anywhere in | 30 chords | 100 chords | 400 chords |
|-|-|-|-|
| the octave | 1% | under 1% | not measured |
| 200 to 700 cents | 16% | 21% | 4% |

**Luck can also make a valley.** These are the shares that showed two or more habits, where the
first range should give one, and the second none, since it's wider than `--max-spread`:

| Intervals from anywhere in | 30 chords | 100 chords | 400 chords |
|-|-|-|-|
| 300 to 400 cents | 15% | 9% | under 1% |
| 300 to 500 cents | 16% | 11% | under 1% |

If each of 400 thirds is also off by 8 cents, so that the range has soft edges, it's 15%. If 40
songs each keep to a third of their own from that range, they mostly do bunch, and it's over half.

**A habit that's barely supported can go either way.** Two habits that are three spreads apart, with
200 chords each, are taken for one about one time in ten. About one time in 200, a loosely sung
habit of 20 chords is cut in two. And the more of the range that habits fill, the more they look
like scatter, so a long scale needs about 20 chords for each step when notes are off by 15 cents.
Two habits that are under 50 cents apart, and any cluster of under seven intervals, take more
evidence in a larger archive. So more singing elsewhere can join those two, or lose that cluster.

**A habit with no mark may still have changed.** Only a steady widening or narrowing is marked as
not stable. An interval that changes at one stroke, or goes away and comes back, shows as two habits
or one wide one, with no mark. A slide of more than about 170 cents is only scatter.

**Only a whole, exact copy is found.** An excerpt, or a file that differs in even one frequency, is
taken for another performance, and its examples count again. A song that's given twice is only found
if it's a whole file or one whole piece in one place, and starts and ends with a piece in the other.
So a song on two tapes that each mark a different change of key in it counts twice.

A tune that keeps falling to new notes may get no drift, however often it's repeated. A pitch
tracker's octave errors can show as habits, and so can a habit's stray notes. Close neighbors can
hide a loosely sung habit. `--compare` takes one file each time, so `--compare today/*.csv` makes
all but the first old recordings. `NA` or `-` in the `piece` column is a name, and a heading with a
non-breaking space after it isn't recognized.

Each row counts as fresh evidence, so don't give it every frame of a held chord. Measurements in
steps much coarser than 10 cents can show up as clusters of their own.

## What's proved, and what's tested
The proofs are about counting and applying the rules, and hold for any run that finishes. They don't
show that the habits or the drift are the true ones. Three jobs are only tested:
- **Reading the table:** finding every row and column, taking each number and piece's name from its
  cell, telling which voices make each pair, and turning hertz into cents.
- **The statistics:** how many clusters there are, which intervals go in each or are unassigned, the
  spreads and `--max-spread`, the drift, and "isn't stable".
- **Most of the printing:** summaries, totals, rehearsal chords, drift and large moves, corrections,
  the order of rows, and the words and numbers that name a file, piece, line, voice, cluster or
  verdict. That includes showing each drift beside the right piece or chord.

Given the chords that were read, these are proved of the habits and the drift:
- Every usable interval is in exactly one cluster or is unassigned, at just the size that was sung.
- A cluster's size is the average of its intervals, to a thousandth of a cent. So it isn't snapped.
- A cluster is a habit just when it's heard in at least `--min-examples` different chords.
- A habit has one to three example chords. They're different chords from your recordings, and each
  has the habit's interval.
- Every move of more than 30 cents in the estimated drift is found, once and in order, and no other.
- Moving all of a chord's pitches by the same amount changes none of its intervals.

Of the report and `--list`, up to where Stet's libraries write the decimals and lay out the rows:
- The report has a row for each habit and each rare cluster, with its average and its number of
  chords, and a row for each unassigned interval.
- The list has one row for each usable interval, with its own size and cluster, and no other rows.
- Both give a cluster the same name, and never call one with too few examples a habit.

Of a comparison:
- Habits and targets come from the old recordings alone. No interval is judged against a cluster
  with fewer than `--min-examples` examples.
- Every usable interval of a rehearsal is counted exactly once, as narrow, in tune, wide or
  unmatched. With `--list`, it has one row, with its own size, habit, target and verdict.
- Targets and verdicts follow the rules under "Comparing a rehearsal", with your `--tolerance`. An
  interval that's exactly on one of its pair's targets is always in tune.
- A voice is named just when the rule for a note to correct says so, and once for each such chord.
  Taking its error out brings its two intervals nearer their targets in total.
- Moving all of a chord's pitches by the same amount changes no verdict, nor which voice is named.
  Pitches are first rounded to a thousandth of a cent, which can tip a chord that's on a limit.

Of files and pieces:
- Once a number is taken from its cell, it's used unchanged if it's from 20 to 5,000, counts as
  silence only if it's zero, and is otherwise refused.
- If a frequency is refused, or a file can't be read, nothing is reported.
- Each row that was read becomes one chord, with the same frequencies.
- As many files are read as were named, and all of their pieces are analyzed, and nothing else.
- A row starts a new piece just when its name is neither empty nor the current piece's.
- Cutting a file into pieces loses, repeats, alters and reorders no chord, so marks change no
  interval. That they change no cluster or verdict is only tested.
- Each piece's drift is worked out from its own chords alone.
- A file that exactly copies another whole file is refused, and so is a piece that copies another
  whole piece. So is either one that has just the chords of several whole pieces in a row elsewhere.
  Nothing else is refused as a copy. Rehearsals are only checked against each other.

The tests use made-up singing whose true tuning is known, and no real recordings.
- test/hard_songs.py runs songs on which the statistics once went wrong.
- src/main.tests and test/known_tuning.py read the printed report and list back, and check them
  against each other and against plain arithmetic.
- src/clustering.tests draws humps with no valley, close habits, and scales with a habit added.
- src/drift.tests tries slides and jumps, an uneven scale, duets, solos and rests of up to 400 rows,
  notes off by 20 cents, and aimless singing.
- src/drift_section.tests checks the line of large moves in songs that move and rest at random.
- src/trend.tests counts false marks of "not stable" in 40,000 recordings of each of eight kinds,
  and checks the size of drawn changes, and which song and voices they're put down to.
- test/false_alarms.py counts the built program's false marks and false habits.
- src/feedback.tests has whole comparisons, and test/comparison.py checks 150 random ones against a
  plain model. slow/long_comparison.sh, which is run by hand, does that for one of 300,000 chords.
- src/runs.tests checks which copy is named, and how, against a plain model.
- test/pieces.py compares 30 random tapes, and one of 300,000 chords, with the same tapes cut into
  files, and with no marks.

The C code runs in a sandbox. That it gives one answer for each number is checked on every call.
