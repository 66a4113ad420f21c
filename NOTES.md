# Notes

## Rules that must always hold
1. Every usable interval is counted exactly once. An old recording's is in one cluster or is
   unassigned, and a rehearsal's is narrow, in tune, wide or unmatched.
2. No interval is snapped to a piano scale: a cluster's size is the average of what was sung.
3. A cluster with fewer examples than I require is never presented as a tuning habit, and no
   rehearsal is judged against it.
4. An example chord is one from my recordings, and has the interval that it's an example of.
5. I'm shown only as many clusters as the evidence supports, and none for singing that has none. Two
   habits have a valley between them, and adding a well-separated habit loses no other. README.md
   gives the rates at which luck gets in the way, and says what a larger archive can merge. I'd
   rather keep a short recording's real habits than have a stricter test.
6. If the whole choir sinks or rises, that's reported as drift, and changes no interval, no verdict,
   and no voice that's named. Drift that can't be followed is called unknown, and no solo or rest
   puts it a step out if the choir resumes where it stopped. README.md says where those can't be
   told.
7. Every move of more than 30 cents in a recording's known drift is pointed out, and no other is.
8. A measurement that can't be read is pointed out to me, and never guessed at or skipped. No
   frequency outside 20 to 5,000 hertz is ever used, and none inside is refused for its size.
9. A copy of a performance never adds to a cluster's examples, even if a change of key is marked in
   just one of the two. README.md says what isn't found to be a copy.
10. A rehearsal never changes a habit or a target.
11. A piece's drift depends on its own rows alone. Marking pieces changes no interval, cluster or
    verdict, though it can show up a copy.

## Other rules that a user would notice
### Tables
- Files are UTF-8. Columns are found by name in any case, and others are ignored, even if they share
  a name. Commas, tabs, semicolons or bars separate cells, as they do the voices' names. With
  semicolons, a frequency may have a decimal comma.
- A voice is silent if its cell is empty, or has `0`, `-`, `NA`, `NaN` or `--undefined--`. Any other
  cell has to be a frequency, even in a solo, or the run is refused with its line. A negative
  number, or one that's too small or too large to read, such as `1e-400` or `1e999`, "isn't a
  frequency". Any other number that's out of range "is outside 20 to 5,000 hertz".
- Numbers are read to about 16 digits, before they're compared with the range or with each other.
- A quoted cell may run over several lines, unless it holds what looks like a row of frequencies, as
  it does between two ditto marks. Then the run is refused with its line.
- Control characters in a label, or in a file's or a piece's name, are replaced, and `--list` marks
  any cell that a spreadsheet could run as a formula.

### Pieces
- The first row of chords starts the first piece, which needs no name. A later row starts a new one
  if its cell is neither empty nor the current piece's name, even if nobody sings in it, or the name
  was used before. Case counts in a name, but spaces around it don't, even non-breaking ones.
- The drift, "isn't stable" and a refusal of a copy name a piece as `tape.csv from line 34 (Lile)`.
  Chords, lists and messages about a cell give the file's own name and line. A file with just one
  piece is shown as if it had no marks.

### Copies and refusals
- Labels, the table's layout and rows in which nobody sings make no difference to a copy, and `200`
  equals `200.0`. A copy can be within one file. Anything with no usable interval is never a copy.
- Rehearsals are refused for the same reasons as old recordings, but a file may be in both groups,
  since repeats and copies are looked for within each group only.
- The old recordings are refused first for a file that's named twice, then for one that can't be
  read, then for a copy of a whole file, however the two are marked, and then for a copy of a piece.
  The rehearsals follow in the same order. Last comes a copy that's several pieces in a row, in the
  old recordings and then in the rehearsals.
- Of several copies of one kind, the one that starts first is named, and then its original. A row of
  pieces is named by the first in which anyone sings, or by its file if nobody sings in the rest.

### Clusters
- An interval is usable if both of its voices were measured. The three pairs of voices are clustered
  together.
- A gap has no sign, so crossed voices count like uncrossed ones, and a unison's size is the average
  distance between the voices, which is a little above 0. A tenth isn't folded into a third.
- A valley between two clusters takes about 2.7 spreads, and at least 14 cents. Sizes with no valley
  between them are one cluster, or scatter if together they're wider than `--max-spread`. A peak
  that's twice as tall as the rest of such scatter can still be a cluster.
- One or two intervals alone are too few to show a cluster. A cluster has to be twice as crowded as
  the unassigned intervals on each side of it.
- An interval is unassigned if scatter explains it better than any peak does, or if it's further out
  than 999 in 1,000 of a peak's own.
- `--max-spread` has to be at least 5. It's compared with the fitted curve's spread, which can
  differ a little from the printed spread of the cluster's own intervals.
- An example is a distinct chord, so a chord with two thirds is one example of the third.
  `--min-examples` doesn't change the clusters. A rare one keeps its intervals, but has no chords
  for rehearsal.
- A habit's example chords are first those within one spread of its size, then whole chords in which
  every interval is a habit, and then the closest.

### Habits that aren't stable
- A habit is marked if it widens or narrows by at least 10 cents during performances, with under one
  chance in 1,000 of that being luck. That takes at least 14 chords. The chance is for each habit,
  and supposes that one chord's error doesn't carry over to the next. A change in just one pair of
  voices, or one recording, counts too.
- If one recording or one pair of voices changes and the others are steady, it's named, with its own
  change. If up to half of them do, the largest is. A recording is named with the pair that changes
  most in it. A change is "it" if most of them share it, or if the others have too few chords to
  tell.
- A change is that of the best straight line, from the start of the first chord with the interval to
  the end of the last. For several recordings or pairs of voices it's an average of theirs, in which
  one that's sung more often, or nearer to both ends, counts for more.

### Drift
- Drift is in whole cents, from the average pitch of the opening passage, which is the first in
  which two voices have three notes each. It's the middle one of the three voices' shifts, and a
  chord has its passage's drift.
- Drift is unknown before the opening, and where fewer than two voices come back to notes that they
  sang while it was known. It's unknown throughout unless a third of the later passages match far
  better than chance. Solos and silences don't count toward that either way.
- After a solo or a rest, a choir is looked for both where it stopped and where its slide would have
  led. It has come back where it stopped if it's within 20 cents of its last passage, or of where
  its next one would have been. Unless a soloist slid on meanwhile, new notes don't count against
  that. So if all of its notes are new there, its drift is unknown.
- A move is measured from the last passage whose drift is known, whether or not the table shows it,
  and is given with the line at which the later passage starts. One that's split between two
  passages counts as two.

### Comparisons
- Sizes are compared in thousandths of a cent, and "within" includes the limit. Beyond the
  tolerance, an interval is narrow or wide, but anything below a target of under 50 cents is in
  tune, since that's a unison. The lower target wins a tie, and a rare cluster has to be strictly
  nearer than the target to make an interval unmatched.
- A voice at the same pitch as another is neither sharp nor flat of it, and so isn't named. A named
  voice's error is the average for its two intervals, and is only rounded for printing. "Should be"
  takes it out, at the rehearsal's own pitch.
- Habits have the same numbers as in the report, and all of their "isn't stable" lines follow their
  table. A section with no rows is left out, and so those lines are too if nothing was matched.
- Solos and silent rows count as chords. Notes and intervals come in the order sung, with files in
  the order given. The exit code is 0 however badly the choir sang.
- With `--list`, only the rehearsals' intervals are printed, with `habit,target,verdict` in place of
  `cluster`.
