# Notes

## Rules that must always hold
1. Every usable interval is in exactly one cluster, or is listed as unassigned.
2. No interval is snapped to a piano scale: a cluster's size is the average of what was sung.
3. A cluster with fewer examples than I require is never presented as a tuning habit.
4. If the whole choir sinks or rises, that's reported as drift, and doesn't change the intervals.
   Drift that can't be followed is called unknown (README.md says where that can't be told).
5. I'm shown only as many clusters as the evidence supports, and none for singing that has none,
   though luck can show one, at the rates in README.md. I'd rather keep a short recording's real
   habits than have a stricter test.
6. An example chord is one from my recordings, and has the interval that it's an example of.
7. A measurement that can't be read is pointed out to me, and never guessed at or skipped.
8. A copy of a performance never adds to a cluster's examples. Marking a change of key in just one
   copy of a song never makes it count twice (README.md says which copies can't be found).
9. Every move of more than 30 cents in a recording's known drift is pointed out in the report, and
   no other is.
10. No frequency outside 20 to 5,000 hertz is ever used, and none inside is refused for its size.
11. A rehearsal never changes a habit or a target, and is never judged against a cluster with too
    few examples.
12. Every usable interval of a rehearsal is counted exactly once, as narrow, in tune, wide or
    unmatched.
13. Moving all of a rehearsal chord's pitches by the same amount changes no verdict, nor which voice
    is named.
14. A piece's drift depends on its own rows alone.
15. Marking pieces changes no interval, cluster or verdict, though it can show up a copy.
16. Two habits have a valley between them, and adding a well-separated habit loses no other. Both
    are judged from the evidence, so README.md gives the rates at which luck gets in the way, and
    says which barely supported habits a larger archive can merge.
17. If the choir resumes where it stopped, no solo or rest puts its drift a step out (README.md says
    where loose singing hides that it did).

## Other rules that a user would notice
- Columns are found by name in any case, and others are ignored, even if they share a name. Commas,
  tabs, semicolons or bars separate cells, as they do the voices' names. With semicolons, a
  frequency may have a decimal comma. Files are UTF-8.
- A voice is silent if its cell is empty, or has `0`, `-`, `NA`, `NaN` or `--undefined--`. Any other
  cell has to be a frequency, or the run is refused with its line, and nothing is reported. A
  negative number, or one that's too small or too large to read, such as `1e-400` or `1e999`, "isn't
  a frequency". Any other number that's out of range "is outside 20 to 5,000 hertz".
- Numbers are read to about 16 digits, before they're compared with the range or with each other.
- A quoted cell may run over several lines, unless it holds what looks like a row of frequencies, as
  it does between two ditto marks. Then the run is refused with its line.
- A file that's named twice is refused, since its examples would count twice. That, or a file that
  can't be read, is reported before any copy. Of several copies, the first on the command line that
  repeats an earlier file is named. Whole files are compared first, however they're marked, and then
  pieces, which the refusal names as SHARED DRIFT does. A file or a piece with no usable interval is
  never a copy. All of that is done for the old recordings first, and then for the rehearsals among
  themselves.
- A file or a piece that repeats several pieces in a row is refused only if nothing else is, and in
  the old recordings first. The later one is named first, and of several, the one that starts first.
  A row of pieces is named by the first in which anyone sings, or by its file if nobody sings in the
  rest of that.
- Spaces around a piece's name don't count, even non-breaking ones.
- An interval is usable if both of its voices were measured, so a chord with one silent voice still
  gives one.
- A gap has no sign, so crossed voices count like uncrossed ones, and a unison's size is the average
  distance between the voices, which is a little above 0. A tenth isn't folded into a third.
- The three pairs of voices are clustered together.
- A valley between two clusters takes about 2.7 spreads, and at least 14 cents. One or two intervals
  alone are too few to show a cluster.
- Sizes with no valley between them are one cluster, or scatter if together they're wider than
  `--max-spread`. A peak that's twice as tall as the rest of such scatter can still be a cluster.
- A cluster has to be twice as crowded as the unassigned intervals on each side of it.
- An example is a distinct chord, so a chord with two thirds is one example of the third. A habit
  needs 8, unless `--min-examples` says otherwise.
- `--min-examples` doesn't change the clusters. One with too few examples keeps its intervals, is
  shown as "rare" under its own heading, and has no chords for rehearsal.
- `--max-spread` has to be at least 5. It's compared with the fitted curve's spread, which can
  differ a little from the printed spread of the cluster's own intervals.
- A habit is marked as not stable if it widens or narrows by at least 10 cents during performances,
  with under one chance in 1,000 of that being luck. That takes at least 14 chords. The chance is
  for each habit, and supposes that one chord's error doesn't carry over to the next. A change
  in just one pair of voices, or one recording, counts too.
- If one recording or one pair of voices changes and the others are steady, it's named, with its own
  change. If up to half of them do, the largest is. A recording is named with the pair that changes
  most in it. A change is "it" if most of them share it, or if the others have too few chords to
  tell.
- A change is that of the best straight line, from the start of the first chord with the interval to
  the end of the last. For several recordings or pairs of voices it's an average of theirs, in which
  one that's sung more often, or nearer to both ends, counts for more.
- An interval that changes at one stroke needs no mark, since a song's sections may use different
  chords.
- Drift is in whole cents, from the average pitch of the opening passage, and a chord has its
  passage's drift. The opening is the first passage in which two voices have three notes each.
- Drift is unknown before the opening, and where fewer than two voices come back to notes that they
  sang while it was known. So after a jump that it can't follow, it's unknown until the choir comes
  back. It's unknown throughout unless a third of the later passages match far better than chance.
  Solos and silences don't count toward that either way.
- After a solo or a rest, a choir has come back where it stopped if it's within 20 cents of its last
  passage, or of where its next one would have been. Unless a soloist slid on meanwhile, new notes
  don't count against that. So if all of its notes are new there, its drift is unknown.
- A move that's split between two passages needs no warning, if neither part is over 30 cents.
- A habit has up to three example chords. Those within one spread of its size come first, then whole
  chords in which every interval is a habit, and then the closest.
- Control characters in a label, or in a file's or a piece's name, are replaced, and `--list` marks
  any cell that a spreadsheet could run as a formula.
- A rehearsal's sizes are compared in thousandths of a cent, and "within" includes the limit. A rare
  cluster has to be strictly nearer than the target to make an interval unmatched.
- A voice at the same pitch as another is neither sharp nor flat of it, and so isn't named. A named
  voice's error is only rounded for printing.
- A comparison leaves out any section that has no rows. The "isn't stable" lines of all the habits
  follow the table of habits, so they're left out with it if nothing was matched.
- A comparison counts chords as the report does, with solos and silent rows. Its notes and intervals
  come in the order sung, with files in the order given.
