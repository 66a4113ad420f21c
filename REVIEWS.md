# Reviews
Bugs 1 to 5 have since been mended, and test/reviews.py runs their songs. Bug 6 is still open.

## 2027-01-07: the whole program, after pieces were added
Three bugs, all in the statistics, which aren't proved. All of the singing here is made up.

### Bug 1: well-supported habits vanish when a few chords with a ninth are added
Save this as steps.py. It sings a scale of seven equal steps. Its arguments are a seed, the number
of chords, each note's error in cents, and how many chords with a ninth to add at the end.

    import random, sys
    seed, n, err, ninths = map(int, sys.argv[1:])
    r = random.Random(seed)
    shapes = [(2, 4), (2, 4), (3, 4), (4, 7), (0, 4), (2, 5), (4, 6)]
    print("bass,middle,top")
    for shape in [shapes[i % 7] for i in range(n)] + [(4, 8)] * ninths:
        bass = r.randrange(5)
        hz = [110 * 2 ** ((bass + up) / 7 + r.gauss(0, err) / 1200) for up in (0, *shape)]
        print(*("%.2f" % f for f in hz), sep=",")

**Input:** the output of `python3 steps.py 1 7000 25 1000`, with the default options.

**Right answer:** nine habits, one for each step from the unison to 1371 cents. Each is sung in at
least 1,000 chords, with a spread of 35 cents. They're 4.8 spreads apart, where NOTES.md asks for
2.7, and a plain histogram shows a deep valley between each two. SPEC.md promises the clusters that
the evidence supports, and README.md gives no such limit.

**What it did:** "The evidence supports 4 clusters", at 14, 344, 514 and 686 cents. The second, the
sixth, the seventh, the octave and the ninth are gone, and 6,704 intervals are unassigned. The same
7,000 chords without the ninths (`1 7000 25 0`) give eight habits. It was the same for all of 20
seeds. Even those eight are partly wrong: the second, sixth, seventh and octave each keep only about
660 of their 1,000 chords, and show spreads of 17 to 19 cents.

It also happens to one song that's sung more closely. `1 140 15 0` gives eight habits, and
`1 140 15 20` gives four. Of 20 seeds, 17 gave eight without the ninths, and 18 gave four or five
with them. `--compare` then calls an exact octave unmatched, though the song has 20 octaves.

### Bug 2: after a solo or a rest, the drift is off by a whole step, or lost
Save this as rest.py. The choir sinks while it sings, holds its pitch through a solo, and comes back
in at just the pitch where it stopped, on the same notes. Its arguments are a seed, the chords in
each verse, how far each verse sinks, and the rows of the solo.

    import random, sys
    seed, n, fall, rest = map(int, sys.argv[1:])
    r = random.Random(seed)
    def row(drift, sings):
        bass = r.randrange(5)
        ups = (0, r.choice((2, 3)), 4)
        hz = [110 * 2 ** ((bass + up) / 7 + (drift + r.gauss(0, 8)) / 1200) for up in ups]
        print(*("%.2f" % f if s else "" for f, s in zip(hz, sings)), sep=",")
    print("bass,middle,top")
    for i in range(n): row(-fall * i / n, (1, 1, 1))
    for i in range(rest): row(-fall, (0, 1, 0))
    for i in range(n): row(-fall - fall * i / n, (1, 1, 1))

**Input:** the output of `python3 rest.py 2 32 60 72`.

**Right answer:** about -60 at line 106 and -105 at the end, with no large move. With no solo
(`2 32 60 0`) it says -101. There's no jump and no change of key, and the slide is under 2 cents a
chord, so none of README.md's limits applies. Rule 4 in NOTES.md allows "unknown", but not this.

**What it did:** it reported a drop that never happened, and suggested a change of key. The rehearsal
chords from after the solo are also a step too high "without drift".

    s.csv: -275 by line 130. Known in 8 of 17 passages.
      from line  2   10   18   26   106   114   122   130
      drift      0  -15  -27  -43  -223  -248  -265  -275
      Large moves: -180 at line 106. If the choir changed key, the drift may be wrong from there on.

Of 30 seeds, 17 were wrong like this, and the other 13 were unknown from the solo on. Silent rows in
place of the solo do the same. With a shorter solo (`32 60 48`) or a gentler slide (`48 50 96`), all
30 were unknown to the end, though README.md says that it's unknown only "until the choir comes back
to notes that it knows".

### Bug 3: one song's change is blamed on all of them, at a size that none of them has
Save this as tape.py. Only the third song's fifth widens, by 50 cents. The others are steady.

    import random, sys
    r = random.Random(1)
    print("piece,bass,middle,top")
    for song in range(int(sys.argv[1])):
        for i in range(100):
            fifth = 700 + r.gauss(0, 8) + (i / 2 - 25 if song == 2 else 0)
            bass = 110 * 2 ** (r.randrange(5) / 7)
            print(f"song {song + 1},{bass:.2f},,{bass * 2 ** (fifth / 1200):.2f}")

**Input:** the output of `python3 tape.py 4`, as tape.csv.

**Right answer:** a line that names song 3, since NOTES.md says that a change in just one recording
counts, "and the report names the largest". With one more steady song (`tape.py 5`) it does say
"bass-top in tape.csv from line 202 (song 3) widens by about 45 cents".

**What it did:** "Habit 1 isn't stable: it widens by about 11 cents as a performance goes on."

### For the owner to decide
README.md or NOTES.md admits the first six. I tried each, and each could mislead a director.
1. **A near copy counts twice.** examples/song.csv and the same file less its last row turn the
   octave, heard in 9 chords, into a habit under `--min-examples 12`. Should long shared runs of
   rows be refused, or pointed out?
2. **A short piece that repeats gets a whole tape refused.** Two one-chord pieces named Amin, both
   `110,165,220`, are enough. This is the open question in NOTES.md.
3. **An unmarked change of key can give a wrong drift with no warning.** A drop of 160 cents was
   shown as +13. Of 30 songs that dropped by 120 in the middle of a passage, 23 had neither a
   warning nor an unknown ending. README.md has 13 of 30, for other songs.
4. **Habits can come from no evidence.** 14 of 100 aimless duets showed one, and one chord that's
   written on eight rows gives three. Should identical rows in a run count once?
5. **A correction can point the wrong way.** Against examples/song.csv, a third sung 100 cents sharp
   is taken for a narrow fourth, and the singer is told that she's 48 cents flat.
6. **A passing change looks like two stable habits.** A fifth that was 30 cents wider for the middle
   third of a song gave habits at 684 and 717, with no mark.
7. **A pitch tracker's octave errors are taught as habits.** With the top an octave too high in 1 of
   20 of 400 chords, there were habits at 1380 and 1886 cents. Should README.md warn of that?
8. **A `piece` heading with a non-breaking space after it is ignored,** so the tape is read as one
   song without a word. Such spaces don't count in a piece's name. Should they in a heading?

### What else I tried, with nothing wrong
- Tables with a byte order mark, CR LF, bare CRs, blank lines, tabs, semicolons, ditto marks, short
  rows, odd numbers, no rows, and control characters or formulas in labels and names.
- Pieces that start on silent rows or have one chord. A link to a file that's also named, a folder,
  a pipe, the list fed back in, and a full disk.
- Drift in 1,260 songs with known answers: three scales, drones, sections, rests, short solos and
  octave errors. None was off by more than 45 cents.
- 300,000 chords as one song, as 10,000 pieces, as a rehearsal, in whole hertz and in a tracker's
  steps, and 100,000 random chords. None took over 8 seconds.

### What's called proved
In a scratch copy I made these slips all at once, and `stet prove` still passed. None is in the
program. README.md now says that these jobs are only tested.
- Changing a cell's digits before its number is read, skipping rows with a silent bass, and taking
  a piece's name from the wrong column.
- Printing another piece's drift, in the drift table and beside a chord.
- Swapping the words "narrow" and "wide" in the list, giving two rare clusters one number, and
  ignoring `--max-spread`.

## 2027-01-07: a second look, where the review above didn't go
Three more bugs, again in the statistics. The code hasn't changed, so the three above still stand,
and these are numbered after them. All of the singing is made up, and the options are the defaults.

### Bug 4: intervals that are spread evenly, with no valley, are taught as several habits
Save this as even.py. Over a drone, it sings sizes that are evenly spaced between two limits, in a
shuffled order. Its arguments are the number of chords, and the two limits in cents.

    import random, sys
    n, low, high = map(int, sys.argv[1:])
    sizes = [low + (high - low) * (i + 0.5) / n for i in range(n)]
    random.Random(0).shuffle(sizes)
    print("bass,middle,top")
    for size in sizes: print(f"110,{110 * 2 ** (size / 1200):.2f},")

**Input:** the output of `python3 even.py 400 300 400`, which is a third that's sung anywhere from
minor to major. Each 10 cents of that range has 40 chords.

**Right answer:** one habit at 350 with a spread of 29, or none. NOTES.md says that two intervals
need a valley between them to be two clusters, and there's none. README.md allows for luck, and for
a long slide, but the sizes here have neither.

**What it did:** it taught a minor, a neutral and a major third, the outer two as very precise.

             cents  spread  chords
    habit 1  310.3     6.0      82
    habit 2  347.5    15.6     216
    habit 3  387.2     7.4     102

`400 300 500` has a spread of 58, so it's scatter by `--max-spread`, and should give no habit. It
gave three, at 320, 395 and 474, with nothing unassigned. With sizes drawn at random from that
range, all 40 seeds gave two to four habits in 400 chords, and 39 gave three to six in 2,000 chords.
Rule 5 allows one by luck, at README.md's rates, of which the highest is 19%. Softer edges don't
cure it: 40 songs of 10 chords, each with its own third from 300 to 400 and an error of 8 cents,
gave two or three habits for 18 of 20 seeds.

### Bug 5: "isn't stable" overstates the change in an interval that opens and closes a song
Save this as ends.py. The octave is sung in the first and last 20 of 200 chords, and widens steadily
through the song. Its arguments are a seed, and the whole change in cents.

    import random, sys
    seed, change = map(int, sys.argv[1:])
    r = random.Random(seed)
    print("bass,middle,top")
    for i in range(200):
        size = 1200 + change * i / 200 if i < 20 or i >= 180 else 700
        print(f"110,,{110 * 2 ** ((size + r.gauss(0, 5)) / 1200):.2f}")

**Input:** the output of `python3 ends.py 1 20`, and of `python3 ends.py 1 8`.

**Right answer:** about 20 cents for the first, whose octaves average 1201.0 at the start and 1219.1
at the end. No mark for the second, which goes from 1200.4 to 1207.7, since NOTES.md asks for a
change of at least 10 cents.

**What it did:** "Habit 2 isn't stable: it widens by about 32 cents as a performance goes on", and
the same with 13 cents for the second. Of 20 seeds, 19 said 28 to 34 for the first, and 17 marked
the second. It errs the other way too: a change of 25 cents, heard in the first 150 and last 10 of
400 chords, was given as 12 to 20. Unlike bug 3, this takes just one song and one pair of voices.

### Bug 6: a duet that sinks by 3 to 5 cents a chord can be said to rise
Save this as slide.py. Its arguments are a seed, and how many cents both voices sink at each chord.

    import random, sys
    seed, fall = map(int, sys.argv[1:])
    r, bass = random.Random(seed), 2
    print("bass,middle,top")
    for i in range(100):
        bass = min(4, max(0, bass + r.randint(-1, 1)))
        steps = (bass, bass + r.choice((4, 4, 4, 7)))
        low, high = [110 * 2 ** (s / 7 + (r.gauss(0, 8) - fall * i) / 1200) for s in steps]
        print(f"{low:.2f},,{high:.2f}")

**Input:** the output of `python3 slide.py 31 3`.

**Right answer:** about -125 at line 43 and -275 at the end, or unknown, by rule 4. The singing is
close, with no jump, and README.md only warns of "a slide of more than about 6 cents a chord".

**What it did:** it was a whole step too high from line 43 on, and suggested a change of key.

    s.csv: -97 by line 93. Known in 8 of 12 passages.
      from line  2   43   52  60   68   77   85   93
      drift      0  +43  +30  -6  -23  -54  -73  -97

Of 300 seeds, none was over 100 cents out at 2 cents a chord, 2 were at 3, 14 at 4, and 75 at 5. All
of those had a line of large moves. It looks like bug 2, but there's no solo or rest.

### More for the owner to decide
9. **A falling tune gets no drift, however often it's repeated.** This sings the same verse ten
   times, closely, and sinks by 96 cents. The report says "unknown, since too few notes come back",
   though every note comes back. NOTES.md allows it, as only notes that were sung while the drift
   was known count. It also happened to 11 to 18 of 40 random falling tunes, with verses of 24 to 64
   chords, each sung six times at a steady pitch. Should a repeated verse be followed?

       import random
       r = random.Random(1)
       print("bass,middle,top")
       for i in range(320):
           bass = 6 - 7 * (i % 32) // 32
           hz = [110 * 2 ** ((bass + up) / 7 + (r.gauss(0, 8) - 0.3 * i) / 1200) for up in (0, 2, 4)]
           print(*("%.2f" % f for f in hz), sep=",")

10. **Two small neighbors can hide the commonest interval.** 1,000 fifths with a spread of 30 are a
    habit. With 200 chords added at each of 600 and 800 cents, all 1,400 were unassigned, for 6 of
    20 seeds. With a spread of 35, it was 18. Should the report say what `--max-spread` threw out?
11. **A habit's stray notes can be taught as another habit.** With a third and a fifth in 1,000
    chords, one in ten of them sung five times as loosely, 9 of 30 seeds showed an extra habit, such
    as one at 765 cents in 10 chords. README.md's rates are only for aimless singing.
12. **Raising `--max-spread` can spoil a tight habit.** In a song with some wrong notes, a fourth at
    513 with a spread of 7 became one at 540 with a spread of 94, under `--max-spread 200`. Habits
    moved like that in 3 of 300 songs, and in none at 75 or 100.
13. **`--compare today/*.csv old/*.csv` takes all but the first rehearsal for old recordings,** so
    they help to set the targets. The comparison doesn't say which files its habits came from.
14. **`NA` or `-` in the `piece` column starts a piece of that name,** though in a voice's column it
    means an empty cell. R writes empty cells as `NA`, so a song that's named once would be cut
    after its first chord. That's what the ticket says, but is it wanted?

### What else I tried, with nothing wrong
- Drift in songs of up to 3,000 chords that sink by up to 1 cent a chord, with drones, wrong notes
  and missing notes. Jumps of 35 and 45 cents. One voice that slides alone, in trios and duets.
  Where the drift was known, none of those was off by a step.
- 300 songs under six values of `--max-spread`. No cluster had under three intervals, crowded its
  neighbor, or was much wider than the limit.
- Odd and extreme values of the options, a file's name with an escape code and a byte that isn't
  UTF-8, a quoted heading after a byte order mark, and stray quotes in two different columns.
- 30,000 chords with octave errors, in steps of 10 to 50 cents and of 1 and 5.4 hertz. Coarse steps
  gave up to 74 clusters, as README.md warns, and none took over 5 seconds.
