import random { Rng }
import server/scenarios { CommandResult, run_command }
import ./harness { sample, section, with_files }
import ./intervals { Place }
import ./synthetic { chord_table, equal_step, recording_of }

// The change in the bass-top fifth, if the top voice is bent by some cents at each position.
fn change_with(seed: Int, chords: Size, error: F64, bend: fn(F64) -> F64) -> F64? {
  rows = synthetic.song(seed, chords, equal_step, error)
  bent = synthetic.bent(rows, (position, voice) => if voice == 2 { bend(position) } else { 0.0 })
  recordings = [recording_of(synthetic.as_table(bent))]
  change_in(intervals.find_all(recordings).filter(it => it.pair == :bass_top))?.cents
}

test "a steady interval has no trend, however loosely it's sung" {
  expect change_with(each(0..10), 60, each(0.0, 8.0, 25.0), _ => 0.0) is none
}

test "a voice that slides away makes a trend of that size" {
  total = each(-40.0, 30.0)
  change = change_with(each(0..4), 200, each(0.0, 8.0), position => total * position)
  expect change is some(cents) and (cents - total).abs() < 8.0
}

test "a change that's too small to hear, or has too few examples, isn't a trend" {
  expect change_with(1, 200, 0.0, position => 9.0 * position) is none
  expect change_with(1, 13, 0.0, position => 40.0 * position) is none
  expect change_with(1, 14, 0.0, position => 40.0 * position) is not none
}

test "two pairs of voices that differ, one early and one late, aren't a trend" {
  rows = "200,243,\n".repeat(20) + ",200,247\n".repeat(20)
  recordings = [recording_of("bass,middle,top\n{rows}")]
  expect change_in(intervals.find_all(recordings)) is none
}

// How far a voice slides in each of the recordings that share a habit.
const slides: List<List<F64>> = [[40.0], [-40.0, -40.0], [40.0, -40.0], [0.0, 0.0, -40.0, 0.0, 0.0]]

test "a slide is found in any voice, whatever the other voices and recordings do" {
  slider = each(0..3)
  totals = each(slides)
  seed = each(0..3)
  recordings = List.filled_by(totals.size, at => {
    rows = synthetic.song(10 * seed + at, 100, equal_step, error: 5.0)
    bent = synthetic.bent(rows, (position, voice) => {
      if voice == slider { totals[at] * position } else { 0.0 }
    })

    recording_of(synthetic.as_table(bent))
  })

  thirds = intervals.find_all(recordings).filter(it => it.pair != :bass_top)
  expect change_in(thirds) is not none
}

const song_chords = 200

// The chords that have an interval, which come in a few drawn stretches of a song.
fn drawn_chords(edit rng: Rng) -> List<Int> {
  var chords = Set<Int>()
  for _ in 0..rng.between(1, 3) {
    size = rng.between(15, 80)
    start = rng.below(song_chords - size)
    for chord in start..start + size { chords.add(chord) }
  }

  chords.keys().sorted()
}

// A third that widens steadily by `cents`, from the start of the first chord to the end of the
// last.
fn widening_third(
  within: Part,
  chords: [Int],
  cents: F64,
  error: F64,
  edit rng: Rng,
) -> List<Interval> {
  chords.map(chord => {
    time = F64(chord - chords[0]) / F64(chords[chords.size - 1] + 1 - chords[0])
    Interval {
      place: Place { recording: within.recording else 0, chord },
      pair: within.pair else :bass_middle,
      size: synthetic.millicents(350.0 + cents * (time - 0.5) + error * rng.normal()),
    }
  })
}

test "a change is the straight line's, from first to last, wherever the interval is heard" {
  var rng = random.new(each(0..100)), members = List<Interval>()
  cents = each(-45.0, 9.5, 10.5, 20.0)
  songs = rng.between(1, 3)
  for recording in 0..songs {
    for pair in Pair.all[..rng.between(1, 2)] {
      chords = drawn_chords(edit rng)
      members.append(widening_third(Part { pair, recording }, chords, cents, error: 0.0, edit rng))
    }
  }

  found = change_in(members)
  if cents.abs() < 10.0 {
    expect found is none
  } else {
    expect found is some(change) and change.subject == :habit and change.cents.is_near(cents, 0.01)
  }
}

// Each pair's third in each song, of 60 to 200 chords, which widens by `cents` of that part.
fn drawn_thirds(songs: Int, pairs: Int, edit rng: Rng, cents: fn(Part) -> F64) -> List<Interval> {
  var members = List<Interval>()
  for recording in 0..songs {
    chords = List.filled_by(rng.between(60, 200), chord => chord)
    for pair in Pair.all[..pairs] {
      part = Part { pair, recording }
      members.append(widening_third(part, chords, cents(part), error: 5.0, edit rng))
    }
  }

  members
}

fn is_change(found: Change?, subject: Subject, cents: F64) -> Bool {
  found is some(change) and change.subject == subject and change.cents.is_near(cents, 9.0)
}

test "a change is put down to just the song or the voices that make it, at its own size" {
  var rng = random.new(each(0..200))
  songs = rng.between(2, 6)
  pairs = rng.between(1, 3)
  cents = (25.0 + 50.0 * rng.float()) * if rng.chance(0.5) { 1.0 } else { -1.0 }
  pair = Pair.all[rng.below(pairs)]
  recording = rng.below(songs)
  one = Part { pair, recording }

  in_one = drawn_thirds(songs, pairs, edit rng, part => if part == one { cents } else { 0.0 })
  expect is_change(change_in(in_one), :song(pair, recording), cents)

  in_song =
    drawn_thirds(songs, pairs, edit rng, it => if it.recording == recording { cents } else { 0.0 })
  found = change_in(in_song)
  expect Pair.all.any(named => is_change(found, :song(named, recording), cents))

  in_pair = drawn_thirds(songs, pairs, edit rng, it => if it.pair == pair { cents } else { 0.0 })
  expect is_change(change_in(in_pair), if pairs > 1 { :pair(pair) } else { :habit }, cents)

  expect is_change(change_in(drawn_thirds(songs, pairs, edit rng, _ => cents)), :habit, cents)
}

test "a slight change that all the songs share is seldom put down to one" {
  songs = each(2, 3, 8)
  var rng = random.new(1), marked = 0, named = 0
  for _ in 0..500 {
    var members = List<Interval>()
    for recording in 0..songs {
      chords = List.filled_by(rng.between(8, 60), chord => chord)
      members.append(widening_third(Part { recording }, chords, 20.0, error: 10.0, edit rng))
    }

    change = change_in(members) else continue
    marked += 1
    if change.subject != :habit { named += 1 }
  }

  expect marked >= 250 and 20 * named <= marked
}

// Ways of singing a third that never really changes.
table Steady    | recordings: Size | chords: Size {
  fewest        | 1                | 14
  sixteen       | 1                | 16
  longer        | 1                | 40
  doubled       | 1                | 16
  loose_opening | 1                | 24
  fragments     | 8                | 3
  many_parts    | 2                | 16
  lopsided      | 1                | 60
}

fn Steady.draw(self, edit rng: Rng) -> List<Interval> {
  var members = List<Interval>()
  for recording in 0..@recordings {
    for chord in 0..@chords {
      if self == :lopsided and 14 <= chord < 58 { continue }

      place = Place { recording, chord }
      spread = if self != :loose_opening { 18.0 } else if chord < 4 { 25.0 } else { 8.0 }
      size = synthetic.millicents(350.0 + spread * rng.normal())
      members.push(Interval { place, pair: :bass_middle, size })

      // The top is in unison with the middle, so the chord has the same error twice.
      if self == :doubled { members.push(Interval { place, pair: :bass_top, size }) }

      // The middle voice's error widens one third, and narrows the other.
      if self == :many_parts {
        upper = synthetic.millicents(700.0 + 8.0 * rng.normal()) - size
        members.push(Interval { place, pair: :middle_top, size: upper })
      }
    }
  }

  members
}

test "a steady interval is taken for a trend less than once in 1,000 times" {
  set_time_limit(120s)
  steady = each(Steady.all)
  var rng = random.new(1), false_alarms = 0
  for _ in 0..40_000 {
    if change_in(steady.draw(edit rng)) is not none { false_alarms += 1 }
  }

  expect false_alarms < 40
}

test "a change of 30 cents in 60 chords is found at least nine times in ten" {
  changes = List.filled_by(200, seed => change_with(seed, 60, 8.0, position => 30.0 * position))
  expect changes.count(change => change is not none) >= 180
}

test "an interval that changes during the performance is marked as not stable" with scenarios {
  rows = synthetic.song(1, 100, equal_step, error: 0.0)
  sagging =
    synthetic.bent(rows, (position, voice) => if voice == 2 { -16.0 * position } else { 0.0 })
  with_files([("song", synthetic.as_table(sagging))], () => {
    expect section(run_command("song").stdout, "TUNING HABITS").lines()[4..] == [
      "Habit 1 isn't stable: middle-top in song narrows by about 16 cents as a performance goes on.",
      "Habit 2 isn't stable: it narrows by about 16 cents as a performance goes on.",
    ]
  })
}

test "a middle voice that slides between two steady ones makes its thirds not stable"
    with scenarios {
  rows = synthetic.bent(synthetic.song(1, 160, equal_step, error: 5.0), (position, voice) => {
    if voice == 1 { 30.0 * (position - 0.5) } else { 0.0 }
  })

  with_files([("song", synthetic.as_table(rows))], () => {
    expect run_command("song").stdout.contains("Habit 1 isn't stable")
  })
}

test "a change in only part of a habit is reported with its voices and its recording"
    with scenarios {
  rows = synthetic.song(1, 100, equal_step, error: 0.0)
  sagging =
    synthetic.bent(rows, (position, voice) => if voice == 2 { -16.0 * position } else { 0.0 })
  steady = synthetic.as_table(rows)
  tired = synthetic.as_table(sagging)
  with_files([("steady", steady), ("tired", tired)], () => {
    ending = "in tired narrows by about 16 cents as a performance goes on."
    expect section(run_command("steady tired").stdout, "TUNING HABITS").lines()[4..].join("\n")
      == "Habit 1 isn't stable: middle-top {ending}\nHabit 2 isn't stable: bass-top {ending}"
  })
}

test "a habit is followed through each piece, which is named if it isn't stable" with scenarios {
  // The fifth widens in Lile, and narrows by more in Odoia.
  with_files([("tape.csv", sample("opposite_slides.csv"))], () => {
    result = run_command("tape.csv")
    expect result.stdout.contains("bass-top in tape.csv from line 26 (Odoia) narrows by about 35")
    expect result == CommandResult { stdout: sample("opposite_slides.out") }
  })
}

// An octave and a third open and close this song, and widen by 20 and 8 cents.
test "an interval that only opens and closes a song has its true change" with scenarios {
  expected = """
    Compared 1 chord with 3 habits. In tune is within 25 cents.
    Usable intervals: 1. Narrow: 0. In tune: 1. Wide: 0. Unmatched: 0.

    AGAINST THE HABITS
             voices    target    sung  narrow  in tune  wide
    habit 3  bass-top  1200.0  1200.0       0        1     0
    Habit 3 isn't stable: it widens by about 20 cents as a performance goes on.

    SHARED DRIFT (cents from the opening pitch; minus is flat)
    today.csv: unknown, since too few notes come back.

    """

  archive = sample("opened_and_closed.csv")
  with_files([("old.csv", archive), ("today.csv", chord_table("110,,220"))], () => {
    expect run_command("--compare today.csv old.csv") == CommandResult { stdout: expected }
  })
}

// Three songs of 100 fifths. Only Odoia's widens, by 40 cents.
test "one song's change is put down to that song" with scenarios {
  expected = """
    Compared 1 chord with 1 habit. In tune is within 25 cents.
    Usable intervals: 1. Narrow: 0. In tune: 1. Wide: 0. Unmatched: 0.

    AGAINST THE HABITS
             voices    target   sung  narrow  in tune  wide
    habit 1  bass-top   700.0  702.0       0        1     0
    Habit 1 isn't stable: bass-top in old.csv from line 102 (Odoia) widens by about 40 cents as a performance goes on.

    SHARED DRIFT (cents from the opening pitch; minus is flat)
    today.csv: unknown, since too few notes come back.

    """

  archive = sample("three_songs.csv")
  with_files([("old.csv", archive), ("today.csv", chord_table("110,,165.004"))], () => {
    expect run_command("--compare today.csv old.csv") == CommandResult { stdout: expected }
  })
}

test "a pair of voices that changes in every song is named without a song" with scenarios {
  expected = """
    Compared 1 chord with 1 habit. In tune is within 25 cents.
    Usable intervals: 1. Narrow: 0. In tune: 1. Wide: 0. Unmatched: 0.

    AGAINST THE HABITS
             voices       target   sung  narrow  in tune  wide
    habit 1  bass-middle   350.0  345.0       0        1     0
    Habit 1 isn't stable: middle-top widens by about 24 cents as a performance goes on.

    SHARED DRIFT (cents from the opening pitch; minus is flat)
    today.csv: unknown, since too few notes come back.

    """

  files: [(Str, [u8])] = [
    ("lile.csv", sample("rising_top.csv")),
    ("odoia.csv", sample("rising_top_higher.csv")),
    ("today.csv", chord_table("110,134.258,")),
  ]

  with_files(files, () => {
    expect run_command("--compare today.csv lile.csv odoia.csv")
      == CommandResult { stdout: expected }
  })
}
