import random
import server/scenarios { CommandResult, run_command }
import ./harness { sample, section, with_files }
import ./synthetic { equal_step, passages_of, recording_of }

// Each note's error, and how far off a passage may then be. With no error, what's left comes from
// the first look's slopes being rough. With errors of 8 cents, a passage's own error is about 4,
// and this allows four times that.
const precisions = [(0.0, 5.0), (8.0, 16.0)]

// True if most passages are measured, and each of those is close to the true drift.
fn follows(rows: [List<F64>], tolerance: F64, true_drift: fn(F64) -> F64) -> Bool {
  passages = passages_of(rows)
  are_close(passages, tolerance, true_drift) and are_mostly_known(passages)
}

// A melody may leave its known notes for a while, and then has no drift. So every song's drifts
// have to be close, but how many are known is counted over all of the songs.
fn follows_songs(
  song: fn(Int) -> List<List<F64>>,
  tolerance: F64,
  true_drift: fn(F64) -> F64,
) -> Bool {
  tracks = List.filled_by(8, seed => passages_of(song(seed)))
  tracks.all(passages => are_close(passages, tolerance, true_drift))
    and are_mostly_known(tracks.flat_map(passages => passages))
}

fn are_close(passages: [Passage], tolerance: F64, true_drift: fn(F64) -> F64) -> Bool {
  chords = passages[passages.size - 1].end
  middle = passages.map(passage => F64(passage.start + passage.end - 1) / F64(2 * chords))
  for at, passage in passages {
    drift = passage.drift else continue
    expected = true_drift(middle[at]) - true_drift(middle[0])
    if (F64(drift) - expected).abs() > tolerance { return false }
  }

  true
}

fn are_mostly_known(passages: [Passage]) -> Bool {
  5 * passages.count(passage => passage.drift is not none) >= 4 * passages.size
}

test "a steady slide is followed, even past a whole step, in any scale" {
  (error, tolerance) = each(precisions)
  total = each(-300.0, -60.0, 0.0, 150.0)
  rows = synthetic.song(each(0..4), 160, each(equal_step, 100.0), error)
  sliding = synthetic.bent(rows, (position, _) => total * position)
  expect follows(sliding, tolerance, position => total * position)
}

test "a choir that sinks and then recovers is followed" {
  (error, tolerance) = each(precisions)
  rows = synthetic.song(each(0..4), 160, equal_step, error)
  sagging = synthetic.bent(rows, (position, _) => -400.0 * position * (1.0 - position))
  expect follows(sagging, tolerance, position => -400.0 * position * (1.0 - position))
}

test "one voice that slides alone isn't shared drift" {
  slider = each(0..3)
  rows = synthetic.song(each(0..4), 160, equal_step, error: 5.0)
  sliding =
    synthetic.bent(rows, (position, voice) => if voice == slider { 90.0 * position } else { 0.0 })
  expect follows(sliding, 12.0, _ => 0.0)
}

fn varied_slide(seed: Int, total: F64, error: F64) -> List<List<F64>> {
  synthetic.bent(synthetic.varied_song(seed, 160, error), (position, _) => total * position)
}

test "a slide is followed through an uneven scale, changing chords and loose singing" {
  // A few opening notes are all that later passages are measured from, so their errors carry
  // through the song. When notes are off by 20 cents, that alone can come to 35.
  (error, tolerance) = each((8.0, 16.0), (15.0, 30.0), (20.0, 45.0))
  total = each(-300.0, 0.0, 100.0)
  expect follows_songs(seed => varied_slide(seed, total, error), tolerance, at => total * at)
}

// A song that slides by `total` cents, while the voices in `resting` take turns of five chords.
fn slide_with_rests(seed: Int, total: F64, resting: [Int]) -> List<List<F64>> {
  var rows = varied_slide(seed, total, error: 8.0)
  for at in 0..rows.size { rows[at][resting[at / 5 % resting.size]] = synthetic.silence }
  rows
}

const resting_voices: List<List<Int>> = [[0], [1], [2], [0, 1, 2]]

test "a slide is followed in a duet, and when the voices take turns to rest" {
  resting = each(resting_voices)
  total = each(-200.0, 60.0)
  expect follows_songs(
    seed => slide_with_rests(seed, total, resting),
    16.0,
    position => total * position,
  )
}

test "a slide that goes on through a solo is picked up after it" {
  rows = synthetic.bent(synthetic.varied_song(each(0..4), 320, error: 8.0), (position, voice) => {
    if voice != 1 and 0.4 <= position < 0.5 { synthetic.silence } else { -600.0 * position }
  })

  expect passages_of(rows)[16..20].all(passage => passage.drift is none)
  expect follows(rows, 16.0, position => -600.0 * position)
}

test "after an opening solo, drift is measured from where the choir comes in" {
  rows = ",245,\n".repeat(16) + "200,245,300\n".repeat(8) + "196.564,240.791,294.846\n".repeat(8)
  passages = track(recording_of("bass,middle,top\n{rows}").chords)
  expect passages.map(passage => passage.drift) == [none, none, 0, -30]
}

fn with_jump(rows: [List<F64>], first_chord: Int, cents: F64) -> List<List<F64>> {
  jump_position = F64(first_chord) / F64(rows.size)
  synthetic.bent(rows, (position, _) => if position >= jump_position { cents } else { 0.0 })
}

test "a sudden jump that's within the limit is followed" {
  cents = each(-40.0, 25.0)
  rows = with_jump(synthetic.varied_song(each(0..4), 160, error: 8.0), 80, cents)
  expect follows(rows, 16.0, position => if position >= 0.5 { cents } else { 0.0 })
}

// The new pitches were once remembered as new notes, and then matched with no drift at all.
test "after a jump that's past the limit, the drift is right or unknown" {
  cents = each(-60.0, -80.0, 70.0)
  first_chord = each(80, 83, 85)
  song = synthetic.song(each(0..6), 160, equal_step, error: 8.0)
  passages = passages_of(with_jump(song, first_chord, cents))
  for passage in passages {
    drift = F64(passage.drift else continue)

    // The passage that has the jump may be anywhere between the two pitches.
    at_start = if passage.start >= first_chord { cents } else { 0.0 }
    at_end = if passage.end > first_chord { cents } else { 0.0 }
    expect min(at_start, at_end) - 16.0 <= drift <= max(at_start, at_end) + 16.0
  }
}

test "a choir that jumps away and comes back is followed again" {
  away = with_jump(synthetic.varied_song(each(0..4), 320, error: 8.0), 120, -80.0)
  rows = with_jump(away, 144, 80.0)
  expect passages_of(rows)[15..18].all(passage => passage.drift is none)
  expect follows(rows, 16.0, _ => 0.0)
}

test "a jump to near another note of the scale is taken for a move to that note" {
  song = synthetic.song(each(0..4), 160, equal_step, error: 8.0)
  rows = with_jump(song, 80, 20.0 - equal_step)
  expect follows(rows, 16.0, position => if position >= 0.5 { 20.0 } else { 0.0 })
}

test "a melody that only climbs has no drift to measure" {
  rows = List.filled_by(24, at => [0, 2, 4].map(above => F64(at + above) * equal_step))
  expect passages_of(rows).map(passage => passage.drift) == [0, none, none]
}

test "aimless singing has no drift to measure" {
  var rng = random.new(each(0..4))
  rows = List.filled_by(400, _ => List.filled_by(3, _ => 700.0 * rng.float()))
  expect passages_of(rows)[1..].all(passage => passage.drift is none)
}

fn aimless_song(seed: Int, chords: Size, range: F64) -> List<List<F64>> {
  var rng = random.new(seed)
  List.filled_by(chords, _ => List.filled_by(3, _ => range * rng.float()))
}

// The report gives a drift if it's known for any passage but the opening.
fn has_drift(rows: [List<F64>]) -> Bool {
  passages_of(rows).count(passage => passage.drift is not none) >= 2
}

test "a short aimless song has no drift either" {
  expect not has_drift(aimless_song(each(0..4), 40, range: 700.0))
}

test "a long closing solo doesn't erase the choir's drift" {
  rows = "200,245,300\n".repeat(8) + "196.564,240.791,294.846\n".repeat(8) + ",240,\n".repeat(24)
  passages = track(recording_of("bass,middle,top\n{rows}").chords)
  expect passages.map(passage => passage.drift) == [0, -30, none, none, none]
}

test "short aimless singing, over a third or more, is given a drift at most once in 20 songs" {
  chords = each(16, 24, 40, 80)
  range = each(400.0, 700.0, 1200.0)
  songs = List.filled_by(100, seed => aimless_song(seed, chords, range))
  expect songs.count(song => has_drift(song)) <= 5
}

test "a short song's drift is still found at least nine times in ten" {
  chords = each(24, 40)
  error = each(8.0, 15.0)
  songs = List.filled_by(100, seed => {
    synthetic.bent(synthetic.varied_song(seed, chords, error), (position, _) => -40.0 * position)
  })

  expect songs.count(song => has_drift(song)) >= 90
}

test "a slide is followed between solos or silences, however long they are" {
  soloist = each(0, 1, 2, -1)
  verse = each(32, 64, 160)
  var rows = synthetic.bent(
    synthetic.varied_song(each(0..3), 480, error: 8.0),
    (position, _) => -60.0 * position,
  )
  for at in 0..rows.size {
    for voice in 0..3 {
      if at % verse >= 24 and voice != soloist { rows[at][voice] = synthetic.silence }
    }
  }

  expect has_drift(rows) and are_close(passages_of(rows), 16.0, position => -60.0 * position)
}

test "passages cover every chord once, in order" {
  size = each(0..50)
  var covered = 0
  for passage in passages_of(synthetic.song(1, size, equal_step, error: 8.0)) {
    expect passage.start == covered and passage.start < passage.end <= passage.start + 12
    covered = passage.end
  }

  expect covered == size
}

test "a chord has its own passage's drift" {
  passages = [Passage { start: 0, end: 2, drift: 0 }, Passage { start: 2, end: 4, drift: -9 }]
  expect [0, 1, 2, 3].map(chord => at_chord(passages, chord)) == [0, 0, -9, -9]
}

test "a sinking choir has the same habits as a steady one" with scenarios {
  rows = synthetic.song(1, 160, equal_step, error: 8.0)
  steady = synthetic.as_table(rows)
  sinking = synthetic.as_table(synthetic.bent(rows, (position, _) => -200.0 * position))
  with_files([("steady", steady), ("sinking", sinking)], () => {
    habits = section(run_command("steady").stdout, "TUNING HABITS")
    expect habits.lines().size == 4
    expect section(run_command("sinking").stdout, "TUNING HABITS") == habits
  })
}

test "each recording has its own drift, which is taken out of its example chords" with scenarios {
  // The second half is 30 cents flat. Its chords are the examples, since the first has no middle.
  sunk = "bass,middle,top\n" + "200,,300\n".repeat(8) + "196.564,240.791,294.846\n".repeat(8)
  level = "bass,middle,top\n" + "110,,165\n".repeat(16)
  with_files([("sunk", sunk), ("level", level)], () => {
    printed = run_command("sunk level").stdout
    expect printed.contains(
      "sunk:10  bass-middle  351.3  196.56 240.79 294.85  200.00 245.00 300.00"
    )
    expect section(printed, "SHARED DRIFT").lines()[1..] == [
      "sunk: -30 by line 10. Known in 2 of 2 passages.",
      "  from line  2   10",
      "  drift      0  -30",
      "level: 0 by line 10. Known in 2 of 2 passages.",
      "  from line  2  10",
      "  drift      0   0",
    ]
  })
}

test "a choir that drops too far at once keeps its habits, and its drift is unknown"
    with scenarios {
  rows = synthetic.song(1, 160, equal_step, error: 8.0)
  dropping = synthetic.bent(rows, (position, _) => if position < 0.5 { 0.0 } else { -80.0 })
  steady = synthetic.as_table(rows)
  drop = synthetic.as_table(dropping)
  with_files([("steady", steady), ("drop", drop)], () => {
    printed = run_command("drop").stdout
    expect section(printed, "TUNING") == section(run_command("steady").stdout, "TUNING")
    expect section(printed, "SHARED DRIFT").lines()[1]
      == "drop: -2 by line 74. Known in 9 of 20 passages. Unknown from line 82 on."
    expect run_command("--list drop").stdout.lines()[241..].all(row => row.split(',').get(5) == "")
  })
}

test "a song that opens with a solo and ends with a jump has a drift only between them"
    with scenarios {
  with_files([("song.csv", sample("solo_opening.csv"))], () => {
    result = run_command("song.csv")
    expect result.stdout.contains("-20 by line 26. Known in 3 of 5 passages. Unknown from line 34")
    expect result == CommandResult { stdout: sample("solo_opening.out") }
  })
}
