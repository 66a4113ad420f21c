import random
import server/scenarios { CommandResult, run_command }
import ./harness { sample, section, with_files }
import ./synthetic { equal_step, passages_of }

// Two verses of a drawn song that slides at a drawn rate, with rows between them in which one voice
// sings, or none does. `pitches` has the true drift of each row, and `resumes` is the first row
// after.
type Interrupted { rows: List<List<F64>>, pitches: List<F64>, resumes: Size }

fn Interrupted.draw(seed: Int, has_soloist: Bool, slides_on: Bool) -> Interrupted {
  var rng = random.new(seed)
  stops = rng.between(24, 64)
  resumes = stops + rng.between(1, [40, 120, 400][rng.below(3)])
  slope = (0.3 + 1.7 * rng.float()) * if rng.chance(0.8) { -1.0 } else { 1.0 }
  soloist = if has_soloist { rng.below(3) } else { -1 }
  var rows = if rng.chance(0.5) {
    synthetic.song(seed, resumes + 48, equal_step, error: 8.0)
  } else {
    synthetic.varied_song(seed, resumes + 48, error: 8.0)
  }

  pitches = List.filled_by(rows.size, at => {
    slope * F64(if slides_on { at } else { min(at, stops) + max(at - resumes, 0) })
  })

  for at, pitch in pitches {
    for voice in 0..3 {
      is_resting = stops <= at < resumes and voice != soloist
      rows[at][voice] += if is_resting { synthetic.silence } else { pitch }
    }
  }

  Interrupted { rows, pitches, resumes }
}

type Outcome = followed | lost | a_step_out

fn Interrupted.outcome(self) -> Outcome {
  passages = passages_of(@rows)
  true_drifts = passages.map(it => @pitches[(it.start + it.end) / 2] - @pitches[4])
  for at, passage in passages {
    if passage.drift is some(drift) and (F64(drift) - true_drifts[at]).abs() > 40.0 {
      return :a_step_out
    }
  }

  if passages.any(it => it.start >= @resumes and it.drift is not none) { :followed } else { :lost }
}

test "a choir that comes back where it stopped is never a step out, after any solo or rest" {
  set_time_limit(120s)
  has_soloist = each(true, false)
  outcomes = List.filled_by(150, seed => Interrupted.draw(seed, has_soloist, false).outcome())
  expect not outcomes.has(:a_step_out)

  // A melody may stay on new notes to the end.
  expect outcomes.count(it => it == :followed) >= 140
}

// The others slid by nearly a whole number of steps, or further than their slope said they would.
test "a choir that slides on through a solo or a rest is mostly followed" {
  set_time_limit(120s)
  has_soloist = each(true, false)
  outcomes = List.filled_by(150, seed => Interrupted.draw(seed, has_soloist, true).outcome())
  expect outcomes.count(it => it == :followed) >= 110
}

// A verse of four passages that each sink by 15 cents, a rest, and the verse again `after` cents.
fn drifts_after_rest(scale: [F64], rest: Size, has_soloist: Bool, after: F64) -> List<Int?> {
  passage = [0, 1, 2, 3, 3, 2, 1, 0].map(bass => [0, 2, 4].map(above => scale[bass + above]))
  verse = synthetic.bent(passage + passage + passage + passage, (position, _) => {
    -15.0 * (4.0 * position).floor()
  })

  between = List.filled_by(rest / 8, at => {
    pitch = -45.0 + (after + 45.0) * F64(at + 1) / F64(rest / 8 + 1)
    synthetic.bent(passage, (_, voice) => {
      if has_soloist and voice == 1 { pitch } else { synthetic.silence }
    })
  })

  rows = verse + between.flat_map(it => it) + synthetic.bent(verse, (_, _) => after)
  passages_of(rows).last_items(4).map(it => it.drift)
}

const equal_steps: List<F64> = List.filled_by(8, at => F64(at) * equal_step)
const uneven_steps: List<F64> = List.filled_by(8, at => synthetic.uneven_degree(at))

test "a choir that waits keeps its drift exactly, however long the rest is" {
  scale = each(equal_steps[..], uneven_steps[..])
  has_soloist = each(true, false)
  for rest in 0..=400 by 8 {
    expect drifts_after_rest(scale, rest, has_soloist, -45.0) == [-45, -60, -75, -90]
  }
}

test "a choir that sinks on is followed, unless it's silent and lands a whole step down" {
  scale = each(equal_steps[..], uneven_steps[..])
  has_soloist = each(true, false)
  for passages in 1..=20 {
    after = -60 - 15 * passages
    if scale == equal_steps and not has_soloist and 10 <= passages <= 12 { continue }
    drifts = drifts_after_rest(scale, 8 * passages, has_soloist, F64(after))
    expect drifts == [after, after - 15, after - 30, after - 45]
  }
}

test "a choir that waits, and then sings its tune a step lower, isn't taken to have sunk" {
  expect drifts_after_rest(equal_steps, 88, false, -45.0 - equal_step) == [-45, -60, -75, -90]
}

// The choir sinks by 45 cents, waits through nine passages of a solo, and sinks by 45 more.
test "a choir that waits through a long solo keeps its drift" with scenarios {
  expected = """
    Compared 136 chords with 2 habits. In tune is within 25 cents.
    Usable intervals: 192. Narrow: 0. In tune: 192. Wide: 0. Unmatched: 0.

    AGAINST THE HABITS
             voices       target   sung  narrow  in tune  wide
    habit 1  bass-middle   342.9  342.9       0       64     0
    habit 1  middle-top    342.9  342.9       0       64     0
    habit 2  bass-top      685.7  685.7       0       64     0

    SHARED DRIFT (cents from the opening pitch; minus is flat)
    song.csv: -90 by line 130. Known in 8 of 17 passages.
      from line  2   10   18   26  106  114  122  130
      drift      0  -15  -30  -45  -45  -60  -75  -90

    """

  with_files([("song.csv", sample("long_solo.csv"))], () => {
    expect run_command("--compare song.csv song.csv") == CommandResult { stdout: expected }
  })
}

test "the drift isn't lost after a shorter solo" with scenarios {
  with_files([("song.csv", sample("short_solo.csv"))], () => {
    expect section(run_command("song.csv").stdout, "SHARED DRIFT").lines()[1..] == [
      "song.csv: -90 by line 90. Known in 8 of 12 passages.",
      "  from line  2   10   18   26   66   74   82   90",
      "  drift      0  -15  -30  -45  -45  -60  -75  -90",
    ]
  })
}

test "a choir that sinks on through a rest is followed, with a warning" with scenarios {
  expected = """
    Compared 96 chords with 2 habits. In tune is within 25 cents.
    Usable intervals: 192. Narrow: 0. In tune: 192. Wide: 0. Unmatched: 0.

    AGAINST THE HABITS
             voices       target   sung  narrow  in tune  wide
    habit 1  bass-middle   342.9  342.9       0       64     0
    habit 1  middle-top    342.9  342.9       0       64     0
    habit 2  bass-top      685.7  685.7       0       64     0

    SHARED DRIFT (cents from the opening pitch; minus is flat)
    song.csv: -165 by line 90. Known in 8 of 12 passages.
      from line  2   10   18   26    66    74    82    90
      drift      0  -15  -30  -45  -120  -135  -150  -165
      Large moves: -75 at line 66. If the choir changed key, the drift may be wrong from there on.

    """

  with_files([("song.csv", sample("sinking_rest.csv"))], () => {
    expect run_command("--compare song.csv song.csv") == CommandResult { stdout: expected }
  })
}
