import random
import ./recording { Recording }
import ./synthetic

const georgian_step = 1200.0 / 7.0

fn passages_of(rows: [List<F64>]) -> List<Passage> {
  track(Recording.parse("song", synthetic.as_table(rows)).chords)
}

// Each note's error, and how far off a passage may then be. With no error, what's left comes from
// the first look's slopes being rough. With errors of 8 cents, a passage's own error is about 4,
// and this allows four times that.
const precisions = [(0.0, 5.0), (8.0, 16.0)]

// True if most passages are measured, and each of those is close to the true drift.
fn follows(rows: [List<F64>], tolerance: F64, true_drift: fn(F64) -> F64) -> Bool {
  passages = passages_of(rows)
  middle = passages.map(passage => F64(passage.start + passage.end - 1) / F64(2 * rows.size))
  for at, passage in passages {
    drift = passage.drift else continue
    expected = true_drift(middle[at]) - true_drift(middle[0])
    if (F64(drift) - expected).abs() > tolerance { return false }
  }

  5 * passages.count(passage => passage.drift is not none) >= 4 * passages.size
}

test "a steady slide is followed, even past a whole step, in any scale" {
  (error, tolerance) = each(precisions)
  total = each(-300.0, -60.0, 0.0, 150.0)
  rows = synthetic.song(each(0..4), 160, each(georgian_step, 100.0), error)
  sliding = synthetic.bent(rows, (position, _) => total * position)
  expect follows(sliding, tolerance, position => total * position)
}

test "a choir that sinks and then recovers is followed" {
  (error, tolerance) = each(precisions)
  rows = synthetic.song(each(0..4), 160, georgian_step, error)
  sagging = synthetic.bent(rows, (position, _) => -400.0 * position * (1.0 - position))
  expect follows(sagging, tolerance, position => -400.0 * position * (1.0 - position))
}

test "one voice that slides alone isn't shared drift" {
  slider = each(0..3)
  rows = synthetic.song(each(0..4), 160, georgian_step, error: 5.0)
  sliding =
    synthetic.bent(rows, (position, voice) => if voice == slider { 90.0 * position } else { 0.0 })
  expect follows(sliding, 12.0, _ => 0.0)
}

test "a melody that only climbs has no drift to measure" {
  rows = List.filled_by(24, at => [0, 2, 4].map(above => F64(at + above) * georgian_step))
  expect passages_of(rows).map(passage => passage.drift) == [0, none, none]
}

test "aimless singing has no drift to measure" {
  var rng = random.new(each(0..4))
  rows = List.filled_by(400, _ => List.filled_by(3, _ => 700.0 * rng.float()))
  expect passages_of(rows)[1..].all(passage => passage.drift is none)
}

test "passages cover every chord once, in order" {
  size = each(0..50)
  var covered = 0
  for passage in passages_of(synthetic.song(1, size, georgian_step, error: 8.0)) {
    expect passage.start == covered and passage.start < passage.end <= passage.start + 12
    covered = passage.end
  }

  expect covered == size
}

test "a chord has its own passage's drift" {
  passages = [Passage { start: 0, end: 2, drift: 0 }, Passage { start: 2, end: 4, drift: -9 }]
  expect [0, 1, 2, 3].map(chord => at_chord(passages, chord)) == [0, 0, -9, -9]
}

test "two voices can show a drift, and one can't" {
  expect shared_drift([-20, none, -14], -10) == -14
  expect shared_drift([-20, none, none], -10) is none
}
