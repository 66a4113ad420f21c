import ./recording { Note }
import ./standard { Tolerance }
import ./synthetic { recording_of }
import ./tuning { Tuning }

// Habits of 60, 351 and 702 cents, which the bass and the middle sang.
const duets = "200,207.052985,\n200,244.952158,\n200,300.007798,\n"

fn standard_from(rows: Str, tolerance: Tolerance) -> Standard {
  sung = intervals.find_all([recording_of("bass,middle,top\n{rows.repeat(8)}")])
  Standard.of(Tuning.find(sung, 8, 50.0), tolerance)
}

// The voices' pitches are in cents above a note that's near the lowest.
fn advice_by(taught: Standard, pitches: [Int?]) -> Text {
  notes = pitches.map(it => {
    it.map(cents => Note { hertz: 200.0, pitch: (5200 + cents) * pitch.cent })
  })

  chord = Chord { line: 2, label: "", notes: [notes[0], notes[1], notes[2]] }
  find(chord, taught).map(it => "{it.voice.name} {it.cents()}") else "nobody"
}

fn advice(bass: Int, middle: Int, top: Int?) -> Text {
  advice_by(standard_from(duets, 25), [bass, middle, top])
}

test "each voice can be sharp or flat, at any pitch of the choir's" {
  error = each(-40, 40)
  base = each(0, 9000)
  expect advice(base + error, base + 351, base + 702) == "bass {error}"
  expect advice(base, base + 351 + error, base + 702) == "middle {error}"
  expect advice(base, base + 351, base + 702 + error) == "top {error}"
}

test "the error is the average for the voice's two intervals" {
  expect advice(0, 401, 717) == "middle 42.5"
}

test "a voice that has crossed another is judged where it sang" {
  expect advice(0, 702, 391) == "top 40" and advice(311, 0, 702) == "bass -40"
}

test "nobody is named unless three intervals are matched, and just one is in tune" {
  expect advice(0, 351, 702) == "nobody" and advice(0, 371, 742) == "nobody"
  expect advice(0, 391, 782) == "nobody"
  expect advice(0, 391, none) == "nobody"
  expect advice(0, 371, 803) == "nobody"
}

test "nobody is named if the two intervals disagree" {
  // The top is 30 cents too far above the bass, and 36 too near the middle, which is below it.
  expect advice(0, 66, 90) == "nobody"
}

test "a voice at the same pitch as another is neither sharp nor flat of it" {
  // The middle and the top have a third of their own, of 354 cents.
  strict = standard_from(duets + ",200,245.376995\n", 1)
  expect advice_by(strict, [0, 351, -1]) == "top 30.5"
  expect advice_by(strict, [0, 351, 0]) == "nobody"
  expect advice_by(strict, [1, 354, 0]) == "bass -30.5"
  expect advice_by(strict, [0, 354, 0]) == "nobody"
}
