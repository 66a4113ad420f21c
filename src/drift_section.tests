import random
import ./findings { Findings }
import ./harness { section }
import ./report
import ./synthetic { equal_step, verse }

// A choir with steps of 171 cents, which drops by 120 at line 34.
const key_change: Str = embed "../examples/key_change.csv"

const caution = "If the choir changed key, the drift may be wrong from there on."

fn findings_in(song: Str) -> Findings { Findings.of([Recording.parse("s.csv", 0, song)], 8, 50.0) }

// The lines under the report's heading for drift.
fn drift_lines(found: Findings) -> List<Text> {
  section(report.write(found), "SHARED DRIFT").lines()[1..].map(line => "{line}")
}

test "a drop that's taken for a rise keeps its figures, and has a warning" {
  expect drift_lines(findings_in(key_change)) == [
    "s.csv: +50 by line 58. Known in 8 of 8 passages.",
    "  from line  2  10  18  26   34   42   50   58",
    "  drift      0  -1   0   0  +49  +50  +49  +50",
    "  Large moves: +49 at line 34. {caution}",
  ]
}

test "a move of 30 cents isn't large, but one of 31 is, and so is one across a silence" {
  song = "bass,middle,top\n"
    + verse("120.0,146.89,180.0 132.49,162.18,198.74 146.28,179.06,219.43 161.51,197.69,242.27")
    + verse("117.94,144.36,176.91 130.21,159.39,195.33 143.77,175.98,215.66 158.73,194.3,238.11")
    + verse("115.85,141.8,173.77 127.9,156.56,191.86 141.22,172.86,211.83 155.92,190.85,233.88")
    + ",,\n".repeat(8)
    + verse("118.28,144.78,177.42 130.59,159.85,195.89 144.18,176.49,216.28 159.19,194.86,238.79")

  expect drift_lines(findings_in(song)) == [
    "s.csv: -25 by line 66. Known in 8 of 9 passages.",
    "  from line  2  10   18   26   34   42   58   66",
    "  drift      0   0  -30  -30  -61  -61  -25  -25",
    "  Large moves: -31 at line 34, +36 at line 58. {caution}",
  ]
}

// Up to 30 passages, which is more than a table shows. The choir may move or rest at each of them.
fn restless_song(edit rng: random.Rng) -> Text {
  var rows = List<List<F64>>(), level = 0.0
  for passage in 0..rng.between(2, 30) {
    has_opened = passage >= 2
    if has_opened and rng.chance(0.3) { level += F64(rng.between(25, 40) * [-1, 1][rng.below(2)]) }
    cents = if has_opened and rng.chance(0.2) { synthetic.silence } else { level }
    sung = synthetic.song(1, 8, equal_step, error: rng.float())
    rows.append(synthetic.bent(sung, (_, _) => cents))
  }

  synthetic.as_table(rows)
}

test "each recording's large moves are all under its own table, and no others" {
  var rng = random.new(each(0..40))
  names = ["one", "two"]
  songs = List.filled_by(2, at => Recording.parse(names[at], at, restless_song(edit rng)))
  found = Findings.of(songs, 8, 50.0)
  var lines = drift_lines(found)
  for at, passages in found.sung.drifts {
    known = passages.filter_map(it => it.drift.map(cents => (it.start + 2, cents)))
    if known.size < 2 {
      expect lines.remove(0) == "{names[at]}: unknown, since too few notes come back."
      continue
    }

    expect lines[0].starts_with(names[at]) and lines[2].starts_with("  drift")
    lines.remove_range(0, 3)
    steps = List.filled_by(known.size - 1, i => (known[i + 1].0, known[i + 1].1 - known[i].1))
    large = steps.filter(((_, cents)) => cents < -30 or cents > 30).map(((line, cents)) => {
      "{if cents < 0 { "-" } else { "+" }}{cents.abs()} at line {line}"
    })

    if large.size > 0 {
      expect lines.remove(0) == "  Large moves: {large.join(", ")}. {caution}"
    }
  }

  expect lines.is_empty()
}
