import ./intervals { Interval, Place }
import ./synthetic { millicents }

// Every pair of voices has the same targets. Sizes are in cents.
fn standard_with(habits: [F64], rare: [F64] = [], tolerance: Tolerance = 25) -> Standard {
  targets = List.filled_by(habits.size, at => Target { habit: at, size: millicents(habits[at]) })
  Standard { targets: [targets, targets, targets], rare_sizes: rare.map(millicents), tolerance }
}

fn Standard.says(self, cents: F64) -> Text {
  judgment = @judge(:bass_top, millicents(cents)) else return "unmatched"
  "{judgment.verdict.title} for {pitch.in_cents(judgment.target.size)}"
}

test "the tolerance and the 100 cents both include their limits" {
  fifth = standard_with([700.0])
  expect fifth.says(each(675.0, 700.0, 725.0)) == "in tune for 700"
  expect fifth.says(each(600.0, 674.999)) == "narrow for 700"
  expect fifth.says(each(725.001, 800.0)) == "wide for 700"
  expect fifth.says(each(599.999, 800.001)) == "unmatched"
}

test "the tolerance changes verdicts, but not what's matched" {
  strict = standard_with([700.0], tolerance: 1)
  expect strict.says(701.0) == "in tune for 700" and strict.says(701.001) == "wide for 700"

  lenient = standard_with([700.0], tolerance: 100)
  expect lenient.says(600.0) == "in tune for 700" and lenient.says(599.999) == "unmatched"
}

test "an interval midway between two targets goes to the lower, whichever comes first" {
  both = standard_with(each([350.0, 500.0], [500.0, 350.0]))
  expect both.says(425.0) == "wide for 350" and both.says(425.001) == "narrow for 500"
}

test "a rare cluster takes only the intervals that are strictly nearer to it" {
  fourth = standard_with([500.0], rare: [540.0])
  expect fourth.says(520.0) == "in tune for 500" and fourth.says(520.001) == "unmatched"
  expect standard_with([], rare: [540.0]).says(540.0) == "unmatched"
}

test "a target under 50 cents can be sung too wide, but not too narrow" {
  expect standard_with([49.999]).says(0.0) == "in tune for 49.999"
  expect standard_with([49.999]).says(75.0) == "wide for 49.999"
  expect standard_with([50.0]).says(0.0) == "narrow for 50"
}

test "a pair has its own target only if it sang the habit often enough" {
  sung: List<(Pair, Millicents)> =
    List.filled(9, (Pair.bass_middle, 348_000)) + List.filled(8, (Pair.middle_top, 352_250))
  found = Tuning.find(
    List.filled_by(sung.size, chord => {
      Interval { place: Place { recording: 0, chord }, pair: sung[chord].0, size: sung[chord].1 }
    }),
    each(8, 9, 10, 18),
    50.0,
  )

  sizes = Standard.of(found, 25).targets.flat_map(targets => targets.map(it => it.size))
  expected: List<Millicents> = match found.min_examples {
    8 => [348_000, 352_250, 350_000]
    9 => [348_000, 350_000, 350_000]
    10 => [350_000, 350_000, 350_000]
    else => []
  }

  expect sizes == expected
}
