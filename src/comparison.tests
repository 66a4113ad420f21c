import ./synthetic { recording_of }

// Eight stacks of neutral thirds, and three fourths, which are too few to be a habit.
fn archive() -> Findings {
  table_text = "bass,middle,top\n" + "200,245,300\n".repeat(8) + "150,200,\n".repeat(3)
  Findings.of([recording_of(table_text)], 8, 50.0)
}

fn compared(rows: Str) -> Comparison {
  Comparison.of(archive(), [recording_of("bass,middle,top\n{rows}")], 25)
}

test "each interval is counted once, and a rare cluster is no target" {
  result = compared("200,252,300\n150,200,\n,,300\n")
  verdicts: List<Verdict?> = [:wide, :narrow, :in_tune, none]
  expect result.attempts.map(attempt => attempt.judgment?.verdict) == verdicts
  expect verdicts.all(verdict => count(result.attempts, verdict) == 1)
  expect result.unmatched().map(interval => interval.size) == [498_045]
}

test "piano thirds don't become a habit, however often they're rehearsed" {
  result = compared("200,251.98,\n".repeat(100))
  expect result.archive.tuning.habits.map(it => it.center)
    == archive().tuning.habits.map(it => it.center)

  third = Target { habit: 0, size: 351_339 }
  expect count(result.attempts_at(third, :bass_middle), :wide) == 100
  expect result.attempts_at(third, :middle_top).is_empty()
}
