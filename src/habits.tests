// These tests run the real main on singing whose habits are easy to get wrong.
import random
import server/scenarios { CommandResult, run_command }
import ./harness { sample, with_files }
import ./synthetic { chord_table }

// Nine sizes, 171 cents apart, each in at least 20 chords. Notes are off by 15 cents.
test "each of nine steps is a habit, up to a ninth" with scenarios {
  expected = """
    Compared 1 chord with 9 habits. In tune is within 25 cents.
    Usable intervals: 1. Narrow: 0. In tune: 1. Wide: 0. Unmatched: 0.

    AGAINST THE HABITS
             voices    target    sung  narrow  in tune  wide
    habit 8  bass-top  1200.0  1200.0       0        1     0

    SHARED DRIFT (cents from the opening pitch; minus is flat)
    today.csv: unknown, since too few notes come back.

    """

  with_files(
    [("old.csv", sample("nine_steps.csv")), ("today.csv", chord_table("110,,220"))],
    () => {
      expect run_command("--compare today.csv old.csv") == CommandResult { stdout: expected }
    },
  )
}

// Over a drone, 400 sizes that are evenly spaced between two limits, in a shuffled order.
fn evenly_spread(low: F64, high: F64) -> Text {
  var sizes = List.filled_by(400, at => low + (high - low) * (F64(at) + 0.5) / 400.0)
  var rng = random.new(0)
  rng.shuffle(edit sizes)
  chord_table(sizes.map(cents => "110,{(110.0 * (cents / 1200.0).exp2()).to_fixed(2)},").join(" "))
}

test "thirds from anywhere between minor and major are one habit" with scenarios {
  expected = """
    Compared 1 chord with 1 habit. In tune is within 25 cents.
    Usable intervals: 1. Narrow: 0. In tune: 1. Wide: 0. Unmatched: 0.

    AGAINST THE HABITS
             voices       target   sung  narrow  in tune  wide
    habit 1  bass-middle   350.0  330.0       0        1     0

    SHARED DRIFT (cents from the opening pitch; minus is flat)
    today.csv: unknown, since too few notes come back.

    """

  old_thirds = evenly_spread(300.0, 400.0)
  with_files([("old.csv", old_thirds), ("today.csv", chord_table("110,133.099,"))], () => {
    expect run_command("--compare today.csv old.csv") == CommandResult { stdout: expected }
  })
}

test "sizes from anywhere between a minor third and a fourth are no habit" with scenarios {
  expected = """
    Compared 1 chord with 0 habits. In tune is within 25 cents.
    Usable intervals: 1. Narrow: 0. In tune: 0. Wide: 0. Unmatched: 1.

    SHARED DRIFT (cents from the opening pitch; minus is flat)
    today.csv: unknown, since too few notes come back.

    UNMATCHED INTERVALS
    chord        voices       cents
    today.csv:2  bass-middle  400.0

    """

  old_sizes = evenly_spread(300.0, 500.0)
  with_files([("old.csv", old_sizes), ("today.csv", chord_table("110,138.591,"))], () => {
    expect run_command("--compare today.csv old.csv") == CommandResult { stdout: expected }
  })
}
