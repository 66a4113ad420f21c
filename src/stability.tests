// These tests run the real main on habits that change as a performance goes on.
import server/scenarios { CommandResult, run_command }
import ./harness { sample, with_files }
import ./synthetic { chord_table }

// An octave and a third open and close this song, and widen by 20 and 8 cents.
test "an interval that only opens and closes a song has its true change" with scenarios {
  expected = """
    Compared 1 chord with 3 habits. In tune is within 25 cents.
    Usable intervals: 1. Narrow: 0. In tune: 1. Wide: 0. Unmatched: 0.

    AGAINST THE HABITS
             voices    target    sung  narrow  in tune  wide
    habit 3  bass-top  1200.0  1200.0       0        1     0
    Habit 3 isn't stable: it widens by about 20 cents as a performance goes on.

    SHARED DRIFT (cents from the opening pitch; minus is flat)
    today.csv: unknown, since too few notes come back.

    """

  archive = sample("opened_and_closed.csv")
  with_files([("old.csv", archive), ("today.csv", chord_table("110,,220"))], () => {
    expect run_command("--compare today.csv old.csv") == CommandResult { stdout: expected }
  })
}

// Three songs of 100 fifths. Only Odoia's widens, by 40 cents.
test "one song's change is put down to that song" with scenarios {
  expected = """
    Compared 1 chord with 1 habit. In tune is within 25 cents.
    Usable intervals: 1. Narrow: 0. In tune: 1. Wide: 0. Unmatched: 0.

    AGAINST THE HABITS
             voices    target   sung  narrow  in tune  wide
    habit 1  bass-top   700.0  702.0       0        1     0
    Habit 1 isn't stable: bass-top in old.csv from line 102 (Odoia) widens by about 40 cents as a performance goes on.

    SHARED DRIFT (cents from the opening pitch; minus is flat)
    today.csv: unknown, since too few notes come back.

    """

  archive = sample("three_songs.csv")
  with_files([("old.csv", archive), ("today.csv", chord_table("110,,165.004"))], () => {
    expect run_command("--compare today.csv old.csv") == CommandResult { stdout: expected }
  })
}
