// These tests run the real main on a song in which the choir waits through a solo.
import server/scenarios { CommandResult, run_command }
import ./harness { sample, section, with_files }

// The choir sinks by 45 cents, waits through nine passages of a solo, and sinks by 45 more.
test "a choir that waits through a long solo keeps its drift" with scenarios {
  expected = """
    Compared 136 chords with 2 habits. In tune is within 25 cents.
    Usable intervals: 192. Narrow: 0. In tune: 192. Wide: 0. Unmatched: 0.

    AGAINST THE HABITS
             voices       target   sung  narrow  in tune  wide
    habit 1  bass-middle   342.9  342.9       0       64     0
    habit 1  middle-top    342.9  342.9       0       64     0
    habit 2  bass-top      685.7  685.7       0       64     0

    SHARED DRIFT (cents from the opening pitch; minus is flat)
    song.csv: -90 by line 130. Known in 8 of 17 passages.
      from line  2   10   18   26  106  114  122  130
      drift      0  -15  -30  -45  -45  -60  -75  -90

    """

  with_files([("song.csv", sample("long_solo.csv"))], () => {
    expect run_command("--compare song.csv song.csv") == CommandResult { stdout: expected }
  })
}

test "the drift isn't lost after a shorter solo" with scenarios {
  with_files([("song.csv", sample("short_solo.csv"))], () => {
    expect section(run_command("song.csv").stdout, "SHARED DRIFT").lines()[1..] == [
      "song.csv: -90 by line 90. Known in 8 of 12 passages.",
      "  from line  2   10   18   26   66   74   82   90",
      "  drift      0  -15  -30  -45  -45  -60  -75  -90",
    ]
  })
}

test "a choir that sinks on through a rest is followed, with a warning" with scenarios {
  expected = """
    Compared 96 chords with 2 habits. In tune is within 25 cents.
    Usable intervals: 192. Narrow: 0. In tune: 192. Wide: 0. Unmatched: 0.

    AGAINST THE HABITS
             voices       target   sung  narrow  in tune  wide
    habit 1  bass-middle   342.9  342.9       0       64     0
    habit 1  middle-top    342.9  342.9       0       64     0
    habit 2  bass-top      685.7  685.7       0       64     0

    SHARED DRIFT (cents from the opening pitch; minus is flat)
    song.csv: -165 by line 90. Known in 8 of 12 passages.
      from line  2   10   18   26    66    74    82    90
      drift      0  -15  -30  -45  -120  -135  -150  -165
      Large moves: -75 at line 66. If the choir changed key, the drift may be wrong from there on.

    """

  with_files([("song.csv", sample("sinking_rest.csv"))], () => {
    expect run_command("--compare song.csv song.csv") == CommandResult { stdout: expected }
  })
}
