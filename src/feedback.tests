// These tests run the real main with --compare.
import server/scenarios { CommandResult, run_command }
import ./harness { sample, section, with_files }
import ./synthetic { chord_table, verse }

// Four habits, and four tritones, which are a rare cluster.
const old_chords = sample("old_chords.csv")

// Five habits, of which the first is a unison.
const old_chords_with_unisons = sample("old_chords_with_unisons.csv")

const widening_fifths = sample("widening_fifths.csv")

const two_chords = "200,245,300 220,269.5,330"

test "a whole comparison" with scenarios {
  today = """
    label,bass,middle,top
    wo,200.0,251.98,299.66
    de,180.0,214.06,269.7
    ,220.0,268.98,330.2
    ,200.0,266.97,307.02
    li,160.0,,285.09
    ,190.0,239.38,301.61

    """

  expected = """
    Compared 6 chords with 4 habits. In tune is within 25 cents.
    Usable intervals: 16. Narrow: 2. In tune: 6. Wide: 7. Unmatched: 1.

    AGAINST THE HABITS
             voices       target   sung  narrow  in tune  wide
    habit 1  middle-top    205.3  242.0       0        0     1
    habit 2  bass-middle   345.1  362.0       1        1     2
    habit 2  middle-top    357.3  363.8       1        1     2
    habit 3  bass-middle   493.7  500.0       0        1     0
    habit 4  bass-top      700.9  729.0       0        3     2

    NOTES TO CORRECT (plus is sharp)
    chord             voice   cents    sung  should be
    today.csv:2 (wo)  middle  +56.1  251.98     243.95
    today.csv:3 (de)  middle  -43.9  214.06     219.55
    today.csv:5       top     +38.9  307.02     300.20

    SHARED DRIFT (cents from the opening pitch; minus is flat)
    today.csv: unknown, since too few notes come back.

    UNMATCHED INTERVALS
    chord             voices     cents
    today.csv:6 (li)  bass-top  1000.0

    """

  with_files([("old.csv", old_chords), ("today.csv", today)], () => {
    expect run_command("--compare today.csv old.csv") == CommandResult { stdout: expected }
  })
}

test "two rehearsals with unisons and crossed voices, and a tolerance of 10 cents" with scenarios {
  archive = old_chords_with_unisons
  a = chord_table("200,200,200 200.0,300.01,250.82 196.56,244.25,300.01")
  b = chord_table("200.0,251.98,315.65 200.0,266.51,302.44 200.0,,204.67")
  expected = """
    Compared 6 chords with 5 habits. In tune is within 10 cents.
    Usable intervals: 16. Narrow: 1. In tune: 6. Wide: 9. Unmatched: 0.

    AGAINST THE HABITS
             voices       target   sung  narrow  in tune  wide
    habit 1  bass-middle    18.2    0.0       0        1     0
    habit 1  middle-top     21.5    0.0       0        1     0
    habit 1  bass-top        4.3   20.0       0        1     1
    habit 2  middle-top    204.1  219.0       0        0     1
    habit 3  bass-middle   344.9  388.0       0        0     2
    habit 3  middle-top    357.2  352.0       1        1     1
    habit 3  bass-top      351.1  392.0       0        0     1
    habit 4  bass-middle   498.5  497.0       0        1     0
    habit 5  bass-middle   702.3  702.0       0        1     0
    habit 5  bass-top      702.3  746.0       0        0     3

    NOTES TO CORRECT (plus is sharp)
    chord    voice  cents    sung  should be
    a.csv:3  top    +44.1  250.82     244.52
    a.csv:4  bass   -30.4  196.56     200.05
    b.csv:3  top    +14.2  302.44     299.96

    SHARED DRIFT (cents from the opening pitch; minus is flat)
    a.csv: unknown, since too few notes come back.
    b.csv: unknown, since too few notes come back.

    """

  with_files([("old.csv", archive), ("a.csv", a), ("b.csv", b)], () => {
    expect run_command("--tolerance 10 --compare a.csv --compare b.csv old.csv")
      == CommandResult { stdout: expected }
  })
}

test "a file can be compared with itself, even if it has no habits" with scenarios {
  expected = """
    Compared 2 chords with 0 habits. In tune is within 25 cents.
    Usable intervals: 6. Narrow: 0. In tune: 0. Wide: 0. Unmatched: 6.

    SHARED DRIFT (cents from the opening pitch; minus is flat)
    old.csv: unknown, since too few notes come back.

    UNMATCHED INTERVALS
    chord      voices       cents
    old.csv:2  bass-middle  351.3
    old.csv:2  middle-top   350.6
    old.csv:2  bass-top     702.0
    old.csv:3  bass-middle  351.3
    old.csv:3  middle-top   350.6
    old.csv:3  bass-top     702.0

    """

  with_files([("old.csv", chord_table(two_chords))], () => {
    expect run_command("--compare old.csv old.csv") == CommandResult { stdout: expected }
  })
}

test "a comparison has the old habits' marks, and the rehearsal's own drift" with scenarios {
  today = chord_table(
    verse("150.0,,224.88 165.61,,248.28 182.85,,274.13 201.89,,302.66")
      + verse("146.57,,219.74 161.83,,242.61 178.68,,267.87 197.27,,295.75")
  )

  expected = """
    Compared 32 chords with 1 habit. In tune is within 25 cents.
    Usable intervals: 32. Narrow: 0. In tune: 32. Wide: 0. Unmatched: 0.

    AGAINST THE HABITS
             voices    target   sung  narrow  in tune  wide
    habit 1  bass-top   701.5  701.0       0       32     0
    Habit 1 isn't stable: it widens by about 25 cents as a performance goes on.

    SHARED DRIFT (cents from the opening pitch; minus is flat)
    today.csv: -40 by line 26. Known in 4 of 4 passages.
      from line  2  10   18   26
      drift      0   0  -40  -40
      Large moves: -40 at line 18. If the choir changed key, the drift may be wrong from there on.

    """

  with_files([("old.csv", widening_fifths), ("today.csv", today)], () => {
    expect run_command("--compare today.csv old.csv") == CommandResult { stdout: expected }
  })
}

test "a habit that wasn't rehearsed keeps its mark, as long as there's a table" with scenarios {
  archive = widening_fifths + "200,245,\n".repeat(8)
  with_files(
    [("old", archive), ("third", chord_table("200,245,")), ("solo", chord_table("200,,"))],
    () => {
      expect section(run_command("--compare third old").stdout, "AGAINST").lines()[2..] == [
        "habit 1  bass-middle   351.3  351.3       0        1     0",
        "Habit 2 isn't stable: it widens by about 25 cents as a performance goes on.",
      ]

      expect run_command("--tolerance 1 --compare solo old").stdout.lines() == [
        "Compared 1 chord with 2 habits. In tune is within 1 cent.",
        "Usable intervals: 0. Narrow: 0. In tune: 0. Wide: 0. Unmatched: 0.",
        "",
        "SHARED DRIFT (cents from the opening pitch; minus is flat)",
        "solo: unknown, since too few notes come back.",
      ]
    },
  )
}

test "--tolerance needs --compare, and a whole number from 1 to 100" with scenarios {
  (arguments, named) = each(
    ("--tolerance 20", "--compare"),
    ("--tolerance 25 --list", "--compare"),
    ("--tolerance 0 --compare old.csv", "--tolerance"),
    ("--tolerance 101 --compare old.csv", "--tolerance"),
    ("--tolerance 2.5 --compare old.csv", "--tolerance"),
  )

  with_files([("old.csv", chord_table(two_chords))], () => {
    result = run_command("{arguments} old.csv")
    expect result.exit_code == 2 and result.stdout == ""
    expect result.stderr.lines()[0].contains(named)
  })
}

test "--list gives each interval's verdict, to the thousandth of a cent" with scenarios {
  edges = chord_table(
    "200,,304.182498 200,,304.182673 200,,295.523012 200,,295.522842 200,,317.649807 "
      + "200,,317.649991 200.0,273.21, 200.0,277.98, ,200.0,267.74 200.0,,"
  )

  expected = """
    file,line,label,voices,cents,drift,habit,target,verdict
    edges.csv,2,,bass-top,725.925,0,habit 4,700.925,in tune
    edges.csv,3,,bass-top,725.926,0,habit 4,700.925,wide
    edges.csv,4,,bass-top,675.925,0,habit 4,700.925,in tune
    edges.csv,5,,bass-top,675.924,0,habit 4,700.925,narrow
    edges.csv,6,,bass-top,800.925,0,habit 4,700.925,wide
    edges.csv,7,,bass-top,800.926,,,,unmatched
    edges.csv,8,,bass-middle,540.013,,habit 3,493.700,wide
    edges.csv,9,,bass-middle,569.978,,,,unmatched
    edges.csv,10,,middle-top,505.000,,habit 3,493.700,in tune

    """

  with_files([("old.csv", old_chords), ("edges.csv", edges)], () => {
    expect run_command("--list --compare edges.csv old.csv") == CommandResult { stdout: expected }
  })
}

test "--min-examples decides which clusters a rehearsal is judged against" with scenarios {
  today = chord_table("200.0,266.97,300.01 200.0,251.98,299.66 200.0,256.39,")
  expected = """
    file,line,label,voices,cents,drift,habit,target,verdict
    today.csv,2,,bass-middle,500.014,,,,unmatched
    today.csv,2,,middle-top,201.999,,,,unmatched
    today.csv,2,,bass-top,702.013,,habit 1,700.925,in tune
    today.csv,3,,bass-middle,399.972,,,,unmatched
    today.csv,3,,middle-top,300.020,,,,unmatched
    today.csv,3,,bass-top,699.992,,habit 1,700.925,in tune
    today.csv,4,,bass-middle,430.008,,,,unmatched

    """

  with_files([("old.csv", old_chords), ("today.csv", today)], () => {
    expect run_command("--list --min-examples 13 --compare today.csv old.csv")
      == CommandResult { stdout: expected }
  })
}

test "a rehearsal's name and labels can't send control codes, or run as formulas" with scenarios {
  today = "label,bass,middle,top\n=1\u{1b},200,251.98,299.66\n@a\u{1b},160,,285.09\n"
  with_files([("old", old_chords), ("to\u{7}day", today)], () => {
    printed = run_command("--compare to\u{7}day old").stdout
    listed = run_command("--list --compare to\u{7}day old").stdout
    expect printed.contains("to\u{fffd}day:2 (=1\u{fffd})")
    expect printed.contains("to\u{fffd}day:3 (@a\u{fffd})")
    expect listed.contains("to\u{fffd}day") and listed.contains("'=1\u{fffd}")
    expect (printed + listed).bytes.all(byte => byte >= ' ' or byte == '\n')
  })
}

// The old recording's thirds have a spread of 25 cents, and its fifths one of 6.
test "--max-spread decides which clusters a rehearsal is judged against" with scenarios {
  expected = """
    Compared 2 chords with 1 habit. In tune is within 25 cents.
    Usable intervals: 2. Narrow: 0. In tune: 1. Wide: 0. Unmatched: 1.

    AGAINST THE HABITS
             voices    target   sung  narrow  in tune  wide
    habit 1  bass-top   702.0  700.0       0        1     0

    SHARED DRIFT (cents from the opening pitch; minus is flat)
    today.csv: unknown, since too few notes come back.

    UNMATCHED INTERVALS
    chord        voices       cents
    today.csv:2  bass-middle  350.0

    """

  today = chord_table("110,134.646, 110,,164.814")
  with_files([("old.csv", sample("loose_thirds.csv")), ("today.csv", today)], () => {
    expect run_command("--max-spread 15 --compare today.csv old.csv")
      == CommandResult { stdout: expected }
  })
}
