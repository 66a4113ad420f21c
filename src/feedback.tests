// These tests run the real main with --compare.
import server/scenarios { CommandResult, run_command }
import ./harness { refusal, section, with_files }

// Makes a file of chords that are written with spaces between them.
pub fn file_of(chords: Str) -> Text {
  "bass,middle,top\n" + chords.words().map(it => "{it}\n").join("")
}

// Four habits, and four tritones, which are a rare cluster.
const old_chords = """
  161.49,196.73,242.92 120.14,159.88,180.08 145.88,206.97, 161.37,214.4,241.67
  161.82,197.42,242.22 146.39,178.74,219.63 162.22,215.35,241.46 161.23,197.22,241.94
  132.74,162.15,198.45 120.4,159.24,179.92 146.15,207.63, 119.9,159.86,179.8 146.26,178.75,220.13
  119.5,146.49,180.1 132.73,187.41, 161.57,228.32, 119.8,146.78,179.34 146.1,177.53,219.38
  146.4,194.93,218.53 161.36,215.14,242.59 120.19,146.52,179.9 161.63,196.75,242.86
  161.28,214.82,241.72 146.15,194.44,219.68 132.72,161.68,198.73
  """

// Five habits, of which the first is a unison.
const old_chords_with_unisons = """
  161.78,197.75,242.64 132.73,177.1,199.42 120.04,146.72,180.63 146.22,194.84,219.66
  132.74,162.47,199.03 162.19,215.11,242.65 132.66,131.28,132.59 120.33,118.7,120.09
  119.86,160.38,179.74 161.54,159.94,161.91 146.34,178.63,219.43 119.6,146.3,179.91
  161.47,215.19,242.52 132.53,176.72,198.92 161.36,163.23,160.75 119.94,146.17,179.71
  146.33,178.58,219.58 146.24,178.35,219.4 132.21,177.14,198.46 146.22,178.45,220.07
  132.46,176.29,198.2 120.03,121.37,119.77 161.96,163.1,161.11 161.68,215.85,243.2
  120.06,118.79,120.43 133.12,161.46,198.3 120.1,121.29,119.99
  """

const widening_fifths = """
  120.0,,179.24 132.49,,197.31 146.28,,218.21 161.51,,240.96 161.51,,241.26 146.28,,218.05
  132.49,,197.8 120.0,,179.17 120.0,,179.18 132.49,,197.97 146.28,,218.76 161.51,,241.7
  161.51,,241.64 146.28,,219.29 132.49,,198.48 120.0,,179.3 120.0,,180.29 132.49,,198.78
  146.28,,219.49 161.51,,242.72 161.51,,242.82 146.28,,219.98 132.49,,199.12 120.0,,180.65
  120.0,,180.37 132.49,,199.92 146.28,,220.14 161.51,,243.46 161.51,,243.63 146.28,,220.81
  132.49,,199.98 120.0,,181.36
  """

const two_chords = "200,245,300 220,269.5,330"

test "a whole comparison" with scenarios {
  today = """
    label,bass,middle,top
    wo,200.0,251.98,299.66
    de,180.0,214.06,269.7
    ,220.0,268.98,330.2
    ,200.0,266.97,307.02
    li,160.0,,285.09
    ,190.0,239.38,301.61

    """

  expected = """
    Compared 6 chords with 4 habits. In tune is within 25 cents.
    Usable intervals: 16. Narrow: 2. In tune: 6. Wide: 7. Unmatched: 1.

    AGAINST THE HABITS
             voices       target   sung  narrow  in tune  wide
    habit 1  middle-top    205.3  242.0       0        0     1
    habit 2  bass-middle   345.1  362.0       1        1     2
    habit 2  middle-top    357.3  363.8       1        1     2
    habit 3  bass-middle   493.7  500.0       0        1     0
    habit 4  bass-top      700.9  729.0       0        3     2

    NOTES TO CORRECT (plus is sharp)
    chord             voice   cents    sung  should be
    today.csv:2 (wo)  middle  +56.1  251.98     243.95
    today.csv:3 (de)  middle  -43.9  214.06     219.55
    today.csv:5       top     +38.9  307.02     300.20

    SHARED DRIFT (cents from the opening pitch; minus is flat)
    today.csv: unknown, since too few notes come back.

    UNMATCHED INTERVALS
    chord             voices     cents
    today.csv:6 (li)  bass-top  1000.0

    """

  with_files([("old.csv", file_of(old_chords)), ("today.csv", today)], () => {
    expect run_command("--compare today.csv old.csv") == CommandResult { stdout: expected }
  })
}

test "two rehearsals with unisons and crossed voices, and a tolerance of 10 cents" with scenarios {
  archive = file_of(old_chords_with_unisons)
  a = file_of("200,200,200 200.0,300.01,250.82 196.56,244.25,300.01")
  b = file_of("200.0,251.98,315.65 200.0,266.51,302.44 200.0,,204.67")
  expected = """
    Compared 6 chords with 5 habits. In tune is within 10 cents.
    Usable intervals: 16. Narrow: 1. In tune: 6. Wide: 9. Unmatched: 0.

    AGAINST THE HABITS
             voices       target   sung  narrow  in tune  wide
    habit 1  bass-middle    18.2    0.0       0        1     0
    habit 1  middle-top     21.5    0.0       0        1     0
    habit 1  bass-top        4.3   20.0       0        1     1
    habit 2  middle-top    204.1  219.0       0        0     1
    habit 3  bass-middle   344.9  388.0       0        0     2
    habit 3  middle-top    357.2  352.0       1        1     1
    habit 3  bass-top      351.1  392.0       0        0     1
    habit 4  bass-middle   498.5  497.0       0        1     0
    habit 5  bass-middle   702.3  702.0       0        1     0
    habit 5  bass-top      702.3  746.0       0        0     3

    NOTES TO CORRECT (plus is sharp)
    chord    voice  cents    sung  should be
    a.csv:3  top    +44.1  250.82     244.52
    a.csv:4  bass   -30.4  196.56     200.05
    b.csv:3  top    +14.2  302.44     299.96

    SHARED DRIFT (cents from the opening pitch; minus is flat)
    a.csv: unknown, since too few notes come back.
    b.csv: unknown, since too few notes come back.

    """

  with_files([("old.csv", archive), ("a.csv", a), ("b.csv", b)], () => {
    expect run_command("--tolerance 10 --compare a.csv --compare b.csv old.csv")
      == CommandResult { stdout: expected }
  })
}

test "a file can be compared with itself, even if it has no habits" with scenarios {
  expected = """
    Compared 2 chords with 0 habits. In tune is within 25 cents.
    Usable intervals: 6. Narrow: 0. In tune: 0. Wide: 0. Unmatched: 6.

    SHARED DRIFT (cents from the opening pitch; minus is flat)
    old.csv: unknown, since too few notes come back.

    UNMATCHED INTERVALS
    chord      voices       cents
    old.csv:2  bass-middle  351.3
    old.csv:2  middle-top   350.6
    old.csv:2  bass-top     702.0
    old.csv:3  bass-middle  351.3
    old.csv:3  middle-top   350.6
    old.csv:3  bass-top     702.0

    """

  with_files([("old.csv", file_of(two_chords))], () => {
    expect run_command("--compare old.csv old.csv") == CommandResult { stdout: expected }
  })
}

// Two passages, each of which goes up through four chords and down again.
fn verse(chords: Str) -> Text {
  rising = chords.words().map(chord => "{chord} ")
  (rising + rising.reversed()).join("").repeat(2)
}

test "a comparison has the old habits' marks, and the rehearsal's own drift" with scenarios {
  today = file_of(
    verse("150.0,,224.88 165.61,,248.28 182.85,,274.13 201.89,,302.66")
      + verse("146.57,,219.74 161.83,,242.61 178.68,,267.87 197.27,,295.75")
  )

  expected = """
    Compared 32 chords with 1 habit. In tune is within 25 cents.
    Usable intervals: 32. Narrow: 0. In tune: 32. Wide: 0. Unmatched: 0.

    AGAINST THE HABITS
             voices    target   sung  narrow  in tune  wide
    habit 1  bass-top   701.5  701.0       0       32     0
    Habit 1 isn't stable: it widens by about 25 cents as a performance goes on.

    SHARED DRIFT (cents from the opening pitch; minus is flat)
    today.csv: -40 by line 26. Known in 4 of 4 passages.
      from line  2  10   18   26
      drift      0   0  -40  -40
      Large moves: -40 at line 18. If the choir changed key, the drift may be wrong from there on.

    """

  with_files([("old.csv", file_of(widening_fifths)), ("today.csv", today)], () => {
    expect run_command("--compare today.csv old.csv") == CommandResult { stdout: expected }
  })
}

test "a habit that wasn't rehearsed keeps its mark, as long as there's a table" with scenarios {
  archive = file_of(widening_fifths + " 200,245,".repeat(8))
  with_files([("old", archive), ("third", file_of("200,245,")), ("solo", file_of("200,,"))], () => {
    expect section(run_command("--compare third old").stdout, "AGAINST").lines()[2..] == [
      "habit 1  bass-middle   351.3  351.3       0        1     0",
      "Habit 2 isn't stable: it widens by about 25 cents as a performance goes on.",
    ]

    expect run_command("--tolerance 1 --compare solo old").stdout.lines() == [
      "Compared 1 chord with 2 habits. In tune is within 1 cent.",
      "Usable intervals: 0. Narrow: 0. In tune: 0. Wide: 0. Unmatched: 0.",
      "",
      "SHARED DRIFT (cents from the opening pitch; minus is flat)",
      "solo: unknown, since too few notes come back.",
    ]
  })
}

test "rehearsals are refused as old recordings are, and after them" with scenarios {
  archive = file_of(two_chords)
  files: [(Str, [u8])] = [
    ("old.csv", archive),
    ("old2.csv", archive),
    ("a.csv", "bass,middle,top\n200,252,300\n"),
    ("b.csv", "top,middle,bass\n300.0,252,200\n"),
    ("low.csv", "bass,middle,top\n19,,\n"),
  ]

  with_files(files, () => {
    expect run_command("--compare a.csv --compare b.csv old.csv")
      == refusal("b.csv has the same frequencies as a.csv")
    expect run_command("--compare a.csv --compare ./a.csv old.csv")
      == refusal("./a.csv is the same file as a.csv")
    expect run_command("--compare low.csv old.csv")
      == refusal("low.csv: line 2: the bass has \"19\", which is outside 20 to 5,000 hertz")
    expect run_command("--compare nope old.csv") == refusal("nope: no such file or folder")
    expect run_command("--compare low.csv nope") == refusal("nope: no such file or folder")
    expect run_command("--compare low.csv old.csv old2.csv")
      == refusal("old2.csv has the same frequencies as old.csv")
    expect run_command("--compare old2.csv old.csv").exit_code == 0
  })
}

test "--tolerance needs --compare, and a whole number from 1 to 100" with scenarios {
  (arguments, named) = each(
    ("--tolerance 20", "--compare"),
    ("--tolerance 25 --list", "--compare"),
    ("--tolerance 0 --compare old.csv", "--tolerance"),
    ("--tolerance 101 --compare old.csv", "--tolerance"),
    ("--tolerance 2.5 --compare old.csv", "--tolerance"),
  )

  with_files([("old.csv", file_of(two_chords))], () => {
    result = run_command("{arguments} old.csv")
    expect result.exit_code == 2 and result.stdout == ""
    expect result.stderr.lines()[0].contains(named)
  })
}

test "--list gives each interval's verdict, to the thousandth of a cent" with scenarios {
  edges = file_of(
    "200,,304.182498 200,,304.182673 200,,295.523012 200,,295.522842 200,,317.649807 "
      + "200,,317.649991 200.0,273.21, 200.0,277.98, ,200.0,267.74 200.0,,"
  )

  expected = """
    file,line,label,voices,cents,drift,habit,target,verdict
    edges.csv,2,,bass-top,725.925,0,habit 4,700.925,in tune
    edges.csv,3,,bass-top,725.926,0,habit 4,700.925,wide
    edges.csv,4,,bass-top,675.925,0,habit 4,700.925,in tune
    edges.csv,5,,bass-top,675.924,0,habit 4,700.925,narrow
    edges.csv,6,,bass-top,800.925,0,habit 4,700.925,wide
    edges.csv,7,,bass-top,800.926,,,,unmatched
    edges.csv,8,,bass-middle,540.013,,habit 3,493.700,wide
    edges.csv,9,,bass-middle,569.978,,,,unmatched
    edges.csv,10,,middle-top,505.000,,habit 3,493.700,in tune

    """

  with_files([("old.csv", file_of(old_chords)), ("edges.csv", edges)], () => {
    expect run_command("--list --compare edges.csv old.csv") == CommandResult { stdout: expected }
  })
}

test "--min-examples decides which clusters a rehearsal is judged against" with scenarios {
  today = file_of("200.0,266.97,300.01 200.0,251.98,299.66 200.0,256.39,")
  expected = """
    file,line,label,voices,cents,drift,habit,target,verdict
    today.csv,2,,bass-middle,500.014,,,,unmatched
    today.csv,2,,middle-top,201.999,,,,unmatched
    today.csv,2,,bass-top,702.013,,habit 1,700.925,in tune
    today.csv,3,,bass-middle,399.972,,,,unmatched
    today.csv,3,,middle-top,300.020,,,,unmatched
    today.csv,3,,bass-top,699.992,,habit 1,700.925,in tune
    today.csv,4,,bass-middle,430.008,,,,unmatched

    """

  with_files([("old.csv", file_of(old_chords)), ("today.csv", today)], () => {
    expect run_command("--list --min-examples 13 --compare today.csv old.csv")
      == CommandResult { stdout: expected }
  })
}

test "a rehearsal's name and labels can't send control codes, or run as formulas" with scenarios {
  today = "label,bass,middle,top\n=1\u{1b},200,251.98,299.66\n@a\u{1b},160,,285.09\n"
  with_files([("old", file_of(old_chords)), ("to\u{7}day", today)], () => {
    printed = run_command("--compare to\u{7}day old").stdout
    listed = run_command("--list --compare to\u{7}day old").stdout
    expect printed.contains("to\u{fffd}day:2 (=1\u{fffd})")
    expect printed.contains("to\u{fffd}day:3 (@a\u{fffd})")
    expect listed.contains("to\u{fffd}day") and listed.contains("'=1\u{fffd}")
    expect (printed + listed).bytes.all(byte => byte >= ' ' or byte == '\n')
  })
}
