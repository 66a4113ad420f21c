// These tests run the real main on files that have several pieces.
import server/scenarios { CommandResult, run_command }
import ./harness { refusal, section, with_files }

// Makes a file of rows that are written with semicolons between them.
fn file_of(rows: Str) -> Text { rows.replace(";", "\n") }

test "a piece is called by its first line and its name, which is made safe" with scenarios {
  tape = file_of("piece,bass,middle,top;,200,245,;\"a\u{1b}[2J\nb\",,,;,200,300,;Lile,200,400,")
  with_files([("tape", tape)], () => {
    printed = run_command("tape").stdout
    expect printed.starts_with("Read 4 chords in 3 recordings.")
    expect section(printed, "SHARED DRIFT").lines()[1..] == [
      "tape from line 2: unknown, since too few notes come back.",
      "tape from line 3 (a\u{fffd}[2J\u{fffd}b): unknown, since too few notes come back.",
      "tape from line 6 (Lile): unknown, since too few notes come back.",
    ]
  })
}

const marked_key_change: Str = embed "../examples/key_change_marked.csv"

test "marking the example's change of key takes away its false rise" with scenarios {
  with_files([("s", marked_key_change)], () => {
    expect section(run_command("s").stdout, "SHARED DRIFT").lines()[1..] == [
      "s from line 2: 0 by line 26. Known in 4 of 4 passages.",
      "  from line  2  10  18  26",
      "  drift      0  -1   0   0",
      "s from line 34 (lower key): -2 by line 50. Known in 3 of 4 passages. Unknown from line 58 on.",
      "  from line  34  42  50",
      "  drift       0   0  -2",
    ]
  })
}

test "a bad cell in a piece is refused with its file's own name and line" with scenarios {
  tape =
    file_of("piece,bass,middle,top;Lile,120,147,180;,132,162,198;Odoia,140,171,210;,155,19o,232")
  with_files([("tape.csv", tape)], () => {
    expect run_command("tape.csv")
      == refusal("tape.csv: line 5: the middle has \"19o\", which isn't a frequency in hertz")
  })
}

const short_tape = "piece,bass,middle,top;Lile,200,245,300;,220,269.5,330;Odoia,180,220.5,270"

test "a piece that's a copy of a file or of another piece is refused" with scenarios {
  tape = file_of(short_tape)
  song = file_of("bass,middle,top;180,220.5,270")
  twice = file_of("{short_tape};a\u{1b}b,,,;,180,220.5,270")
  with_files([("tape", tape), ("song", song), ("twice", twice)], () => {
    odoia = "from line 4 (Odoia)"
    expect run_command(each("tape song", "--compare tape --compare song tape"))
      == refusal("song has the same frequencies as tape {odoia}")
    expect run_command("song tape") == refusal("tape {odoia} has the same frequencies as song")
    expect run_command(each("twice", "--compare nope twice"))
      == refusal("twice from line 5 (a\\x1bb) has the same frequencies as twice {odoia}")
    expect run_command("--compare song tape").exit_code == 0
  })
}

test "a copy of a whole file is refused, however the two are marked" with scenarios {
  tape = file_of(short_tape)
  other = file_of(
    each(
      short_tape,
      "bass,middle,top;200,245,300;220,269.5,330;180,220.5,270",
      "piece,bass,middle,top;,200,245,300;Lile,220,269.5,330;,180,220.5,270",
    )
  )

  with_files([("tape", tape), ("other", other)], () => {
    expect run_command("tape other") == refusal("other has the same frequencies as tape")
    expect run_command("other tape") == refusal("tape has the same frequencies as other")
  })
}

const lile = "Lile,200,244.8,;,210,257.3,;,220,269.1,;,230,281.7,"
const lile_ending = ",190,232.5,;,180,220.4,;,170,208.0,"

test "a song is a copy though only the tape marks its change of key" with scenarios {
  tape = file_of("piece,bass,middle,top;Odoia,150,,225;{lile};lower{lile_ending}")
  song = """
    bass,middle,top;200,244.8,;210,257.3,;220,269.1,;230,281.7,;190,232.5,;180,220.4,;170,208.0,
    """

  with_files([("tape.csv", tape), ("lile.csv", file_of(song))], () => {
    expect run_command("tape.csv lile.csv")
      == refusal("lile.csv has the same frequencies as tape.csv from line 3 (Lile)")
  })
}

test "a song is a copy though only its own file marks its change of key" with scenarios {
  tape = file_of("piece,bass,middle,top;Odoia,150,,225;{lile};{lile_ending}")
  song = file_of("piece,bass,middle,top;{lile};lower{lile_ending}")
  with_files([("tape.csv", tape), ("lile.csv", song)], () => {
    expect run_command("lile.csv tape.csv")
      == refusal("tape.csv from line 3 (Lile) has the same frequencies as lile.csv")
  })
}

test "pieces with no usable interval are never copies" with scenarios {
  tape = file_of("piece,bass,middle,top;a,,,;b,200,245,300;c,,,;d,,245,;e,,245,")
  with_files([("tape", tape)], () => {
    expect run_command("tape").stdout.starts_with("Read 5 chords in 5 recordings.")
  })
}

test "a change of key that's marked starts a new drift" with scenarios {
  song = """
    bass,middle,top,piece;130.39,159.66,195.03,;143.21,175.17,215.22,;157.96,210.28,237.61,
    143.39,191.25,214.57,;129.78,158.83,194.00,;143.40,175.44,216.03,;158.13,210.55,237.77,
    143.17,191.09,214.47,;129.62,173.05,194.65,;143.02,190.05,214.69,;157.82,193.47,236.81,
    143.21,174.84,214.39,;129.53,171.91,193.83,;142.57,191.07,214.06,;157.76,193.09,236.13,
    142.10,174.95,213.72,;129.33,157.57,193.48,;142.90,174.99,213.10,;156.77,209.52,236.28,
    142.42,189.84,213.07,;129.07,158.18,193.15,;141.78,173.81,213.75,;156.35,209.14,234.94,
    142.08,189.28,213.20,;129.12,171.63,193.61,;141.96,189.01,213.20,;155.69,191.81,235.16,
    121.25,147.39,181.06,lower key;133.11,163.19,198.96,;146.69,195.31,219.70,
    132.65,176.89,199.23,;120.05,147.40,180.24,;131.77,162.94,198.94,;146.22,195.30,219.83,
    132.60,176.33,198.97,;119.59,160.46,179.50,;132.36,176.47,198.75,;146.04,179.06,217.35,
    132.20,161.79,198.15,;120.12,159.13,179.51,;131.45,176.10,197.36,;145.20,179.35,218.95,
    131.91,161.53,197.21,;119.11,146.30,178.23,;131.83,160.62,197.69,;145.00,194.51,218.59,
    131.43,174.58,197.03,;119.10,145.47,178.80,;131.74,160.86,196.96,;145.29,193.12,217.98,
    131.18,175.59,196.79,
    """

  expected = """
    Read 51 chords in 2 recordings.
    The evidence supports 4 clusters. A habit needs 8 example chords.
    Usable intervals: 153. In habits: 153. In rare clusters: 0. Unassigned: 0.
    Sizes are in cents, where an octave is 1200. A spread is a standard deviation.

    TUNING HABITS
             cents  spread  chords  bass-middle  middle-top  bass-top
    habit 1  204.6     5.1      26  -            204.6 (26)  -
    habit 2  350.5     6.6      25  351.5 (25)   349.6 (25)  -
    habit 3  498.2     5.9      26  498.2 (26)   -           -
    habit 4  702.0     5.4      51  -            -           702.0 (51)

    CHORDS FOR REHEARSAL (bass, middle and top, in hertz)
             chord        voices       cents  as sung               without drift
    habit 1  song.csv:35  middle-top   204.8  146.22 195.30 219.83  146.22 195.30 219.83
             song.csv:31  middle-top   203.7  146.69 195.31 219.70  146.69 195.31 219.70
             song.csv:10  middle-top   203.6  129.62 173.05 194.65  129.62 173.05 194.65
    habit 2  song.csv:50  middle-top   350.5  131.74 160.86 196.96  132.96 162.35 198.79
             song.csv:2   bass-middle  350.6  130.39 159.66 195.03  130.39 159.66 195.03
             song.csv:44  bass-middle  350.7  131.91 161.53 197.21  132.67 162.47 198.35
    habit 3  song.csv:32  bass-middle  498.3  132.65 176.89 199.23  132.65 176.89 199.23
             song.csv:38  bass-middle  497.9  132.36 176.47 198.75  133.13 177.49 199.90
             song.csv:5   bass-middle  498.6  143.39 191.25 214.57  143.39 191.25 214.57
    habit 4  song.csv:52  bass-top     702.1  131.18 175.59 196.79  132.40 177.22 198.62
             song.csv:51  bass-top     702.3  145.29 193.12 217.98  146.64 194.91 220.00
             song.csv:46  bass-top     701.5  131.83 160.62 197.69  133.05 162.11 199.53

    SHARED DRIFT (cents from the opening pitch; minus is flat)
    song.csv from line 2: -15 by line 20. Known in 3 of 3 passages.
      from line  2  11   20
      drift      0  -6  -15
    song.csv from line 29 (lower key): -16 by line 45. Known in 3 of 3 passages.
      from line  29   37   45
      drift       0  -10  -16

    """

  with_files([("song.csv", file_of(song))], () => {
    expect run_command("song.csv") == CommandResult { stdout: expected }
  })
}

test "names come back and differ in case, beside a file with no pieces" with scenarios {
  tape = """
     Piece ,bass,middle,top;Lile,120.03,147.31,179.62; Lile ,132.65,161.90,198.40
    ,146.60,194.57,218.92;Lile,132.28,176.43,198.08;Lile,119.64,145.92,179.07
     Lile ,131.64,160.80,196.98;,144.78,193.55,217.91;Lile,131.39,175.24,196.63
    Lile,118.94,158.61,178.76; Lile ,130.95,174.67,195.90;,144.53,176.23,216.35
    Lile,131.25,159.44,196.75;Lile,118.54,157.72,177.87; Lile ,130.80,174.50,195.86
    ,143.88,176.11,215.63;Lile,130.34,159.27,196.02;Odoia,141.01,172.78,211.28
    Odoia,155.94,191.13,233.94;Odoia,172.80,228.96,258.31;Odoia,155.83,207.60,234.03
    Odoia,141.56,173.36,212.49;Odoia,157.16,191.76,233.67;Odoia,172.85,229.89,258.85
    Odoia,157.09,208.59,233.88;Odoia,142.08,189.07,212.40;Odoia,156.56,208.76,235.33
    Odoia,173.20,212.25,261.17;Odoia,156.87,192.02,235.62;Odoia,142.83,189.54,214.43
    Odoia,156.96,209.29,236.13;Odoia,173.63,212.65,261.24;Odoia,157.97,193.10,236.42
    Lile,126.65,155.04,190.80;Lile,139.48,171.58,209.24;Lile,155.20,206.39,232.95
    Lile,140.05,187.02,210.19;Lile,126.78,155.51,189.95;Lile,140.10,171.91,210.36
    Lile,154.66,207.33,232.25;Lile,140.03,186.91,210.08;Lile,126.89,169.09,191.40
    Lile,140.22,186.92,210.66;Lile,155.53,189.40,231.89;Lile,141.02,171.06,210.15
    Lile,127.20,170.13,190.09;Lile,139.43,187.13,210.08;Lile,154.67,189.70,232.34
    Lile,140.31,171.46,210.96;lile,133.15,162.13,199.15;lile,146.87,180.36,220.27
    lile,161.50,216.19,242.52
    """

  more = """
    bass,middle,top;149.91,183.83,224.89;165.39,202.16,248.16;183.10,243.60,274.62
    165.42,220.50,248.10;149.08,183.55,224.75;165.32,201.34,246.71;181.84,242.54,273.52
    164.92,220.06,247.05;149.41,199.14,223.63;165.41,219.82,247.82;181.53,222.14,272.48
    164.52,201.73,246.99;148.81,198.06,223.18;164.84,218.62,246.70;181.55,221.25,272.10
    164.68,200.03,246.10
    """

  expected = """
    Read 67 chords in 5 recordings.
    The evidence supports 4 clusters. A habit needs 8 example chords.
    Usable intervals: 201. In habits: 201. In rare clusters: 0. Unassigned: 0.
    Sizes are in cents, where an octave is 1200. A spread is a standard deviation.

    TUNING HABITS
             cents  spread  chords  bass-middle  middle-top  bass-top
    habit 1  204.3     5.0      33  -            204.3 (33)  -
    habit 2  350.4     6.1      34  348.2 (34)   352.6 (34)  -
    habit 3  497.2     5.0      33  497.2 (33)   -           -
    habit 4  701.1     5.1      67  -            -           701.1 (67)

    CHORDS FOR REHEARSAL (bass, middle and top, in hertz)
             chord        voices       cents  as sung               without drift
    habit 1  more.csv:5   middle-top   204.2  165.42 220.50 248.10  165.42 220.50 248.10
             tape.csv:4   middle-top   204.1  146.60 194.57 218.92  146.60 194.57 218.92
             tape.csv:8   middle-top   205.2  144.78 193.55 217.91  144.78 193.55 217.91
    habit 2  tape.csv:33  middle-top   350.4  157.97 193.10 236.42  157.15 192.10 235.19
             tape.csv:44  middle-top   350.4  155.53 189.40 231.89  155.35 189.18 231.62
             more.csv:13  middle-top   350.4  164.52 201.73 246.99  165.28 202.66 248.13
    habit 3  tape.csv:42  bass-middle  497.1  126.89 169.09 191.40  126.74 168.89 191.18
             more.csv:10  bass-middle  497.4  149.41 199.14 223.63  150.10 200.06 224.67
             more.csv:5   bass-middle  497.6  165.42 220.50 248.10  165.42 220.50 248.10
    habit 4  tape.csv:13  bass-top     700.9  131.25 159.44 196.75  132.47 160.92 198.58
             tape.csv:51  bass-top     701.7  146.87 180.36 220.27  unknown
             more.csv:14  bass-top     701.7  148.81 198.06 223.18  149.50 198.98 224.21

    SHARED DRIFT (cents from the opening pitch; minus is flat)
    tape.csv from line 2 (Lile): -16 by line 10. Known in 2 of 2 passages.
      from line  2   10
      drift      0  -16
    tape.csv from line 18 (Odoia): +9 by line 26. Known in 2 of 2 passages.
      from line  18  26
      drift       0  +9
    tape.csv from line 34 (Lile): +2 by line 42. Known in 2 of 2 passages.
      from line  34  42
      drift       0  +2
    tape.csv from line 50 (lile): unknown, since too few notes come back.
    more.csv: -8 by line 10. Known in 2 of 2 passages.
      from line  2  10
      drift      0  -8

    """

  with_files([("tape.csv", file_of(tape)), ("more.csv", file_of(more))], () => {
    expect run_command("tape.csv more.csv") == CommandResult { stdout: expected }
  })
}

test "--list keeps the file's name and lines, and has each piece's own drift" with scenarios {
  tape = """
    piece,label,bass,middle,top;Lile,,,,;,0:00,118.10,145.29,177.45;,0:02,130.77,159.89,195.83
    ,0:04,144.40,192.11,215.92;,0:06,130.47,173.76,196.26;,0:08,118.73,145.70,178.08
    ,0:10,131.15,160.68,196.60;,0:12,144.24,193.53,217.09;,0:14,131.44,174.95,198.42
    ,0:16,119.45,158.90,178.21;,0:18,131.95,175.09,198.06;,0:20,145.02,178.12,218.81
    ,0:22,131.71,161.60,198.05;,0:24,119.95,159.29,179.82;,0:26,132.95,175.65,198.03
    ,0:28,146.39,178.71,218.64;Odoia,,,,;,3:00,138.70,170.23,209.13;,3:02,154.13,188.51,230.41
    ,3:04,169.83,226.00,253.79;,3:06,153.66,205.42,230.87;,3:08,139.33,170.25,209.10
    ,3:10,153.85,188.59,231.35;,3:12,169.33,226.78,254.48;,3:14,153.96,205.02,232.04
    ,3:16,140.07,186.58,209.44;,3:18,154.02,205.74,231.91;,3:20,170.72,209.33,255.92
    ,3:22,155.41,189.73,233.23;,3:24,140.37,186.84,210.03;,3:26,155.30,207.05,232.60
    ,3:28,171.43,209.52,256.67
    """

  expected = """
    file,line,label,voices,cents,drift,cluster
    tape.csv,3,0:00,bass-middle,358.712,0,habit 2
    tape.csv,3,0:00,middle-top,346.173,0,habit 2
    tape.csv,3,0:00,bass-top,704.885,0,habit 4
    tape.csv,4,0:02,bass-middle,348.058,0,habit 2
    tape.csv,4,0:02,middle-top,351.027,0,habit 2
    tape.csv,4,0:02,bass-top,699.085,0,habit 4
    tape.csv,5,0:04,bass-middle,494.235,0,habit 3
    tape.csv,5,0:04,middle-top,202.277,0,habit 1
    tape.csv,5,0:04,bass-top,696.512,0,habit 4
    tape.csv,6,0:06,bass-middle,496.054,0,habit 3
    tape.csv,6,0:06,middle-top,210.804,0,habit 1
    tape.csv,6,0:06,bass-top,706.858,0,habit 4
    tape.csv,7,0:08,bass-middle,354.379,0,habit 2
    tape.csv,7,0:08,middle-top,347.430,0,habit 2
    tape.csv,7,0:08,bass-top,701.809,0,habit 4
    tape.csv,8,0:10,bass-middle,351.567,0,habit 2
    tape.csv,8,0:10,middle-top,349.287,0,habit 2
    tape.csv,8,0:10,bass-top,700.854,0,habit 4
    tape.csv,9,0:12,bass-middle,508.903,0,habit 3
    tape.csv,9,0:12,middle-top,198.883,0,habit 1
    tape.csv,9,0:12,bass-top,707.786,0,habit 4
    tape.csv,10,0:14,bass-middle,495.046,17,habit 3
    tape.csv,10,0:14,middle-top,217.937,17,habit 1
    tape.csv,10,0:14,bass-top,712.983,17,habit 4
    tape.csv,11,0:16,bass-middle,494.054,17,habit 3
    tape.csv,11,0:16,middle-top,198.551,17,habit 1
    tape.csv,11,0:16,bass-top,692.605,17,habit 4
    tape.csv,12,0:18,bass-middle,489.726,17,habit 3
    tape.csv,12,0:18,middle-top,213.409,17,habit 1
    tape.csv,12,0:18,bass-top,703.135,17,habit 4
    tape.csv,13,0:20,bass-middle,355.917,17,habit 2
    tape.csv,13,0:20,middle-top,356.195,17,habit 2
    tape.csv,13,0:20,bass-top,712.112,17,habit 4
    tape.csv,14,0:22,bass-middle,354.075,17,habit 2
    tape.csv,14,0:22,middle-top,352.125,17,habit 2
    tape.csv,14,0:22,bass-top,706.200,17,habit 4
    tape.csv,15,0:24,bass-middle,491.067,17,habit 3
    tape.csv,15,0:24,middle-top,209.878,17,habit 1
    tape.csv,15,0:24,bass-top,700.945,17,habit 4
    tape.csv,16,0:26,bass-middle,482.184,17,habit 3
    tape.csv,16,0:26,middle-top,207.618,17,habit 1
    tape.csv,16,0:26,bass-top,689.802,17,habit 4
    tape.csv,17,0:28,bass-middle,345.364,17,habit 2
    tape.csv,17,0:28,middle-top,349.124,17,habit 2
    tape.csv,17,0:28,bass-top,694.488,17,habit 4
    tape.csv,19,3:00,bass-middle,354.621,0,habit 2
    tape.csv,19,3:00,middle-top,356.297,0,habit 2
    tape.csv,19,3:00,bass-top,710.918,0,habit 4
    tape.csv,20,3:02,bass-middle,348.592,0,habit 2
    tape.csv,20,3:02,middle-top,347.474,0,habit 2
    tape.csv,20,3:02,bass-top,696.066,0,habit 4
    tape.csv,21,3:04,bass-middle,494.678,0,habit 3
    tape.csv,21,3:04,middle-top,200.775,0,habit 1
    tape.csv,21,3:04,bass-top,695.453,0,habit 4
    tape.csv,22,3:06,bass-middle,502.602,0,habit 3
    tape.csv,22,3:06,middle-top,202.205,0,habit 1
    tape.csv,22,3:06,bass-top,704.807,0,habit 4
    tape.csv,23,3:08,bass-middle,346.978,0,habit 2
    tape.csv,23,3:08,middle-top,355.846,0,habit 2
    tape.csv,23,3:08,bass-top,702.824,0,habit 4
    tape.csv,24,3:10,bass-middle,352.474,0,habit 2
    tape.csv,24,3:10,middle-top,353.789,0,habit 2
    tape.csv,24,3:10,bass-top,706.263,0,habit 4
    tape.csv,25,3:12,bass-middle,505.747,0,habit 3
    tape.csv,25,3:12,middle-top,199.510,0,habit 1
    tape.csv,25,3:12,bass-top,705.257,0,habit 4
    tape.csv,26,3:14,bass-middle,495.851,12,habit 3
    tape.csv,26,3:14,middle-top,214.331,12,habit 1
    tape.csv,26,3:14,bass-top,710.182,12,habit 4
    tape.csv,27,3:16,bass-middle,496.376,12,habit 3
    tape.csv,27,3:16,middle-top,200.091,12,habit 1
    tape.csv,27,3:16,bass-top,696.467,12,habit 4
    tape.csv,28,3:18,bass-middle,501.245,12,habit 3
    tape.csv,28,3:18,middle-top,207.291,12,habit 1
    tape.csv,28,3:18,bass-top,708.536,12,habit 4
    tape.csv,29,3:20,bass-middle,352.976,12,habit 2
    tape.csv,29,3:20,middle-top,347.897,12,habit 2
    tape.csv,29,3:20,bass-top,700.873,12,habit 4
    tape.csv,30,3:22,bass-middle,345.442,12,habit 2
    tape.csv,30,3:22,middle-top,357.366,12,habit 2
    tape.csv,30,3:22,bass-top,702.808,12,habit 4
    tape.csv,31,3:24,bass-middle,495.082,12,habit 3
    tape.csv,31,3:24,middle-top,202.551,12,habit 1
    tape.csv,31,3:24,bass-top,697.633,12,habit 4
    tape.csv,32,3:26,bass-middle,497.905,12,habit 3
    tape.csv,32,3:26,middle-top,201.447,12,habit 1
    tape.csv,32,3:26,bass-top,699.352,12,habit 4
    tape.csv,33,3:28,bass-middle,347.362,12,habit 2
    tape.csv,33,3:28,middle-top,351.392,12,habit 2
    tape.csv,33,3:28,bass-top,698.754,12,habit 4

    """

  with_files([("tape.csv", file_of(tape))], () => {
    expect run_command("--list tape.csv") == CommandResult { stdout: expected }
  })
}

test "a rehearsal has pieces too, each with its own large moves" with scenarios {
  archive = """
    bass,middle,top;124.72,152.84,187.25;137.86,169.15,206.12;152.14,202.67,227.93
    137.82,183.70,207.98;124.91,152.78,187.61;137.43,168.39,206.91;151.87,202.14,227.76
    137.23,183.92,207.10;125.40,165.97,186.87;137.50,183.53,206.35;152.10,185.71,226.99
    137.97,168.07,206.75;124.36,165.90,185.98;137.05,183.21,206.33;151.52,185.63,226.44
    137.28,167.76,205.41;124.38,151.97,186.04;137.04,167.74,205.61;151.41,201.52,227.56
    137.56,183.07,205.44;123.92,152.04,186.06;137.40,167.74,205.67;150.96,201.51,226.18
    136.40,182.46,204.77;123.75,165.46,186.57;136.78,182.07,205.52;151.28,184.99,225.98
    136.51,167.69,204.49;123.76,165.36,186.06;136.37,181.86,204.76;150.34,184.53,225.66
    136.66,166.64,204.42
    """

  today = """
    piece,bass,middle,top;first run,130.63,160.49,196.96;first run,144.31,176.31,216.69
    first run,159.52,212.86,238.35;first run,143.73,192.42,216.49;first run,130.90,160.02,195.61
    first run,143.76,177.13,215.64;first run,158.36,210.85,238.04;first run,143.59,191.12,215.29
    first run,129.95,173.33,195.30;first run,143.30,190.07,215.20;first run,157.45,193.28,236.15
    first run,142.92,174.63,214.49;first run,130.30,172.29,194.35;first run,142.18,189.91,214.25
    first run,157.25,192.69,235.99;first run,141.97,174.41,213.06;second run,145.51,178.81,218.87
    second run,161.02,197.75,241.83;second run,177.86,238.14,266.66;second run,160.72,214.12,241.50
    second run,146.22,184.31,219.58;second run,161.89,198.10,242.17;second run,178.53,237.53,266.64
    second run,161.52,214.85,241.71;second run,146.70,194.92,218.79;second run,161.19,216.00,241.69
    second run,178.30,218.19,267.32;second run,161.44,197.11,241.57;second run,145.96,194.41,219.45
    second run,161.80,214.38,242.14;second run,177.59,217.52,266.85;second run,161.26,197.13,240.36
    second run,142.98,174.34,213.47;second run,157.60,192.34,235.24;second run,173.93,231.72,260.09
    second run,157.66,209.86,235.41;second run,143.10,174.56,213.22;second run,157.52,192.66,236.57
    second run,173.18,232.06,261.17;second run,157.61,209.97,236.76
    """

  expected = """
    Compared 40 chords with 4 habits. In tune is within 25 cents.
    Usable intervals: 120. Narrow: 1. In tune: 118. Wide: 1. Unmatched: 0.

    AGAINST THE HABITS
             voices       target   sung  narrow  in tune  wide
    habit 1  middle-top    204.9  204.5       0       20     0
    habit 2  bass-middle   349.5  353.0       0       19     1
    habit 2  middle-top    350.2  347.5       1       19     0
    habit 3  bass-middle   498.4  496.7       0       20     0
    habit 4  bass-top      701.5  700.9       0       40     0

    NOTES TO CORRECT (plus is sharp)
    chord         voice   cents    sung  should be
    today.csv:22  middle  +49.2  184.31     179.14

    SHARED DRIFT (cents from the opening pitch; minus is flat)
    today.csv from line 2 (first run): -14 by line 10. Known in 2 of 2 passages.
      from line  2   10
      drift      0  -14
    today.csv from line 18 (second run): -42 by line 34. Known in 3 of 3 passages.
      from line  18  26   34
      drift       0  +1  -42
      Large moves: -43 at line 34. If the choir changed key, the drift may be wrong from there on.

    """

  with_files([("old1.csv", file_of(archive)), ("today.csv", file_of(today))], () => {
    expect run_command("--compare today.csv old1.csv") == CommandResult { stdout: expected }
  })
}

test "a file with one named piece is shown as any other file is" with scenarios {
  song = """
    piece,bass,middle,top;Lile,121.98,149.86,182.67;,134.03,164.84,202.19;,148.60,198.08,222.66
    ,134.18,178.74,201.46;,121.50,149.17,182.67;Lile,133.75,164.47,201.21;,148.36,197.88,222.26
    ,133.36,178.72,200.15;,121.63,161.24,181.71;,134.25,177.41,200.55;Lile,147.10,180.29,220.80
    ,133.67,163.24,200.35;,120.95,160.29,181.75;,133.15,176.84,199.53;,147.26,180.31,220.09
    Lile,133.02,162.88,199.98
    """

  expected = """
    Read 16 chords in 1 recording.
    The evidence supports 4 clusters. A habit needs 8 example chords.
    Usable intervals: 48. In habits: 48. In rare clusters: 0. Unassigned: 0.
    Sizes are in cents, where an octave is 1200. A spread is a standard deviation.

    TUNING HABITS
             cents  spread  chords  bass-middle  middle-top  bass-top
    habit 1  206.6     6.7       8  -            206.6 (8)   -
    habit 2  351.8     4.5       8  353.4 (8)    350.3 (8)   -
    habit 3  493.6     7.7       8  493.6 (8)    -           -
    habit 4  701.9     4.7      16  -            -           701.9 (16)

    CHORDS FOR REHEARSAL (bass, middle and top, in hertz)
             chord        voices       cents  as sung               without drift
    habit 1  song.csv:10  middle-top   206.9  121.63 161.24 181.71  122.41 162.27 182.87
             song.csv:5   middle-top   207.2  134.18 178.74 201.46  134.18 178.74 201.46
             song.csv:15  middle-top   209.0  133.15 176.84 199.53  134.00 177.97 200.80
    habit 2  song.csv:12  bass-middle  352.2  147.10 180.29 220.80  148.04 181.44 222.21
             song.csv:6   middle-top   350.7  121.50 149.17 182.67  121.50 149.17 182.67
             song.csv:17  bass-middle  350.6  133.02 162.88 199.98  133.87 163.92 201.25
    habit 3  song.csv:15  bass-middle  491.3  133.15 176.84 199.53  134.00 177.97 200.80
             song.csv:5   bass-middle  496.4  134.18 178.74 201.46  134.18 178.74 201.46
             song.csv:4   bass-middle  497.6  148.60 198.08 222.66  148.60 198.08 222.66
    habit 4  song.csv:9   bass-top     702.9  133.36 178.72 200.15  133.36 178.72 200.15
             song.csv:12  bass-top     703.1  147.10 180.29 220.80  148.04 181.44 222.21
             song.csv:13  bass-top     700.6  133.67 163.24 200.35  134.52 164.28 201.63

    SHARED DRIFT (cents from the opening pitch; minus is flat)
    song.csv: -11 by line 10. Known in 2 of 2 passages.
      from line  2   10
      drift      0  -11

    """

  with_files([("song.csv", file_of(song))], () => {
    expect run_command("song.csv") == CommandResult { stdout: expected }
  })
}

test "a habit is followed through each piece, which is named if it isn't stable" with scenarios {
  tape = """
    piece,bass,middle,top;Lile,120.17,,178.58;Lile,132.19,,197.76;Lile,146.25,,218.14
    Lile,132.71,,198.03;Lile,120.07,,179.40;Lile,132.40,,198.42;Lile,146.21,,218.37
    Lile,132.42,,198.50;Lile,120.09,,179.75;Lile,132.54,,198.39;Lile,146.46,,218.79
    Lile,132.29,,198.53;Lile,119.83,,180.04;Lile,132.55,,198.65;Lile,146.34,,219.74
    Lile,132.76,,199.05;Lile,120.02,,180.38;Lile,132.52,,199.15;Lile,146.20,,219.74
    Lile,132.52,,199.42;Lile,119.85,,180.69;Lile,132.45,,199.71;Lile,146.54,,220.72
    Lile,132.52,,199.61;Odoia,137.02,,207.28;Odoia,151.16,,228.70;Odoia,167.21,,253.08
    Odoia,150.69,,228.61;Odoia,136.97,,206.68;Odoia,151.38,,227.62;Odoia,167.04,,251.90
    Odoia,151.16,,228.00;Odoia,136.94,,205.89;Odoia,151.19,,227.13;Odoia,166.88,,251.49
    Odoia,150.83,,227.10;Odoia,137.09,,205.77;Odoia,151.62,,226.34;Odoia,166.95,,250.24
    Odoia,151.21,,226.46;Odoia,136.70,,204.69;Odoia,151.20,,226.07;Odoia,167.17,,249.45
    Odoia,151.41,,225.55;Odoia,137.12,,204.24;Odoia,151.28,,225.17;Odoia,166.91,,248.42
    Odoia,151.27,,224.59
    """

  expected = """
    Read 48 chords in 2 recordings.
    The evidence supports 1 cluster. A habit needs 8 example chords.
    Usable intervals: 48. In habits: 48. In rare clusters: 0. Unassigned: 0.
    Sizes are in cents, where an octave is 1200. A spread is a standard deviation.

    TUNING HABITS
             cents  spread  chords  bass-middle  middle-top  bass-top
    habit 1  702.0     8.8      48  -            -           702.0 (48)
    Habit 1 isn't stable: bass-top in tape.csv from line 26 (Odoia) narrows by about 35 cents as a performance goes on.

    CHORDS FOR REHEARSAL (bass, middle and top, in hertz)
             chord        voices    cents  as sung          without drift
    habit 1  tape.csv:13  bass-top  702.8  132.29 - 198.53  132.29 - 198.53
             tape.csv:17  bass-top  701.2  132.76 - 199.05  132.76 - 199.05
             tape.csv:38  bass-top  703.1  137.09 - 205.77  137.09 - 205.77

    SHARED DRIFT (cents from the opening pitch; minus is flat)
    tape.csv from line 2 (Lile): 0 by line 18. Known in 3 of 3 passages.
      from line  2  10  18
      drift      0   0   0
    tape.csv from line 26 (Odoia): 0 by line 42. Known in 3 of 3 passages.
      from line  26  34  42
      drift       0   0   0

    """

  with_files([("tape.csv", file_of(tape))], () => {
    expect run_command("tape.csv") == CommandResult { stdout: expected }
  })
}
