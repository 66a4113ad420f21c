// These tests run the real main on files that have several pieces.
import server/scenarios { CommandResult, run_command }
import ./main { refusal, section, with_files }

// Makes a file of rows that are written with semicolons between them.
fn file_of(rows: Str) -> Text { rows.replace(";", "\n") }

test "a piece is called by its first line and its name, which is made safe" with scenarios {
  tape = file_of("piece,bass,middle,top;,200,245,;\"a\u{1b}[2J\nb\",,,;,200,300,;Lile,200,400,")
  with_files([("tape", tape)], () => {
    printed = run_command("tape").stdout
    expect printed.starts_with("Read 4 chords in 3 recordings.")
    expect section(printed, "SHARED DRIFT").lines()[1..] == [
      "tape from line 2: unknown, since too few notes come back.",
      "tape from line 3 (a\u{fffd}[2J\u{fffd}b): unknown, since too few notes come back.",
      "tape from line 6 (Lile): unknown, since too few notes come back.",
    ]
  })
}

test "a bad cell in a piece is refused with its file's own name and line" with scenarios {
  tape =
    file_of("piece,bass,middle,top;Lile,120,147,180;,132,162,198;Odoia,140,171,210;,155,19o,232")
  with_files([("tape.csv", tape)], () => {
    expect run_command("tape.csv")
      == refusal("tape.csv: line 5: the middle has \"19o\", which isn't a frequency in hertz")
  })
}

const short_tape = "piece,bass,middle,top;Lile,200,245,300;,220,269.5,330;Odoia,180,220.5,270"

test "a piece that's a copy of a file or of another piece is refused" with scenarios {
  tape = file_of(short_tape)
  song = file_of("bass,middle,top;180,220.5,270")
  twice = file_of("{short_tape};a\u{1b}b,,,;,180,220.5,270")
  with_files([("tape", tape), ("song", song), ("twice", twice)], () => {
    odoia = "from line 4 (Odoia)"
    expect run_command(each("tape song", "--compare tape --compare song tape"))
      == refusal("song has the same frequencies as tape {odoia}")
    expect run_command("song tape") == refusal("tape {odoia} has the same frequencies as song")
    expect run_command(each("twice", "--compare nope twice"))
      == refusal("twice from line 5 (a\\x1bb) has the same frequencies as twice {odoia}")
    expect run_command("--compare song tape").exit_code == 0
  })
}

test "a copy of a whole file is refused, however the two are marked" with scenarios {
  tape = file_of(short_tape)
  other = file_of(
    each(
      short_tape,
      "bass,middle,top;200,245,300;220,269.5,330;180,220.5,270",
      "piece,bass,middle,top;,200,245,300;Lile,220,269.5,330;,180,220.5,270",
    )
  )

  with_files([("tape", tape), ("other", other)], () => {
    expect run_command("tape other") == refusal("other has the same frequencies as tape")
    expect run_command("other tape") == refusal("tape has the same frequencies as other")
  })
}

test "pieces with no usable interval are never copies" with scenarios {
  tape = file_of("piece,bass,middle,top;a,,,;b,200,245,300;c,,,;d,,245,;e,,245,")
  with_files([("tape", tape)], () => {
    expect run_command("tape").stdout.starts_with("Read 5 chords in 5 recordings.")
  })
}
