import server/scenarios { CommandResult, run_command }
import ./harness { refusal, sample, section, with_files }
import ./synthetic { recording_of, tape_table }

// A file with a row for each of these `piece` cells.
fn marked(cells: [Str], chord: Str = "200,245,300") -> Recording {
  rows = cells.map(cell => "{cell},{chord}\n")
  recording_of("piece,bass,middle,top\n{rows.join("")}")
}

fn lines_of(pieces: [Recording]) -> List<List<Int>> {
  pieces.map(piece => piece.chords.map(chord => Int(chord.line)))
}

test "a name can be written once or on every row, with any spaces around it" {
  again = each("", " ", "Lile", " Lile ")
  expect lines_of(cut(marked(["Lile", again, "Lile", "Odoia", ""]))) == [[2, 3, 4], [5, 6]]
}

test "the first piece needs no name" {
  expect lines_of(cut(marked(["", "", "Lile", ""]))) == [[2, 3], [4, 5]]
}

test "a name that comes back, or is in another case, starts a piece, even if nobody sings" {
  file = marked(["Lile", "Odoia", "Lile", "lile"], each("200,245,300", ",,"))
  expect lines_of(cut(file)) == [[2], [3], [4], [5]]
}

test "a file without several pieces is left as it is" {
  files = [marked([]), marked(["", ""]), marked(["Lile", "", "Lile"])]
  for file in files { expect cut(file) == [file] }
}

test "a piece is called by its first line and its name, which is made safe" with scenarios {
  tape = tape_table(",200,245,") + "\"a\u{1b}[2J\nb\",,,\n,200,300,\nLile,200,400,"
  with_files([("tape", tape)], () => {
    printed = run_command("tape").stdout
    expect printed.starts_with("Read 4 chords in 3 recordings.")
    expect section(printed, "SHARED DRIFT").lines()[1..] == [
      "tape from line 2: unknown, since too few notes come back.",
      "tape from line 3 (a\u{fffd}[2J\u{fffd}b): unknown, since too few notes come back.",
      "tape from line 6 (Lile): unknown, since too few notes come back.",
    ]
  })
}

const marked_key_change: Str = embed "../examples/key_change_marked.csv"

test "marking the example's change of key takes away its false rise" with scenarios {
  with_files([("s", marked_key_change)], () => {
    expect section(run_command("s").stdout, "SHARED DRIFT").lines()[1..] == [
      "s from line 2: 0 by line 26. Known in 4 of 4 passages.",
      "  from line  2  10  18  26",
      "  drift      0  -1   0   0",
      "s from line 34 (lower key): -2 by line 50. Known in 3 of 4 passages. Unknown from line 58 on.",
      "  from line  34  42  50",
      "  drift       0   0  -2",
    ]
  })
}

test "a bad cell in a piece is refused with its file's own name and line" with scenarios {
  tape = tape_table("Lile,120,147,180 ,132,162,198 Odoia,140,171,210 ,155,19o,232")
  with_files([("tape.csv", tape)], () => {
    expect run_command("tape.csv")
      == refusal("tape.csv: line 5: the middle has \"19o\", which isn't a frequency in hertz")
  })
}

test "a change of key that's marked starts a new drift" with scenarios {
  with_files([("song.csv", sample("marked_key.csv"))], () => {
    result = run_command("song.csv")
    expect result.stdout.contains("song.csv from line 29 (lower key): -16 by line 45.")
    expect result == CommandResult { stdout: sample("marked_key.out") }
  })
}

test "names come back and differ in case, beside a file with no pieces" with scenarios {
  tape = sample("returning_names.csv")  // Its pieces are Lile, Odoia, Lile and lile.
  with_files([("tape.csv", tape), ("more.csv", sample("unmarked.csv"))], () => {
    result = run_command("tape.csv more.csv")
    expect result.stdout.starts_with("Read 67 chords in 5 recordings.")
    expect result == CommandResult { stdout: sample("returning_names.out") }
  })
}

test "--list keeps the file's name and lines, and has each piece's own drift" with scenarios {
  with_files([("tape.csv", sample("labeled_tape.csv"))], () => {
    result = run_command("--list tape.csv")
    expect result.stdout.contains("tape.csv,17,0:28,bass-top,694.488,17,")  // Lile ends here.
    expect result.stdout.contains("tape.csv,19,3:00,bass-middle,354.621,0,")
    expect result == CommandResult { stdout: sample("labeled_tape.out") }
  })
}

test "a rehearsal has pieces too, each with its own large moves" with scenarios {
  today = sample("two_runs.csv")
  with_files([("old1.csv", sample("four_habits.csv")), ("today.csv", today)], () => {
    result = run_command("--compare today.csv old1.csv")
    expect result.stdout.contains("today.csv from line 18 (second run): -42 by line 34.")
    expect result.stdout.contains("Large moves: -43 at line 34.")
    expect result == CommandResult { stdout: sample("two_runs.out") }
  })
}

test "a file with one named piece is shown as any other file is" with scenarios {
  with_files([("song.csv", sample("one_piece.csv"))], () => {
    result = run_command("song.csv")
    expect result.stdout.contains("song.csv: -11 by line 10.")
    expect result == CommandResult { stdout: sample("one_piece.out") }
  })
}
