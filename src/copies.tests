// These tests run the real main on songs that are given twice, and on others that only nearly are.
import random { Rng }
import server/scenarios { CommandResult, run_command }
import ./harness { refusal, with_files }
import ./synthetic { chord_table, tape_table }

test "a copy of a file is refused, however its table is laid out" with scenarios {
  original = "bass,middle,top\n200,245,300\n220,269.5,330\n180,220.5,270\n160,196,240\n"
  exported = """
    label;top;middle;bass
    wo;300,0;245;200
    de;330;269,5;220
    li;270;220,50;180
    a;240;196;160
    ;;;

    """

  with_files([("a.csv", original), ("b.csv", exported)], () => {
    expect run_command(each("a.csv b.csv", "--list a.csv b.csv"))
      == refusal("b.csv has the same frequencies as a.csv")
  })
}

test "an excerpt, another order or one other frequency isn't a copy, and nor is a solo"
    with scenarios {
  files: [(Str, [u8])] = [
    ("a", "bass,middle,top\n200,245,300\n220,269.5,330\n"),
    ("b", "bass,middle,top\n200,245,300\n220,269.5,330.01\n"),
    ("c", "bass,middle,top\n220,269.5,330\n200,245,300\n"),
    ("d", "bass,middle,top\n200,245,300\n"),
    ("solo1", "bass,middle,top\n,245,\n"),
    ("solo2", "bass,middle,top\n,245,\n"),
  ]

  with_files(files, () => {
    result = run_command("--list a b c d solo1 solo2")
    expect result.exit_code == 0 and result.stdout.lines().size == 1 + 21
    expect result.stdout.count("rare 1") == 14 and result.stdout.count("rare 2") == 7
  })
}

const short_tape = "Lile,200,245,300 ,220,269.5,330 Odoia,180,220.5,270"

test "a piece that's a copy of a file or of another piece is refused" with scenarios {
  tape = tape_table(short_tape)
  song = chord_table("180,220.5,270")
  twice = tape_table("{short_tape} a\u{1b}b,,, ,180,220.5,270")
  with_files([("tape", tape), ("song", song), ("twice", twice)], () => {
    odoia = "from line 4 (Odoia)"
    expect run_command(each("tape song", "--compare tape --compare song tape"))
      == refusal("song has the same frequencies as tape {odoia}")
    expect run_command("song tape") == refusal("tape {odoia} has the same frequencies as song")
    expect run_command(each("twice", "--compare nope twice"))
      == refusal("twice from line 5 (a\\x1bb) has the same frequencies as twice {odoia}")
    expect run_command("--compare song tape").exit_code == 0
  })
}

test "a copy of a whole file is refused, however the two are marked" with scenarios {
  tape = tape_table(short_tape)
  other = each(
    tape_table(short_tape),
    chord_table("200,245,300 220,269.5,330 180,220.5,270"),
    tape_table(",200,245,300 Lile,220,269.5,330 ,180,220.5,270"),
  )

  with_files([("tape", tape), ("other", other)], () => {
    expect run_command("tape other") == refusal("other has the same frequencies as tape")
    expect run_command("other tape") == refusal("tape has the same frequencies as other")
  })
}

const lile = "Lile,200,244.8, ,210,257.3, ,220,269.1, ,230,281.7,"
const lile_ending = ",190,232.5, ,180,220.4, ,170,208.0,"

test "a song is a copy though only the tape marks its change of key" with scenarios {
  tape = tape_table("Odoia,150,,225 {lile} lower{lile_ending}")
  song = chord_table("200,244.8, 210,257.3, 220,269.1, 230,281.7, 190,232.5, 180,220.4, 170,208.0,")
  with_files([("tape.csv", tape), ("lile.csv", song)], () => {
    expect run_command("tape.csv lile.csv")
      == refusal("lile.csv has the same frequencies as tape.csv from line 3 (Lile)")
  })
}

test "a song is a copy though only its own file marks its change of key" with scenarios {
  tape = tape_table("Odoia,150,,225 {lile} {lile_ending}")
  song = tape_table("{lile} lower{lile_ending}")
  with_files([("tape.csv", tape), ("lile.csv", song)], () => {
    expect run_command("lile.csv tape.csv")
      == refusal("tape.csv from line 3 (Lile) has the same frequencies as lile.csv")
  })
}

const sung_twice = """
  Lile,200,244.8, ,210,257.3, ,190,232.5, Odoia,150,,225 pause,,,
  again,200,244.8, ,210,257.3, lower,190,232.5,
  """

test "a run of pieces is named by the first in which anyone sings" with scenarios {
  with_files([("tape.csv", tape_table(sung_twice))], () => {
    expect run_command("tape.csv") == refusal(
      "tape.csv from line 7 (again) has the same frequencies as tape.csv from line 2 (Lile)"
    )
  })
}

test "a song counts twice if two tapes each mark a different change of key in it" with scenarios {
  expected = """
    file,line,label,voices,cents,drift,cluster
    a.csv,3,,bass-middle,349.925,,rare 1
    a.csv,4,,bass-middle,351.674,,rare 1
    a.csv,5,,bass-middle,349.477,,rare 1
    b.csv,3,,bass-middle,349.925,,rare 1
    b.csv,4,,bass-middle,351.674,,rare 1
    b.csv,5,,bass-middle,349.477,,rare 1

    """

  a = tape_table("Odoia,,300, Lile,200,244.8, lower,210,257.3, ,190,232.5,")
  b = tape_table("Kviria,,310, Lile,200,244.8, ,210,257.3, lower,190,232.5,")
  with_files([("a.csv", a), ("b.csv", b)], () => {
    expect run_command("--list a.csv b.csv") == CommandResult { stdout: expected }
  })
}

test "pieces with no usable interval are never copies" with scenarios {
  tape = tape_table("a,,, b,200,245,300 c,,, d,,245, e,,245,")
  with_files([("tape", tape)], () => {
    expect run_command("tape").stdout.starts_with("Read 5 chords in 5 recordings.")
  })
}

test "the first copy is named, but only if every file can be read and is named once"
    with scenarios {
  song = chord_table("180,220,270 160,196,239.5 150,200, ,,300")
  duet = chord_table("200,245,")
  with_files([("a", song), ("b", duet), ("b2", duet), ("a2", song), ("bad", "bass\n")], () => {
    expect run_command("a b b2 a2") == refusal("b2 has the same frequencies as b")
    expect run_command("a a2 b b") == refusal("b is the same file as b")
    expect run_command("a a2 nope") == refusal("nope: no such file or folder")
    expect run_command("a a2 bad").stderr.contains("bad: there's no column named middle.")
  })
}

test "rehearsals are refused as old recordings are, and after them" with scenarios {
  archive = chord_table("200,245,300 220,269.5,330")
  files: [(Str, [u8])] = [
    ("old.csv", archive),
    ("old2.csv", archive),
    ("a.csv", "bass,middle,top\n200,252,300\n"),
    ("b.csv", "top,middle,bass\n300.0,252,200\n"),
    ("low.csv", "bass,middle,top\n19,,\n"),
  ]

  with_files(files, () => {
    expect run_command("--compare a.csv --compare b.csv old.csv")
      == refusal("b.csv has the same frequencies as a.csv")
    expect run_command("--compare a.csv --compare ./a.csv old.csv")
      == refusal("./a.csv is the same file as a.csv")
    expect run_command("--compare low.csv old.csv")
      == refusal("low.csv: line 2: the bass has \"19\", which is outside 20 to 5,000 hertz")
    expect run_command("--compare nope old.csv") == refusal("nope: no such file or folder")
    expect run_command("--compare low.csv nope") == refusal("nope: no such file or folder")
    expect run_command("--compare low.csv old.csv old2.csv")
      == refusal("old2.csv has the same frequencies as old.csv")
    expect run_command("--compare old2.csv old.csv").exit_code == 0
  })
}

test "a rehearsal that's named twice is refused before a run in an old recording" with scenarios {
  today = chord_table("200,244.8, 210,257.3, 190,232.5,")
  with_files([("tape.csv", tape_table(sung_twice)), ("today.csv", today)], () => {
    expect run_command("--compare today.csv --compare ./today.csv tape.csv")
      == refusal("./today.csv is the same file as today.csv")
  })
}

const marked = "piece,bass,middle,top\nLile,200,245,\nlower,190,232,\n"
const on_tape = "piece,bass,middle,top\nOdoia,150,,225\nLile,200,245,\n,190,232,\n"

test "every other refusal comes first, even a rehearsal's" with scenarios {
  with_files([("a", marked), ("b", on_tape), ("a2", marked)], () => {
    expect run_command("a b a2") == refusal("a2 has the same frequencies as a")
    expect run_command("--compare nope a b") == refusal("nope: no such file or folder")
    expect run_command("--compare a --compare a2 a b")
      == refusal("a2 has the same frequencies as a")
    expect run_command("--compare b --compare a a b")
      == refusal("b from line 3 (Lile) has the same frequencies as a")
    expect run_command("--compare a b").exit_code == 0
  })
}

// The same chords half of the time, and otherwise a performance that's only just another one.
fn drawn_variation(take chords: List<List<F64>>, edit rng: Rng) -> List<List<F64>> {
  at = rng.below(chords.size)
  match rng.below(10) {
    0 => chords[at][rng.below(3)] *= 1.0 + 1e-12  // This is too little to change its pitch.
    1 => chords[at][rng.below(3)] = 0.0
    2 => chords[at].reverse()
    3 => chords.reverse()
    4 => chords.insert(at, [0.0, 245.0, 0.0])
    else => {}
  }

  chords
}

// Writes the chords with a drawn separator, order of columns, labels, spellings and empty rows.
fn drawn_table(take chords: List<List<F64>>, edit rng: Rng) -> Text {
  for _ in 0..rng.below(3) { chords.insert(rng.below(chords.size + 1), [0.0, 0.0, 0.0]) }
  var rows: List<List<Text>> = [["bass", "middle", "top", "label", "take"]]
  for chord in chords {
    cells = chord.map(hertz => {
      spellings: List<Text> = if hertz == 0.0 {
        ["", "0", "NA"]
      } else {
        ["{hertz}", "0{hertz}", "{hertz}e0"]
      }

      spellings[rng.below(3)]
    })

    rows.push(cells + ["bar {rng.below(9)}", "{rng.below(9)}"])
  }

  var columns = [0, 1, 2, 3, 4]
  rng.shuffle(edit columns)
  separator = [",", ";", "\t", "|"][rng.below(4)]
  rows.map(row => columns.map(at => row[at]).join(separator)).join("\n")
}

test "the first copy among any files is refused, and no other performance is" with scenarios {
  set_time_limit(120s)
  var rng = random.new(each(0..60))
  original = List.filled_by(rng.between(1, 3), _ => {
    List.filled_by(3, _ => [0.0, 200.0, 245.5, 300.0][rng.below(4)])
  })

  sung = List.filled_by(3, _ => drawn_variation(original, edit rng).filter(it => it.sum() > 0.0))
  tables = sung.map(chords => drawn_table(chords, edit rng))
  repeats = [(1, 0), (2, 0), (2, 1)].filter(((later, earlier)) => {
    sung[later] == sung[earlier] and sung[later].any(chord => chord.count(it => it > 0.0) >= 2)
  })

  with_files([("f0", tables[0]), ("f1", tables[1]), ("f2", tables[2])], () => {
    result = run_command("--list f0 f1 f2")
    if repeats.first() is some((later, earlier)) {
      expect result == refusal("f{later} has the same frequencies as f{earlier}")
    } else {
      expect result.exit_code == 0 and result.stderr == ""
    }
  })
}

// A file is a list of pieces, and a piece is a list of rows.
type Tape = List<List<Text>>

fn table_of(tape: Tape) -> Text {
  rows = List.filled_by(tape.size, number => tape[number].map(row => "p{number},{row}"))
  tape_table(rows.flat_map(it => it).join(" "))
}

// Cuts some rows into pieces at drawn places.
fn drawn_marks(rows: [Text], edit rng: Rng) -> Tape {
  var tape: Tape = []
  for at, row in rows {
    if at == 0 or rng.chance(0.4) { tape.push([]) }
    tape[tape.size - 1].push(row)
  }

  tape
}

// Chords that no other song has, with some solos and silent rows among them.
fn drawn_song(number: Int, edit rng: Rng) -> List<Text> {
  var rows = List.filled_by(rng.between(2, 5), at => "{200 + number},{250 + at},")
  for _ in 0..rng.below(3) {
    rows.insert(rng.below(rows.size + 1), if rng.chance(0.5) { ",," } else { ",245," })
  }

  rows
}

test "a song that's given twice is refused, wherever it is and however one copy is marked"
    with scenarios {
  set_time_limit(120s)
  var rng = random.new(each(0..40)), tapes = List<Tape>()
  song = drawn_song(0, edit rng)
  var copies: List<Tape> = [[song], drawn_marks(song, edit rng)]
  rng.shuffle(edit copies)
  for number, given in copies {
    before: Tape = if rng.chance(0.5) { [drawn_song(1 + number, edit rng)] } else { [] }
    after: Tape = if rng.chance(0.5) { [drawn_song(3 + number, edit rng)] } else { [] }
    tapes.push(before + given + after)
  }

  files: [(Str, [u8])] = [
    ("a", table_of(tapes[0])),
    ("b", table_of(tapes[1])),
    ("both", table_of(tapes[0] + tapes[1])),
    ("old", "bass,middle,top\n"),
  ]

  with_files(files, () => {
    for arguments in ["a b", "both", "--compare a --compare b old"] {
      expect run_command(arguments).stderr.contains("has the same frequencies as")
    }
  })
}

// Some pieces in a row, as a plain model sees them. `from` and `to` are a file and a piece.
data Stretch { from: (Int, Int), to: (Int, Int), title: Text, rows: List<Text>, is_file: Bool }

fn sung_rows(pieces: [List<Text>]) -> List<Text> {
  pieces.flat_map(rows => rows).filter(row => row != ",,")
}

fn piece_title(file: Int, tape: Tape, piece: Int) -> Text {
  line = 2 + tape[..piece].sum(rows => rows.size)
  if tape.size == 1 { "f{file}" } else { "f{file} from line {line} (p{piece})" }
}

// Every stretch that starts and ends with a piece in which someone sings.
fn stretches_of(tapes: [Tape]) -> List<Stretch> {
  var found = List<Stretch>()
  for file, tape in tapes {
    sung = List.filled_by(tape.size, at => at).filter(at => tape[at].any(row => row != ",,"))
    for first in sung {
      for last in sung.filter(at => at >= first) {
        rows = sung_rows(tape[first..last + 1])
        is_file = rows.size == sung_rows(tape).size
        title = if is_file { "f{file}" } else { piece_title(file, tape, first) }
        found.push(Stretch { from: (file, first), to: (file, last), title, rows, is_file })
      }
    }
  }

  found
}

// The first stretch that repeats an earlier one, where `counts` says which two may be compared.
fn first_repeat(stretches: [Stretch], counts: fn(Stretch, Stretch) -> Bool) -> (Stretch, Stretch)? {
  var repeats = List<(Stretch, Stretch)>()
  for later in stretches.filter(it => it.rows.any(row => not row.starts_with(","))) {
    for earlier in stretches.filter(it => it.to < later.from and it.rows == later.rows) {
      if counts(later, earlier) { repeats.push((later, earlier)) }
    }
  }

  repeats.min_by(((later, earlier)) => (later.from, earlier.from, later.to))
}

// Files are compared first, then pieces, and then either of those with several pieces.
fn plain_refusal(tapes: [Tape]) -> Text? {
  all = stretches_of(tapes)
  pieces = all.filter(it => it.from == it.to).map(it => {
    Stretch { ..it, title: piece_title(it.from.0, tapes[it.from.0], it.from.1) }
  })

  (later, earlier) = try (first_repeat(all, (a, b) => a.is_file and b.is_file)
    else first_repeat(pieces, (_, _) => true)
    else first_repeat(all, (a, b) => a.is_file or a.from == a.to or b.is_file or b.from == b.to))
  "{later.title} has the same frequencies as {earlier.title}"
}

test "the first copy among any tapes is refused, and no excerpt is" with scenarios {
  set_time_limit(120s)
  var rng = random.new(each(0..120))
  rows = drawn_song(0, edit rng) + drawn_song(1, edit rng)
  tapes = List.filled_by(3, _ => {
    start = rng.below(3)
    drawn_marks(rows[start..rows.size - rng.below(2)], edit rng)
  })

  tables = tapes.map(table_of)
  with_files([("f0", tables[0]), ("f1", tables[1]), ("f2", tables[2])], () => {
    result = run_command("--list f0 f1 f2")
    if plain_refusal(tapes) is some(message) {
      expect result == refusal(message)
    } else {
      expect result.exit_code == 0 and result.stderr == ""
    }
  })
}
