// These tests run the real main on songs that are given twice, and marked in different ways.
import random { Rng }
import server/scenarios { run_command }
import ./harness { refusal, with_files }

// A file is a list of pieces, and a piece is a list of rows.
type Tape = List<List<Text>>

fn table_of(tape: Tape) -> Text {
  var text = "piece,bass,middle,top\n"
  for number, rows in tape {
    for row in rows { text.add("p{number},{row}\n") }
  }

  text
}

// Cuts some rows into pieces at drawn places.
fn drawn_marks(rows: [Text], edit rng: Rng) -> Tape {
  var tape: Tape = []
  for at, row in rows {
    if at == 0 or rng.chance(0.4) { tape.push([]) }
    tape[tape.size - 1].push(row)
  }

  tape
}

// Chords that no other song has, with some solos and silent rows among them.
fn drawn_song(number: Int, edit rng: Rng) -> List<Text> {
  var rows = List.filled_by(rng.between(2, 5), at => "{200 + number},{250 + at},")
  for _ in 0..rng.below(3) {
    rows.insert(rng.below(rows.size + 1), if rng.chance(0.5) { ",," } else { ",245," })
  }

  rows
}

test "a song that's given twice is refused, wherever it is and however one copy is marked"
    with scenarios {
  set_time_limit(120s)
  var rng = random.new(each(0..40)), tapes = List<Tape>()
  song = drawn_song(0, edit rng)
  var copies: List<Tape> = [[song], drawn_marks(song, edit rng)]
  rng.shuffle(edit copies)
  for number, given in copies {
    before: Tape = if rng.chance(0.5) { [drawn_song(1 + number, edit rng)] } else { [] }
    after: Tape = if rng.chance(0.5) { [drawn_song(3 + number, edit rng)] } else { [] }
    tapes.push(before + given + after)
  }

  files: [(Str, [u8])] = [
    ("a", table_of(tapes[0])),
    ("b", table_of(tapes[1])),
    ("both", table_of(tapes[0] + tapes[1])),
    ("old", "bass,middle,top\n"),
  ]

  with_files(files, () => {
    for arguments in ["a b", "both", "--compare a --compare b old"] {
      expect run_command(arguments).stderr.contains("has the same frequencies as")
    }
  })
}

// Some pieces in a row, as a plain model sees them. `from` and `to` are a file and a piece.
data Stretch { from: (Int, Int), to: (Int, Int), title: Text, rows: List<Text>, is_file: Bool }

fn sung_rows(pieces: [List<Text>]) -> List<Text> {
  pieces.flat_map(rows => rows).filter(row => row != ",,")
}

fn piece_title(file: Int, tape: Tape, piece: Int) -> Text {
  line = 2 + tape[..piece].sum(rows => rows.size)
  if tape.size == 1 { "f{file}" } else { "f{file} from line {line} (p{piece})" }
}

// Every stretch that starts and ends with a piece in which someone sings.
fn stretches_of(tapes: [Tape]) -> List<Stretch> {
  var found = List<Stretch>()
  for file, tape in tapes {
    sung = List.filled_by(tape.size, at => at).filter(at => tape[at].any(row => row != ",,"))
    for first in sung {
      for last in sung.filter(at => at >= first) {
        rows = sung_rows(tape[first..last + 1])
        is_file = rows.size == sung_rows(tape).size
        title = if is_file { "f{file}" } else { piece_title(file, tape, first) }
        found.push(Stretch { from: (file, first), to: (file, last), title, rows, is_file })
      }
    }
  }

  found
}

// The first stretch that repeats an earlier one, where `counts` says which two may be compared.
fn first_repeat(stretches: [Stretch], counts: fn(Stretch, Stretch) -> Bool) -> (Stretch, Stretch)? {
  var repeats = List<(Stretch, Stretch)>()
  for later in stretches.filter(it => it.rows.any(row => not row.starts_with(","))) {
    for earlier in stretches.filter(it => it.to < later.from and it.rows == later.rows) {
      if counts(later, earlier) { repeats.push((later, earlier)) }
    }
  }

  repeats.min_by(((later, earlier)) => (later.from, earlier.from, later.to))
}

// Files are compared first, then pieces, and then either of those with several pieces.
fn plain_refusal(tapes: [Tape]) -> Text? {
  all = stretches_of(tapes)
  pieces = all.filter(it => it.from == it.to).map(it => {
    Stretch { ..it, title: piece_title(it.from.0, tapes[it.from.0], it.from.1) }
  })

  (later, earlier) = try (first_repeat(all, (a, b) => a.is_file and b.is_file)
    else first_repeat(pieces, (_, _) => true)
    else first_repeat(all, (a, b) => a.is_file or a.from == a.to or b.is_file or b.from == b.to))
  "{later.title} has the same frequencies as {earlier.title}"
}

test "the first copy among any tapes is refused, and no excerpt is" with scenarios {
  set_time_limit(120s)
  var rng = random.new(each(0..120))
  rows = drawn_song(0, edit rng) + drawn_song(1, edit rng)
  tapes = List.filled_by(3, _ => {
    start = rng.below(3)
    drawn_marks(rows[start..rows.size - rng.below(2)], edit rng)
  })

  tables = tapes.map(table_of)
  with_files([("f0", tables[0]), ("f1", tables[1]), ("f2", tables[2])], () => {
    result = run_command("--list f0 f1 f2")
    if plain_refusal(tapes) is some(message) {
      expect result == refusal(message)
    } else {
      expect result.exit_code == 0 and result.stderr == ""
    }
  })
}

const marked = "piece,bass,middle,top\nLile,200,245,\nlower,190,232,\n"
const on_tape = "piece,bass,middle,top\nOdoia,150,,225\nLile,200,245,\n,190,232,\n"

test "every other refusal comes first, even a rehearsal's" with scenarios {
  with_files([("a", marked), ("b", on_tape), ("a2", marked)], () => {
    expect run_command("a b a2") == refusal("a2 has the same frequencies as a")
    expect run_command("--compare nope a b") == refusal("nope: no such file or folder")
    expect run_command("--compare a --compare a2 a b")
      == refusal("a2 has the same frequencies as a")
    expect run_command("--compare b --compare a a b")
      == refusal("b from line 3 (Lile) has the same frequencies as a")
    expect run_command("--compare a b").exit_code == 0
  })
}
