import server/scenarios { CommandResult, run_command }
import ./harness { refusal, with_files }
import ./synthetic { recording_of }

fn frequencies_in(text: Str) -> List<List<F64>> {
  recording_of(text).chords.map(chord => chord.notes.map(note => F64(note?.hertz else -1.0)))
}

fn refusal_of(text: Str) -> Text {
  _ = recording_of(text) catch error { return error.message() }
  "accepted"
}

test "a chord has its line, its label and a pitch for each voice that sang" {
  song = recording_of("label,bass,middle,top\n0:01,128,,256\n\n amen ,0,512,192\n")
  low = Note { hertz: 128.0, pitch: 8_400_000 }
  fifth = Note { hertz: 192.0, pitch: 9_101_955 }
  octave = Note { hertz: 256.0, pitch: 9_600_000 }
  high = Note { hertz: 512.0, pitch: 10_800_000 }
  expect song.chords == [
    Chord { line: 2, label: "0:01", notes: [low, none, octave] },
    Chord { line: 4, label: "amen", notes: [none, high, fifth] },
  ]
}

test "columns are found by name, and others are ignored" {
  expect frequencies_in("\u{feff}Top, words, MIDDLE, Bass\r\n300, la, 250, 200.5\r\n")
    == [[200.5, 250.0, 300.0]]
}

test "the piece column is found as the label's is, and has to be the only one" {
  song = recording_of("bass;middle; PIECE ;top\n200;; Lile\u{a0};300\n200;;  ;300\n")
  expect song.chords.map(chord => chord.piece) == ["Lile", ""]
  expect refusal_of("piece,bass,middle,top,Piece\n") == refusal_of("label,bass,middle,top,Label\n")
}

test "tabs separate cells too, and so do semicolons, which allow a decimal comma" {
  expect frequencies_in("bass\tmiddle\ttop\n200.5\t250\t300\n") == [[200.5, 250.0, 300.0]]
  expect frequencies_in("bass;middle;top\n200,5;250.5;300\n") == [[200.5, 250.5, 300.0]]
}

test "a silent voice has no note" {
  mark = each("", " ", "-", "0", "0.000", "-0", "0.0e+00", "0E-8", "NA", "NaN", "--undefined--")
  expect frequencies_in("bass,middle,top\n200,{mark},300\n") == [[200.0, -1.0, 300.0]]
}

test "a cell that isn't a frequency is refused, with its place" {
  cell = each("A3", "-220", "inf", "1e999", "220 Hz", "2.2.0", "1,046", "1e-400", "-1E-400")
  expect refusal_of("bass\tmiddle\ttop\n200\t250\t300\n200\t{cell}\t300\n")
    == "line 3: the middle has \"{cell}\", which isn't a frequency in hertz"
}

test "a number that's too small to read is refused, however it's written" {
  cell = each("0.{"0".repeat(400)}1", "0,1e-400", "1e-99999999999999999999")
  expect refusal_of("bass;middle;top\n200;250;{cell}\n")
    == "line 2: the top has \"{cell}\", which isn't a frequency in hertz"
}

type Reading = sung | silent | out_of_range | refused

// What NOTES.md says of a cell, worked out from its characters, without reading it as a float. It
// doesn't know a float's range, so it's only for short cells.
fn plain_reading(cell: Str) -> Reading {
  text = cell.trim()
  if text == "" or text == "-" { return :silent }

  (mantissa, exponent) = without_sign(text).cut('e')
  (whole, fraction) = mantissa.cut('.')
  digits = "{whole}{fraction else ""}"
  if not is_digits(digits) or not is_digits(without_sign(exponent else "0")) { return :refused }
  if digits.bytes.all(digit => digit == '0') { return :silent }
  if text.starts_with("-") { return :refused }

  // Numbers are in order by how many places they have before the point, and then by their digits.
  power = (exponent else "0").to_int() else panic("it has only a few digits")
  places = whole.size - digits.skip(0, "0") + power
  size: (Int, Str) = (places, digits.trim_chars("0"))
  if (2, "2") <= size <= (4, "5") { :sung } else { :out_of_range }
}

fn without_sign(text: Str) -> Str { text.strip_prefix("+") else text.trim_prefix("-") }

fn is_digits(text: Str) -> Bool { text.size > 0 and text.bytes.all(byte => byte.is_digit()) }

fn reading_of(cell: Str) -> Reading {
  rows = read_rows("bass,middle,top\n200,{cell},300\n") catch error {
    return if error is ReadError(:bad_frequency(_, _, _, :out_of_range)) {
      :out_of_range
    } else {
      :refused
    }
  }

  if rows[0].frequencies[1] is none { :silent } else { :sung }
}

test "every cell of up to four characters is sung, silent or refused, as a plain reading says" {
  pieces = ["", "0", "7", ".", "e", "+", "-", " ", "x"]
  halves = pieces.flat_map(first => pieces.map(second => "{first}{second}"))
  for cell in halves.flat_map(first => halves.map(second => "{first}{second}")) {
    expect (cell, reading_of(cell)) == (cell, plain_reading(cell))
  }
}

type Exponent = Int where -500 <= it <= 500

test "a number of any size is read or refused, and only 0 is silence" (
  digits: u32,
  power: Exponent,
) {
  cell = "{digits}e{power}"
  text = "bass,middle,top\n{cell},,\n"
  magnitude = F64(digits).log10() + F64(power)
  if digits == 0 {
    expect frequencies_in(text) == [[-1.0, -1.0, -1.0]]
  } else if plain_reading(cell) == :sung {
    expect frequencies_in(text)[0][0].log10().is_near(magnitude, 1e-9)
  } else if magnitude.abs() < 308.0 {
    expect refusal_of(text) == range_refusal(:bass, cell)
  } else {
    expect refusal_of(text).starts_with("line 2: the bass has")
  }
}

fn range_refusal(voice: Voice, cell: Str) -> Text {
  "line 2: the {voice.name} has \"{cell}\", which is outside 20 to 5,000 hertz"
}

// Tries a number in each voice, alone and in a chord, with a decimal point and a decimal comma.
fn check_range(hertz: F64) {
  for voice in Voice.all {
    for cell in ["{hertz}", "{hertz}".replace(".", ",")] {
      for others in ["", "200"] {
        row = Voice.all.map(it => if it == voice { "{cell}" } else { "{others}" })
        text = "bass;middle;top\n{row.join(";")}\n"
        if 20.0 <= hertz <= 5000.0 {
          expect frequencies_in(text)[0][Int(voice)] == hertz
        } else {
          expect refusal_of(text) == range_refusal(voice, cell)
        }
      }
    }
  }
}

type Positive = F64 where it > 0.0 and it.is_finite()

test "any positive number is used if it's 20 to 5,000 hertz, or else refused" (hertz: Positive) {
  check_range(hertz)
}

test "the range ends at exactly 20 and 5,000 hertz" {
  end = each(20.0, 5000.0).bits()
  check_range(F64.from_bits(each(end - 1, end, end + 1)))
}

test "a table of the wrong shape is refused" {
  expect refusal_of("bass,middle\n200,250\n").starts_with("there's no column named top.")
  expect refusal_of("200,250,300\n").starts_with("there's no column named bass.")
  expect refusal_of("").starts_with("there's no column named bass.")
  expect refusal_of("bass,middle,top\n200,250\n").starts_with("line 2: ")
  expect refusal_of("bass,middle,top\n200,5,250,300\n").starts_with("line 2: ")
  expect refusal_of("bass,middle,top,Top\n").starts_with("line 1: ")
}

test "ditto marks can't hide a row, in any column" {
  text = each(
    "label,bass,middle,top\nla,100,200,\n\",100,300,\n\",100,400,\n",
    "bass;middle;top;words\n100;200;;la\n100;300;;\"\n100,5;400,5;;\"\n",
  )
  expect refusal_of(text)
    == "line 3: a quote mark isn't closed until a later line, and hides the frequencies between"
}

test "other columns are ignored, even if they share a name or have commas in it" {
  text = each(
    "bass,confidence,middle,confidence,top,confidence\n200.5,1,250.5,1,300.5,1\n",
    "bass;middle;top;place, year, singers, tape, side\n200,5;250,5;300,5;x\n",
  )
  expect frequencies_in(text) == [[200.5, 250.5, 300.5]]
}

test "stray quotes can't hide a row in the heading, or a row that can't be read" {
  expect refusal_of("bass,middle,top,\"words\n100,200,300,la\"\n").starts_with("line 1: a quote")
  expect refusal_of("label,bass,middle,top\n\",A2,C3,E3\n\",100,200,300\n")
    .starts_with("line 2: a quote")
}

const other_names = ["", "time", "Time", "a, b, c, d, e, f", "a;b;c;d;e;f", "a|b|c|d|e|f"]

test "no other columns, wherever they are, change the frequencies that are read" {
  separator = each(",", ";", "\t", "|")
  mark = if separator == ";" { "," } else { "." }
  var names: List<Text> = ["bass", "middle", "top"]
  var cells: List<Text> = ["200{mark}5", "250{mark}5", "300{mark}5"]
  for name in [each(other_names), each(other_names)] {
    at = each(0, 2, 3)
    names.insert(at, if name.contains(separator) { "\"{name}\"" } else { "{name}" })
    cells.insert(at, "1")
  }

  expect frequencies_in("{names.join(separator)}\n{cells.join(separator)}\n")
    == [[200.5, 250.5, 300.5]]
}

test "with ditto marks on any lines, a table is refused or has a chord for each line" {
  column = each(0..4)
  frequency: Text = each("200", "A3", "")
  var text = ""
  for line in 1..=4 {
    var cells: List<Text> = if line == 1 { ["bass", "middle", "top"] } else { ["", "", ""] }
    if line == 2 { cells[1] = frequency }
    cells.insert(column, each("words", "\""))
    text.add("{cells.join(",")}\n")
  }

  song = recording_of(text) catch _ {
    expect text.has('"') or frequency == "A3"
    return
  }

  expect song.chords.map(chord => Int(chord.line)) == [2, 3, 4]
}

test "a label may run over several lines" {
  label = each("o, de, la,\nde, lo", "verse\n2")
  expect frequencies_in("label,bass,middle,top\n\"{label}\",200,250,300\n")
    == [[200.0, 250.0, 300.0]]
}

test "any frequencies read back as they were written" (rows: List<(Hertz, Hertz, Hertz)>) {
  lines = rows.map(((bass, middle, top)) => "{bass},{middle},{top}\n")
  expect frequencies_in("bass,middle,top\n{lines.join("")}")
    == rows.map(((bass, middle, top)) => copy [F64(bass), F64(middle), F64(top)][..])
}

test "a frequency that nobody sings is refused as it was written, even in a solo" with scenarios {
  (text, complaint) = each(
    ("bass;middle;top\n200;245;300\n349;523;1,046\n", "line 3: the top has \"1,046\""),
    ("bass,middle,top\n19.99,,\n", "line 2: the bass has \"19.99\""),
    ("bass,middle,top\n200,5000.01,300\n", "line 2: the middle has \"5000.01\""),
  )

  with_files([("s.csv", text)], () => {
    expect run_command(each("s.csv", "--list s.csv"))
      == refusal("s.csv: {complaint}, which is outside 20 to 5,000 hertz")
  })
}

test "20 and 5,000 hertz are both allowed" with scenarios {
  with_files([("s.csv", "bass,middle,top\n20,40,0\n0,2500,5e3\n")], () => {
    expect run_command("--list s.csv").stdout.lines()[1..]
      == ["s.csv,2,,bass-middle,1200.000,,unassigned", "s.csv,3,,middle-top,1200.000,,unassigned"]
  })
}

test "a pitch tracker's table is read with its own columns and marks for silence" with scenarios {
  rows = [
    "Top\tconfidence\tBASS\tconfidence\tMiddle\tLabel",
    "300\t1\t200\t1\tNA\two",
    "--undefined--\t0\t200\t1\t245\tde",
    "-\t0\tNaN\t0\t245\tli",
    "400\t1\t0\t0\t200\t",
  ]

  expected = """
    file,line,label,voices,cents,drift,cluster
    s.tsv,2,wo,bass-top,701.955,,unassigned
    s.tsv,3,de,bass-middle,351.339,,unassigned
    s.tsv,5,,middle-top,1200.000,,unassigned

    """

  with_files([("s.tsv", "{rows.join("\n")}\n")], () => {
    expect run_command("--list s.tsv") == CommandResult { stdout: expected }
  })
}
