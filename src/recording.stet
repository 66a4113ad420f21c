// Reads a recording from a table that has a row for each chord, and a column for each voice.
import csv
import unicode
import ./pitch { Hertz, Pitch }

pub type Voice = bass | middle | top

pub data Note { hertz: Hertz, pitch: Pitch }

// `notes` is in the order of Voice, and has none for a voice that was silent or wasn't measured.
// `piece` is the name in the chord's own row, which is often empty.
pub data Chord { line: Size, label: Text, piece: Text = "", notes: [Note?; 3] }

// A whole file, or with `is_piece`, one of its several pieces. `name` is the file's either way, and
// so is `file_number`, which tells apart two files whose names print alike.
pub data Recording { name: Text, file_number: Size, chords: List<Chord>, is_piece: Bool = false }

// What tells a recording from the others. It isn't yet safe to print.
pub fn Recording.title(self) -> Text {
  if not @is_piece { return @name }

  first = @chords[0]
  place = "{@name} from line {first.line}"
  if first.piece.is_empty() { place } else { "{place} ({first.piece})" }
}

pub fn Chord.note(self, voice: Voice) -> Note? {
  // No voice is given another's note.
  claim if voice == :bass { identical(result, @notes[0]) }
  claim if voice == :middle { identical(result, @notes[1]) }
  claim if voice == :top { identical(result, @notes[2]) }

  @notes[Int(voice)]
}

pub table CellFault | complaint: Str {
  not_a_frequency   | "isn't a frequency in hertz"
  out_of_range      | "is outside 20 to 5,000 hertz"
}

pub type ReadError =
  | bad_table(csv.ParseError)
  | missing_column(Voice)
  | bad_frequency(line: Size, voice: Voice, cell: Text, fault: CellFault)
  | quoted_measurements(line: Size)

pub fn ReadError.message(self) -> Text {
  match self {
    :bad_table(error) => "line {error.line}: {error.kind.message()}"
    :missing_column(voice) =>
      "there's no column named {voice.name}. The first row has to name bass, middle and top"
    :bad_frequency(line, voice, cell, fault) =>
      "line {line}: the {voice.name} has \"{cell}\", which {fault.complaint}"
    :quoted_measurements(line) =>
      "line {line}: a quote mark isn't closed until a later line, and hides the frequencies between"
  }
}

pub fn Recording.parse(name: Str, file_number: Size, text: Str) -> Recording {
  rows = read_rows(text) catch csv.ParseError(error) { fail ReadError.bad_table(error) }
  Recording { name, file_number, chords: with_pitches(rows) }
}

type Row { line: Size, label: Text, piece: Text, frequencies: [Hertz?; 3] }

fn read_rows(text: Str) -> List<Row> {
  separator = separator_of(text)
  var reader = csv.reader(text, separator)
  _ = reader.next()  // An empty file leaves the row empty, and so has no columns.
  refuse_hidden_rows(reader, separator)
  columns = Columns.of(reader.row, reader.line)

  var rows = List<Row>()
  while reader.next() {
    if reader.row.size != columns.count {
      fail csv.ParseError { line: reader.line, kind: :wrong_cell_count }
    }

    refuse_hidden_rows(reader, separator)
    var frequencies: [Hertz?; 3] = [none, none, none]
    for voice in Voice.all {
      cell = reader.row[columns.voices[Int(voice)]]
      frequencies[Int(voice)] = parse_frequency(
        cell,
        has_decimal_commas: separator == ';',
      ) catch fault {
        fail ReadError.bad_frequency(reader.line, voice, cell, fault)
      }
    }

    label: Str = if columns.label is some(at) { reader.row[at].trim() } else { "" }
    piece: Str = if columns.piece is some(at) { unicode.trim(reader.row[at]) } else { "" }
    rows.push(Row { line: reader.line, label, piece, frequencies })
  }

  rows
}

const separators: List<csv.Separator> = [',', ';', '\t', '|']

// The separator that parts the voices' names. If none does, a guess serves to say what's wrong.
fn separator_of(text: Str) -> csv.Separator {
  for separator in separators {
    var reader = csv.reader(text, separator)
    _ = reader.next() catch _ { continue }
    names = reader.row.map(cell => column_name(cell))
    if Voice.all.all(voice => names.has(voice.name)) { return separator }
  }

  csv.guess_separator(text)
}

fn column_name(cell: Str) -> Text { cell.trim().lower_ascii() }

// The positions of the columns that are read. `voices` is in the order of Voice.
type Columns { count: Size, voices: List<Size>, label: Size?, piece: Size? }

fn Columns.of(heading: [Text], line: Size) -> Columns {
  voices = Voice.all.map(voice => {
    find_column(heading, voice.name, line) else fail ReadError.missing_column(voice)
  })

  label = find_column(heading, "label", line)
  piece = find_column(heading, "piece", line)
  Columns { count: heading.size, voices, label, piece }
}

// Only a column that's read has to have a name of its own.
fn find_column(heading: [Text], name: Str, line: Size) -> Size? {
  if heading.count(cell => column_name(cell) == name) > 1 {
    fail csv.ParseError { line, kind: :duplicate_column }
  }

  heading.find_where(cell => column_name(cell) == name)
}

fn refuse_hidden_rows(reader: csv.Reader, separator: csv.Separator) {
  if reader.row.any(cell => hides_a_row(cell, separator, reader.row.size)) {
    fail ReadError.quoted_measurements(reader.line)
  }
}

// Two stray quotes in a column, such as ditto marks, make one cell of all that's between them.
// Unlike words that run over several lines, that cell has a whole row's separators, and either a
// number or quotes that stood alone.
fn hides_a_row(cell: Str, separator: csv.Separator, columns: Size) -> Bool {
  if not cell.has('\n') or cell.bytes.count(byte => byte == separator) < columns - 1 {
    return false
  }

  pieces = cell.split('\n').list().flat_map(line => line.split(separator).list())
  pieces.any(is_number) or (pieces[0].is_blank() and pieces[pieces.size - 1].is_blank())
}

fn is_number(text: Str) -> Bool { text.trim().replace(",", ".").to_float() is not none }

// What people, spreadsheets and pitch trackers write where there's no pitch. Some also write 0.
const silence_marks: List<Text> = ["", "-", "na", "nan", "--undefined--"]

// Returns none for a silent voice.
fn parse_frequency(cell: Str, has_decimal_commas: Bool) -> Hertz? {
  text = cell.trim().lower_ascii()
  if silence_marks.has(text) { return none }

  parse_number(if has_decimal_commas { text.replace(",", ".") } else { text })
}

// Returns none for a zero.
fn parse_number(text: Str) -> Hertz? {
  // A frequency is the number that was written, and is used just when it's 20 to 5,000 hertz.
  claim if succeeds and result is some(hertz) { text.to_float() == F64(hertz) }
  claim if text.to_float() is some(number) {
    (succeeds and result is not none) == (20.0 <= number <= 5000.0)
  }

  // No measurement is taken for silence: any digit but 0 is in the exponent.
  claim if succeeds and result is none {
    every at in 0..text.size {
      if text.bytes[at] is '1'..='9' { text.bytes[..at].has('e') }
    }
  }

  number = text.to_float() else fail CellFault.not_a_frequency

  // The digits decide what's a zero, since a number as small as 1e-400 is read as 0.0 too.
  mantissa = text.bytes[..text.bytes.find_or_end('e')]
  if number == 0.0 and not mantissa.any(byte => byte is '1'..='9') { return none }

  if number <= 0.0 or not number.is_finite() { fail CellFault.not_a_frequency }
  hertz = Hertz.of(number) else fail CellFault.out_of_range
  hertz
}

spec fn is_chord_of(chord: Chord, row: Row) -> Bool {
  chord.line == row.line
    and chord.label == row.label
    and chord.piece == row.piece
    and every voice in 0..3 { identical(chord.notes[voice]?.hertz, row.frequencies[voice]) }
}

// Finds all of the pitches in one call to the C library.
fn with_pitches(rows: [Row]) -> List<Chord> {
  // No row is skipped, and each voice keeps its own frequency, or its silence.
  claim result.size == rows.size
  claim every at in 0..rows.size { is_chord_of(result[at], rows[at]) }

  pitches = pitch.pitches_of(rows.flat_map(row => row.frequencies.filter_map(hertz => hertz)))
  var chords = List<Chord>(), used = 0
  for row in rows {
    var notes: [Note?; 3] = [none, none, none]
    for at, frequency in row.frequencies {
      hertz = frequency else continue
      notes[at] = Note { hertz, pitch: pitches[used] }
      used += 1
    }

    chords.push(Chord { line: row.line, label: row.label, piece: row.piece, notes })
  }

  chords
}
