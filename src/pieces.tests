// A file with a row for each of these `piece` cells.
fn marked(cells: [Str], chord: Str = "200,245,300") -> Recording {
  rows = cells.map(cell => "{cell},{chord}\n")
  Recording.parse("tape", "piece,bass,middle,top\n{rows.join("")}")
}

fn lines_of(pieces: [Recording]) -> List<List<Int>> {
  pieces.map(piece => piece.chords.map(chord => Int(chord.line)))
}

test "a name can be written once or on every row, with any spaces around it" {
  again = each("", " ", "Lile", " Lile ")
  expect lines_of(cut(marked(["Lile", again, "Lile", "Odoia", ""]))) == [[2, 3, 4], [5, 6]]
}

test "the first piece needs no name" {
  expect lines_of(cut(marked(["", "", "Lile", ""]))) == [[2, 3], [4, 5]]
}

test "a name that comes back, or is in another case, starts a piece, even if nobody sings" {
  file = marked(["Lile", "Odoia", "Lile", "lile"], each("200,245,300", ",,"))
  expect lines_of(cut(file)) == [[2], [3], [4], [5]]
}

test "a file without several pieces is left as it is" {
  files = [marked([]), marked(["", ""]), marked(["Lile", "", "Lile"])]
  for file in files { expect cut(file) == [file] }
}
