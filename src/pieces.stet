// Cuts a file that holds several songs into pieces, each of which is a performance of its own.
import ./recording { Chord, Recording }

spec fn chords_of(recordings: [Recording]) -> [Chord] { recordings.flat_map(it => it.chords) }

// A piece has the name that's in its first row.
spec fn goes_on(chord: Chord, piece: Recording) -> Bool {
  piece.chords.size > 0 and (chord.piece == "" or chord.piece == piece.chords[0].piece)
}

pub fn cut_all(take files: List<Recording>) -> List<Recording> {
  claim identical(result, (old files).flat_map(file => cut(file)))

  // Marks never lose, repeat, alter or reorder a chord.
  claim identical(chords_of(result), chords_of(old files))

  var pieces = List<Recording>()
  for file in take files { pieces.append(cut(file)) }
  pieces
}

// Returns the pieces in the order sung, or just the file if it doesn't have several.
fn cut(take file: Recording) -> List<Recording> {
  claim identical(chords_of(result), (old file).chords)
  claim every piece in result {
    piece.name == (old file).name and piece.file_number == (old file).file_number
  }

  claim if result.size < 2 {
    identical(result, [old file])
  } else {
    every piece in result { piece.is_piece }
  }

  // A row starts a piece just when its cell is neither empty nor the current piece's name.
  claim every piece in result {
    every chord in piece.chords { goes_on(chord, piece) }
  }

  claim every at in 1..result.size {
    result[at].chords.size > 0 and not goes_on(result[at].chords[0], result[at - 1])
  }

  var pieces = List<Recording>(), start = 0
  for at, chord in file.chords {
    if chord.piece.is_empty() or chord.piece == file.chords[start].piece { continue }
    pieces.push(piece_of(file, file.chords[start..at]))
    start = at
  }

  if pieces.is_empty() { return [file] }
  pieces.push(piece_of(file, file.chords[start..]))
  pieces
}

fn piece_of(file: Recording, chords: [Chord]) -> Recording {
  Recording { name: file.name, file_number: file.file_number, chords, is_piece: true }
}
