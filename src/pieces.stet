// Cuts a file that holds several songs into pieces, each of which is a performance of its own.
import ./recording { Chord, Recording }

pub fn cut_all(take files: List<Recording>) -> List<Recording> {
  var pieces = List<Recording>()
  for file in take files { pieces.append(cut(file)) }
  pieces
}

// Returns the pieces in the order sung, or just the file if it doesn't have several.
fn cut(take file: Recording) -> List<Recording> {
  var pieces = List<Recording>(), start = 0
  for at, chord in file.chords {
    if chord.piece.is_empty() or chord.piece == file.chords[start].piece { continue }
    pieces.push(piece_of(file, file.chords[start..at]))
    start = at
  }

  if pieces.is_empty() { return [file] }
  pieces.push(piece_of(file, file.chords[start..]))
  pieces
}

fn piece_of(file: Recording, chords: [Chord]) -> Recording {
  Recording { name: file.name, chords, is_piece: true }
}
