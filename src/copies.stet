// Says what a copy is, and names the first one. Each of its examples would count twice.
//
// A copy has its original's frequencies and silences, in the same voices and the same order. One of
// the two is a whole file or a whole piece. The other may be several pieces in a row, as a song is
// when its change of key is marked in just one copy.
//
// main.read_inputs has the order of the searches, among the other refusals.
part copy_search, run_search

import ./recording { Chord, Recording, Voice }

// The recording at a position, in which someone sings. A file that isn't cut is one piece.
data Piece { position: Size, file_number: Size, key: List<ChordKey> }

// The pieces from `start` up to `end`.
data Run { start: Size, end: Size }

fn Run.only(piece: Size) -> Run { Run { start: piece, end: piece + 1 } }

// Where a copy and its original are.
data Twice { later: Run, earlier: Run }

// Two runs have the same chords, and one of them is a whole piece or a whole file. Any other two
// are only excerpts. With no usable interval, they have no example to count twice.
spec fn is_copy(pieces: [Piece], later: Run, earlier: Run) -> Bool {
  is_run(pieces, later)
    and is_run(pieces, earlier)
    and earlier.end <= later.start
    and (is_whole(pieces, later) or is_whole(pieces, earlier))
    and sung_in(pieces, later) == sung_in(pieces, earlier)
    and sung_in(pieces, later).any(chord => chord.count(note => note is not none) >= 2)
}

spec fn is_run(pieces: [Piece], run: Run) -> Bool {
  run.start < run.end <= pieces.size
    and every at in run.start + 1..run.end { pieces[at].file_number == pieces[at - 1].file_number }
}

// A run is one piece, or its file has no piece on either side of it.
spec fn is_whole(pieces: [Piece], run: Run) -> Bool {
  run.end == run.start + 1
    or ((run.start == 0 or not is_run(pieces, Run { ..run, start: run.start - 1 }))
      and (run.end >= pieces.size or not is_run(pieces, Run { ..run, end: run.end + 1 })))
}

spec fn sung_in(pieces: [Piece], run: Run) -> [ChordKey] {
  pieces[run.start..run.end].flat_map(piece => piece.key)
}

// A search compares single recordings, whether they're pieces or uncut files. Or it compares runs
// of any length, and so finds every copy.
pub type Among = singles | runs

spec fn is_copy_among(among: Among, pieces: [Piece], later: Run, earlier: Run) -> Bool {
  is_copy(pieces, later, earlier)
    and (among == :runs or (later.end == later.start + 1 and earlier.end == earlier.start + 1))
}

pub spec fn has_no_copy_among(among: Among, recordings: [Recording]) -> Bool {
  every later: Run {
    every earlier: Run {
      not is_copy_among(among, pieces_of(recordings), later, earlier)
    }
  }
}

pub spec fn has_no_copy(recordings: [Recording]) -> Bool { has_no_copy_among(:runs, recordings) }

// What a refusal calls a copy and its original. They aren't yet safe to print.
pub data Titles { later: Text, earlier: Text }

pub fn find_first(recordings: [Recording], among: Among) -> Titles? {
  claim (result is none) == has_no_copy_among(among, recordings)

  pieces = pieces_of(recordings)
  found = try match among {
    :singles => first_copied_piece(pieces)
    :runs => first_copied_run(pieces)
  }

  Titles {
    later: found.later.title(among, pieces, recordings),
    earlier: found.earlier.title(among, pieces, recordings),
  }
}

// A run is called by its first piece. Among runs, one that's all of a file is called by the file.
fn Run.title(self, among: Among, pieces: [Piece], recordings: [Recording]) -> Text {
  first = recordings[pieces[@start].position]
  is_file = is_between_files(pieces, @start) and is_between_files(pieces, @end)
  if among == :runs and is_file { first.name } else { first.title() }
}

// A silent piece makes no difference to a copy, and never gives a run its name.
fn pieces_of(recordings: [Recording]) -> List<Piece> {
  // Each recording in which someone sings is here once and in order, and no other is.
  claim every piece in result { is_piece_of(recordings, piece) }
  claim every at, recording in recordings {
    if key_of(recording).size > 0 { result.any(piece => piece.position == at) }
  }

  claim every later in 0..result.size {
    every earlier in 0..later { result[earlier].position < result[later].position }
  }

  var pieces = List<Piece>()
  for position, recording in recordings {
    key = key_of(recording)
    if key.is_empty() { continue }
    pieces.push(Piece { position, file_number: recording.file_number, key })
  }

  pieces
}

spec fn is_piece_of(recordings: [Recording], piece: Piece) -> Bool {
  piece.position < recordings.size
    and piece.file_number == recordings[piece.position].file_number
    and piece.key == key_of(recordings[piece.position])
    and piece.key.size > 0
}

// A float can't be a key, so this has the bits of each voice's frequency. A pitch wouldn't do,
// since two frequencies can be rounded to the same one.
type ChordKey = [u64?; 3]

fn key_of(recording: Recording) -> List<ChordKey> {
  recording.chords.filter(is_sung).map(chord => chord_key(chord))
}

fn is_sung(chord: Chord) -> Bool {
  // A solo counts, in any voice.
  claim result == Voice.all.any(voice => chord.note(voice) is not none)

  chord.notes.any(note => note is not none)
}

fn chord_key(chord: Chord) -> ChordKey {
  [bits_of(chord, :bass), bits_of(chord, :middle), bits_of(chord, :top)]
}

fn bits_of(chord: Chord, voice: Voice) -> u64? { chord.note(voice).map(note => note.hertz.bits()) }

// The rule above is about keys. The rest of this file shows what it means for frequencies.
spec fn sings_again(later: Recording, earlier: Recording) -> Bool {
  ours = later.chords.filter(is_sung)
  theirs = earlier.chords.filter(is_sung)
  later.chords.any(has_two_notes)
    and ours.size == theirs.size
    and every at in 0..ours.size { sound_alike(ours[at], theirs[at]) }
}

spec fn has_two_notes(chord: Chord) -> Bool { chord.notes.count(note => note is not none) >= 2 }

spec fn sound_alike(one: Chord, other: Chord) -> Bool {
  every voice: Voice { one.note(voice)?.hertz == other.note(voice)?.hertz }
}

// A search among singles finds nothing just when no recording has an earlier one's frequencies.
pub proof fn copies_have_the_same_frequencies(recordings: [Recording]) {
  claim has_no_copy_among(:singles, recordings) == every later in 0..recordings.size {
    every earlier in 0..later { not sings_again(recordings[later], recordings[earlier]) }
  }

  pieces = pieces_of(recordings)
  prove every later in 0..pieces.size {
    every earlier in 0..later {
      is_copy_among(:singles, pieces, Run.only(later), Run.only(earlier))
        == sings_again(recordings[pieces[later].position], recordings[pieces[earlier].position])
    }
  } by {
    keys_tell_copies(recordings[pieces[later].position], recordings[pieces[earlier].position])
  }

  prove every later in recordings {
    every earlier in recordings {
      if sings_again(later, earlier) { key_of(later).size > 0 and key_of(earlier).size > 0 }
    }
  } by {
    keys_tell_copies(later, earlier)
  }
}

proof fn keys_tell_copies(later: Recording, earlier: Recording) {
  claim sings_again(later, earlier)
    == (has_interval(key_of(later)) and key_of(later) == key_of(earlier))

  keys_tell_intervals(later)
  ours = later.chords.filter(is_sung)
  theirs = earlier.chords.filter(is_sung)
  if ours.size == theirs.size {
    prove every at in 0..ours.size {
      sound_alike(ours[at], theirs[at]) == (key_of(later)[at] == key_of(earlier)[at])
    } by {
      chord_keys_agree(ours[at], theirs[at])
    }
  }
}

proof fn keys_tell_intervals(recording: Recording) {
  claim has_interval(key_of(recording)) == recording.chords.any(has_two_notes)

  sung = recording.chords.filter(is_sung)
  prove every at in 0..sung.size {
    has_two_notes(sung[at]) == (key_of(recording)[at].count(note => note is not none) >= 2)
  }

  prove recording.chords.any(has_two_notes) == sung.any(has_two_notes)
}

proof fn chord_keys_agree(one: Chord, other: Chord) {
  claim sound_alike(one, other) == (chord_key(one) == chord_key(other))
}
