// Finds a file or a piece that's given again as a run of pieces, as a song is when its change of
// key is marked in just one copy.
part run_search

import ./copies { ChordKey }
import ./recording { Recording }

// A piece in which someone sings, or such a file if it isn't marked. `key` has its frequencies.
pub data Piece { title: Text, file_name: Text, file_number: Size, key: List<ChordKey> }

fn Piece.of(recording: Recording) -> Piece {
  claim result.file_number == recording.file_number and result.key == copies.key_of(recording)

  Piece {
    title: recording.title(),
    file_name: recording.name,
    file_number: recording.file_number,
    key: copies.key_of(recording),
  }
}

// A silent piece makes no difference to a copy, and never gives a run its name.
pub fn pieces_of(recordings: [Recording]) -> List<Piece> {
  claim result.map(piece => (piece.file_number, piece.key))
    == recordings.map(it => (it.file_number, copies.key_of(it))).filter(it => it.1.size > 0)

  recordings.map(Piece.of).filter(piece => not piece.key.is_empty())
}

// The pieces from `start` up to `end`.
pub data Run { start: Size, end: Size }

pub data Repeat { later: Run, earlier: Run }

spec fn is_run(pieces: [Piece], run: Run) -> Bool {
  run.start < run.end <= pieces.size
    and every at in run.start + 1..run.end { pieces[at].file_number == pieces[at - 1].file_number }
}

// A run is one piece, or its file has no piece on either side of it.
spec fn is_whole(pieces: [Piece], run: Run) -> Bool {
  run.end == run.start + 1
    or ((run.start == 0 or not is_run(pieces, Run { ..run, start: run.start - 1 }))
      and (run.end >= pieces.size or not is_run(pieces, Run { ..run, end: run.end + 1 })))
}

spec fn sung_in(pieces: [Piece], run: Run) -> [ChordKey] {
  pieces[run.start..run.end].flat_map(piece => piece.key)
}

// Two runs have the same chords, and one of them is a whole piece or a whole file. Any other two
// are only excerpts. With no usable interval, they have no example to count twice.
spec fn is_repeat(pieces: [Piece], later: Run, earlier: Run) -> Bool {
  is_run(pieces, later)
    and is_run(pieces, earlier)
    and earlier.end <= later.start
    and (is_whole(pieces, later) or is_whole(pieces, earlier))
    and sung_in(pieces, later) == sung_in(pieces, earlier)
    and sung_in(pieces, later).any(chord => chord.count(note => note is not none) >= 2)
}

pub spec fn has_no_repeat(pieces: [Piece]) -> Bool {
  every later: Run {
    every earlier: Run { not is_repeat(pieces, later, earlier) }
  }
}

fn is_between_files(pieces: [Piece], at: Size) -> Bool {
  at == 0 or at >= pieces.size or pieces[at].file_number != pieces[at - 1].file_number
}

// What a refusal calls it. It isn't yet safe to print.
pub fn Run.title(self, pieces: [Piece]) -> Text {
  is_file = is_between_files(pieces, @start) and is_between_files(pieces, @end)
  if is_file { pieces[@start].file_name } else { pieces[@start].title }
}

// Of several repeats, finds the one whose later run starts first, and then whose earlier one does.
pub fn find_first(pieces: [Piece]) -> Repeat? {
  claim if result is none { has_no_repeat(pieces) }
  claim if result is some(found) { is_repeat(pieces, found.later, found.earlier) }

  all_repeats(pieces).min_by(it => (it.later.start, it.earlier.start, it.later.end))
}

fn all_repeats(pieces: [Piece]) -> List<Repeat> {
  claim every found in result { is_repeat(pieces, found.later, found.earlier) }
  claim every later: Run {
    every earlier: Run {
      if is_repeat(pieces, later, earlier) { result.has(Repeat { later, earlier }) }
    }
  }

  wholes = whole_runs(pieces)
  by_key = grouped_by_key(pieces, wholes)
  alike = runs_like(pieces, wholes)
  var repeats = List<Repeat>()
  for done, run in alike {
    invariant every found in repeats { is_repeat(pieces, found.later, found.earlier) }
    invariant every tried in alike[..done] {
      every whole in wholes { has_repeats(repeats, pieces, tried, whole) }
    }

    same = by_key.get(key_of(pieces, run)) else continue
    repeats.append(repeats_with(pieces, run, same))
  }

  repeats
}

// If either of two runs repeats the other, that's listed.
spec fn has_repeats(listed: [Repeat], pieces: [Piece], one: Run, other: Run) -> Bool {
  (if is_repeat(pieces, one, other) { listed.has(Repeat { later: one, earlier: other }) })
    and (if is_repeat(pieces, other, one) { listed.has(Repeat { later: other, earlier: one }) })
}

fn grouped_by_key(pieces: [Piece], runs: [Run]) -> Map<List<ChordKey>, List<Run>> {
  proved require every run in runs { run.start <= run.end <= pieces.size }
  claim every key, group in result {
    every run in group { runs.has(run) and sung_in(pieces, run) == key }
  }

  claim every run in runs {
    result.get(key_of(pieces, run)) is some(group) and group.has(run)
  }

  var groups = Map<List<ChordKey>, List<Run>>()
  for run in runs { groups.get_or_insert(key_of(pieces, run), []).push(run) }
  groups
}

// The repeats that a run makes with these wholes, which have its chords.
fn repeats_with(pieces: [Piece], run: Run, wholes: [Run]) -> List<Repeat> {
  proved require run.start < run.end <= pieces.size
  proved require every whole in wholes {
    is_run(pieces, whole)
      and is_whole(pieces, whole)
      and sung_in(pieces, whole) == sung_in(pieces, run)
  }

  claim every found in result { is_repeat(pieces, found.later, found.earlier) }
  claim every whole in wholes { has_repeats(result, pieces, run, whole) }

  if not has_interval(key_of(pieces, run)) or not is_in_one_file(pieces, run) { return [] }

  wholes.filter(it => it.end <= run.start).map(it => Repeat { later: run, earlier: it })
    + wholes.filter(it => run.end <= it.start).map(it => Repeat { later: it, earlier: run })
}

fn key_of(pieces: [Piece], run: Run) -> List<ChordKey> {
  proved require run.start <= run.end <= pieces.size
  claim result == sung_in(pieces, run)

  pieces[run.start..run.end].flat_map(piece => piece.key)
}

fn has_interval(key: [ChordKey]) -> Bool {
  key.any(chord => chord.count(note => note is not none) >= 2)
}

fn is_in_one_file(pieces: [Piece], run: Run) -> Bool {
  require run.start < run.end <= pieces.size
  claim result == is_run(pieces, run)

  for at in run.start + 1..run.end {
    if is_between_files(pieces, at) { return false }
  }

  true
}

// Each piece, and each file that has several.
fn whole_runs(pieces: [Piece]) -> List<Run> {
  claim every run: Run {
    result.has(run) == (is_run(pieces, run) and is_whole(pieces, run))
  }

  var wholes = List<Run>(), start = 0
  for at in 0..pieces.size {
    // The current file began at `start`, and the wholes that have ended are all listed.
    invariant 0 <= start <= at and is_between_files(pieces, start)
    invariant every inside in start + 1..at + 1 { not is_between_files(pieces, inside) }
    invariant every run: Run {
      wholes.has(run) == (run.end <= at and is_run(pieces, run) and is_whole(pieces, run))
    }

    wholes.push(Run { start: at, end: at + 1 })
    if is_between_files(pieces, at + 1) {
      if start < at { wholes.push(Run { start, end: at + 1 }) }
      start = at + 1
    }
  }

  wholes
}
