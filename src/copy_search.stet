// The two searches for a copy. copies.stet says what one is.
part of copies

// Finds the first piece that's a copy of an earlier one, with one look at each.
fn first_copied_piece(pieces: [Piece]) -> Twice? {
  claim if result is none { has_no_copied_piece(pieces, pieces.size) }
  claim if result is some(found) {
    is_copy_among(:singles, pieces, found.later, found.earlier)
      and has_no_copied_piece(pieces, found.later.start)
  }

  var seen = Map<List<ChordKey>, Size>()
  for later, piece in pieces {
    // There's no copy so far, and `seen` has just the keys of the earlier pieces.
    invariant has_no_copied_piece(pieces, later)
    invariant every key, at in seen { at < later and key == pieces[at].key }
    invariant every at in 0..later { seen.has(pieces[at].key) }

    if seen.get(piece.key) is some(earlier) and has_interval(piece.key) {
      return Twice { later: Run.only(later), earlier: Run.only(earlier) }
    }

    seen[piece.key] = later
  }

  none
}

spec fn has_no_copied_piece(pieces: [Piece], before: Int) -> Bool {
  every later: Run {
    every earlier: Run {
      if later.start < before { not is_copy_among(:singles, pieces, later, earlier) }
    }
  }
}

// Of several copies, finds the one whose later run starts first, and then whose earlier one does.
fn first_copied_run(pieces: [Piece]) -> Twice? {
  claim if result is none {
    every later: Run {
      every earlier: Run { not is_copy(pieces, later, earlier) }
    }
  }

  claim if result is some(found) { is_copy(pieces, found.later, found.earlier) }

  all_copies(pieces).min_by(it => (it.later.start, it.earlier.start, it.later.end))
}

fn all_copies(pieces: [Piece]) -> List<Twice> {
  claim every found in result { is_copy(pieces, found.later, found.earlier) }
  claim every later: Run {
    every earlier: Run {
      if is_copy(pieces, later, earlier) { result.has(Twice { later, earlier }) }
    }
  }

  wholes = whole_runs(pieces)
  by_key = grouped_by_key(pieces, wholes)
  alike = runs_like(pieces, wholes)
  var listed = List<Twice>()
  for done, run in alike {
    invariant every found in listed { is_copy(pieces, found.later, found.earlier) }
    invariant every tried in alike[..done] {
      every whole in wholes { has_copies(listed, pieces, tried, whole) }
    }

    same = by_key.get(key_of_run(pieces, run)) else continue
    listed.append(copies_with(pieces, run, same))
  }

  listed
}

// If either of two runs is a copy of the other, that's listed.
spec fn has_copies(listed: [Twice], pieces: [Piece], one: Run, other: Run) -> Bool {
  (if is_copy(pieces, one, other) { listed.has(Twice { later: one, earlier: other }) })
    and (if is_copy(pieces, other, one) { listed.has(Twice { later: other, earlier: one }) })
}

fn grouped_by_key(pieces: [Piece], runs: [Run]) -> Map<List<ChordKey>, List<Run>> {
  proved require every run in runs { run.start <= run.end <= pieces.size }
  claim every key, group in result {
    every run in group { runs.has(run) and sung_in(pieces, run) == key }
  }

  claim every run in runs {
    result.get(key_of_run(pieces, run)) is some(group) and group.has(run)
  }

  var groups = Map<List<ChordKey>, List<Run>>()
  for run in runs { groups.get_or_insert(key_of_run(pieces, run), []).push(run) }
  groups
}

// The copies that a run makes with these wholes, which have its chords.
fn copies_with(pieces: [Piece], run: Run, wholes: [Run]) -> List<Twice> {
  proved require run.start < run.end <= pieces.size
  proved require every whole in wholes {
    is_run(pieces, whole)
      and is_whole(pieces, whole)
      and sung_in(pieces, whole) == sung_in(pieces, run)
  }

  claim every found in result { is_copy(pieces, found.later, found.earlier) }
  claim every whole in wholes { has_copies(result, pieces, run, whole) }

  if not has_interval(key_of_run(pieces, run)) or not is_in_one_file(pieces, run) { return [] }

  wholes.filter(it => it.end <= run.start).map(it => Twice { later: run, earlier: it })
    + wholes.filter(it => run.end <= it.start).map(it => Twice { later: it, earlier: run })
}

fn key_of_run(pieces: [Piece], run: Run) -> List<ChordKey> {
  proved require run.start <= run.end <= pieces.size
  claim result == sung_in(pieces, run)

  pieces[run.start..run.end].flat_map(piece => piece.key)
}

fn has_interval(key: [ChordKey]) -> Bool {
  key.any(chord => chord.count(note => note is not none) >= 2)
}

fn is_in_one_file(pieces: [Piece], run: Run) -> Bool {
  require run.start < run.end <= pieces.size
  claim result == is_run(pieces, run)

  for at in run.start + 1..run.end {
    if is_between_files(pieces, at) { return false }
  }

  true
}

// Each piece, and each file that has several.
fn whole_runs(pieces: [Piece]) -> List<Run> {
  claim every run: Run {
    result.has(run) == (is_run(pieces, run) and is_whole(pieces, run))
  }

  var wholes = List<Run>(), start = 0
  for at in 0..pieces.size {
    // The current file began at `start`, and the wholes that have ended are all listed.
    invariant 0 <= start <= at and is_between_files(pieces, start)
    invariant every inside in start + 1..at + 1 { not is_between_files(pieces, inside) }
    invariant every run: Run {
      wholes.has(run) == (run.end <= at and is_run(pieces, run) and is_whole(pieces, run))
    }

    wholes.push(Run { start: at, end: at + 1 })
    if is_between_files(pieces, at + 1) {
      if start < at { wholes.push(Run { start, end: at + 1 }) }
      start = at + 1
    }
  }

  wholes
}

fn is_between_files(pieces: [Piece], at: Size) -> Bool {
  at == 0 or at >= pieces.size or pieces[at].file_number != pieces[at - 1].file_number
}
