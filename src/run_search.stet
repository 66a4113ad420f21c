// Narrows down which runs may be copies. There are too many to look at the chords of each, but the
// whole pieces and files have few different sizes: about a thousand at most in 300,000 chords.
part of copies

// Every run that has the same size and checksum as one of these.
fn runs_like(pieces: [Piece], wholes: [Run]) -> List<Run> {
  proved require every whole in wholes { whole.start < whole.end <= pieces.size }
  claim every run in result { run.start < run.end <= pieces.size }
  claim every run: Run {
    every whole in wholes {
      if run.start < run.end <= pieces.size and sung_in(pieces, run) == sung_in(pieces, whole) {
        result.has(run)
      }
    }
  }

  totals = totals_before(pieces)
  runs_with(totals, wholes.map(whole => totals_in(totals, whole)))
}

// The run isn't empty, and has these totals.
spec fn adds_up_to(before: [Totals], run: Run, totals: Totals) -> Bool {
  run.start < run.end < before.size
    and before[run.end].size - before[run.start].size == totals.size
    and before[run.end].checksum - before[run.start].checksum == totals.checksum
}

fn runs_with(before: [Totals], wanted: [Totals]) -> List<Run> {
  claim every run in result { run.start < run.end < before.size }
  claim every run: Run {
    every totals in wanted {
      if adds_up_to(before, run, totals) { result.has(run) }
    }
  }

  positions = List.filled_by(before.size, at => at).group_by(at => before[at].size)
  wanted_set = Set.of(wanted)
  sizes = Set.of(wanted.map(totals => totals.size)).keys()
  var runs = List<Run>()
  for done, size in sizes {
    invariant every run in runs { run.start < run.end < before.size }
    invariant every run: Run {
      every totals in wanted {
        if sizes[..done].has(totals.size) and adds_up_to(before, run, totals) { runs.has(run) }
      }
    }

    runs.append(runs_of_size(size, wanted_set, before, positions))
  }

  runs
}

// `positions` has where each number of chords is reached.
fn runs_of_size(
  size: Int,
  wanted: Set<Totals>,
  before: [Totals],
  positions: Map<Int, List<Int>>,
) -> List<Run> {
  proved require every at, totals in before {
    positions.get(totals.size) is some(found) and found.has(at)
  }

  claim every run in result { run.start < run.end < before.size }
  claim every run: Run {
    every totals in wanted {
      if totals.size == size and adds_up_to(before, run, totals) { result.has(run) }
    }
  }

  var runs = List<Run>()
  for start in 0..before.size {
    invariant every run in runs { run.start < run.end < before.size }

    ends = positions.get(before[start].size + size) else continue
    for done, end in ends {
      invariant every run: Run {
        every totals in wanted {
          if (run.start < start or (run.start == start and ends[..done].has(run.end)))
              and totals.size == size
              and adds_up_to(before, run, totals) {
            runs.has(run)
          }
        }
      }

      if start < end < before.size and wanted.has(totals_in(before, Run { start, end })) {
        runs.push(Run { start, end })
      }
    }
  }

  runs
}

// How many chords there are, and the sum of their checksums.
data Totals { size: Int, checksum: Int }

spec fn are_totals_of(totals: Totals, chords: [ChordKey]) -> Bool {
  totals.size == chords.size and totals.checksum == chords.sum(checksum)
}

// The totals before each piece, and then of them all.
fn totals_before(pieces: [Piece]) -> List<Totals> {
  claim result.size == pieces.size + 1
  claim every at, totals in result {
    are_totals_of(totals, pieces[..at].flat_map(piece => piece.key))
  }

  var totals: List<Totals> = [Totals { size: 0, checksum: 0 }]
  for at, piece in pieces {
    size = totals[at].size + piece.key.size
    totals.push(Totals { size, checksum: totals[at].checksum + piece.key.sum(checksum) })
  }

  totals
}

fn totals_in(before: [Totals], run: Run) -> Totals {
  Totals {
    size: before[run.end].size - before[run.start].size,
    checksum: before[run.end].checksum - before[run.start].checksum,
  }
}

fn checksum(chord: ChordKey) -> Int {
  var mixed: u64 = 0
  for bits in chord {
    mixed = ((mixed >> 29) ^ mixed ^ (bits else 1)) *% 0x9e37_79b9_7f4a_7c15
  }

  Int(mixed >> 36)
}
