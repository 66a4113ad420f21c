// Judges rehearsals by the habits of the old recordings.
import ./copies
import ./correction { Correction }
import ./findings { Findings }
import ./intervals { Interval, Pair, Place }
import ./performances { Performances }
import ./recording { Recording }
import ./standard { Judgment, Standard, Target, Tolerance, Verdict }
import ./tuning { chords_in }

// An interval of a rehearsal. It has no judgment if it's unmatched.
pub data Attempt { interval: Interval, judgment: Judgment? }

// `attempts` is in the order sung.
pub type Comparison {
  pub readonly archive: Findings,
  pub readonly standard: Standard,
  pub readonly rehearsals: Performances,
  pub readonly attempts: List<Attempt>,
}
  // The targets come from the old recordings alone.
  claim standard.is_standard_of(@standard, @archive.tuning)

  // Every usable interval of a rehearsal is judged exactly once, and nothing else is.
  claim every interval: Interval {
    @attempts.count(attempt => attempt.interval == interval)
      == if intervals.was_sung(interval, @rehearsals.recordings) { 1 } else { 0 }
  }

  claim every attempt in @attempts {
    attempt.judgment == @standard.judge(attempt.interval.pair, attempt.interval.size)
  }

  // Nothing is judged against a cluster with too few examples.
  claim every attempt in @attempts {
    if attempt.judgment is some(judgment) {
      judgment.target.habit < @archive.tuning.habits.size
        and chords_in(@archive.tuning.habits[judgment.target.habit]) >= @archive.tuning.min_examples
    }
  }

pub fn Comparison.of(
  take archive: Findings,
  take recordings: List<Recording>,
  tolerance: Tolerance,
) -> Comparison {
  proved require copies.has_no_copy(recordings)

  // A rehearsal never changes a habit.
  claim identical(result.archive, old archive)
  claim identical(result.rehearsals.recordings, old recordings)
  claim result.standard.tolerance == tolerance

  taught = Standard.of(archive.tuning, tolerance)
  rehearsals = Performances.of(recordings)
  attempts = intervals.find_all(rehearsals.recordings).map(interval => {
    Attempt { interval, judgment: taught.judge(interval.pair, interval.size) }
  })

  Comparison { archive, standard: taught, rehearsals, attempts }
}

// How many of the attempts have a verdict, or with none, how many are unmatched.
pub fn count(attempts: [Attempt], verdict: Verdict?) -> Int {
  attempts.count(attempt => attempt.judgment?.verdict == verdict)
}

// Each attempt is in just one of the four counts.
pub proof fn counts_add_up(attempts: [Attempt]) {
  claim count(attempts, :narrow)
      + count(attempts, :in_tune)
      + count(attempts, :wide)
      + count(attempts, none)
    == attempts.size
}

// The attempts that one pair of voices made at a target.
pub fn Comparison.attempts_at(self, target: Target, pair: Pair) -> List<Attempt> {
  @attempts.filter(attempt => attempt.interval.pair == pair and attempt.judgment?.target == target)
}

pub fn Comparison.unmatched(self) -> List<Interval> {
  claim result.size == count(@attempts, none)

  @attempts.filter(attempt => attempt.judgment is none).map(attempt => attempt.interval)
}

pub data WrongNote { place: Place, correction: Correction }

spec fn is_wrong(note: WrongNote, compared: Comparison) -> Bool {
  recording = compared.rehearsals.recordings.get(note.place.recording) else return false
  chord = recording.chords.get(note.place.chord) else return false
  correction.find(chord, compared.standard) == note.correction
}

// Lists the notes to correct, in the order sung.
pub fn Comparison.wrong_notes(self) -> List<WrongNote> {
  // Each chord's correction is listed once, and nothing else is.
  claim every note: WrongNote {
    result.count(it => it == note) == if is_wrong(note, self) { 1 } else { 0 }
  }

  var notes = List<WrongNote>()
  for r, recording in @rehearsals.recordings {
    // The earlier recordings are listed in full, and nothing else is yet.
    invariant every note: WrongNote {
      is_done = note.place.recording < r
      notes.count(it => it == note) == if is_done and is_wrong(note, self) { 1 } else { 0 }
    }

    for c, chord in recording.chords {
      invariant every note: WrongNote {
        is_done = (note.place.recording, note.place.chord) < (r, c)
        notes.count(it => it == note) == if is_done and is_wrong(note, self) { 1 } else { 0 }
      }

      found = correction.find(chord, @standard) else continue
      notes.push(WrongNote { place: Place { recording: r, chord: c }, correction: found })
    }
  }

  notes
}
