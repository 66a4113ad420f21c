// Everything that's worked out from the recordings.
import ./copies
import ./drift { Passage }
import ./intervals { Interval, Place }
import ./recording { Chord, Recording }
import ./tuning { Tuning }

// `drifts` has the passages of each recording.
pub type Findings {
  pub readonly recordings: List<Recording>,
  pub readonly drifts: List<List<Passage>>,
  pub readonly tuning: Tuning,
}
  // Every usable interval is in exactly one cluster or is unassigned, and nothing else is.
  claim every interval: Interval {
    tuning.times_listed(@tuning, interval)
      == if intervals.was_sung(interval, @recordings) { 1 } else { 0 }
  }

// Each recording has its own drift, but they all share their habits. `max_spread` is in cents.
pub fn Findings.of(
  take recordings: List<Recording>,
  min_examples: Int,
  max_spread: F64,
) -> Findings {
  // A copy of a performance never adds to a cluster's examples.
  proved require copies.has_no_copy(recordings)

  claim identical(result.recordings, old recordings)
  claim result.tuning.min_examples == min_examples

  drifts = recordings.map(it => drift.track(it.chords))
  found = Tuning.find(intervals.find_all(recordings), min_examples, max_spread)
  Findings { recordings, drifts, tuning: found }
}

pub fn Findings.chord_at(self, place: Place) -> read Chord {
  @recordings[place.recording].chords[place.chord]
}

pub fn Findings.drift_at(self, place: Place) -> Int? {
  drift.at_chord(@drifts[place.recording], place.chord)
}
