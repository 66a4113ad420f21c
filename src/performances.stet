// Recordings, each with its own drift.
import ./drift { Passage }
import ./intervals { Place }
import ./recording { Chord, Recording }

// `drifts` has the passages of each recording.
pub type Performances {
  pub readonly recordings: List<Recording>,
  pub readonly drifts: List<List<Passage>>,
}

pub fn Performances.of(take recordings: List<Recording>) -> Performances {
  claim identical(result.recordings, old recordings)

  // Each drift is worked out from that recording's chords, and from nothing else.
  claim result.drifts.size == result.recordings.size
  claim every at in 0..result.recordings.size {
    any drift.track(chords) returned passages {
      identical(chords, result.recordings[at].chords[..]) and identical(passages, result.drifts[at])
    }
  }

  drifts = recordings.map(it => drift.track(it.chords))
  Performances { recordings, drifts }
}

pub fn Performances.chord_count(self) -> Int { @recordings.sum(it => it.chords.size) }

pub fn Performances.chord_at(self, place: Place) -> read Chord {
  @recordings[place.recording].chords[place.chord]
}

pub fn Performances.drift_at(self, place: Place) -> Int? {
  drift.at_chord(@drifts[place.recording], place.chord)
}
