// The gaps between voices that sound together.
import ./pitch { Millicents }
import ./recording { Chord, Recording, Voice }

pub table Pair | first: Voice | second: Voice | title: Str {
  bass_middle  | :bass        | :middle       | "bass-middle"
  middle_top   | :middle      | :top          | "middle-top"
  bass_top     | :bass        | :top          | "bass-top"
}

// A chord's position in its recording, and that recording's position among all of them.
pub data Place { recording: Size, chord: Size }

pub data Interval { place: Place, pair: Pair, size: Millicents }

// The distance between two voices, whichever is higher, or none if either is silent.
pub fn gap(chord: Chord, pair: Pair) -> Millicents? {
  claim (result is none) == (chord.note(pair.first) is none or chord.note(pair.second) is none)

  // It's just what was sung: neither rounded to a scale, nor folded into one octave.
  claim if result is some(size)
      and chord.note(pair.first) is some(one)
      and chord.note(pair.second) is some(other) {
    size >= 0 and (one.pitch + size == other.pitch or other.pitch + size == one.pitch)
  }

  first = try chord.note(pair.first)
  second = try chord.note(pair.second)
  (second.pitch - first.pitch).abs()
}

pub spec fn was_sung(interval: Interval, recordings: [Recording]) -> Bool {
  place = interval.place
  place.recording < recordings.size
    and place.chord < recordings[place.recording].chords.size
    and gap(recordings[place.recording].chords[place.chord], interval.pair) == interval.size
}

// Lists every usable interval, in the order sung.
pub fn find_all(recordings: [Recording]) -> List<Interval> {
  // Each interval that was sung is listed once, and nothing else is.
  claim every interval: Interval {
    result.count(it => it == interval) == if was_sung(interval, recordings) { 1 } else { 0 }
  }

  var found = List<Interval>()
  for r, recording in recordings {
    // The earlier recordings are listed in full, and nothing else is yet.
    invariant every interval: Interval {
      is_done = interval.place.recording < r
      found.count(it => it == interval)
        == if is_done and was_sung(interval, recordings) { 1 } else { 0 }
    }

    for c, chord in recording.chords {
      invariant every interval: Interval {
        is_done = (interval.place.recording, interval.place.chord) < (r, c)
        found.count(it => it == interval)
          == if is_done and was_sung(interval, recordings) { 1 } else { 0 }
      }

      place = Place { recording: r, chord: c }
      for pair in Pair.all {
        size = gap(chord, pair) else continue
        found.push(Interval { place, pair, size })
      }
    }
  }

  found
}

// Drift can't disturb an interval: if the whole choir moves by the same amount, every gap stays.
pub proof fn drift_leaves_gaps_alone(before: Chord, after: Chord, drift: Millicents, pair: Pair) {
  require every voice: Voice {
    match (before.note(voice), after.note(voice)) {
      (some(earlier), some(later)) => later.pitch == earlier.pitch + drift
      (none, none) => true
      else => false
    }
  }

  claim gap(after, pair) == gap(before, pair)
}
