// Finds a performance that was given twice, since each of its examples would count twice.
import ./intervals { Pair }
import ./recording { Chord, Recording, Voice }

// A copy has its original's frequencies and silences, in the same voices and the same order. A
// recording with no usable interval has no example to add, and so is never a copy.
spec fn is_copy(later: Recording, earlier: Recording) -> Bool {
  ours = later.chords.filter(is_sung)
  theirs = earlier.chords.filter(is_sung)
  later.chords.any(has_interval)
    and ours.size == theirs.size
    and every at in 0..ours.size { sound_alike(ours[at], theirs[at]) }
}

spec fn sound_alike(one: Chord, other: Chord) -> Bool {
  every voice: Voice { one.note(voice)?.hertz == other.note(voice)?.hertz }
}

pub spec fn has_no_copy(recordings: [Recording]) -> Bool {
  every later in 0..recordings.size {
    every earlier in 0..later { not is_copy(recordings[later], recordings[earlier]) }
  }
}

fn is_sung(chord: Chord) -> Bool {
  // A solo counts, in any voice.
  claim result == Voice.all.any(voice => chord.note(voice) is not none)

  chord.notes.any(note => note is not none)
}

fn has_interval(chord: Chord) -> Bool {
  claim result == (chord.notes.count(note => note is not none) >= 2)

  Pair.all.any(pair => intervals.gap(chord, pair) is not none)
}
