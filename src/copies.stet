// Finds a performance that was given twice, since each of its examples would count twice.
import ./intervals { Pair }
import ./recording { Chord, Recording, Voice }

// A copy has its original's frequencies and silences, in the same voices and the same order. A
// recording with no usable interval has no example to add, and so is never a copy.
spec fn is_copy(later: Recording, earlier: Recording) -> Bool {
  ours = later.chords.filter(is_sung)
  theirs = earlier.chords.filter(is_sung)
  later.chords.any(has_interval)
    and ours.size == theirs.size
    and every at in 0..ours.size { sound_alike(ours[at], theirs[at]) }
}

spec fn sound_alike(one: Chord, other: Chord) -> Bool {
  every voice: Voice { one.note(voice)?.hertz == other.note(voice)?.hertz }
}

pub spec fn has_no_copy(recordings: [Recording]) -> Bool {
  every later in 0..recordings.size {
    every earlier in 0..later { not is_copy(recordings[later], recordings[earlier]) }
  }
}

fn is_sung(chord: Chord) -> Bool {
  // A solo counts, in any voice.
  claim result == Voice.all.any(voice => chord.note(voice) is not none)

  chord.notes.any(note => note is not none)
}

fn has_interval(chord: Chord) -> Bool {
  claim result == (chord.notes.count(note => note is not none) >= 2)

  Pair.all.any(pair => intervals.gap(chord, pair) is not none)
}

// The positions of a copy, and of the recording that it repeats.
pub data Repeat { later: Size, earlier: Size }

// Finds the first recording that's a copy of an earlier one, with one look at each.
pub fn find_first(recordings: [Recording]) -> Repeat? {
  claim if result is none { has_no_copy(recordings) }
  claim if result is some(found) {
    found.earlier < found.later < recordings.size
      and is_copy(recordings[found.later], recordings[found.earlier])
      and has_no_copy(recordings[..found.later])
  }

  var seen = Map<List<ChordKey>, Size>()
  for later, recording in recordings {
    // There's no copy so far, and `seen` has just the keys of the earlier recordings.
    invariant has_no_copy(recordings[..later])
    invariant every key, at in seen { at < later and key == key_of(recordings[at]) }
    invariant every at in 0..later { seen.has(key_of(recordings[at])) }

    prove every earlier in recordings {
      is_copy(recording, earlier)
        == (recording.chords.any(has_interval) and key_of(recording) == key_of(earlier))
    } by {
      keys_tell_copies(recording, earlier)
    }

    key = key_of(recording)
    if seen.get(key) is some(earlier) and recording.chords.any(has_interval) {
      return Repeat { later, earlier }
    }

    seen[key] = later
  }

  none
}

// A float can't be a key, so this has the bits of each voice's frequency. A pitch wouldn't do,
// since two frequencies can be rounded to the same one.
pub type ChordKey = [u64?; 3]

pub fn key_of(recording: Recording) -> List<ChordKey> {
  recording.chords.filter(is_sung).map(chord => chord_key(chord))
}

fn chord_key(chord: Chord) -> ChordKey {
  [bits_of(chord, :bass), bits_of(chord, :middle), bits_of(chord, :top)]
}

fn bits_of(chord: Chord, voice: Voice) -> u64? { chord.note(voice).map(note => note.hertz.bits()) }

proof fn chord_keys_agree(one: Chord, other: Chord) {
  claim sound_alike(one, other) == (chord_key(one) == chord_key(other))
}

proof fn keys_tell_copies(later: Recording, earlier: Recording) {
  claim is_copy(later, earlier)
    == (later.chords.any(has_interval) and key_of(later) == key_of(earlier))

  ours = later.chords.filter(is_sung)
  theirs = earlier.chords.filter(is_sung)
  if ours.size == theirs.size {
    prove every at in 0..ours.size {
      sound_alike(ours[at], theirs[at]) == (key_of(later)[at] == key_of(earlier)[at])
    } by {
      chord_keys_agree(ours[at], theirs[at])
    }
  }
}
