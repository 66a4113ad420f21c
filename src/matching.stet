// Matches a passage with what all three voices sang before. Pitches are in whole cents, and a shift
// is a drift that's being tried.
import ./memory { Memory }
import ./recording { Voice }

// A match is clear if the notes are this many times as likely as notes from anywhere nearby.
pub const clear_odds = 100.0

// A chord's pitches, in the order of Voice.
pub type Notes = [Int?; 3]

// The notes that each voice sang, in the order of Voice.
pub type Parts = List<List<Int>>

pub fn parts_of(sung: [Notes]) -> Parts {
  Voice.all.map(voice => sung.filter_map(notes => notes[Int(voice)]))
}

// True if two voices sang enough notes to be matched.
pub fn has_two_voices(parts: Parts) -> Bool {
  parts.count(notes => notes.size >= memory.min_returns) >= 2
}

// Each voice's memory, in the order of Voice.
pub type KnownNotes { memories: List<Memory>, bell: List<F64> }

pub fn KnownNotes.new() -> KnownNotes {
  KnownNotes { memories: Voice.all.map(_ => Memory()), bell: memory.note_bell() }
}

pub fn KnownNotes.add(edit self, sung: [Notes], drift: Int) {
  for voice, notes in parts_of(sung) {
    for note in notes { @memories[voice].add(note - drift, @bell) }
  }
}

// The shift near a guess that two or three of the voices agree on.
pub fn KnownNotes.drift_near(self, guess: Int, parts: Parts) -> Int? {
  shared_drift(@votes_near(guess, parts), guess)
}

// Each voice's own best shift near a guess.
pub fn KnownNotes.votes_near(self, guess: Int, parts: Parts) -> List<Int?> {
  List.filled_by(parts.size, voice => @memories[voice].best_shift(parts[voice], guess))
}

// Takes the middle one of the three voices' shifts, so one singer can't move the whole choir. A
// voice with no evidence counts as not having moved.
fn shared_drift(votes: [Int?], latest: Int) -> Int? {
  require votes.size == 3
  claim (result is none) == (votes.count(vote => vote is not none) < 2)
  claim if result is some(drift) and drift != latest {
    votes.count(
      vote => vote is some(shift) and if drift > latest { shift >= drift } else { shift <= drift }
    ) >= 2
  }

  if votes.count(vote => vote is not none) < 2 { return none }
  votes.map(vote => vote else latest).sorted()[1]
}

// How many times as likely these notes are to be known ones as to be from anywhere nearby.
pub fn KnownNotes.odds_at(self, shift: Int, parts: Parts) -> F64 {
  var odds = 1.0
  for voice, notes in parts {
    for note in notes { odds *= @memories[voice].odds_of(note - shift) }
  }

  odds
}

// The odds for one shift against another, from just the notes that are near known ones at both.
pub fn KnownNotes.odds_without_new_notes(self, shift: Int, other: Int, parts: Parts) -> F64 {
  var odds = 1.0
  for voice, notes in parts {
    for note in notes {
      here = @memories[voice].closeness(note - shift) else continue
      there = @memories[voice].closeness(note - other) else continue
      odds *= here / there
    }
  }

  odds
}

// True if most of these notes are close beside known ones, and no voice has sung them.
pub fn KnownNotes.is_between_notes(self, shift: Int, parts: Parts) -> Bool {
  notes = parts.flat_map(part => part.map(note => note - shift))
  between = notes.count(note => {
    not @memories.any(it => it.knows(note)) and @memories.any(it => it.odds_of(note) < 1.0)
  })

  2 * between > notes.size
}

// True if two of the chord's voices are on notes that they've sung before.
pub fn KnownNotes.has_chord(self, shift: Int, notes: Notes) -> Bool {
  [0, 1, 2].count(voice => notes[voice] is some(it) and @memories[voice].knows(it - shift)) >= 2
}
