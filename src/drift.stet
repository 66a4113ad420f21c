// Estimates how far the whole choir has sunk or risen since a performance began.
//
// No scale is assumed. A singer comes back to the same few notes, so each passage is slid up and
// down until it best matches what that voice sang before. Pitches here are in whole cents.
import ./matching { KnownNotes, Notes, Parts, clear_odds, parts_of }
import ./pitch { in_cents, whole_cents }
import ./recording { Chord, Voice }
import ./rests { Guesses }

// Enough notes to average out their errors, and too few for much drift among them.
const chords_per_passage = 8

// How well a passage matches what came before. It takes two voices to try.
type Match = untried | doubtful | clear

// The chords from `start` up to `end`. `drift` is from the opening passage, and is negative if the
// choir is flat. It's none if too few notes came back to tell.
pub type Passage { pub start: Size, pub end: Size, pub drift: Int?, matched: Match = :untried }

// Divides a performance into passages, and returns them in order.
pub fn track(chords: [Chord]) -> List<Passage> {
  count = min(chords.size, max(2, chords.size / chords_per_passage))

  // The choir also drifts within a passage, which misleads if the notes that come back are all at
  // one end of it. So a first look finds how fast it's drifting, and the second allows for that.
  rough = follow(chords, List.filled(count, 0.0), :first)
  without_chance_matches(follow(chords, slopes_of(rough), :second))
}

// Even aimless singing matches itself roughly, and now and then clearly. So unless a third of the
// passages that were tried match clearly, none is believed.
fn without_chance_matches(take passages: List<Passage>) -> List<Passage> {
  opening = passages.find_where(passage => passage.drift is not none) else return passages
  tried = passages.count(passage => passage.matched != :untried)
  if 3 * passages.count(passage => passage.matched == :clear) < tried {
    for edit passage in passages[opening + 1..] { passage.drift = none }
  }

  passages
}

// The drift of the passage that a chord is in, if it's known.
pub fn at_chord(passages: [Passage], chord: Size) -> Int? {
  passages[passages.partition_point(passage => passage.end <= chord)].drift
}

// The first look only has to find how fast the choir is moving, so it remembers every note. The
// second gives the drift from the opening, so it remembers only notes that are tied to the opening.
// Otherwise, a choir that had jumped would match its own new pitch, and seem not to have moved.
type Look = first | second

// Measures one passage for each slope, which is its own drift in cents per chord.
fn follow(chords: [Chord], slopes: [F64], look: Look) -> List<Passage> {
  var known = KnownNotes(), passages = List<Passage>()
  var has_opened = false, guesses = Guesses.at(0)
  for number, slope in slopes {
    start = number * chords.size / slopes.size
    end = (number + 1) * chords.size / slopes.size
    sung = leveled(chords[start..end], slope)
    parts = parts_of(sung)

    // A solo can't be the opening, since it takes two voices to match one.
    has_two_voices = matching.has_two_voices(parts)
    is_opening = has_two_voices and not has_opened
    slide = whole_cents(slope * F64(sung.size))
    drift = if is_opening { some(0) } else { guesses.find_drift(parts, slide, known) }
    matched: Match = if has_two_voices and has_opened {
      match_at(drift, parts, known)
    } else {
      :untried
    }

    passages.push(Passage { start, end, drift, matched })
    has_opened = has_opened or is_opening
    if not has_opened { continue }

    guesses = drift.map(Guesses.at) else guesses.past(sung, slope, known)
    kept = if is_opening or look == :first { sung[..] } else { anchored(sung, known, drift) }
    known.add(kept, guesses.if_sliding)
  }

  passages
}

fn match_at(drift: Int?, parts: Parts, known: KnownNotes) -> Match {
  shift = drift else return :doubtful
  if known.odds_at(shift, parts) >= clear_odds { :clear } else { :doubtful }
}

// The chords that a passage's drift is known to hold for: those from the first to the last in which
// two voices are on known notes. The choir may have jumped before or after them.
fn anchored(sung: [Notes], known: KnownNotes, drift: Int?) -> [Notes] {
  from sung

  shift = drift else return sung[..0]
  are_known = sung.map(notes => known.has_chord(shift, notes))
  first = are_known.find(true) else return sung[..0]
  last = are_known.find_last_where(is_known => is_known) else panic("there's a first")
  sung[first..last + 1]
}

// Each passage's drift in cents per chord. Where that isn't known, it's the average of the others.
fn slopes_of(passages: [Passage]) -> List<F64> {
  slopes = List.filled_by(passages.size, number => slope_around(passages, number))
  known = slopes.filter_map(slope => slope)
  average = if known.is_empty() { 0.0 } else { known.sum() / F64(known.size) }
  slopes.map(slope => slope else average)
}

// The drift in cents per chord across a passage and its neighbors.
fn slope_around(passages: [Passage], number: Size) -> F64? {
  nearby = passages[max(number - 1, 0)..min(number + 2, passages.size)]
  known = nearby.filter_map(passage => passage.drift.map(drift => (passage.start, drift)))
  if known.size < 2 { return none }

  (first_chord, first_drift) = known[0]
  (last_chord, last_drift) = known[known.size - 1]
  F64(last_drift - first_drift) / F64(last_chord - first_chord)
}

// A passage's chords, as they would have been sung at its middle.
fn leveled(chords: [Chord], slope: F64) -> List<Notes> {
  middle = F64(chords.size - 1) / 2.0
  List.filled_by(chords.size, at => {
    var notes: Notes = [none, none, none]
    for voice in Voice.all {
      note = chords[at].note(voice) else continue
      notes[Int(voice)] = whole_cents(in_cents(note.pitch) - slope * (F64(at) - middle))
    }

    notes
  })
}
