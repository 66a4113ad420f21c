// Estimates how far the whole choir has sunk or risen since a performance began.
//
// No scale is assumed. A singer comes back to the same few notes, so each passage is slid up and
// down until it best matches what that voice sang before. Pitches here are in whole cents.
import ./libm { Libm }
import ./pitch { in_cents }
import ./recording { Chord, Voice }

// Enough notes to average out their errors, and too few for much drift among them.
const chords_per_passage = 8

// A larger move from one passage to the next can't be told from a move to another note.
const max_step = 50

// A note is remembered as a bell with this spread, since it's never sung quite the same way twice.
const note_spread = 15.0
const note_reach = 45

// A voice has to come back to known notes this often in a passage. A note that was sung once
// before, two spreads away, is just familiar enough.
const min_returns = 3
const min_familiarity = 0.135

// A match is clear if the notes are this many times as likely as notes from anywhere nearby, which
// is within about half a step of a scale. Samples 10 cents apart can't step over a note's bell.
const clear_odds = 100.0
const nearby_cents: List<Int> = List.filled_by(17, at => 10 * at - 80)

// A choir may have come back just where it stopped if it's this close, since no drift is exact.
const same_pitch_cents = 20

// Up to here, it's still likelier to have waited than to have slid on to a pitch a step away.
const near_pitch_cents = 30

// A soloist who was last heard this close to where the choir's slide would lead has slid with it.
const soloist_reach = 30

// It takes these odds to believe that such a choir is really a step away. Luck often gives less.
const overwhelming_odds = 10_000.0

// How well a passage matches what came before. It takes two voices to try.
type Match = untried | doubtful | clear

// The chords from `start` up to `end`. `drift` is from the opening passage, and is negative if the
// choir is flat. It's none if too few notes came back to tell.
pub type Passage { pub start: Size, pub end: Size, pub drift: Int?, matched: Match = :untried }

// Divides a performance into passages, and returns them in order.
pub fn track(chords: [Chord]) -> List<Passage> {
  count = min(chords.size, max(2, chords.size / chords_per_passage))

  // The choir also drifts within a passage, which misleads if the notes that come back are all at
  // one end of it. So a first look finds how fast it's drifting, and the second allows for that.
  rough = follow(chords, List.filled(count, 0.0), :first)
  without_chance_matches(follow(chords, slopes_of(rough), :second))
}

// Even aimless singing matches itself roughly, and now and then clearly. So unless a third of the
// passages that were tried match clearly, none is believed.
fn without_chance_matches(take passages: List<Passage>) -> List<Passage> {
  opening = passages.find_where(passage => passage.drift is not none) else return passages
  tried = passages.count(passage => passage.matched != :untried)
  if 3 * passages.count(passage => passage.matched == :clear) < tried {
    for edit passage in passages[opening + 1..] { passage.drift = none }
  }

  passages
}

// The drift of the passage that a chord is in, if it's known.
pub fn at_chord(passages: [Passage], chord: Size) -> Int? {
  passages[passages.partition_point(passage => passage.end <= chord)].drift
}

// The first look only has to find how fast the choir is moving, so it remembers every note. The
// second gives the drift from the opening, so it remembers only notes that are tied to the opening.
// Otherwise, a choir that had jumped would match its own new pitch, and seem not to have moved.
type Look = first | second

// Measures one passage for each slope, which is its own drift in cents per chord.
fn follow(chords: [Chord], slopes: [F64], look: Look) -> List<Passage> {
  bell = note_bell()
  var memories = Voice.all.map(_ => Memory {}), passages = List<Passage>()
  var has_opened = false, trail = Trail.at(0)
  for number, slope in slopes {
    start = number * chords.size / slopes.size
    end = (number + 1) * chords.size / slopes.size
    sung = leveled(chords[start..end], slope)
    parts = parts_of(sung)

    // A solo can't be the opening, since it takes two voices to match one.
    has_two_voices = parts.count(notes => notes.size >= min_returns) >= 2
    is_opening = has_two_voices and not has_opened
    slide = whole_cents(slope * F64(sung.size))
    drift = if is_opening { some(0) } else { drift_along(trail, slide, parts, memories) }
    matched: Match = if has_two_voices and has_opened {
      match_at(drift, parts, memories)
    } else {
      :untried
    }

    passages.push(Passage { start, end, drift, matched })
    has_opened = has_opened or is_opening
    if not has_opened { continue }

    trail = if drift is some(cents) { Trail.at(cents) } else { trail.past(sung, slope, memories) }
    kept = if is_opening or look == :first { sung[..] } else { anchored(sung, memories, drift) }
    for voice, notes in parts_of(kept) {
      for note in notes { memories[voice].add(note - trail.slid_on, bell) }
    }
  }

  passages
}

// Where to look for the next passage's drift. All three are the last drift that's known, until
// there's a passage with none. Then the choir has `slid_on` at its slope, or else it has `waited`,
// and only slid while it sang. `soloist` is where a voice that sang alone was last heard.
type Trail { slid_on: Int, waited: Int, soloist: Int }

fn Trail.at(drift: Int) -> Trail { Trail { slid_on: drift, waited: drift, soloist: drift } }

// Goes on past a passage whose drift is unknown.
fn Trail.past(self, sung: [Notes], slope: F64, memories: [Memory]) -> Trail {
  resting = sung.filter(notes => notes.count(note => note is not none) < 2)
  heard = votes_near(@soloist, parts_of(resting), memories).filter_map(vote => vote)
  Trail {
    slid_on: @slid_on + whole_cents(slope * F64(sung.size)),
    waited: @waited + whole_cents(slope * F64(sung.size - resting.size)),
    soloist: heard.first() else @soloist,
  }
}

// A passage's drift. `slide` is how far the choir is expected to move in one passage.
//
// After a rest there are two places to look, and both match if they're a whole step apart. The
// nearer the choir is to where it stopped, the more it takes to believe that it slid on.
fn drift_along(trail: Trail, slide: Int, parts: [List<Int>], memories: [Memory]) -> Int? {
  waited = shared_drift(votes_near(trail.waited, parts, memories), trail.waited)
  if trail.slid_on == trail.waited { return waited }
  slid_on =
    shared_drift(votes_near(trail.slid_on, parts, memories), trail.slid_on) else return waited

  // It may come in at the very pitch of its last passage, or where its next one would have been.
  if_waited = waited else trail.waited
  moved = if_waited - trail.waited
  missed_by = max(moved - max(slide, 0), min(slide, 0) - moved)
  seems_in_place = missed_by <= same_pitch_cents
    and (trail.soloist - slid_on).abs() > soloist_reach
    and not is_between_notes(if_waited, parts, memories)

  has_slid_on = if seems_in_place {
    // A tune can go on to new notes, which are its old ones but for a step. They prove nothing.
    odds_from_known_notes(slid_on, if_waited, parts, memories) >= overwhelming_odds
  } else {
    odds = odds_at(slid_on, parts, memories) / odds_at(if_waited, parts, memories)
    odds >= if missed_by <= near_pitch_cents { clear_odds } else { 1.0 / clear_odds }
  }

  if has_slid_on { slid_on } else { waited }
}

fn votes_near(drift: Int, parts: [List<Int>], memories: [Memory]) -> List<Int?> {
  List.filled_by(parts.size, voice => memories[voice].best_shift(parts[voice], drift))
}

// True if most of these notes are close beside known ones, and no voice has sung them.
fn is_between_notes(shift: Int, parts: [List<Int>], memories: [Memory]) -> Bool {
  notes = parts.flat_map(part => part.map(note => note - shift))
  between = notes.count(note => {
    not memories.any(it => it.knows(note)) and memories.any(it => it.odds_of(note) < 1.0)
  })

  2 * between > notes.size
}

// The odds for one shift against another, from just the notes that are near known ones at both.
fn odds_from_known_notes(shift: Int, other: Int, parts: [List<Int>], memories: [Memory]) -> F64 {
  var odds = 1.0
  for voice, notes in parts {
    for note in notes {
      here = memories[voice].closeness(note - shift) else continue
      there = memories[voice].closeness(note - other) else continue
      odds *= here / there
    }
  }

  odds
}

fn match_at(drift: Int?, parts: [List<Int>], memories: [Memory]) -> Match {
  shift = drift else return :doubtful
  if odds_at(shift, parts, memories) >= clear_odds { :clear } else { :doubtful }
}

// How many times as likely these notes are to be known ones as to be from anywhere nearby.
fn odds_at(shift: Int, parts: [List<Int>], memories: [Memory]) -> F64 {
  var odds = 1.0
  for voice, notes in parts {
    for note in notes { odds *= memories[voice].odds_of(note - shift) }
  }

  odds
}

// The chords that a passage's drift is known to hold for: those from the first to the last in which
// two voices are on known notes. The choir may have jumped before or after them.
fn anchored(sung: [Notes], memories: [Memory], drift: Int?) -> [Notes] {
  shift = drift else return sung[..0]
  are_known = sung.map(notes => {
    [0, 1, 2].count(voice => notes[voice] is some(it) and memories[voice].knows(it - shift)) >= 2
  })

  first = are_known.find(true) else return sung[..0]
  last = are_known.find_last_where(is_known => is_known) else panic("there's a first")
  sung[first..last + 1]
}

// Each passage's drift in cents per chord. Where that isn't known, it's the average of the others.
fn slopes_of(passages: [Passage]) -> List<F64> {
  slopes = List.filled_by(passages.size, number => slope_around(passages, number))
  known = slopes.filter_map(slope => slope)
  average = if known.is_empty() { 0.0 } else { known.sum() / F64(known.size) }
  slopes.map(slope => slope else average)
}

// The drift in cents per chord across a passage and its neighbors.
fn slope_around(passages: [Passage], number: Size) -> F64? {
  nearby = passages[max(number - 1, 0)..min(number + 2, passages.size)]
  known = nearby.filter_map(passage => passage.drift.map(drift => (passage.start, drift)))
  if known.size < 2 { return none }

  (first_chord, first_drift) = known[0]
  (last_chord, last_drift) = known[known.size - 1]
  F64(last_drift - first_drift) / F64(last_chord - first_chord)
}

// Takes the middle one of the three voices' shifts, so one singer can't move the whole choir. A
// voice with no evidence counts as not having moved.
fn shared_drift(votes: [Int?], latest: Int) -> Int? {
  require votes.size == 3
  claim (result is none) == (votes.count(vote => vote is not none) < 2)
  claim if result is some(drift) and drift != latest {
    votes.count(
      vote => vote is some(shift) and if drift > latest { shift >= drift } else { shift <= drift }
    ) >= 2
  }

  if votes.count(vote => vote is not none) < 2 { return none }
  votes.map(vote => vote else latest).sorted()[1]
}

// A chord's pitches, in the order of Voice.
type Notes = [Int?; 3]

// A passage's chords, as they would have been sung at its middle.
fn leveled(chords: [Chord], slope: F64) -> List<Notes> {
  middle = F64(chords.size - 1) / 2.0
  List.filled_by(chords.size, at => {
    var notes: Notes = [none, none, none]
    for voice in Voice.all {
      note = chords[at].note(voice) else continue
      notes[Int(voice)] = whole_cents(in_cents(note.pitch) - slope * (F64(at) - middle))
    }

    notes
  })
}

// The notes that each voice sang.
fn parts_of(sung: [Notes]) -> List<List<Int>> {
  Voice.all.map(voice => sung.filter_map(notes => notes[Int(voice)]))
}

fn whole_cents(cents: F64) -> Int {
  cents.round().to_int() else panic("pitches and slopes are small")
}

// The heights of a note's bell, from `note_reach` cents below it to as far above.
fn note_bell() -> List<F64> {
  distances = List.filled_by(2 * note_reach + 1, at => F64(at - note_reach) / note_spread)
  Libm.exp(distances.map(distance => -0.5 * distance.powi(2)))
}

// How much one voice has sung near each pitch, with the drift taken out.
type Memory { heights: Map<Int, F64> = Map() }

fn Memory.add(edit self, note: Int, bell: [F64]) {
  for at, height in bell {
    @heights.get_or_insert(note + at - note_reach, 0.0) += height
  }
}

fn Memory.familiarity(self, note: Int) -> F64 { @heights.get(note) else 0.0 }

fn Memory.knows(self, note: Int) -> Bool { @familiarity(note) >= min_familiarity }

// How many times as familiar a note is as the pitches around it. It's 1 where nothing is known.
fn Memory.odds_of(self, note: Int) -> F64 {
  around = nearby_cents.sum(cents => @familiarity(note + cents)) / F64(nearby_cents.size)
  (min_familiarity + @familiarity(note)) / (min_familiarity + around)
}

// How well a note is in tune with a known one, however seldom that was sung. It's 1 for a perfect
// match, and none if there's no known note within reach.
fn Memory.closeness(self, note: Int) -> F64? {
  if @familiarity(note) == 0.0 { return none }

  var highest = 0.0
  for pitch in note - note_reach..=note + note_reach { highest = max(highest, @familiarity(pitch)) }
  @familiarity(note) / highest
}

// How well a shift explains these notes as known ones. It's a product, since in a sum the voice's
// favorite note would drown out the rest. The floor keeps one new note from ruling a shift out.
fn Memory.likelihood(self, notes: [Int], shift: Int) -> F64 {
  var product = 1.0
  for note in notes { product *= min_familiarity + @familiarity(note - shift) }
  product
}

// The shift near `latest` that best explains these notes as known ones, if any clearly does.
fn Memory.best_shift(self, notes: [Int], latest: Int) -> Int? {
  shifts = List.filled_by(2 * max_step + 1, at => latest - max_step + at)
  best = shifts.max_by(shift => @likelihood(notes, shift)) else panic("some shifts were tried")

  // A best shift at either end is only the slope of a match that's further away.
  if (best - latest).abs() == max_step { return none }

  returns = notes.count(note => @knows(note - best))
  if returns < min_returns { return none }

  // A voice that has been everywhere matches at every shift, which shows nothing.
  overlap = @overlap(notes, best)
  if shifts.any(shift => @overlap(notes, shift) < overlap / 2.0) { best } else { none }
}

fn Memory.overlap(self, notes: [Int], shift: Int) -> F64 {
  notes.sum(note => @familiarity(note - shift))
}
