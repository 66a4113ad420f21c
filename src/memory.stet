// What one voice has sung so far, and how well new notes fit that. Pitches are in whole cents.
import ./libm { Libm }

// A larger move from one passage to the next can't be told from a move to another note.
const max_step = 50

// A note is remembered as a bell with this spread, since it's never sung quite the same way twice.
const note_spread = 15.0
const note_reach = 45

// A voice has to come back to known notes this often in a passage. A note that was sung once
// before, two spreads away, is just familiar enough.
pub const min_returns = 3
const min_familiarity = 0.135

// A note is compared with the pitches within about half a step of a scale. Samples 10 cents apart
// can't step over a note's bell.
const nearby_cents: List<Int> = List.filled_by(17, at => 10 * at - 80)

// The heights of a note's bell, from `note_reach` cents below it to as far above.
pub fn note_bell() -> List<F64> {
  distances = List.filled_by(2 * note_reach + 1, at => F64(at - note_reach) / note_spread)
  Libm.exp(distances.map(distance => -0.5 * distance.powi(2)))
}

// How much one voice has sung near each pitch, with the drift taken out.
pub type Memory { heights: Map<Int, F64> }

pub fn Memory.new() -> Memory { Memory { heights: Map() } }

pub fn Memory.add(edit self, note: Int, bell: [F64]) {
  for at, height in bell {
    @heights.get_or_insert(note + at - note_reach, 0.0) += height
  }
}

fn Memory.familiarity(self, note: Int) -> F64 { @heights.get(note) else 0.0 }

pub fn Memory.knows(self, note: Int) -> Bool { @familiarity(note) >= min_familiarity }

// How many times as familiar a note is as the pitches around it. It's 1 where nothing is known.
pub fn Memory.odds_of(self, note: Int) -> F64 {
  around = nearby_cents.sum(cents => @familiarity(note + cents)) / F64(nearby_cents.size)
  (min_familiarity + @familiarity(note)) / (min_familiarity + around)
}

// How well a note is in tune with a known one, however seldom that was sung. It's 1 for a perfect
// match, and none if there's no known note within reach.
pub fn Memory.closeness(self, note: Int) -> F64? {
  if @familiarity(note) == 0.0 { return none }

  var highest = 0.0
  for pitch in note - note_reach..=note + note_reach { highest = max(highest, @familiarity(pitch)) }
  @familiarity(note) / highest
}

// How well a shift explains these notes as known ones. It's a product, since in a sum the voice's
// favorite note would drown out the rest. The floor keeps one new note from ruling a shift out.
fn Memory.likelihood(self, notes: [Int], shift: Int) -> F64 {
  var product = 1.0
  for note in notes { product *= min_familiarity + @familiarity(note - shift) }
  product
}

// The shift near `latest` that best explains these notes as known ones, if any clearly does.
pub fn Memory.best_shift(self, notes: [Int], latest: Int) -> Int? {
  shifts = List.filled_by(2 * max_step + 1, at => latest - max_step + at)
  best = shifts.max_by(shift => @likelihood(notes, shift)) else panic("some shifts were tried")

  // A best shift at either end is only the slope of a match that's further away.
  if (best - latest).abs() == max_step { return none }

  returns = notes.count(note => @knows(note - best))
  if returns < min_returns { return none }

  // A voice that has been everywhere matches at every shift, which shows nothing.
  overlap = @overlap(notes, best)
  if shifts.any(shift => @overlap(notes, shift) < overlap / 2.0) { best } else { none }
}

fn Memory.overlap(self, notes: [Int], shift: Int) -> F64 {
  notes.sum(note => @familiarity(note - shift))
}
