// Made-up singing whose true tuning is known, for the other tests.
import random
import ./drift { Passage }
import ./pitch { Millicents }
import ./recording { Recording }

// A number of intervals that are normally distributed, in cents.
pub data Source { center: F64, spread: F64, count: Size }

pub fn source(center: F64, spread: F64, count: Size) -> Source { Source { center, spread, count } }

pub fn millicents(cents: F64) -> Millicents {
  (cents * 1000.0).round().to_int() else panic("a test's numbers are small")
}

// Draws each source's intervals in turn, and then some strays from anywhere in the octave.
pub fn sizes(seed: Int, sources: [Source], strays: Size = 0) -> List<Millicents> {
  var rng = random.new(seed), drawn = List<F64>()
  for from in sources {
    for _ in 0..from.count { drawn.push((from.center + from.spread * rng.normal()).abs()) }
  }

  for _ in 0..strays { drawn.push(1200.0 * rng.float()) }
  drawn.map(millicents)
}

// A step of the scale that has seven equal ones to the octave, in cents.
pub const equal_step = 1200.0 / 7.0

// A song in a scale of equal steps, as rows of bass, middle and top in cents above 110 Hz. The bass
// wanders by step, under a stack of two thirds. Each note is off by about `error` cents.
pub fn song(seed: Int, chords: Size, step: F64, error: F64) -> List<List<F64>> {
  var rng = random.new(seed), rows = List<List<F64>>(), degree = 2
  for _ in 0..chords {
    degree = (degree + rng.between(-1, 1)).clamp(0, 4)
    rows.push([0, 2, 4].map(above => F64(degree + above) * step + error * rng.normal()))
  }

  rows
}

const uneven_scale = [0, 204, 350, 498, 702, 860, 1010]

// How many cents above its first note a degree of the uneven scale is, in any octave.
pub fn uneven_degree(degree: Int) -> F64 { F64(degree / 7 * 1200 + uneven_scale[degree % 7]) }

// How many steps the middle and the top are above the bass.
const shapes = [(2, 4), (2, 4), (3, 4), (4, 7)]

// Like `song`, but its scale has steps of 146 to 204 cents, and its chords have several shapes.
pub fn varied_song(seed: Int, chords: Size, error: F64) -> List<List<F64>> {
  var rng = random.new(seed), rows = List<List<F64>>(), degree = 2
  for _ in 0..chords {
    degree = (degree + rng.between(-1, 1)).clamp(0, 4)
    (middle, top) = shapes[rng.below(shapes.size)]
    degrees = [degree, degree + middle, degree + top]
    rows.push(degrees.map(it => uneven_degree(it) + error * rng.normal()))
  }

  rows
}

// A voice that's moved by this many cents has 0 hertz, and so is silent.
pub const silence = -F64.infinity()

// Moves each voice of each chord by `cents(position, voice)`. A position goes from 0 up to 1.
pub fn bent(rows: [List<F64>], cents: fn(F64, Int) -> F64) -> List<List<F64>> {
  List.filled_by(rows.size, at => {
    List.filled_by(3, voice => rows[at][voice] + cents(F64(at) / F64(rows.size), voice))
  })
}

pub fn as_table(rows: [List<F64>]) -> Text {
  lines = rows.map(row => row.map(cents => "{110.0 * (cents / 1200.0).exp2()}").join(","))
  "bass,middle,top\n{lines.join("\n")}\n"
}

// A file of chords in hertz, which are written here with spaces between them.
pub fn chord_table(chords: Str) -> Text {
  "bass,middle,top\n" + chords.words().map(it => "{it}\n").join("")
}

// The same, but each chord starts with a cell for its piece.
pub fn tape_table(chords: Str) -> Text { "piece,{chord_table(chords)}" }

// The rows of two passages, each of which goes up through four chords and down again.
pub fn verse(chords: Str) -> Text {
  rising = chords.words().map(chord => "{chord}\n")
  (rising + rising.reversed()).join("").repeat(2)
}

// Reads a table, for a test in which its file's name and number don't matter.
pub fn recording_of(text: Str) -> Recording { Recording.parse("song", 0, text) }

pub fn passages_of(rows: [List<F64>]) -> List<Passage> {
  drift.track(recording_of(as_table(rows)).chords)
}
