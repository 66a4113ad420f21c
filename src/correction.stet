// Finds the voice that put a chord out of tune, where its intervals can tell.
import ./intervals { Pair, gap }
import ./pitch { Millicents }
import ./recording { Chord, Voice }
import ./standard { Judgment, Standard }

// `total_error` adds up how far the voice's two intervals are from their targets. Plus is sharp.
pub data Correction { voice: Voice, total_error: Millicents }

// The voice's error, which is the average for its two intervals.
pub fn Correction.cents(self) -> F64 { pitch.in_cents(@total_error) / 2.0 }

fn judgment_on(chord: Chord, pair: Pair, taught: Standard) -> Judgment? {
  // It's the judgment that the same interval has in the totals and the list.
  claim if gap(chord, pair) is some(size) {
    result == taught.judge(pair, size)
  } else {
    result is none
  }

  taught.judge(pair, try gap(chord, pair))
}

spec type Lean = sharp | flat | neither

spec fn sings_in(voice: Voice, pair: Pair) -> Bool { pair.first == voice or pair.second == voice }

// What a pair's interval says about one of its voices.
spec fn lean_of(chord: Chord, voice: Voice, pair: Pair, taught: Standard) -> Lean {
  own = chord.note(voice) else return :neither
  other =
    chord.note(if pair.first == voice { pair.second } else { pair.first }) else return :neither
  judgment = judgment_on(chord, pair, taught) else return :neither
  match judgment.verdict {
    :wide if own.pitch > other.pitch => :sharp
    :wide if own.pitch < other.pitch => :flat
    :narrow if own.pitch > other.pitch => :flat
    :narrow if own.pitch < other.pitch => :sharp
    else => :neither
  }
}

// Both of the voice's intervals say so, and the interval of the other two is in tune.
spec fn is_off(chord: Chord, voice: Voice, lean: Lean, taught: Standard) -> Bool {
  every pair: Pair {
    if sings_in(voice, pair) {
      lean_of(chord, voice, pair, taught) == lean
    } else {
      judgment_on(chord, pair, taught)?.verdict == :in_tune
    }
  }
}

// How far a pair's interval would be from its target, if one of its voices were lowered. Amounts
// are doubled, so that the average of two errors is a whole number.
spec fn doubled_miss(
  chord: Chord,
  voice: Voice,
  pair: Pair,
  taught: Standard,
  lowered: Int,
) -> Int {
  if not sings_in(voice, pair) { return 0 }
  own = chord.note(voice) else return 0
  other = chord.note(if pair.first == voice { pair.second } else { pair.first }) else return 0
  judgment = judgment_on(chord, pair, taught) else return 0
  ((2 * own.pitch - lowered - 2 * other.pitch).abs() - 2 * judgment.target.size).abs()
}

spec fn doubled_misses(chord: Chord, voice: Voice, taught: Standard, lowered: Int) -> Int {
  doubled_miss(chord, voice, :bass_middle, taught, lowered)
    + doubled_miss(chord, voice, :middle_top, taught, lowered)
    + doubled_miss(chord, voice, :bass_top, taught, lowered)
}

pub fn find(chord: Chord, taught: Standard) -> Correction? {
  // A voice is named just when its two intervals agree, and the third is in tune.
  claim if result is none {
    every voice: Voice {
      not is_off(chord, voice, :sharp, taught) and not is_off(chord, voice, :flat, taught)
    }
  }

  claim if result is some(found) {
    is_off(chord, found.voice, if found.total_error > 0 { :sharp } else { :flat }, taught)
      and 2 * found.total_error.abs() == doubled_misses(chord, found.voice, taught, 0)
  }

  // A singer who takes the advice always brings her two intervals nearer their targets in total.
  claim if result is some(found) {
    doubled_misses(chord, found.voice, taught, found.total_error)
      < doubled_misses(chord, found.voice, taught, 0)
  }

  good = try Pair.all.first_where(pair => judgment_on(chord, pair, taught)?.verdict == :in_tune)
  (voice, one, other) = outside(good)
  first = try error_in(chord, voice, one, taught)
  second = try error_in(chord, voice, other, taught)
  if (first > 0) != (second > 0) { return none }
  Correction { voice, total_error: first + second }
}

// The voice that isn't in a pair, and the two pairs that it's in.
table outside(pair: Pair) -> (Voice, Pair, Pair) {
  :bass_middle => (:top, :middle_top, :bass_top)
  :middle_top  => (:bass, :bass_middle, :bass_top)
  :bass_top    => (:middle, :bass_middle, :middle_top)
}

// How sharp a pair's interval makes one of its voices. It's none if it says neither sharp nor flat.
fn error_in(chord: Chord, voice: Voice, pair: Pair, taught: Standard) -> Millicents? {
  judgment = try judgment_on(chord, pair, taught)
  own = try chord.note(voice)
  other = try chord.note(if pair.first == voice { pair.second } else { pair.first })
  if judgment.verdict == :in_tune or own.pitch == other.pitch { return none }

  excess = (own.pitch - other.pitch).abs() - judgment.target.size
  if own.pitch > other.pitch { excess } else { -excess }
}

// A choir that has sunk or risen as a whole is told just the same.
pub proof fn drift_changes_no_advice(
  before: Chord,
  after: Chord,
  drift: Millicents,
  taught: Standard,
) {
  require every voice: Voice {
    match (before.note(voice), after.note(voice)) {
      (some(earlier), some(later)) => later.pitch == earlier.pitch + drift
      (none, none) => true
      else => false
    }
  }

  claim every pair: Pair {
    judgment_on(after, pair, taught) == judgment_on(before, pair, taught)
  }

  claim find(after, taught) == find(before, taught)
}
