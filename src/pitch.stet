// Frequencies, and the logarithmic scale on which intervals are measured.
import ./libm { Libm }

// Nobody sings outside this range, so a number that's outside it is a mistake.
pub type Hertz = F64 where 20.0 <= it <= 5000.0

// A pitch, or the distance between two, in thousandths of a cent. An octave has 1,200 cents. That's
// far finer than any measurement, and unlike floats, whole numbers add and subtract exactly.
pub type Millicents = Int

pub const cent: Millicents = 1000
const cents_per_octave = 1200.0
pub const ln_2 = 0.6931471805599453

// A distance above 1 Hz. 20 hertz is 5,186 cents above that, and 5,000 hertz is 14,745.
pub type Pitch = Millicents where 5_000_000 <= it <= 15_000_000

pub fn pitches_of(frequencies: [Hertz]) -> List<Pitch> {
  claim result.size == frequencies.size

  Libm.log2(frequencies.map(hertz => F64(hertz))).map(octaves => {
    millicents = (octaves * cents_per_octave * F64(cent)).round().to_int()
      else panic("the logarithm of a frequency is finite")
    Pitch.of(millicents) else panic("a frequency is from 20 to 5,000 hertz")
  })
}

pub fn in_cents(distance: Millicents) -> F64 {
  // Every size that's printed comes through here, so this mustn't round it to any scale.
  claim identical(result, F64(distance) / 1000.0)

  F64(distance) / F64(cent)
}

pub fn nearest_cent(distance: Millicents) -> Int { (distance + cent / 2).floor_div(cent) }

pub fn whole_cents(cents: F64) -> Int {
  cents.round().to_int() else panic("pitches and slopes are small")
}

// Moves a frequency up by some cents, or down if they're negative.
pub fn transposed(hertz: Hertz, cents: Int) -> F64 { hertz * ratios_of([F64(cents)])[0] }

// What a frequency is multiplied by, to move it up by each of these numbers of cents.
pub fn ratios_of(moves: [F64]) -> List<F64> {
  claim result.size == moves.size

  Libm.exp(moves.map(cents => ln_2 * cents / cents_per_octave))
}
