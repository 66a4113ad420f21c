// Made-up singing whose true tuning is known, for the other tests.
import random
import ./pitch { Millicents }

// A number of intervals that are normally distributed, in cents.
pub data Source { center: F64, spread: F64, count: Size }

pub fn source(center: F64, spread: F64, count: Size) -> Source { Source { center, spread, count } }

pub fn millicents(cents: F64) -> Millicents {
  (cents * 1000.0).round().to_int() else panic("a test's numbers are small")
}

// Draws each source's intervals in turn, and then some strays from anywhere in the octave.
pub fn sizes(seed: Int, sources: [Source], strays: Size = 0) -> List<Millicents> {
  var rng = random.new(seed), drawn = List<F64>()
  for from in sources {
    for _ in 0..from.count { drawn.push((from.center + from.spread * rng.normal()).abs()) }
  }

  for _ in 0..strays { drawn.push(1200.0 * rng.float()) }
  drawn.map(millicents)
}
