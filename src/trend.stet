// Tells a stable habit from an interval that widens or narrows as a performance goes on, as it does
// when one voice drifts away from the others.
import ./intervals { Interval, Pair }
import ./libm { Libm }
import ./pitch
import ./recording { Recording }

// A trend is reported if it's this unlikely to be chance, and large enough to hear.
const max_chance = 0.001
const min_change_cents = 10.0

// The chance comes from the normal curve, which is too trusting with fewer degrees of freedom.
const min_freedom = 12

// `time` is the fraction of its performance that had gone by.
type Point { time: F64, cents: F64 }

// How many cents these intervals widen by over the time that they're heard, or none if steady.
pub fn change_in(members: [Interval], recordings: [Recording]) -> F64? {
  // Each pair of voices in each recording is compared only with itself, so that singers who merely
  // differ don't look like a trend.
  var series = Map<(Size, Pair), List<Point>>()
  for member in members {
    place = member.place
    time = F64(place.chord) / F64(recordings[place.recording].chords.size)
    point = Point { time, cents: pitch.in_cents(member.size) }
    series.get_or_insert((place.recording, member.pair), []).push(point)
  }

  freedom = members.size - series.size - 1
  if freedom < min_freedom { return none }

  points = series.values().flat_map(each_series => centered(each_series))
  time_squares = points.sum(point => point.time.powi(2))
  slope = points.sum(point => point.time * point.cents) / time_squares

  // Evenly spaced times cover the square root of 12 standard deviations.
  change = slope * (12.0 * time_squares / F64(points.size)).sqrt()
  if change.abs() < min_change_cents { return none }

  residual_squares = points.sum(point => (point.cents - slope * point.time).powi(2))
  slope_variance = residual_squares / F64(freedom) / time_squares
  chance = Libm.erfc([slope.abs() / (2.0 * slope_variance).sqrt()])[0]
  if chance < max_chance { change } else { none }
}

fn centered(points: [Point]) -> List<Point> {
  mean_time = points.sum(point => point.time) / F64(points.size)
  mean_cents = points.sum(point => point.cents) / F64(points.size)
  points.map(point => Point { time: point.time - mean_time, cents: point.cents - mean_cents })
}
