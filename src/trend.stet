// Tells a stable habit from an interval that widens or narrows as a performance goes on, as it does
// when one voice drifts away from the others.
import ./intervals { Interval, Pair, Place }
import ./libm { Libm }
import ./pitch

// A trend is reported if it's unlikely to be chance, and large enough to hear. The director is
// promised under one in 1,000. These add up to less than that, since a chance is only an estimate.
const max_chance_for_whole = 0.0005
const max_chance_for_parts = 0.0002
const min_change_cents = 10.0

// Fewer degrees of freedom say too little about how loosely the interval is sung.
const min_freedom = 12

// `time` goes from 0 to 1 over the chords in which its pair of voices sings the interval.
type Point { place: Place, time: F64, cents: F64 }

// Some of a habit's intervals. None stands for every pair of voices, or every recording.
pub data Part { pair: Pair? = none, recording: Size? = none }

// `cents` is how much the part widens by, from the start of its first chord to the end of its last.
// For several pairs of voices or recordings, it's an average of theirs, weighted by the evidence.
pub data Change { within: Part, cents: F64 }

// The change in these intervals as a whole, or else the largest in any part, or none if steady.
pub fn change_in(members: [Interval]) -> Change? {
  if widening_of(members, max_chance_for_whole) is some(cents) {
    return Change { within: Part {}, cents }
  }

  // Parts can hide each other, as when the middle voice rises and one third gains what the other
  // loses. They share one chance, so that many parts raise no more false alarms than a few.
  parts = parts_of(members)
  changes = parts.filter_map((within, sung) => {
    cents = try widening_of(sung, max_chance_for_parts / F64(parts.size))
    Change { within, cents }
  })

  changes.max_by(change => change.cents.abs())
}

// What each pair of voices sang in each recording, and in all of them if there are several.
fn parts_of(members: [Interval]) -> Map<Part, List<Interval>> {
  has_several = members.any(member => member.place.recording != members[0].place.recording)
  var parts = Map<Part, List<Interval>>()
  for member in members {
    pair = member.pair
    parts.get_or_insert(Part { pair, recording: member.place.recording }, []).push(member)
    if has_several { parts.get_or_insert(Part { pair }, []).push(member) }
  }

  parts
}

// How many cents these intervals widen by together, or none if that's small or could be chance.
fn widening_of(members: [Interval], max_chance: F64) -> F64? {
  // Each pair of voices in each recording is compared only with itself, so that singers who merely
  // differ don't look like a trend.
  series = members.group_by(member => (member.place.recording, member.pair)).values()
  every_point = series.flat_map(sung => centered(points_of(sung)))
  points = one_for_each_chord(every_point)
  freedom = points.size - series.size - 1
  if freedom < min_freedom { return none }

  change = slope_of(every_point)
  if change.abs() < min_change_cents { return none }

  slope = slope_of(points)
  chance = chance_beyond(slope / slope_error(points, slope, freedom), freedom)
  if chance < max_chance { change } else { none }
}

// `sung` is one pair of voices in one recording.
fn points_of(sung: [Interval]) -> List<Point> {
  chords = sung.map(it => it.place.chord).sorted()
  first = chords[0]
  span = chords[chords.size - 1] + 1 - first
  sung.map(it => {
    Point {
      place: it.place,
      time: F64(it.place.chord - first) / F64(span),
      cents: pitch.in_cents(it.size),
    }
  })
}

// The slope of the best straight line through points that have been centered.
fn slope_of(points: [Point]) -> F64 {
  points.sum(point => point.time * point.cents) / points.sum(point => point.time.powi(2))
}

// It has the first point's place.
fn average(points: [Point]) -> Point {
  Point {
    place: points[0].place,
    time: points.sum(point => point.time) / F64(points.size),
    cents: points.sum(point => point.cents) / F64(points.size),
  }
}

fn centered(points: [Point]) -> List<Point> {
  mean = average(points)
  points.map(it => Point { ..it, time: it.time - mean.time, cents: it.cents - mean.cents })
}

// Two intervals of a chord share a voice, and so its error. They aren't separate evidence.
fn one_for_each_chord(take points: List<Point>) -> List<Point> {
  points.sort_by(point => (point.place.recording, point.place.chord))
  points.chunks_by(point => point.place).map(average)
}

// The standard error of the slope. The usual estimate supposes that all chords are sung equally
// loosely, and so makes too much of a shaky opening. Leaving out each chord in turn (the jackknife)
// doesn't, but is rougher. This takes the larger of the two.
fn slope_error(points: [Point], slope: F64, freedom: Int) -> F64 {
  time_squares = points.sum(point => point.time.powi(2))
  var usual = 0.0, jackknife = 0.0
  for point in points {
    residual = point.cents - slope * point.time
    usual += residual.powi(2) / F64(freedom) / time_squares
    jackknife += (point.time * residual / (time_squares - point.time.powi(2))).powi(2)
  }

  max(usual, jackknife).sqrt()
}

// The chance that Student's t is further from 0 than this, on either side. It's read from the
// normal curve at an equivalent distance, which errs a little toward caution.
fn chance_beyond(t: F64, freedom: Int) -> F64 {
  log = Libm.log2([1.0 + t.powi(2) / F64(freedom)])[0] * pitch.ln_2
  Libm.erfc([((F64(freedom) - 0.5) * log / 2.0).sqrt()])[0]
}
