// Fits a straight line to an interval's sizes through a performance, and says how sure that is.
import ./intervals { Interval, Place }
import ./libm { Libm }
import ./pitch

// With fewer degrees of freedom, there's no line at all.
const min_freedom = 4

// Each slope is how many cents the interval widens by, from the start of its first chord to the end
// of its last. `interval_slope` counts every interval, and is what the director is told.
// `chord_slope` counts each chord once, so it's the one that has an error, and that's tested.
pub data Line { interval_slope: F64, chord_slope: F64, error: F64, freedom: Int }

// `time` goes from 0 to 1 over the chords in which its pair of voices sings the interval.
type Point { place: Place, time: F64, cents: F64 }

// For several pairs of voices or recordings, a slope is an average of theirs, weighted by the
// evidence.
pub fn Line.through(members: [Interval]) -> Line? {
  // Each pair of voices in each recording is compared only with itself, so that singers who merely
  // differ don't look like a trend.
  series = members.group_by(member => (member.pair, member.place.recording)).values()
  every_point = series.flat_map(sung => centered(points_of(sung)))
  points = one_for_each_chord(every_point)
  freedom = points.size - series.size - 1
  if freedom < min_freedom { return none }

  chord_slope = slope_of(points)
  error = slope_error(points, chord_slope, freedom)
  Line { interval_slope: slope_of(every_point), chord_slope, error, freedom }
}

// The chance that a steady interval would have a slope this steep.
pub fn Line.chance(self) -> F64 { chance_beyond(@chord_slope / @error, @freedom) }

// `sung` is one pair of voices in one recording.
fn points_of(sung: [Interval]) -> List<Point> {
  chords = sung.map(it => it.place.chord).sorted()
  first = chords[0]
  span = chords[chords.size - 1] + 1 - first
  sung.map(it => {
    Point {
      place: it.place,
      time: F64(it.place.chord - first) / F64(span),
      cents: pitch.in_cents(it.size),
    }
  })
}

// The slope of the best straight line through points that have been centered.
fn slope_of(points: [Point]) -> F64 {
  points.sum(point => point.time * point.cents) / points.sum(point => point.time.powi(2))
}

// It has the first point's place.
fn average(points: [Point]) -> Point {
  Point {
    place: points[0].place,
    time: points.sum(point => point.time) / F64(points.size),
    cents: points.sum(point => point.cents) / F64(points.size),
  }
}

fn centered(points: [Point]) -> List<Point> {
  mean = average(points)
  points.map(it => Point { ..it, time: it.time - mean.time, cents: it.cents - mean.cents })
}

// Two intervals of a chord share a voice, and so its error. They aren't separate evidence.
fn one_for_each_chord(take points: List<Point>) -> List<Point> {
  points.sort_by(point => (point.place.recording, point.place.chord))
  points.chunks_by(point => point.place).map(average)
}

// The standard error of the slope. The usual estimate supposes that all chords are sung equally
// loosely, and so makes too much of a shaky opening. Leaving out each chord in turn (the jackknife)
// doesn't, but is rougher. This takes the larger of the two.
fn slope_error(points: [Point], slope: F64, freedom: Int) -> F64 {
  time_squares = points.sum(point => point.time.powi(2))
  var usual = 0.0, jackknife = 0.0
  for point in points {
    residual = point.cents - slope * point.time
    usual += residual.powi(2) / F64(freedom) / time_squares
    jackknife += (point.time * residual / (time_squares - point.time.powi(2))).powi(2)
  }

  max(usual, jackknife).sqrt()
}

// The chance that Student's t is further from 0 than this, on either side. It's read from the
// normal curve at an equivalent distance, which errs a little toward caution.
fn chance_beyond(t: F64, freedom: Int) -> F64 {
  log = Libm.log2([1.0 + t.powi(2) / F64(freedom)])[0] * pitch.ln_2
  Libm.erfc([((F64(freedom) - 0.5) * log / 2.0).sqrt()])[0]
}
