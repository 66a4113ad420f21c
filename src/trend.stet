// Tells a stable habit from an interval that widens or narrows as a performance goes on, as it does
// when one voice drifts away from the others.
import ./intervals { Interval, Pair }
import ./lines { Line }

// A trend is reported if it's unlikely to be chance, and large enough to hear. The director is
// promised under one in 1,000. These add up to less than that, since a chance is only an estimate.
const max_chance_for_whole = 0.0005
const max_chance_for_parts = 0.0002
const min_change_cents = 10.0

// Fewer degrees of freedom say too little about how loosely the interval is sung.
const min_freedom = 12

// Once a habit is known to change, it takes less to tell where, since that raises no false alarm.
const max_chance_for_narrowing = 0.005

// Misfits are squared standard errors. One that's less by this much is about seven times as likely.
const clear_misfit = 4.0

// Intervals that never vary have no error at all, and nothing can be divided by that.
const min_error_cents = 1.0

// What an "isn't stable" line names: the habit as "it", a pair of voices, or a pair in one song.
pub type Subject = habit | pair(Pair) | song(pair: Pair, recording: Size)

// `cents` is how much the subject widens by, from the start of its first chord to the end of its
// last.
pub data Change { subject: Subject, cents: F64 }

// Some or all of a habit's intervals, and the line through them.
type Trend { members: List<Interval>, line: Line }

fn Trend.cents(self) -> F64 { @line.interval_slope }

// The largest change in a habit's intervals, or none if they're steady. One step decides whether
// anything changes, the next finds who makes the change, and the last names them.
pub fn change_in(habit: [Interval]) -> Change? {
  trends = evident_trends(habit).map(trend => narrowed(trend))
  largest = try trends.max_by(trend => trend.cents().abs())
  Change { subject: subject_of(largest.members, habit), cents: largest.cents() }
}

// The trends that earn a habit its mark. That's the whole habit's, or else those of its parts.
fn evident_trends(habit: [Interval]) -> List<Trend> {
  if Line.through(habit) is some(line) and is_evident(line, max_chance_for_whole) {
    return [Trend { members: habit, line }]
  }

  // Parts can hide each other, as when the middle voice rises and one third gains what the other
  // loses. They share one chance, so that many parts raise no more false alarms than a few.
  pairs: List<List<Interval>> = if is_one_song(habit) { [] } else { Division.by_pair.split(habit) }
  pairs_in_songs = Division.by_both.split(habit)
  max_chance = max_chance_for_parts / F64(pairs.size + pairs_in_songs.size)
  across = trends_in(pairs, line => is_evident(line, max_chance))
  within = trends_in(pairs_in_songs, line => is_evident(line, max_chance))

  // If a pair of voices changes across the recordings, that stands for its change in each.
  changing_pairs = across.map(trend => trend.members[0].pair)
  across + within.filter(trend => not changing_pairs.has(trend.members[0].pair))
}

// Narrows a trend down to the voices or the song that make it, if the others are steady.
fn narrowed(trend: Trend) -> Trend {
  var part = trend
  for division in Division.all {
    if changing_alone(part, division) is some(smaller) { part = smaller }
  }

  if part.members.size == trend.members.size or not is_one_song(part.members) { return part }

  // A song is only named with one pair of its voices, and so not if each has too few chords.
  clearest(trends_in(Division.by_pair.split(part.members), _ => true)) else trend
}

// Anything less than the whole habit was sung by one pair of voices.
fn subject_of(changing: [Interval], habit: [Interval]) -> Subject {
  first = changing[0]
  if changing.size == habit.size {
    :habit
  } else if is_one_song(changing) {
    :song(first.pair, first.place.recording)
  } else {
    :pair(first.pair)
  }
}

fn is_one_song(members: [Interval]) -> Bool {
  members.all(member => member.place.recording == members[0].place.recording)
}

// The ways to divide intervals into parts, in the order that they're tried.
type Division = by_pair | by_recording | by_both

// None stands for every pair of voices, or every recording.
data Part { pair: Pair? = none, recording: Size? = none }

fn Division.part_of(self, member: Interval) -> Part {
  match self {
    :by_pair => Part { pair: member.pair }
    :by_recording => Part { recording: member.place.recording }
    :by_both => Part { pair: member.pair, recording: member.place.recording }
  }
}

fn Division.split(self, members: [Interval]) -> List<List<Interval>> {
  members.group_by(member => @part_of(member)).values()
}

// The parts that have enough chords for a line, and whose line is wanted.
fn trends_in(parts: [List<Interval>], is_wanted: fn(Line) -> Bool) -> List<Trend> {
  parts.filter_map(members => {
    line = try Line.through(members)
    if is_wanted(line) { Trend { members, line } } else { none }
  })
}

// If no more than half of the parts change as the whole does, and the rest are steady, returns the
// one that changes most.
fn changing_alone(whole: Trend, division: Division) -> Trend? {
  parts = division.split(whole.members)
  max_chance = max_chance_for_narrowing / F64(parts.size)
  changing = trends_in(
    parts,
    line => line.interval_slope * whole.cents() > 0.0 and is_clear(line, max_chance),
  )
  if changing.is_empty() or 2 * changing.size > parts.size { return none }

  changed = Set.of(changing.map(trend => division.part_of(trend.members[0])))
  theirs = try Line.through(whole.members.filter(it => changed.has(division.part_of(it))))
  rest = try Line.through(whole.members.filter(it => not changed.has(division.part_of(it))))
  if is_left_behind(rest, theirs) { clearest(changing) } else { none }
}

// The one that changes most, leaving out as much as could well be luck.
fn clearest(trends: [Trend]) -> Trend? {
  trends.max_by(trend => trend.cents().abs() - 2.0 * trend.line.error)
}

// True if it's clearly likelier that the rest doesn't change that way than that it changes as much.
fn is_left_behind(rest: Line, changing: Line) -> Bool {
  along = if changing.interval_slope > 0.0 { rest.interval_slope } else { -rest.interval_slope }
  rest_variance = max(rest.error, min_error_cents).powi(2)
  misfit_if_steady = max(along, 0.0).powi(2) / rest_variance
  misfit_if_shared = (changing.interval_slope - rest.interval_slope).powi(2)
    / (rest_variance + changing.error.powi(2))
  misfit_if_steady + clear_misfit < misfit_if_shared
}

// It takes this much to mark a habit.
fn is_evident(line: Line, max_chance: F64) -> Bool {
  line.freedom >= min_freedom and is_clear(line, max_chance)
}

fn is_clear(line: Line, max_chance: F64) -> Bool {
  line.interval_slope.abs() >= min_change_cents and line.chance() < max_chance
}
