// Tells a stable habit from an interval that widens or narrows as a performance goes on, as it does
// when one voice drifts away from the others.
import ./intervals { Interval, Pair }
import ./lines { Line }

// A trend is reported if it's unlikely to be chance, and large enough to hear. The director is
// promised under one in 1,000. These add up to less than that, since a chance is only an estimate.
const max_chance_for_whole = 0.0005
const max_chance_for_parts = 0.0002
const min_change_cents = 10.0

// Fewer degrees of freedom say too little about how loosely the interval is sung.
const min_freedom = 12

// Once a habit is known to change, it takes less to tell where, since that raises no false alarm.
const max_chance_for_tracing = 0.005

// Misfits are squared standard errors. One that's less by this much is about seven times as likely.
const clear_misfit = 4.0

// Intervals that never vary have no error at all, and nothing can be divided by that.
const min_error_cents = 1.0

// Some of a habit's intervals. None stands for every pair of voices, or every recording.
pub data Part { pair: Pair? = none, recording: Size? = none }

// `cents` is how much the part widens by, from the start of its first chord to the end of its last.
// For several pairs of voices or recordings, it's an average of theirs, weighted by the evidence.
pub data Change { within: Part, cents: F64 }

// The change in these intervals as a whole, or else the largest in any part, or none if steady.
pub fn change_in(members: [Interval]) -> Change? {
  if trend_of(members, max_chance_for_whole) is some(line) {
    return traced(Change { within: Part {}, cents: line.interval_slope }, members)
  }

  // Parts can hide each other, as when the middle voice rises and one third gains what the other
  // loses. They share one chance, so that many parts raise no more false alarms than a few.
  parts = parts_of(members)
  changes = parts.filter_map((within, sung) => {
    line = try trend_of(sung, max_chance_for_parts / F64(parts.size))
    Change { within, cents: line.interval_slope }
  })

  // If a pair of voices changes across the recordings, that stands for its change in each.
  across = changes.filter(change => change.within.recording is none)
  others = changes.filter(change => not across.any(it => it.within.pair == change.within.pair))
  (across + others)
    .map(change => traced(change, parts.get(change.within) else panic("it's one of the parts")))
    .max_by(change => change.cents.abs())
}

// Narrows a change in these intervals down to the voices or the recording that make it, if the
// others are steady.
fn traced(change: Change, members: [Interval]) -> Change {
  var sung = copy members, cents = change.cents
  for division in Division.all {
    (group, line) = changing_alone(sung, division, cents) else continue
    sung = group
    cents = line.interval_slope
  }

  if sung.size == members.size and change.within == (Part {}) { return change }

  recording = sung[0].place.recording
  if sung.any(it => it.place.recording != recording) {
    return Change { within: Part { pair: sung[0].pair }, cents }
  }

  // A recording is named with one pair of its voices.
  (group, line) = clearest(with_lines(sung, :by_pair)) else return change
  Change { within: Part { pair: group[0].pair, recording }, cents: line.interval_slope }
}

type Division = by_pair | by_recording | by_both

fn Division.part_of(self, member: Interval) -> Part {
  match self {
    :by_pair => Part { pair: member.pair }
    :by_recording => Part { recording: member.place.recording }
    :by_both => Part { pair: member.pair, recording: member.place.recording }
  }
}

// The groups that have enough chords for a line.
fn with_lines(members: [Interval], division: Division) -> List<(List<Interval>, Line)> {
  groups = members.group_by(member => division.part_of(member)).values()
  groups.filter_map(group => Line.through(group).map(line => (group, line)))
}

// The one that changes most, leaving out as much as could well be luck.
fn clearest(groups: [(List<Interval>, Line)]) -> (List<Interval>, Line)? {
  groups.max_by(((_, line)) => line.interval_slope.abs() - 2.0 * line.error)
}

// If no more than half of the groups change in the direction of `cents`, and the rest are steady,
// returns the one that changes most.
fn changing_alone(members: [Interval], division: Division, cents: F64) -> (List<Interval>, Line)? {
  count = Set.of(members.map(member => division.part_of(member))).size
  changing = with_lines(members, division).filter(((_, line)) => {
    line.interval_slope * cents > 0.0 and is_clear(line, max_chance_for_tracing / F64(count))
  })

  if changing.is_empty() or 2 * changing.size > count { return none }

  parts = Set.of(changing.map(((group, _)) => division.part_of(group[0])))
  theirs = try Line.through(members.filter(it => parts.has(division.part_of(it))))
  rest = try Line.through(members.filter(it => not parts.has(division.part_of(it))))
  if is_left_behind(rest, theirs) { clearest(changing) } else { none }
}

// True if it's clearly likelier that the rest doesn't change that way than that it changes as much.
fn is_left_behind(rest: Line, changing: Line) -> Bool {
  along = if changing.interval_slope > 0.0 { rest.interval_slope } else { -rest.interval_slope }
  rest_variance = max(rest.error, min_error_cents).powi(2)
  misfit_if_steady = max(along, 0.0).powi(2) / rest_variance
  misfit_if_shared = (changing.interval_slope - rest.interval_slope).powi(2)
    / (rest_variance + changing.error.powi(2))
  misfit_if_steady + clear_misfit < misfit_if_shared
}

// What each pair of voices sang in each recording, and in all of them if there are several.
fn parts_of(members: [Interval]) -> Map<Part, List<Interval>> {
  has_several = members.any(member => member.place.recording != members[0].place.recording)
  var parts = Map<Part, List<Interval>>()
  for member in members {
    pair = member.pair
    parts.get_or_insert(Part { pair, recording: member.place.recording }, []).push(member)
    if has_several { parts.get_or_insert(Part { pair }, []).push(member) }
  }

  parts
}

// How these intervals widen together, or none if that's small or could be chance.
fn trend_of(members: [Interval], max_chance: F64) -> Line? {
  line = try Line.through(members)
  if line.freedom >= min_freedom and is_clear(line, max_chance) { line } else { none }
}

fn is_clear(line: Line, max_chance: F64) -> Bool {
  line.interval_slope.abs() >= min_change_cents and line.chance() < max_chance
}
