// Gathers the intervals into clusters, and decides which clusters count as habits.
import ./intervals { Interval, Pair }
import ./clustering
import ./pitch { Millicents }

pub type Cluster { pub readonly members: List<Interval>, pub readonly center: Millicents }
  claim @members.size > 0

  // Nothing is snapped: the center is the average of what was sung, to half a thousandth of a cent.
  claim 2 * (@center * @members.size - @members.sum(member => member.size)).abs() <= @members.size

fn Cluster.of(take members: List<Interval>) -> Cluster {
  require members.size > 0
  claim result.members == old members

  center = average_size(members)
  Cluster { members, center }
}

pub fn average_size(sung: [Interval]) -> Millicents {
  require sung.size > 0
  claim 2 * (result * sung.size - sung.sum(it => it.size)).abs() <= sung.size

  (2 * sung.sum(it => it.size) + sung.size).floor_div(2 * sung.size)
}

// The standard deviation of the members, in cents.
pub fn Cluster.spread(self) -> F64 {
  if @members.size == 1 { return 0.0 }
  squares = @members.sum(member => pitch.in_cents(member.size - @center).powi(2))
  (squares / F64(@members.size - 1)).sqrt()
}

// The part of the cluster that one pair of voices sang, if they sang any.
pub fn Cluster.sung_by(self, pair: Pair) -> Cluster? {
  members = @members.filter(member => member.pair == pair)
  if members.is_empty() { none } else { Cluster.of(members) }
}

// A chord is one example, even if two of its intervals are in the cluster.
pub fn Cluster.example_count(self) -> Size { Set.of(@members.map(member => member.place)).size }

pub spec fn chords_in(cluster: Cluster) -> Int {
  Set.of(cluster.members.map(member => member.place)).size
}

pub type Tuning {
  pub readonly min_examples: Int,
  pub readonly habits: List<Cluster>,
  pub readonly rare: List<Cluster>,
  pub readonly unassigned: List<Interval>,
}
  // A cluster is a habit just when it has as many examples as the director requires.
  claim every habit in @habits { chords_in(habit) >= @min_examples }
  claim every cluster in @rare { chords_in(cluster) < @min_examples }

pub spec fn times_in(clusters: [Cluster], interval: Interval) -> Int {
  clusters.sum(cluster => cluster.members.count(it => it == interval))
}

pub spec fn times_listed(tuning: Tuning, interval: Interval) -> Int {
  times_in(tuning.habits, interval)
    + times_in(tuning.rare, interval)
    + tuning.unassigned.count(it => it == interval)
}

// Where an interval was put. A cluster is given by its position among the habits, or the rare ones.
pub type Assignment = habit(Size) | rare(Size) | unassigned

// What both the report and the list call it.
pub fn Assignment.title(self) -> Text {
  // Nothing but a habit is called one.
  claim result.starts_with("habit") == (self is :habit(_))

  match self {
    :habit(at) => "habit {at + 1}"
    :rare(at) => "rare {at + 1}"
    :unassigned => "unassigned"
  }
}

pub spec fn is_assigned(tuning: Tuning, interval: Interval, assignment: Assignment) -> Bool {
  match assignment {
    :habit(at) => at < tuning.habits.size and tuning.habits[at].members.has(interval)
    :rare(at) => at < tuning.rare.size and tuning.rare[at].members.has(interval)
    :unassigned => tuning.unassigned.has(interval)
  }
}

// `max_spread` is in cents. Clusters come from the lowest up.
pub fn Tuning.find(sung: [Interval], min_examples: Int, max_spread: F64) -> Tuning {
  claim result.min_examples == min_examples

  // Whatever the statistics decide, no interval is lost, repeated, altered or made up.
  claim every interval: Interval {
    times_listed(result, interval) == sung.count(it => it == interval)
  }

  labels = clustering.label(sung.map(interval => interval.size), max_spread)
  Tuning.from_labels(sung, labels, min_examples)
}

spec fn times_among(groups: [List<Interval>], interval: Interval) -> Int {
  groups.sum(members => members.count(it => it == interval))
}

fn Tuning.from_labels(sung: [Interval], labels: [Size?], min_examples: Int) -> Tuning {
  require labels.size == sung.size
  claim result.min_examples == min_examples
  claim result.unassigned.size == labels.count(label => label is none)
  claim every interval: Interval {
    times_listed(result, interval) == sung.count(it => it == interval)
  }

  var groups = List<List<Interval>>(), unassigned = List<Interval>()
  for at, interval in sung {
    invariant every other: Interval {
      times_among(groups, other) + unassigned.count(it => it == other)
        == sung[..at].count(it => it == other)
    }

    match labels[at] {
      some(number) => {
        if groups.size <= number { groups.grow_to(number + 1, []) }
        groups[number].push(interval)
      }
      none => unassigned.push(interval)
    }
  }

  var habits = List<Cluster>(), rare = List<Cluster>()
  for number, members in groups {
    invariant every interval: Interval {
      times_in(habits, interval) + times_in(rare, interval)
        == times_among(groups[..number], interval)
    }

    if members.is_empty() { continue }
    cluster = Cluster.of(members)
    if cluster.example_count() >= min_examples { habits.push(cluster) } else { rare.push(cluster) }
  }

  Tuning { min_examples, habits, rare, unassigned }
}
