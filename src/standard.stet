// What a rehearsal is judged by: what each pair of voices should sing, and how closely.
import ./intervals { Pair }
import ./pitch { Millicents, cent }
import ./tuning { Cluster, Tuning }

// How many cents from its target an interval may be, and still be in tune.
pub type Tolerance = Int where 1 <= it <= 100, "has to be from 1 to 100"

// An interval that's further than this from every target isn't an attempt at any of them.
const max_distance = 100 * cent

// A smaller target is a unison, which can't be sung too narrow.
const unison_limit = 50 * cent

// `habit` is a position among the habits. `size` is an average of gaps, which have no sign.
pub data Target { habit: Size, size: Millicents } where size >= 0

pub table Verdict | title: Str {
  narrow          | "narrow"
  in_tune         | "in tune"
  wide            | "wide"
}

// An interval that's unmatched has no judgment.
pub data Judgment { target: Target, verdict: Verdict }

// `targets` is in the order of Pair, and has every habit's target for each pair of voices.
pub type Standard {
  pub readonly targets: [List<Target>; 3],
  pub readonly rare_sizes: List<Millicents>,
  pub readonly tolerance: Tolerance,
}

// Each habit has its target for each pair of voices, and nothing else has one.
pub spec fn is_standard_of(standard: Standard, found: Tuning) -> Bool {
  standard.rare_sizes == found.rare.map(cluster => cluster.center) and every pair: Pair {
    targets = standard.targets[Int(pair)]
    targets.size == found.habits.size and every at, target in targets {
      target.habit == at and target.size == target_size(found.habits[at], pair, found.min_examples)
    }
  }
}

pub fn Standard.of(found: Tuning, tolerance: Tolerance) -> Standard {
  claim is_standard_of(result, found) and result.tolerance == tolerance

  Standard {
    targets: [
      targets_of(found, :bass_middle),
      targets_of(found, :middle_top),
      targets_of(found, :bass_top),
    ],
    rare_sizes: found.rare.map(cluster => cluster.center),
    tolerance,
  }
}

fn targets_of(found: Tuning, pair: Pair) -> List<Target> {
  List.filled_by(found.habits.size, at => {
    Target { habit: at, size: target_size(found.habits[at], pair, found.min_examples) }
  })
}

fn target_size(habit: Cluster, pair: Pair, min_examples: Int) -> Millicents {
  // It's the pair's own average if they sang the habit often enough, and otherwise the habit's.
  spec own = habit.members.filter(member => member.pair == pair)
  claim if own.size > 0 and own.size >= min_examples {
    2 * (result * own.size - own.sum(member => member.size)).abs() <= own.size
  } else {
    result == habit.center
  }

  part = habit.sung_by(pair) else return habit.center
  if part.members.size >= min_examples { part.center } else { habit.center }
}

spec fn distance(one: Int, other: Int) -> Int { (one - other).abs() }

// Whether a target is within 100 cents of an interval, with no rare cluster strictly nearer.
spec fn can_match(standard: Standard, target: Target, size: Int) -> Bool {
  distance(size, target.size) <= 100_000
    and every rare in standard.rare_sizes { distance(size, rare) >= distance(size, target.size) }
}

// Judges an interval that a pair of voices sang, or returns none if it's unmatched.
pub fn Standard.judge(self, pair: Pair, size: Millicents) -> Judgment? {
  // It's matched whenever it can be, to its pair's nearest target, and the lower in a tie.
  spec targets = @targets[Int(pair)]
  claim if result is none {
    every target in targets { not can_match(self, target, size) }
  }

  claim if result is some(judgment) {
    targets.has(judgment.target)
      and can_match(self, judgment.target, size)
      and judgment.verdict == verdict_on(size, judgment.target.size, @tolerance)
      and every other in targets {
        (distance(size, judgment.target.size), judgment.target.size)
          <= (distance(size, other.size), other.size)
      }
  }

  // A choir that sings just what it was taught is never told otherwise.
  claim if targets.any(target => target.size == size) { result?.verdict == :in_tune }

  target = try @targets[Int(pair)].min_by(it => ((size - it.size).abs(), it.size))
  miss = (size - target.size).abs()
  if miss > max_distance or @rare_sizes.any(rare => (size - rare).abs() < miss) { return none }
  Judgment { target, verdict: verdict_on(size, target.size, @tolerance) }
}

fn verdict_on(size: Millicents, target: Millicents, tolerance: Tolerance) -> Verdict {
  claim (result == :in_tune)
    == (distance(size, target) <= 1000 * tolerance or size < target < 50_000)
  claim if result == :narrow { size < target }
  claim if result == :wide { size > target }

  if size > target + tolerance * cent { return :wide }
  if size < target - tolerance * cent and target >= unison_limit { :narrow } else { :in_tune }
}
