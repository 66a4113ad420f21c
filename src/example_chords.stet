// Chooses the chords that show a habit best.
import ./intervals { Interval, Pair, Place }
import ./pitch
import ./tuning { Cluster, Tuning }

pub const examples_per_habit = 3

// The chords in which all three voices sang, and every interval is a habit.
pub fn model_chords(found: Tuning) -> Set<Place> {
  var counts = Map<Place, Int>()
  for habit in found.habits {
    for member in habit.members { counts.increment(member.place) }
  }

  Set.of(counts.filter_map((place, count) => if count == Pair.all.size { place } else { none }))
}

// Among a habit's typical intervals, it prefers those in model chords, so that rehearsing one habit
// doesn't teach a slip in another voice. After that, the closest to the habit's center come first.
pub fn choose(habit: Cluster, models: Set<Place>) -> List<Interval> {
  claim 1 <= result.size <= examples_per_habit
  claim every example in result { habit.members.has(example) }
  claim every i in 0..result.size {
    every j in 0..i { result[i].place != result[j].place }
  }

  spread = habit.spread()
  ranked = habit.members.sorted_by(member => {
    distance = (member.size - habit.center).abs()
    is_typical = pitch.in_cents(distance) <= spread
    (not is_typical, not models.has(member.place), distance)
  })

  var chosen = List<Interval>()
  for member in ranked {
    if chosen.size == examples_per_habit { break }
    if chosen.all(example => example.place != member.place) { chosen.push(member) }
  }

  chosen
}
