import ./intervals { Place }
import ./synthetic { source }

fn sung_in(chord: Size, size: Millicents, pair: Pair = :bass_middle) -> Interval {
  Interval { place: Place { recording: 0, chord }, pair, size }
}

fn one_in_each_chord(sizes: [Millicents]) -> List<Interval> {
  List.filled_by(sizes.size, chord => sung_in(chord, sizes[chord]))
}

test "a cluster has the average and the standard deviation of its members" {
  cluster = Cluster.of(one_in_each_chord([393_500, 396_500, 399_500]))
  expect cluster.center == 396_500 and cluster.spread() == 3.0
  expect Cluster.of([sung_in(0, 350_000)]).spread() == 0.0
}

test "a cluster with just enough examples is a habit, and with one fewer it isn't" {
  sung = one_in_each_chord(synthetic.sizes(1, [source(350.0, 8.0, 30), source(700.0, 6.0, 9)]))
  expect Tuning.find(sung, 9, 50.0).habits.map(habit => habit.members.size) == [30, 9]

  stricter = Tuning.find(sung, 10, 50.0)
  expect stricter.habits.map(habit => habit.members.size) == [30]
  expect stricter.rare.map(cluster => cluster.members.size) == [9]
}

test "two intervals of one chord are one example, but chords of two recordings are two" {
  stacked = [sung_in(0, 350_000), sung_in(0, 351_000, :middle_top)]
  expect Tuning.from_labels(stacked, [0, 0], 2).habits.is_empty()

  elsewhere = Interval { ..stacked[1], place: Place { recording: 1, chord: 0 } }
  expect Tuning.from_labels([stacked[0], elsewhere], [0, 0], 2).habits.size == 1
}

test "intervals close to the piano's aren't drawn to them" {
  center = each(193.0, 396.0, 503.0, 706.0, 1195.0)
  sung = one_in_each_chord(synthetic.sizes(2, [source(center, 4.0, 200)]))
  [habit] = Tuning.find(sung, 8, 50.0).habits else panic("there's one habit")
  expect (pitch.in_cents(habit.center) - center).abs() < 1.0
}

type Label = Size where it < 4

test "intervals are grouped as they're labeled" (labeled: List<(u32, Label?)>, least: u8) {
  sung = one_in_each_chord(labeled.map(((size, _)) => Int(size)))
  labels: List<Size?> = labeled.map(((_, label)) => label.map(number => Size(number)))
  min_examples = Int(least % 5) + 1
  groups = List.filled_by(4, number => sung.filter(it => labels[it.place.chord] == number))

  tuning = Tuning.from_labels(sung, labels, min_examples)
  expect tuning.unassigned == sung.filter(it => labels[it.place.chord] is none)
  expect tuning.habits.map(it => it.members) == groups.filter(it => it.size >= min_examples)
  expect tuning.rare.map(it => it.members) == groups.filter(it => 0 < it.size < min_examples)
}
