import random
import server/scenarios { CommandResult, run_command }
import ./harness { sample, with_files }
import ./mixture { Bell }
import ./synthetic { Source, chord_table, equal_step, source }

// Each bell is a center, a spread and a share. A stray's label is -1.
fn labels_under(bells: [(F64, F64, F64)], points: [F64]) -> List<Int> {
  fitted = Mixture {
    bells: bells.map(((center, spread, share)) => Bell { center, spread, share }),
    range: 1200.0,
  }

  label_points(fitted, peaks_in_curve(fitted, 50.0), points).map(number => Int(number else -1))
}

fn peaks_among(sizes: [Int]) -> Int { Set.of(label(sizes, 50.0).filter_map(number => number)).size }

test "a point goes to the likeliest peak, and peaks are numbered from the lowest" {
  bells = [(386.0, 15.0, 0.6), (316.0, 15.0, 0.39)]
  expect labels_under(bells, [300.0, 345.0, 355.0, 400.0, 550.0]) == [0, 0, 1, 1, -1]
}

test "a point more than 3.29 spreads out is a stray, even with almost no background" {
  expect labels_under([(700.0, 10.0, 0.999999)], [667.0, 667.2, 732.8, 733.0]) == [-1, 0, 0, -1]
}

test "a point that the background explains better is a stray" {
  expect labels_under([(700.0, 10.0, 0.1)], [700.0, 725.0]) == [0, -1]
}

test "bells with no valley between them are one peak" {
  expect labels_under([(340.0, 10.0, 0.5), (362.0, 20.0, 0.49)], [335.0, 380.0]) == [0, 0]
}

test "a low bell between two peaks doesn't join them" {
  bells = [(300.0, 10.0, 0.4), (350.0, 45.0, 0.19), (400.0, 10.0, 0.4)]
  expect labels_under(bells, [300.0, 400.0]) == [0, 1]
}

// Sampling the curve at 32 places once landed on every bell between two of these, and on no valley.
test "a long row of evenly spaced bells are all peaks" {
  bells = List.filled_by(40, step => (100.0 * F64(step + 1), 5.0, 0.03 - 0.0003 * F64(step)))
  expect labels_under(bells, bells.map(bell => bell.0)) == List.filled_by(40, step => step)
}

test "a bell whose spread is just at the limit is a peak" {
  for percent in 50..100 {
    expect labels_under([(703.3, 50.0, F64(percent) / 100.0)], [703.3]) == [0]
  }
}

test "a wide bell, or a wide plateau of narrow ones, is only scatter" {
  expect labels_under([(400.0, 90.0, 0.7), (700.0, 8.0, 0.29)], [400.0, 700.0]) == [-1, 0]
  plateau = [(300.0, 35.0, 0.33), (370.0, 35.0, 0.33), (440.0, 35.0, 0.33)]
  expect labels_under(plateau, [300.0, 370.0, 440.0]) == [-1, -1, -1]
}

test "many unisons are one peak, though they're only half a bell" {
  expect peaks_among(synthetic.sizes(each(0..3), [source(0.0, 20.0, 3000)])) == 1
}

test "a tracker's 10-cent steps aren't peaks" {
  sizes = synthetic.sizes(each(0..3), [source(347.0, 20.0, 3000)])
  expect peaks_among(sizes.map(size => (size + 5000) / 10_000 * 10_000)) == 1
}

test "aimless singing has no peak near unison, where its gaps are commonest" {
  expect peaks_among(synthetic.sizes(each(0..2), [source(0.0, 300.0, 5000)])) == 0
}

test "aimless singing has no peaks" {
  expect peaks_among(synthetic.sizes(each(0..3), [source(500.0, 150.0, 300)])) == 0
}

// Intervals from anywhere between 200 and 700 cents.
fn plateau_of(seed: Int, count: Size) -> List<Int> {
  synthetic.sizes(seed, [], strays: count).map(size => 200_000 + size * 5 / 12)
}

test "aimless singing within a narrow range has no peaks at its edges" {
  expect peaks_among(plateau_of(each(0..4), 1000)) == 0
}

test "one octave error doesn't give aimless singing a peak" {
  expect peaks_among(synthetic.sizes(each(0..30), [], strays: 100) + [2_400_000]) == 0
}

test "a few wild measurements neither add a peak nor hide one" {
  fifths = each(0, 40)
  (count, octaves) = each((1, 7), (4, 2), (12, 1))
  for seed in 0..20 {
    sung = synthetic.sizes(seed, [source(702.0, 10.0, fifths)], strays: 200)
    wild = synthetic.sizes(100 + seed, [], strays: count).map(size => size + octaves * 1_200_000)
    expect peaks_among(sung + wild) == if fifths > 0 { 1 } else { 0 }
  }
}

test "a small peak is kept far above all the other intervals" {
  sources = [source(702.0, 10.0, 200), source(each(1550.0, 2400.0), 10.0, 10)]
  expect peaks_among(synthetic.sizes(each(0..4), sources, strays: 20)) == 2
}

test "a real peak is kept at the edge of scatter, on its slope, or beside it" {
  seed = each(0..2)
  expect peaks_among(plateau_of(seed, 300) + synthetic.sizes(seed, [source(702.0, 10.0, 100)])) == 1

  scatter = each(source(500.0, 100.0, 300), source(400.0, 65.0, 900))
  expect peaks_among(synthetic.sizes(seed, [scatter, source(702.0, 12.0, 80)])) == 1
}

test "a small peak is kept beside a large one" {
  sizes = synthetic.sizes(each(0..3), [source(386.0, 10.0, 1000), source(440.0, 10.0, 60)])
  expect peaks_among(sizes) == 2
}

// True if each source has a peak of its own, which has at least 85% of its intervals.
fn keeps_each(seed: Int, sources: [Source]) -> Bool {
  labels = label(synthetic.sizes(seed, sources), 50.0)
  var start = 0, found = Set<Size>()
  for from in sources {
    own = labels[start..start + from.count]
    start += from.count
    numbers = Set.of(own.filter_map(it => it)).keys()
    kept = numbers.first_where(number => 100 * own.count(it => it == number) >= 85 * own.size)
    found.add(kept else return false)
  }

  found.size == sources.size
}

test "adding a habit to a scale of any length loses no other, however often it's sung" {
  set_time_limit(120s)
  seed = each(0..24)
  var rng = random.new(seed)
  spread = 10.0 + 11.0 * rng.float()
  scale = List.filled_by(rng.between(2, 13), step => {
    source(equal_step * F64(step + 1), spread, [24, 24, 24, 140][rng.below(4)])
  })

  center = equal_step * F64([0, scale.size + 1, scale.size + 7][rng.below(3)])
  added = source(center, spread, [24, 300, 3000][rng.below(3)])
  expect keeps_each(seed, scale) and keeps_each(seed, scale + [added])
}

test "two close habits stay apart, however often a distant one is sung" {
  thirds: List<Source> = [source(316.0, 14.0, 24), source(386.0, 14.0, 24)]
  seeds = List.filled_by(30, seed => seed).filter(seed => keeps_each(seed, thirds))
  expect seeds.size >= 27

  fifths = source(702.0, 10.0, each(400, 10_000))
  for seed in seeds { expect keeps_each(seed, thirds + [fifths]) }
}

test "an octave that opens and closes a song, and widens by 20 cents, is mostly one peak" {
  sources = [source(1201.0, 5.0, 20), source(700.0, 5.0, 160), source(1219.0, 5.0, 20)]
  draws = List.filled_by(40, seed => synthetic.sizes(seed, sources))
  expect draws.count(sizes => peaks_among(sizes) == 2) >= 32
}

test "two octaves of loose steps are all habits, though no one of them pays for its bell" {
  steps = List.filled_by(14, step => source(equal_step * F64(step + 1), 21.0, 20))
  expect keeps_each(each(0..3), steps)
}

// Ways of spreading intervals over a range, with no valley anywhere.
type Hump = flat | soft_edged | sloping | stepped

// A point of the range, which is from 0 to 1.
fn Hump.draw(self, edit rng: random.Rng) -> F64 {
  match self {
    :flat => rng.float()
    :soft_edged => rng.float() + 0.05 * rng.normal()
    :sloping => min(rng.float(), rng.float())
    :stepped => rng.float() * if rng.chance(0.3) { 0.5 } else { 1.0 }
  }
}

test "intervals with no valley between them are seldom more than one peak" {
  set_time_limit(120s)
  hump = each(Hump.all)
  var rng = random.new(1), split = 0
  for _ in 0..30 {
    low = 100.0 + 1200.0 * rng.float()
    width = 60.0 + 140.0 * rng.float()
    sizes = List.filled_by(rng.between(300, 2000), _ => low + width * hump.draw(edit rng))
    if peaks_among(sizes.map(synthetic.millicents)) > 1 { split += 1 }
  }

  // A soft-edged hump is much like two bells with a shallow valley, so luck splits it more often.
  expect split <= if hump == :soft_edged { 5 } else { 2 }
}

test "a shallow valley still parts two peaks, and so does a deep one in a short recording" {
  (larger, smaller, spreads_apart) =
    each((500, 500, 3.0), (100, 100, 3.6), (150, 30, 5.0), (10, 8, 7.0))
  sources = [source(330.0, 12.0, larger), source(330.0 + 12.0 * spreads_apart, 12.0, smaller)]
  draws = List.filled_by(30, seed => synthetic.sizes(seed, sources))
  expect draws.count(sizes => peaks_among(sizes) == 2) >= 27
}

test "a real peak is kept on a flat top that's too wide to be one" {
  seed = each(0..4)
  flat = synthetic.sizes(seed, [], strays: 400).map(size => 300_000 + size / 6)
  labels = label(flat + synthetic.sizes(seed, [source(498.0, 8.0, 200)]), 50.0)
  expect labels[400..].count(it => it is not none) >= 190
}

test "loose singing is a cluster only if the director allows its spread" with scenarios {
  rows = List.filled_by(60, i => "200,{245 + (i % 6) + (i / 6)},\n").join("")
  with_files([("loose", "bass,middle,top\n{rows}")], () => {
    expect run_command("loose").stdout.contains("supports 1 cluster.")
    expect run_command("--max-spread 15 loose").stdout.contains("Unassigned: 60.")
  })
}

// Nine sizes, 171 cents apart, each in at least 20 chords. Notes are off by 15 cents.
test "each of nine steps is a habit, up to a ninth" with scenarios {
  expected = """
    Compared 1 chord with 9 habits. In tune is within 25 cents.
    Usable intervals: 1. Narrow: 0. In tune: 1. Wide: 0. Unmatched: 0.

    AGAINST THE HABITS
             voices    target    sung  narrow  in tune  wide
    habit 8  bass-top  1200.0  1200.0       0        1     0

    SHARED DRIFT (cents from the opening pitch; minus is flat)
    today.csv: unknown, since too few notes come back.

    """

  with_files(
    [("old.csv", sample("nine_steps.csv")), ("today.csv", chord_table("110,,220"))],
    () => {
      expect run_command("--compare today.csv old.csv") == CommandResult { stdout: expected }
    },
  )
}

// Over a drone, 400 sizes that are evenly spaced between two limits, in a shuffled order.
fn evenly_spread(low: F64, high: F64) -> Text {
  var sizes = List.filled_by(400, at => low + (high - low) * (F64(at) + 0.5) / 400.0)
  var rng = random.new(0)
  rng.shuffle(edit sizes)
  chord_table(sizes.map(cents => "110,{(110.0 * (cents / 1200.0).exp2()).to_fixed(2)},").join(" "))
}

test "thirds from anywhere between minor and major are one habit" with scenarios {
  expected = """
    Compared 1 chord with 1 habit. In tune is within 25 cents.
    Usable intervals: 1. Narrow: 0. In tune: 1. Wide: 0. Unmatched: 0.

    AGAINST THE HABITS
             voices       target   sung  narrow  in tune  wide
    habit 1  bass-middle   350.0  330.0       0        1     0

    SHARED DRIFT (cents from the opening pitch; minus is flat)
    today.csv: unknown, since too few notes come back.

    """

  old_thirds = evenly_spread(300.0, 400.0)
  with_files([("old.csv", old_thirds), ("today.csv", chord_table("110,133.099,"))], () => {
    expect run_command("--compare today.csv old.csv") == CommandResult { stdout: expected }
  })
}

test "sizes from anywhere between a minor third and a fourth are no habit" with scenarios {
  expected = """
    Compared 1 chord with 0 habits. In tune is within 25 cents.
    Usable intervals: 1. Narrow: 0. In tune: 0. Wide: 0. Unmatched: 1.

    SHARED DRIFT (cents from the opening pitch; minus is flat)
    today.csv: unknown, since too few notes come back.

    UNMATCHED INTERVALS
    chord        voices       cents
    today.csv:2  bass-middle  400.0

    """

  old_sizes = evenly_spread(300.0, 500.0)
  with_files([("old.csv", old_sizes), ("today.csv", chord_table("110,138.591,"))], () => {
    expect run_command("--compare today.csv old.csv") == CommandResult { stdout: expected }
  })
}
