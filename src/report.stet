// Writes the report for the director.
import unicode
import ./drift_section
import ./example_chords
import ./findings { Findings }
import ./intervals { Interval, Pair, Place }
import ./performances { Performances }
import ./pitch
import ./recording { Chord }
import ./tuning { Assignment, Cluster, Tuning, chords_in }
import ./wording { cents_text, counted, has_rows, interval_row, interval_table }

pub fn write(found: Findings) -> Text {
  // Wherever a cluster is shown, it has its own name, and one that's called a habit has enough
  // examples. Only such a habit has chords for rehearsal.
  claim before cluster_row(name, cluster) { deserves_name(found.tuning, cluster, name) }
  claim before example_row(_, number, _, example) {
    tuning.is_assigned(found.tuning, example, :habit(number))
      and chords_in(found.tuning.habits[number]) >= found.tuning.min_examples
      and intervals.was_sung(example, found.sung.recordings)
  }

  // No cluster or unassigned interval is left out.
  claim result.contains(habits_section(found.tuning))
  claim result.contains(rare_section(found.tuning))
  claim result.contains(unassigned_section(found))

  sections = [
    summary(found.sung, found.tuning),
    habits_section(found.tuning) + wording.unstable_habits_text(found),
    examples_section(found),
    drift_section.write(found.sung),
    rare_section(found.tuning),
    unassigned_section(found),
  ]

  sections.filter(section => not section.is_empty()).join("\n")
}

spec fn deserves_name(found: Tuning, cluster: Cluster, name: Assignment) -> Bool {
  match name {
    :habit(at) => found.habits.get(at) == cluster and chords_in(cluster) >= found.min_examples
    :rare(at) => found.rare.get(at) == cluster
    :unassigned => false
  }
}

fn summary(sung: Performances, found: Tuning) -> Text {
  in_habits = found.habits.sum(habit => habit.members.size)
  in_rare = found.rare.sum(cluster => cluster.members.size)
  usable = in_habits + in_rare + found.unassigned.size
  clusters = found.habits.size + found.rare.size
  """
    Read {counted(sung.chord_count(), "chord")} in {counted(sung.recordings.size, "recording")}.
    The evidence supports {counted(clusters, "cluster")}. A habit needs {counted(found.min_examples, "example chord")}.
    Usable intervals: {usable}. In habits: {in_habits}. In rare clusters: {in_rare}. Unassigned: {found.unassigned.size}.
    Sizes are in cents, where an octave is 1200. A spread is a standard deviation.

    """
}

fn habits_section(found: Tuning) -> Text {
  claim found.habits.is_empty()
    or (result.starts_with("TUNING HABITS") and result.ends_with(cluster_table(habit_rows(found))))

  if found.habits.is_empty() { return "TUNING HABITS\nNone.\n" }
  "TUNING HABITS\n{cluster_table(habit_rows(found))}"
}

fn examples_section(found: Findings) -> Text {
  if found.tuning.habits.is_empty() { return "" }

  models = example_chords.model_chords(found.tuning)
  var rows: List<List<Text>> = [["", "chord", "voices", "cents", "as sung", "without drift"]]
  for number, habit in found.tuning.habits {
    for at, example in example_chords.choose(habit, models) {
      rows.push(example_row(found, number, is_first: at == 0, example))
    }
  }

  heading = "CHORDS FOR REHEARSAL (bass, middle and top, in hertz)"
  "{heading}\n{unicode.format_table(rows, [:left, :left, :left, :right])}"
}

fn example_row(found: Findings, habit: Size, is_first: Bool, example: Interval) -> List<Text> {
  title: Text = if is_first { Assignment.habit(habit).title() } else { "" }
  [title] + interval_row(found.sung, example) + frequency_cells(found.sung, example.place)
}

// A chord as it was sung, and moved back to the pitch at which its performance began.
fn frequency_cells(sung: Performances, place: Place) -> List<Text> {
  chord = sung.chord_at(place)
  steadied = sung.drift_at(place).map(cents => frequencies_text(chord, -cents))
  [frequencies_text(chord, 0), steadied else "unknown"]
}

fn frequencies_text(chord: Chord, cents_up: Int) -> Text {
  chord.notes
    .map(note => note.map(it => pitch.transposed(it.hertz, cents_up).to_fixed(2)) else "-")
    .join(" ")
}

fn rare_section(found: Tuning) -> Text {
  claim found.rare.is_empty()
    or (result.starts_with("RARE CLUSTERS") and result.ends_with(cluster_table(rare_rows(found))))

  if found.rare.is_empty() { return "" }
  "RARE CLUSTERS, WITH TOO FEW EXAMPLES TO TEACH\n{cluster_table(rare_rows(found))}"
}

fn habit_rows(found: Tuning) -> List<List<Text>> {
  claim result.size == found.habits.size
  claim every at, habit in found.habits { result[at] == cluster_row(:habit(at), habit) }

  List.filled_by(found.habits.size, at => cluster_row(:habit(at), found.habits[at]))
}

fn rare_rows(found: Tuning) -> List<List<Text>> {
  claim result.size == found.rare.size
  claim every at, cluster in found.rare { result[at] == cluster_row(:rare(at), cluster) }

  List.filled_by(found.rare.size, at => cluster_row(:rare(at), found.rare[at]))
}

// Under each pair of voices are its own average, and how often it sang the interval.
fn cluster_row(name: Assignment, cluster: Cluster) -> List<Text> {
  claim result.size >= 4 and result[0] == name.title()
  claim result[1] == pitch.in_cents(cluster.center).to_fixed(1)
  claim result[3].bytes == signed_decimal(chords_in(cluster))

  whole: List<Text> = [
    name.title(),
    cents_text(cluster.center),
    cluster.spread().to_fixed(1),
    "{cluster.example_count()}",
  ]

  whole + Pair.all.map(pair => {
    cluster.sung_by(pair).map(it => "{cents_text(it.center)} ({it.members.size})") else "-"
  })
}

fn cluster_table(rows: [List<Text>]) -> Text {
  claim any unicode.format_table(shown) returned text { result == text and has_rows(shown, rows) }

  var heading: List<Text> = ["", "cents", "spread", "chords"]
  for pair in Pair.all { heading.push(pair.title) }
  unicode.format_table([heading] + rows, [:left, :right, :right, :right, :left, :left, :left])
}

fn unassigned_section(found: Findings) -> Text {
  claim found.tuning.unassigned.is_empty()
    or result.ends_with(interval_table(unassigned_rows(found)))

  if found.tuning.unassigned.is_empty() { return "" }
  "UNASSIGNED INTERVALS\n{interval_table(unassigned_rows(found))}"
}

fn unassigned_rows(found: Findings) -> List<List<Text>> {
  claim result.size == found.tuning.unassigned.size
  claim every at, stray in found.tuning.unassigned { result[at] == interval_row(found.sung, stray) }

  found.tuning.unassigned.map(interval => interval_row(found.sung, interval))
}
