// Writes the report for the director.
import printf
import unicode { Align }
import ./drift { Passage }
import ./findings { Findings }
import ./intervals { Interval, Pair, Place }
import ./moves
import ./performances { Performances }
import ./pitch { Millicents }
import ./recording { Chord, Recording }
import ./rehearsal
import ./trend
import ./tuning { Assignment, Cluster, Tuning, chords_in }

// How many of a recording's passages are shown, so that its drift fits on one line.
const passages_shown = 10

pub fn write(found: Findings) -> Text {
  // Wherever a cluster is shown, it has its own name, and one that's called a habit has enough
  // examples. Only such a habit has chords for rehearsal.
  claim before cluster_row(name, cluster) { deserves_name(found.tuning, cluster, name) }
  claim before example_row(_, number, _, example) {
    tuning.is_assigned(found.tuning, example, :habit(number))
      and chords_in(found.tuning.habits[number]) >= found.tuning.min_examples
      and intervals.was_sung(example, found.sung.recordings)
  }

  // No cluster or unassigned interval is left out.
  claim result.contains(habits_section(found.tuning))
  claim result.contains(rare_section(found.tuning))
  claim result.contains(unassigned_section(found))

  sections = [
    summary(found.sung, found.tuning),
    habits_section(found.tuning) + unstable_habits_text(found),
    examples_section(found),
    drift_section(found.sung),
    rare_section(found.tuning),
    unassigned_section(found),
  ]

  sections.filter(section => not section.is_empty()).join("\n")
}

spec fn deserves_name(found: Tuning, cluster: Cluster, name: Assignment) -> Bool {
  match name {
    :habit(at) => found.habits.get(at) == cluster and chords_in(cluster) >= found.min_examples
    :rare(at) => found.rare.get(at) == cluster
    :unassigned => false
  }
}

fn summary(sung: Performances, found: Tuning) -> Text {
  in_habits = found.habits.sum(habit => habit.members.size)
  in_rare = found.rare.sum(cluster => cluster.members.size)
  usable = in_habits + in_rare + found.unassigned.size
  clusters = found.habits.size + found.rare.size
  """
    Read {counted(sung.chord_count(), "chord")} in {counted(sung.recordings.size, "recording")}.
    The evidence supports {counted(clusters, "cluster")}. A habit needs {counted(found.min_examples, "example chord")}.
    Usable intervals: {usable}. In habits: {in_habits}. In rare clusters: {in_rare}. Unassigned: {found.unassigned.size}.
    Sizes are in cents, where an octave is 1200. A spread is a standard deviation.

    """
}

fn habits_section(found: Tuning) -> Text {
  claim found.habits.is_empty()
    or (result.starts_with("TUNING HABITS") and result.ends_with(cluster_table(habit_rows(found))))

  if found.habits.is_empty() { return "TUNING HABITS\nNone.\n" }
  "TUNING HABITS\n{cluster_table(habit_rows(found))}"
}

pub fn unstable_habits_text(found: Findings) -> Text {
  var text = ""
  for at, habit in found.tuning.habits {
    change = trend.change_in(habit.members) else continue
    verb = if change.cents > 0.0 { "widens" } else { "narrows" }
    subject = subject_text(change.subject, found.sung.recordings)
    text.add("Habit {at + 1} isn't stable: {subject} {verb} ")
    text.add("by about {change.cents.abs().to_fixed(0)} cents as a performance goes on.\n")
  }

  text
}

fn subject_text(subject: trend.Subject, recordings: [Recording]) -> Text {
  match subject {
    :habit => "it"
    :pair(pair) => pair.title
    :song(pair, at) => "{pair.title} in {printf.replace_control_chars(recordings[at].title())}"
  }
}

fn examples_section(found: Findings) -> Text {
  if found.tuning.habits.is_empty() { return "" }

  models = rehearsal.model_chords(found.tuning)
  var rows: List<List<Text>> = [["", "chord", "voices", "cents", "as sung", "without drift"]]
  for number, habit in found.tuning.habits {
    for at, example in rehearsal.examples(habit, models) {
      rows.push(example_row(found, number, is_first: at == 0, example))
    }
  }

  heading = "CHORDS FOR REHEARSAL (bass, middle and top, in hertz)"
  "{heading}\n{unicode.format_table(rows, [:left, :left, :left, :right])}"
}

fn example_row(found: Findings, habit: Size, is_first: Bool, example: Interval) -> List<Text> {
  title: Text = if is_first { Assignment.habit(habit).title() } else { "" }
  [title] + interval_cells(found.sung, example) + frequency_cells(found.sung, example.place)
}

// A chord as it was sung, and moved back to the pitch at which its performance began.
fn frequency_cells(sung: Performances, place: Place) -> List<Text> {
  chord = sung.chord_at(place)
  steadied = sung.drift_at(place).map(cents => frequencies_text(chord, -cents))
  [frequencies_text(chord, 0), steadied else "unknown"]
}

fn frequencies_text(chord: Chord, cents_up: Int) -> Text {
  chord.notes
    .map(note => note.map(it => pitch.transposed(it.hertz, cents_up).to_fixed(2)) else "-")
    .join(" ")
}

pub fn drift_section(sung: Performances) -> Text {
  var text = "SHARED DRIFT (cents from the opening pitch; minus is flat)\n"
  for at, recording in sung.recordings { text.add(drift_text(recording, sung.drifts[at])) }
  text
}

fn drift_text(recording: Recording, passages: [Passage]) -> Text {
  name = printf.replace_control_chars(recording.title())
  known = passages.filter_map(passage => {
    passage.drift.map(cents => (recording.chords[passage.start].line, cents))
  })

  // The opening passage alone says nothing, since it's what the others are measured from.
  if known.size < 2 { return "{name}: unknown, since too few notes come back.\n" }

  var lines: List<Text> = ["  from line"], drifts: List<Text> = ["  drift"]
  shown = min(known.size, passages_shown)
  for column in 0..shown {
    (line, cents) = known[column * (known.size - 1) / (shown - 1)]
    lines.push("{line}")
    drifts.push(signed(cents))
  }

  (last_line, last_drift) = known[known.size - 1]
  table_text = unicode.format_table([lines, drifts], [Align.left] + List.filled(shown, Align.right))
  "{name}: {signed(last_drift)} by line {last_line}. "
    + "Known in {known.size} of {passages.size} passages.{unknown_ending(recording, passages)}\n"
    + table_text
    + large_moves_text(recording, passages)
}

fn large_moves_text(recording: Recording, passages: [Passage]) -> Text {
  large = moves.find_large(passages).map(move => {
    "{signed(move.cents)} at line {recording.chords[passages[move.passage].start].line}"
  })

  if large.is_empty() { return "" }
  "  Large moves: {large.join(", ")}. "
    + "If the choir changed key, the drift may be wrong from there on.\n"
}

// Without this, the last drift that's known could be taken for where the performance ended.
fn unknown_ending(recording: Recording, passages: [Passage]) -> Text {
  last_known = passages.find_last_where(passage => passage.drift is not none) else return ""
  next = passages.get(last_known + 1) else return ""
  " Unknown from line {recording.chords[next.start].line} on."
}

fn rare_section(found: Tuning) -> Text {
  claim found.rare.is_empty()
    or (result.starts_with("RARE CLUSTERS") and result.ends_with(cluster_table(rare_rows(found))))

  if found.rare.is_empty() { return "" }
  "RARE CLUSTERS, WITH TOO FEW EXAMPLES TO TEACH\n{cluster_table(rare_rows(found))}"
}

fn habit_rows(found: Tuning) -> List<List<Text>> {
  claim result.size == found.habits.size
  claim every at, habit in found.habits { result[at] == cluster_row(:habit(at), habit) }

  List.filled_by(found.habits.size, at => cluster_row(:habit(at), found.habits[at]))
}

fn rare_rows(found: Tuning) -> List<List<Text>> {
  claim result.size == found.rare.size
  claim every at, cluster in found.rare { result[at] == cluster_row(:rare(at), cluster) }

  List.filled_by(found.rare.size, at => cluster_row(:rare(at), found.rare[at]))
}

// Under each pair of voices are its own average, and how often it sang the interval.
fn cluster_row(name: Assignment, cluster: Cluster) -> List<Text> {
  claim result.size >= 4 and result[0] == name.title()
  claim result[1] == pitch.in_cents(cluster.center).to_fixed(1)
  claim result[3].bytes == signed_decimal(chords_in(cluster))

  whole: List<Text> = [
    name.title(),
    cents_text(cluster.center),
    cluster.spread().to_fixed(1),
    "{cluster.example_count()}",
  ]

  whole + Pair.all.map(pair => {
    cluster.sung_by(pair).map(it => "{cents_text(it.center)} ({it.members.size})") else "-"
  })
}

// Under its heading, a table has just these rows.
spec fn has_rows(shown: [List<Text>], rows: [List<Text>]) -> Bool {
  shown.size == 1 + rows.size and every at, row in rows { shown[1 + at] == row }
}

fn cluster_table(rows: [List<Text>]) -> Text {
  claim any unicode.format_table(shown) returned text { result == text and has_rows(shown, rows) }

  var heading: List<Text> = ["", "cents", "spread", "chords"]
  for pair in Pair.all { heading.push(pair.title) }
  unicode.format_table([heading] + rows, [:left, :right, :right, :right, :left, :left, :left])
}

fn unassigned_section(found: Findings) -> Text {
  claim found.tuning.unassigned.is_empty()
    or result.ends_with(interval_table(unassigned_rows(found)))

  if found.tuning.unassigned.is_empty() { return "" }
  "UNASSIGNED INTERVALS\n{interval_table(unassigned_rows(found))}"
}

fn unassigned_rows(found: Findings) -> List<List<Text>> {
  claim result.size == found.tuning.unassigned.size
  claim every at, stray in found.tuning.unassigned {
    result[at] == interval_cells(found.sung, stray)
  }

  found.tuning.unassigned.map(interval => interval_cells(found.sung, interval))
}

pub fn interval_table(rows: [List<Text>]) -> Text {
  claim any unicode.format_table(shown) returned text { result == text and has_rows(shown, rows) }

  heading: List<Text> = ["chord", "voices", "cents"]
  unicode.format_table([heading] + rows, [:left, :left, :right])
}

pub fn interval_cells(sung: Performances, interval: Interval) -> List<Text> {
  claim result.size == 3 and result[2] == pitch.in_cents(interval.size).to_fixed(1)

  [place_text(sung, interval.place), interval.pair.title, cents_text(interval.size)]
}

// A chord's file and line, and its label if it has one.
pub fn place_text(sung: Performances, place: Place) -> Text {
  chord = sung.chord_at(place)
  line = "{sung.recordings[place.recording].name}:{chord.line}"
  if chord.label.is_empty() { line } else { "{line} ({chord.label})" }
}

pub fn cents_text(size: Millicents) -> Text { pitch.in_cents(size).to_fixed(1) }

fn signed(cents: Int) -> Text {
  if cents > 0 { "+{cents}" } else { "{cents}" }
}

pub fn counted(count: Int, noun: Str) -> Text { count.with_noun(noun, "{noun}s") }
