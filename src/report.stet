// Writes the report for the director.
import unicode
import ./intervals { Pair, Place }
import ./pitch { Millicents }
import ./recording { Recording }
import ./tuning { Cluster, Tuning }

pub fn write(recordings: [Recording], found: Tuning) -> Text {
  sections = [
    summary(recordings, found),
    habits_section(found),
    rare_section(found),
    unassigned_section(recordings, found),
  ]

  sections.filter(section => not section.is_empty()).join("\n")
}

fn summary(recordings: [Recording], found: Tuning) -> Text {
  chords = recordings.sum(recording => recording.chords.size)
  in_habits = found.habits.sum(habit => habit.members.size)
  in_rare = found.rare.sum(cluster => cluster.members.size)
  usable = in_habits + in_rare + found.unassigned.size
  clusters = found.habits.size + found.rare.size
  """
    Read {counted(chords, "chord")} in {counted(recordings.size, "recording")}.
    The evidence supports {counted(clusters, "cluster")}. A habit needs {counted(found.min_examples, "example chord")}.
    Usable intervals: {usable}. In habits: {in_habits}. In rare clusters: {in_rare}. Unassigned: {found.unassigned.size}.
    Sizes are in cents, where an octave is 1200. A spread is a standard deviation.

    """
}

fn habits_section(found: Tuning) -> Text {
  if found.habits.is_empty() { return "TUNING HABITS\nNone.\n" }
  "TUNING HABITS\n{cluster_table("habit", found.habits)}"
}

fn rare_section(found: Tuning) -> Text {
  if found.rare.is_empty() { return "" }
  "RARE CLUSTERS, WITH TOO FEW EXAMPLES TO TEACH\n{cluster_table("rare", found.rare)}"
}

// Under each pair of voices are its own average, and how often it sang the interval.
fn cluster_table(kind: Str, clusters: [Cluster]) -> Text {
  var rows: List<List<Text>> = [["", "cents", "spread", "chords"]]
  for pair in Pair.all { rows[0].push(pair.title) }
  for at, cluster in clusters {
    var row: List<Text> = [
      "{kind} {at + 1}",
      cents_text(cluster.center),
      cluster.spread().to_fixed(1),
      "{cluster.example_count()}",
    ]

    for pair in Pair.all {
      part = cluster.sung_by(pair)
      row.push(part.map(it => "{cents_text(it.center)} ({it.members.size})") else "-")
    }

    rows.push(row)
  }

  unicode.format_table(rows, [:left, :right, :right, :right, :left, :left, :left])
}

fn unassigned_section(recordings: [Recording], found: Tuning) -> Text {
  if found.unassigned.is_empty() { return "" }

  var rows: List<List<Text>> = [["chord", "voices", "cents"]]
  for interval in found.unassigned {
    chord = place_text(recordings, interval.place)
    rows.push([chord, interval.pair.title, cents_text(interval.size)])
  }

  "UNASSIGNED INTERVALS\n{unicode.format_table(rows, [:left, :left, :right])}"
}

// A chord's file and line, and its label if it has one.
fn place_text(recordings: [Recording], place: Place) -> Text {
  recording = recordings[place.recording]
  chord = recording.chords[place.chord]
  line = "{recording.name}:{chord.line}"
  if chord.label.is_empty() { line } else { "{line} ({chord.label})" }
}

fn cents_text(size: Millicents) -> Text { pitch.in_cents(size).to_fixed(1) }

fn counted(count: Int, noun: Str) -> Text { count.with_noun(noun, "{noun}s") }
