// Lists every usable interval and its cluster as CSV, so that the report can be checked or plotted.
import csv
import printf
import ./findings { Findings }
import ./intervals { Interval }
import ./pitch

// The clusters have the same names as in the report, and the rows are in the order sung.
pub fn write(found: Findings) -> Text {
  var entries = List<(Interval, Text)>()
  for at, habit in found.tuning.habits {
    for member in habit.members { entries.push((member, "habit {at + 1}")) }
  }

  for at, cluster in found.tuning.rare {
    for member in cluster.members { entries.push((member, "rare {at + 1}")) }
  }

  for interval in found.tuning.unassigned { entries.push((interval, "unassigned")) }
  entries.sort_by(((it, _)) => (it.place.recording, it.place.chord, Int(it.pair)))

  var writer = csv.Writer.for_people(',', line_ending: :lf)
  writer.write_row(["file", "line", "label", "voices", "cents", "drift", "cluster"])
  for (interval, cluster) in entries {
    chord = found.chord_at(interval.place)
    writer.write_row([
      printf.replace_control_chars(found.recordings[interval.place.recording].name),
      "{chord.line}",
      printf.replace_control_chars(chord.label),
      interval.pair.title,
      pitch.in_cents(interval.size).to_fixed(3),
      found.drift_at(interval.place).map(cents => "{cents}") else "",
      cluster,
    ])
  }

  writer.take_text()
}
