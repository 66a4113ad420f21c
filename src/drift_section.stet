// Writes the section on drift, which the report and a comparison both have.
import printf
import unicode { Align }
import ./drift { Passage }
import ./moves
import ./performances { Performances }
import ./recording { Recording }

// How many of a recording's passages are shown, so that its drift fits on one line.
const passages_shown = 10

pub fn write(sung: Performances) -> Text {
  var text = "SHARED DRIFT (cents from the opening pitch; minus is flat)\n"
  for at, recording in sung.recordings { text.add(drift_text(recording, sung.drifts[at])) }
  text
}

fn drift_text(recording: Recording, passages: [Passage]) -> Text {
  name = printf.replace_control_chars(recording.title())
  known = passages.filter_map(passage => {
    passage.drift.map(cents => (recording.chords[passage.start].line, cents))
  })

  // The opening passage alone says nothing, since it's what the others are measured from.
  if known.size < 2 { return "{name}: unknown, since too few notes come back.\n" }

  var lines: List<Text> = ["  from line"], drifts: List<Text> = ["  drift"]
  shown = min(known.size, passages_shown)
  for column in 0..shown {
    (line, cents) = known[column * (known.size - 1) / (shown - 1)]
    lines.push("{line}")
    drifts.push(signed(cents))
  }

  (last_line, last_drift) = known[known.size - 1]
  table_text = unicode.format_table([lines, drifts], [Align.left] + List.filled(shown, Align.right))
  "{name}: {signed(last_drift)} by line {last_line}. "
    + "Known in {known.size} of {passages.size} passages.{unknown_ending(recording, passages)}\n"
    + table_text
    + large_moves_text(recording, passages)
}

fn large_moves_text(recording: Recording, passages: [Passage]) -> Text {
  large = moves.find_large(passages).map(move => {
    "{signed(move.cents)} at line {recording.chords[passages[move.passage].start].line}"
  })

  if large.is_empty() { return "" }
  "  Large moves: {large.join(", ")}. "
    + "If the choir changed key, the drift may be wrong from there on.\n"
}

// Without this, the last drift that's known could be taken for where the performance ended.
fn unknown_ending(recording: Recording, passages: [Passage]) -> Text {
  last_known = passages.find_last_where(passage => passage.drift is not none) else return ""
  next = passages.get(last_known + 1) else return ""
  " Unknown from line {recording.chords[next.start].line} on."
}

fn signed(cents: Int) -> Text {
  if cents > 0 { "+{cents}" } else { "{cents}" }
}
