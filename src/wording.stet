// The lines, tables and phrases that read the same in the report and in a comparison.
import printf
import unicode
import ./findings { Findings }
import ./intervals { Interval, Place }
import ./performances { Performances }
import ./pitch { Millicents }
import ./recording { Recording }
import ./trend

pub fn unstable_habits_text(found: Findings) -> Text {
  var text = ""
  for at, habit in found.tuning.habits {
    change = trend.change_in(habit.members) else continue
    verb = if change.cents > 0.0 { "widens" } else { "narrows" }
    subject = subject_text(change.subject, found.sung.recordings)
    text.add("Habit {at + 1} isn't stable: {subject} {verb} ")
    text.add("by about {change.cents.abs().to_fixed(0)} cents as a performance goes on.\n")
  }

  text
}

fn subject_text(subject: trend.Subject, recordings: [Recording]) -> Text {
  match subject {
    :habit => "it"
    :pair(pair) => pair.title
    :song(pair, at) => "{pair.title} in {printf.replace_control_chars(recordings[at].title())}"
  }
}

// Under its heading, a table has just these rows.
pub spec fn has_rows(shown: [List<Text>], rows: [List<Text>]) -> Bool {
  shown.size == 1 + rows.size and every at, row in rows { shown[1 + at] == row }
}

pub fn interval_table(rows: [List<Text>]) -> Text {
  claim any unicode.format_table(shown) returned text { result == text and has_rows(shown, rows) }

  heading: List<Text> = ["chord", "voices", "cents"]
  unicode.format_table([heading] + rows, [:left, :left, :right])
}

pub fn interval_row(sung: Performances, interval: Interval) -> List<Text> {
  claim result.size == 3 and result[2] == pitch.in_cents(interval.size).to_fixed(1)

  [place_text(sung, interval.place), interval.pair.title, cents_text(interval.size)]
}

// A chord's file and line, and its label if it has one.
pub fn place_text(sung: Performances, place: Place) -> Text {
  chord = sung.chord_at(place)
  line = "{sung.recordings[place.recording].name}:{chord.line}"
  if chord.label.is_empty() { line } else { "{line} ({chord.label})" }
}

pub fn cents_text(size: Millicents) -> Text { pitch.in_cents(size).to_fixed(1) }

pub fn counted(count: Int, noun: Str) -> Text { count.with_noun(noun, "{noun}s") }
