// Lists every usable interval as CSV, so that the report or a comparison can be checked or plotted.
import csv
import printf
import ./comparison { Attempt, Comparison }
import ./findings { Findings }
import ./intervals { Interval }
import ./performances { Performances }
import ./pitch
import ./tuning { Assignment, chords_in, is_assigned, times_in }

const interval_heading: List<Text> = ["file", "line", "label", "voices", "cents", "drift"]

// The clusters have the same names as in the report, and the rows are in the order sung.
pub fn write(found: Findings) -> Text {
  // After the heading, each entry is written in turn.
  claim csv.Writer.write_row.calls.size == 1 + entries_of(found).size
  claim before csv.Writer.write_row(_, cells) {
    csv.Writer.write_row.calls.size == 0
      or cells == cells_of(found, entries_of(found)[csv.Writer.write_row.calls.size - 1])[..]
  }

  var writer = csv.Writer.for_people(',', line_ending: :lf)
  writer.write_row(interval_heading + ["cluster"])
  for entry in entries_of(found) { writer.write_row(cells_of(found, entry)) }
  writer.take_text()
}

data Entry { interval: Interval, assignment: Assignment }

spec fn times_entered(entries: [Entry], interval: Interval) -> Int {
  entries.count(entry => entry.interval == interval)
}

fn entries_of(found: Findings) -> List<Entry> {
  // Each interval that was sung has one row, which names its own cluster, and there are no others.
  claim every interval: Interval {
    times_entered(result, interval)
      == if intervals.was_sung(interval, found.sung.recordings) { 1 } else { 0 }
  }

  claim every entry in result { is_assigned(found.tuning, entry.interval, entry.assignment) }

  // No row calls a cluster with too few examples a habit.
  claim every entry in result {
    if entry.assignment is :habit(at) {
      chords_in(found.tuning.habits[at]) >= found.tuning.min_examples
    }
  }

  var entries = List<Entry>()
  for at, habit in found.tuning.habits { entries.append(entered_as(habit.members, :habit(at))) }

  for at, cluster in found.tuning.rare {
    invariant every it: Interval {
      times_entered(entries, it)
        == times_in(found.tuning.habits, it) + times_in(found.tuning.rare[..at], it)
    }

    entries.append(entered_as(cluster.members, :rare(at)))
  }

  entries.append(entered_as(found.tuning.unassigned, :unassigned))
  entries.sort_by(entry => order_sung(entry.interval))
  entries
}

fn entered_as(members: [Interval], assignment: Assignment) -> List<Entry> {
  claim every it: Interval {
    times_entered(result, it) == members.count(member => member == it)
  }

  claim every entry in result {
    members.has(entry.interval) and entry.assignment == assignment
  }

  members.map(interval => Entry { interval, assignment })
}

fn order_sung(it: Interval) -> (Size, Size, Int) {
  (it.place.recording, it.place.chord, Int(it.pair))
}

fn cells_of(found: Findings, entry: Entry) -> List<Text> {
  // The size isn't snapped, or replaced by its cluster's.
  claim result.size == 7 and result[4] == pitch.in_cents(entry.interval.size).to_fixed(3)
  claim result[6] == entry.assignment.title()

  leading_cells(found.sung, entry.interval) + [entry.assignment.title()]
}

// The columns that both lists begin with.
fn leading_cells(sung: Performances, interval: Interval) -> List<Text> {
  claim result.size == 6 and result[4] == pitch.in_cents(interval.size).to_fixed(3)

  chord = sung.chord_at(interval.place)
  [
    printf.replace_control_chars(sung.recordings[interval.place.recording].name),
    "{chord.line}",
    printf.replace_control_chars(chord.label),
    interval.pair.title,
    pitch.in_cents(interval.size).to_fixed(3),
    sung.drift_at(interval.place).map(cents => "{cents}") else "",
  ]
}

// Lists just the rehearsals' intervals, each with its verdict.
pub fn write_comparison(compared: Comparison) -> Text {
  // After the heading, each attempt is written in turn.
  claim csv.Writer.write_row.calls.size == 1 + compared.attempts.size
  claim before csv.Writer.write_row(_, cells) {
    written = csv.Writer.write_row.calls.size
    written == 0 or cells == attempt_cells(compared.rehearsals, compared.attempts[written - 1])[..]
  }

  var writer = csv.Writer.for_people(',', line_ending: :lf)
  writer.write_row(interval_heading + ["habit", "target", "verdict"])
  for attempt in compared.attempts {
    writer.write_row(attempt_cells(compared.rehearsals, attempt))
  }

  writer.take_text()
}

fn attempt_cells(rehearsals: Performances, attempt: Attempt) -> List<Text> {
  claim result.size == 9 and result[4] == pitch.in_cents(attempt.interval.size).to_fixed(3)
  claim if attempt.judgment is some(judgment) {
    result[6] == Assignment.habit(judgment.target.habit).title()
      and result[7] == pitch.in_cents(judgment.target.size).to_fixed(3)
      and result[8] == judgment.verdict.title
  } else {
    result[6] == "" and result[7] == "" and result[8] == "unmatched"
  }

  cells = leading_cells(rehearsals, attempt.interval)
  judgment = attempt.judgment else return cells + ["", "", "unmatched"]
  cells + [
    Assignment.habit(judgment.target.habit).title(),
    pitch.in_cents(judgment.target.size).to_fixed(3),
    judgment.verdict.title,
  ]
}
