// Writes the comparison of rehearsals with the old recordings, which replaces the report.
import unicode
import ./comparison { Attempt, Comparison }
import ./drift_section
import ./intervals { Pair }
import ./pitch
import ./standard { Target, Verdict }
import ./tuning { Assignment, chords_in }
import ./wording { cents_text, counted }

pub fn write(compared: Comparison) -> Text {
  // A row is about a habit with enough examples, and has just that pair's attempts at its target.
  claim before habit_row(target, pair, attempts) {
    target.habit < compared.archive.tuning.habits.size
      and chords_in(compared.archive.tuning.habits[target.habit])
        >= compared.archive.tuning.min_examples
      and compared.standard.targets[Int(pair)].has(target)
      and attempts == compared.attempts_at(target, pair)[..]
  }

  sections = [
    summary(compared),
    habits_section(compared),
    notes_section(compared),
    drift_section.write(compared.rehearsals),
    unmatched_section(compared),
  ]

  sections.filter(section => not section.is_empty()).join("\n")
}

fn summary(compared: Comparison) -> Text {
  chords = counted(compared.rehearsals.chord_count(), "chord")
  habits = counted(compared.archive.tuning.habits.size, "habit")
  tolerance = counted(compared.standard.tolerance, "cent")
  narrow = comparison.count(compared.attempts, :narrow)
  in_tune = comparison.count(compared.attempts, :in_tune)
  wide = comparison.count(compared.attempts, :wide)
  unmatched = comparison.count(compared.attempts, none)
  """
    Compared {chords} with {habits}. In tune is within {tolerance}.
    Usable intervals: {compared.attempts.size}. Narrow: {narrow}. In tune: {in_tune}. Wide: {wide}. Unmatched: {unmatched}.

    """
}

fn habits_section(compared: Comparison) -> Text {
  var rows = List<List<Text>>()
  for habit in 0..compared.archive.tuning.habits.size {
    for pair in Pair.all {
      target = compared.standard.targets[Int(pair)][habit]
      attempts = compared.attempts_at(target, pair)
      if not attempts.is_empty() { rows.push(habit_row(target, pair, attempts)) }
    }
  }

  if rows.is_empty() { return "" }
  heading: List<Text> = ["", "voices", "target", "sung", "narrow", "in tune", "wide"]
  "AGAINST THE HABITS\n"
    + unicode.format_table([heading] + rows, [:left, :left, :right, :right, :right, :right, :right])
    + wording.unstable_habits_text(compared.archive)
}

// The average alone could mislead, since narrow and wide intervals cancel out in it.
fn habit_row(target: Target, pair: Pair, attempts: [Attempt]) -> List<Text> {
  average = tuning.average_size(attempts.map(attempt => attempt.interval))
  cells: List<Text> = [
    Assignment.habit(target.habit).title(),
    pair.title,
    cents_text(target.size),
    cents_text(average),
  ]

  cells + Verdict.all.map(verdict => "{comparison.count(attempts, verdict)}")
}

fn notes_section(compared: Comparison) -> Text {
  notes = compared.wrong_notes()
  if notes.is_empty() { return "" }

  // There can be a note for every chord, so they're all moved in one call to the C library.
  ratios = pitch.ratios_of(notes.map(note => -note.correction.cents()))
  var rows: List<List<Text>> = [["chord", "voice", "cents", "sung", "should be"]]
  for at, note in notes {
    cents = note.correction.cents()
    sung = compared.rehearsals.chord_at(note.place).note(note.correction.voice)
      else panic("a voice that's named was singing")
    rows.push([
      wording.place_text(compared.rehearsals, note.place),
      note.correction.voice.name,
      "{if cents > 0.0 { "+" } else { "" }}{cents.to_fixed(1)}",
      sung.hertz.to_fixed(2),
      (sung.hertz * ratios[at]).to_fixed(2),
    ])
  }

  "NOTES TO CORRECT (plus is sharp)\n"
    + unicode.format_table(rows, [:left, :left, :right, :right, :right])
}

fn unmatched_section(compared: Comparison) -> Text {
  rows = compared.unmatched().map(interval => wording.interval_row(compared.rehearsals, interval))
  if rows.is_empty() { return "" }
  "UNMATCHED INTERVALS\n{wording.interval_table(rows)}"
}
