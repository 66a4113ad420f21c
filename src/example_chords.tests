import ./synthetic { recording_of }

// The positions of the chords that are chosen for the lowest habit.
fn chords_chosen(rows: [Text], min_examples: Int = 4) -> List<Int> {
  song = recording_of("bass,middle,top\n{rows.join("\n")}")
  found = Tuning.find(intervals.find_all([song]), min_examples, 50.0)
  choose(found.habits[0], model_chords(found)).map(example => Int(example.place.chord))
}

test "the intervals closest to the center come first" {
  expect chords_chosen(["200,299,", "200,300.4,", "200,301,", "200,300,", "200,299.8,"])
    == [3, 4, 1]
}

test "a whole chord of habits is preferred, unless its interval isn't typical" {
  exact_duets: List<Text> = List.filled(4, "200,245,")
  with_a_slip = "200,245,370"
  typical = "200,245.1,300"
  unusual: List<Text> = ["200,246,300", "200,244,300", "200,244.1,300"]
  expect chords_chosen(exact_duets + [with_a_slip, typical] + unusual) == [5, 0, 1]
}

test "a chord is shown once, even if it has the interval twice" {
  expect chords_chosen(["200,300,450", "200,300,450"], min_examples: 2) == [0, 1]
}
