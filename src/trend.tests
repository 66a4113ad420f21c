import ./synthetic

// The change in the bass-top fifth, if the top voice is bent by some cents at each position.
fn change_with(seed: Int, chords: Size, error: F64, bend: fn(F64) -> F64) -> F64? {
  rows = synthetic.song(seed, chords, 1200.0 / 7.0, error)
  bent = synthetic.bent(rows, (position, voice) => if voice == 2 { bend(position) } else { 0.0 })
  recordings = [Recording.parse("song", synthetic.as_table(bent))]
  change_in(intervals.find_all(recordings).filter(it => it.pair == :bass_top), recordings)
}

test "a steady interval has no trend, however loosely it's sung" {
  expect change_with(each(0..10), 60, each(0.0, 8.0, 25.0), _ => 0.0) is none
}

test "a voice that slides away makes a trend of that size" {
  total = each(-40.0, 30.0)
  change = change_with(each(0..4), 200, each(0.0, 8.0), position => total * position)
  expect change is some(cents) and (cents - total).abs() < 8.0
}

test "a change that's too small to hear, or has too few examples, isn't a trend" {
  expect change_with(1, 200, 0.0, position => 9.0 * position) is none
  expect change_with(1, 13, 0.0, position => 40.0 * position) is none
  expect change_with(1, 14, 0.0, position => 40.0 * position) is not none
}

test "two pairs of voices that differ, one early and one late, aren't a trend" {
  rows = "200,243,\n".repeat(20) + ",200,247\n".repeat(20)
  recordings = [Recording.parse("song", "bass,middle,top\n{rows}")]
  expect change_in(intervals.find_all(recordings), recordings) is none
}
