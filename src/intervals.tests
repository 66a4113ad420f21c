import ./synthetic { recording_of }

fn intervals_in(tables: [Text]) -> List<(Int, Int, Pair, Int)> {
  recordings = tables.map(rows => recording_of("bass,middle,top\n{rows}"))
  find_all(recordings).map(it => (Int(it.place.recording), Int(it.place.chord), it.pair, it.size))
}

test "three voices give three intervals, and a neutral third stays neutral" {
  expect intervals_in(["180,220,270\n"])
    == [(0, 0, :bass_middle, 347_408), (0, 0, :middle_top, 354_547), (0, 0, :bass_top, 701_955)]
}

test "two voices give one interval, and one voice gives none" {
  expect intervals_in(["100,,\n,,\n", ",,100\n100,,400\n"]) == [(1, 1, :bass_top, 2_400_000)]
}

test "crossed voices and unisons are intervals too" {
  expect intervals_in(["100,200,100\n"])
    == [(0, 0, :bass_middle, 1_200_000), (0, 0, :middle_top, 1_200_000), (0, 0, :bass_top, 0)]
}
