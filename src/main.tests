// These tests are of the command as a whole. Those of one subject are beside that subject's module.
import csv
import random
import server/scenarios { CommandResult, run_command, start_command }
import ./harness { refusal, section, with_files }
import ./pitch { Hertz }
import ./synthetic { recording_of }

// Four stacks of neutral thirds, three fourths, one stray and a solo.
const song = """
  label,bass,middle,top
  a,180,220,270
  b,180,221,270.5
  c,160,196,239.5
  d,160,195.5,240
  ,150,200,
  ,150,200.5,
  ,150,199.5,
  slip,150,,265
  ,,,300
  """

const song_report = """
  Read 9 chords in 1 recording.
  The evidence supports 3 clusters. A habit needs 4 example chords.
  Usable intervals: 16. In habits: 12. In rare clusters: 3. Unassigned: 1.
  Sizes are in cents, where an octave is 1200. A spread is a standard deviation.

  TUNING HABITS
           cents  spread  chords  bass-middle  middle-top  bass-top
  habit 1  350.9     3.7       4  350.2 (4)    351.6 (4)   -
  habit 2  701.9     2.8       4  -            -           701.9 (4)

  CHORDS FOR REHEARSAL (bass, middle and top, in hertz)
           chord       voices       cents  as sung               without drift
  habit 1  song:4 (c)  bass-middle  351.3  160.00 196.00 239.50  160.00 196.00 239.50
           song:3 (b)  middle-top   349.9  180.00 221.00 270.50  180.00 221.00 270.50
           song:2 (a)  bass-middle  347.4  180.00 220.00 270.00  180.00 220.00 270.00
  habit 2  song:2 (a)  bass-top     702.0  180.00 220.00 270.00  180.00 220.00 270.00
           song:5 (d)  bass-top     702.0  160.00 195.50 240.00  160.00 195.50 240.00
           song:3 (b)  bass-top     705.2  180.00 221.00 270.50  180.00 221.00 270.50

  SHARED DRIFT (cents from the opening pitch; minus is flat)
  song: unknown, since too few notes come back.

  RARE CLUSTERS, WITH TOO FEW EXAMPLES TO TEACH
          cents  spread  chords  bass-middle  middle-top  bass-top
  rare 1  498.0     4.3       3  498.0 (3)    -           -

  UNASSIGNED INTERVALS
  chord          voices    cents
  song:9 (slip)  bass-top  985.2

  """

test "a whole report" with scenarios {
  with_files([("song", song)], () => {
    expect run_command("--min-examples 4 song") == CommandResult { stdout: song_report }
  })
}

test "--list gives every interval in the order sung, with its cluster" with scenarios {
  with_files([("song", song)], () => {
    lines = run_command("--list --min-examples 4 song").stdout.lines().map(line => "{line}")
    expect lines.size == 17
    expect lines[..4] == [
      "file,line,label,voices,cents,drift,cluster",
      "song,2,a,bass-middle,347.408,0,habit 1",
      "song,2,a,middle-top,354.547,0,habit 1",
      "song,2,a,bass-top,701.955,0,habit 2",
    ]

    expect lines[13] == "song,6,,bass-middle,498.045,,rare 1"
    expect lines[16] == "song,9,slip,bass-top,985.236,,unassigned"
  })
}

test "the director's requirements decide what's a habit" with scenarios {
  with_files([("song", song)], () => {
    expect run_command("song").stdout.contains("TUNING HABITS\nNone.\n")
    expect run_command("--min-examples 5 song").stdout
      .contains("In habits: 0. In rare clusters: 15.")
    expect run_command("--min-examples 3 song").stdout
      .contains("In habits: 15. In rare clusters: 0.")
  })
}

test "recordings pool their evidence" with scenarios {
  longer = "{song}\n,,,270"
  with_files([("one", song), ("two", longer)], () => {
    printed = run_command("one two").stdout
    expect printed.contains("habit 2  701.9     2.6       8")
    expect printed.contains("one:9 (slip)") and printed.contains("two:9 (slip)")
  })
}

test "a recording with no usable interval has an empty report" with scenarios {
  with_files([("song", "bass,middle,top\n{each("", "110,,\n")}")], () => {
    result = run_command("song")
    expect result.exit_code == 0 and result.stdout.contains("Usable intervals: 0.")
  })
}

test "a label can't send control codes to the terminal" with scenarios {
  with_files([("song", "label,bass,middle,top\n\"a\u{1b}[2J\nb\",100,200,\n")], () => {
    expect run_command("song").stdout.contains("song:2 (a\u{fffd}[2J\u{fffd}b)")
  })
}

test "bad input is refused, and nothing is reported" with scenarios {
  files: [(Str, [u8])] = [
    ("song", song),
    ("typo", "bass,middle,top\n100,2o0,300\n"),
    ("binary", [0xff]),
  ]
  with_files(files, () => {
    expect run_command("song typo")
      == refusal("typo: line 2: the middle has \"2o0\", which isn't a frequency in hertz")
    expect run_command("song nope") == refusal("nope: no such file or folder")
    expect run_command("song ./song") == refusal("./song is the same file as song")
    expect run_command("binary") == refusal("binary: it isn't UTF-8 text")
  })
}

test "a reader that goes away ends the command with 141" with scenarios {
  with_files([("song", song)], () => {
    process = start_command("--list song")
    process.close_output()
    expect process.wait_for_exit(1m) == 141
  })
}

test "a wrong command line exits with 2" with scenarios {
  with_files([("song", song)], () => {
    result = run_command(each("", "--min-examples 0 song", "--max-spread 4 song", "--snap song"))
    expect result.exit_code == 2 and result.stdout == ""
  })
}

// A few chords, each of which is sung up to seven times, so that there are clusters.
type Chords = List<([Hertz?; 3], u8)> where it.size <= 6

test "any frequencies give a report, and a row for each pair that sang" (chords: Chords) {
  var text = "bass,middle,top\n", pairs = 0
  for (voices, times) in chords {
    row = voices.map(voice => voice.map(hertz => "{hertz}") else "").join(",")
    text.add("{row}\n".repeat(times % 8))
    singing = voices.count(voice => voice is not none)
    pairs += Int(times % 8) * singing * (singing - 1) / 2
  }

  found = Findings.of([recording_of(text)], 2, 50.0)
  expect report.write(found).contains("Usable intervals: {pairs}.")
  expect listing.write(found).lines().size == 1 + pairs
}

// Where the middle and the top may be, in cents above the bass. Some are close to the piano's
// notes.
const chord_shapes = [
  (350.0, 702.0),
  (497.0, 702.0),
  (702.0, 702.0),
  (860.0, 1195.0),
  (396.0, -104.0),
]

// A few chords of each shape and a few aimless ones, in any order, with some voices silent (0 Hz).
fn drawn_chords(edit rng: random.Rng) -> List<List<F64>> {
  var sung = List<(F64, F64)>(), chords = List<List<F64>>()
  for shape in chord_shapes { sung.grow_by(rng.below(7), shape) }
  for _ in 0..rng.below(3) { sung.push((1200.0 * rng.float(), 1200.0 * rng.float())) }
  rng.shuffle(edit sung)
  for (middle, top) in sung {
    bass = 100.0 + 80.0 * rng.float()
    chords.push([0.0, middle, top].map(cents => {
      if rng.chance(0.1) { 0.0 } else { bass * ((cents + 4.0 * rng.normal()) / 1200.0).exp2() }
    }))
  }

  chords
}

// `chord` is a file and a line, as in "one:2".
data Sung { chord: Text, voices: Text, cents: F64, hertz: Text, cluster: Text = "" }

// Works out the usable intervals with none of the program's code.
fn plain_intervals(file: Str, chords: [List<F64>]) -> List<Sung> {
  var all_sung = List<Sung>()
  for at, chord in chords {
    hertz = chord.map(it => if it == 0.0 { "-" } else { it.to_fixed(2) }).join(" ")
    for (voices, a, b) in [("bass-middle", 0, 1), ("middle-top", 1, 2), ("bass-top", 0, 2)] {
      if chord[a] == 0.0 or chord[b] == 0.0 { continue }
      cents = (1200.0 * (chord[a] / chord[b]).log2()).abs()
      all_sung.push(Sung { chord: "{file}:{at + 2}", voices, cents, hertz })
    }
  }

  all_sung
}

// Checks that the list has just these intervals, and returns them with the clusters that it gives.
fn with_listed_clusters(all_sung: [Sung], list: Str) -> List<Sung> {
  rows = csv.rows(list, ',')
  expect rows.size == 1 + all_sung.size
  List.filled_by(all_sung.size, at => {
    row = rows[at + 1]
    expect "{row[0]}:{row[1]}" == all_sung[at].chord and row[3] == all_sung[at].voices
    expect is_within(row[4], 0.0011, all_sung[at].cents)
    Sung { ..all_sung[at], cluster: row[6] }
  })
}

fn is_within(cell: Str, tolerance: F64, expected: F64) -> Bool {
  cell.to_float() is some(number) and (number - expected).abs() <= tolerance
}

// The rows of the table under a heading, without their empty cells.
fn table_under(printed: Str, heading: Str) -> List<List<Text>> {
  if not printed.contains(heading) { return [] }

  part = section(printed, heading)
  lines = part.lines()[2..].filter(line => not line.contains("isn't stable"))
  lines.map(line => line.split_text("  ").map(cell => "{cell.trim()}").filter(cell => cell != ""))
}

// Checks a table of clusters against the list, and returns how many chords each one has.
fn checked_clusters(rows: [List<Text>], kind: Str, listed: [Sung]) -> List<Int> {
  names = List.filled_by(rows.size, at => "{kind} {at + 1}")
  expect rows.map(row => row[0]) == names
  expect Set.of(listed.map(it => it.cluster).filter(it => it.starts_with(kind))) == Set.of(names)
  rows.map(row => {
    members = listed.filter(it => it.cluster == row[0])
    chords = Set.of(members.map(it => it.chord)).size
    average = members.sum(it => it.cents) / F64(members.size)
    variance = members.sum(it => (it.cents - average).powi(2)) / F64(max(members.size - 1, 1))
    expect is_within(row[1], 0.052, average) and is_within(row[2], 0.052, variance.sqrt())
    expect row[3] == "{chords}"
    for at, voices in ["bass-middle", "middle-top", "bass-top"] {
      expect shows_part(row[4 + at], members.filter(it => it.voices == voices))
    }

    Int(chords)
  })
}

fn shows_part(cell: Str, part: [Sung]) -> Bool {
  if part.is_empty() { return cell == "-" }

  (cents, count) = cell.cut(' ')
  count == "({part.size})" and is_within(cents, 0.052, part.sum(it => it.cents) / F64(part.size))
}

fn shows_interval(cells: [Text], sung: Sung) -> Bool {
  cells[0] == sung.chord and cells[1] == sung.voices and is_within(cells[2], 0.052, sung.cents)
}

// Checks that each example is listed under its own habit, and returns how many habits have any.
fn checked_examples(take rows: List<List<Text>>, listed: [Sung]) -> Int {
  var habits = 0
  for edit row in rows {
    if row[0] == "habit {habits + 1}" {
      habits += 1
      _ = row.remove(0)
    }

    example = listed.first_where(it => shows_interval(row, it)) else panic("it was sung")
    expect example.cluster == "habit {habits}" and row[3] == example.hertz
  }

  habits
}

test "the report and the list agree with each other, and with what was sung" with scenarios {
  set_time_limit(120s)
  var rng = random.new(each(0..80)), tables = List<Text>(), all_sung = List<Sung>()
  required = rng.between(1, 20)
  for file in ["one", "two"] {
    chords = drawn_chords(edit rng)
    tables.push("bass,middle,top\n" + chords.map(it => "{it[0]},{it[1]},{it[2]}\n").join(""))
    all_sung.append(plain_intervals(file, chords))
  }

  with_files([("one", tables[0]), ("two", tables[1])], () => {
    arguments = "--min-examples {required} one two"
    listed = with_listed_clusters(all_sung, run_command("--list {arguments}").stdout)
    printed = run_command(arguments).stdout

    habits = checked_clusters(table_under(printed, "TUNING HABITS"), "habit", listed)
    rare = checked_clusters(table_under(printed, "RARE CLUSTERS"), "rare", listed)
    expect habits.all(chords => chords >= required) and rare.all(chords => chords < required)
    expect checked_examples(table_under(printed, "CHORDS FOR REHEARSAL"), listed) == habits.size

    strays = listed.filter(it => it.cluster == "unassigned")
    rows = table_under(printed, "UNASSIGNED")
    expect rows.size == strays.size
    for at, stray in strays { expect shows_interval(rows[at], stray) }

    in_habits = listed.count(it => it.cluster.starts_with("habit"))
    in_rare = listed.count(it => it.cluster.starts_with("rare"))
    expect in_habits + in_rare + strays.size == listed.size
    expect printed.contains("supports {habits.size + rare.size} cluster")
    expect printed.contains(
      "Usable intervals: {listed.size}. In habits: {in_habits}. In rare clusters: {in_rare}. "
        + "Unassigned: {strays.size}."
    )
  })
}
