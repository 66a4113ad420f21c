// choir-intervals [OPTIONS] FILE...
//
// Reads each file, or each of its pieces, as one performance, and reports the intervals that the
// ensemble sings. With --compare, it judges rehearsals by those intervals instead.
import cli
import io
import system
import ./comparison { Comparison }
import ./copies
import ./feedback
import ./findings { Findings }
import ./listing
import ./mixture
import ./pieces
import ./recording { Recording }
import ./report
import ./standard { Tolerance }

const default_tolerance: Tolerance = 25

type Files = List<cli.File> where it.size > 0
type ExampleCount = Int where it >= 1, "has to be at least 1"

// No bell is narrower than 5 cents, so a lower limit would rule out every cluster.
type SpreadLimit = F64 where it >= mixture.min_spread, "has to be at least 5"

// Finds the intervals that a three-voice ensemble sings. Each FILE is one performance: a CSV table
// with a row for each chord, and frequencies in hertz in columns named bass, middle and top. If
// it holds several, a new name in an optional column named piece starts each one.
data Options {
  files: Files,
  min_examples: ExampleCount = 8,  // a habit has to be heard in at least N chords
  max_spread: SpreadLimit = 50.0,  // anything spread more widely is scatter, and not a cluster
  list: Bool,  // print every interval and its cluster or verdict as CSV, in place of the report
  compare: List<cli.File>,  // judge this rehearsal by the other files' habits
  tolerance: Tolerance?,  // an interval this close to its target is in tune (25 by default)
} where tolerance is none or not compare.is_empty(), "--tolerance needs --compare"

Options is cli.Cli {
  files as "FILE",
  min_examples as "--min-examples N",
  max_spread as "--max-spread CENTS",
  compare as "--compare FILE",
  tolerance as "--tolerance CENTS"
}

// A case's text is the message for the user.
type Failure = bad_input(Text) | output_lost(Text) | reader_left

fn read_recording(file: cli.File, number: Size) -> Recording {
  text = io.read_text(file.path()) catch e { fail Failure.bad_input(e.unquoted()) }
  Recording.parse(file.text(), number, text) catch e {
    fail Failure.bad_input("{file.text()}: {e.message()}")
  }
}

// A file that was named twice would count each of its examples twice.
fn refuse_files_named_twice(files: [cli.File]) {
  var names = Map<(Int, Int), Text>()
  for file in files {
    found = io.stat(file.path()) catch e { fail Failure.bad_input(e.unquoted()) }
    stat = found else continue  // A missing file is refused when it's read.
    if names.get((stat.device, stat.inode)) is some(earlier) {
      fail Failure.bad_input("{file.text()} is the same file as {earlier}")
    }

    names[(stat.device, stat.inode)] = file.text()
  }
}

fn refuse_copies(recordings: [Recording], among: copies.Among) {
  claim succeeds == copies.has_no_copy_among(among, recordings)

  found = copies.find_first(recordings, among) else return
  fail Failure.bad_input("{found.later} has the same frequencies as {found.earlier}")
}

// Each file is one recording, until it's cut into its pieces.
fn read_files(files: [cli.File]) -> List<Recording> {
  claim if succeeds {
    recording.parse_frequency never failed and read_recording never failed
  }

  // No file is left out.
  claim if succeeds {
    result.size == files.size and every at, file in result { file.file_number == at }
  }

  List.filled_by(files.size, at => read_recording(files[at], at))
}

// The pieces of the old recordings, and of the rehearsals. A file may be in both.
data Inputs { archive: List<Recording>, rehearsals: List<Recording> }

// Every refusal of a file is made here, so this is the order in which they come.
fn read_inputs(options: Options) -> Inputs {
  claim if succeeds {
    copies.has_no_copy(result.archive) and copies.has_no_copy(result.rehearsals)
  }

  claim if succeeds {
    recording.parse_frequency never failed and read_recording never failed
  }

  // No file is a copy of another, however the two are marked.
  claim before pieces.cut_all(whole) { copies.has_no_copy_among(:singles, whole) }

  // Each group has all of its own files' pieces, and nothing else.
  claim if succeeds {
    any read_files(files) returned whole {
      identical(files, options.files[..]) and identical(result.archive, pieces.cut_all(whole))
    }
  }

  claim if succeeds {
    any read_files(files) returned whole {
      identical(files, options.compare[..]) and identical(result.rehearsals, pieces.cut_all(whole))
    }
  }

  refuse_files_named_twice(options.files)
  old_files = read_files(options.files)
  refuse_copies(old_files, :singles)
  archive = pieces.cut_all(old_files)
  refuse_copies(archive, :singles)

  refuse_files_named_twice(options.compare)
  new_files = read_files(options.compare)
  refuse_copies(new_files, :singles)
  rehearsals = pieces.cut_all(new_files)
  refuse_copies(rehearsals, :singles)

  refuse_copies(archive, :runs)
  refuse_copies(rehearsals, :runs)
  Inputs { archive, rehearsals }
}

spec fn is_as_asked(shown: Comparison, options: Options) -> Bool {
  shown.archive.tuning.min_examples == options.min_examples
    and shown.standard.tolerance == (options.tolerance else 25)
}

fn run(options: Options) {
  // If a cell or a file can't be read, nothing is reported.
  claim before io.write_stdout(_) {
    recording.parse_frequency never failed and read_recording never failed
  }

  // What's printed is the report, the comparison or a list, by the director's own requirements.
  claim before io.write_stdout(printed) {
    if options.compare.is_empty() {
      (any report.write(shown) returned text {
        printed == text.bytes and shown.tuning.min_examples == options.min_examples
      })
        or (any listing.write(shown) returned text {
          printed == text.bytes and shown.tuning.min_examples == options.min_examples
        })
    } else {
      (any feedback.write(shown) returned text {
        printed == text.bytes and is_as_asked(shown, options)
      })
        or (any listing.write_comparison(shown) returned text {
          printed == text.bytes and is_as_asked(shown, options)
        })
    }
  }

  // No rehearsal is left out.
  claim before Comparison.of(_, given) {
    any read_inputs(asked) returned inputs {
      identical(asked, options) and identical(inputs.rehearsals, given)
    }
  }

  // The habits come from the old recordings alone.
  claim before Findings.of(given) {
    any read_inputs(asked) returned inputs {
      identical(asked, options) and identical(inputs.archive, given)
    }
  }

  claim before Comparison.of(archive) {
    any Findings.of returned found { identical(archive, found) }
  }

  inputs = read_inputs(options)
  found = Findings.of(inputs.archive, options.min_examples, options.max_spread)
  output = if options.compare.is_empty() {
    if options.list { listing.write(found) } else { report.write(found) }
  } else {
    compared = Comparison.of(found, inputs.rehearsals, options.tolerance else default_tolerance)
    if options.list { listing.write_comparison(compared) } else { feedback.write(compared) }
  }

  io.write_stdout(output) catch e {
    if e.reason is :closed { fail Failure.reader_left }
    fail Failure.output_lost("the output is incomplete: {e.unquoted()}")
  }
}

fn report_error(exit_code: u8, message: Str) -> u8 {
  io.report(exit_code, "choir-intervals: {system.unquoted_line(message)}")
}

fn main() -> u8 {
  options = cli.read<Options>("choir-intervals") catch e { return cli.report(e) }
  run(options) catch failure {
    return match failure {
      :bad_input(message) => report_error(1, message)
      :output_lost(message) => report_error(3, message)
      :reader_left => 141  // This is quiet, as other commands are after `| head`.
    }
  }

  0
}
