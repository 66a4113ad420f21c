// Runs the real main, with the real C library, on a simulated machine, and reads what it prints.
import server/scenarios { CommandResult }
import ./main

// Made-up recordings that are too long to read in a test, and all that's printed for some of them.
const samples: [(Str, Str)] = embed "../test/samples/"

pub fn sample(name: Str) -> Str {
  samples.first_where(it => it.0 == name)?.1 else panic("it's in test/samples/")
}

pub fn with_files(files: [(Str, [u8])], scene: fn()) {
  scenarios.run(main.main, autostart: false, files: files, scene)
}

pub fn refusal(message: Str) -> CommandResult {
  CommandResult { exit_code: 1, stderr: "choir-intervals: {message}\n" }
}

// The part of a report from a heading up to the next blank line.
pub fn section(printed: Str, heading: Str) -> Text {
  printed.split_text("\n\n").first_where(part => part.starts_with(heading)) else panic("it's there")
}
