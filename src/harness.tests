// Runs the real main, with the real C library, on a simulated machine, and reads what it prints.
import server/scenarios { CommandResult }
import ./main

pub fn with_files(files: [(Str, [u8])], scene: fn()) {
  scenarios.run(main.main, autostart: false, files: files, scene)
}

pub fn refusal(message: Str) -> CommandResult {
  CommandResult { exit_code: 1, stderr: "choir-intervals: {message}\n" }
}

// The part of a report from a heading up to the next blank line.
pub fn section(printed: Str, heading: Str) -> Text {
  printed.split_text("\n\n").first_where(part => part.starts_with(heading)) else panic("it's there")
}
