// Helpers for the tests in scenes/, which run the real main on a simulated machine.
import server/scenarios { CommandResult, run_command, write_file }
import ./scenes/fixtures { samples, three_places }

pub fn with_tool(scene: fn()) {
  scenarios.run(main, autostart: false, files: [("refs", three_places), ("class", samples)], scene)
}

// Runs a command on these two files, and checks that --plain gives the same.
pub fn run_on(places: Str, class: Str, command: Str, options: Str = "") -> CommandResult {
  write_file("places", places)
  write_file("students", class)
  quick = run_command("{command} places students {options}")
  expect quick == run_command("{command} places students {options} --plain")
  quick
}

pub fn printed(text: Str) -> CommandResult { CommandResult { stdout: "{text}\n" } }

pub fn table_of(rows: Str) -> CommandResult { printed("sample,rank,phi,kind,reference\n{rows}") }

pub fn refused(exit_code: u8, message: Str) -> CommandResult {
  CommandResult { exit_code, stderr: "sand: {message}\n" }
}

pub const advice = ". With --estimate there would be enough"

pub fn too_few(file: Str, count: Int, sieves: Str) -> Text {
  "{file}: a match needs 3 sieves, and this file has {count} that can be used. "
    + "The references' sieves are {sieves}"
}
