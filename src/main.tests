// Runs the real main on a simulated machine, for other files' tests. Most are in end_to_end/, which
// has a file for each subject.
import server/scenarios { CommandResult, read_file, run_command, write_file }

pub const usual = "in --cutover 2027-03-01 --out out"

// Each line is a `Line`, or else its text.
pub fn file_of<T: Shown>(lines: [T]) -> Text { lines.map(each => "{each}").join("\n") }

pub fn with_export<T: Shown>(lines: [T], scene: fn()) {
  scenarios.run(main, autostart: false, files: [("in", file_of(lines))], scene)
}

// Follows the folder of the run before, which is run1 if this is run 2.
pub fn follow_up<T: Shown>(run: Int, export: [T], answers: [Text], options: Str) -> CommandResult {
  write_file("answers", file_of(answers))
  run_command(
    "- --cutover 2027-03-01 --out run{run} --after run{run - 1} --answers answers {options}",
    input: file_of(export),
  )
}

// How a run ends if it saves its results, and prints these lines.
pub fn saved(summary: [Text]) -> CommandResult {
  CommandResult { stdout: "{summary.join("\n")}\n" }
}

pub fn failed(exit_code: Int, messages: [Text]) -> CommandResult {
  CommandResult { exit_code, stderr: messages.map(message => "rebill: {message}\n").join("") }
}

// How a run ends if its export or its answers have just these problems.
pub fn refused(problems: [Text]) -> CommandResult { failed(1, problems + ["nothing was written"]) }

pub fn has_results(folder: Str) -> Bool { read_file("{folder}/plans.jsonl") is not none }

pub fn lines_in(path: Str) -> List<Text> {
  (read_file(path) else panic("the file is written")).lines().map(text => "{text}")
}

// A sheet's lines, without its header.
pub fn rows_in(sheet: Str) -> List<Text> { copy lines_in(sheet)[1..] }
