// README.md's examples run as they're shown.
import server/scenarios { run_command, write_file }
import ../main { rows_in, saved, with_export }

const readme: [u8] = embed "../../README.md"
const agreements: [u8] = embed "../../sample/agreements.jsonl"
const answers: [u8] = embed "../../sample/answers.jsonl"

// The README has these lines as a block of its own.
fn is_shown(lines: [Text]) -> Bool { readme.contains("\n    {lines.join("\n    ")}\n\n") }

test "the README's first run and follow-up print what it says" with scenarios {
  options = "sample/agreements.jsonl --cutover 2027-03-01 --expect 5"
  first_run = "{options} --out out/results"
  second_run = "{options} --out out/second"
  following = "--after out/results --answers sample/answers.jsonl --today 2027-03-10"
  expect is_shown(["out/rebill {first_run}"])
  expect is_shown(["out/rebill {second_run} \\", "  {following}"])

  with_export(List<Text>(), () => {
    write_file("out/rebill", "")
    write_file("sample/agreements.jsonl", agreements)
    write_file("sample/answers.jsonl", answers)
    for command in [first_run, "{second_run} {following}"] {
      printed = run_command(command)
      summary = printed.stdout.lines().map(text => "{text}")
      expect printed == saved(summary) and is_shown(summary)
    }

    expect is_shown(rows_in("out/results/approvals.csv"))
  })
}
