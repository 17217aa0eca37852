// These tests run the real main on a simulated machine.
import csv
import tasks
import server/scenarios {
  CommandResult, check_all_or_nothing, check_concurrent, read_file, read_file_bytes, remove_file,
  run_command, write_file,
}
import ./samples { Line, answer_line, line, usual_changeover }

const usual = "in --cutover 2027-03-01 --out out"

// Each line is a `Line`, or else its text.
fn file_of<T: Shown>(lines: [T]) -> Text { lines.map(each => "{each}").join("\n") }

fn with_export<T: Shown>(lines: [T], scene: fn()) {
  scenarios.run(main, autostart: false, files: [("in", file_of(lines))], scene)
}

// Follows the folder of the run before, which is run1 if this is run 2.
fn follow_up<T: Shown>(run: Int, export: [T], answers: [Text], options: Str) -> CommandResult {
  write_file("answers", file_of(answers))
  run_command(
    "- --cutover 2027-03-01 --out run{run} --after run{run - 1} --answers answers {options}",
    input: file_of(export),
  )
}

// How a run ends if it saves its results, and prints these lines.
fn saved(summary: [Text]) -> CommandResult { CommandResult { stdout: "{summary.join("\n")}\n" } }

fn failed(exit_code: Int, messages: [Text]) -> CommandResult {
  CommandResult { exit_code, stderr: messages.map(message => "rebill: {message}\n").join("") }
}

// How a run ends if its export or its answers have just these problems.
fn refused(problems: [Text]) -> CommandResult { failed(1, problems + ["nothing was written"]) }

fn has_results(folder: Str) -> Bool { read_file("{folder}/plans.jsonl") is not none }

fn lines_in(path: Str) -> List<Text> {
  (read_file(path) else panic("the file is written")).lines().map(text => "{text}")
}

// A sheet's lines, without its header.
fn rows_in(sheet: Str) -> List<Text> { copy lines_in(sheet)[1..] }

fn canceled(id: Str, fields: Str = "") -> Text {
  Line { id, starts_on: "2026-01-05", fields }.canceled().text()
}

fn mixed_export(customer: Str = "ada") -> List<Text> {
  [
    Line { id: "plain", customer, starts_on: "2026-06-10" }.text(),
    Line { id: "trial", customer, starts_on: "2027-02-20", fields: `"trial_days":14` }.text(),
    "",
    Line { id: "month-end", customer, starts_on: "2026-12-31" }.text(),
    Line { id: "gone", customer, starts_on: "2026-01-05" }.canceled().text(),
    Line { id: "done", customer, starts_on: "2026-01-05", fields: `"cycles":12` }.text(),
  ]
}

test "each agreement is in one file, and equal terms share a plan" with scenarios {
  with_export(mixed_export(), () => {
    expect run_command(usual) == saved(["2 enrolled, 1 held for approval, 2 left behind, 1 plan"])
    expect read_file("out/plans.jsonl")
      == """
        \{"id":"PLAN","merchant":"gym","every_months":1,"phases":[\{"price_kobo":300000}]}

        """.replace("PLAN", plan_id)
    names = `"merchant":"gym","customer":"ada","plan":"` + plan_id + `"`
    expect read_file("out/enrollments.jsonl") == """
      \{"agreement":"plain",{names},"plan_starts_on":"2027-03-10"}
      \{"agreement":"trial",{names},"trial":\{"from":"2027-03-01","through":"2027-03-05"},"plan_starts_on":"2027-03-06"}

      """
    expect read_file("out/held.jsonl") == """
      \{"agreement":"month-end",{names},"bridge":\{"from":"2027-03-31","through":"2027-03-31","price_kobo":10000},"plan_starts_on":"2027-04-01"}

      """
    expect read_file("out/left_behind.csv")
      == "\u{feff}agreement,merchant,customer,reason\ngone,gym,ada,canceled\ndone,gym,ada,finished\n"
  })
}

const plan_id = "plan_c4a52d93c8f2dfc925b33de2"

test "a run leaves a record of its options, its plans and each agreement" with scenarios {
  with_export(mixed_export(), () => {
    expect run_command(usual).exit_code == 0
    kept = Record.decode(read_file_bytes("out/record.bin") else []) else panic("it's whole")
    expect kept.changeover == usual_changeover() and kept.plans.keys() == [plan_id]
    expect kept.entries.keys() == ["plain", "trial", "month-end", "gone", "done"]
    expect kept.entries["plain"].standing is :enrolled(_, :prorated)
    expect kept.entries["month-end"].standing is :held(_, none)
    expect kept.entries["gone"].is_canceled and not kept.entries["done"].is_canceled
  })
}

test "the options choose the billing days and the bridge's price" with scenarios {
  with_export(mixed_export(), () => {
    expect run_command("in --cutover 2027-03-01 --out few --billing-days 1,10")
      == saved(["1 enrolled, 2 held for approval, 2 left behind, 1 plan"])
    expect run_command("in --cutover 2027-03-01 --out free --billing-days 1 --bridge free")
      == saved(["3 enrolled, 0 held for approval, 2 left behind, 1 plan"])
  })
}

test "the cutover is taken to the day" with scenarios {
  with_export([line("2026-06-16"), line("2026-06-17", id: "b")], () => {
    expect run_command("in --cutover 2028-11-17 --out out --compare 1").exit_code == 0
    expect read_file("out/comparison.csv") is some(sheet)
      and csv.rows(sheet, ',').map(row => row[2]) == ["date", "2028-12-16", "2028-11-17"]
  })
}

test "a file with nothing to import is still written" with scenarios {
  with_export([canceled("a")], () => {
    expect run_command(usual).exit_code == 0
    for name in ["plans", "enrollments", "held"] { expect read_file("out/{name}.jsonl") == "" }
  })
}

test "the comparison has a row for each day on which either engine charges" with scenarios {
  lines = [line("2026-06-10", id: "stays"), line("2026-12-31", `"cycles":5`, id: "moves")]
  with_export(lines, () => {
    expect run_command("{usual} --compare 3").exit_code == 0
    expect read_file("out/comparison.csv") == """
      \u{feff}agreement,status,date,old_kobo,old_through,new_kobo,new_through,old_total_kobo,new_total_kobo
      stays,enrolled,2027-03-10,300000,2027-04-09,300000,2027-04-09,300000,300000
      stays,enrolled,2027-04-10,300000,2027-05-09,300000,2027-05-09,600000,600000
      stays,enrolled,2027-05-10,300000,2027-06-09,300000,2027-06-09,900000,900000
      moves,held,2027-03-31,300000,2027-04-29,10000,2027-03-31,300000,10000
      moves,held,2027-04-01,,,300000,2027-04-30,300000,310000
      moves,held,2027-04-30,300000,2027-05-30,,,600000,310000
      moves,held,2027-05-01,,,290000,2027-05-30,600000,600000

      """
  })
}

test "a long comparison stops where the calendar does" with scenarios {
  with_export([line("9999-10-10")], () => {
    expect run_command("{usual} --compare 120000").exit_code == 0
    expect read_file("out/comparison.csv") == """
      \u{feff}agreement,status,date,old_kobo,old_through,new_kobo,new_through,old_total_kobo,new_total_kobo
      a,enrolled,9999-10-10,300000,9999-11-09,300000,9999-11-09,300000,300000
      a,enrolled,9999-11-10,300000,9999-12-09,300000,9999-12-09,600000,600000
      a,enrolled,9999-12-10,300000,,300000,,900000,900000

      """
  })
}

test "the list of approvals says why each is needed, and by when" with scenarios {
  lines = [
    line("2026-06-10", id: "fine"),
    line("2026-12-31", id: "sooner"),
    line("2026-12-31", `"pauses":[{"from":"2027-03-01","through":"2027-04-30"}]`, id: "paused"),
    line(
      "2026-12-31",
      `"discounts":[{"from":"2027-03-01","through":"2027-03-31","percent":50}]`,
      id: "both",
    ),
  ]

  with_export(lines, () => {
    expect run_command(usual).exit_code == 0
    expect read_file("out/approvals.csv") == """
      \u{feff}agreement,merchant,customer,approve_by,reason,detail
      sooner,gym,ada,2027-03-31,earlier,Pays 310000 kobo by 2027-04-01 in place of 300000.
      paused,gym,ada,2027-03-31,earlier and more,Pays 10000 kobo by 2027-05-01 in place of 0. The charge of 0 kobo for the cycle from 2027-04-30 becomes 10000.
      both,gym,ada,2027-03-31,earlier and more,Pays 160000 kobo by 2027-04-01 in place of 150000. The charge of 150000 kobo for the cycle from 2027-03-31 becomes 155000.

      """
  })
}

test "a pause that ends just short of the calendar is held, with both reasons" with scenarios {
  pause = `"pauses":[{"from":"2027-04-01","through":"9999-12-30"}]`
  with_export([line("2026-12-29", pause)], () => {
    expect run_command(usual).exit_code == 0
    expect read_file("out/approvals.csv") is some(sheet)
      and sheet.contains("earlier and more,Pays 329032 kobo by the year 10000 in place of 300000.")
  })
}

test "a name can't run as a formula in a spreadsheet" with scenarios {
  with_export([line("2026-06-10", id: "=1+1")], () => {
    expect run_command(usual).exit_code == 0
    expect read_file("out/comparison.csv") is some(sheet) and sheet.count("'=1+1") == 12
  })
}

// It needs approval, and a spreadsheet would change its merchant's name and run its customer's.
fn oddly_named(id: Str) -> Line {
  Line { id, merchant: "007", customer: "@ada, jr", starts_on: "2026-12-31" }
}

test "no name in the other sheets is run or changed either" with scenarios {
  with_export([oddly_named("=a"), oddly_named("=b").canceled()], () => {
    expect run_command(usual).exit_code == 0
    expect names_in("out/approvals.csv") == ["'=a", "'007", "'@ada, jr"]
    expect names_in("out/left_behind.csv") == ["'=b", "'007", "'@ada, jr"]

    // The files that are imported keep the names as they were.
    expect read_file("out/held.jsonl") is some(held)
      and held.starts_with(`{"agreement":"=a","merchant":"007","customer":"@ada, jr",`)
  })
}

fn names_in(sheet: Str) -> List<Text> {
  copy csv.rows(read_file(sheet) else panic("the sheet is written"), ',')[1][..3]
}

test "the sheets are marked as UTF-8, and the files that are imported aren't" with scenarios {
  with_export(mixed_export(customer: "Adébáyọ̀"), () => {
    expect run_command(usual).exit_code == 0
    for name in ["approvals", "comparison", "left_behind"] {
      expect read_file("out/{name}.csv") is some(sheet) and sheet.starts_with("\u{feff}agreement,")
    }

    for name in ["plans", "enrollments", "held"] {
      expect read_file("out/{name}.jsonl") is some(lines) and lines.starts_with("\{")
    }

    expect names_in("out/approvals.csv") == ["month-end", "gym", "Adébáyọ̀"]
  })
}

test "an export from Windows gives the same results" with scenarios {
  with_export(mixed_export(), () => {
    input = "\u{feff}{mixed_export().join("\r\n")}\r\n"
    expect run_command("- --cutover 2027-03-01 --out piped", input: input) == run_command(usual)
    expect read_file("piped/enrollments.jsonl") == read_file("out/enrollments.jsonl")
  })
}

test "by default, only the 29th, 30th and 31st have to move" with scenarios {
  lines = List.filled_by(31, at => line("2026-12-{(at + 1).zero_pad(2)}", id: "a{at}"))
  with_export(lines, () => {
    expect run_command(usual) == saved(["28 enrolled, 3 held for approval, 0 left behind, 1 plan"])
  })
}

test "every bad line is reported, and nothing is written" with scenarios {
  lines = [
    canceled("a"),
    line("2026-01-05", id: "a"),
    "",
    line("2026-02-30", id: "b"),
    line("2026-01-05", `"billing_day":6`, id: "c"),
    line("9999-12-31", id: "d"),
    line("2026-01-05", `"setup_fee":1`, id: "e"),
    line("2026-01-05", id: "f").replace(`"status":"active",`, ""),
    "\{",
  ]

  with_export(lines, () => {
    expect run_command(usual) == refused([
      `line 2: the id "a" is also on line 1`,
      `line 4: "starts_on": must be a date, such as 2026-01-02`,
      "line 5: billing_day doesn't fit the first charge, on 2026-01-05",
      "line 6: its dates run past the year 9999",
      "line 7: the name at column 125 isn't allowed here",
      `line 8: "status": is needed`,
      "line 9: must be JSON, but ends too soon",
    ])

    expect not has_results("out")
  })
}

test "a line that could be read in two ways is refused" with scenarios {
  lines = [
    canceled("a", `"status":"active"`),
    line("2026-01-05", `"pauses":[{"from":"2027-03-01","until":"2027-04-01"}]`, id: "b"),
    line("2026-01-05", `"discounts":[{"from":"2027-03-01","percent":12.345}]`, id: "c"),
    line("2026-01-05", id: "d").replace("300000", "3000.50"),
    Line { id: "e", starts_on: "2026-01-05", price_kobo: 1_000_000_000_000_000 }.text(),
    Line { id: "f", starts_on: "2026-01-05", status: "cancelled" }.text(),
    line("2026-01-05", id: "g "),
    line("2026-01-05", id: "h") + line("2026-01-05", id: "i"),
  ]

  with_export(lines, () => {
    expect run_command(usual) == refused([
      `line 1: "status": appears twice`,
      `line 2: "pauses[0]": the name at column 156 isn't allowed here`,
      `line 3: "discounts[0].percent": must have at most 2 digits after the point`,
      `line 4: "price_kobo": must be a whole number`,
      `line 5: "price_kobo": must be 0 to 999999999999999`,
      `line 6: "status": must be active or canceled`,
      `line 7: "id": can't be blank, or have control characters or outer spaces`,
      "line 8: must be JSON, but has a syntax error at byte 124",
    ])
  })
}

test "an id can't come back in a spelling that looks the same" with scenarios {
  lines = [
    canceled("ad\u{e9}"),
    line("2026-01-05", id: "ade\u{301}"),
    line("2026-01-05", id: "ad\u{e9}\u{200b}"),
    line("2026-01-05", id: "\u{200b}"),
  ]

  with_export(lines, () => {
    expect run_command(usual) == refused([
      "line 2: the id \"ade\u{301}\" is also on line 1",
      "line 3: the id \"ad\u{e9}\u{200b}\" is also on line 1",
      `line 4: "id": can't be blank, or have control characters or outer spaces`,
    ])
  })
}

test "a cutover that would leave days out, or bill them twice, is refused" with scenarios {
  (cutover, expected) = each(("2027-05-01", "2027-05-30"), ("2027-02-28", "2027-02-27"))
  with_export([line("2026-12-31", `"billed_through":"2027-03-30"`)], () => {
    expect run_command("in --cutover {cutover} --out out") == refused([
      "line 1: billed_through is 2027-03-30, but at this cutover it should be {expected}",
    ])

    expect not has_results("out")
    expect run_command(usual) == saved(["0 enrolled, 1 held for approval, 0 left behind, 1 plan"])
  })
}

test "billed_through passes if it's right, is null or is on a canceled agreement" with scenarios {
  pause = `"pauses":[{"from":"2027-02-01","through":"2027-02-28"}]`
  lines = [
    line("2026-06-10", `"billed_through":null`),
    line("2027-02-20", `"trial_days":14,"billed_through":"2027-03-05"`, id: "trial"),
    "",
    canceled("gone", `"billed_through":"2026-07-19"`),
    line("2026-03-01", `"cycles":6,"billed_through":"2026-08-31"`, id: "done"),
    line("2026-06-01", `"billed_through":"2027-02-28"`, id: "due"),
    line("2026-06-10", pause + `,"billed_through":"2027-03-09"`, id: "paused"),
  ]

  with_export(lines, () => {
    expect run_command("{usual} --expect 6")
      == saved(["4 enrolled, 0 held for approval, 2 left behind, 1 plan"])
  })
}

test "each billed_through that's wrong, or isn't a date, is reported" with scenarios {
  lines = [
    line("2026-06-10", `"billed_through":"2027-04-09"`),
    line("2026-03-01", `"cycles":12,"billed_through":"2027-01-31"`, id: "b"),
    line("2026-06-01", `"billed_through":20878`, id: "c"),
    canceled("d", `"billed_through":"2026-02-30"`),
  ]

  with_export(lines, () => {
    expect run_command(usual) == refused([
      "line 1: billed_through is 2027-04-09, but at this cutover it should be 2027-03-09",
      "line 2: billed_through is 2027-01-31, but at this cutover it should be 2027-02-28",
      `line 3: "billed_through": must be a string`,
      `line 4: "billed_through": must be a date, such as 2026-01-02`,
    ])
  })
}

test "no billed_through will do if the right day is outside the calendar" with scenarios {
  (starts_on, day) = each(("0000-01-01", "0000-01-01"), ("9999-12-02", "9999-12-31"))
  with_export([line(starts_on, "\"cycles\":1,\"billed_through\":\"{day}\"")], () => {
    expect run_command("in --cutover {day} --out out") == refused([
      "line 1: billed_through is {day}, but at this cutover it should be a day outside the years 0 to 9999",
    ])
  })
}

test "an earlier run's results are never replaced" with scenarios {
  with_export(mixed_export(), () => {
    expect run_command(usual).exit_code == 0
    first = read_file("out/enrollments.jsonl")
    expect run_command("{usual} --bridge free")
      == failed(3, [`couldn't save the results: "out": it already exists`])

    expect read_file("out/enrollments.jsonl") == first
  })
}

test "a bad command line or a missing export exits with 2" with scenarios {
  with_export(List<Text>(), () => {
    expect run_command("x --cutover 2027-03-01 --out out")
      == failed(2, [`"x": no such file or folder`])
    expect run_command("in --out out").exit_code == 2
    expect run_command("{usual} --billing-days 31").exit_code == 2
  })
}

test "an option that's given twice is refused" with scenarios {
  again = each("--cutover 2027-04-01", "--billing-days 1 --billing-days 15")
  with_export(mixed_export(), () => {
    expect run_command("{usual} {again}").exit_code == 2
    expect not has_results("out")
  })
}

test "an export can come from standard input" with scenarios {
  with_export(List<Text>(), () => {
    expect run_command("- --cutover 2027-03-01 --out piped", input: line("2026-01-05"))
      == saved(["1 enrolled, 0 held for approval, 0 left behind, 1 plan"])
  })
}

test "an export that's empty or all blank is refused" with scenarios {
  input = each("", "\n\n", "\u{feff}", "\u{feff} \t\r\n")
  with_export([input], () => {
    expect run_command("{each("in", "-")} --cutover 2027-03-01 --out out", input: input)
      == refused(["the export has no agreements"])

    expect not has_results("out")
  })
}

test "an export that's cut short is refused" with scenarios {
  with_export(mixed_export()[..4], () => {
    expect run_command("{usual} --expect 5") == refused(["--expect is 5, but the export has 3"])

    expect not has_results("out")
  })
}

test "with --expect, an empty export gets both messages" with scenarios {
  with_export(List<Text>(), () => {
    expect run_command("{usual} --expect 5")
      == refused(["the export has no agreements", "--expect is 5, but the export has 0"])
  })
}

test "a bad line counts, and is listed whether the count is right or not" with scenarios {
  count = each(5, 6, 7)
  var problems: List<Text> = ["line 7: must be JSON, but ends too soon"]
  if count != 6 { problems.push("--expect is {count}, but the export has 6") }
  with_export(mixed_export() + ["\{"], () => {
    expect run_command("{usual} --expect {count}") == refused(problems)
  })
}

test "the right count changes nothing, and one either side is refused" with scenarios {
  with_export(mixed_export(), () => {
    for count in [4, 6] {
      expect run_command("{usual} --expect {count}").exit_code == 1
    }

    expect run_command("in --cutover 2027-03-01 --out counted --expect 5") == run_command(usual)
    for file in Reports(Record { changeover: usual_changeover() }, 1).into_files() {
      expect read_file_bytes("out/{file.name}") is some(contents)
        and read_file_bytes("counted/{file.name}") == contents
    }
  })
}

test "--expect takes one whole number from 1 up" with scenarios {
  with_export(mixed_export(), () => {
    refusal = run_command("{usual} --expect {each("0", "-5", "5.0", "five", "", "5 --expect 5")}")
    expect refusal.exit_code == 2 and refusal.stderr.contains("--expect")
  })
}

test "whatever fails, the results are all there or all missing" with scenarios {
  with_export(mixed_export(), () => check_all_or_nothing(usual))
}

test "two runs into one folder act as if one ran after the other" with scenarios {
  with_export(mixed_export(), () => check_concurrent(usual, "{usual} --bridge free", busy: [
    "in progress",
  ]))
}

test "a damaged line doesn't hang or panic" (position: u16, new_byte: u8?) {
  terms = `"trial_days":9,"cycles":30,"pauses":[{"from":"2027-05-01","through":"2027-06-01"}],`
    + `"discounts":[{"from":"2027-04-01","percent":12.5},{"from":"2027-08-01","kobo":900}]`
  var input = copy line("2027-01-22", terms).bytes
  index = Int(position) % input.size
  if new_byte is some(byte) { input[index] = byte } else { input.truncate(index) }
  _ = tasks.isolated(limits: tasks.Limits { cpu: :total(1s), memory: 1 << 28 }, () => {
    var pending = Batch(Reports(Record { changeover: usual_changeover() }, 12))
    pending.add_line(input)
    true
  })
}

// Follow-up runs, on a gym's book in which all but Ada and Dayo need approval.

// A member of the gym, who pays 15,000 naira a month.
fn member(number: Int, customer: Str, starts_on: Str, fields: Str = "") -> Line {
  id = "gym-{number}"
  Line { id, merchant: "Lekki Fitness", customer, starts_on, price_kobo: 1_500_000, fields }
}

fn ada() -> Line { member(1, "Ada", "2026-06-10") }
fn chidi() -> Line { member(3, "Chidi", "2026-12-31") }
fn femi() -> Line { member(5, "Femi", "2026-10-30") }
fn halima() -> Line { member(7, "Halima", "2026-10-29") }
fn ify() -> Line { member(8, "Ify", "2026-10-30") }

// The export as it was for each of four runs.
fn gym_export(run: Int) -> List<Line> {
  var lines: List<Line> = [
    if run < 3 { ada() } else { ada().canceled() },
    if run < 4 { chidi() } else { Line { ..chidi(), price_kobo: 1_600_000 } },
    member(4, "Dayo", "2026-01-05").canceled(),
    if run < 2 { femi() } else { Line { ..femi(), price_kobo: 1_800_000 } },
    member(6, "Gozie", "2026-10-29", `"cycles":12`),
    halima(),
    if run < 2 { ify() } else { ify().canceled() },
  ]

  if run >= 4 { lines.push(member(9, "Jide", "2027-02-05")) }
  lines
}

fn gym_answers(run: Int) -> List<Text> {
  early: List<Text> = [
    answer_line("gym-3", "declined", 2),
    answer_line("gym-3", "approved", 4),
    answer_line("gym-5", "approved", 5),
    answer_line("gym-6", "declined", 6),
    answer_line("gym-6", "approved", 6),
    answer_line("gym-8", "approved", 7),
  ]

  if run < 4 { return early }
  early + [answer_line("gym-5", "approved", 30), answer_line("gym-7", "approved", 30)]
}

table gym_options(run: Int) -> Str {
  2    => "--expect 7 --today 2027-03-10"
  3    => "--expect 7 --today 2027-03-29"
  else => "--expect 8 --today 2027-03-31"
}

table gym_summary(run: Int) -> List<Text> {
  2    => [
    "2 enrolled, 2 held for approval, 2 left behind, 2 plans",
    "1 approved, 1 declined, 0 overdue, 1 moved before, 1 to check",
  ]
  3    => [
    "0 enrolled, 2 held for approval, 2 left behind, 0 plans",
    "0 approved, 0 declined, 0 overdue, 3 moved before, 1 to check",
  ]
  else => [
    "3 enrolled, 0 held for approval, 2 left behind, 0 plans",
    "1 approved, 0 declined, 1 overdue, 3 moved before, 2 to check",
  ]
}

// Makes the gym's runs, up to this one, in the folders run1, run2 and so on.
fn after_gym_run(last: Int, scene: fn()) {
  with_export(gym_export(1), () => {
    expect run_command("in --cutover 2027-03-01 --expect 7 --out run1")
      == saved(["1 enrolled, 5 held for approval, 1 left behind, 2 plans"])
    for run in 2..=last {
      expect follow_up(run, gym_export(run), gym_answers(run), gym_options(run))
        == saved(gym_summary(run))
    }

    scene()
  })
}

test "a follow-up enrolls what's approved as it was held, and lists the rest" with scenarios {
  after_gym_run(2, () => {
    expect read_file("run1/waived.csv") is none and read_file("run1/to_check.csv") is none
    expect lines_in("run2/enrollments.jsonl")[0] == lines_in("run1/held.jsonl")[0]
    expect read_file("run2/waived.csv")
      == "\u{feff}agreement,merchant,customer,reason,waived_kobo\ngym-6,Lekki Fitness,Gozie,declined,0\n"
    expect read_file("run2/to_check.csv")
      == "\u{feff}agreement,merchant,customer,reason\ngym-5,Lekki Fitness,Femi,ask\n"
  })
}

test "a later follow-up waives what's overdue, and lists what has changed" with scenarios {
  after_gym_run(4, () => {
    expect rows_in("run4/waived.csv") == ["gym-7,Lekki Fitness,Halima,overdue,145161"]
    expect rows_in("run4/to_check.csv")
      == ["gym-1,Lekki Fitness,Ada,canceled", "gym-3,Lekki Fitness,Chidi,changed"]
    expect rows_in("run4/left_behind.csv")
      == ["gym-4,Lekki Fitness,Dayo,canceled", "gym-8,Lekki Fitness,Ify,canceled"]
    expect read_file("run4/plans.jsonl") == ""
  })
}

test "no name in a follow-up's sheets is run or changed" with scenarios {
  export = [oddly_named("=a"), oddly_named("=b")]
  with_export(export[..1], () => {
    expect run_command("in --cutover 2027-03-01 --out run1").exit_code == 0
    expect follow_up(2, export, [answer_line("=a", "declined", 1)], "--today 2027-03-01").exit_code
      == 0
    expect names_in("run2/waived.csv") == ["'=a", "'007", "'@ada, jr"]
    expect names_in("run2/to_check.csv") == ["'=b", "'007", "'@ada, jr"]
  })
}

// The gym's fifth run, which must write nothing.
fn failed_fifth_run(export: [Line], answers: [Text]) -> CommandResult {
  outcome = follow_up(5, export, answers, "--today 2027-04-01")
  expect not has_results("run5")
  outcome
}

test "an earlier run's agreement can't be missing, whatever became of it" with scenarios {
  id = each("gym-1", "gym-4", "gym-7")
  after_gym_run(4, () => {
    expect failed_fifth_run(gym_export(4).filter(each => each.id != id), [])
      == refused(["the id \"{id}\" was in an earlier run, but is missing from the export"])
  })
}

test "a canceled agreement can't be active again, even if it was moved before" with scenarios {
  export = gym_export(4).map(each => Line { ..each, status: "active" })
  after_gym_run(4, () => {
    expect failed_fifth_run(export, gym_answers(4)) == refused([
      `line 1: the id "gym-1" was canceled, and is active again`,
      `line 3: the id "gym-4" was canceled, and is active again`,
      `line 7: the id "gym-8" was canceled, and is active again`,
    ])
  })
}

test "an answer can't be dated after today" with scenarios {
  after_gym_run(4, () => {
    expect failed_fifth_run(gym_export(4), [answer_line("gym-3", "approved", 33)])
      == refused(["answers, line 1: it's dated 2027-04-02, which is after today"])
  })
}

test "a follow-up lists all its problems, and a bad line isn't also missing" with scenarios {
  var export = gym_export(4)
  export[1].price_kobo = -1
  export.remove(3)
  after_gym_run(4, () => {
    expect failed_fifth_run(export, gym_answers(3) + ["\{"]) == refused([
      `line 2: "price_kobo": must be 0 to 999999999999999`,
      `the id "gym-5" was in an earlier run, but is missing from the export`,
      `answers, line 3: the export has no agreement with the id "gym-5"`,
      "answers, line 7: must be JSON, but ends too soon",
    ])
  })
}

test "a finished term that's made longer carries on, unless days went unbilled" with scenarios {
  (cycles, last_day, exit_code) = each((12, "2027-03-09", 0), (6, "2026-09-09", 1))
  dated = "\"billed_through\":\"{last_day}\""
  with_export([line("2026-03-10", "\"cycles\":{cycles},{dated}")], () => {
    expect run_command("in --cutover 2027-03-01 --out run1").stdout.contains("1 left behind")
    longer = follow_up(2, [line("2026-03-10", "\"cycles\":24,{dated}")], [], "--today 2027-03-02")
    expect longer.exit_code == exit_code and longer.stdout.starts_with("1 ") == (exit_code == 0)
  })
}

test "a follow-up's three options go together" with scenarios {
  options = ["--after run1", "--answers in", "--today 2027-03-10"]
  first = each(0..3)
  given = options[first] + each("", " {options[(first + 1) % 3]}")
  after_gym_run(1, () => {
    refusal = run_command("{usual} {given}")
    expect refusal.exit_code == 2 and refusal.stderr.contains("go together")
  })
}

test "each option that doesn't fit the run before is named" with scenarios {
  after_gym_run(4, () => {
    refusal = follow_up(5, gym_export(4), gym_answers(4), "--today 2027-04-01 --billing-days 1,15")
    expect refusal.exit_code == 2 and refusal.stderr.contains("--billing-days has to be 1,2,3,")
    expect run_command(
      "in --cutover 2027-03-02 --bridge free --out run5 --after run4 --answers answers --today 2027-03-30"
    )
      == failed(2, [
        "to follow that run, --cutover has to be 2027-03-01",
        "to follow that run, --bridge has to be prorated",
        "to follow that run, --today has to be 2027-03-31 or later",
      ])

    expect not has_results("run5")
  })
}

test "the same billing days can come in any order, and today can stay the same" with scenarios {
  with_export(mixed_export(), () => {
    expect run_command("in --cutover 2027-03-01 --out run1 --billing-days 1,15").exit_code == 0
    for run, days in ["15,1", "1,15,1"] {
      expect follow_up(
        run + 2,
        mixed_export(),
        [],
        "--today 2027-02-01 --billing-days {days}",
      ).exit_code == 0
    }
  })
}

test "a record that's missing or damaged, or unreadable answers, exit with 2" with scenarios {
  after_gym_run(1, () => {
    expect run_command("{usual} --after run1 --answers x --today 2027-03-10")
      == failed(2, [`"x": no such file or folder`])

    write_file("run1/record.bin", (read_file_bytes("run1/record.bin") else [])[1..])
    expect follow_up(2, gym_export(1), [], "--today 2027-03-10")
      == failed(2, ["the record in the --after folder is damaged"])

    remove_file("run1/record.bin")
    expect follow_up(2, gym_export(1), [], "--today 2027-03-10")
      == failed(2, [`"run1/record.bin": no such file or folder`])
  })
}

test "whatever fails, a follow-up's results are all there or all missing" with scenarios {
  set_time_limit(120s)
  after_gym_run(2, () => {
    write_file("in", file_of(gym_export(2)))
    check_all_or_nothing("{usual} --after run1 --answers answers --today 2027-03-10")
  })
}

test "two follow-ups into one folder act as if one ran after the other" with scenarios {
  after_gym_run(2, () => {
    command = "{usual} --after run1 --answers answers --today"
    check_concurrent("{command} 2027-03-10", "{command} 2027-04-01", busy: ["in progress"])
  })
}

// The gym's second run, as it was saved before there was an --open-plans.
const old_record: [u8] = embed "../test/old_record.bin"

test "a record from an earlier release can still be followed" with scenarios {
  after_gym_run(2, () => {
    expect Record.decode(old_record) == Record.decode(read_file_bytes("run2/record.bin") else [])
    write_file("run2/record.bin", old_record)
    expect follow_up(3, gym_export(3), gym_answers(3), "{gym_options(3)} --open-plans")
      == wrong_choice("left out")
    expect follow_up(3, gym_export(3), gym_answers(3), gym_options(3)) == saved(gym_summary(3))
  })
}

// Changes between two exports, on a gym's book in which a first run holds all but Ada.

fn billed_ada() -> Line { Line { ..ada(), fields: `"billed_through":"2027-03-09"` } }

fn held_book() -> List<Line> {
  [billed_ada(), chidi(), femi(), halima(), named_like_dates()]
}

// The book, with each of these lines in place of the one that has its id.
fn changed_book(changes: [Line]) -> List<Line> {
  held_book().map(usual_line => changes.first_where(new => new.id == usual_line.id) else usual_line)
}

fn named_like_dates() -> Line { Line { ..member(0, "June 12", "2026-12-31"), id: "MAR12" } }

fn after_holding(scene: fn()) {
  with_export(held_book(), () => {
    expect run_command("in --cutover 2027-03-01 --out run1")
      == saved(["1 enrolled, 4 held for approval, 0 left behind, 1 plan"])
    scene()
  })
}

test "a held agreement's dates can't move, so no day is billed twice or never" with scenarios {
  (change, last_day) = each(
    (member(3, "Chidi", "2026-12-01"), "2027-02-28"),
    (member(3, "Chidi", "2026-12-01", `"billed_through":"2027-02-28"`), "2027-02-28"),
    (member(3, "Chidi", "2026-12-01", `"billed_through":"2027-03-30"`), "2027-02-28"),
    (member(3, "Chidi", "2026-12-31").yearly(), "2027-12-30"),
    (member(3, "Chidi", "2026-12-31", `"cycles":1`).yearly(), "2027-12-30"),
    (member(3, "Chidi", "2026-12-31", `"cycles":2`), "2027-02-27"),
    (member(3, "Chidi", "2027-04-01"), "2027-03-31"),
  )

  was_held = `line 2: the id "gym-3" was held as covered through 2027-03-30`
  after_holding(() => {
    expect follow_up(2, changed_book([change]), [], "--today 2027-03-10")
      == refused(["{was_held}, but its dates now make that {last_day}"])
    expect not has_results("run2")
  })
}

test "a first billed day is kept at either end of the calendar" with scenarios {
  outside = "a day outside the years 0 to 9999"
  (cutover, held, moved, was_covered, is_covered) = each(
    ("0000-01-01", "0000-01-01", "0000-01-02", outside, "0000-01-01"),
    ("9999-11-01", "9999-11-01", "9999-10-01", "9999-10-31", outside),
  )

  options = "--cutover {cutover} --billing-days 15"
  again = "in {options} --after run1 --answers answers --today {cutover}"
  with_export([line(held)], () => {
    write_file("answers", "")
    expect run_command("in {options} --out run1").stdout.contains("1 held")
    expect run_command("{again} --out same").stdout.contains("1 held")
    write_file("in", Line { starts_on: moved }.yearly().text())
    was_held = "line 1: the id \"a\" was held as covered through {was_covered}"
    expect run_command("{again} --out moved")
      == refused(["{was_held}, but its dates now make that {is_covered}"])
  })
}

fn dearer_chidi() -> Line { Line { ..chidi(), price_kobo: 9_000_000 } }

test "a decline that's enrolled on new terms is listed, in that run alone" with scenarios {
  export = changed_book([dearer_chidi(), member(5, "Femi", "2026-10-30", `"cycles":5`)])
  given = ["gym-3", "gym-7"].map(id => answer_line(id, "declined", 5))
  after_holding(() => {
    expect follow_up(2, export, given, "--today 2027-03-10") == saved([
      "2 enrolled, 1 held for approval, 1 left behind, 1 plan",
      "0 approved, 2 declined, 0 overdue, 1 moved before, 1 to check",
    ])

    expect rows_in("run2/to_check.csv") == ["gym-3,Lekki Fitness,Chidi,new_terms"]
    expect rows_in("run2/waived.csv")[0] == "gym-3,Lekki Fitness,Chidi,declined,300000"
    expect follow_up(3, export, given, "--today 2027-03-10").stdout.ends_with(" 0 to check\n")
  })
}

test "new terms are listed if they're overdue, or need no approval" with scenarios {
  paused = member(3, "Chidi", "2026-12-31", `"pauses":[{"from":"2027-03-01"}]`)
  (change, today) = each((dearer_chidi(), "2027-04-01"), (paused, "2027-03-10"))
  after_holding(() => {
    expect follow_up(2, changed_book([change]), [], "--today {today}").exit_code == 0
    expect lines_in("run2/enrollments.jsonl")[0].contains("gym-3")
    expect rows_in("run2/to_check.csv") == ["gym-3,Lekki Fitness,Chidi,new_terms"]
  })
}

test "a cancellation is listed once the first billed day has come, in that run alone"
    with scenarios {
  // Femi's first billed day is March 30, and Halima's is March 29.
  gone: List<Line> = [femi().canceled(), halima().canceled()]
  after_holding(() => {
    expect follow_up(2, changed_book(gone), [], "--today 2027-03-29") == saved([
      "0 enrolled, 2 held for approval, 2 left behind, 0 plans",
      "0 approved, 0 declined, 0 overdue, 1 moved before, 1 to check",
    ])

    expect rows_in("run2/to_check.csv") == ["gym-7,Lekki Fitness,Halima,unbilled"]
    expect rows_in("run2/left_behind.csv")
      == ["gym-5,Lekki Fitness,Femi,canceled", "gym-7,Lekki Fitness,Halima,canceled"]
    expect follow_up(3, changed_book(gone + [dearer_chidi()]), [], "--today 2027-04-01") == saved([
      "2 enrolled, 0 held for approval, 2 left behind, 1 plan",
      "0 approved, 0 declined, 2 overdue, 1 moved before, 1 to check",
    ])

    expect rows_in("run3/to_check.csv") == ["gym-3,Lekki Fitness,Chidi,new_terms"]
  })
}

test "a moved agreement can keep its true billed_through, whatever its dates become"
    with scenarios {
  given = [answer_line("gym-3", "approved", 10)]
  after_holding(() => {
    expect follow_up(2, changed_book([billed_ada().yearly()]), given, "--today 2027-03-10")
      == saved([
        "1 enrolled, 3 held for approval, 0 left behind, 0 plans",
        "1 approved, 0 declined, 0 overdue, 1 moved before, 1 to check",
      ])

    expect rows_in("run2/to_check.csv") == ["gym-1,Lekki Fitness,Ada,changed"]
  })
}

test "a moved agreement can't be billed through a later cycle" with scenarios {
  change = Line { ..ada(), fields: `"billed_through":"2027-04-09"` }
  after_holding(() => {
    expect follow_up(2, changed_book([change]), [], "--today 2027-03-10") == refused([
      "line 1: billed_through is 2027-04-09, but at this cutover it should be 2027-03-09",
    ])
  })
}

test "an id or a customer can't turn into a date in a spreadsheet" with scenarios {
  with_export([named_like_dates(), Line { id: "SEP-2", starts_on: "2026-12-31" }, chidi()], () => {
    expect run_command(usual).exit_code == 0
    expect read_file("out/approvals.csv") is some(sheet)
      and csv.rows(sheet, ',')[1..].map(row => row[..3].join(","))
        == ["'MAR12,Lekki Fitness,'June 12", "'SEP-2,gym,ada", "gym-3,Lekki Fitness,Chidi"]
    expect lines_in("out/held.jsonl")[0]
      .starts_with(`{"agreement":"MAR12","merchant":"Lekki Fitness","customer":"June 12",`)
  })
}

// Open plans, on a gym's book in which Bola, Dayo and Efe have fixed terms.

fn fixed_terms() -> List<Line> {
  [
    member(1, "Ada", "2026-06-10"),
    member(2, "Bola", "2026-10-10", `"cycles":12`),
    member(3, "Chidi", "2026-12-31"),
    member(4, "Dayo", "2026-11-05", `"cycles":12`),
    member(5, "Efe", "2027-02-20", `"trial_days":14,"cycles":1`),
  ]
}

fn wrong_choice(needed: Str) -> CommandResult {
  failed(2, ["to follow that run, --open-plans has to be {needed}"])
}

test "without --open-plans each term has a plan, and a follow-up can't add it" with scenarios {
  with_export(fixed_terms(), () => {
    expect run_command("in --cutover 2027-03-01 --out run1")
      == saved(["4 enrolled, 1 held for approval, 0 left behind, 4 plans"])
    given = [answer_line("gym-3", "approved", 10)]
    expect follow_up(2, fixed_terms(), given, "--today 2027-03-10 --open-plans")
      == wrong_choice("left out")
    expect not has_results("run2")
  })
}

test "with --open-plans they share one plan, and a follow-up can't drop it" with scenarios {
  var later = fixed_terms() + [member(6, "Femi", "2027-02-12", `"cycles":6`)]
  later[3] = member(4, "Dayo", "2026-11-05", `"cycles":24`)
  with_export(fixed_terms(), () => {
    expect run_command("in --cutover 2027-03-01 --out run1 --open-plans")
      == saved(["4 enrolled, 1 held for approval, 0 left behind, 1 plan"])
    given = [answer_line("gym-3", "approved", 10)]
    expect follow_up(2, later, given, "--today 2027-03-10") == wrong_choice("given")
    expect not has_results("run2")
    expect follow_up(2, later, given, "--today 2027-03-10 --open-plans") == saved([
      "2 enrolled, 0 held for approval, 0 left behind, 0 plans",
      "1 approved, 0 declined, 0 overdue, 4 moved before, 1 to check",
    ])

    expect rows_in("run2/to_check.csv") == ["gym-4,Lekki Fitness,Dayo,changed"]
  })
}

test "open plans still differ by merchant, cycle and discount" with scenarios {
  discount = `,"discounts":[{"from":"2027-01-01","through":"2027-04-30","percent":25}]`
  year = `"cycles":12`
  lines = [
    member(1, "Ada", "2027-01-15", year + discount),
    member(2, "Bola", "2027-02-03", `"cycles":24` + discount),
    member(3, "Chidi", "2027-01-20", `"cycles":3` + discount),
    member(4, "Dayo", "2027-01-15", year),
    Line { ..member(5, "Efe", "2027-01-15", year), every_months: 3 },
    Line { ..member(1, "Femi", "2027-01-15", year), id: "tv-1", merchant: "Kano Cable" },
    Line { ..member(6, "Gozie", "2026-03-15", year), price_kobo: 900_000 },
    Line { ..member(7, "Halima", "2027-01-15", year), price_kobo: 700_000 }.canceled(),
  ]

  with_export(lines, () => {
    expect run_command("{usual} --open-plans")
      == saved(["6 enrolled, 0 held for approval, 2 left behind, 4 plans"])
  })
}

test "fixed terms with a free bridge share the open plan" with scenarios {
  lines = [
    member(1, "Ada", "2026-06-10"),
    member(2, "Bola", "2026-10-30", `"cycles":12`),
    member(3, "Chidi", "2026-12-31", `"cycles":24`),
  ]

  with_export(lines, () => {
    expect run_command("{usual} --open-plans --bridge free")
      == saved(["3 enrolled, 0 held for approval, 0 left behind, 1 plan"])
  })
}

test "a fixed term keeps its own plan with a paid bridge, and shares if that's waived"
    with scenarios {
  lines = ["yes", "no"].map(id => line("2027-03-31", `"cycles":12`, id))
  with_export(lines, () => {
    expect run_command("in --cutover 2027-03-01 --out run1 --open-plans") == run_command(usual)
    expect lines_in("run1/plans.jsonl") == lines_in("out/plans.jsonl")
    given = [answer_line("yes", "approved", 10), answer_line("no", "declined", 10)]
    expect follow_up(2, lines, given, "--today 2027-03-10 --open-plans").exit_code == 0
    expect lines_in("run2/enrollments.jsonl") is [approved, declined]
      and approved == lines_in("out/held.jsonl")[0]
      and declined.contains(plan_id)
    expect lines_in("run2/plans.jsonl") is [plan] and plan.contains(plan_id)
    expect rows_in("run2/waived.csv") == ["no,gym,ada,declined,0"]
  })
}

test "--open-plans takes no value, and can't be given twice" with scenarios {
  with_export(fixed_terms(), () => {
    refusal = run_command("{usual} --open-plans{each("=false", "=true", " --open-plans")}")
    expect refusal.exit_code == 2 and refusal.stderr.contains("--open-plans")
  })
}
