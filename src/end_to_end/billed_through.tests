// A first run checks billed_through against the cutover. changes.tests has its part in a follow-up.
import server/scenarios { run_command }
import ../main { has_results, refused, saved, usual, with_export }
import ../samples { line }
import ./exports { canceled }

test "a cutover that would leave days out, or bill them twice, is refused" with scenarios {
  (cutover, expected) = each(("2027-05-01", "2027-05-30"), ("2027-02-28", "2027-02-27"))
  with_export([line("2026-12-31", `"billed_through":"2027-03-30"`)], () => {
    expect run_command("in --cutover {cutover} --out out") == refused([
      "line 1: billed_through is 2027-03-30, but at this cutover it should be {expected}",
    ])

    expect not has_results("out")
    expect run_command(usual) == saved(["0 enrolled, 1 held for approval, 0 left behind, 1 plan"])
  })
}

test "billed_through passes if it's right, is null or is on a canceled agreement" with scenarios {
  pause = `"pauses":[{"from":"2027-02-01","through":"2027-02-28"}]`
  lines = [
    line("2026-06-10", `"billed_through":null`),
    line("2027-02-20", `"trial_days":14,"billed_through":"2027-03-05"`, id: "trial"),
    "",
    canceled("gone", `"billed_through":"2026-07-19"`),
    line("2026-03-01", `"cycles":6,"billed_through":"2026-08-31"`, id: "done"),
    line("2026-06-01", `"billed_through":"2027-02-28"`, id: "due"),
    line("2026-06-10", pause + `,"billed_through":"2027-03-09"`, id: "paused"),
  ]

  with_export(lines, () => {
    expect run_command("{usual} --expect 6")
      == saved(["4 enrolled, 0 held for approval, 2 left behind, 1 plan"])
  })
}

test "each billed_through that's wrong, or isn't a date, is reported" with scenarios {
  lines = [
    line("2026-06-10", `"billed_through":"2027-04-09"`),
    line("2026-03-01", `"cycles":12,"billed_through":"2027-01-31"`, id: "b"),
    line("2026-06-01", `"billed_through":20878`, id: "c"),
    canceled("d", `"billed_through":"2026-02-30"`),
  ]

  with_export(lines, () => {
    expect run_command(usual) == refused([
      "line 1: billed_through is 2027-04-09, but at this cutover it should be 2027-03-09",
      "line 2: billed_through is 2027-01-31, but at this cutover it should be 2027-02-28",
      `line 3: "billed_through": must be a string`,
      `line 4: "billed_through": must be a date, such as 2026-01-02`,
    ])
  })
}

test "no billed_through will do if the right day is outside the calendar" with scenarios {
  (starts_on, day) = each(("0000-01-01", "0000-01-01"), ("9999-12-02", "9999-12-31"))
  with_export([line(starts_on, "\"cycles\":1,\"billed_through\":\"{day}\"")], () => {
    expect run_command("in --cutover {day} --out out") == refused([
      "line 1: billed_through is {day}, but at this cutover it should be a day outside the years 0 to 9999",
    ])
  })
}
