// An agreement can change between two exports, whether it was held, moved or left behind.
import server/scenarios { run_command, write_file }
import ../main { follow_up, has_results, lines_in, refused, rows_in, saved, with_export }
import ../samples { Line, answer_line, line }
import ./gym { ada, chidi, femi, halima, member, named_like_dates }

fn billed_ada() -> Line { Line { ..ada(), fields: `"billed_through":"2027-03-09"` } }
fn dearer_chidi() -> Line { Line { ..chidi(), price_kobo: 9_000_000 } }

// A first run holds all but Ada.
fn held_book() -> List<Line> {
  [billed_ada(), chidi(), femi(), halima(), named_like_dates()]
}

// The book, with each of these lines in place of the one that has its id.
fn changed_book(changes: [Line]) -> List<Line> {
  held_book().map(usual_line => changes.first_where(new => new.id == usual_line.id) else usual_line)
}

fn after_holding(scene: fn()) {
  with_export(held_book(), () => {
    expect run_command("in --cutover 2027-03-01 --out run1")
      == saved(["1 enrolled, 4 held for approval, 0 left behind, 1 plan"])
    scene()
  })
}

test "a held agreement's dates can't move, so no day is billed twice or never" with scenarios {
  (change, last_day) = each(
    (member(3, "Chidi", "2026-12-01"), "2027-02-28"),
    (member(3, "Chidi", "2026-12-01", `"billed_through":"2027-02-28"`), "2027-02-28"),
    (member(3, "Chidi", "2026-12-01", `"billed_through":"2027-03-30"`), "2027-02-28"),
    (member(3, "Chidi", "2026-12-31").yearly(), "2027-12-30"),
    (member(3, "Chidi", "2026-12-31", `"cycles":1`).yearly(), "2027-12-30"),
    (member(3, "Chidi", "2026-12-31", `"cycles":2`), "2027-02-27"),
    (member(3, "Chidi", "2027-04-01"), "2027-03-31"),
  )

  was_held = `line 2: the id "gym-3" was held as covered through 2027-03-30`
  after_holding(() => {
    expect follow_up(2, changed_book([change]), [], "--today 2027-03-10")
      == refused(["{was_held}, but its dates now make that {last_day}"])
    expect not has_results("run2")
  })
}

test "a first billed day is kept at either end of the calendar" with scenarios {
  outside = "a day outside the years 0 to 9999"
  (cutover, held, moved, was_covered, is_covered) = each(
    ("0000-01-01", "0000-01-01", "0000-01-02", outside, "0000-01-01"),
    ("9999-11-01", "9999-11-01", "9999-10-01", "9999-10-31", outside),
  )

  options = "--cutover {cutover} --billing-days 15"
  again = "in {options} --after run1 --answers answers --today {cutover}"
  with_export([line(held)], () => {
    write_file("answers", "")
    expect run_command("in {options} --out run1").stdout.contains("1 held")
    expect run_command("{again} --out same").stdout.contains("1 held")
    write_file("in", Line { starts_on: moved }.yearly().text())
    was_held = "line 1: the id \"a\" was held as covered through {was_covered}"
    expect run_command("{again} --out moved")
      == refused(["{was_held}, but its dates now make that {is_covered}"])
  })
}

test "a decline that's enrolled on new terms is listed, in that run alone" with scenarios {
  export = changed_book([dearer_chidi(), member(5, "Femi", "2026-10-30", `"cycles":5`)])
  given = ["gym-3", "gym-7"].map(id => answer_line(id, "declined", 5))
  after_holding(() => {
    expect follow_up(2, export, given, "--today 2027-03-10") == saved([
      "2 enrolled, 1 held for approval, 1 left behind, 1 plan",
      "0 approved, 2 declined, 0 overdue, 1 moved before, 1 to check",
    ])

    expect rows_in("run2/to_check.csv") == ["gym-3,Lekki Fitness,Chidi,new_terms"]
    expect rows_in("run2/waived.csv")[0] == "gym-3,Lekki Fitness,Chidi,declined,300000"
    expect follow_up(3, export, given, "--today 2027-03-10").stdout.ends_with(" 0 to check\n")
  })
}

test "new terms are listed if they're overdue, or need no approval" with scenarios {
  paused = member(3, "Chidi", "2026-12-31", `"pauses":[{"from":"2027-03-01"}]`)
  (change, today) = each((dearer_chidi(), "2027-04-01"), (paused, "2027-03-10"))
  after_holding(() => {
    expect follow_up(2, changed_book([change]), [], "--today {today}").exit_code == 0
    expect lines_in("run2/enrollments.jsonl")[0].contains("gym-3")
    expect rows_in("run2/to_check.csv") == ["gym-3,Lekki Fitness,Chidi,new_terms"]
  })
}

test "a cancellation is listed once the first billed day has come, in that run alone"
    with scenarios {
  // Femi's first billed day is March 30, and Halima's is March 29.
  gone: List<Line> = [femi().canceled(), halima().canceled()]
  after_holding(() => {
    expect follow_up(2, changed_book(gone), [], "--today 2027-03-29") == saved([
      "0 enrolled, 2 held for approval, 2 left behind, 0 plans",
      "0 approved, 0 declined, 0 overdue, 1 moved before, 1 to check",
    ])

    expect rows_in("run2/to_check.csv") == ["gym-7,Lekki Fitness,Halima,unbilled"]
    expect rows_in("run2/left_behind.csv")
      == ["gym-5,Lekki Fitness,Femi,canceled", "gym-7,Lekki Fitness,Halima,canceled"]
    expect follow_up(3, changed_book(gone + [dearer_chidi()]), [], "--today 2027-04-01") == saved([
      "2 enrolled, 0 held for approval, 2 left behind, 1 plan",
      "0 approved, 0 declined, 2 overdue, 1 moved before, 1 to check",
    ])

    expect rows_in("run3/to_check.csv") == ["gym-3,Lekki Fitness,Chidi,new_terms"]
  })
}

test "a moved agreement can keep its true billed_through, whatever its dates become"
    with scenarios {
  given = [answer_line("gym-3", "approved", 10)]
  after_holding(() => {
    expect follow_up(2, changed_book([billed_ada().yearly()]), given, "--today 2027-03-10")
      == saved([
        "1 enrolled, 3 held for approval, 0 left behind, 0 plans",
        "1 approved, 0 declined, 0 overdue, 1 moved before, 1 to check",
      ])

    expect rows_in("run2/to_check.csv") == ["gym-1,Lekki Fitness,Ada,changed"]
  })
}

test "a moved agreement can't be billed through a later cycle" with scenarios {
  change = Line { ..ada(), fields: `"billed_through":"2027-04-09"` }
  after_holding(() => {
    expect follow_up(2, changed_book([change]), [], "--today 2027-03-10") == refused([
      "line 1: billed_through is 2027-04-09, but at this cutover it should be 2027-03-09",
    ])
  })
}

test "a finished term that's made longer carries on, unless days went unbilled" with scenarios {
  (cycles, last_day, exit_code) = each((12, "2027-03-09", 0), (6, "2026-09-09", 1))
  dated = "\"billed_through\":\"{last_day}\""
  with_export([line("2026-03-10", "\"cycles\":{cycles},{dated}")], () => {
    expect run_command("in --cutover 2027-03-01 --out run1").stdout.contains("1 left behind")
    longer = follow_up(2, [line("2026-03-10", "\"cycles\":24,{dated}")], [], "--today 2027-03-02")
    expect longer.exit_code == exit_code and longer.stdout.starts_with("1 ") == (exit_code == 0)
  })
}
