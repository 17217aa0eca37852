// One chain of runs, to a platform that bills on the 1st and the 15th.
import server/scenarios { run_command }
import ../main { failed, follow_up, rows_in, saved, with_export }
import ../samples { Line, answer_line }
import ./gym { chidi, member }

// After the first run, Chidi's name is corrected, and Efe's finished term is renewed.
fn book(run: Int) -> List<Line> {
  efe_cycles = if run == 1 { 12 } else { 24 }
  [
    member(1, "Ada", "2026-06-15"),
    member(2, "Bola", "2027-02-20", `"trial_days":14`),
    if run == 1 { chidi() } else { Line { ..chidi(), customer: "Chidi Okafor" } },
    member(4, "Dayo", "2026-12-20", `"cycles":4`),
    member(5, "Efe", "2026-03-15", "\"cycles\":{efe_cycles},\"billed_through\":\"2027-03-14\""),
    member(6, "Femi", "2026-06-10", `"pauses":[{"from":"2027-03-01"}]`),
  ]
}

test "a late approval, a renewal and a corrected name go through three runs" with scenarios {
  first_run = "in --cutover 2027-03-01 --billing-days 1,15 --out run1"
  early: List<Text> = [answer_line("gym-2", "approved", 7), answer_line("gym-3", "approved", 10)]
  later = early + [answer_line("gym-2", "declined", 11)]
  with_export(book(1), () => {
    expect run_command(first_run)
      == saved(["3 enrolled, 2 held for approval, 1 left behind, 3 plans"])

    // Bola had to approve by March 6, and Chidi's approval is dated on the day of his `ask`.
    expect follow_up(2, book(2), early, "--billing-days 15,1 --today 2027-03-10") == saved([
      "2 enrolled, 1 held for approval, 0 left behind, 1 plan",
      "0 approved, 0 declined, 1 overdue, 3 moved before, 1 to check",
    ])

    expect rows_in("run2/to_check.csv") == ["gym-3,Lekki Fitness,Chidi Okafor,ask"]

    // Chidi's approval still doesn't count, and Bola's decline comes after the enrollment.
    expect follow_up(3, book(3), later, "--billing-days 1,15 --today 2027-03-31") == saved([
      "0 enrolled, 1 held for approval, 0 left behind, 0 plans",
      "0 approved, 0 declined, 0 overdue, 5 moved before, 0 to check",
    ])

    expect follow_up(4, book(4), later, "--billing-days 1,15 --today 2027-03-30")
      == failed(2, ["to follow that run, --today has to be 2027-03-31 or later"])
    expect run_command(first_run)
      == failed(3, [`couldn't save the results: "run1": it already exists`])
  })
}
