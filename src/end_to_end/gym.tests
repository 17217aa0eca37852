// A gym's members, and a chain of four runs on them. The first holds all but Ada and Dayo.
import server/scenarios { run_command }
import ../main { follow_up, saved, with_export }
import ../samples { Line, answer_line }

// A member of the gym, who pays 15,000 naira a month.
pub fn member(number: Int, customer: Str, starts_on: Str, fields: Str = "") -> Line {
  id = "gym-{number}"
  Line { id, merchant: "Lekki Fitness", customer, starts_on, price_kobo: 1_500_000, fields }
}

pub fn ada() -> Line { member(1, "Ada", "2026-06-10") }
pub fn chidi() -> Line { member(3, "Chidi", "2026-12-31") }
pub fn femi() -> Line { member(5, "Femi", "2026-10-30") }
pub fn halima() -> Line { member(7, "Halima", "2026-10-29") }
fn ify() -> Line { member(8, "Ify", "2026-10-30") }

pub fn named_like_dates() -> Line { Line { ..member(0, "June 12", "2026-12-31"), id: "MAR12" } }

// The export as it was for each of four runs.
pub fn gym_export(run: Int) -> List<Line> {
  var lines: List<Line> = [
    if run < 3 { ada() } else { ada().canceled() },
    if run < 4 { chidi() } else { Line { ..chidi(), price_kobo: 1_600_000 } },
    member(4, "Dayo", "2026-01-05").canceled(),
    if run < 2 { femi() } else { Line { ..femi(), price_kobo: 1_800_000 } },
    member(6, "Gozie", "2026-10-29", `"cycles":12`),
    halima(),
    if run < 2 { ify() } else { ify().canceled() },
  ]

  if run >= 4 { lines.push(member(9, "Jide", "2027-02-05")) }
  lines
}

pub fn gym_answers(run: Int) -> List<Text> {
  early: List<Text> = [
    answer_line("gym-3", "declined", 2),
    answer_line("gym-3", "approved", 4),
    answer_line("gym-5", "approved", 5),
    answer_line("gym-6", "declined", 6),
    answer_line("gym-6", "approved", 6),
    answer_line("gym-8", "approved", 7),
  ]

  if run < 4 { return early }
  early + [answer_line("gym-5", "approved", 30), answer_line("gym-7", "approved", 30)]
}

pub table gym_options(run: Int) -> Str {
  2    => "--expect 7 --today 2027-03-10"
  3    => "--expect 7 --today 2027-03-29"
  else => "--expect 8 --today 2027-03-31"
}

pub table gym_summary(run: Int) -> List<Text> {
  2    => [
    "2 enrolled, 2 held for approval, 2 left behind, 2 plans",
    "1 approved, 1 declined, 0 overdue, 1 moved before, 1 to check",
  ]
  3    => [
    "0 enrolled, 2 held for approval, 2 left behind, 0 plans",
    "0 approved, 0 declined, 0 overdue, 3 moved before, 1 to check",
  ]
  else => [
    "3 enrolled, 0 held for approval, 2 left behind, 0 plans",
    "1 approved, 0 declined, 1 overdue, 3 moved before, 2 to check",
  ]
}

// Makes the gym's runs, up to this one, in the folders run1, run2 and so on.
pub fn after_gym_run(last: Int, scene: fn()) {
  with_export(gym_export(1), () => {
    expect run_command("in --cutover 2027-03-01 --expect 7 --out run1")
      == saved(["1 enrolled, 5 held for approval, 1 left behind, 2 plans"])
    for run in 2..=last {
      expect follow_up(run, gym_export(run), gym_answers(run), gym_options(run))
        == saved(gym_summary(run))
    }

    scene()
  })
}
