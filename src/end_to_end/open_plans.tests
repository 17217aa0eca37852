// With --open-plans, fixed terms share the plans that have no end.
import server/scenarios { CommandResult, run_command }
import ../main { failed, follow_up, has_results, lines_in, rows_in, saved, usual, with_export }
import ../samples { Line, answer_line, line }
import ./exports { plan_id }
import ./gym { member }

// Bola, Dayo and Efe have fixed terms.
fn fixed_terms() -> List<Line> {
  [
    member(1, "Ada", "2026-06-10"),
    member(2, "Bola", "2026-10-10", `"cycles":12`),
    member(3, "Chidi", "2026-12-31"),
    member(4, "Dayo", "2026-11-05", `"cycles":12`),
    member(5, "Efe", "2027-02-20", `"trial_days":14,"cycles":1`),
  ]
}

fn wrong_choice(needed: Str) -> CommandResult {
  failed(2, ["to follow that run, --open-plans has to be {needed}"])
}

test "without --open-plans each term has a plan, and a follow-up can't add it" with scenarios {
  with_export(fixed_terms(), () => {
    expect run_command("in --cutover 2027-03-01 --out run1")
      == saved(["4 enrolled, 1 held for approval, 0 left behind, 4 plans"])
    given = [answer_line("gym-3", "approved", 10)]
    expect follow_up(2, fixed_terms(), given, "--today 2027-03-10 --open-plans")
      == wrong_choice("left out")
    expect not has_results("run2")
  })
}

test "with --open-plans they share one plan, and a follow-up can't drop it" with scenarios {
  var later = fixed_terms() + [member(6, "Femi", "2027-02-12", `"cycles":6`)]
  later[3] = member(4, "Dayo", "2026-11-05", `"cycles":24`)
  with_export(fixed_terms(), () => {
    expect run_command("in --cutover 2027-03-01 --out run1 --open-plans")
      == saved(["4 enrolled, 1 held for approval, 0 left behind, 1 plan"])
    given = [answer_line("gym-3", "approved", 10)]
    expect follow_up(2, later, given, "--today 2027-03-10") == wrong_choice("given")
    expect not has_results("run2")
    expect follow_up(2, later, given, "--today 2027-03-10 --open-plans") == saved([
      "2 enrolled, 0 held for approval, 0 left behind, 0 plans",
      "1 approved, 0 declined, 0 overdue, 4 moved before, 1 to check",
    ])

    expect rows_in("run2/to_check.csv") == ["gym-4,Lekki Fitness,Dayo,changed"]
  })
}

test "open plans still differ by merchant, cycle and discount" with scenarios {
  discount = `,"discounts":[{"from":"2027-01-01","through":"2027-04-30","percent":25}]`
  year = `"cycles":12`
  lines = [
    member(1, "Ada", "2027-01-15", year + discount),
    member(2, "Bola", "2027-02-03", `"cycles":24` + discount),
    member(3, "Chidi", "2027-01-20", `"cycles":3` + discount),
    member(4, "Dayo", "2027-01-15", year),
    Line { ..member(5, "Efe", "2027-01-15", year), every_months: 3 },
    Line { ..member(1, "Femi", "2027-01-15", year), id: "tv-1", merchant: "Kano Cable" },
    Line { ..member(6, "Gozie", "2026-03-15", year), price_kobo: 900_000 },
    Line { ..member(7, "Halima", "2027-01-15", year), price_kobo: 700_000 }.canceled(),
  ]

  with_export(lines, () => {
    expect run_command("{usual} --open-plans")
      == saved(["6 enrolled, 0 held for approval, 2 left behind, 4 plans"])
  })
}

test "fixed terms with a free bridge share the open plan" with scenarios {
  lines = [
    member(1, "Ada", "2026-06-10"),
    member(2, "Bola", "2026-10-30", `"cycles":12`),
    member(3, "Chidi", "2026-12-31", `"cycles":24`),
  ]

  with_export(lines, () => {
    expect run_command("{usual} --open-plans --bridge free")
      == saved(["3 enrolled, 0 held for approval, 0 left behind, 1 plan"])
  })
}

test "a fixed term keeps its own plan with a paid bridge, and shares if that's waived"
    with scenarios {
  lines = ["yes", "no"].map(id => line("2027-03-31", `"cycles":12`, id))
  with_export(lines, () => {
    expect run_command("in --cutover 2027-03-01 --out run1 --open-plans") == run_command(usual)
    expect lines_in("run1/plans.jsonl") == lines_in("out/plans.jsonl")
    given = [answer_line("yes", "approved", 10), answer_line("no", "declined", 10)]
    expect follow_up(2, lines, given, "--today 2027-03-10 --open-plans").exit_code == 0
    expect lines_in("run2/enrollments.jsonl") is [approved, declined]
      and approved == lines_in("out/held.jsonl")[0]
      and declined.contains(plan_id)
    expect lines_in("run2/plans.jsonl") is [plan] and plan.contains(plan_id)
    expect rows_in("run2/waived.csv") == ["no,gym,ada,declined,0"]
  })
}

test "--open-plans takes no value, and can't be given twice" with scenarios {
  with_export(fixed_terms(), () => {
    refusal = run_command("{usual} --open-plans{each("=false", "=true", " --open-plans")}")
    expect refusal.exit_code == 2 and refusal.stderr.contains("--open-plans")
  })
}
