import json
import ./decision { decide }
import ./enrollment { Bridge, Trial }
import ./record { Entry, Record }
import ./reports
import ./samples { date, sample, usual_changeover }

fn outcome(agreement: Agreement, bridging: Bridging = :prorated) -> Outcome {
  billing_days = BillingDays.all()
  migrate(agreement, Changeover { cutover: date("2027-03-01"), billing_days, bridging })
}

fn enrolled(starts_on: Str, fields: Str = "", bridging: Bridging = :prorated) -> Enrollment {
  :enrolled(move) = outcome(sample(starts_on, fields), bridging) else panic("it wasn't enrolled")
  move.enrollment
}

test "the plan starts with the first cycle that the old engine didn't bill" {
  enrollment = enrolled("2026-05-20")
  expect enrollment.plan_starts_on == date("2027-03-20")
  expect enrollment.trial is none and enrollment.bridge is none and enrollment.ends_on is none
}

test "an enrollment names its agreement's people, and a plan of that merchant" {
  :enrolled(move) = outcome(sample("2026-05-20")) else panic("it wasn't enrolled")
  enrollment = move.enrollment
  expect [enrollment.agreement, enrollment.merchant, enrollment.customer] == ["a", "gym", "ada"]
  expect move.plan.merchant == "gym" and enrollment.plan == move.plan.id()
}

test "what's left of a trial is carried over" {
  expect enrolled("2027-02-20", `"trial_days":14`).trial
    == Trial { from: date("2027-03-01"), through: date("2027-03-05") }
  expect enrolled("2027-04-01", `"trial_days":1`).trial
    == Trial { from: date("2027-04-01"), through: date("2027-04-01") }
  expect enrolled("2027-02-20", `"trial_days":9`).trial is none
  expect enrolled("2027-04-01").trial is none
}

test "a month-end agreement is bridged to the 1st, held, and ends when it would have" {
  :held(move, _) = outcome(sample("2026-12-31", `"cycles":14`)) else panic("it wasn't held")
  expect move.enrollment.bridge
    == Bridge { from: date("2027-03-31"), through: date("2027-03-31"), price_kobo: 10_000 }
  expect move.enrollment.plan_starts_on == date("2027-04-01")
  expect move.enrollment.ends_on == date("2028-02-28")
}

test "with a free bridge, it isn't held" {
  expect enrolled("2026-12-30", bridging: :free).bridge
    == Bridge { from: date("2027-03-30"), through: date("2027-03-31"), price_kobo: 0 }
}

test "a canceled agreement stays canceled, even if it's in its trial or its pause is ending" {
  terms = each(`"trial_days":60`, `"pauses":[{"from":"2027-02-01","through":"2027-04-01"}]`)
  canceled = Agreement { ..sample("2027-02-01", terms), status: :canceled }
  expect outcome(canceled) is :left_behind(:canceled)
}

test "a fixed term can end on the calendar's last day" {
  expect enrolled("2027-01-01", `"cycles":95676`).ends_on == date("9999-12-31")
  expect enrolled("9999-12-01", `"cycles":1`).ends_on == date("9999-12-31")
  expect outcome(sample("9999-12-02", `"cycles":1`)) fails calendar.PastCalendar {}
}

test "an agreement whose dates leave the calendar fails" {
  expect outcome(sample("9999-12-31")) fails calendar.PastCalendar {}
  expect outcome(sample("2027-01-01", `"cycles":120000`)) fails calendar.PastCalendar {}
}

fn moved(agreement: Agreement, open_plans: Bool, bridging: Bridging = :prorated) -> Move {
  match migrate(agreement, Changeover { ..usual_changeover(), bridging, open_plans }) {
    :enrolled(move) | :held(move, _) => move
    :left_behind(_) => panic("it was left behind")
  }
}

test "with open plans, a fixed term gets the plan that it would with no end, and still ends" {
  (starts_on, fields, bridging): (Str, Str, Bridging) = each(
    ("2027-03-10", "", :prorated),
    ("2027-03-10", `"pauses":[{"from":"2030-01-01","through":"9999-12-30"}]`, :prorated),
    ("2027-03-31", "", :free),
    ("2027-03-31", `"pauses":[{"from":"2027-04-01"}]`, :prorated),
  )

  endless = sample(starts_on, fields)
  fixed = Agreement { ..endless, cycles: each(1, 12) }
  ordinary = moved(endless, false, bridging)
  move = moved(fixed, true, bridging)
  expect move.plan == ordinary.plan
  expect move.enrollment
    == Enrollment { ..moved(fixed, false, bridging).enrollment, plan: ordinary.enrollment.plan }
  expect moved(endless, true, bridging) == ordinary
}

test "a fixed term keeps its own plan if the open one would charge more for its last cycle" {
  // With the pause, the bridge costs nothing, but the last cycle is still cheaper.
  fields = each("", `"pauses":[{"from":"2027-03-01","through":"2027-03-31"}]`)
  fixed = Agreement { ..sample("2027-03-31", fields), cycles: each(1, 12) }
  expect moved(fixed, true) == moved(fixed, false)
}

test "one kobo is enough to keep a fixed term off the open plan" {
  fixed = sample("2027-03-31", `"cycles":12`)
  expect json.encode(moved(Agreement { ..fixed, price_kobo: 29 }, true).plan.phases)
    == `[{"price_kobo":29}]`
  expect json.encode(moved(Agreement { ..fixed, price_kobo: 30 }, true).plan.phases)
    == `[{"cycles":11,"price_kobo":30},{"cycles":1,"price_kobo":29}]`
}

test "no terms or dates make it panic" (agreement: Agreement, changeover: Changeover) {
  var record = Record { changeover }, results = reports.Reports(0, 3)
  active = Agreement {
    ..agreement,
    status: :active,
    billing_day: none,
    trial_days: agreement.trial_days % 400,
  }

  for (id, terms) in [("a", agreement), ("b", active)] {
    decision = decide(terms, changeover, none, none, []) catch _ { continue }
    record.add(id, Entry(terms, decision.standing), decision.outcome)
    results.add_outcome(terms, decision.outcome)
  }
}
