import ./billing_days { BillingDays }
import ./migration { Changeover }
import ./samples { date, sample }

test "a plan is refused if a different one has its id" {
  agreement = sample(each("2026-06-10", "2026-12-31"))  // one to enroll, and one to hold
  changeover = Changeover {
    cutover: date("2027-03-01"),
    billing_days: BillingDays.all(),
    bridging: :prorated,
  }

  outcome = migration.migrate(agreement, changeover)
  var results = Reports(1)
  results.add(agreement, outcome)
  results.add(agreement, outcome)
  [id] = results.plans.keys() else panic("equal plans are shared")

  // Nobody has two plans whose hashes match, so this makes one up.
  edit plan = results.plans.get(id) else panic("that's its id")
  plan.every_months = 12
  expect results.add(agreement, outcome) fails PlanIdClash { .. }
}
