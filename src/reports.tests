import ./samples { sample, usual_changeover }

test "a plan is refused if a different one has its id" {
  agreement = sample(each("2026-06-10", "2026-12-31"))  // one to enroll, and one to hold
  changeover = usual_changeover()
  outcome = migration.migrate(agreement, changeover)
  var results = Reports(Record { changeover }, 1)
  results.add_outcome(agreement, outcome)
  results.add_outcome(agreement, outcome)
  [id] = results.record.plans.keys() else panic("equal plans are shared")

  // Nobody has two plans whose hashes match, so this makes one up.
  edit plan = results.record.plans.get(id) else panic("that's its id")
  plan.every_months = 12
  expect results.add_outcome(agreement, outcome) fails PlanIdClash { .. }
}
