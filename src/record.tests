import ./migration
import ./samples { date, sample, usual_changeover }

fn small_record() -> Record {
  var record = Record { changeover: usual_changeover(), today: date("2027-03-10") }
  for at, starts_on in ["2026-06-10", "2026-12-31", "2025-01-01"] {
    terms = sample(starts_on, `"cycles":12`)
    outcome = migration.migrate(terms, record.changeover)
    record.add("a{at}", Entry(terms, Standing.of(outcome, :prorated, record.today)), outcome)
  }

  record
}

test "a plan is refused if a different one has its id" {
  terms = sample(each("2026-06-10", "2026-12-31"))  // one to enroll, and one to hold
  var record = Record { changeover: usual_changeover() }
  outcome = migration.migrate(terms, record.changeover)
  entry = Entry(terms, Standing.of(outcome, :prorated, none))
  record.add("a", entry, outcome)
  record.add("b", entry, outcome)
  [id] = record.plans.keys() else panic("equal plans are shared")

  // Nobody has two plans whose hashes match, so this makes one up.
  edit plan = record.plans.get(id) else panic("that's its id")
  plan.every_months = 12
  expect record.add("c", entry, outcome) fails PlanIdClash { .. }
}

test "a record reads back as it was written" (record: Record) {
  expect Record.decode(record.encode()) == record
}

test "a record is damaged if any byte is changed, or it's cut short or added to" {
  contents = small_record().encode()
  expect Record.decode(contents) == small_record()
  for at in 0..contents.size {
    var changed = copy contents
    changed[at] ^= 1
    expect Record.decode(changed) is none and Record.decode(contents[..at]) is none
  }

  expect Record.decode(contents + ['\n']) is none
}
