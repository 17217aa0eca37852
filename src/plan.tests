import ./samples { translated }

fn plan(starts_on: Str, fields: Str = "", merchant: Name = "gym") -> Plan {
  Plan(merchant, translated(starts_on, fields).after)
}

const may_pause = `"pauses":[{"from":"2027-05-01","through":"2027-05-31"}]`

test "a pause is a free phase" {
  expect json.encode(plan("2027-03-15", may_pause).phases)
    == `[{"cycles":2,"price_kobo":300000},{"cycles":1,"price_kobo":0},{"price_kobo":300000}]`
}

test "a fixed term's plan ends, even in a pause" {
  expect json.encode(plan("2027-03-15", may_pause + `,"cycles":3`).phases)
    == `[{"cycles":2,"price_kobo":300000},{"cycles":1,"price_kobo":0}]`
}

test "the same terms make the same plan, whatever their dates or their past" {
  usual = plan("2027-03-15").id()
  expect plan("2020-08-31").id() == usual
  expect plan("2027-02-20", `"trial_days":30`).id() == usual
  expect plan("2020-01-01", `"discounts":[{"from":"2020-01-01","through":"2021-01-01","kobo":9}]`)
      .id()
    == usual
}

test "another merchant, price or term makes another plan" {
  usual = plan("2027-03-15").id()
  expect plan("2027-03-15", merchant: "spa").id() != usual
  expect plan("2027-03-15", `"discounts":[{"from":"2020-01-01","kobo":1}]`).id() != usual
  expect plan("2027-03-15", `"cycles":12`).id() != usual
}

test "plans that differ in any one term have different ids" {
  free = Phase { cycles: 1, price_kobo: 0 }
  paid = Phase { cycles: 2, price_kobo: 500 }
  usual = Plan { merchant: "gym", every_months: 1, phases: [free, paid] }
  other = each(
    Plan { ..usual, merchant: "Gym" },
    Plan { ..usual, every_months: 12 },
    Plan { ..usual, phases: [free] },
    Plan { ..usual, phases: [paid, free] },
    Plan { ..usual, phases: [free, Phase { ..paid, cycles: 3 }] },
    Plan { ..usual, phases: [free, Phase { ..paid, cycles: none }] },
    Plan { ..usual, phases: [free, Phase { ..paid, price_kobo: 501 }] },
  )

  expect other.id() != usual.id()
}

test "every phase of a long plan counts toward its id" {
  phases = List.filled_by(200, at => Phase { cycles: 1, price_kobo: at })
  long = Plan { merchant: "gym", every_months: 1, phases }
  var other = copy long
  other.phases[each(0..200)].price_kobo = 999
  expect other.id() != long.id()
}

// Held enrollments are imported long after their plans, so an id has to outlast a release. This one
// was worked out with sha256sum.
test "an id is the start of the hash of the plan's JSON" {
  yearly = Plan { ..plan("2027-03-15", may_pause), every_months: 12 }
  expect yearly.id() == "plan_a28c3f3e1cae25ac5d26c965"
}

test "a discount through 9999-12-31 is one with no end" {
  expect plan("2027-03-31", `"discounts":[{"from":"2020-01-01","through":"9999-12-31","kobo":9}]`)
    == plan("2027-03-15", `"discounts":[{"from":"2020-01-01","kobo":9}]`)
}
