import ./samples { translated }

fn plan(starts_on: Str, fields: Str = "", merchant: Name = "gym") -> Plan {
  Plan(merchant, translated(starts_on, fields).after)
}

const may_pause = `"pauses":[{"from":"2027-05-01","through":"2027-05-31"}]`

test "a pause is a free phase" {
  expect json.encode(plan("2027-03-15", may_pause).phases)
    == `[{"cycles":2,"price_kobo":300000},{"cycles":1,"price_kobo":0},{"price_kobo":300000}]`
}

test "a fixed term's plan ends, even in a pause" {
  expect json.encode(plan("2027-03-15", may_pause + `,"cycles":3`).phases)
    == `[{"cycles":2,"price_kobo":300000},{"cycles":1,"price_kobo":0}]`
}

test "the same terms make the same plan, whatever their dates or their past" {
  usual = plan("2027-03-15").id()
  expect plan("2020-08-31").id() == usual
  expect plan("2027-02-20", `"trial_days":30`).id() == usual
  expect plan("2020-01-01", `"discounts":[{"from":"2020-01-01","through":"2021-01-01","kobo":9}]`)
      .id()
    == usual
}

test "another merchant, price or term makes another plan" {
  usual = plan("2027-03-15").id()
  expect plan("2027-03-15", merchant: "spa").id() != usual
  expect plan("2027-03-15", `"discounts":[{"from":"2020-01-01","kobo":1}]`).id() != usual
  expect plan("2027-03-15", `"cycles":12`).id() != usual
}

test "a discount through 9999-12-31 is one with no end" {
  expect plan("2027-03-31", `"discounts":[{"from":"2020-01-01","through":"9999-12-31","kobo":9}]`)
    == plan("2027-03-15", `"discounts":[{"from":"2020-01-01","kobo":9}]`)
}
