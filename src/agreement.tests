import ./samples { date, sample }

fn refusal(fields: Str) -> Text {
  _ = json.decode_strict<Agreement>(samples.line("2027-01-31", fields)) catch e { return "{e}" }
  "accepted"
}

test "billing starts when the trial ends" {
  cadence = sample("2027-01-17", `"trial_days":14`).cadence()
  expect cadence.start(0) == date("2027-01-31") and cadence.start(2) == date("2027-03-31")
}

test "a billing day tells the 30th from the end of the month" {
  expect sample("2027-04-30").cadence().start(1) == date("2027-05-30")
  expect sample("2027-04-30", `"billing_day":31`).cadence().start(1) == date("2027-05-31")
  expect sample("2027-04-29", `"billing_day":31`).cadence() fails WrongBillingDay { .. }
}

test "a trial can't run past the calendar" {
  expect sample("2027-01-01", `"trial_days":72057594037927936`).cadence() fails PastCalendar {}
}

test "a percentage is rounded in the customer's favor" {
  discount = Discount { from: date("2027-01-01"), percent: 12.5 }
  expect discount.amount_off(1000) == 125 and discount.amount_off(1001) == 126
  expect discount.amount_off(999_999_999_999_999) == 125_000_000_000_000
}

test "terms that make no sense are refused" {
  expect refusal(`"pauses":[{"from":"2027-03-02","through":"2027-03-02"}]`) == "accepted"
  expect refusal(`"pauses":[{"from":"2027-03-02","through":"2027-03-01"}]`)
    == `"pauses[0]": ends before it starts`
  expect refusal(`"discounts":[{"from":"2027-03-02"}]`)
    == `"discounts[0]": needs either percent or kobo`
  expect refusal(`"discounts":[{"from":"2027-03-02","kobo":1,"percent":1}]`)
    == `"discounts[0]": needs either percent or kobo`
  expect refusal(`"discounts":[{"from":"2027-03-02","kobo":0.5}]`)
    == `"discounts[0].kobo": must be a whole number`
  expect refusal(`"discounts":[{"from":"2027-03-02","percent":101}]`)
    == `"discounts[0].percent": must be 0 to 100`
  expect refusal(`"cycles":0`) == `"cycles": must be 1 to 120000`
  expect refusal(`"setup_fee":5`) == "line 1: the name at column 125 isn't allowed here"
}

test "a name has to be tidy" {
  expect is_tidy("Adébáyọ̀ & Sons")
  expect not is_tidy(each("", " a", "a\u{a0}", "a\nb"))
}
