import ./samples { date, sample }

fn moved(starts_on: Str, days: Str) -> Text {
  allowed = BillingDays.read(days) else panic("the test's days are valid")
  "{allowed.fit(sample(starts_on).cadence()).start(0)}"
}

test "a day moves to the nearest billing day that isn't earlier" {
  expect moved("2027-03-15", "15,1") == "2027-03-15"
  expect moved("2027-03-02", "20,1,15") == "2027-03-15"
  expect moved("2027-12-16", "15,1") == "2028-01-01"
  expect moved("2027-01-31", "28,27") == "2027-02-27"
  expect moved("2027-01-29", "{BillingDays.all()}") == "2027-02-01"
}

expect BillingDays.read(each("", "0", "29", "28", "1,", "1,x", "-1")) is none
