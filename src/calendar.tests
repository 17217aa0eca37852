import ./samples { date }

fn starting(first: Str, every_months: CycleMonths = 1) -> Cadence {
  Cadence { first_month: month_number(date(first)), every_months, day: date(first).day }
}

fn first_starts(cadence: Cadence) -> Text {
  var starts = List<Text>()
  for cycle in 0..4 { starts.push("{cadence.start(cycle)}") }
  starts.join(" ")
}

test "a month-end day comes back after a short month" {
  expect first_starts(starting("2027-01-31")) == "2027-01-31 2027-02-28 2027-03-31 2027-04-30"
  expect first_starts(starting("2027-11-30", 3)) == "2027-11-30 2028-02-29 2028-05-30 2028-08-30"
  expect first_starts(starting("2028-02-29", 12)) == "2028-02-29 2029-02-28 2030-02-28 2031-02-28"
}

test "a cycle ends on the day before the next one" {
  expect starting("2027-01-31").last_day(0) == date("2027-02-27")
  expect starting("2027-01-01").last_day(11) == date("2027-12-31")
}

test "a cycle that starts on a date is from it, but not after it" {
  cadence = starting("2027-01-31")
  expect cadence.first_from(date("2027-02-28")) == 1
  expect cadence.first_after(date("2027-02-28")) == 2
  expect cadence.first_from(date("2020-01-01")) == 0
}

test "cycles have numbers past the calendar's end, but no dates" {
  cadence = starting("9999-11-30")
  expect cadence.first_after(date("9999-12-31")) == 2
  expect cadence.start(2) fails PastCalendar {}
}
