import ./samples { date, sample }

fn outlook(agreement: Agreement) -> Outlook { project(agreement, date("2027-03-01")) }

fn schedule(starts_on: Str, fields: Str = "") -> Schedule {
  :running(rest) = outlook(sample(starts_on, fields)) else panic("the sample is running")
  rest
}

fn first_prices(starts_on: Str, fields: Str) -> List<Int> {
  prices = schedule(starts_on, fields).prices
  List.filled_by(5, cycle => Int(prices.at(cycle)))
}

test "a charge on the day of the cutover is the new platform's" {
  expect schedule("2026-01-01").cadence.start(0) == date("2027-03-01")
  expect schedule("2026-01-28").cadence.start(0) == date("2027-03-28")
  expect schedule("2027-06-05").cadence.start(0) == date("2027-06-05")
}

test "a canceled or finished agreement has nothing left" {
  expect outlook(Agreement { ..sample("2027-06-01"), status: :canceled }) == :ended(:canceled)
  expect outlook(sample("2026-12-31", `"cycles":3`)) == :ended(:finished)
  expect first_prices("2026-12-31", `"cycles":4`) == [300_000, 0, 0, 0, 0]
}

test "billed_through has to be the last day that the old engine covers, and not one either side" {
  (starts_on, fields, last) = each(
    ("2026-06-10", "", "2027-03-09"),
    ("2026-06-01", "", "2027-02-28"),
    ("2027-06-05", "", "2027-06-04"),
    ("2027-02-20", `"trial_days":14`, "2027-03-05"),
    ("2026-06-10", `"pauses":[{"from":"2027-02-01"}]`, "2027-03-09"),
    ("2026-03-01", `"cycles":6`, "2026-08-31"),
    ("2026-03-01", `"cycles":12`, "2027-02-28"),
    ("2026-12-31", `"cycles":3`, "2027-03-30"),
  )

  agreement = sample(starts_on, fields)
  expect outlook(Agreement { ..agreement, billed_through: date(last) }) == outlook(agreement)

  given = date(last).plus_days(each(-1, 1)) else panic("it's in the calendar")
  expect outlook(Agreement { ..agreement, billed_through: given }) fails WrongBilledThrough(wrong)
    and wrong == WrongBilledThrough { given, expected: date(last) }
}

test "a term can be billed through the calendar's last day" {
  agreement = sample("9999-12-01", `"cycles":1,"billed_through":"9999-12-31"`)
  expect project(agreement, date("9999-12-02")) == :ended(:finished)
}

test "a pause covers the cycles that start in it" {
  expect first_prices("2026-01-10", `"pauses":[{"from":"2027-04-10","through":"2027-05-10"}]`)
    == [300_000, 0, 0, 300_000, 300_000]
  expect first_prices("2026-01-10", `"pauses":[{"from":"2027-04-11","through":"2027-05-09"}]`)
    == [300_000, 300_000, 300_000, 300_000, 300_000]
  expect first_prices("2026-01-10", `"pauses":[{"from":"2026-05-01"}]`) == [0, 0, 0, 0, 0]
}

test "discounts add up in any order, but never pay the customer" {
  late = `{"from":"2027-06-01","through":"2027-06-30","kobo":299999}`
  middle = `{"from":"2027-05-01","kobo":5000}`
  early = `{"from":"2027-04-01","through":"9999-12-31","percent":10}`
  expect first_prices("2026-01-10", "\"discounts\":[{late},{middle},{early}]")
    == [300_000, 270_000, 265_000, 0, 265_000]
}
