// Helpers that several modules' tests share.
import json
import time { Date }
import ./agreement { Agreement }
import ./billing_days { BillingDays }
import ./migration { Changeover }
import ./projection
import ./translation { Bridging, Translation }

pub fn date(text: Str) -> Date { Date.parse(text) else panic("the test's date is valid") }

// A line of the export. By default, it's an active agreement for 3,000 naira a month. Nothing is
// checked or escaped, so a test can make a bad line too.
pub data Line {
  id: Text = "a",
  merchant: Text = "gym",
  customer: Text = "ada",
  status: Text = "active",
  starts_on: Text,
  price_kobo: Int = 300_000,
  every_months: Int = 1,
  fields: Text = "",  // any further ones, as JSON
}

pub Line is Shown {
  fn text(self) -> Text {
    names = "\"id\":\"{@id}\",\"merchant\":\"{@merchant}\",\"customer\":\"{@customer}\""
    dates = "\"status\":\"{@status}\",\"starts_on\":\"{@starts_on}\""
    price = "\"price_kobo\":{@price_kobo},\"every_months\":{@every_months}"
    "\{{names},{dates},{price}{if @fields.is_empty() { "" } else { "," }}{@fields}}"
  }
}

pub fn Line.canceled(self) -> Line { Line { ..self, status: "canceled" } }
pub fn Line.yearly(self) -> Line { Line { ..self, every_months: 12 } }

// The text of a line that has the default names and price.
pub fn line(starts_on: Str, fields: Str = "", id: Str = "a") -> Text {
  Line { id, starts_on, fields }.text()
}

pub fn sample(starts_on: Str, fields: Str = "") -> Agreement {
  json.decode_strict<Agreement>(line(starts_on, fields)) catch e { panic("a bad sample: {e}") }
}

pub fn usual_changeover() -> Changeover {
  Changeover { cutover: date("2027-03-01"), billing_days: BillingDays.all(), bridging: :prorated }
}

// The sample after a cutover on 2027-03-01, to a platform that bills on the 1st and the 15th.
pub fn translated(starts_on: Str, fields: Str = "", bridging: Bridging = :prorated) -> Translation {
  outlook = projection.project(sample(starts_on, fields), date("2027-03-01"))
  :running(schedule) = outlook else panic("the sample is running")
  translation.translate(schedule, BillingDays { days: [1, 15] }, bridging)
}

// The days go on past the month's end, so the 32nd is April 1.
pub fn march(day: Int) -> Date {
  date("2027-02-28").plus_days(day) else panic("it's in the calendar")
}

// A line of the answers, for a day in March.
pub fn answer_line(id: Str, choice: Str, day: Int) -> Text {
  "\{\"agreement\":\"{id}\",\"answer\":\"{choice}\",\"on\":\"{march(day)}\"}"
}
