// Lines that the tests of several subjects share.
import ../samples { Line }

pub fn canceled(id: Str, fields: Str = "") -> Text {
  Line { id, starts_on: "2026-01-05", fields }.canceled().text()
}

// Two agreements to enroll, one to hold, two to leave behind, and a blank line.
pub fn mixed_export(customer: Str = "ada") -> List<Text> {
  [
    Line { id: "plain", customer, starts_on: "2026-06-10" }.text(),
    Line { id: "trial", customer, starts_on: "2027-02-20", fields: `"trial_days":14` }.text(),
    "",
    Line { id: "month-end", customer, starts_on: "2026-12-31" }.text(),
    Line { id: "gone", customer, starts_on: "2026-01-05" }.canceled().text(),
    Line { id: "done", customer, starts_on: "2026-01-05", fields: `"cycles":12` }.text(),
  ]
}

// The plan of a `Line` that has the default merchant, price and cycle, and no end.
pub const plan_id = "plan_c4a52d93c8f2dfc925b33de2"
