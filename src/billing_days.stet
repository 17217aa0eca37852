// The days of the month on which the new platform can charge.
import ./calendar { Cadence }

pub type BillingDay = Int where 1 <= it <= 28

// With the 28th alone, a bridge from January 31 would swallow all of February's cycle.
pub data BillingDays { days: List<BillingDay> } where days.any(day => day < 28)

pub fn BillingDays.all() -> BillingDays { BillingDays { days: List.filled_by(28, at => at + 1) } }

// A record has the days as numbers, and not as their text.
pub BillingDays is StandIn {
  fn stand_in(self) -> List<BillingDay> { copy @days }

  fn from_stand_in(take days: List<BillingDay>) -> BillingDays? {
    if days.any(day => day < 28) { BillingDays { days } } else { none }
  }
}

pub BillingDays is Shown {
  fn text(self) -> Text { @days.map(day => "{day}").join(",") }
}

pub BillingDays is FromText {
  misfit = "must be days from 1 to 28, such as 1,15, and not 28 alone"

  fn read(text: Str) -> BillingDays? {
    var days = List<BillingDay>()
    for part in text.split(',') { days.push(try BillingDay.of(try part.parse_digits(10))) }
    if days.any(day => day < 28) { BillingDays { days } } else { none }
  }
}

// Moves a cadence forward to the nearest billing day, unless it's on one already.
pub fn BillingDays.fit(self, cadence: Cadence) -> Cadence {
  claim @days.any(day => day == result.day) and result.every_months == cadence.every_months
  claim if @days.any(day => day == cadence.day) { result == cadence }

  // No billing day is passed over, so a bridge is as short as it can be.
  claim every day in @days {
    if day >= cadence.day {
      result.first_month == cadence.first_month and cadence.day <= result.day <= day
    } else {
      result.first_month == cadence.first_month or result.day <= day
    }
  }

  // Each cycle starts during the one that it replaces, so never before it.
  claim every cycle: Size {
    cadence.start_rank(cycle) <= result.start_rank(cycle) < cadence.start_rank(cycle + 1)
  }

  if @days.filter(day => day >= cadence.day).min() is some(day) {
    return Cadence { ..cadence, day }
  }

  Cadence { ..cadence, first_month: cadence.first_month + 1, day: @days.min() else never }
}
