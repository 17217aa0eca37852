// When billing cycles start. Cycles are numbered from 0, and go on past the calendar's last day, so
// the rules work with cycle numbers and ask for a date only when they need to show one.
import time { Date }

pub type CycleMonths = Int where 1 <= it <= 12

// A cycle starts every few months on the same day, or on the last day of a month that's too short.
pub data Cadence {
  first_month: Int,  // counted from January of the year 0
  every_months: CycleMonths,
  day: time.Day,
} where first_month >= 0

pub const last_date = Date { year: 9999, month: 12, day: 31 }

// A date that's needed is after 9999-12-31.
pub data PastCalendar {}

pub PastCalendar is Shown {
  fn text(self) -> Text { "its dates run past the year 9999" }
}

// How a message gives a day that's none if it's outside the calendar.
pub fn day_text(day: Date?) -> Text {
  day.map(known => "{known}") else "a day outside the years 0 to 9999"
}

// A number that puts dates in order. It lets claims speak of dates beyond the year 9999.
pub spec fn rank(date: Date) -> Int { (date.year * 12 + date.month - 1) * 32 + date.day }

// The rank of the next day, which may be the first of the year 10000.
pub spec fn rank_after(date: Date) -> Int {
  if date.plus_days(1) is some(next) { rank(next) } else { 10_000 * 12 * 32 + 1 }
}

pub proof fn rank_orders_dates(a: Date, b: Date) { claim (rank(a) < rank(b)) == (a < b) }

// The rank of the day on which a cycle starts.
pub spec fn Cadence.start_rank(self, cycle: Int) -> Int {
  month = @first_month + cycle * @every_months
  month * 32 + min(@day, time.month_length(month / 12, month % 12 + 1))
}

pub proof fn no_start_between_days(cadence: Cadence, cycle: Size, date: Date) {
  claim (cadence.start_rank(cycle) <= rank(date)) == (cadence.start_rank(cycle) < rank_after(date))

  month = cadence.first_month + cycle * cadence.every_months
  if month == month_number(date) {
    prove month / 12 == date.year and month % 12 + 1 == date.month
    prove cadence.start_rank(cycle) <= month * 32 + time.month_length(date.year, date.month)
  }
}

// This many cycles are over by 9999-12-31.
pub spec fn Cadence.fits_calendar(self, cycles: Int) -> Bool {
  @start_rank(cycles) <= rank_after(last_date)
}

pub fn month_number(date: Date) -> Int { date.year * 12 + date.month - 1 }

pub fn Cadence.start(self, cycle: Size) -> Date {
  claim if succeeds { rank(result) == @start_rank(cycle) }
  claim fails == (@start_rank(cycle) > rank(last_date))

  month = @first_month + cycle * @every_months
  first_day = Date.of(month / 12, month % 12 + 1, 1) else fail PastCalendar {}
  first_day.with_day(@day)
}

pub fn Cadence.starts_on(self, cycle: Size, date: Date) -> Bool {
  claim result == (@start_rank(cycle) == rank(date))

  start = @start(cycle) catch PastCalendar(_) { return false }
  start == date
}

// The day before the next cycle starts.
pub fn Cadence.last_day(self, cycle: Size) -> Date {
  claim succeeds == @fits_calendar(cycle + 1)
  claim if succeeds { rank_after(result) == @start_rank(cycle + 1) }

  @day_before_cycle(cycle + 1) else fail PastCalendar {}
}

// This is none if that day is outside the calendar, at either end.
pub fn Cadence.day_before_cycle(self, cycle: Size) -> Date? {
  claim every date: Date { (result == date) == (rank_after(date) == @start_rank(cycle)) }

  month = @first_month + cycle * @every_months
  if @day == 1 and month == month_number(last_date) + 1 { return last_date }
  start = @start(cycle) catch PastCalendar(_) { return none }
  start.plus_days(-1)
}

pub fn day_before(date: Date) -> Date {
  claim time.epoch_day(result) == time.epoch_day(date) - 1

  date.plus_days(-1) else panic("no period ends before the calendar's first day")
}

// The same cadence without its first cycles.
pub fn Cadence.skipping(self, cycles: Size) -> Cadence {
  claim every cycle: Size { result.start_rank(cycle) == @start_rank(cycles + cycle) }
  claim result.day == @day and result.every_months == @every_months

  Cadence { ..self, first_month: @first_month + cycles * @every_months }
}

// The first cycle that starts on this date or later.
pub fn Cadence.first_from(self, date: Date) -> Size {
  claim every cycle: Size { (cycle >= result) == (@start_rank(cycle) >= rank(date)) }

  @first_reaching(month_number(date), date.day)
}

// The first cycle that starts later than this date.
pub fn Cadence.first_after(self, date: Date) -> Size {
  claim every cycle: Size { (cycle >= result) == (@start_rank(cycle) > rank(date)) }

  @first_reaching(month_number(date), date.day + 1)
}

// The day may be one past the end of its month.
fn Cadence.first_reaching(self, month: Size, day: Int) -> Size {
  require 1 <= day <= 32
  claim every cycle: Size {
    (cycle >= result) == (@start_rank(cycle) >= month * 32 + day)
  }

  if month < @first_month { return 0 }
  latest = (month - @first_month) / @every_months
  starts_that_month = @first_month + latest * @every_months == month
  start_day = min(@day, time.days_in_month(month / 12, month % 12 + 1))
  if starts_that_month and start_day >= day { latest } else { latest + 1 }
}
