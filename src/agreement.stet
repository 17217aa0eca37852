// An agreement as the old engine exports it, and what its terms mean.
import json { Json }
import time { Date }
import unicode
import ./calendar { Cadence, CycleMonths, PastCalendar }

// With at most 15 digits, an amount is exact even for a reader that keeps JSON's numbers in floats.
pub type Kobo = Int where 0 <= it <= 999_999_999_999_999
pub type Percent = Decimal(2) where 0 <= it <= 100
pub type Cycles = Int where 1 <= it <= 120_000  // The calendar has no more months than this.

// Names are passed on as they are, so a stray space would name somebody else on the new platform.
pub type Name = Text where is_tidy(it), "can't be blank, or have control characters or outer spaces"

fn is_tidy(name: Str) -> Bool {
  not as_read(name).is_empty()
    and unicode.trim(name) == name
    and not name.char_list().any(c => c.is_unsafe_to_print())
}

// A name as a person reads it, whatever invisible marks it has, and however its accents and spaces
// are encoded. Case still counts, as it does in many generated ids.
pub fn as_read(name: Str) -> Text {
  visible = unicode.split_where(name, c => unicode.is_default_ignorable(c)).join("")
  unicode.nfc(unicode.words(visible).join(" "))
}

pub type Status = active | canceled

pub data Agreement {
  id: Name,
  merchant: Name,
  customer: Name,
  status: Status,  // It has no default, so an export that omits it can't restart anything.
  starts_on: Date,
  price_kobo: Kobo,
  every_months: CycleMonths,
  trial_days: Size = 0,
  billing_day: time.Day? = none,
  cycles: Cycles? = none,  // the length of a fixed term, after the trial
  pauses: List<Span> = [],
  discounts: List<Discount> = [],
  billed_through: Date? = none,  // the last day that the old engine has covered, paid for or free
}

// Both dates are included. With no `through`, it never ends.
pub data Span { from: Date, through: Date? = none }
  where is_in_order(from, through), "ends before it starts"

pub data Discount {
  from: Date,
  through: Date? = none,
  percent: Percent? = none,
  kobo: Kobo? = none,
}
  where is_in_order(from, through), "ends before it starts",
    (percent is none) != (kobo is none), "needs either percent or kobo"

pub Agreement is Json

// The decoder sees one line at a time, so its own line number would mislead.
pub fn decoding_problem(error: json.Error) -> Text { "{error}".replace("line 1: ", "") }

fn is_in_order(from: Date, through: Date?) -> Bool { from <= (through else from) }

pub data WrongBillingDay { first_charge: Date }

pub WrongBillingDay is Shown {
  fn text(self) -> Text {
    "billing_day doesn't fit the first charge, on {@first_charge}"
  }
}

// Cycle 0 starts on the day after the trial. `billing_day` is only needed if that's the end of a
// short month, to say whether an agreement from April 30 is next charged on May 30 or May 31.
pub fn Agreement.cadence(self) -> Cadence {
  claim if succeeds {
    result.every_months == @every_months
      and @starts_on.plus_days(@trial_days) is some(first)
      and result.start_rank(0) == calendar.rank(first)
      and result.day == (@billing_day else first.day)
  }

  claim succeeds
    == (@starts_on.plus_days(@trial_days) is some(first)
      and first.day == min(@billing_day else first.day, time.month_length(first.year, first.month)))

  first_charge = @starts_on.plus_days(@trial_days) else fail PastCalendar {}
  day = @billing_day else first_charge.day
  if first_charge.with_day(day) != first_charge { fail WrongBillingDay { first_charge } }
  Cadence { first_month: calendar.month_number(first_charge), every_months: @every_months, day }
}

pub fn Discount.span(self) -> Span {
  claim result.from == @from and result.through == @through

  Span { from: @from, through: @through }
}

// A fraction of a kobo goes to the customer.
pub fn Discount.amount_off(self, price: Kobo) -> Kobo {
  claim if @kobo is some(kobo) { result == kobo }
  claim if @percent is some(percent) {
    (result - 1) * 10_000 < price * percent.units <= result * 10_000
  }

  percent = @percent else return @kobo else never
  price.mul_div(percent.units, 10_000, :ceiling) else never
}

// Many databases write 9999-12-31 for "no end". Taken as a date, it would give the agreement a plan
// of its own, and could hold it over a charge that's thousands of years away.
pub fn Span.last_day(self) -> Date? {
  claim result == if @through is some(last) and last.plus_days(1) is none { none } else { @through }

  if @through == calendar.last_date { none } else { @through }
}

pub spec fn Span.covers(self, rank: Int) -> Bool {
  calendar.rank(@from) <= rank and if @last_day() is some(last) { rank <= calendar.rank(last) }
}

// What the old engine charges for a cycle that starts on the day with this rank.
pub spec fn Agreement.price_on(self, rank: Int) -> Int {
  if @pauses.any(pause => pause.covers(rank)) { return 0 }
  max(@price_kobo - total_off(@discounts, @price_kobo, rank), 0)
}

pub spec fn total_off(discounts: [Discount], price: Kobo, rank: Int) -> Int {
  discounts.sum(discount => if discount.span().covers(rank) {
    discount.amount_off(price)
  } else {
    0
  })
}
