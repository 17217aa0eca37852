// Works out all that the old engine would still have charged, had it not been retired.
import time { Date }
import ./agreement { Agreement, Cycles, Kobo, Span, total_off }
import ./calendar { Cadence, day_text, rank, rank_after }
import ./prices { Prices, is_before, total }

// Each cycle is charged on its first day. Any after the end of a fixed term have a price of 0.
pub data Schedule { cadence: Cadence, prices: Prices, cycles: Cycles? }

pub type Ended = canceled | finished
pub type Outlook = ended(Ended) | running(Schedule)

// `expected` is none if that day is outside the calendar.
pub data WrongBilledThrough { given: Date, expected: Date? }

pub WrongBilledThrough is Shown {
  fn text(self) -> Text {
    "billed_through is {@given}, but at this cutover it should be {day_text(@expected)}"
  }
}

// The old engine charges for the cycles that start before the cutover. The schedule has the rest.
pub fn project(agreement: Agreement, cutover: Date) -> Outlook {
  claim succeeds
    == (agreement.status == :canceled
      or (agreement.cadence() returns whole and is_in_step(agreement, whole, cutover)))
  claim if succeeds {
    (result is :ended(:canceled)) == (agreement.status == :canceled)
  }

  claim if succeeds and result is :ended(:finished) {
    agreement.cycles is some(term) and agreement.cadence().start_rank(term - 1) < rank(cutover)
  }

  claim if succeeds and result is :running(schedule) {
    is_rest_of(schedule, agreement, agreement.cadence(), cutover)
  }

  claim if succeeds and result is :running(schedule) and agreement.cycles is some(term) {
    schedule.cycles is some(left)
      and total(schedule.prices, left) == unbilled(agreement, agreement.cadence(), cutover, term)
  }

  if agreement.status == :canceled { return :ended(:canceled) }
  whole = agreement.cadence()
  billed = whole.first_from(cutover)

  // If the old engine stopped on any other day, some days would be billed twice or not at all.
  if agreement.billed_through is some(given) {
    expected = whole.day_before_cycle(covered_cycles(agreement, whole, cutover))
    if expected != given { fail WrongBilledThrough { given, expected } }
  }

  var cycles: Cycles? = none
  if agreement.cycles is some(term) {
    if term <= billed { return :ended(:finished) }
    cycles = term - billed
  }

  cadence = whole.skipping(billed)
  schedule = Schedule { cadence, prices: cut(agreement, cadence, cycles), cycles }
  proof rest_is_unbilled(schedule, agreement, whole, cutover, agreement.cycles else 0)
  :running(schedule)
}

// How many of the agreement's cycles the old engine has covered.
pub fn covered_cycles(agreement: Agreement, whole: Cadence, cutover: Date) -> Size {
  billed = whole.first_from(cutover)
  min(billed, agreement.cycles else billed)
}

// The schedule that a running agreement would have if it had no fixed term.
pub fn without_term(agreement: Agreement, cutover: Date) -> Schedule {
  claim if succeeds {
    is_rest_of(result, Agreement { ..agreement, cycles: none }, agreement.cadence(), cutover)
  }

  outlook = project(Agreement { ..agreement, cycles: none }, cutover)
  :running(schedule) = outlook else panic("only a canceled agreement ends without a fixed term")
  schedule
}

pub proof fn a_term_keeps_its_prices(
  fixed: Schedule,
  endless: Schedule,
  agreement: Agreement,
  whole: Cadence,
  cutover: Date,
) {
  require is_rest_of(fixed, agreement, whole, cutover)
  require is_rest_of(endless, Agreement { ..agreement, cycles: none }, whole, cutover)
  claim endless.cadence == fixed.cadence
  claim every cycle: Size {
    if is_before(cycle, fixed.cycles) { endless.prices.at(cycle) == fixed.prices.at(cycle) }
  }
}

// The rank of the first day that the old engine hasn't covered. That's the start of the first cycle
// from the cutover on, or else the day after a fixed term that has no such cycle.
pub spec fn first_uncovered(agreement: Agreement, whole: Cadence, cutover: Date) -> Int {
  if agreement.cycles is some(term) and whole.start_rank(term - 1) < rank(cutover) {
    whole.start_rank(term)
  } else {
    whole.start_rank(whole.first_from(cutover))
  }
}

// Any `billed_through` is the last day that the old engine has covered.
pub spec fn is_in_step(agreement: Agreement, whole: Cadence, cutover: Date) -> Bool {
  last = agreement.billed_through else return true
  rank_after(last) == first_uncovered(agreement, whole, cutover)
}

// The schedule has just those of the agreement's cycles that start from the cutover on, with the
// dates and prices that its terms give them.
pub spec fn is_rest_of(
  schedule: Schedule,
  agreement: Agreement,
  whole: Cadence,
  cutover: Date,
) -> Bool {
  billed = whole.first_from(cutover)
  schedule.cadence == whole.skipping(billed)
    and (schedule.cycles is none) == (agreement.cycles is none)
    and (if agreement.cycles is some(term) {
      schedule.cycles is some(left) and left == term - billed
    })
    and every cycle: Size {
      schedule.prices.at(cycle) == due(agreement, schedule.cadence, schedule.cycles, cycle)
    }
}

// What the old engine would have charged from the cutover on, for the agreement's first cycles.
pub spec fn unbilled(agreement: Agreement, whole: Cadence, cutover: Date, count: Int) -> Int {
  if count <= 0 { return 0 }
  start = whole.start_rank(count - 1)
  unbilled(agreement, whole, cutover, count - 1)
    + if start >= rank(cutover) { agreement.price_on(start) } else { 0 }
}

proof fn rest_is_unbilled(
  schedule: Schedule,
  agreement: Agreement,
  whole: Cadence,
  cutover: Date,
  count: Size,
) {
  require is_rest_of(schedule, agreement, whole, cutover)
  require count <= (agreement.cycles else 0)
  claim unbilled(agreement, whole, cutover, count)
    == total(schedule.prices, max(count - whole.first_from(cutover), 0))

  if count > 0 {
    rest_is_unbilled(schedule, agreement, whole, cutover, count - 1)
  }
}

spec fn due(agreement: Agreement, cadence: Cadence, cycles: Cycles?, cycle: Size) -> Int {
  if is_before(cycle, cycles) { agreement.price_on(cadence.start_rank(cycle)) } else { 0 }
}

// The price can only change where a pause or a discount starts or stops, so this visits just those
// cycles, however far ahead they are.
fn cut(agreement: Agreement, cadence: Cadence, cycles: Cycles?) -> Prices {
  claim every cycle: Size { result.at(cycle) == due(agreement, cadence, cycles, cycle) }

  spans = agreement.pauses + agreement.discounts.map(discount => discount.span())
  var prices = Prices.new(), first: Size = 0
  while is_before(first, cycles) {
    invariant prices.changes.all(change => change.cycle < first)
    invariant every cycle: Size {
      if cycle < first { prices.at(cycle) == due(agreement, cadence, cycles, cycle) }
    }

    prices.set_from(first, price_of(agreement, cadence, first))
    next = next_edge(spans, cadence, first, cycles)
    prove every cycle: Size {
      if first <= cycle and is_before(cycle, next) {
        agreement.price_on(cadence.start_rank(cycle))
          == agreement.price_on(cadence.start_rank(first))
      }
    }

    first = next else return prices
  }

  prices.set_from(first, 0)
  prices
}

fn price_of(agreement: Agreement, cadence: Cadence, cycle: Size) -> Kobo {
  claim result == agreement.price_on(cadence.start_rank(cycle))

  if agreement.pauses.any(pause => cycles_in(pause, cadence).has(cycle)) { return 0 }
  var price: Kobo = agreement.price_kobo
  for at, discount in agreement.discounts {
    invariant price == max(
      agreement.price_kobo
        - total_off(agreement.discounts[..at], agreement.price_kobo, cadence.start_rank(cycle)),
      0,
    )

    if cycles_in(discount.span(), cadence).has(cycle) {
      price = max(price - discount.amount_off(agreement.price_kobo), 0)
    }
  }

  price
}

// The next cycle at which one of the spans starts or stops, or else the end of the term.
fn next_edge(spans: [Span], cadence: Cadence, after: Size, end: Size?) -> Size? {
  require is_before(after, end)
  claim if result is some(next) { next > after }
  claim if end is some(last) { result is some(next) and next <= last }
  claim every cycle: Size {
    if after <= cycle and is_before(cycle, result) {
      every span in spans {
        span.covers(cadence.start_rank(cycle)) == span.covers(cadence.start_rank(after))
      }
    }
  }

  var next = end
  for span in spans {
    range = cycles_in(span, cadence)
    edge = if range.first > after { some(range.first) } else { range.end }
    if edge is some(cycle) and cycle > after and is_before(cycle, next) { next = cycle }
  }

  next
}

data CycleRange { first: Size, end: Size? }

fn CycleRange.has(self, cycle: Size) -> Bool { @first <= cycle and is_before(cycle, @end) }

fn cycles_in(span: Span, cadence: Cadence) -> CycleRange {
  claim every cycle: Size { result.has(cycle) == span.covers(cadence.start_rank(cycle)) }

  CycleRange {
    first: cadence.first_from(span.from),
    end: span.last_day().map(last => cadence.first_after(last)),
  }
}
