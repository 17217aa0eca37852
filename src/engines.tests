// A slow model of both engines, which walks the calendar a day at a time. It's given the export's
// text and the files that were written, and calls none of the rules.
import json
import time { Date }
import ./agreement
import ./batch { InvalidExport }
import ./billing_days { BillingDays }
import ./calendar
import ./migration { Changeover }
import ./record { Record }
import ./runs { Output, compared, run_batch }
import ./samples { date }
import ./translation

// Every pause and discount starts and stops well before the horizon.
fn base() -> Date { date("2027-11-01") }
fn horizon() -> Date { date("2034-01-01") }
fn after(day: Date, days: Int) -> Date { day.plus_days(days) else panic("it's in the calendar") }

type Offset = Int where 0 <= it <= 400
type Term = Int where 1 <= it <= 15
type Price = Int where 0 <= it <= 1_000_000
type LateDay = Int where 27 <= it <= 31  // A billing day only matters near the end of a month.
type Person = Int where 0 <= it <= 2     // With so few, one often has several agreements.
type Perk = pause | percent(agreement.Percent) | kobo(Price)
data Promotion { perk: Perk, from: Offset, days: Offset? }

data Terms {
  is_canceled: Bool = false,
  merchant: Person = 0,
  customer: Person = 0,
  start: Offset,
  trial_days: Offset = 0,
  billing_day: LateDay? = none,
  price: Price = 100_001,
  every_months: calendar.CycleMonths = 1,
  cycles: Term? = none,
  promotions: List<Promotion> = [],
}

fn is_due(day: Date, billing_day: Int) -> Bool {
  day.day == billing_day or (day.day < billing_day and after(day, 1).day == 1)
}

// An agreement with a billing day starts late enough for its first charge to fall on that day.
fn Terms.first_charge(self) -> Date {
  var day = after(base(), @start + @trial_days)
  while not is_due(day, @billing_day else day.day) { day = after(day, 1) }
  day
}

fn Terms.starts_on(self) -> Date { after(@first_charge(), -@trial_days) }
fn Terms.old_day(self) -> Int { @billing_day else @first_charge().day }

// The agreement's id, its merchant and its customer.
fn Terms.names(self, number: Int) -> List<Text> { ["a{number}", "m{@merchant}", "c{@customer}"] }

table Platform | days: Str {
  twice        | "15,1"
  once         | "10"
  late         | "27,28"
  most         | "1,2,3,4,5,6,7,8,9,10,11,12,13,14,15,16,17,18,19,20,21,22,23,24,25,26,27,28"
}

data Run { cutover: Offset, platform: Platform, is_free: Bool, open_plans: Bool = false }

fn export_line(number: Int, terms: Terms) -> Text {
  var pauses = List<Text>(), discounts = List<Text>()
  for promotion in terms.promotions {
    var dates = "\"from\":\"{after(base(), promotion.from)}\""
    if promotion.days is some(days) {
      dates.add(",\"through\":\"{after(base(), promotion.from + days)}\"")
    }

    match promotion.perk {
      :pause => pauses.push("\{{dates}}")
      :percent(percent) => discounts.push("\{{dates},\"percent\":{percent}}")
      :kobo(kobo) => discounts.push("\{{dates},\"kobo\":{kobo}}")
    }
  }

  status = if terms.is_canceled { "canceled" } else { "active" }
  names = terms.names(number)
  "\{\"id\":\"{names[0]}\",\"merchant\":\"{names[1]}\",\"customer\":\"{names[2]}\","
    + "\"status\":\"{status}\",\"starts_on\":\"{terms.starts_on()}\","
    + "\"trial_days\":{terms.trial_days},"
    + "\"billing_day\":{terms.billing_day.map(day => "{day}") else "null"},"
    + "\"price_kobo\":{terms.price},\"every_months\":{terms.every_months},"
    + "\"cycles\":{terms.cycles.map(count => "{count}") else "null"},"
    + "\"pauses\":[{pauses.join(",")}],\"discounts\":[{discounts.join(",")}]}"
}

data Bill { from: Date, through: Date, kobo: Int }

// The cycles that start before the horizon, as yet with no prices.
fn walk_cycles(first: Date, billing_day: Int, every_months: Int) -> List<Bill> {
  var cycles = List<Bill>(), from = first, months = 0, day = first
  while from < horizon() {
    yesterday = day
    day = after(day, 1)
    if day.day == 1 { months += 1 }
    if months == every_months and is_due(day, billing_day) {
      cycles.push(Bill { from, through: yesterday, kobo: 0 })
      from = day
      months = 0
    }
  }

  cycles
}

// The end of a fixed term, if its last cycle starts before the horizon.
fn Terms.last_day(self) -> Date? {
  term = try @cycles
  walk_cycles(@first_charge(), @old_day(), @every_months).get(term - 1)?.through
}

fn old_bills(terms: Terms, cutover: Date) -> List<Bill> {
  var bills = walk_cycles(terms.first_charge(), terms.old_day(), terms.every_months)
  for edit bill in bills {
    offset = time.days_between(base(), bill.from)
    var price = Int(terms.price)
    for promotion in terms.promotions {
      if offset < promotion.from or offset > promotion.from + (promotion.days else offset) {
        continue
      }

      price -= match promotion.perk {
        :pause => terms.price
        :percent(percent) => (terms.price * percent.units + 9_999) / 10_000
        :kobo(kobo) => kobo
      }
    }

    bill.kobo = max(price, 0)
  }

  if terms.cycles is some(count) { bills.truncate(count) }
  bills.filter(bill => bill.from >= cutover)
}

// The old engine covers the trial, and each of the term's cycles that starts before the cutover.
fn Terms.billed_through(self, cutover: Date) -> Date {
  var cycles = walk_cycles(@first_charge(), @old_day(), @every_months)
  if @cycles is some(count) { cycles.truncate(count) }
  cycles.last_where(cycle => cycle.from < cutover)?.through else after(@first_charge(), -1)
}

data Days { from: Date, through: Date, price_kobo: Int? }
data WrittenPhase { cycles: Int?, price_kobo: Int }

data WrittenPlan is json.Json {
  id: Text,
  merchant: Text,
  every_months: Int,
  phases: List<WrittenPhase>,
}

fn WrittenPlan.is_open(self) -> Bool { @phases.last() is some(last) and last.cycles is none }

data Written is json.Json {
  agreement: Text,
  merchant: Text,
  customer: Text,
  plan: Text,
  trial: Days?,
  bridge: Days?,
  plan_starts_on: Date,
  ends_on: Date?,
}

fn Written.names(self) -> List<Text> { [@agreement, @merchant, @customer] }

// The bill for its bridge, if it has one.
fn Written.bridge_bills(self) -> List<Bill> {
  some(Days { from, through, price_kobo: some(kobo) }) = @bridge else return []
  [Bill { from, through, kobo }]
}

fn new_bills(written: Written, plan: WrittenPlan) -> List<Bill> {
  var bills = List<Bill>(), phase = 0, used = 0
  for cycle in walk_cycles(written.plan_starts_on, written.plan_starts_on.day, plan.every_months) {
    if plan.phases[phase].cycles == used {
      phase += 1
      used = 0
    }

    if phase == plan.phases.size { break }

    // No cycle starts after `ends_on`, but only an open plan may rely on that.
    if plan.is_open() and written.ends_on is some(end) and end < cycle.from { break }
    through = if written.ends_on is some(end) and end < cycle.through { end } else { cycle.through }
    expect cycle.from <= through
    bills.push(Bill { from: cycle.from, through, kobo: plan.phases[phase].price_kobo })
    used += 1
  }

  bills
}

fn paid_by(bills: [Bill], day: Date) -> Int {
  bills.sum(bill => if bill.from <= day { bill.kobo } else { 0 })
}

fn decode_lines<T: json.Json + Owned>(lines: [Text]) -> List<T> {
  lines.map(text => json.decode<T>(text) catch e { panic("{e}") })
}

fn Output.plans(self) -> List<WrittenPlan> { decode_lines<WrittenPlan>(@lines("plans.jsonl")) }
fn Output.enrolled(self) -> List<Written> { decode_lines<Written>(@lines("enrollments.jsonl")) }
fn Output.held(self) -> List<Written> { decode_lines<Written>(@lines("held.jsonl")) }
fn Output.ids_in(self, sheet: Str) -> List<Text> { @rows(sheet).map(row => row[0]) }

fn Output.rows_for(self, sheet: Str, id: Str) -> List<List<Text>> {
  @rows(sheet).filter(row => row[0] == id)
}

// What the program writes for these lines, with this run's options.
fn Run.on(self, lines: [Text]) -> Output {
  billing_days = BillingDays.read(@platform.days) else panic("those are billing days")
  bridging: translation.Bridging = if @is_free { :free } else { :prorated }
  cutover = after(base(), @cutover)
  changeover = Changeover { cutover, billing_days, bridging, open_plans: @open_plans }
  run_batch(Record { changeover }, lines)
}

fn check_run(export: [Terms], run: Run) {
  output = run.on(List.filled_by(export.size, at => export_line(at, export[at])))
  check_whole_files(output, export.size)
  check_plans(output.plans())
  for number, terms in export { check_agreement(output, run, terms, terms.names(number)) }
}

// No plan or id is listed twice, and no two phases in a row have the same price.
fn check_plans(plans: [WrittenPlan]) {
  for plan in plans {
    expect plans.count(other => WrittenPlan { ..other, id: plan.id } == plan) == 1
    expect plans.count(other => other.id == plan.id) == 1
    for at in 1..plan.phases.size {
      expect plan.phases[at].price_kobo != plan.phases[at - 1].price_kobo
    }
  }
}

// It's in just one file, and is moved only if the old engine would still have billed it.
fn check_agreement(output: Output, run: Run, terms: Terms, names: [Text]) {
  id = names[0]
  enrolled = output.enrolled().filter(each => each.agreement == id)
  held = output.held().filter(each => each.agreement == id)
  left = output.rows_for("left_behind.csv", id)
  expect enrolled.size + held.size + left.size == 1
  expect output.rows_for("approvals.csv", id).size == held.size

  before = old_bills(terms, after(base(), run.cutover))
  if terms.is_canceled or before.is_empty() {
    expect left == [names + [if terms.is_canceled { "canceled" } else { "finished" }]]
    return
  }

  written = (enrolled + held)[0]
  expect names == written.names()
  cycles = new_bills(written, checked_plan(output, run, terms, written))
  check_days(terms, run, written, before, written.bridge_bills() + cycles)
  check_amounts(run, written, before, cycles)
  check_sheets(output, written, before, cycles, is_held: not held.is_empty())
}

fn checked_plan(output: Output, run: Run, terms: Terms, written: Written) -> WrittenPlan {
  plans = output.plans()
  plan = plans.first_where(each => each.id == written.plan) else panic("the plan is written")
  expect plan.merchant == written.merchant and plan.every_months == terms.every_months
  if not run.open_plans { expect plan.is_open() == (terms.cycles is none) }
  plan
}

// It's held if, and only if, it has a reason to be, and the sheets show its charges.
fn check_sheets(output: Output, written: Written, before: [Bill], cycles: [Bill], is_held: Bool) {
  id = written.agreement
  bridges = written.bridge_bills()
  bills = bridges + cycles
  approvals = approval_rows(written.names(), before, bills, cycles)
  expect output.rows_for("approvals.csv", id) == approvals and is_held == (approvals.size == 1)

  status = if is_held { "held" } else { "enrolled" }
  expect output.rows_for("comparison.csv", id)
    == comparison_rows(id, status, before, bills, bridges.size)
}

// The files are in the export's order, and have nothing that the export didn't ask for.
fn check_whole_files(output: Output, agreements: Int) {
  enrolled = output.enrolled()
  held = output.held()
  plans = output.plans()
  left = output.ids_in("left_behind.csv")
  moved = enrolled + held
  expect moved.size + left.size == agreements
  expect enrolled.map(written => written.agreement).is_sorted() and left.is_sorted()
  expect held.map(written => written.agreement).is_sorted()
  expect output.ids_in("approvals.csv") == held.map(written => written.agreement)
  var compared_ids = output.ids_in("comparison.csv")
  compared_ids.dedup()
  expect compared_ids == moved.map(written => written.agreement).sorted()
  expect Set.of(plans.map(plan => plan.id)) == Set.of(moved.map(written => written.plan))
  expect output.counts() == [enrolled.size, held.size, left.size, plans.size]
}

fn approval_rows(names: [Text], before: [Bill], bills: [Bill], cycles: [Bill]) -> List<List<Text>> {
  var reasons = List<Text>(), details = List<Text>()
  days = bills.map(bill => bill.from)
  if days.first_where(each => paid_by(bills, each) > paid_by(before, each)) is some(day) {
    reasons.push("earlier")
    details.push("Pays {paid_by(bills, day)} kobo by {day} in place of {paid_by(before, day)}.")
  }

  if List.filled_by(cycles.size, i => cycles[i].kobo > before[i].kobo).find(true) is some(at) {
    old_charge = "{before[at].kobo} kobo for the cycle from {before[at].from}"
    reasons.push("more")
    details.push("The charge of {old_charge} becomes {cycles[at].kobo}.")
  }

  if reasons.is_empty() { return [] }
  [names + ["{before[0].from}", reasons.join(" and "), details.join(" ")]]
}

fn comparison_rows(
  id: Str,
  status: Str,
  before: [Bill],
  bills: [Bill],
  bridges: Int,
) -> List<List<Text>> {
  old_shown = before.first_items(compared)
  new_shown = bills.first_items(bridges + compared)
  var days = (old_shown + new_shown).map(bill => bill.from).sorted()
  days.dedup()
  days.map(day => {
    start: List<Text> = [id, status, "{day}"]
    start
      + cells_on(day, old_shown)
      + cells_on(day, new_shown)
      + ["{paid_by(before, day)}", "{paid_by(bills, day)}"]
  })
}

fn cells_on(day: Date, bills: [Bill]) -> List<Text> {
  bill = bills.first_where(each => each.from == day) else return ["", ""]
  ["{bill.kobo}", "{bill.through}"]
}

fn check_days(terms: Terms, run: Run, written: Written, before: [Bill], bills: [Bill]) {
  expect bills[0].from == before[0].from
  for at in 1..bills.size { expect bills[at].from == after(bills[at - 1].through, 1) }
  expect (written.ends_on is none) == (terms.cycles is none)
  if terms.last_day() is some(last) and last < horizon() {
    expect bills.last()?.through == last
    expect bills.sum(bill => bill.kobo) == before.sum(bill => bill.kobo)
  }

  billing_days = run.platform.days.split(',').filter_map(day => day.to_int())
  expect billing_days.has(written.plan_starts_on.day)
  expect (written.bridge is none) == billing_days.has(terms.old_day())
  if written.bridge is some(bridge) { expect time.days_between(bridge.from, bridge.through) < 31 }

  from = max(terms.starts_on(), after(base(), run.cutover))
  through = after(terms.first_charge(), -1)
  expect written.trial
    == if from > through { none } else { some(Days { from, through, price_kobo: none }) }
}

fn check_amounts(run: Run, written: Written, before: [Bill], cycles: [Bill]) {
  days = if run.is_free { 0 } else { time.days_between(before[0].from, written.plan_starts_on) }
  cycle_days = time.days_between(before[0].from, before[0].through) + 1
  parts = before.map(bill => bill.kobo * days / cycle_days)
  expect (written.bridge?.price_kobo else 0) == parts[0]
  for at in 0..before.size - 1 {
    expect cycles[at].kobo == before[at].kobo - parts[at] + parts[at + 1]
  }
}

test "generated exports agree with the model" (export: [Terms; 4], run: Run) {
  check_run(export, run)
}

test "every day around a leap February agrees with the model" {
  run = Run { cutover: 91, platform: each(Platform.all), is_free: each(false, true) }
  start = each(86..=122)  // from January 26 to March 2, with the cutover on January 31
  pause = Promotion { perk: :pause, from: 120, days: 45 }
  discount = Promotion { perk: :percent(33.33), from: 0, days: 250 }
  check_run(
    [
      Terms { start },
      Terms { start, cycles: 1 },
      Terms { start, cycles: 14, promotions: [pause, discount] },
      Terms { start: start - 61, trial_days: 61, every_months: 12, cycles: 3 },
    ],
    run,
  )
}

test "every late billing day agrees with the model, whichever month it starts in" {
  run = Run { cutover: 200, platform: each(Platform.late, :most), is_free: each(false, true) }
  start = each(0, 70, 100, 160)  // in November, January, a leap February and April
  terms = Terms { start, billing_day: each(27..=31) }
  check_run(
    [
      terms,
      Terms { ..terms, customer: 1, cycles: 15 },
      Terms { ..terms, merchant: 1, every_months: 3 },
      Terms { ..terms, customer: 2, trial_days: 366, every_months: 12 },
    ],
    run,
  )
}

test "a term that ends at the horizon, or a cycle later, agrees with the model" {
  terms = Terms { start: 398, trial_days: 29, every_months: 5, cycles: each(12, 13) }
  check_run([terms, Terms { ..terms, price: 0 }], Run {
    cutover: 0,
    platform: :late,
    is_free: false,
  })
}

test "agreements that differ in one term each get their own prices" {
  usual = Terms { start: 10, billing_day: each(none, some(31)) }
  check_run(
    [
      usual,
      Terms { ..usual, customer: 1 },
      Terms { ..usual, merchant: 1 },
      Terms { ..usual, every_months: 12 },
      Terms { ..usual, price: 100_002 },
      Terms { ..usual, cycles: 12 },
    ],
    Run { cutover: 0, platform: :most, is_free: false },
  )
}

// What a run wrote for its only agreement, unless it was left behind.
fn Output.only_move(self) -> (Written, WrittenPlan)? {
  moves = @enrolled() + @held()
  (try moves.first(), @plans()[0])
}

// What a plan charges for each of its first cycles.
fn WrittenPlan.prices(self, count: Size) -> List<Int> {
  prices = @phases.flat_map(phase => List.filled(phase.cycles else count, phase.price_kobo))
  copy prices.first_items(count)
}

fn check_open_plan(terms: Terms, run: Run) {
  usual = Run { ..run, open_plans: false }
  before = usual.on([export_line(0, terms)])
  opened = Run { ..run, open_plans: true }.on([export_line(0, terms)])
  for name in ["approvals.csv", "comparison.csv", "left_behind.csv"] {
    expect opened.files[name] == before.files[name]
  }

  var expected = before.only_move()
  if before.only_move() is some((written, own)) and terms.cycles is not none {
    endless = usual.on([export_line(0, Terms { ..terms, cycles: none })])
    (_, ordinary) = endless.only_move() else panic("it's running")
    left = own.phases.sum(phase => phase.cycles else panic("a fixed term's own plan ends"))
    if ordinary.prices(left) == own.prices(left) {
      expected = (Written { ..written, plan: ordinary.id }, ordinary)
    } else {
      expect written.bridge is not none and not run.is_free
    }
  }

  expect opened.only_move() == expected
}

test "open plans change just a fixed term's plan, wherever its charges stay the same" (
  terms: Terms,
  term: Term,
  run: Run,
) {
  check_open_plan(each(terms, Terms { ..terms, is_canceled: false, cycles: term }), run)
}

test "with open plans, terms that end before, in and after a pause agree with the model" {
  run = Run { cutover: 0, platform: :most, is_free: each(false, true), open_plans: true }
  pause = Promotion { perk: :pause, from: 90, days: 60 }
  endless = Terms { start: each(10, 29), promotions: [pause] }
  export = [endless] + List.filled_by(7, at => Terms { ..endless, cycles: at + 1 })
  check_run(export, run)
  for terms in export { check_open_plan(terms, run) }
}

test "billed_through changes nothing, unless the old engine stopped in another cycle" (
  terms: Terms,
  run: Run,
  other_stop: Offset,
) {
  last = terms.billed_through(after(base(), each(run.cutover, other_stop)))
  plain = export_line(0, terms)
  dated = "{plain.trim_suffix("}")},\"billed_through\":\"{last}\"}"
  if terms.is_canceled or last == terms.billed_through(after(base(), run.cutover)) {
    expect run.on([dated]) == run.on([plain])
  } else {
    expect run.on([dated]) fails InvalidExport { .. }
  }
}
