// Puts a customer on a plan. An enrollment has the dates: a trial, a bridge and then the plan's
// cycles, each straight after the one before.
import json { Json }
import time { Date, epoch_day }
import ./agreement { Agreement, Kobo, Name }
import ./calendar { day_before, rank, rank_after }
import ./translation { Translation }

pub data Trial { from: Date, through: Date }
pub data Bridge { from: Date, through: Date, price_kobo: Kobo }

pub data Enrollment {
  agreement: Name,
  merchant: Name,
  customer: Name,
  plan: Text,
  trial: Trial?,
  bridge: Bridge?,
  plan_starts_on: Date,  // Its day is the billing day.
  ends_on: Date?,        // the last day of a fixed term, which may cut the last cycle short
}

pub Enrollment is Json

pub fn Enrollment.new(
  agreement: Agreement,
  plan: Str,
  translation: Translation,
  cutover: Date,
) -> Enrollment {
  claim if succeeds {
    result.is_for(agreement) and result.plan == plan and result.takes_over(translation)
  }

  claim if succeeds { is_trial_left(result.trial, agreement, cutover) }
  claim if agreement.cadence() succeeds
      and translation.before.cadence.fits_calendar(translation.before.cycles else 1) {
    succeeds
  }

  before = translation.before
  first_day = before.cadence.start(0)
  plan_starts_on = translation.after.cadence.start(0)
  var bridge: Bridge? = none, ends_on: Date? = none
  if first_day < plan_starts_on {
    bridge = Bridge {
      from: first_day,
      through: day_before(plan_starts_on),
      price_kobo: translation.bridge_kobo,
    }
  }

  if before.cycles is some(term) { ends_on = before.cadence.last_day(term - 1) }
  Enrollment {
    agreement: agreement.id,
    merchant: agreement.merchant,
    customer: agreement.customer,
    plan,
    trial: trial_left(agreement, cutover),
    bridge,
    plan_starts_on,
    ends_on,
  }
}

// The first day that the new platform bills for.
pub fn Enrollment.first_day(self) -> Date {
  claim result == if @bridge is some(bridge) { bridge.from } else { @plan_starts_on }

  @bridge?.from else @plan_starts_on
}

// For two enrollments of one agreement, whose id each export may spell its own way.
pub fn Enrollment.has_terms_of(self, other: Enrollment) -> Bool {
  claim result
    == (@merchant == other.merchant
      and @customer == other.customer
      and @plan == other.plan
      and @trial == other.trial
      and @bridge == other.bridge
      and @plan_starts_on == other.plan_starts_on
      and @ends_on == other.ends_on)

  Enrollment { ..self, agreement: other.agreement } == other
}

pub spec fn Enrollment.is_for(self, agreement: Agreement) -> Bool {
  @agreement == agreement.id and @merchant == agreement.merchant and @customer == agreement.customer
}

pub spec fn Enrollment.bridge_kobo(self) -> Int { @bridge?.price_kobo else 0 }

// The enrollment bills for just the days that the old schedule would have, with no gap or overlap.
pub spec fn Enrollment.takes_over(self, translation: Translation) -> Bool {
  before = translation.before
  rank(@first_day()) == before.cadence.start_rank(0)
    and rank(@plan_starts_on) == translation.after.cadence.start_rank(0)
    and @bridge_kobo() == translation.bridge_kobo
    and (if @bridge is some(bridge) {
      bridge.from < @plan_starts_on and epoch_day(bridge.through) + 1 == epoch_day(@plan_starts_on)
    })
    and (@ends_on is none) == (before.cycles is none)
    and if before.cycles is some(term) and @ends_on is some(last) {
      rank_after(last) == before.cadence.start_rank(term)
    }
}

// However long its plan is, the cycles that start by `ends_on` are just those of the fixed term.
pub proof fn ends_on_stops_the_plan(enrollment: Enrollment, translation: Translation, cycle: Size) {
  require enrollment.takes_over(translation)
  claim if translation.before.cycles is some(term) {
    enrollment.ends_on is some(last)
      and (translation.after.cadence.start_rank(cycle) <= rank(last)) == (cycle < term)
  }

  if enrollment.ends_on is some(last) {
    calendar.no_start_between_days(translation.after.cadence, cycle, last)
  }
}

// The trial has just those of the agreement's free days that are still to come at the cutover.
pub spec fn is_trial_left(trial: Trial?, agreement: Agreement, cutover: Date) -> Bool {
  first = max(epoch_day(agreement.starts_on), epoch_day(cutover))
  last = epoch_day(agreement.starts_on) + agreement.trial_days - 1
  left = trial else return last < first
  first <= last and epoch_day(left.from) == first and epoch_day(left.through) == last
}

fn trial_left(agreement: Agreement, cutover: Date) -> Trial? {
  claim if succeeds { is_trial_left(result, agreement, cutover) }

  from = if agreement.starts_on < cutover { cutover } else { agreement.starts_on }
  first_charge = agreement.cadence().start(0)
  if from < first_charge { Trial { from, through: day_before(first_charge) } } else { none }
}
