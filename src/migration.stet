// Decides what becomes of one agreement.
import time { Date, epoch_day }
import ./agreement { Agreement }
import ./approval { Concerns }
import ./billing_days { BillingDays }
import ./calendar
import ./enrollment { Enrollment }
import ./plan { Plan }
import ./projection { Ended }
import ./translation { Bridging, Translation }

pub data Changeover { cutover: Date, billing_days: BillingDays, bridging: Bridging }

pub type Move {
  pub readonly translation: Translation,
  pub readonly plan: Plan,
  pub readonly enrollment: Enrollment,
}
  // An enrollment reaches its prices only through this id.
  claim @enrollment.plan == @plan.id() and @enrollment.merchant == @plan.merchant

pub type Outcome = enrolled(Move) | held(Move, Concerns) | left_behind(Ended)

pub fn migrate(agreement: Agreement, changeover: Changeover) -> Outcome {
  claim (agreement.status == :canceled) == (succeeds and result is :left_behind(:canceled))
  claim if succeeds and result is :left_behind(:finished) {
    agreement.cycles is some(term)
      and agreement.cadence().start_rank(term - 1) < calendar.rank(changeover.cutover)
  }

  claim if succeeds and result is :enrolled(move) {
    move.carries_on(agreement, agreement.cadence(), changeover)
      and approval.is_harmless(move.translation)
  }

  claim if succeeds and result is :held(move, _) {
    move.carries_on(agreement, agreement.cadence(), changeover)
  }

  schedule = match projection.project(agreement, changeover.cutover) {
    :ended(why) => return :left_behind(why)
    :running(schedule) => schedule
  }

  translated = translation.translate(schedule, changeover.billing_days, changeover.bridging)
  plan = Plan(agreement.merchant, translated.after)
  enrollment = Enrollment(agreement, plan.id(), translated, changeover.cutover)
  concerns = approval.concerns(translated)
  move = Move { translation: translated, plan, enrollment }
  if concerns.need_approval() { :held(move, concerns) } else { :enrolled(move) }
}

// Ties the plan and the enrollment, which are what's written, to the agreement that was read.
spec fn Move.carries_on(
  self,
  agreement: Agreement,
  whole: calendar.Cadence,
  changeover: Changeover,
) -> Bool {
  before = @translation.before
  after = @translation.after
  projection.is_rest_of(before, agreement, whole, changeover.cutover)
    and after.cadence == changeover.billing_days.fit(before.cadence)
    and after.cycles == before.cycles
    and @plan.follows(after)
    and @plan.every_months == after.cadence.every_months
    and @enrollment.is_for(agreement)
    and @enrollment.takes_over(@translation)
    and enrollment.is_trial_left(@enrollment.trial, agreement, changeover.cutover)
    and (if @enrollment.trial is some(trial) {
      epoch_day(trial.through) + 1 == epoch_day(@enrollment.first_day())
    })
    and calendar.rank(@enrollment.first_day()) >= calendar.rank(changeover.cutover)
}
