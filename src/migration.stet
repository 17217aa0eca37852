// Decides what becomes of one agreement.
import time { Date, epoch_day }
import ./agreement { Agreement }
import ./approval { Concerns }
import ./billing_days { BillingDays }
import ./calendar
import ./enrollment { Enrollment }
import ./plan { Plan, cost }
import ./prices { total }
import ./projection { Ended, without_term }
import ./translation { Bridging, Share, Translation }

pub data Changeover {
  cutover: Date,
  billing_days: BillingDays,
  bridging: Bridging,
  open_plans: Bool = false,  // whether fixed terms share the plans that have no end
}

pub type Move {
  pub readonly translation: Translation,
  pub readonly plan: Plan,
  pub readonly enrollment: Enrollment,
}
  // An enrollment reaches its prices only through this id.
  claim @enrollment.plan == @plan.id() and @enrollment.merchant == @plan.merchant

pub type Outcome = enrolled(Move) | held(Move, Concerns) | left_behind(Ended)

// What's written for the agreement, whether it's enrolled or held.
pub spec fn Outcome.move(self) -> Move? {
  match self {
    :enrolled(move) | :held(move, _) => move
    :left_behind(_) => none
  }
}

pub fn migrate(agreement: Agreement, changeover: Changeover) -> Outcome {
  // Sound terms get a result, unless the fixed term, or else the next cycle, leaves the calendar.
  claim if agreement.cadence() returns whole {
    if projection.is_in_step(agreement, whole, changeover.cutover)
        and whole.fits_calendar(agreement.cycles else whole.first_from(changeover.cutover) + 1) {
      succeeds
    }
  }

  claim (agreement.status == :canceled) == (succeeds and result is :left_behind(:canceled))
  claim if succeeds and result is :left_behind(:finished) {
    agreement.cycles is some(term)
      and agreement.cadence().start_rank(term - 1) < calendar.rank(changeover.cutover)
  }

  claim if succeeds and result.move() is some(move) {
    move.carries_on(agreement, agreement.cadence(), changeover)
  }

  // Whatever the cutover, no day that the old engine covered is billed again, and none is left out.
  claim if succeeds and agreement.status == :active and agreement.billed_through is some(last) {
    if result.move() is some(move) {
      epoch_day(move.enrollment.first_day()) == epoch_day(last) + 1
    } else {
      agreement.cycles is some(term)
        and agreement.cadence().start_rank(term) == calendar.rank_after(last)
    }
  }

  // No kobo is added or lost, and the bridge is the kind that was asked for.
  claim if succeeds and result.move() is some(move) {
    move.adds_up(
      translation.first_part(
        move.translation.before.cadence, move.translation.after.cadence, changeover.bridging,
      )
    )
  }

  // However it's cut up, a fixed term costs just what was left to pay.
  claim if succeeds and result.move() is some(move) and agreement.cycles is some(term) {
    move.enrollment.bridge_kobo() + move.charged(term)
        == projection.unbilled(agreement, agreement.cadence(), changeover.cutover, term)
      and if not changeover.open_plans { cost(move.plan.phases) == move.charged(term) }
  }

  claim if succeeds and result is :enrolled(move) { approval.is_harmless(move.translation) }
  claim if succeeds and result is :held(move, concerns) {
    not approval.is_harmless(move.translation) and concerns == approval.concerns(move.translation)
  }

  // With a free bridge, or a day that the new platform has, no amount changes and nobody is held.
  claim if succeeds and result.move() is some(move) {
    if changeover.bridging == :free
        or changeover.billing_days.days.any(day => day == agreement.cadence().day) {
      result is :enrolled(_) and move.keeps_prices()
    }
  }

  schedule = match projection.project(agreement, changeover.cutover) {
    :ended(why) => return :left_behind(why)
    :running(schedule) => schedule
  }

  translated = translation.translate(schedule, changeover.billing_days, changeover.bridging)
  plan = choose_plan(agreement, changeover, translated)
  enrollment = Enrollment(agreement, plan.id(), translated, changeover.cutover)
  concerns = approval.concerns(translated)
  spec share =
    translation.first_part(schedule.cadence, translated.after.cadence, changeover.bridging)
  prove every count: Size {
    plan.total(min(count, schedule.cycles else count)) == total(translated.after.prices, count)
  } by {
    plan_has_every_charge(plan, translated, share, count)
  }

  // This keeps the proof of a fixed term's cost quick.
  prove if schedule.cycles is some(left) {
    plan.total(left) == total(translated.after.prices, left)
      and schedule.prices.at(left) == 0
      and enrollment.bridge_kobo() + plan.total(left) == total(schedule.prices, left)
  }

  // These two steps keep the proof of the last claim quick.
  prove agreement.cadence() succeeds and schedule.cadence.day == agreement.cadence().day
  prove if changeover.billing_days.days.any(day => day == agreement.cadence().day) {
    translated.after.cadence == schedule.cadence
  }

  proof approval.a_concern_is_a_harm(translated)
  move = Move { translation: translated, plan, enrollment }
  if concerns.need_approval() { :held(move, concerns) } else { :enrolled(move) }
}

fn choose_plan(agreement: Agreement, changeover: Changeover, translated: Translation) -> Plan {
  spec before = translated.before
  spec after = translated.after
  proved require agreement.status == :active
    and agreement.cadence() returns whole
    and projection.is_in_step(agreement, whole, changeover.cutover)
    and projection.is_rest_of(before, agreement, whole, changeover.cutover)
  proved require before.cadence.fits_calendar(1)
    and after.cadence == changeover.billing_days.fit(before.cadence)
    and after.cycles == before.cycles
  proved require translation.first_part(
    before.cadence, after.cadence, changeover.bridging,
  ) returns share and translation.is_split(translated, share)

  claim succeeds
    and result.merchant == agreement.merchant
    and result.every_months == after.cadence.every_months
    and result.covers(after)
  claim if succeeds and agreement.cycles is none { result == Plan(agreement.merchant, after) }
  claim if succeeds and not changeover.open_plans {
    result.follows(after)
      and if after.cycles is some(left) { cost(result.phases) == total(after.prices, left) }
  }

  // A fixed term gets the open plan, unless that would change a charge, which takes a paid bridge.
  claim if succeeds and changeover.open_plans and after.cycles is some(left) {
    without_term(agreement, changeover.cutover) returns endless
      and translation.translate(endless, changeover.billing_days, changeover.bridging) returns open
      and if (every cycle in 0..left { open.after.prices.at(cycle) == after.prices.at(cycle) }) {
        result == Plan(agreement.merchant, open.after)
      } else {
        result == Plan(agreement.merchant, after)
          and changeover.bridging == :prorated
          and after.cadence != before.cadence
      }
  }

  if changeover.open_plans and translated.after.cycles is some(left) {
    endless = without_term(agreement, changeover.cutover)
    spec whole = agreement.cadence()
    proof projection.a_term_keeps_its_prices(before, endless, agreement, whole, changeover.cutover)
    open = translation.translate(endless, changeover.billing_days, changeover.bridging)
    spec share = translation.first_part(before.cadence, after.cadence, changeover.bridging)
    proof translation.a_term_changes_only_its_last_price(translated, open, share, left)
    prove if share.days == 0 { after.prices.at(left - 1) == before.prices.at(left - 1) }

    // A paid bridge is given back in a cheaper last cycle. An open plan would charge a whole price
    // for that cycle, so the customer would pay for the bridge twice.
    if open.after.prices.at(left - 1) == translated.after.prices.at(left - 1) {
      return Plan(agreement.merchant, open.after)
    }
  }

  Plan(agreement.merchant, translated.after)
}

// Open plans change nothing but a fixed term's plan.
pub proof fn only_the_plan_is_opened(agreement: Agreement, changeover: Changeover) {
  claim if migrate(agreement, Changeover { ..changeover, open_plans: false }) returns usual
      and migrate(agreement, Changeover { ..changeover, open_plans: true }) returns open {
    if agreement.cycles is not none and usual.move() is some(own) {
      open.move() is some(move)
        and move.translation == own.translation
        and move.enrollment == Enrollment { ..own.enrollment, plan: move.enrollment.plan }
        and (open is :enrolled(_)) == (usual is :enrolled(_))
    } else {
      open == usual
    }
  }
}

// Only sound terms get a move, so an agreement that has one would get one with either bridge.
pub proof fn a_move_has_sound_terms(agreement: Agreement, changeover: Changeover) {
  claim if migrate(agreement, changeover) returns outcome and outcome.move() is not none {
    agreement.cadence() returns whole
      and projection.is_in_step(agreement, whole, changeover.cutover)
      and whole.fits_calendar(agreement.cycles else whole.first_from(changeover.cutover) + 1)
  }

  if migrate(agreement, changeover) returns outcome and outcome.move() is some(move) {
    before = move.translation.before
    prove projection.project(agreement, changeover.cutover) succeeds
    prove before.cadence.fits_calendar(before.cycles else 1)
  }
}

// The first billed day comes from the agreement's dates and the cutover, whatever the bridge.
pub proof fn a_move_starts_uncovered(agreement: Agreement, changeover: Changeover, day: Date) {
  claim if migrate(agreement, changeover) returns outcome and outcome.move() is some(move) {
    agreement.cadence() returns whole
      and (move.enrollment.first_day() == day)
        == (projection.first_uncovered(agreement, whole, changeover.cutover) == calendar.rank(day))
  }
}

// Ties the plan and the enrollment, which are what's written, to the agreement that was read.
spec fn Move.carries_on(
  self,
  agreement: Agreement,
  whole: calendar.Cadence,
  changeover: Changeover,
) -> Bool {
  before = @translation.before
  after = @translation.after
  projection.is_rest_of(before, agreement, whole, changeover.cutover)
    and after.cadence == changeover.billing_days.fit(before.cadence)
    and after.cycles == before.cycles
    and @plan.covers(after)
    and (if not changeover.open_plans { @plan.follows(after) })
    and @plan.every_months == after.cadence.every_months
    and @enrollment.is_for(agreement)
    and @enrollment.takes_over(@translation)
    and enrollment.is_trial_left(@enrollment.trial, agreement, changeover.cutover)
    and (if @enrollment.trial is some(trial) {
      epoch_day(trial.through) + 1 == epoch_day(@enrollment.first_day())
    })
    and calendar.rank(@enrollment.first_day()) >= calendar.rank(changeover.cutover)
}

// What the customer is charged for the plan's first cycles, which is nothing after a fixed term.
spec fn Move.charged(self, count: Size) -> Int {
  @plan.total(min(count, @translation.after.cycles else count))
}

// The bridge and any number of the plan's cycles cost what that many old cycles did, plus the share
// of the next one that they cover.
spec fn Move.adds_up(self, share: Share) -> Bool {
  old_prices = @translation.before.prices
  every count: Size {
    @enrollment.bridge_kobo() + @charged(count)
      == total(old_prices, count) + share.of(old_prices.at(count))
  }
}

spec fn Move.keeps_prices(self) -> Bool {
  @enrollment.bridge_kobo() == 0 and every cycle: Size {
    @translation.after.prices.at(cycle) == @translation.before.prices.at(cycle)
  }
}

// Charges stop at the end of a fixed term, so no money may have been moved past that.
proof fn plan_has_every_charge(plan: Plan, translated: Translation, share: Share, count: Size) {
  require plan.covers(translated.after) and translation.is_split(translated, share)
  require every cycle: Size {
    if not prices.is_before(cycle, translated.after.cycles) {
      translated.before.prices.at(cycle) == 0
    }
  }

  claim plan.total(min(count, translated.after.cycles else count))
    == total(translated.after.prices, count)

  if count > 0 { plan_has_every_charge(plan, translated, share, count - 1) }
}
