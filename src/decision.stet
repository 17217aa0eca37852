// Decides what a run does with one agreement, given the run before and the customer's answers.
// decision_spec.stet spells out the terms that the claims use.
part decision_spec

import json
import time { Date, epoch_day }
import ./agreement { Agreement, Kobo }
import ./answers { Answer, Window }
import ./approval
import ./calendar { day_text }
import ./enrollment { Enrollment }
import ./migration { Changeover, Outcome, migrate }
import ./projection
import ./record { Standing }

pub type Waiver = declined | overdue
pub type Check = canceled | changed | ask | new_terms | unbilled

// How a follow-up came to enroll an agreement that needs approval.
pub type Settlement = approved | waived(Waiver, Kobo)

pub data Decision {
  outcome: Outcome?,  // none if it was moved before
  settlement: Settlement? = none,
  to_check: Check? = none,
  standing: Standing,  // what the next run is told
}

// The last covered day as it was and as it now is. Either is none if it's outside the calendar.
pub data MovedFirstDay { id: Text, was_covered: Date?, is_covered: Date? }

pub MovedFirstDay is Shown {
  fn text(self) -> Text {
    "the id {json.quote(@id)} was held as covered through {day_text(@was_covered)}, "
      + "but its dates now make that {day_text(@is_covered)}"
  }
}

// `today` is none in a first run, and `earlier` is none if the run before didn't have the
// agreement.
pub fn decide(
  agreement: Agreement,
  changeover: Changeover,
  today: Date?,
  earlier: read Standing?,
  given: [Answer],
) -> Decision {
  // It's refused only for a cause.
  claim succeeds == is_acceptable(agreement, changeover, earlier)

  // What was enrolled is never enrolled again, or forgotten, and nothing else is passed over.
  claim if succeeds {
    (result.outcome is none) == (earlier is some(:enrolled(_, _)))
      and if result.outcome is some(outcome) {
        result.standing.tells_of(outcome)
      } else {
        earlier == result.standing
      }
  }

  // Nobody is enrolled to pay earlier or more, unless they approved just those terms in time.
  claim if succeeds and result.outcome is some(:enrolled(move)) {
    approval.is_harmless(move.translation)
      or (today is some(day) and has_approved(move.enrollment, day, earlier, given))
  }

  // Each reason to check goes with its own kind of agreement.
  claim if succeeds and result.to_check is some(why) { result.can_have(why, today, earlier) }

  // If it was moved before, no other `billed_through` than the true one passes unlisted.
  claim if succeeds and earlier is some(:enrolled(imported, _)) {
    result.to_check is not none or is_billed_up_to(agreement, imported)
  }

  // Any other agreement goes by its terms and its answers.
  claim if succeeds and earlier is not some(:enrolled(_, _)) {
    result.has_right_outcome(agreement, changeover, today, earlier, given)
      and result.asks_when_needed(today, earlier)
  }

  // If the run before held it, it keeps its first billed day, and the sheets show any other terms.
  claim if succeeds and earlier is some(:held(asked, _)) {
    result.keeps_first_day(agreement, asked)
      and result.lists_new_terms(agreement, changeover, asked)
      and result.lists_unbilled_days(agreement, today, asked)
      and result.hides_no_change(asked)
  }

  usual = usual_outcome(agreement, changeover, earlier)
  has_same_terms = gives_recorded_terms(usual, earlier)
  if earlier is some(:enrolled(imported, bridging)) {
    to_check = reason_to_check(earlier, usual, has_same_terms, today)
    return Decision { outcome: none, to_check, standing: :enrolled(imported, bridging) }
  }

  // An approval covers only what was asked, so other terms void all of them up to today.
  void_through = if has_same_terms and earlier is some(:held(_, day)) { day } else { today }
  (outcome, settlement) = settle(agreement, changeover, usual, today, void_through, given)
  bridging = if settlement is some(:waived(_, _)) { :free } else { changeover.bridging }
  Decision {
    to_check: reason_to_check(earlier, outcome, has_same_terms, today),
    standing: Standing.of(outcome, bridging, void_through),
    outcome,
    settlement,
  }
}

// What the agreement would get before any answer is looked at. One that was moved before gets the
// kind of bridge that it was moved with.
fn usual_outcome(agreement: Agreement, changeover: Changeover, earlier: read Standing?) -> Outcome {
  if earlier is some(:enrolled(imported, bridging)) {
    as_moved = Changeover { ..changeover, bridging }

    // The day before the new platform took over is the right `billed_through`, even for new dates.
    if agreement.billed_through is some(last) and last.plus_days(1) == imported.first_day() {
      return migrate(Agreement { ..agreement, billed_through: none }, as_moved)
    }

    return migrate(agreement, as_moved)
  }

  // The old engine has stopped, so new dates can't change which days it covered.
  if earlier is some(:held(asked, _)) and agreement.status == :active {
    check_first_day(agreement, changeover.cutover, asked.first_day())
  }

  migrate(agreement, changeover)
}

// Fails unless the agreement's dates have the old engine covering it until just before this day.
fn check_first_day(agreement: Agreement, cutover: Date, first_day: Date) {
  claim succeeds
    == (agreement.cadence() returns whole
      and projection.first_uncovered(agreement, whole, cutover) == calendar.rank(first_day))

  whole = agreement.cadence()
  covered = projection.covered_cycles(agreement, whole, cutover)
  if not whole.starts_on(covered, first_day) {
    fail MovedFirstDay {
      id: agreement.id,
      was_covered: first_day.plus_days(-1),
      is_covered: whole.day_before_cycle(covered),
    }
  }
}

// Whether the outcome has just the terms that an earlier run enrolled, or that the run before held.
fn gives_recorded_terms(outcome: Outcome, earlier: read Standing?) -> Bool {
  outcome is :enrolled(move) | :held(move, _)
    and earlier is some(:enrolled(terms, _) | :held(terms, _))
    and move.enrollment.has_terms_of(terms)
}

// A follow-up enrolls an agreement that needs approval once it's approved, declined or overdue.
fn settle(
  agreement: Agreement,
  changeover: Changeover,
  take usual: Outcome,
  today: Date?,
  void_through: Date?,
  given: [Answer],
) -> (Outcome, Settlement?) {
  day = today else return (usual, none)
  :held(move, _) = usual else return (usual, none)
  approve_by = move.enrollment.first_day()
  window = Window { after: void_through, through: min(approve_by, day) }
  why: Waiver = match answers.standing_choice(given, window) {
    some(:approved) => return (:enrolled(move), :approved)
    some(:declined) => :declined
    none if day > approve_by => :overdue
    none => return (usual, none)
  }

  // A fixed term's total is the same with either bridge.
  kobo = if agreement.cycles is none { move.translation.bridge_kobo } else { 0 }
  (migrate(agreement, Changeover { ..changeover, bridging: :free }), :waived(why, kobo))
}

// For an agreement that was moved before, the outcome is the one that it would get now.
fn reason_to_check(
  earlier: read Standing?,
  outcome: Outcome,
  has_same_terms: Bool,
  today: Date?,
) -> Check? {
  match (earlier, outcome) {
    (some(:enrolled(_, _)), :left_behind(:canceled)) => :canceled
    (some(:held(asked, _)), :left_behind(:canceled)) if is_due(asked, today) => :unbilled
    _ if has_same_terms => none
    (some(:enrolled(_, _)), _) => :changed
    (some(:held(_, _)), :enrolled(_)) => :new_terms
    (_, :held(_, _)) if today is not none => :ask
    else => none
  }
}

// Nobody bills a held agreement, even once its first billed day has come.
fn is_due(asked: Enrollment, today: Date?) -> Bool {
  today is some(day) and day >= asked.first_day()
}
