// Decides what a run does with one agreement, given the run before and the customer's answers.
import time { Date, epoch_day }
import ./agreement { Agreement, Kobo }
import ./answers { Answer, Window }
import ./approval
import ./calendar
import ./enrollment { Enrollment }
import ./migration { Changeover, Move, Outcome, migrate }
import ./projection
import ./record { Standing }

pub type Waiver = declined | overdue
pub type Check = canceled | changed | ask | new_terms | unbilled

// How a follow-up came to enroll an agreement that needs approval.
pub type Settlement = approved | waived(Waiver, Kobo)

pub data Decision {
  outcome: Outcome?,  // none if it was moved before
  settlement: Settlement? = none,
  to_check: Check? = none,
  standing: Standing,  // what the next run is told
}

// The last covered day as it was and as it now is. Either is none if it's outside the calendar.
pub data MovedFirstDay { id: Text, was_covered: Date?, is_covered: Date? }

// `today` is none in a first run, and `earlier` is none if the run before didn't have the
// agreement.
pub fn decide(
  agreement: Agreement,
  changeover: Changeover,
  today: Date?,
  earlier: read Standing?,
  given: [Answer],
) -> Decision {
  // An agreement that was moved before still has to have sound terms. But whatever they've become,
  // the old engine did cover it until the new platform took over.
  claim if earlier is some(:enrolled(imported, bridging)) {
    as_moved = Changeover { ..changeover, bridging }
    if agreement.billed_through is some(last) and is_eve_of(last, imported) {
      succeeds == (migrate(Agreement { ..agreement, billed_through: none }, as_moved) succeeds)
    } else {
      succeeds == (migrate(agreement, as_moved) succeeds)
    }
  }

  // If it's billed through any other day, it doesn't pass unlisted.
  claim if succeeds and earlier is some(:enrolled(imported, _)) and result.to_check is none {
    if agreement.billed_through is some(last) { is_eve_of(last, imported) }
  }

  // What was enrolled is never enrolled again, or forgotten, and nothing else is passed over.
  claim if succeeds {
    (result.outcome is none) == (earlier is some(:enrolled(_, _)))
  }

  claim if succeeds and result.outcome is none { earlier == result.standing }
  claim if succeeds and result.outcome is some(outcome) { result.standing.tells_of(outcome) }

  // A held agreement is still billed from the same day, unless its term now ends on the day before.
  claim if succeeds and earlier is some(:held(asked, _)) and agreement.status == :active {
    if result.standing is :enrolled(terms, _) | :held(terms, _) {
      terms.first_day() == asked.first_day()
    } else {
      agreement.cycles is some(term)
        and agreement.cadence().start_rank(term) == calendar.rank(asked.first_day())
    }
  }

  // A held agreement is listed if it's enrolled, and the same bridge would now give it other terms.
  claim if succeeds {
    (result.to_check == :new_terms)
      == (result.outcome is some(:enrolled(_)) and has_new_terms(agreement, changeover, earlier))
  }

  // A held agreement is listed if it's canceled once its first billed day has come.
  claim if succeeds {
    (result.to_check == :unbilled)
      == (agreement.status == :canceled
        and earlier is some(:held(asked, _))
        and today is some(day)
        and epoch_day(day) >= epoch_day(asked.first_day()))
  }

  // Each reason to check goes with its own kind of outcome.
  claim if succeeds and result.to_check is some(why) {
    match why {
      :canceled | :changed => result.outcome is none
      :ask => today is not none and result.outcome is some(:held(_, _))
      :new_terms => result.outcome is some(:enrolled(_))
      :unbilled => result.outcome is some(:left_behind(:canceled))
    }
  }

  // Unless one of the sheets says otherwise, it gets just what its customer was shown.
  claim if succeeds
      and earlier is some(:held(asked, _))
      and result.standing is :enrolled(terms, _) {
    terms.has_terms_of(asked)
      or result.to_check is not none
      or result.settlement is some(:waived(_, _))
  }

  // Nobody is enrolled to pay earlier or more, unless they approved just those terms in time.
  claim if succeeds and result.outcome is some(:enrolled(move)) {
    approval.is_harmless(move.translation)
      or (today is some(day) and has_approved(move.enrollment, day, earlier, given))
  }

  // If the run before didn't ask about these terms, no approval up to today can count later.
  claim if succeeds and today is some(day) and result.standing is :held(terms, void_through) {
    if earlier is some(:held(asked, already_void)) and terms.has_terms_of(asked) {
      void_through == already_void and result.to_check is none
    } else {
      void_through == day and result.to_check == :ask
    }
  }

  // Only a follow-up changes an outcome, and only if it needs approval.
  claim if earlier is not some(:enrolled(_, _)) {
    if migrate(agreement, changeover) returns usual
        and not has_moved_first_day(agreement, changeover.cutover, earlier) {
      succeeds
        and if today is some(day) and usual is :held(_, _) {
          result.settles(agreement, changeover, usual, day, earlier, given)
        } else {
          result.outcome == usual and result.settlement is none
        }
    } else {
      fails
    }
  }

  usual = usual_outcome(agreement, changeover, earlier)
  has_same_terms = gives_recorded_terms(usual, earlier)
  if earlier is some(:enrolled(imported, bridging)) {
    to_check = reason_to_check(earlier, usual, has_same_terms, today)
    return Decision { outcome: none, to_check, standing: :enrolled(imported, bridging) }
  }

  // An approval covers only what was asked, so other terms void all of them up to today.
  void_through = if has_same_terms and earlier is some(:held(_, day)) { day } else { today }
  (outcome, settlement) = settle(agreement, changeover, usual, today, void_through, given)
  bridging = if settlement is some(:waived(_, _)) { :free } else { changeover.bridging }
  Decision {
    to_check: reason_to_check(earlier, outcome, has_same_terms, today),
    standing: Standing.of(outcome, bridging, void_through),
    outcome,
    settlement,
  }
}

// What the agreement would get before any answer is looked at. One that was moved before gets the
// kind of bridge that it was moved with.
fn usual_outcome(agreement: Agreement, changeover: Changeover, earlier: read Standing?) -> Outcome {
  if earlier is some(:enrolled(imported, bridging)) {
    as_moved = Changeover { ..changeover, bridging }

    // The day before the new platform took over is the right `billed_through`, even for new dates.
    if agreement.billed_through is some(last) and last.plus_days(1) == imported.first_day() {
      return migrate(Agreement { ..agreement, billed_through: none }, as_moved)
    }

    return migrate(agreement, as_moved)
  }

  // The old engine has stopped, so new dates can't change which days it covered.
  if earlier is some(:held(asked, _)) and agreement.status == :active {
    check_first_day(agreement, changeover.cutover, asked.first_day())
    spec free = Changeover { ..changeover, bridging: :free }
    proof migration.a_move_starts_uncovered(agreement, changeover, asked.first_day())
    proof migration.a_move_starts_uncovered(agreement, free, asked.first_day())
  }

  proof migration.a_move_has_sound_terms(agreement, changeover)
  migrate(agreement, changeover)
}

// Fails unless the agreement's dates have the old engine covering it until just before this day.
fn check_first_day(agreement: Agreement, cutover: Date, first_day: Date) {
  claim succeeds
    == (agreement.cadence() returns whole
      and projection.first_uncovered(agreement, whole, cutover) == calendar.rank(first_day))

  whole = agreement.cadence()
  covered = projection.covered_cycles(agreement, whole, cutover)
  if not whole.starts_on(covered, first_day) {
    fail MovedFirstDay {
      id: agreement.id,
      was_covered: first_day.plus_days(-1),
      is_covered: whole.day_before_cycle(covered),
    }
  }
}

// Whether the outcome has just the terms that an earlier run enrolled, or that the run before held.
fn gives_recorded_terms(outcome: Outcome, earlier: read Standing?) -> Bool {
  outcome is :enrolled(move) | :held(move, _)
    and earlier is some(:enrolled(terms, _) | :held(terms, _))
    and move.enrollment.has_terms_of(terms)
}

// A follow-up enrolls an agreement that needs approval once it's approved, declined or overdue.
fn settle(
  agreement: Agreement,
  changeover: Changeover,
  take usual: Outcome,
  today: Date?,
  void_through: Date?,
  given: [Answer],
) -> (Outcome, Settlement?) {
  day = today else return (usual, none)
  :held(move, _) = usual else return (usual, none)
  approve_by = move.enrollment.first_day()
  window = Window { after: void_through, through: min(approve_by, day) }
  why: Waiver = match answers.standing_choice(given, window) {
    some(:approved) => return (:enrolled(move), :approved)
    some(:declined) => :declined
    none if day > approve_by => :overdue
    none => return (usual, none)
  }

  // A fixed term's total is the same with either bridge.
  kobo = if agreement.cycles is none { move.translation.bridge_kobo } else { 0 }
  (migrate(agreement, Changeover { ..changeover, bridging: :free }), :waived(why, kobo))
}

// For an agreement that was moved before, the outcome is the one that it would get now.
fn reason_to_check(
  earlier: read Standing?,
  outcome: Outcome,
  has_same_terms: Bool,
  today: Date?,
) -> Check? {
  match (earlier, outcome) {
    (some(:enrolled(_, _)), :left_behind(:canceled)) => :canceled
    (some(:held(asked, _)), :left_behind(:canceled)) if is_due(asked, today) => :unbilled
    _ if has_same_terms => none
    (some(:enrolled(_, _)), _) => :changed
    (some(:held(_, _)), :enrolled(_)) => :new_terms
    (_, :held(_, _)) if today is not none => :ask
    else => none
  }
}

// Nobody bills a held agreement, even once its first billed day has come.
fn is_due(asked: Enrollment, today: Date?) -> Bool {
  today is some(day) and day >= asked.first_day()
}

spec fn is_eve_of(day: Date, enrollment: Enrollment) -> Bool {
  epoch_day(day) + 1 == epoch_day(enrollment.first_day())
}

spec fn has_moved_first_day(agreement: Agreement, cutover: Date, earlier: read Standing?) -> Bool {
  earlier is some(:held(asked, _))
    and agreement.status == :active
    and agreement.cadence() returns whole
    and projection.first_uncovered(agreement, whole, cutover) != calendar.rank(asked.first_day())
}

spec fn has_new_terms(
  agreement: Agreement,
  changeover: Changeover,
  earlier: read Standing?,
) -> Bool {
  earlier is some(:held(asked, _))
    and migrate(agreement, changeover) returns usual
    and usual.move() is some(move)
    and not move.enrollment.has_terms_of(asked)
}

// The run before held these very terms. The customer approved them after being asked, and by their
// first billed day, and hasn't declined on the same day or since.
spec fn has_approved(
  terms: Enrollment,
  today: Date,
  earlier: read Standing?,
  given: [Answer],
) -> Bool {
  some(:held(asked, void_through)) = earlier else return false
  window = Window { after: void_through, through: min(terms.first_day(), today) }
  terms.has_terms_of(asked) and answers.is_approved(given, window)
}

// It's enrolled as it was held, or else with a free bridge, or else it's still held.
spec fn Decision.settles(
  self,
  agreement: Agreement,
  changeover: Changeover,
  held: Outcome,
  today: Date,
  earlier: read Standing?,
  given: [Answer],
) -> Bool {
  :held(move, _) = held else return false
  has_declined = given.any(answer => answer.choice == :declined)
  if has_approved(move.enrollment, today, earlier, given) {
    @outcome == :enrolled(move) and @settlement == :approved
  } else if has_declined or today > move.enrollment.first_day() {
    migrate(agreement, Changeover { ..changeover, bridging: :free }) returns free
      and free is :enrolled(_)
      and @outcome == free
      and @settlement is some(:waived(why, _))
      and (why == :declined) == has_declined
  } else {
    @outcome == held and @settlement is none
  }
}
