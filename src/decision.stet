// Decides what a run does with one agreement, given the run before and the customer's answers.
import time { Date }
import ./agreement { Agreement, Kobo }
import ./answers { Answer, Window }
import ./approval
import ./enrollment { Enrollment }
import ./migration { Changeover, Move, Outcome, migrate }
import ./record { Standing }

pub type Waiver = declined | overdue
pub type Check = canceled | changed | ask

// What only a follow-up has to say about an agreement.
pub type Remark = approved | waived(Waiver, Kobo) | to_check(Check)

pub data Decision {
  outcome: Outcome?,  // none if it was moved before
  remark: Remark? = none,
  standing: Standing,  // what the next run is told
}

// `today` is none in a first run, and `earlier` is none if the run before didn't have the
// agreement.
pub fn decide(
  agreement: Agreement,
  changeover: Changeover,
  today: Date?,
  earlier: read Standing?,
  given: [Answer],
) -> Decision {
  if earlier is some(:enrolled(enrollment, bridging)) {
    return Decision {
      outcome: none,
      remark: recheck(agreement, Changeover { ..changeover, bridging }, enrollment),
      standing: :enrolled(enrollment, bridging),
    }
  }

  outcome = migrate(agreement, changeover)
  if today is some(day) and outcome is :held(_, _) {
    return settle(agreement, changeover, outcome, day, earlier, given)
  }

  standing = Standing.of(outcome, changeover.bridging, none)
  Decision { outcome, standing }
}

// Whether an agreement that was moved before is still what the new platform has.
fn recheck(agreement: Agreement, changeover: Changeover, imported: Enrollment) -> Remark? {
  match migrate(agreement, changeover) {
    :left_behind(:canceled) => :to_check(:canceled)
    :enrolled(move) | :held(move, _) if move.enrollment.has_terms_of(imported) => none
    else => :to_check(:changed)
  }
}

// A follow-up's decision on an agreement that needs approval.
fn settle(
  agreement: Agreement,
  changeover: Changeover,
  take outcome: Outcome,
  today: Date,
  earlier: read Standing?,
  given: [Answer],
) -> Decision {
  :held(move, _) = outcome else never
  var void_through: Date? = today, remark: Remark? = :to_check(:ask)
  if earlier is some(:held(asked, day)) and move.enrollment.has_terms_of(asked) {
    void_through = day
    remark = none
  }

  approve_by = move.enrollment.first_day()
  window = Window { after: void_through, through: min(approve_by, today) }
  match answers.standing_choice(given, window) {
    some(:approved) => Decision {
      outcome: :enrolled(move),
      remark: :approved,
      standing: :enrolled(move.enrollment, changeover.bridging),
    }
    some(:declined) => waive(agreement, changeover, move, :declined)
    none if today > approve_by => waive(agreement, changeover, move, :overdue)
    none => Decision { standing: :held(move.enrollment, void_through), outcome, remark }
  }
}

fn waive(agreement: Agreement, changeover: Changeover, paid: Move, why: Waiver) -> Decision {
  outcome = migrate(agreement, Changeover { ..changeover, bridging: :free })
  standing = Standing.of(outcome, :free, none)

  // A fixed term's total is the same with either bridge.
  kobo = if agreement.cycles is none { paid.translation.bridge_kobo } else { 0 }
  Decision { outcome, remark: :waived(why, kobo), standing }
}
