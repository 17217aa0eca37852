// The terms of `decide`'s claims. None of this runs. It's worded apart from the code, so that one
// slip can't change both.
part of decision

// For any agreement.

// Its terms have to be sound. If it was moved before, then whatever they've become, the old engine
// did cover it until the new platform took over. If it was held, its first billed day can't move.
spec fn is_acceptable(
  agreement: Agreement,
  changeover: Changeover,
  earlier: read Standing?,
) -> Bool {
  if earlier is some(:enrolled(imported, bridging)) {
    as_moved = Changeover { ..changeover, bridging }
    if agreement.billed_through is some(last) and is_eve_of(last, imported) {
      migrate(Agreement { ..agreement, billed_through: none }, as_moved) succeeds
    } else {
      migrate(agreement, as_moved) succeeds
    }
  } else {
    migrate(agreement, changeover) succeeds
      and not has_moved_first_day(agreement, changeover.cutover, earlier)
  }
}

spec fn has_moved_first_day(agreement: Agreement, cutover: Date, earlier: read Standing?) -> Bool {
  earlier is some(:held(asked, _))
    and agreement.status == :active
    and agreement.cadence() returns whole
    and projection.first_uncovered(agreement, whole, cutover) != calendar.rank(asked.first_day())
}

// The run before held these very terms. The customer approved them after being asked, and by their
// first billed day, and hasn't declined on the same day or since.
spec fn has_approved(
  terms: Enrollment,
  today: Date,
  earlier: read Standing?,
  given: [Answer],
) -> Bool {
  some(:held(asked, void_through)) = earlier else return false
  window = Window { after: void_through, through: min(terms.first_day(), today) }
  terms.has_terms_of(asked) and answers.is_approved(given, window)
}

spec fn Decision.can_have(self, why: Check, today: Date?, earlier: read Standing?) -> Bool {
  match why {
    :canceled | :changed => @outcome is none
    :ask => today is not none and @outcome is some(:held(_, _))
    :new_terms => earlier is some(:held(_, _))
    :unbilled => earlier is some(:held(_, _)) and @outcome is some(:left_behind(:canceled))
  }
}

// For an agreement that an earlier run moved.

// Any `billed_through` is the day before the new platform took over.
spec fn is_billed_up_to(agreement: Agreement, imported: Enrollment) -> Bool {
  if agreement.billed_through is some(last) { is_eve_of(last, imported) }
}

spec fn is_eve_of(day: Date, enrollment: Enrollment) -> Bool {
  epoch_day(day) + 1 == epoch_day(enrollment.first_day())
}

// For an agreement that no run has moved.

// Only a follow-up changes an outcome, and only if it needs approval.
spec fn Decision.has_right_outcome(
  self,
  agreement: Agreement,
  changeover: Changeover,
  today: Date?,
  earlier: read Standing?,
  given: [Answer],
) -> Bool {
  migrate(agreement, changeover) returns usual
    and if today is some(day) and usual is :held(_, _) {
      @settles(agreement, changeover, usual, day, earlier, given)
    } else {
      @outcome == usual and @settlement is none
    }
}

// It's enrolled as it was held, or else with a free bridge, or else it's still held.
spec fn Decision.settles(
  self,
  agreement: Agreement,
  changeover: Changeover,
  held: Outcome,
  today: Date,
  earlier: read Standing?,
  given: [Answer],
) -> Bool {
  :held(move, _) = held else return false
  has_declined = given.any(answer => answer.choice == :declined)
  if has_approved(move.enrollment, today, earlier, given) {
    @outcome == :enrolled(move) and @settlement == :approved
  } else if has_declined or today > move.enrollment.first_day() {
    migrate(agreement, Changeover { ..changeover, bridging: :free }) returns free
      and free is :enrolled(_)
      and @outcome == free
      and @settlement is some(:waived(why, _))
      and (why == :declined) == has_declined
  } else {
    @outcome == held and @settlement is none
  }
}

// If the run before didn't ask about the terms that a follow-up holds, this one does, and no
// approval up to today can count later.
spec fn Decision.asks_when_needed(self, today: Date?, earlier: read Standing?) -> Bool {
  if today is some(day) and @standing is :held(terms, void_through) {
    if earlier is some(:held(asked, already_void)) and terms.has_terms_of(asked) {
      void_through == already_void and @to_check is none
    } else {
      void_through == day and @to_check == :ask
    }
  }
}

// For an agreement that the run before held, with the terms that were `asked` about.

// If it's active, it's still billed from the same day, unless its term now ends on the day before.
spec fn Decision.keeps_first_day(self, agreement: Agreement, asked: Enrollment) -> Bool {
  if agreement.status == :active {
    if @standing is :enrolled(terms, _) | :held(terms, _) {
      terms.first_day() == asked.first_day()
    } else {
      agreement.cycles is some(term)
        and agreement.cadence() returns whole
        and whole.start_rank(term) == calendar.rank(asked.first_day())
    }
  }
}

// It's listed if it's enrolled, and the same bridge would now give it other terms.
spec fn Decision.lists_new_terms(
  self,
  agreement: Agreement,
  changeover: Changeover,
  asked: Enrollment,
) -> Bool {
  (@to_check == :new_terms)
    == (@outcome is some(:enrolled(_))
      and migrate(agreement, changeover) returns usual
      and usual.move() is some(move)
      and not move.enrollment.has_terms_of(asked))
}

// It's listed if it's canceled once its first billed day has come.
spec fn Decision.lists_unbilled_days(
  self,
  agreement: Agreement,
  today: Date?,
  asked: Enrollment,
) -> Bool {
  (@to_check == :unbilled)
    == (agreement.status == :canceled
      and today is some(day)
      and epoch_day(day) >= epoch_day(asked.first_day()))
}

// Unless one of the sheets says otherwise, it's enrolled with just what its customer was shown.
spec fn Decision.hides_no_change(self, asked: Enrollment) -> Bool {
  if @standing is :enrolled(terms, _) {
    terms.has_terms_of(asked) or @to_check is not none or @settlement is some(:waived(_, _))
  }
}
