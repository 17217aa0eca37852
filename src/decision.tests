import ./answers { Choice }
import ./samples { march, sample, usual_changeover }

// Its bridge costs 10,000 kobo, and needs approval by March 31.
fn month_end(fields: Str = "") -> Agreement { sample("2026-12-31", fields) }

// With this, it's never charged, so it needs no approval.
const endless_pause = `"pauses":[{"from":"2027-03-01"}]`

fn first_run(agreement: Agreement) -> Decision {
  decide(agreement, usual_changeover(), none, none, [])
}

fn Decision.then(self, agreement: Agreement, today: Int, given: [(Choice, Int)] = []) -> Decision {
  dated = given.map(((choice, day)) => Answer { line: 1, choice, on: march(day) })
  decide(agreement, usual_changeover(), march(today), @standing, dated)
}

fn Decision.is_held(self) -> Bool { @outcome is some(:held(_, _)) }

test "an agreement with no answer stays held through its last day, and is then overdue" {
  held = first_run(month_end())
  expect held.is_held() and held.to_check is none
  expect held.then(month_end(), 31) == held
  expect held.then(month_end(), 32).settlement == :waived(:overdue, 10_000)
  expect held.then(month_end(), 32, [(:approved, 32)]).settlement == :waived(:overdue, 10_000)
}

test "an approval in time enrolls it as it was held, however late the run" {
  held = first_run(month_end())
  some(:held(move, _)) = held.outcome else panic("it wasn't held")
  approved = held.then(month_end(), each(31, 90), [(:approved, 31)])
  expect approved.outcome == :enrolled(move) and approved.settlement == :approved
}

test "a decline enrolls it with a free bridge, which waives nothing of a fixed term" {
  (terms, kobo) = each((month_end(), 10_000), (month_end(`"cycles":12`), 0))
  declined = first_run(terms).then(terms, each(5, 90), [(:declined, 5)])
  expect declined.outcome == migrate(terms, Changeover { ..usual_changeover(), bridging: :free })
  expect declined.settlement == :waived(:declined, kobo)
}

test "answers have no effect on an agreement that needs no approval, or has ended" {
  (terms, to_check): (Agreement, Check?) = each(
    (month_end(endless_pause), :new_terms),
    (month_end(`"cycles":3`), none),
    (canceled(month_end()), :unbilled),
  )

  expect first_run(month_end()).then(terms, 40, [(each(Choice.all), 5)])
    == Decision { ..first_run(terms), to_check }
}

fn canceled(terms: Agreement) -> Agreement { Agreement { ..terms, status: :canceled } }

test "an approval of other terms never counts, and the customer is asked again" {
  before = each(
    Agreement { ..month_end(), price_kobo: 300_001 },
    Agreement { ..month_end(), customer: "obi" },
    month_end(`"cycles":12`),
    month_end(`"cycles":2`),
  )

  asked = first_run(before).then(month_end(), 10, [(:approved, 10)])
  expect asked.is_held() and asked.to_check == :ask
  waiting = asked.then(month_end(), 12, [(:approved, 10)])
  expect waiting.is_held() and waiting.to_check is none
  expect waiting.then(month_end(), 12, [(:approved, 10)]) == waiting
  expect waiting.then(month_end(), 12, [(:approved, 11)]).settlement == :approved
}

test "a held agreement can't get another first billed day, whatever its customer has said" {
  terms = each(sample("2026-12-30"), sample("2026-06-10"), month_end(`"cycles":2`))
  held = first_run(month_end())
  (today, given) = (each(10, 40), [(each(Choice.all), 5)])
  expect held.then(terms, today, given) fails MovedFirstDay { .. }
  expect held.then(canceled(terms), today, given).outcome == :left_behind(:canceled)
}

test "terms are new if the run before held others, and not if it asked about these" {
  terms = each(
    Agreement { ..month_end(), price_kobo: 299_999 },
    Agreement { ..month_end(), customer: "obi" },
    month_end(`"cycles":12`),
  )

  held = first_run(month_end())
  (today, given): (Int, List<(Choice, Int)>) = each((32, []), (12, [(:declined, 11)]))
  expect held.then(terms, today, given).to_check == :new_terms
  expect held.then(terms, 10).then(terms, today, given).to_check is none
  expect held.then(Agreement { ..month_end(), id: "a\u{200b}" }, today, given).to_check is none
}

test "a cancellation is unbilled from the day that was held, whatever the dates are now" {
  held = first_run(month_end())
  terms = canceled(each(month_end(), sample("2026-12-01"), sample("2027-06-30")))
  expect held.then(terms, 30).to_check is none
  expect held.then(terms, 30).then(terms, 31).to_check is none
  expect held.then(terms, 31).to_check == :unbilled
  expect held.then(terms, 31).then(terms, 31).to_check is none
}

test "an approval stays void if the terms change back" {
  changed = first_run(month_end()).then(month_end(`"cycles":12`), 6, [(:approved, 5)])
  expect changed.then(month_end(), 7, [(:approved, 5)]).to_check == :ask
}

test "an agreement that's new to a follow-up can decline, but can't have approved" {
  answer = Answer { line: 1, choice: each(Choice.all), on: march(5) }
  decision = decide(month_end(), usual_changeover(), march(5), none, [answer])
  if answer.choice == :approved {
    expect decision.is_held() and decision.to_check == :ask
  } else {
    expect decision.settlement == :waived(:declined, 10_000) and decision.to_check is none
  }
}

test "an agreement that was moved is checked against its enrollment, with its own bridge" {
  moved = first_run(month_end()).then(month_end(), 5, [(each(Choice.all), 5)])
  (terms, to_check): (Agreement, Check?) = each(
    (month_end(), none),
    (Agreement { ..month_end(), id: "a\u{200b}" }, none),
    (canceled(month_end()), :canceled),
    (month_end(`"cycles":2`), :changed),
    (sample("2026-12-30"), :changed),
    (month_end(`"pauses":[{"from":"2030-01-01"}]`), :changed),
  )

  expect moved.then(terms, 40, [(:declined, 6)])
    == Decision { outcome: none, to_check, standing: moved.standing }
}
