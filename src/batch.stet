// Takes an export a line at a time, and gathers the results or else every problem.
import json
import ./agreement { Agreement, WrongBillingDay, as_read, decoding_problem }
import ./answers { Answers }
import ./calendar { PastCalendar }
import ./decision { Decision, MovedFirstDay, decide }
import ./projection { WrongBilledThrough }
import ./record { Entry, PlanIdClash, Record }
import ./reports { Reports }

pub type Count = Int where it >= 1

// A problem with no line isn't about one of the export's lines.
pub data Problem { line: Int?, message: Text }
pub data InvalidExport { problems: List<Problem> }

pub type Batch {
  record: Record,  // the run before's, which is brought up to date as this one goes
  reports: Reports,
  answers: Answers,
  line_number: Int = 0,
  lines_by_id: Map<Text, Int> = Map(),
  unread_ids: Set<Text> = Set(),  // of the lines that couldn't be read as agreements
  bad_lines: List<Problem> = [],  // one for each line that was refused, and nothing else
}
  claim @unread_ids.is_empty() or not @bad_lines.is_empty()

data RepeatedId { id: Text, first_line: Int }

RepeatedId is Shown {
  fn text(self) -> Text { "the id {json.quote(@id)} is also on line {@first_line}" }
}

data ActiveAgain { id: Text }

ActiveAgain is Shown {
  fn text(self) -> Text { "the id {json.quote(@id)} was canceled, and is active again" }
}

pub fn Batch.new(
  take record: Record,
  compared_cycles: Size,
  take answers: Answers = Answers(),
) -> Batch {
  claim identical(result.record, old record) and result.size() == 0

  Batch { reports: Reports(record.plans.size, compared_cycles), record, answers }
}

// How many lines that aren't blank have been read. Each is in the reports, or else is a bad line.
fn Batch.size(self) -> Int { @reports.size() + @bad_lines.size }

pub fn Batch.add_line(edit self, line: [u8]) {
  // No line is passed over, and no problem or id is forgotten.
  claim @record.changeover == old @record.changeover
  claim @record.today == old @record.today and identical(@answers, old @answers)
  claim (old @bad_lines).is_prefix_of(@bad_lines)
  claim every id, _ in old @lines_by_id { @lines_by_id.has(id) }
  claim if line.trim().is_empty() {
    identical(@reports, old @reports) and identical(@record, old @record)
  } else {
    @bad_lines.size > old @bad_lines.size
      or (json.decode_strict<Agreement>(line) returns agreement
        and @has_migrated(old self, agreement))
  }

  // No agreement is enrolled twice, since the record has each one that's enrolled, and keeps it.
  claim @reports.enrollments == old @reports.enrollments
    or (json.decode_strict<Agreement>(line) returns agreement
      and @has_just_enrolled(old self, agreement))
  claim @record.keeps(old @record)

  // Only an earlier run can have moved an agreement whose line is still to come.
  claim every id, entry in @record.entries {
    @lines_by_id.has(id) or (old @record).entries.get(id) == entry
  }

  // Every line that isn't blank counts once, even a bad one.
  claim @size() == (old self).size() + if line.trim().is_empty() { 0 } else { 1 }

  // No line is refused without cause.
  claim if line.trim().is_empty()
      or (json.decode_strict<Agreement>(line) returns agreement and (old self).accepts(agreement)) {
    @bad_lines == old @bad_lines
  }

  @line_number += 1
  if line.trim().is_empty() { return }

  // An unknown field may be a term that affects the price, so it isn't skipped.
  agreement = json.decode_strict<Agreement>(line) catch e {
    @refuse_line(decoding_problem(e))
    if rescued_id(line) is some(id) { @unread_ids.add(id) }
    return
  }

  @add_agreement(agreement) catch e { @refuse_line("{e}") }
}

fn Batch.refuse_line(edit self, take message: Text) {
  @bad_lines.push(Problem { line: @line_number, message })
}

data JustId is json.Json { id: Text }

// The id of a line that isn't an agreement, if it's JSON and gives its id once, as a string.
fn rescued_id(line: [u8]) -> Text? {
  json.try_decode<JustId>(line.utf8_lossy()).map(named => as_read(named.id))
}

// Each of these failures is Shown, in the words that the user reads.
fn Batch.add_agreement(edit self, agreement: Agreement)
    fails RepeatedId | ActiveAgain | WrongBillingDay | WrongBilledThrough | MovedFirstDay | PastCalendar | PlanIdClash {
  claim if succeeds { @has_migrated(old self, agreement) }
  claim if (old self).accepts(agreement) { succeeds }
  claim @reports.enrollments == old @reports.enrollments or @has_just_enrolled(old self, agreement)
  claim @record.keeps(old @record)

  // A second copy would bill the same days again, or restart an agreement that the first cancels.
  id = as_read(agreement.id)
  if @lines_by_id.get(id) is some(first_line) { fail RepeatedId { id: agreement.id, first_line } }

  @lines_by_id[id] = @line_number
  if @record.was_canceled(id) and agreement.status == :active {
    fail ActiveAgain { id: agreement.id }
  }

  // The record goes first, since it can still refuse the line.
  Decision { outcome, settlement, to_check, standing } = @decision_for(id, agreement)
  @record.add(id, Entry(agreement, standing), outcome)
  @reports.add_outcome(agreement, outcome)
  if settlement is some(how) { @reports.add_settlement(agreement, how) }
  if to_check is some(why) { @reports.add_check(agreement, why) }
}

fn Batch.decision_for(self, id: Str, agreement: Agreement) -> Decision {
  // It's decided with the run's options, and its own standing and answers.
  claim if decide(
    agreement,
    @record.changeover,
    @record.today,
    @record.entries.get(id)?.standing,
    @answers.by_id.get(id) else [],
  ) returns decision {
    succeeds and result == decision
  } else {
    fails
  }

  earlier = @record.entries.get(id)
  decide(agreement, @record.changeover, @record.today, earlier?.standing, @answers.about(id))
}

spec fn Batch.accepts(self, agreement: Agreement) -> Bool {
  id = as_read(agreement.id)
  not @lines_by_id.has(id)
    and not (@record.was_canceled(id) and agreement.status == :active)
    and @decision_for(id, agreement) returns decision
    and not @record.clashes_with(decision.outcome)
}

// The agreement has a new id, and the reports and the record have gained its outcome.
spec fn Batch.has_migrated(self, before: Batch, agreement: Agreement) -> Bool {
  id = as_read(agreement.id)
  not before.lines_by_id.has(id)
    and @lines_by_id.has(id)
    and before.decision_for(id, agreement) returns decision
    and @reports.has_added(before.reports, decision.outcome)
    and @record.entries.get(id) == Entry(agreement, decision.standing)
    and @record.has_plan_of(decision.outcome)
}

// The agreement wasn't enrolled before, and now is.
spec fn Batch.has_just_enrolled(self, before: Batch, agreement: Agreement) -> Bool {
  id = as_read(agreement.id)
  not before.record.has_enrolled(id) and @record.has_enrolled(id)
}

// An id on a bad line counts, so that its line isn't also taken for a missing one.
fn Batch.has_seen(self, id: Str) -> Bool { @lines_by_id.has(id) or @unread_ids.has(id) }

// Each earlier agreement that the export lacks, and then each bad answer.
fn Batch.follow_up_problems(self) -> List<Problem> {
  claim if @unread_ids.is_empty() { result.is_empty() == @is_complete() }

  var problems = List<Problem>()
  for id, entry in @record.entries {
    if @has_seen(id) { continue }
    message = "the id {json.quote(entry.id)} was in an earlier run, but is missing from the export"
    problems.push(Problem { line: none, message })
  }

  for bad in @answers.problems(id => @has_seen(id)) {
    problems.push(Problem { line: none, message: "answers, line {bad.line}: {bad.message}" })
  }

  problems
}

// The export has every agreement that the record or the answers name, and no answer is bad.
spec fn Batch.is_complete(self) -> Bool {
  (every id, _ in @record.entries { @lines_by_id.has(id) })
    and (every id, given in @answers.by_id { given.is_empty() or @lines_by_id.has(id) })
    and @answers.bad.is_empty()
}

// One bad or missing line spoils the batch, since its agreement would otherwise go unbilled.
pub fn Batch.finish(take self, expected_count: Count?) -> (Reports, Record) {
  claim succeeds
    == ((old @bad_lines).is_empty()
      and (old self).is_complete()
      and (old @reports).size() > 0
      and if expected_count is some(count) { (old @reports).size() == count })
  claim if succeeds {
    identical(result.0, old @reports) and identical(result.1, old @record)
  }

  others = count_problems(@size(), expected_count) + @follow_up_problems()
  if @bad_lines.is_empty() and others.is_empty() { return (take @reports, take @record) }
  fail InvalidExport { problems: (take @bad_lines) + others }
}

fn count_problems(size: Int, expected_count: Count?) -> List<Problem> {
  var problems = List<Problem>()
  if size < 1 {
    problems.push(Problem { line: none, message: "the export has no agreements" })
  }

  if expected_count is some(count) and size != count {
    message = "--expect is {count}, but the export has {size}"
    problems.push(Problem { line: none, message })
  }

  problems
}
