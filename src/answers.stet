// What customers said when they were asked for approval, and which of their answers counts.
import json { Json }
import time { Date }
import ./agreement { Name, as_read }

pub type Choice = approved | declined

data AnswerLine is Json { agreement: Name, answer: Choice, on: Date }

pub data Answer { line: Int, choice: Choice, on: Date }
pub data BadAnswer { line: Int, message: Text }

pub type Answers {
  line_number: Int = 0,
  pub readonly by_id: Map<Text, List<Answer>> = Map(),  // by the agreement's id, as it's read
  pub readonly bad: List<BadAnswer> = [],
}

pub fn Answers.new() -> Answers { Answers {} }

pub fn Answers.add_line(edit self, line: [u8], today: Date) {
  @line_number += 1
  if line.trim().is_empty() { return }
  given = json.decode_strict<AnswerLine>(line) catch e {
    return @refuse(agreement.decoding_problem(e))
  }

  if given.on > today { @refuse("it's dated {given.on}, which is after today") }
  answer = Answer { line: @line_number, choice: given.answer, on: given.on }
  @by_id.get_or_insert(as_read(given.agreement), []).push(answer)
}

fn Answers.refuse(edit self, take message: Text) {
  @bad.push(BadAnswer { line: @line_number, message })
}

pub fn Answers.about(self, id: Str) -> [Answer] { @by_id.get(id) else return [] }

// Everything that's wrong with the answers, in the order of their lines.
pub fn Answers.problems(self, is_in_export: fn(Str) -> Bool) -> List<BadAnswer> {
  claim result.is_empty()
    == (@bad.is_empty() and every id, given in @by_id { given.is_empty() or is_in_export(id) })

  var problems = copy @bad
  for id, given in @by_id {
    if is_in_export(id) { continue }
    for answer in given {
      message = "the export has no agreement with the id {json.quote(id)}"
      problems.push(BadAnswer { line: answer.line, message })
    }
  }

  problems.sort_by(problem => problem.line)
  problems
}

// The days on which a customer can approve the terms that they're held with.
pub data Window { after: Date?, through: Date }

fn Answer.counts(self, window: Window) -> Bool {
  claim result == (@choice == :declined or @approves_in(window))

  if @choice == :declined { return true }
  @on <= window.through and not (window.after is some(day) and @on <= day)
}

pub spec fn Answer.approves_in(self, window: Window) -> Bool {
  @choice == :approved and @on <= window.through and if window.after is some(day) { day < @on }
}

// An approval in the window came later than every decline.
pub spec fn is_approved(answers: [Answer], window: Window) -> Bool {
  any approval in answers {
    approval.approves_in(window) and every other in answers {
      if other.choice == :declined { other.on < approval.on }
    }
  }
}

// The latest answer that counts. A decline wins a tie.
pub fn standing_choice(answers: [Answer], window: Window) -> Choice? {
  claim (result == :approved) == is_approved(answers, window)
  claim (result == :declined)
    == (answers.any(answer => answer.choice == :declined) and not is_approved(answers, window))

  counted = answers.filter(answer => answer.counts(window))
  counted.max_by(answer => (answer.on, answer.choice == :declined))?.choice
}
