import ./samples { answer_line, date }

fn read_answers(lines: [Text], today: Str = "2027-03-31") -> Answers {
  var answers = Answers()
  for line in lines { answers.add_line(line, date(today)) }
  answers
}

// Approvals count from March 11 through March 20. The order of the lines has no say.
fn choice_after(given: [(Choice, Int)]) -> Choice? {
  lines = given.map(((choice, day)) => answer_line("a", choice.name, day))
  window = Window { after: date("2027-03-10"), through: date("2027-03-20") }
  choice = standing_choice(read_answers(lines).about("a"), window)
  expect standing_choice(read_answers(lines.reversed()).about("a"), window) == choice
  choice
}

test "the latest answer stands, and a decline wins a tie" {
  expect choice_after([]) is none
  expect choice_after([(:declined, 12), (:approved, 13)]) == :approved
  expect choice_after([(:approved, 12), (:declined, 13)]) == :declined
  expect choice_after([(:approved, 12), (:declined, 12), (:approved, 12)]) == :declined
}

test "an approval counts only in its window, and a decline counts on any day" {
  expect choice_after([(:approved, each(11, 20))]) == :approved
  expect choice_after([(:approved, each(10, 21))]) is none
  expect choice_after([(:declined, 1), (:approved, 10), (:approved, 21)]) == :declined
  expect choice_after([(:approved, 11), (:approved, 21)]) == :approved
  expect choice_after([(:approved, 20), (:declined, 21)]) == :declined
}

test "an answer's id matches as it does in the export" {
  answers = read_answers([answer_line("ade\u{301}\u{a0} 1\u{200b}", "approved", 1)])
  expect answers.about("ad\u{e9} 1").size == 1 and answers.about("Ad\u{e9} 1").is_empty()
}

test "each answer that's malformed, from the future or for nobody is listed, by line" {
  lines = [
    answer_line("a", "approved", 10),
    answer_line("b", "approved", 10),
    " ",
    answer_line("a", "declined", 11),
    answer_line("a", "yes", 10),
    answer_line("a", "approved", 10).replace("03-10", "02-30"),
    answer_line("a ", "approved", 10),
    answer_line("a", "approved", 10).replace("}", `,"if":"cheaper"}`),
    `{"agreement":"a","answer":"approved"}`,
    answer_line("b", "declined", 10),
  ]

  problems = read_answers(lines, today: "2027-03-10").problems(id => id == "a")
  expect problems.map(problem => "{problem.line}: {problem.message}") == [
    `2: the export has no agreement with the id "b"`,
    "4: it's dated 2027-03-11, which is after today",
    `5: "answer": must be approved or declined`,
    `6: "on": must be a date, such as 2026-01-02`,
    `7: "agreement": can't be blank, or have control characters or outer spaces`,
    "8: the name at column 56 isn't allowed here",
    `9: "on": is needed`,
    `10: the export has no agreement with the id "b"`,
  ]
}
