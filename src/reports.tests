import ./decision { decide }
import ./samples { march, sample, usual_changeover }

test "a plan is refused if a different one has its id" {
  agreement = sample(each("2026-06-10", "2026-12-31"))  // one to enroll, and one to hold
  changeover = usual_changeover()
  outcome = migration.migrate(agreement, changeover)
  var results = Reports(Record { changeover }, 1)
  results.add_outcome(agreement, outcome)
  results.add_outcome(agreement, outcome)
  [id] = results.record.plans.keys() else panic("equal plans are shared")

  // Nobody has two plans whose hashes match, so this makes one up.
  edit plan = results.record.plans.get(id) else panic("that's its id")
  plan.every_months = 12
  expect results.add_outcome(agreement, outcome) fails PlanIdClash { .. }
}

// Every sheet's rows, for an agreement that has this id, merchant and customer.
fn sheet_rows(names: [Text]) -> List<(Text, List<Text>)> {
  terms = Agreement { ..sample("2026-12-31"), id: names[0], merchant: names[1], customer: names[2] }
  changeover = usual_changeover()
  var results = Reports(Record { changeover, today: march(32) }, 1)
  for today in [march(1), march(32)] {
    results.add("a", terms, decide(terms, changeover, today, none, []))
  }

  results.add_outcome(terms, :left_behind(:canceled))
  results.into_files().filter(file => file.name.ends_with(".csv")).flat_map(file => {
    rows = csv.rows(file.contents.utf8_lossy(), ',') catch e { panic("{e}") }
    expect rows.size > 1
    rows[1..].map(row => (file.name, row))
  })
}

// Wherever it's an id, a merchant or a customer, every sheet has the name as this cell.
fn expect_cell(name: Text, cell: Text) {
  for column in 0..3 {
    var names: List<Text> = ["a", "gym", "ada"], cells = copy names
    names[column] = name
    cells[column] = cell
    for (sheet, row) in sheet_rows(names) {
      count = if sheet == "comparison.csv" { 1 } else { 3 }
      expect row[..count] == cells[..count]
    }
  }
}

const month_words = "January February March April May June July August September October November "
  + "December Jan Feb Mar Apr Jun Jul Aug Sep Sept Oct Nov Dec"

fn joined(word: Str, gap: Str, digits: Str, is_word_first: Bool) -> Text {
  if is_word_first { "{word}{gap}{digits}" } else { "{digits}{gap}{word}" }
}

test "every month beside a number gets one ' in every sheet" {
  word = each(month_words.words().map(each => "{each}"))
  name = joined(word, each("", " ", "-", "/"), "12", each(true, false))
  expect_cell(name, "'{name}")
}

test "so does one in any case, beside any run of digits" (
  which: u8,
  capitals: [Bool; 9],
  number: u64,
  zeros: u8,
  is_word_first: Bool,
) {
  words = month_words.lower_ascii().words().map(each => "{each}")
  var word = ""
  for at, letter in words[which % words.size].bytes {
    word.push(if capitals[at] { letter.upper_ascii() } else { letter })
  }

  name = joined(word, each("", " ", "-", "/"), "{"0".repeat(zeros % 32)}{number}", is_word_first)
  expect_cell(name, "'{name}")
}

test "a name that's only nearly a month and a number isn't marked" {
  (word, gap, digits) = each(
    ("gym", "-", "3"),
    ("May", "", ""),
    ("", "", "12"),
    ("Mark", "", "12"),
    ("Ma", "", "12"),
    ("Marc", " ", "12"),
    ("Septe", "", "2"),
    ("Omar", "", "12"),
    ("Mar", "  ", "12"),
    ("Mar", " -", "12"),
    ("Mar", ".", "12"),
    ("Mar", "_", "12"),
    ("Mar", "\u{a0}", "12"),
    ("Mar", "", "1x2"),
    ("Mar", "-", "1-2"),
    ("Mar", "", "\u{661}"),
    ("1Mar1", "", "2"),
    ("May June", " ", "2"),
    ("Adébáyọ̀", "", "2"),
  )

  name = joined(word, gap, digits, each(true, false))
  expect_cell(name, name)
}

test "a name that was marked already gets no second '" {
  name: Text = each("007", "1-2", "=MAR12", "-Mar12", "-Mar", "'MAR12")
  expect_cell(name, "'{name}")
}
