// A spreadsheet mustn't run or change a name, in any sheet that a run writes.
import server/scenarios { read_file, run_command }
import ./agreement { Agreement }
import ./decision { decide }
import ./end_to_end/gym { chidi, named_like_dates }
import ./main { follow_up, lines_in, usual, with_export }
import ./record { Record }
import ./reports { Reports }
import ./samples { Line, answer_line, line, march, sample, usual_changeover }

fn names_in(sheet: Str) -> List<Text> {
  copy csv.rows(read_file(sheet) else panic("the sheet is written"), ',')[1][..3]
}

// It needs approval, and a spreadsheet would change its merchant's name and run its customer's.
fn oddly_named(id: Str) -> Line {
  Line { id, merchant: "007", customer: "@ada, jr", starts_on: "2026-12-31" }
}

test "a name can't run as a formula in a spreadsheet" with scenarios {
  with_export([line("2026-06-10", id: "=1+1")], () => {
    expect run_command(usual).exit_code == 0
    expect read_file("out/comparison.csv") is some(sheet) and sheet.count("'=1+1") == 12
  })
}

test "no name in the other sheets is run or changed either" with scenarios {
  with_export([oddly_named("=a"), oddly_named("=b").canceled()], () => {
    expect run_command(usual).exit_code == 0
    expect names_in("out/approvals.csv") == ["'=a", "'007", "'@ada, jr"]
    expect names_in("out/left_behind.csv") == ["'=b", "'007", "'@ada, jr"]

    // The files that are imported keep the names as they were.
    expect read_file("out/held.jsonl") is some(held)
      and held.starts_with(`{"agreement":"=a","merchant":"007","customer":"@ada, jr",`)
  })
}

test "no name in a follow-up's sheets is run or changed" with scenarios {
  export = [oddly_named("=a"), oddly_named("=b")]
  with_export(export[..1], () => {
    expect run_command("in --cutover 2027-03-01 --out run1").exit_code == 0
    expect follow_up(2, export, [answer_line("=a", "declined", 1)], "--today 2027-03-01").exit_code
      == 0
    expect names_in("run2/waived.csv") == ["'=a", "'007", "'@ada, jr"]
    expect names_in("run2/to_check.csv") == ["'=b", "'007", "'@ada, jr"]
  })
}

test "an id or a customer can't turn into a date in a spreadsheet" with scenarios {
  with_export([named_like_dates(), Line { id: "SEP-2", starts_on: "2026-12-31" }, chidi()], () => {
    expect run_command(usual).exit_code == 0
    expect read_file("out/approvals.csv") is some(sheet)
      and csv.rows(sheet, ',')[1..].map(row => row[..3].join(","))
        == ["'MAR12,Lekki Fitness,'June 12", "'SEP-2,gym,ada", "gym-3,Lekki Fitness,Chidi"]
    expect lines_in("out/held.jsonl")[0]
      .starts_with(`{"agreement":"MAR12","merchant":"Lekki Fitness","customer":"June 12",`)
  })
}

// Every sheet's rows, for an agreement that has this id, merchant and customer.
fn sheet_rows(names: [Text]) -> List<(Text, List<Text>)> {
  terms = Agreement { ..sample("2026-12-31"), id: names[0], merchant: names[1], customer: names[2] }
  gone = Agreement { ..terms, status: :canceled }
  changeover = usual_changeover()
  var results = Reports(0, 1)
  for (version, today) in [(terms, march(1)), (terms, march(32)), (gone, march(32))] {
    decision = decide(version, changeover, today, none, [])
    results.add_outcome(version, decision.outcome)
    if decision.settlement is some(how) { results.add_settlement(version, how) }
    if decision.to_check is some(why) { results.add_check(version, why) }
  }

  files = results.into_files(Record { changeover, today: march(32) })
  files.filter(file => file.name.ends_with(".csv")).flat_map(file => {
    rows = csv.rows(file.contents.utf8_lossy(), ',') catch e { panic("{e}") }
    expect rows.size > 1
    rows[1..].map(row => (file.name, row))
  })
}

// Wherever it's an id, a merchant or a customer, every sheet has the name as this cell.
fn expect_cell(name: Text, cell: Text) {
  for column in 0..3 {
    var names: List<Text> = ["a", "gym", "ada"], cells = copy names
    names[column] = name
    cells[column] = cell
    for (sheet, row) in sheet_rows(names) {
      count = if sheet == "comparison.csv" { 1 } else { 3 }
      expect row[..count] == cells[..count]
    }
  }
}

const month_words = "January February March April May June July August September October November "
  + "December Jan Feb Mar Apr Jun Jul Aug Sep Sept Oct Nov Dec"

fn joined(word: Str, gap: Str, number: Str, is_word_first: Bool) -> Text {
  if is_word_first { "{word}{gap}{number}" } else { "{number}{gap}{word}" }
}

test "every month beside a number gets one ' in every sheet" {
  word = each(month_words.words().map(each => "{each}"))
  name = joined(word, each("", " ", "-", "/"), "12", each(true, false))
  expect_cell(name, "'{name}")
}

test "so does one in any case, beside any run of digits" (
  which: u8,
  capitals: [Bool; 9],
  number: u64,
  zeros: u8,
  is_word_first: Bool,
) {
  words = month_words.lower_ascii().words().map(each => "{each}")
  var word = ""
  for at, letter in words[which % words.size].bytes {
    word.push(if capitals[at] { letter.upper_ascii() } else { letter })
  }

  name = joined(word, each("", " ", "-", "/"), "{"0".repeat(zeros % 32)}{number}", is_word_first)
  expect_cell(name, "'{name}")
}

test "a name that's only nearly a month and a number isn't marked" {
  (word, gap, number) = each(
    ("gym", "-", "3"),
    ("May", "", ""),
    ("", "", "12"),
    ("Mark", "", "12"),
    ("Ma", "", "12"),
    ("Marc", " ", "12"),
    ("Septe", "", "2"),
    ("Omar", "", "12"),
    ("Mar", "  ", "12"),
    ("Mar", " -", "12"),
    ("Mar", ".", "12"),
    ("Mar", "_", "12"),
    ("Mar", "\u{a0}", "12"),
    ("Mar", "", "1x2"),
    ("Mar", "-", "1-2"),
    ("Mar", "", "\u{661}"),
    ("1Mar1", "", "2"),
    ("May June", " ", "2"),
    ("Adébáyọ̀", "", "2"),
  )

  name = joined(word, gap, number, each(true, false))
  expect_cell(name, name)
}

test "a name that was marked already gets no second '" {
  name: Text = each("007", "1-2", "=MAR12", "-Mar12", "-Mar", "'MAR12")
  expect_cell(name, "'{name}")
}
