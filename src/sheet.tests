// A spreadsheet mustn't run or change a name, in any sheet that a run writes.
import server/scenarios { read_file, run_command }
import ./end_to_end/gym { chidi, named_like_dates }
import ./main { follow_up, lines_in, usual, with_export }
import ./samples { Line, answer_line, line }

fn names_in(sheet: Str) -> List<Text> {
  copy csv.rows(read_file(sheet) else panic("the sheet is written"), ',')[1][..3]
}

// It needs approval, and a spreadsheet would change its merchant's name and run its customer's.
fn oddly_named(id: Str) -> Line {
  Line { id, merchant: "007", customer: "@ada, jr", starts_on: "2026-12-31" }
}

test "a name can't run as a formula in a spreadsheet" with scenarios {
  with_export([line("2026-06-10", id: "=1+1")], () => {
    expect run_command(usual).exit_code == 0
    expect read_file("out/comparison.csv") is some(sheet) and sheet.count("'=1+1") == 12
  })
}

test "no name in the other sheets is run or changed either" with scenarios {
  with_export([oddly_named("=a"), oddly_named("=b").canceled()], () => {
    expect run_command(usual).exit_code == 0
    expect names_in("out/approvals.csv") == ["'=a", "'007", "'@ada, jr"]
    expect names_in("out/left_behind.csv") == ["'=b", "'007", "'@ada, jr"]

    // The files that are imported keep the names as they were.
    expect read_file("out/held.jsonl") is some(held)
      and held.starts_with(`{"agreement":"=a","merchant":"007","customer":"@ada, jr",`)
  })
}

test "no name in a follow-up's sheets is run or changed" with scenarios {
  export = [oddly_named("=a"), oddly_named("=b")]
  with_export(export[..1], () => {
    expect run_command("in --cutover 2027-03-01 --out run1").exit_code == 0
    expect follow_up(2, export, [answer_line("=a", "declined", 1)], "--today 2027-03-01").exit_code
      == 0
    expect names_in("run2/waived.csv") == ["'=a", "'007", "'@ada, jr"]
    expect names_in("run2/to_check.csv") == ["'=b", "'007", "'@ada, jr"]
  })
}

test "an id or a customer can't turn into a date in a spreadsheet" with scenarios {
  with_export([named_like_dates(), Line { id: "SEP-2", starts_on: "2026-12-31" }, chidi()], () => {
    expect run_command(usual).exit_code == 0
    expect read_file("out/approvals.csv") is some(sheet)
      and csv.rows(sheet, ',')[1..].map(row => row[..3].join(","))
        == ["'MAR12,Lekki Fitness,'June 12", "'SEP-2,gym,ada", "gym-3,Lekki Fitness,Chidi"]
    expect lines_in("out/held.jsonl")[0]
      .starts_with(`{"agreement":"MAR12","merchant":"Lekki Fitness","customer":"June 12",`)
  })
}
