// The command line, and the options that a follow-up has to keep.
import csv
import server/scenarios { read_file, run_command }
import ../main { failed, follow_up, has_results, saved, usual, with_export }
import ../samples { line }
import ./exports { mixed_export }
import ./gym { after_gym_run, gym_answers, gym_export }

test "the cutover is taken to the day" with scenarios {
  with_export([line("2026-06-16"), line("2026-06-17", id: "b")], () => {
    expect run_command("in --cutover 2028-11-17 --out out --compare 1").exit_code == 0
    expect read_file("out/comparison.csv") is some(sheet)
      and csv.rows(sheet, ',').map(row => row[2]) == ["date", "2028-12-16", "2028-11-17"]
  })
}

test "by default, only the 29th, 30th and 31st have to move" with scenarios {
  lines = List.filled_by(31, at => line("2026-12-{(at + 1).zero_pad(2)}", id: "a{at}"))
  with_export(lines, () => {
    expect run_command(usual) == saved(["28 enrolled, 3 held for approval, 0 left behind, 1 plan"])
  })
}

test "the options choose the billing days and the bridge's price" with scenarios {
  with_export(mixed_export(), () => {
    expect run_command("in --cutover 2027-03-01 --out few --billing-days 1,10")
      == saved(["1 enrolled, 2 held for approval, 2 left behind, 1 plan"])
    expect run_command("in --cutover 2027-03-01 --out free --billing-days 1 --bridge free")
      == saved(["3 enrolled, 0 held for approval, 2 left behind, 1 plan"])
  })
}

test "a bad command line or a missing export exits with 2" with scenarios {
  with_export(List<Text>(), () => {
    expect run_command("x --cutover 2027-03-01 --out out")
      == failed(2, [`"x": no such file or folder`])
    expect run_command("in --out out").exit_code == 2
    expect run_command("{usual} --billing-days 31").exit_code == 2
  })
}

test "the 28th can't be the only billing day" with scenarios {
  with_export(mixed_export(), () => {
    refusal = run_command("{usual} --billing-days 28")
    expect refusal.exit_code == 2 and refusal.stdout == ""
    expect refusal.stderr.contains("--billing-days")
  })
}

test "an option that's given twice is refused" with scenarios {
  again = each("--cutover 2027-04-01", "--billing-days 1 --billing-days 15")
  with_export(mixed_export(), () => {
    expect run_command("{usual} {again}").exit_code == 2
    expect not has_results("out")
  })
}

test "--expect takes one whole number from 1 up" with scenarios {
  with_export(mixed_export(), () => {
    refusal = run_command("{usual} --expect {each("0", "-5", "5.0", "five", "", "5 --expect 5")}")
    expect refusal.exit_code == 2 and refusal.stderr.contains("--expect")
  })
}

test "a follow-up's three options go together" with scenarios {
  options = ["--after run1", "--answers in", "--today 2027-03-10"]
  first = each(0..3)
  given = options[first] + each("", " {options[(first + 1) % 3]}")
  after_gym_run(1, () => {
    refusal = run_command("{usual} {given}")
    expect refusal.exit_code == 2 and refusal.stderr.contains("go together")
  })
}

test "each option that doesn't fit the run before is named" with scenarios {
  after_gym_run(4, () => {
    refusal = follow_up(5, gym_export(4), gym_answers(4), "--today 2027-04-01 --billing-days 1,15")
    expect refusal.exit_code == 2 and refusal.stderr.contains("--billing-days has to be 1,2,3,")
    expect run_command(
      "in --cutover 2027-03-02 --bridge free --out run5 --after run4 --answers answers --today 2027-03-30"
    )
      == failed(2, [
        "to follow that run, --cutover has to be 2027-03-01",
        "to follow that run, --bridge has to be prorated",
        "to follow that run, --today has to be 2027-03-31 or later",
      ])

    expect not has_results("run5")
  })
}

test "the same billing days can come in any order, and today can stay the same" with scenarios {
  with_export(mixed_export(), () => {
    expect run_command("in --cutover 2027-03-01 --out run1 --billing-days 1,15").exit_code == 0
    for run, days in ["15,1", "1,15,1"] {
      expect follow_up(
        run + 2,
        mixed_export(),
        [],
        "--today 2027-02-01 --billing-days {days}",
      ).exit_code == 0
    }
  })
}
