// What a follow-up writes, and what it refuses, along the gym's chain of runs.
import server/scenarios {
  CommandResult, read_file, read_file_bytes, remove_file, run_command, write_file,
}
import ../main {
  failed, follow_up, has_results, lines_in, refused, rows_in, saved, usual, with_export,
}
import ../record { Record }
import ../samples { Line, answer_line, line }
import ./gym { after_gym_run, gym_answers, gym_export, gym_options, gym_summary }

test "a follow-up enrolls what's approved as it was held, and lists the rest" with scenarios {
  after_gym_run(2, () => {
    expect read_file("run1/waived.csv") is none and read_file("run1/to_check.csv") is none
    expect lines_in("run2/enrollments.jsonl")[0] == lines_in("run1/held.jsonl")[0]
    expect read_file("run2/waived.csv")
      == "\u{feff}agreement,merchant,customer,reason,waived_kobo\ngym-6,Lekki Fitness,Gozie,declined,0\n"
    expect read_file("run2/to_check.csv")
      == "\u{feff}agreement,merchant,customer,reason\ngym-5,Lekki Fitness,Femi,ask\n"
  })
}

test "a later follow-up waives what's overdue, and lists what has changed" with scenarios {
  after_gym_run(4, () => {
    expect rows_in("run4/waived.csv") == ["gym-7,Lekki Fitness,Halima,overdue,145161"]
    expect rows_in("run4/to_check.csv")
      == ["gym-1,Lekki Fitness,Ada,canceled", "gym-3,Lekki Fitness,Chidi,changed"]
    expect rows_in("run4/left_behind.csv")
      == ["gym-4,Lekki Fitness,Dayo,canceled", "gym-8,Lekki Fitness,Ify,canceled"]
    expect read_file("run4/plans.jsonl") == ""
  })
}

// The gym's fifth run, which must write nothing.
fn failed_fifth_run(export: [Line], answers: [Text]) -> CommandResult {
  outcome = follow_up(5, export, answers, "--today 2027-04-01")
  expect not has_results("run5")
  outcome
}

test "an earlier run's agreement can't be missing, whatever became of it" with scenarios {
  id = each("gym-1", "gym-4", "gym-7")
  after_gym_run(4, () => {
    expect failed_fifth_run(gym_export(4).filter(each => each.id != id), [])
      == refused(["the id \"{id}\" was in an earlier run, but is missing from the export"])
  })
}

test "a canceled agreement can't be active again, even if it was moved before" with scenarios {
  export = gym_export(4).map(each => Line { ..each, status: "active" })
  after_gym_run(4, () => {
    expect failed_fifth_run(export, gym_answers(4)) == refused([
      `line 1: the id "gym-1" was canceled, and is active again`,
      `line 3: the id "gym-4" was canceled, and is active again`,
      `line 7: the id "gym-8" was canceled, and is active again`,
    ])
  })
}

test "an answer can't be dated after today" with scenarios {
  after_gym_run(4, () => {
    expect failed_fifth_run(gym_export(4), [answer_line("gym-3", "approved", 33)])
      == refused(["answers, line 1: it's dated 2027-04-02, which is after today"])
  })
}

test "a follow-up lists all its problems, and a bad line isn't also missing" with scenarios {
  var export = gym_export(4)
  export[1].price_kobo = -1
  export.remove(3)
  after_gym_run(4, () => {
    expect failed_fifth_run(export, gym_answers(3) + ["\{"]) == refused([
      `line 2: "price_kobo": must be 0 to 999999999999999`,
      `the id "gym-5" was in an earlier run, but is missing from the export`,
      `answers, line 3: the export has no agreement with the id "gym-5"`,
      "answers, line 7: must be JSON, but ends too soon",
    ])
  })
}

test "an id that's a number, or is given twice, is also reported as missing" with scenarios {
  good = line("2026-12-31", id: "123")
  (bad, problem) = each(
    (good.replace(`"123"`, "123"), "must be a string"),
    (line("2026-12-31", `"id":"123"`, id: "123"), "appears twice"),
  )

  with_export([good], () => {
    expect run_command("in --cutover 2027-03-01 --out run1").exit_code == 0
    expect follow_up(2, [bad], [], "--today 2027-03-10") == refused([
      "line 1: \"id\": {problem}",
      `the id "123" was in an earlier run, but is missing from the export`,
    ])
  })
}

test "a record that's missing or damaged, or unreadable answers, exit with 2" with scenarios {
  after_gym_run(1, () => {
    expect run_command("{usual} --after run1 --answers x --today 2027-03-10")
      == failed(2, [`"x": no such file or folder`])

    whole = read_file_bytes("run1/record.bin") else []
    for damaged in [whole[1..], "This is no record, though it is longer than a checksum.\n".bytes] {
      write_file("run1/record.bin", damaged)
      expect follow_up(2, gym_export(1), [], "--today 2027-03-10")
        == failed(2, ["the record in the --after folder is damaged"])
    }

    remove_file("run1/record.bin")
    expect follow_up(2, gym_export(1), [], "--today 2027-03-10")
      == failed(2, [`"run1/record.bin": no such file or folder`])
  })
}

// The gym's second run, as it was saved before there was an --open-plans.
const old_record: [u8] = embed "../../test/old_record.bin"

test "a record from an earlier release can still be followed" with scenarios {
  after_gym_run(2, () => {
    expect Record.decode(old_record) == Record.decode(read_file_bytes("run2/record.bin") else [])
    write_file("run2/record.bin", old_record)
    expect follow_up(3, gym_export(3), gym_answers(3), "{gym_options(3)} --open-plans")
      == failed(2, ["to follow that run, --open-plans has to be left out"])
    expect follow_up(3, gym_export(3), gym_answers(3), gym_options(3)) == saved(gym_summary(3))
  })
}
