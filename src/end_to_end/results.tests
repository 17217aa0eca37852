// What a first run writes.
import server/scenarios { read_file, read_file_bytes, run_command }
import ../main { rows_in, saved, usual, with_export }
import ../record { Record }
import ../samples { line, usual_changeover }
import ./exports { canceled, mixed_export, plan_id }

test "each agreement is in one file, and equal terms share a plan" with scenarios {
  with_export(mixed_export(), () => {
    expect run_command(usual) == saved(["2 enrolled, 1 held for approval, 2 left behind, 1 plan"])
    expect read_file("out/plans.jsonl")
      == """
        \{"id":"PLAN","merchant":"gym","every_months":1,"phases":[\{"price_kobo":300000}]}

        """.replace("PLAN", plan_id)
    names = `"merchant":"gym","customer":"ada","plan":"` + plan_id + `"`
    expect read_file("out/enrollments.jsonl") == """
      \{"agreement":"plain",{names},"plan_starts_on":"2027-03-10"}
      \{"agreement":"trial",{names},"trial":\{"from":"2027-03-01","through":"2027-03-05"},"plan_starts_on":"2027-03-06"}

      """
    expect read_file("out/held.jsonl") == """
      \{"agreement":"month-end",{names},"bridge":\{"from":"2027-03-31","through":"2027-03-31","price_kobo":10000},"plan_starts_on":"2027-04-01"}

      """
    expect read_file("out/left_behind.csv")
      == "\u{feff}agreement,merchant,customer,reason\ngone,gym,ada,canceled\ndone,gym,ada,finished\n"
  })
}

test "a run leaves a record of its options, its plans and each agreement" with scenarios {
  with_export(mixed_export(), () => {
    expect run_command(usual).exit_code == 0
    kept = Record.decode(read_file_bytes("out/record.bin") else []) else panic("it's whole")
    expect kept.changeover == usual_changeover() and kept.plans.keys() == [plan_id]
    expect kept.entries.keys() == ["plain", "trial", "month-end", "gone", "done"]
    expect kept.entries["plain"].standing is :enrolled(_, :prorated)
    expect kept.entries["month-end"].standing is :held(_, none)
    expect kept.entries["gone"].is_canceled and not kept.entries["done"].is_canceled
  })
}

test "a file with nothing to import is still written" with scenarios {
  with_export([canceled("a")], () => {
    expect run_command(usual).exit_code == 0
    for name in ["plans", "enrollments", "held"] { expect read_file("out/{name}.jsonl") == "" }
  })
}

test "the sheets are marked as UTF-8, and the files that are imported aren't" with scenarios {
  with_export(mixed_export(customer: "Adébáyọ̀"), () => {
    expect run_command(usual).exit_code == 0
    for name in ["approvals", "comparison", "left_behind"] {
      expect read_file("out/{name}.csv") is some(sheet) and sheet.starts_with("\u{feff}agreement,")
    }

    for name in ["plans", "enrollments", "held"] {
      expect read_file("out/{name}.jsonl") is some(lines) and lines.starts_with("\{")
    }

    expect rows_in("out/approvals.csv")[0].starts_with("month-end,gym,Adébáyọ̀,")
  })
}

test "the comparison has a row for each day on which either engine charges" with scenarios {
  lines = [line("2026-06-10", id: "stays"), line("2026-12-31", `"cycles":5`, id: "moves")]
  with_export(lines, () => {
    expect run_command("{usual} --compare 3").exit_code == 0
    expect read_file("out/comparison.csv") == """
      \u{feff}agreement,status,date,old_kobo,old_through,new_kobo,new_through,old_total_kobo,new_total_kobo
      stays,enrolled,2027-03-10,300000,2027-04-09,300000,2027-04-09,300000,300000
      stays,enrolled,2027-04-10,300000,2027-05-09,300000,2027-05-09,600000,600000
      stays,enrolled,2027-05-10,300000,2027-06-09,300000,2027-06-09,900000,900000
      moves,held,2027-03-31,300000,2027-04-29,10000,2027-03-31,300000,10000
      moves,held,2027-04-01,,,300000,2027-04-30,300000,310000
      moves,held,2027-04-30,300000,2027-05-30,,,600000,310000
      moves,held,2027-05-01,,,290000,2027-05-30,600000,600000

      """
  })
}

test "a long comparison stops where the calendar does" with scenarios {
  with_export([line("9999-10-10")], () => {
    expect run_command("{usual} --compare 120000").exit_code == 0
    expect read_file("out/comparison.csv") == """
      \u{feff}agreement,status,date,old_kobo,old_through,new_kobo,new_through,old_total_kobo,new_total_kobo
      a,enrolled,9999-10-10,300000,9999-11-09,300000,9999-11-09,300000,300000
      a,enrolled,9999-11-10,300000,9999-12-09,300000,9999-12-09,600000,600000
      a,enrolled,9999-12-10,300000,,300000,,900000,900000

      """
  })
}

test "the list of approvals says why each is needed, and by when" with scenarios {
  lines = [
    line("2026-06-10", id: "fine"),
    line("2026-12-31", id: "sooner"),
    line("2026-12-31", `"pauses":[{"from":"2027-03-01","through":"2027-04-30"}]`, id: "paused"),
    line(
      "2026-12-31",
      `"discounts":[{"from":"2027-03-01","through":"2027-03-31","percent":50}]`,
      id: "both",
    ),
  ]

  with_export(lines, () => {
    expect run_command(usual).exit_code == 0
    expect read_file("out/approvals.csv") == """
      \u{feff}agreement,merchant,customer,approve_by,reason,detail
      sooner,gym,ada,2027-03-31,earlier,Pays 310000 kobo by 2027-04-01 in place of 300000.
      paused,gym,ada,2027-03-31,earlier and more,Pays 10000 kobo by 2027-05-01 in place of 0. The charge of 0 kobo for the cycle from 2027-04-30 becomes 10000.
      both,gym,ada,2027-03-31,earlier and more,Pays 160000 kobo by 2027-04-01 in place of 150000. The charge of 150000 kobo for the cycle from 2027-03-31 becomes 155000.

      """
  })
}

test "a pause that ends just short of the calendar is held, with both reasons" with scenarios {
  pause = `"pauses":[{"from":"2027-04-01","through":"9999-12-30"}]`
  with_export([line("2026-12-29", pause)], () => {
    expect run_command(usual).exit_code == 0
    expect read_file("out/approvals.csv") is some(sheet)
      and sheet.contains("earlier and more,Pays 329032 kobo by the year 10000 in place of 300000.")
  })
}
