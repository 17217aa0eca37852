// An export has to have some agreements, and as many as --expect says.
import server/scenarios { read_file_bytes, run_command }
import ../main { has_results, refused, usual, with_export }
import ../record { Record }
import ../reports { Reports }
import ../samples { usual_changeover }
import ./exports { mixed_export }

test "an export that's empty or all blank is refused" with scenarios {
  input = each("", "\n\n", "\u{feff}", "\u{feff} \t\r\n")
  with_export([input], () => {
    expect run_command("{each("in", "-")} --cutover 2027-03-01 --out out", input: input)
      == refused(["the export has no agreements"])

    expect not has_results("out")
  })
}

test "an export that's cut short is refused" with scenarios {
  with_export(mixed_export()[..4], () => {
    expect run_command("{usual} --expect 5") == refused(["--expect is 5, but the export has 3"])

    expect not has_results("out")
  })
}

test "with --expect, an empty export gets both messages" with scenarios {
  with_export(List<Text>(), () => {
    expect run_command("{usual} --expect 5")
      == refused(["the export has no agreements", "--expect is 5, but the export has 0"])
  })
}

test "a bad line counts, and is listed whether the count is right or not" with scenarios {
  count = each(5, 6, 7)
  var problems: List<Text> = ["line 7: must be JSON, but ends too soon"]
  if count != 6 { problems.push("--expect is {count}, but the export has 6") }
  with_export(mixed_export() + ["\{"], () => {
    expect run_command("{usual} --expect {count}") == refused(problems)
  })
}

test "the right count changes nothing, and one either side is refused" with scenarios {
  with_export(mixed_export(), () => {
    for count in [4, 6] {
      expect run_command("{usual} --expect {count}").exit_code == 1
    }

    expect run_command("in --cutover 2027-03-01 --out counted --expect 5") == run_command(usual)
    for file in Reports(0, 1).into_files(Record { changeover: usual_changeover() }) {
      expect read_file_bytes("out/{file.name}") is some(contents)
        and read_file_bytes("counted/{file.name}") == contents
    }
  })
}
