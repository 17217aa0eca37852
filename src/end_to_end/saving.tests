// The results appear whole or not at all, and never replace others.
import server/scenarios {
  check_all_or_nothing, check_concurrent, read_file, run_command, write_file,
}
import ../main { failed, file_of, usual, with_export }
import ./exports { mixed_export }
import ./gym { after_gym_run, gym_export }

test "an earlier run's results are never replaced" with scenarios {
  with_export(mixed_export(), () => {
    expect run_command(usual).exit_code == 0
    first = read_file("out/enrollments.jsonl")
    expect run_command("{usual} --bridge free")
      == failed(3, [`couldn't save the results: "out": it already exists`])

    expect read_file("out/enrollments.jsonl") == first
  })
}

test "whatever fails, the results are all there or all missing" with scenarios {
  with_export(mixed_export(), () => check_all_or_nothing(usual))
}

test "two runs into one folder act as if one ran after the other" with scenarios {
  with_export(mixed_export(), () => check_concurrent(usual, "{usual} --bridge free", busy: [
    "in progress",
  ]))
}

test "whatever fails, a follow-up's results are all there or all missing" with scenarios {
  set_time_limit(120s)
  after_gym_run(2, () => {
    write_file("in", file_of(gym_export(2)))
    check_all_or_nothing("{usual} --after run1 --answers answers --today 2027-03-10")
  })
}

test "two follow-ups into one folder act as if one ran after the other" with scenarios {
  after_gym_run(2, () => {
    command = "{usual} --after run1 --answers answers --today"
    check_concurrent("{command} 2027-03-10", "{command} 2027-04-01", busy: ["in progress"])
  })
}
