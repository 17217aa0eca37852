// Where an export can come from, and the lines that make it bad.
import server/scenarios { read_file, run_command }
import ../main { has_results, refused, saved, usual, with_export }
import ../samples { Line, line }
import ./exports { canceled, mixed_export }

test "an export can come from standard input" with scenarios {
  with_export(List<Text>(), () => {
    expect run_command("- --cutover 2027-03-01 --out piped", input: line("2026-01-05"))
      == saved(["1 enrolled, 0 held for approval, 0 left behind, 1 plan"])
  })
}

test "an export from Windows gives the same results" with scenarios {
  with_export(mixed_export(), () => {
    input = "\u{feff}{mixed_export().join("\r\n")}\r\n"
    expect run_command("- --cutover 2027-03-01 --out piped", input: input) == run_command(usual)
    expect read_file("piped/enrollments.jsonl") == read_file("out/enrollments.jsonl")
  })
}

test "every bad line is reported, and nothing is written" with scenarios {
  lines = [
    canceled("a"),
    line("2026-01-05", id: "a"),
    "",
    line("2026-02-30", id: "b"),
    line("2026-01-05", `"billing_day":6`, id: "c"),
    line("9999-12-31", id: "d"),
    line("2026-01-05", `"setup_fee":1`, id: "e"),
    line("2026-01-05", id: "f").replace(`"status":"active",`, ""),
    "\{",
  ]

  with_export(lines, () => {
    expect run_command(usual) == refused([
      `line 2: the id "a" is also on line 1`,
      `line 4: "starts_on": must be a date, such as 2026-01-02`,
      "line 5: billing_day doesn't fit the first charge, on 2026-01-05",
      "line 6: its dates run past the year 9999",
      "line 7: the name at column 125 isn't allowed here",
      `line 8: "status": is needed`,
      "line 9: must be JSON, but ends too soon",
    ])

    expect not has_results("out")
  })
}

test "a line that could be read in two ways is refused" with scenarios {
  lines = [
    canceled("a", `"status":"active"`),
    line("2026-01-05", `"pauses":[{"from":"2027-03-01","until":"2027-04-01"}]`, id: "b"),
    line("2026-01-05", `"discounts":[{"from":"2027-03-01","percent":12.345}]`, id: "c"),
    line("2026-01-05", id: "d").replace("300000", "3000.50"),
    Line { id: "e", starts_on: "2026-01-05", price_kobo: 1_000_000_000_000_000 }.text(),
    Line { id: "f", starts_on: "2026-01-05", status: "cancelled" }.text(),
    line("2026-01-05", id: "g "),
    line("2026-01-05", id: "h") + line("2026-01-05", id: "i"),
  ]

  with_export(lines, () => {
    expect run_command(usual) == refused([
      `line 1: "status": appears twice`,
      `line 2: "pauses[0]": the name at column 156 isn't allowed here`,
      `line 3: "discounts[0].percent": must have at most 2 digits after the point`,
      `line 4: "price_kobo": must be a whole number`,
      `line 5: "price_kobo": must be 0 to 999999999999999`,
      `line 6: "status": must be active or canceled`,
      `line 7: "id": can't be blank, or have control characters or outer spaces`,
      "line 8: must be JSON, but has a syntax error at byte 124",
    ])
  })
}

test "an id can't come back in a spelling that looks the same" with scenarios {
  lines = [
    canceled("ad\u{e9}"),
    line("2026-01-05", id: "ade\u{301}"),
    line("2026-01-05", id: "ad\u{e9}\u{200b}"),
    line("2026-01-05", id: "\u{200b}"),
  ]

  with_export(lines, () => {
    expect run_command(usual) == refused([
      "line 2: the id \"ade\u{301}\" is also on line 1",
      "line 3: the id \"ad\u{e9}\u{200b}\" is also on line 1",
      `line 4: "id": can't be blank, or have control characters or outer spaces`,
    ])
  })
}
