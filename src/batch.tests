import tasks
import ./migration { Changeover, migrate }
import ./plan { Plan }
import ./samples { date, line, sample, usual_changeover }

// A part of an id, with ways to write it that a reader can't tell apart.
table Symbol | spellings: [Str; 3] {
  e          | ["e", "e\u{200b}", "\u{feff}e"]
  capital_e  | ["E", "E\u{ad}", "\u{2060}E\u{fe0f}"]
  acute      | ["\u{e9}", "e\u{301}", "e\u{200d}\u{301}"]
  dot_acute  | ["\u{1eb9}\u{301}", "\u{e9}\u{323}", "e\u{301}\u{323}"]
  spaced     | ["e e", "e\u{a0}e", "e\u{200b}\u{2009}e"]
}

type Spelling = Int where 0 <= it <= 2

test "two ids clash if, and only if, they read the same" (
  symbols: [Symbol; 3],
  other_symbol: Symbol?,
  spellings: [Spelling; 6],
) {
  others = [symbols[0], other_symbol else symbols[1], symbols[2]]
  first = List.filled_by(3, at => symbols[at].spellings[spellings[at]]).join("")
  second = List.filled_by(3, at => others[at].spellings[spellings[at + 3]]).join("")
  changeover = Changeover { ..usual_changeover(), cutover: date("2027-11-01"), bridging: :free }
  var pending = Batch(Record { changeover }, 1)
  pending.add_line(line("2027-01-05", id: first))
  pending.add_line(line("2027-01-05", id: second + each("", " \u{200b}")))
  expect pending.bad_lines.map(problem => problem.line) == if others == symbols { [2] } else { [] }
}

test "a damaged line doesn't hang or panic" (position: u16, new_byte: u8?) {
  terms = `"trial_days":9,"cycles":30,"pauses":[{"from":"2027-05-01","through":"2027-06-01"}],`
    + `"discounts":[{"from":"2027-04-01","percent":12.5},{"from":"2027-08-01","kobo":900}]`
  var input = copy line("2027-01-22", terms).bytes
  index = Int(position) % input.size
  if new_byte is some(byte) { input[index] = byte } else { input.truncate(index) }
  _ = tasks.isolated(limits: tasks.Limits { cpu: :total(1s), memory: 1 << 28 }, () => {
    var pending = Batch(Record { changeover: usual_changeover() }, 12)
    pending.add_line(input)
    true
  })
}

test "a line is bad if a different plan has its plan's id" {
  changeover = usual_changeover()
  :enrolled(move) = migrate(sample("2026-06-10"), changeover) else panic("it fits")
  var start = Record { changeover }
  start.plans[move.enrollment.plan] = Plan { ..move.plan, every_months: 12 }
  var pending = Batch(start, 1)
  pending.add_line(line("2026-06-10"))
  message = "its plan has the id {move.enrollment.plan}, and so does a different plan"
  expect pending.finish(1) fails InvalidExport(invalid)
    and invalid.problems == [Problem { line: 1, message }]
}
