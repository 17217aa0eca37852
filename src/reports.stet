// Builds the files that a run writes, one agreement at a time.
import csv
import format
import json
import ./agreement { Agreement }
import ./approval { Concerns }
import ./calendar { Cadence, PastCalendar }
import ./comparison { Charge }
import ./decision { Check, Settlement }
import ./migration { Move, Outcome }
import ./plan { Plan }
import ./record { Record }
import ./sheet { Sheet }

pub type Reports {
  compared_cycles: Size,
  earlier_plans: Size,  // how many of the record's plans an earlier run listed
  pub readonly enrollments: Text = "",
  held_enrollments: Text = "",
  approvals: Sheet,
  comparison: Sheet,
  left_behind: Sheet,
  waived: Sheet,
  to_check: Sheet,
  counts: Counts = Counts {},
}

// Each agreement is in just one of the first four. The rest are among those.
data Counts {
  enrolled: Int = 0,
  held: Int = 0,
  left_behind: Int = 0,
  moved_before: Int = 0,
  approved: Int = 0,
  declined: Int = 0,
  overdue: Int = 0,
  to_check: Int = 0,
}

pub data File { name: Text, contents: List<u8> }

const comparison_header =
  "agreement,status,date,old_kobo,old_through,new_kobo,new_through,old_total_kobo,new_total_kobo"

pub fn Reports.new(earlier_plans: Size, compared_cycles: Size) -> Reports {
  claim result.enrollments == "" and result.held_enrollments == "" and result.size() == 0

  Reports {
    compared_cycles,
    earlier_plans,
    approvals: Sheet("agreement,merchant,customer,approve_by,reason,detail"),
    comparison: Sheet(comparison_header),
    left_behind: Sheet("agreement,merchant,customer,reason"),
    waived: Sheet("agreement,merchant,customer,reason,waived_kobo"),
    to_check: Sheet("agreement,merchant,customer,reason"),
  }
}

// An agreement has no outcome if it was moved before.
pub fn Reports.add_outcome(edit self, agreement: Agreement, outcome: read Outcome?) {
  // Only an enrolled agreement gets into the file that's imported.
  claim if outcome is not some(:enrolled(_)) { @enrollments == old @enrollments }
  claim succeeds and @has_added(old self, outcome)

  match outcome {
    some(:enrolled(move)) => {
      @enrollments.add(enrollment_line(move))
      write_comparison(edit @comparison, move, "enrolled", @compared_cycles)
      @counts.enrolled += 1
    }
    some(:held(move, concerns)) => {
      @held_enrollments.add(enrollment_line(move))
      @approvals.add_row(names(agreement), approval_cells(move, concerns))
      write_comparison(edit @comparison, move, "held", @compared_cycles)
      @counts.held += 1
    }
    some(:left_behind(why)) => {
      @left_behind.add_row(names(agreement), [why.name])
      @counts.left_behind += 1
    }
    none => @counts.moved_before += 1
  }
}

pub fn Reports.add_settlement(edit self, agreement: Agreement, settlement: Settlement) {
  match settlement {
    :approved => @counts.approved += 1
    :waived(why, kobo) => {
      @waived.add_row(names(agreement), [why.name, "{kobo}"])
      match why {
        :declined => @counts.declined += 1
        :overdue => @counts.overdue += 1
      }
    }
  }
}

pub fn Reports.add_check(edit self, agreement: Agreement, why: Check) {
  @to_check.add_row(names(agreement), [why.name])
  @counts.to_check += 1
}

// The agreement is counted once, and its enrollment is a new line in just the file that it belongs
// in.
pub spec fn Reports.has_added(self, before: Reports, outcome: read Outcome?) -> Bool {
  enrolled = if outcome is some(:enrolled(move)) { enrollment_line(move) } else { "" }
  held = if outcome is some(:held(move, _)) { enrollment_line(move) } else { "" }
  @enrollments == before.enrollments + enrolled
    and @held_enrollments == before.held_enrollments + held
    and @counts.enrolled
      == before.counts.enrolled + (if outcome is some(:enrolled(_)) { 1 } else { 0 })
    and @counts.held == before.counts.held + (if outcome is some(:held(_, _)) { 1 } else { 0 })
    and @size() == before.size() + 1
}

// How many agreements are accounted for.
pub fn Reports.size(self) -> Int {
  @counts.enrolled + @counts.held + @counts.left_behind + @counts.moved_before
}

fn enrollment_line(move: Move) -> Text {
  claim result.last() == '\n' and json.spells(result.bytes[..result.size - 1], move.enrollment)

  "{json.encode(move.enrollment)}\n"
}

fn names(agreement: Agreement) -> List<Text> {
  [agreement.id, agreement.merchant, agreement.customer]
}

fn approval_cells(move: Move, concerns: Concerns) -> List<Text> {
  before = move.translation.before
  after = move.translation.after
  var reasons = List<Text>(), details = List<Text>()
  if concerns.earlier_cycle is some(cycle) {
    paid = after.prices.sum_first(cycle + 1) + move.translation.bridge_kobo
    day = start_text(after.cadence, cycle)
    reasons.push("earlier")
    details.push("Pays {paid} kobo by {day} in place of {before.prices.sum_first(cycle + 1)}.")
  }

  if concerns.dearer_cycle is some(cycle) {
    day = start_text(before.cadence, cycle)
    old_charge = "{before.prices.at(cycle)} kobo for the cycle from {day}"
    reasons.push("more")
    details.push("The charge of {old_charge} becomes {after.prices.at(cycle)}.")
  }

  ["{move.enrollment.first_day()}", reasons.join(" and "), details.join(" ")]
}

// A pause that ends in December 9999 can change a charge in the month after.
fn start_text(cadence: Cadence, cycle: Size) -> Text {
  start = cadence.start(cycle) catch PastCalendar(_) { return "the year 10000" }
  "{start}"
}

fn write_comparison(edit sheet: Sheet, move: Move, status: Str, cycles: Size) {
  sheet.add_rows([move.enrollment.agreement], (edit writer) => {
    for row in comparison.compare(move, cycles) {
      writer.write_cell(move.enrollment.agreement)
      writer.write_cell(status)
      writer.write_cell("{row.date}")
      write_charge(edit writer, row.before)
      write_charge(edit writer, row.after)
      writer.write_cell("{row.total_before}")
      writer.write_cell("{row.total_after}")
      writer.end_row()
    }
  })
}

fn write_charge(edit writer: csv.Writer, charge: Charge?) {
  writer.write_cell(charge.map(due => "{due.kobo}") else "")
  writer.write_cell((charge?.through).map(last => "{last}") else "")
}

data PlanLine is json.Json { id: Text, terms: format.Flat<Plan> }

// `latest` is the record as this run leaves it, here and below.
pub fn Reports.summary(self, latest: Record) -> Text {
  plans = (latest.plans.size - @earlier_plans).with_noun("plan", "plans")
  first_line = "{@counts.enrolled} enrolled, {@counts.held} held for approval, "
    + "{@counts.left_behind} left behind, {plans}"
  if not latest.is_follow_up() { return first_line }
  "{first_line}\n{@counts.approved} approved, {@counts.declined} declined, "
    + "{@counts.overdue} overdue, {@counts.moved_before} moved before, {@counts.to_check} to check"
}

pub fn Reports.into_files(take self, take latest: Record) -> List<File> {
  claim has_file(result, "enrollments.jsonl", (old @enrollments).bytes)
  claim has_file(result, "held.jsonl", (old @held_enrollments).bytes)
  claim has_file(result, record.file_name, (old latest).encode())

  var plans = ""
  for MapEntry { key: id, value: plan } in latest.plans.entry_list()[@earlier_plans..] {
    plans.add("{json.encode(PlanLine { id, terms: format.Flat { value: plan } })}\n")
  }

  var files: List<File> = [
    File { name: "plans.jsonl", contents: plans.into_bytes() },
    File { name: "enrollments.jsonl", contents: (take @enrollments).into_bytes() },
    File { name: "held.jsonl", contents: (take @held_enrollments).into_bytes() },
    File { name: "approvals.csv", contents: (take @approvals).into_bytes() },
    File { name: "comparison.csv", contents: (take @comparison).into_bytes() },
    File { name: "left_behind.csv", contents: (take @left_behind).into_bytes() },
    File { name: record.file_name, contents: latest.encode() },
  ]

  if latest.is_follow_up() {
    files.push(File { name: "waived.csv", contents: (take @waived).into_bytes() })
    files.push(File { name: "to_check.csv", contents: (take @to_check).into_bytes() })
  }

  files
}

spec fn has_file(files: [File], name: Str, contents: [u8]) -> Bool {
  files.any(file => file.name == name and file.contents == contents)
}
