// Builds the files that a run writes, one agreement at a time.
import csv
import format
import json
import ./agreement { Agreement }
import ./migration { Move, Outcome }
import ./plan { Plan }

pub type Reports {
  plans: Set<Plan> = Set(),
  enrollments: Text = "",
  held_enrollments: Text = "",
  left_behind: csv.Writer,
  pub readonly counts: Counts = Counts {},
}

pub data Counts { enrolled: Int = 0, held: Int = 0, left_behind: Int = 0 }

pub data File { name: Text, text: Text }

pub fn Reports.new() -> Reports {
  Reports { left_behind: sheet(["agreement", "merchant", "customer", "reason"], names: 3) }
}

// A sheet for a spreadsheet, whose first columns hold names from the export.
fn sheet(header: [Text], names: Size) -> csv.Writer {
  var writer = csv.Writer.for_people(',', List.filled(names, csv.ColumnFormat.words), :lf)
  writer.write_row(header)
  writer
}

pub fn Reports.add(edit self, agreement: Agreement, outcome: Outcome) {
  // Only an enrolled agreement gets into the file that's imported.
  claim if outcome is not :enrolled(_) { @enrollments == old @enrollments }

  match outcome {
    :enrolled(move) => {
      @plans.add(move.plan)
      @enrollments.add(enrollment_line(move))
      @counts.enrolled += 1
    }
    :held(move, _) => {
      @plans.add(move.plan)
      @held_enrollments.add(enrollment_line(move))
      @counts.held += 1
    }
    :left_behind(why) => {
      @left_behind.write_row([agreement.id, agreement.merchant, agreement.customer, why.name])
      @counts.left_behind += 1
    }
  }
}

fn enrollment_line(move: Move) -> Text { "{json.encode(move.enrollment)}\n" }

data PlanLine is json.Json { id: Text, terms: format.Flat<Plan> }

pub fn Reports.summary(self) -> Text {
  "{@counts.enrolled} enrolled, {@counts.held} held for approval, {@counts.left_behind} left behind, "
    + @plans.size.with_noun("plan", "plans")
}

pub fn Reports.into_files(take self) -> List<File> {
  var plans = ""
  for plan in @plans {
    plans.add("{json.encode(PlanLine { id: plan.id(), terms: format.Flat { value: plan } })}\n")
  }

  [
    File { name: "plans.jsonl", text: plans },
    File { name: "enrollments.jsonl", text: take @enrollments },
    File { name: "held.jsonl", text: take @held_enrollments },
    File { name: "left_behind.csv", text: @left_behind.take_text() },
  ]
}
