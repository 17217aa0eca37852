// Makes a whole run in memory, and reads back what it wrote. The two models share this, so it has
// none of their rules.
import csv
import ./answers { Answers }
import ./batch { Batch }
import ./record { Record }

// How many cycles each run compares.
pub const compared = 2

pub data Output { summary: Text, files: Map<Text, Text>, record: List<u8> }

pub fn run_batch(take start: Record, export: [Text], given: [Text] = []) -> Output {
  var answers = Answers()
  for text in given {
    answers.add_line(text, start.today else panic("it's a follow-up"))
  }

  var pending = Batch(start, compared, answers)
  for text in export { pending.add_line(text) }
  (reports, latest) = pending.finish(export.size)

  var output = Output { summary: reports.summary(latest), files: Map(), record: [] }
  for file in reports.into_files(latest) {
    if file.name == "record.bin" {
      output.record = file.contents
    } else {
      output.files[file.name] = file.contents.utf8() else panic("it's text")
    }
  }

  output
}

// The summary's numbers, in order.
pub fn Output.counts(self) -> List<Int> { @summary.words().filter_map(word => word.to_int()) }

// A file's lines, without a sheet's header.
pub fn Output.lines(self, name: Str) -> List<Text> {
  lines = @files[name].lines().map(text => "{text}")
  if name.ends_with(".csv") { copy lines[1..] } else { lines }
}

// The cells of each of a sheet's rows, without its header.
pub fn Output.rows(self, sheet: Str) -> List<List<Text>> { copy csv.rows(@files[sheet], ',')[1..] }
