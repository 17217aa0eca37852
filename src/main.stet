// The command line, and all use of files. migration.stet is the place to start on the rules.
import cli
import file_trees
import io
import system
import time
import ./agreement
import ./answers { Answers }
import ./batch { Batch }
import ./billing_days { BillingDays }
import ./migration { Changeover }
import ./record { Record }
import ./reports { Reports }
import ./translation { Bridging }

// Moves recurring billing agreements onto shared plans of fixed-price phases.
data Options {
  agreements: cli.FileOrDash,  // the old engine's export, with one JSON object on each line
  cutover: time.Date,  // the first day on which the old engine makes no charges
  out: cli.File,  // a new or empty folder for the results
  expected_count: batch.Count?,  // the old engine's count of all its agreements, ended or not
  billing_days: BillingDays?,  // the new platform's billing days, such as 1,15 (default: 1 to 28)
  bridge: Bridging = :prorated,  // what the days before a new billing day cost
  open_plans: Bool,  // let fixed terms share the plans that have no end, if no charge changes
  compare: agreement.Cycles = 12,  // how many upcoming cycles to compare
  after: cli.File?,  // for a follow-up, the latest run's results
  answers: cli.File?,  // for a follow-up, customers' answers, with one JSON object on each line
  today: time.Date?,  // for a follow-up, the day by which answers and deadlines are judged
}
  where (after is none) == (answers is none) and (after is none) == (today is none),
    "--after, --answers and --today go together"

Options is cli.Cli {
  agreements as "AGREEMENTS",
  cutover as "--cutover DATE",
  out as "--out FOLDER",
  expected_count as "--expect N",
  billing_days as "--billing-days DAYS",
  bridge as "--bridge",
  after as "--after FOLDER",
  answers as "--answers FILE",
  today as "--today DATE"
}

data DamagedRecord {}

fn start_batch(options: Options) -> Batch {
  changeover = Changeover {
    cutover: options.cutover,
    billing_days: options.billing_days else BillingDays.all(),
    bridging: options.bridge,
    open_plans: options.open_plans,
  }

  after = options.after else return Batch(Record { changeover }, options.compare)
  today = options.today else never
  contents = io.read("{after.path()}/{record.file_name}")
  earlier = Record.decode(contents) else fail DamagedRecord {}
  start = earlier.follow(changeover, today)

  var given = Answers()
  io.reader((options.answers else never).path()).each_line(line => given.add_line(line, today))
  Batch(start, options.compare, given)
}

fn read_export(options: Options) -> (Reports, Record) {
  var pending = start_batch(options)
  io.reader_or_stdin(options.agreements.path()).each_line(line => pending.add_line(line))
  pending.finish(options.expected_count)
}

// The folder appears whole or not at all, so nobody imports half a run, or a mix of two.
fn save(folder: Path, files: [reports.File]) {
  options = system.TreeOptions { max_total_bytes: Size.largest(), allow_empty_target: true }
  file_trees.save_tree_with(folder, options, (edit tree) => {
    for file in files { tree.add_file(file.name, add => add(file.contents)) }
  })
}

fn report_problems(problems: [batch.Problem]) -> u8 {
  for problem in problems {
    place = problem.line.map(line => "line {line}: ") else ""
    _ = io.report(1, "rebill: {system.unquoted_line(place + problem.message)}")
  }

  io.report(1, "rebill: nothing was written")
}

fn report_mismatches(mismatches: [record.Mismatch]) -> u8 {
  for mismatch in mismatches {
    message = match mismatch {
      :cutover(day) => "--cutover has to be {day}"
      :billing_days(days) => "--billing-days has to be {days}"
      :bridge(bridging) => "--bridge has to be {bridging.name}"
      :open_plans(true) => "--open-plans has to be given"
      :open_plans(false) => "--open-plans has to be left out"
      :today(day) => "--today has to be {day} or later"
    }

    _ = io.report(2, "rebill: to follow that run, {system.unquoted_line(message)}")
  }

  2
}

fn main() -> u8 {
  // What's saved accounts for somebody, and for just as many agreements as the old engine has.
  claim before save(_, saved) {
    any Reports.into_files(results, _) returned files {
      saved == files
        and results.size() > 0
        and any cli.read<Options>(_, _, _, _, _) returned options {
          if options.expected_count is some(count) { results.size() == count }
        }
    }
  }

  // The record that's saved is the one that was kept along with those results.
  claim before Reports.into_files(results, latest) {
    any Batch.finish(_, _) returned finished {
      identical(finished.0, results) and identical(finished.1, latest)
    }
  }

  options = cli.read<Options>("rebill", reject_repeats: true) catch e { return cli.report(e) }

  // `reject_repeats` only covers the options that take a value.
  if Env.args().count(arg => arg == "--open-plans") > 1 {
    return cli.report(cli.invalid("rebill", "--open-plans was given twice"))
  }

  (results, latest) = read_export(options) catch e {
    return match e {
      batch.InvalidExport(invalid) => report_problems(invalid.problems)
      record.WrongOptions(wrong) => report_mismatches(wrong.mismatches)
      DamagedRecord(_) => io.report(2, "rebill: the record in the --after folder is damaged")
      io.Error(reason) => io.report(2, "rebill: {reason}")
    }
  }

  summary = results.summary(latest)
  save(options.out.path(), results.into_files(latest)) catch e {
    return io.report(3, "rebill: couldn't save the results: {e}")
  }

  io.write_stdout("{summary}\n") catch e {
    return io.report(0, "rebill: the results were saved, but the summary couldn't be printed: {e}")
  }

  0
}
